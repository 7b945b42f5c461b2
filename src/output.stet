// Saves the chart, and has all the rules for --out. The first of these that applies is reported:
//
// 1. The output is where the profiles are printed.
// 2. It's an input. That's checked as each is read, so an earlier bad input comes first.
// 3. It's a regular file that can't be read, or isn't a chart.
// 4. It's a regular file that the save would write in place.
// 5. The chart doesn't fit the budget. A larger budget wouldn't mend any of the above.
// 6. The save would have to create it in place.
// 7. The save fails.
//
// An `io.Error` from here means that the output can't be written.
import io
import ./chart_file
import ./cutter { Cut }
import ./handheld
import ./planner { Request }
import ./tiles { Tile }

pub table Reason   | message: Str {
  has_the_profiles | "the profiles are printed there, so it can't be the output"
  is_an_input      | "an input can't also be the output"
  not_a_chart      | "it isn't a chart, so it wasn't replaced"
  needs_own_name   | "give the file's own name as the output"
}

pub data Refusal { path: Path, reason: Reason }

pub Refusal is Shown {
  fn text(self) -> Text { "{@path}: {@reason.message}" }
}

pub fn standard_output() -> Path { "/dev/stdout" }

pub fn check_is_not_standard_output(out: Path) {
  if io.is_same_file(standard_output(), out) {
    fail Refusal { path: out, reason: :has_the_profiles }
  }
}

pub fn check_is_not_input(out: Path, input: Path) {
  if io.is_same_file(input, out) { fail Refusal { path: input, reason: :is_an_input } }
}

pub fn write_chart(out: Path, sources: [Tile], request: Request) -> Cut {
  claim before io.save(_, file, _) { file.size <= request.budget }
  claim before io.save(_, file, _) { handheld.is_safe_everywhere(file, sources) }

  // What's saved is the cut for this very request.
  claim before io.save(_, file, _) {
    any cutter.cut(_, asked) returned made { identical(asked, request) and made.file == file }
  }

  // Nothing of the pilot's is lost. A cut takes a while, so a look from before it doesn't count.
  claim before io.save(saved, _, _) {
    after cutter.cut(_, _) returned _ { was_found_expendable(saved) }
  }

  // A regular file is never written in place, or created that way.
  claim before io.save(saved, _, _) {
    if is_written_in_place(saved) {
      (any io.stat(looked_at) returned found { looked_at == saved and found?.kind != :file })
        and any io.stat_no_follow(looked_at) returned found {
          looked_at == saved and found is not none
        }
    }
  }

  cut = cutter.cut(sources, request) catch shortfall {
    _ = check_target(out)
    fail shortfall
  }

  if check_target(out) == :device { check_exists(out) }
  io.save(out, cut.file)
  cut
}

// Whether the system has said that there's no regular file here, or else all that was read of it
// shows that it's empty or a chart.
spec fn was_found_expendable(path: Path) -> Bool {
  (any io.stat(looked_at) returned found { looked_at == path and found?.kind != :file })
    or every contents: List<u8> {
      if io.holds(path.display(), contents) { contents.is_empty() or contents.starts_with("CUT1") }
    }
}

// An output that's a device is written in place. Any other is replaced or created whole.
type Target = ordinary | device

// Refuses a regular file that mustn't be replaced, or can't be replaced whole.
fn check_target(out: Path) -> Target {
  // Reading a pipe or a device could wait forever, or use up its bytes.
  is_regular = io.stat(out)?.kind == :file
  if is_regular and not is_expendable(out) { fail Refusal { path: out, reason: :not_a_chart } }

  if not is_written_in_place(out) { return :ordinary }
  if is_regular { fail Refusal { path: out, reason: :needs_own_name } }
  :device
}

// Given a name such as /dev/fd/3/new.cut, the save would create a regular file in place, and a
// failure would leave part of a chart there. So a device that isn't there is reported as missing.
fn check_exists(device: Path) {
  if io.stat_no_follow(device) is none { fail io.error(device, :missing) }
}

fn is_expendable(file: Path) -> Bool {
  var start = List.filled(chart_file.magic.size, u8(0))
  size = io.open(file).read_at(0, edit start)
  size == 0 or start[..size] == chart_file.magic.bytes
}

// `io.save` replaces a file whole, unless its name is spelled like this. Then a failure can leave
// part of the chart, and standard error keeps what it had as well. Where another spelling leads to
// a descriptor, as a link can, the save is denied.
fn is_written_in_place(path: Path) -> Bool {
  spelling = path.display()
  if not spelling.starts_with("/") or spelling.ends_with("/") { return false }

  names = spelling.split('/').filter(name => name != "" and name != ".")
  names is ["dev" | "sys", ..] and names is not ["dev", "shm", ..] and not names.has("..")
}
