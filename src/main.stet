// The command itself: its options, its files and its exit codes.
import cli
import io
import system
import ./chart_file
import ./command_line { Options }
import ./cutter { Cut }
import ./distances { to_meters }
import ./handheld
import ./planner { OverBudget, Request }
import ./profiles
import ./report
import ./routes { Route }
import ./tile_format
import ./tiles { Tile }
import ./tracks

// The save in `write_chart` is the only thing that changes a file.
claim never uses files except [files.read, io.save]
claim never uses io.save except [write_chart]

// So the claims on `run` cover all that's saved, and are about the real command line.
claim never uses write_chart except [run]

claim before run(options) {
  any cli.read<Options>(_, _, _, _, _) returned given { identical(given, options) }
}

type Failure = over_budget(OverBudget) | bad_input(Text) | write_failed(Text)

fn main() -> u8 {
  options = command_line.read_options() catch e { return cli.report(e) }
  run(options) catch failure {
    return match failure {
      :over_budget(shortfall) => report_error(1, report.describe_shortfall(shortfall, options))
      :bad_input(message) => report_error(2, message)
      :write_failed(message) => report_error(3, message)
    }
  }

  0
}

fn run(options: Options) {
  claim before write_chart(_, _, request) { request.budget == options.budget.bytes }
  claim before io.save(path, _, _) { path == options.out.path() }
  claim if succeeds { io.save returned _ }
  claim if fails Failure.over_budget(_) or fails Failure.bad_input(_) { io.save never called }

  // No input is ever replaced.
  claim before io.save(saved, _, _) {
    io.is_same_file(options.routes.path(), saved) returned false
      and every name in options.tiles { io.is_same_file(name.path(), saved) returned false }
  }

  // What's printed can't end up in the file, and take it over the budget.
  claim before io.save(saved, _, _) { io.is_same_file(standard_output(), saved) returned false }

  // Every tile on the command line was read and is undamaged, and what's saved respects its bytes.
  claim before io.save(_, file, _) {
    every name in options.tiles {
      any io.read(path, _) returned tile_file {
        path == name.path()
          and tile_format.is_sound(tile_file)
          and handheld.respects_tile(file, tile_file)
      }
    }
  }

  // Ground that's in none of them is incomplete.
  claim before io.save(_, file, _) {
    every x: Int, y: Int {
      handheld.look_up(file, x, y) is some(ground)
        and (ground.is_incomplete or any name in options.tiles {
          any io.read(path, _) returned tile_file {
            path == name.path() and tile_format.covers(tile_file, x, y)
          }
        })
    }
  }

  // The cut is asked for the pilot's detail along every leg of every route.
  claim before write_chart(_, _, request) {
    identical(request.reach, to_meters(options.corridor))
      and request.detail == options.detail
      and request.tolerance == options.tolerance
      and request.should_fit == options.fit
      and any read_routes(path, _) returned flights {
        path == options.routes.path() and every route in flights {
          every leg in route.legs() {
            any track in request.tracks { identical(track, leg.track()) }
          }
        }
      }
  }

  // It's told of every strip on those routes.
  claim before write_chart(_, _, request) {
    any read_routes(path, _) returned flights {
      path == options.routes.path() and every route in flights {
        every waypoint in route.waypoints {
          if waypoint.is_strip {
            any strip in request.strips { identical(strip, tracks.Point(waypoint.x, waypoint.y)) }
          }
        }
      }
    }
  }

  // A route is laid out with a profile for each leg, which is safe for those same tiles.
  claim before report.describe_route(route, leg_profiles, _) {
    any read_tiles(names, _) returned sources {
      identical(names, options.tiles[..])
        and profiles.is_safe_route(leg_profiles, sources, route, to_meters(options.corridor))
    }
  }

  // Rows are hidden only as the pilot asked.
  claim before report.describe_route(_, _, cutoff) { cutoff == options.hide_below }

  out = options.out.path()
  if is_output(standard_output(), out) {
    fail Failure.bad_input("{out}: the profiles are printed there, so it can't be the output")
  }

  flights = read_routes(options.routes.path(), out)
  sources = read_tiles(options.tiles, out)
  request = Request {
    tracks: flights.flat_map(route => route.legs().map(leg => leg.track())),
    reach: to_meters(options.corridor),
    detail: options.detail,
    budget: options.budget.bytes,
    tolerance: options.tolerance,
    should_fit: options.fit,
    strips: flights.flat_map(route => route.strips()),
  }

  cut = write_chart(out, sources, request)

  var output = report.describe_cut(cut, options)
  for route in flights {
    leg_profiles = profiles.of_route(cut.chart, route, request.reach, to_meters(options.step))
    output.add(report.describe_route(route, leg_profiles, options.hide_below))
  }

  io.with_stdout(add => add(output)) catch e {
    fail Failure.write_failed(report.describe_lost_profiles(e))
  }
}

fn write_chart(out: Path, sources: [Tile], request: Request) -> Cut {
  claim before io.save(_, file, _) { file.size <= request.budget }
  claim before io.save(_, file, _) { handheld.is_safe_everywhere(file, sources) }

  // What's saved is the cut for this very request.
  claim before io.save(_, file, _) {
    any cutter.cut(_, asked) returned made { identical(asked, request) and made.file == file }
  }

  // Nothing of the pilot's is lost. A cut takes a while, so a look from before it doesn't count.
  claim before io.save(saved, _, _) {
    after cutter.cut(_, _) returned _ { was_found_expendable(saved) }
  }

  // A regular file is never written in place, or created that way.
  claim before io.save(saved, _, _) {
    if is_written_in_place(saved) {
      (any io.stat(looked_at) returned found { looked_at == saved and found?.kind != :file })
        and any io.stat_no_follow(looked_at) returned found {
          looked_at == saved and found is not none
        }
    }
  }

  cut = cutter.cut(sources, request) catch e {
    check_replaceable(out)  // A larger budget wouldn't mend this, so it's said first.
    fail Failure.over_budget(e)
  }

  check_replaceable(out)
  {
    if is_written_in_place(out) and io.stat_no_follow(out) is none { fail io.error(out, :missing) }
    io.save(out, cut.file)
  } catch e {
    fail Failure.write_failed("{e.unquoted()}")
  }

  cut
}

// Whether the system has said that there's no regular file here, or else all that was read of it
// shows that it's empty or a chart.
spec fn was_found_expendable(path: Path) -> Bool {
  (any io.stat(looked_at) returned found { looked_at == path and found?.kind != :file })
    or every contents: List<u8> {
      if io.holds(path.display(), contents) { contents.is_empty() or contents.starts_with("CUT1") }
    }
}

// Refuses a regular file that mustn't be replaced, or can't be replaced whole.
fn check_replaceable(out: Path) {
  // Reading a pipe or a device could wait forever, or use up its bytes.
  found = io.stat(out) catch e { fail Failure.write_failed("{e.unquoted()}") }
  if found?.kind != :file { return }

  may_replace = is_expendable(out) catch e { fail Failure.write_failed("{e.unquoted()}") }
  if not may_replace {
    fail Failure.bad_input("{out}: it isn't a chart, so it wasn't replaced")
  }

  if is_written_in_place(out) {
    fail Failure.bad_input("{out}: give the file's own name as the output")
  }
}

fn is_expendable(file: Path) -> Bool {
  var start = List.filled(chart_file.magic.size, u8(0))
  size = io.open(file).read_at(0, edit start)
  size == 0 or start[..size] == chart_file.magic.bytes
}

// `io.save` replaces a file whole, unless its name is spelled like this. Then a failure can leave
// part of the chart, and standard error keeps what it had as well. Where another spelling leads to
// a descriptor, as a link can, the save is denied.
fn is_written_in_place(path: Path) -> Bool {
  spelling = path.display()
  if not spelling.starts_with("/") or spelling.ends_with("/") { return false }

  names = spelling.split('/').filter(name => name != "" and name != ".")
  names is ["dev" | "sys", ..] and names is not ["dev", "shm", ..] and not names.has("..")
}

fn read_routes(path: Path, out: Path) -> List<Route> {
  text =
    read_input(path, out).into_text() else fail Failure.bad_input("{path}: it isn't UTF-8 text")
  routes.parse(text) catch mistake { fail Failure.bad_input("{path}: {mistake}") }
}

spec fn was_read_from(tile: Tile, path: Path) -> Bool {
  any io.read(from, _) returned file {
    from == path and tile_format.is_sound(file) and tile.matches(file)
  }
}

fn read_tiles(names: [cli.File], out: Path) -> List<Tile> {
  claim if succeeds {
    result.size == names.size and every i, name in names { was_read_from(result[i], name.path()) }
  }

  claim if succeeds {
    every name in names { io.is_same_file(name.path(), out) returned false }
  }

  var sources = List<Tile>()
  for i, name in names {
    invariant sources.size == i
      and every done in 0..i { was_read_from(sources[done], names[done].path()) }

    sources.push(read_tile(name.path(), out))
  }

  sources
}

fn read_tile(path: Path, out: Path) -> Tile {
  claim if succeeds { was_read_from(result, path) }

  file = read_input(path, out)
  tiles.decode(file) catch damage { fail Failure.bad_input("{path}: {damage}") }
}

// Refuses an input that the output would replace.
fn read_input(path: Path, out: Path) -> List<u8> {
  file = io.read(path) catch e { fail Failure.bad_input("{e.unquoted()}") }
  if is_output(path, out) {
    fail Failure.bad_input("{path}: an input can't also be the output")
  }

  file
}

fn is_output(path: Path, out: Path) -> Bool {
  io.is_same_file(path, out) catch e { fail Failure.write_failed("{e.unquoted()}") }
}

fn standard_output() -> Path { "/dev/stdout" }

fn report_error(exit_code: u8, message: Str) -> u8 {
  io.report(exit_code, "terrain-cut: {system.unquoted_line(message)}")
}
