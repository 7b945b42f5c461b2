// The rows that the command prints: where each begins and ends, and what ground it has.
import random
import server/scenarios { run_command, write_file }
import ./fixtures { Sketch, includes }
import ./flights { Region, model_corridor, model_length, random_region }
import ./heights { Ground }
import ./scenes { ground_shown, in_region, on_the_terraces, with_tool }
import ./tiles
import ./tracks { Point, Track }

test "no printed row or last line is lower, or better measured, than the tiles" (seed: u64)
    with scenarios {
  region = random_region(seed)
  plan = region.random_plan()

  // The options are in hundredths of a nautical mile.
  lengths = plan.legs.map(leg => model_length(leg))
  corridor = (F64(region.random_reach()) / 18.52).floor() / 100.0
  step = (lengths.sum() / 20.0 / 18.52 + 1.0).floor() / 100.0
  options = "-b 100K -o out --corridor {corridor} --step {step}"

  in_region(region, plan, inputs => {
    // A blank line comes before each leg, and after the summary.
    stdout = run_command("{inputs} {options}").stdout
    sections = stdout.split_text("\n\n").list()
    expect sections.size == 1 + plan.legs.size

    patches = region.patches()
    for i, leg in plan.legs {
      lines = sections[1 + i].lines()
      rows = lines[2..lines.size - 1]
      var flown = 0.0, whole = Ground {}
      for number, row in rows {
        [from, to, rest] = row.words_n(3) else panic("a row has at least three columns")
        end = if number == rows.size - 1 { lengths[i] } else { F64(number + 1) * step * 1852.0 }
        expect from == (flown / 1852.0).to_fixed(2) and to == (end / 1852.0).to_fixed(2)

        shown = ground_shown(rest)
        expect includes(shown, model_corridor(patches, leg, flown, end, corridor * 1852.0))
        (flown, whole) = (end, whole.merged(shown))
      }

      expect not rows.is_empty() and ground_shown(lines[lines.size - 1]) == whole
    }
  })
}

// ## Rows of no length

// Cuts one leg along the terraces' southern row, and returns its table and its last line.
fn southern_leg(from: Int, to: Int, options: Str, tile: Str = "terraces.tile") -> Text {
  write_file("routes", "route Pass\n{from} 256 Lake\n{to} 256 Mine\n")
  reply = run_command("{tile} --routes routes --budget 1000 --out out.cut {options}")
  expect reply.exit_code == 0
  reply.stdout.cut_text("Pass, leg 1: Lake to Mine\n").1 else panic("the leg has a title")
}

test "a leg that's a meter over a mile has one row" with scenarios {
  shown = """
    from nm  to nm  top ft
       0.00   1.00   1,150  ########################################
    Highest: 1,150 ft.

    """
  on_the_terraces(() => { expect southern_leg(100, 1953, "--corridor 0") == shown })
}

test "a leg that's a whole number of steps has that many rows" with scenarios {
  shown = """
    from nm  to nm  top ft
       0.84   0.91   1,308  ########################################
       0.91   0.98   1,308  ########################################
       0.98   1.05   1,308  ########################################
       1.05   1.12   1,308  ########################################
       1.12   1.19   1,308  ########################################
       1.19   1.26   1,308  ########################################
       1.26   1.33   1,308  ########################################
       1.33   1.40   1,308  ########################################
       1.40   1.47   1,308  ########################################
       1.47   1.54   1,308  ########################################
       1.54   1.61   1,308  ########################################
       1.61   1.68   1,308  ########################################
       1.68   1.75   1,308  ########################################
    Highest: 1,308 ft.

    """
  on_the_terraces(() => {
    write_file("wide.tile", Sketch { spacing: 2048, rows: [[1030, 1308]] }.file())
    expect southern_leg(256, 3497, "--corridor 0.1 --step 0.07 --hide-below 1300", "wide.tile")
      == shown

    // This one is exactly 8.5 nm.
    lines = southern_leg(1000, 16_742, "--step 0.1").lines()
    expect lines.size == 1 + 85 + 1 and lines[85].starts_with("   8.40   8.50")
  })
}

test "a joined row has the higher ground, and a last row that shows a length stays" with scenarios {
  joined = """
    from nm  to nm  top ft
       0.00   0.25   1,040  ######################################
       0.25   0.50   1,100  ########################################
    Highest: 1,100 ft.

    """
  apart = """
    from nm  to nm  top ft
       0.00   0.25   1,040  ######################################
       0.25   0.50   1,040  ######################################
       0.50   0.51   1,100  ########################################
    Highest: 1,100 ft.

    """
  on_the_terraces(() => {
    expect southern_leg(94, 1029, "--corridor 0 --step 0.25") == joined
    expect southern_leg(94, 1030, "--corridor 0 --step 0.25") == apart
  })
}

test "a row that's joined to an incomplete one is incomplete, so it isn't hidden" with scenarios {
  shown = """
    from nm  to nm  top ft
       0.25   0.50   1,150  ######################################## INCOMPLETE
    Highest measured: 1,150 ft. INCOMPLETE: unmeasured ground may be higher.

    """
  on_the_terraces(() => {
    expect southern_leg(1118, 2053, "--corridor 0 --step 0.25 --hide-below 2000") == shown
  })
}

test "a leg's only row stays, however short" with scenarios {
  shown = """
    from nm  to nm  top ft
       0.00   0.00   1,030  ########################################
    Highest: 1,030 ft.

    """
  on_the_terraces(() => {
    for to in [256, 261] { expect southern_leg(256, to, "--corridor 0.1") == shown }
  })
}

// A slow model of where a leg's rows begin and end, in hundredths of a nautical mile. The last is
// the leg's length as it's shown.
fn model_marks(meters: Int, step: Int) -> List<Int> {
  end = (meters * 100 + 926) / 1852
  List.filled_by(max(end.ceil_div(step), 1), row => row * step) + [end]
}

test "a leg's rows all show a length, unless it has only one, and have just their own ground" (
  seed: u64,
) with scenarios {
  var rng = random.new(seed)
  samples =
    List.filled_by(40, _ => if rng.below(12) == 0 { tiles.hole } else { i16(rng.below(900)) })
  ribbon = Sketch { spacing: 5, rows: [samples] }
  patches = Region { sketches: [ribbon], x: 0, y: 0, scale: 1 }.patches()

  with_tool(() => {
    write_file("ribbon", ribbon.file())
    for _ in 0..4 {
      (from, meters, step) = (rng.below(20), rng.below(200), 1 + rng.below(3))
      write_file("routes", "route R\n{from} 2 A\n{from + meters} 2 B\n")
      lines =
        run_command("ribbon -r routes -b 1M -o out --corridor 0 --step 0.0{step}").stdout.lines()
      rows = lines[5..lines.size - 1]
      marks = model_marks(meters, step)
      expect rows.size == marks.size - 1

      leg = Track { from: Point(from, 2), to: Point(from + meters, 2) }
      for i, row in rows {
        [start, end, rest] = row.words_n(3) else panic("a row has at least three columns")
        expect start == "0.{marks[i].zero_pad(2)}" and end == "0.{marks[i + 1].zero_pad(2)}"
        expect start != end or rows.size == 1

        true_end = if i == rows.size - 1 { F64(meters) } else { F64(marks[i + 1]) * 18.52 }
        expect ground_shown(rest)
          == model_corridor(patches, leg, F64(marks[i]) * 18.52, true_end, 0.0)
      }
    }
  })
}
