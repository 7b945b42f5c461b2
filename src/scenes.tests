// What the tests of the whole command share: some ground on a simulated machine that runs the real
// main, and ways to read what it prints and saves.
import server/scenarios { CommandResult, main_host, read_file_bytes, run_command, write_file }
import ./fixtures { Sketch, read_blocks }
import ./flights { FlightPlan, Region }
import ./heights { Ground }
import ./main
import ./tiles

// ## The ground

pub const old_chart = "CUT1, from an earlier run"

// Two tiles side by side, with cells of one nautical mile and of two.
pub const west = Sketch { spacing: 1852, unit: :meters, rows: [[100, 381], [2000, tiles.hole]] }
const east = Sketch { west: 3704, spacing: 3704, rows: [[2500]] }

pub fn with_tool(scene: fn()) {
  scenarios.run(
    main.main,
    autostart: false,
    files: [("routes", "route Pass\n900 900 Lake\n4604 900 Mine\n"), ("out", old_chart)],
    () => {
      write_file("west", west.file())
      write_file("east", east.file())
      scene()
    },
  )
}

// 4 by 4 cells of 600 m. The route runs along the second row.
pub const valley = Sketch {
  spacing: 600,
  rows: [
    [2100, 2400, 2600, 2900],
    [1100, 1300, 1600, 1800],
    [2100, 2400, 2600, 2900],
    [3100, 3150, 3600, 3912],
  ],
}

const far = Sketch { west: 20_000, south: 20_000, spacing: 1, rows: [[9020]] }

pub fn in_the_valley(scene: fn()) {
  with_tool(() => {
    write_file("valley.tile", valley.file())
    write_file("far.tile", far.file())
    write_file("routes", "route Pass\n300 900 Lake\n2100 900 Mine\n")
    scene()
  })
}

// 4 by 4 cells of 512 m. Its quarters' heights differ by 30, 300, 50 and 840 ft, and the route runs
// through the first two.
pub const terraces = Sketch {
  spacing: 512,
  rows: [
    [1030, 1040, 1100, 1150],
    [1050, 1060, 1300, 1400],
    [1100, 1110, 1800, 2100],
    [1120, 1150, 2400, 2644],
  ],
}

pub fn on_the_terraces(scene: fn()) {
  with_tool(() => {
    write_file("terraces.tile", terraces.file())
    write_file("routes", "route Pass\n256 256 Lake\n1792 256 Mine\n")
    scene()
  })
}

pub const terraces_options = "--routes routes --corridor 0.1 --step 0.25"

pub fn cut_terraces(options: Str, tile: Str = "terraces.tile") -> CommandResult {
  run_command("{tile} {terraces_options} --out out.cut {options}")
}

// The terraces' first line with --budget 1000, which has room for every cell.
pub const wrote_every_cell = "Wrote 68 of 1,000 bytes. Blocks: 16 (0 incomplete)."

// Their profile with every cell, then with the route's first quarter merged, and then with both.
pub const none_merged = """
  from nm  to nm  top ft
     0.00   0.25   1,040  #####################################
     0.25   0.50   1,100  #######################################
     0.50   0.75   1,150  ########################################
     0.75   0.83   1,150  ########################################
  Highest: 1,150 ft.
  """

pub const west_merged = """
  from nm  to nm  top ft
     0.00   0.25   1,060  #####################################
     0.25   0.50   1,100  #######################################
     0.50   0.75   1,150  ########################################
     0.75   0.83   1,150  ########################################
  Highest: 1,150 ft.
  """

pub const both_merged = """
  from nm  to nm  top ft
     0.00   0.25   1,060  ###############################
     0.25   0.50   1,400  ########################################
     0.50   0.75   1,400  ########################################
     0.75   0.83   1,400  ########################################
  Highest: 1,400 ft.
  """

// Gives the scene the words of a command line that name the region's tiles and the plan's routes.
pub fn in_region(region: Region, plan: FlightPlan, scene: fn(Str)) {
  with_tool(() => {
    write_file("routes", plan.text)
    var inputs = "-r routes"
    for i, sketch in region.sketches {
      write_file("tile{i}", sketch.file())
      inputs.add(" tile{i}")
    }

    scene(inputs)
  })
}

// ## What it prints and saves

// A cut's output, for routes that begin with a leg from Lake to Mine. `profiles` is all that
// follows that leg's title.
pub fn printout(
  first_line: Str,
  profiles: Str,
  corridor: Str = "0.10",
  tolerance: Str? = none,
  hide_below: Str? = none,
) -> CommandResult {
  var stdout = "{first_line}\n"
  stdout.add("Each row has the highest ground within {corridor} nm of that part of the leg.\n")
  if tolerance is some(feet) {
    stdout.add("Tolerance: {feet} ft. In the corridors, it raises no height by more than that.\n")
  }

  if hide_below is some(feet) {
    stdout.add("Stretches that aren't listed are below {feet} ft.\n")
  }

  stdout.add("\nPass, leg 1: Lake to Mine\n{profiles}\n")
  CommandResult { stdout }
}

pub fn refused(exit_code: u8, message: Str) -> CommandResult {
  CommandResult { exit_code, stderr: "terrain-cut: {message}\n" }
}

pub fn over_budget(
  needed: Int,
  budget: Int,
  hint: Str = " Or use --fit to find the least tolerance that fits.",
) -> CommandResult {
  refused(
    1,
    "nothing was written: these routes need {needed} bytes, and the budget is {budget}. "
      + "Raise --budget, narrow --corridor or allow larger blocks with --detail.{hint}",
  )
}

// What the pilot takes from a row's height and bar, or from a leg's last line.
pub fn ground_shown(text: Str) -> Ground {
  numbers = text.words().filter_map(word => word.replace(",", "").to_int())
  Ground { top: numbers.first().map(feet => i16(feet)), is_incomplete: text.contains("INCOMPLETE") }
}

// Runs a command that has to leave every file as it was, and make none.
pub fn run_changing_nothing(command: Str) -> CommandResult {
  before = all_files()
  reply = run_command(command)
  expect not before.is_empty() and all_files() == before
  reply
}

fn all_files() -> Map<Text, List<u8>> {
  var files = Map<Text, List<u8>>()
  main_host().edit_disk(disk => { files = disk.files })
  files
}

// Returns the width and the height of the saved chart's block at this point.
pub fn saved_block(x: Int, y: Int) -> (Int, Int?) {
  file = read_file_bytes("out.cut") else panic("a chart was saved")
  (square, ground) = read_blocks(file)
      .first_where(((area, _)) => { area.west <= x < area.east and area.south <= y < area.north })
    else panic("the chart has that point")
  (square.width(), ground.top.map(feet => Int(feet)))
}
