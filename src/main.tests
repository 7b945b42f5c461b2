// The command's main job, on a simulated machine. The other tests of the whole command are in
// command_line, inputs, output, tolerances, rows and hiding.tests, and share scenes.tests.
import server/scenarios { CommandResult, read_file, read_file_bytes, run_command, write_file }
import ./fixtures { Sketch }
import ./scenes {
  both_merged, cut_terraces, in_the_valley, none_merged, old_chart, on_the_terraces, over_budget,
  printout, with_tool, wrote_every_cell,
}

test "it writes the file and prints a profile" with scenarios {
  stdout = """
    Wrote 50 of 1,000 bytes. Blocks: 7 (3 incomplete).
    Each row has the highest ground within 0.01 nm of that part of the leg.

    Pass, leg 1: Lake to Mine
    from nm  to nm  top ft
       0.00   0.50     329  ######
       0.50   1.00   1,250  ####################
       1.00   1.50   1,250  ####################
       1.50   2.00   2,500  ########################################
    Highest: 2,500 ft.

    """
  with_tool(() => {
    expect run_command("west east -r routes -b 1K -o out --corridor 0.01 --step 0.5")
      == CommandResult { stdout }
    expect read_file_bytes("out")?.size == 50
  })
}

// 8 by 8 cells of one nautical mile, which rise by 100 ft to the east and 1,000 ft to the north.
const slope = Sketch {
  spacing: 1852,
  rows: List.filled_by(8, row => List.filled_by(8, column => i16(1000 * row + 100 * column + 100))),
}

// Each is in a different corner of the slope.
const three_routes = """
  route Low
  900 900 A
  2752 900 B
  route High
  12012 12012 C
  13864 12012 D
  13864 10160 E
  route Last
  900 12012 F
  900 13864 G
  """

test "each route gets its detail, and a profile with its own legs and scale" with scenarios {
  stdout = """
    Wrote 94 of 94 bytes. Blocks: 25 (0 incomplete).
    Each row has the highest ground within 0.01 nm of that part of the leg.

    Low, leg 1: A to B
    from nm  to nm  top ft
       0.00   0.50     100  ####################
       0.50   1.00     200  ########################################
    Highest: 200 ft.

    High, leg 1: C to D
    from nm  to nm  top ft
       0.00   0.50   6,700  ########################################
       0.50   1.00   6,800  ########################################
    Highest: 6,800 ft.

    High, leg 2: D to E
    from nm  to nm  top ft
       0.00   0.50   6,800  ########################################
       0.50   1.00   5,800  ###################################
    Highest: 6,800 ft.

    Last, leg 1: F to G
    from nm  to nm  top ft
       0.00   0.50   6,100  ###################################
       0.50   1.00   7,100  ########################################
    Highest: 7,100 ft.

    """
  with_tool(() => {
    write_file("slope", slope.file())
    write_file("routes", three_routes)

    // The root is split, and the routes need 2, 3 and 2 more splits. That leaves no spare bytes,
    // which could give a forgotten route its detail by luck.
    command = "slope -r routes -o out --corridor 0.01 --step 0.5"
    expect run_command("{command} -b 94") == CommandResult { stdout }
    expect run_command("{command} -b 93").stderr.contains("these routes need 94 bytes")
  })
}

test "tiles in meters and in decimeters make one profile in feet" with scenarios {
  meters = Sketch { spacing: 512, unit: :meters, rows: [[300, 381], [320, 336]] }
  decimeters = Sketch {
    west: 1024,
    spacing: 512,
    unit: :decimeters,
    rows: [[3900, 4100], [4200, 4406]],
  }

  rows = """
    from nm  to nm  top ft
       0.00   0.25   1,250  ######################################
       0.25   0.50   1,280  #######################################
       0.50   0.75   1,346  ########################################
       0.75   0.83   1,346  ########################################
    Highest: 1,346 ft.
    """
  on_the_terraces(() => {
    write_file("meters.tile", meters.file())
    write_file("decimeters.tile", decimeters.file())
    expect cut_terraces("--budget 1000", "meters.tile decimeters.tile")
      == printout("Wrote 56 of 1,000 bytes. Blocks: 10 (2 incomplete).", rows)
  })
}

// ## The budget

test "one byte too few is refused, and leaves the old file alone" with scenarios {
  with_tool(() => {
    expect run_command("west east -r routes -b 49 -o out") == over_budget(50, 49)
    expect read_file("out") == old_chart
    expect run_command("west east -r routes -b 50 -o out").exit_code == 0
  })
}

test "less detail fits a smaller budget, and only makes the profile more cautious" with scenarios {
  with_tool(() => {
    expect run_command("west east -r routes -b 49 -o out --corridor 0 --detail 4000").stdout
      .ends_with("Highest measured: 6,562 ft. INCOMPLETE: unmeasured ground may be higher.\n")
  })
}

test "spare bytes don't split a block that's as narrow as --detail" with scenarios {
  on_the_terraces(() => {
    expect cut_terraces("--budget 1000 --detail 1024")
      == printout("Wrote 44 of 1,000 bytes. Blocks: 4 (0 incomplete).", both_merged)
  })
}

// ## Distant and overlapping tiles

const valley_floor = """
  from nm  to nm  top ft
     0.00   0.97   1,800  ########################################
  Highest: 1,800 ft.
  """

test "a distant tile costs only the splits of a larger root" with scenarios {
  in_the_valley(() => {
    options = "--routes routes --corridor 0.1 --out out.cut"
    expect run_command("valley.tile --budget 56 {options}")
      == printout("Wrote 56 of 56 bytes. Blocks: 10 (0 incomplete).", valley_floor)
    expect run_command("valley.tile far.tile --budget 80 {options}")
      == printout("Wrote 80 of 80 bytes. Blocks: 22 (12 incomplete).", valley_floor)
  })
}

test "a tile is distant only if it's beyond the corridor by more than two cells" with scenarios {
  in_the_valley(() => {
    command = "valley.tile spire.tile --routes routes --budget 56 --corridor 0 --out out.cut"
    write_file("spire.tile", Sketch { west: 1100, south: 2100, rows: [[9012]] }.file())
    expect run_command(command) == over_budget(80, 56)
    expect read_file_bytes("out.cut") is none

    write_file("spire.tile", Sketch { west: 1100, south: 2101, rows: [[9016]] }.file())
    expect run_command(command) == printout(
      "Wrote 56 of 56 bytes. Blocks: 10 (0 incomplete).",
      valley_floor,
      corridor: "0.00",
    )
  })
}

test "a low tile underneath, or a tile that's named twice, changes nothing" with scenarios {
  on_the_terraces(() => {
    write_file("under.tile", Sketch { spacing: 2048, rows: [[114]] }.file())
    expect cut_terraces("--budget 1000", "under.tile terraces.tile terraces.tile")
      == printout(wrote_every_cell, none_merged)
  })
}
