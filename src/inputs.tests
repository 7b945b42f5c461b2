// How the command reads its tiles and routes, and which it refuses.
import server/scenarios { CommandResult, read_file, read_file_bytes, run_command, write_file }
import ./scenes {
  cut_terraces, in_the_valley, none_merged, old_chart, on_the_terraces, printout, refused,
  run_changing_nothing, terraces, terraces_options, west, with_tool,
}

test "a bad input is named, and nothing is written" with scenarios {
  with_tool(() => {
    write_file("short", west.file()[..30])
    expect run_command("west gone -r routes -b 1K -o out")
      == refused(2, "gone: no such file or folder")
    expect run_command("west short -r routes -b 1K -o out")
      == refused(2, "short: it should have 32 bytes, but has 30")
    expect run_command("east -r west -b 1K -o out") == refused(2, "west: it isn't UTF-8 text")

    write_file("routes", "route Pass\n0 0 Lake\n")
    expect run_command("west -r routes -b 1K -o out")
      == refused(2, "routes: line 1: a route needs at least two waypoints")
    expect read_file("out") == old_chart
  })
}

test "a tile with one wrong byte, or a route with one waypoint, changes no file" with scenarios {
  var damaged = terraces.file()
  damaged[21] = 3
  options = "{terraces_options} --budget 1000 --out out.cut"
  on_the_terraces(() => {
    write_file("damaged.tile", damaged)
    expect run_changing_nothing("damaged.tile {options}")
      == refused(2, "damaged.tile: it's damaged: its checksum is wrong")

    write_file("routes", "route Pass\n256 256 Lake\n1792 256 Mine\nroute Back\n1792 256 Mine\n")
    expect run_changing_nothing("terraces.tile {options}")
      == refused(2, "routes: line 4: a route needs at least two waypoints")
  })
}

test "a space in a number doesn't move a waypoint" with scenarios {
  in_the_valley(() => {
    write_file("routes", "route Pass\n300 900 Lake\n2 100 900 Mine\n")
    reply = run_command("valley.tile --routes routes --budget 64K --corridor 0.1 --out out.cut")
    expect reply == refused(
      2,
      "routes: line 3: write numbers without spaces, "
        + "and join a number that begins a name to it, as in 40-Mile",
    )
    expect read_file_bytes("out.cut") is none
  })
}

test "a route's name may begin with a number, and a waypoint's may have one" with scenarios {
  stdout = """
    Wrote 56 of 56 bytes. Blocks: 10 (0 incomplete).
    Each row has the highest ground within 0.10 nm of that part of the leg.

    40 Mile, leg 1: 40-Mile to 7
    from nm  to nm  top ft
       0.00   0.65   1,600  ####################################
    Highest: 1,600 ft.

    40 Mile, leg 2: 7 to Mile 101
    from nm  to nm  top ft
       0.00   0.32   1,800  ########################################
    Highest: 1,800 ft.

    """
  in_the_valley(() => {
    write_file("routes", "route 40 Mile\n300 900 40-Mile\n1500 900 7\n2100 900 Mile 101\n")
    expect run_command("valley.tile --routes routes --budget 56 --corridor 0.1 --out out.cut")
      == CommandResult { stdout }
  })
}

test "a file of routes may have comments, blank lines and CR LF" with scenarios {
  profiles = """
    {none_merged}

    Ridge, leg 1: Camp to Top
    from nm  to nm  top ft
       0.00   0.25   1,150  ##################
       0.25   0.50   2,400  #####################################
       0.50   0.75   2,644  ########################################
       0.75   0.83   2,644  ########################################
    Highest: 2,644 ft.
    """
  on_the_terraces(() => {
    write_file(
      "routes",
      "# Summer\r\nroute Pass\r\n256 256 Lake\r\n1792 256 Mine\r\n\r\n"
        + "route Ridge\r\n256 1792 Camp\r\n1792 1792 Top\r\n",
    )
    expect cut_terraces("--budget 1KiB")
      == printout("Wrote 68 of 1,024 bytes. Blocks: 16 (0 incomplete).", profiles)
  })
}
