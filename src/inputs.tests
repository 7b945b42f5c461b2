// How the command reads its tiles and routes, and which it refuses.
import server/scenarios { CommandResult, read_file, read_file_bytes, run_command, write_file }
import ./scenes { in_the_valley, old_chart, refused, west, with_tool }

test "a bad input is named, and nothing is written" with scenarios {
  with_tool(() => {
    write_file("short", west.file()[..30])
    expect run_command("west gone -r routes -b 1K -o out")
      == refused(2, "gone: no such file or folder")
    expect run_command("west short -r routes -b 1K -o out")
      == refused(2, "short: it should have 32 bytes, but has 30")
    expect run_command("east -r west -b 1K -o out") == refused(2, "west: it isn't UTF-8 text")

    write_file("routes", "route Pass\n0 0 Lake\n")
    expect run_command("west -r routes -b 1K -o out")
      == refused(2, "routes: line 1: a route needs at least two waypoints")
    expect read_file("out") == old_chart
  })
}

test "a space in a number doesn't move a waypoint" with scenarios {
  in_the_valley(() => {
    write_file("routes", "route Pass\n300 900 Lake\n2 100 900 Mine\n")
    reply = run_command("valley.tile --routes routes --budget 64K --corridor 0.1 --out out.cut")
    expect reply == refused(
      2,
      "routes: line 3: write numbers without spaces, "
        + "and join a number that begins a name to it, as in 40-Mile",
    )
    expect read_file_bytes("out.cut") is none
  })
}

test "a route's name may begin with a number, and a waypoint's may have one" with scenarios {
  stdout = """
    Wrote 56 of 56 bytes. Blocks: 10 (0 incomplete).
    Each row has the highest ground within 0.10 nm of that part of the leg.

    40 Mile, leg 1: 40-Mile to 7
    from nm  to nm  top ft
       0.00   0.65   1,600  ####################################
    Highest: 1,600 ft.

    40 Mile, leg 2: 7 to Mile 101
    from nm  to nm  top ft
       0.00   0.32   1,800  ########################################
    Highest: 1,800 ft.

    """
  in_the_valley(() => {
    write_file("routes", "route 40 Mile\n300 900 40-Mile\n1500 900 7\n2100 900 Mile 101\n")
    expect run_command("valley.tile --routes routes --budget 56 --corridor 0.1 --out out.cut")
      == CommandResult { stdout }
  })
}
