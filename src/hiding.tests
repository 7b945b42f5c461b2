// What the command prints with --hide-below.
import sim
import server/scenarios { CommandResult, read_file_bytes, run_command, write_file }
import ./fixtures { Sketch }
import ./flights { model_length, random_region }
import ./scenes {
  cut_terraces, ground_shown, in_region, none_merged, old_chart, on_the_terraces, printout,
  west_merged, wrote_every_cell,
}

// Cuts with --hide-below, and checks that the chart is the same as without it.
fn cut_hiding(
  feet: Int,
  options: Str = "--budget 1000",
  tile: Str = "terraces.tile",
) -> CommandResult {
  expect cut_terraces(options, tile).exit_code == 0
  chart = read_file_bytes("out.cut")
  write_file("out.cut", old_chart)

  reply = cut_terraces("{options} --hide-below {feet}", tile)
  expect read_file_bytes("out.cut") == chart
  reply
}

test "a row at exactly --hide-below is printed, and a lower one isn't" with scenarios {
  rows = """
    from nm  to nm  top ft
       0.25   0.50   1,100  #######################################
       0.50   0.75   1,150  ########################################
       0.75   0.83   1,150  ########################################
    Highest: 1,150 ft.
    """
  on_the_terraces(() => {
    expect cut_hiding(1100) == printout(wrote_every_cell, rows, hide_below: "1,100")
  })
}

test "nothing marks the gap that a hidden row leaves" with scenarios {
  saddle = Sketch {
    spacing: 512,
    rows: [
      [2100, 1050, 1100, 2400],
      [1800, 1060, 1300, 1400],
      [1100, 1110, 1800, 2100],
      [1120, 1150, 2400, 2642],
    ],
  }

  rows = """
    from nm  to nm  top ft
       0.00   0.25   2,100  ###################################
       0.50   0.75   2,400  ########################################
       0.75   0.83   2,400  ########################################
    Highest: 2,400 ft.
    """
  on_the_terraces(() => {
    write_file("saddle.tile", saddle.file())
    expect cut_hiding(1101, tile: "saddle.tile")
      == printout(wrote_every_cell, rows, hide_below: "1,101")
  })
}

test "a leg whose rows are all hidden has no headings" with scenarios {
  one_left = """
    Highest: 1,150 ft.

    Pass, leg 2: Mine to Ridge
    from nm  to nm  top ft
       0.25   0.50   2,100  ################################
       0.50   0.75   2,644  ########################################
       0.75   0.83   2,644  ########################################
    Highest: 2,644 ft.
    """
  none_left = """
    Highest: 1,150 ft.

    Pass, leg 2: Mine to Ridge
    Highest: 2,644 ft.
    """
  on_the_terraces(() => {
    write_file("routes", "route Pass\n256 256 Lake\n1792 256 Mine\n1792 1792 Ridge\n")
    expect cut_hiding(2000) == printout(wrote_every_cell, one_left, hide_below: "2,000")
    expect cut_hiding(30_000) == printout(wrote_every_cell, none_left, hide_below: "30,000")
  })
}

test "a route that leaves the tiles keeps its incomplete and unknown rows" with scenarios {
  stdout = """
    {wrote_every_cell}
    Each row has the highest ground within 0.10 nm of that part of the leg.
    Stretches that aren't listed are below 2,000 ft.

    Pass, leg 1: Mine to Coast
    from nm  to nm   top ft
       0.25   0.50    1,150  ######################################## INCOMPLETE
       0.50   0.75    1,150  ######################################## INCOMPLETE
       0.75   1.00  unknown  ???????????????????????????????????????? INCOMPLETE
    Highest measured: 1,150 ft. INCOMPLETE: unmeasured ground may be higher.

    Pass, leg 2: Coast to Cape
    from nm  to nm   top ft
       0.00   0.24  unknown  ???????????????????????????????????????? INCOMPLETE
    INCOMPLETE: none of this leg was measured.

    """
  on_the_terraces(() => {
    write_file("routes", "route Pass\n1300 256 Mine\n3152 256 Coast\n3152 700 Cape\n")
    expect cut_hiding(2000) == CommandResult { stdout }
  })
}

test "the height is given even if no row is hidden" with scenarios {
  on_the_terraces(() => {
    expect cut_hiding(0) == printout(wrote_every_cell, none_merged, hide_below: "0")
  })
}

test "a tolerance can raise a row enough to be printed" with scenarios {
  wrote = "Wrote 50 of 50 bytes. Blocks: 7 (0 incomplete)."
  on_the_terraces(() => {
    expect cut_hiding(1050, "--budget 50 --fit")
      == printout(wrote, west_merged, tolerance: "30", hide_below: "1,050")
  })
}

test "hiding rows doesn't help a chart to fit" with scenarios {
  on_the_terraces(() => {
    refusal = cut_terraces("--budget 55")
    expect refusal.exit_code == 1 and cut_terraces("--budget 55 --hide-below 30000") == refusal
    expect read_file_bytes("out.cut") is none
  })
}

// A slow model, which strikes rows out of what's printed without the option. Any spaces between
// words count as one, since the columns may narrow.
fn model_hiding(stdout: Str, feet: Int) -> List<Text> {
  sections = stdout.split_text("\n\n").list()
  var kept = squeezed_lines(sections[0])
  kept.push("Stretches that aren't listed are below {feet.with_commas()} ft.")
  for section in sections[1..] {
    lines = squeezed_lines(section)
    rows = lines[2..lines.size - 1].filter(row => {
      shown = ground_shown(row)
      shown.is_incomplete or (shown.top is some(top) and top >= feet)
    })

    kept.extend(["", lines[0]])
    if not rows.is_empty() { kept.push(lines[1]) }
    kept.extend(rows)
    kept.push(lines[lines.size - 1])
  }

  kept
}

fn squeezed_lines(text: Str) -> List<Text> {
  text.lines().map(line => line.words().list().join(" "))
}

test "--hide-below strikes out just the low, complete rows, and changes no chart" (seed: u64)
    with scenarios {
  region = random_region(seed)
  plan = region.random_plan()

  longest = plan.legs.map(leg => model_length(leg)).max() else never
  step = (longest / 10.0 / 18.52 + 1.0).floor() / 100.0
  budget = sim.one_of([100, 100_000])
  leeway = sim.one_of(["", "--fit", "--tolerance 500"])
  options = "-b {budget} --corridor 0 --step {step} {leeway}"

  in_region(region, plan, inputs => {
    // Most of the heights to try are a row's own, or a foot above it.
    plain = run_command("{inputs} {options} -o plain")
    tops = plain.stdout.lines()
      .filter(line => line.contains("#"))
      .filter_map(row => ground_shown(row).top)
    feet = sim.one_of([0, 30_000] + tops.map(top => top + Sim.below(2)))

    reply = run_command("{inputs} {options} -o hiding --hide-below {feet}")
    expect read_file_bytes("hiding") == read_file_bytes("plain")
    if plain.exit_code == 1 {
      expect reply == plain
    } else {
      expect reply.exit_code == 0
        and squeezed_lines(reply.stdout) == model_hiding(plain.stdout, feet)
    }
  })
}
