// What the command saves and prints with --tolerance, --fit and strips.
import server/scenarios { read_file_bytes, write_file }
import ./fixtures { Sketch }
import ./scenes {
  both_merged, cut_terraces, on_the_terraces, over_budget, printout, saved_block, west_merged,
}

// ## --tolerance

test "a tolerance merges a square whose heights differ by that much, and no more" with scenarios {
  on_the_terraces(() => {
    hint = " Or use --fit in place of --tolerance, to find the least that fits."
    expect cut_terraces("--budget 50 --tolerance 29") == over_budget(56, 50, hint)
    expect read_file_bytes("out.cut") is none

    expect cut_terraces("--budget 50 --tolerance 30")
      == printout("Wrote 50 of 50 bytes. Blocks: 7 (0 incomplete).", west_merged, tolerance: "30")
  })
}

test "spare bytes don't split a level square" with scenarios {
  on_the_terraces(() => {
    expect cut_terraces("--budget 64K --tolerance 50") == printout(
      "Wrote 56 of 64,000 bytes. Blocks: 10 (0 incomplete).",
      west_merged,
      tolerance: "50",
    )
    expect saved_block(100, 1100) == (1024, 1150)
  })
}

test "no tolerance merges measured ground with unmeasured" with scenarios {
  narrow = Sketch {
    spacing: 512,
    rows: [[1030, 1040, 1100], [1050, 1060, 1300], [1100, 1110, 1800], [1120, 1150, 2408]],
  }

  rows = """
    from nm  to nm  top ft
       0.00   0.25   1,060  #######################################
       0.25   0.50   1,100  ########################################
       0.50   0.75   1,100  ######################################## INCOMPLETE
       0.75   0.83   1,100  ######################################## INCOMPLETE
    Highest measured: 1,100 ft. INCOMPLETE: unmeasured ground may be higher.
    """
  on_the_terraces(() => {
    write_file("narrow.tile", narrow.file())
    expect cut_terraces("--budget 50 --tolerance 32000", "narrow.tile")
      == printout("Wrote 50 of 50 bytes. Blocks: 7 (3 incomplete).", rows, tolerance: "32,000")
  })
}

test "a strip on any route keeps its true heights, and changes nothing without a tolerance"
    with scenarios {
  on_the_terraces(() => {
    routes_text =
      "route Out\n1792 256 Mine\n1792 300 Camp\nroute Back\n1792 256 Mine\n256 256 Lake\n"
    write_file("routes", routes_text)
    plain = cut_terraces("--budget 56")
    plain_chart = read_file_bytes("out.cut")
    expect cut_terraces("--budget 56 --tolerance 32000").exit_code == 0
    expect saved_block(100, 100) == (2048, 2644)

    write_file("routes", routes_text.replace("256 256 Lake", "strip 256 256 Lake"))
    expect cut_terraces("--budget 56") == plain and read_file_bytes("out.cut") == plain_chart
    expect cut_terraces("--budget 56 --tolerance 32000").exit_code == 0
    expect saved_block(100, 100) == (512, 1030) and saved_block(1100, 100) == (1024, 1400)
  })
}

// ## --fit

test "a fit is the cut with the least tolerance that fits" with scenarios {
  on_the_terraces(() => {
    expect cut_terraces("--budget 49 --fit")
      == printout("Wrote 44 of 49 bytes. Blocks: 4 (0 incomplete).", both_merged, tolerance: "300")
    expect saved_block(100, 100) == (1024, 1060)

    for (budget, feet) in [(38, 1614), (44, 300), (50, 30), (55, 30), (56, 0), (1000, 0)] {
      fitted = cut_terraces("--budget {budget} --fit")
      chart = read_file_bytes("out.cut")
      expect fitted.stdout.contains("Tolerance: {feet.with_commas()} ft.")
      expect cut_terraces("--budget {budget} --tolerance {feet}") == fitted
      expect read_file_bytes("out.cut") == chart
    }
  })
}

test "a fit that fails gives the bytes needed at the most that it may choose" with scenarios {
  on_the_terraces(() => {
    for (budget, limit, needed) in [
      (49, "--tolerance 299", 50),
      (55, "--tolerance 0", 56),
      (37, "", 38),
    ] {
      expect cut_terraces("--budget {budget} --fit {limit}")
        == over_budget(needed, budget, hint: "")
    }

    expect read_file_bytes("out.cut") is none
  })
}

test "a fit never gives up a strip" with scenarios {
  rows = """
    from nm  to nm  top ft
       0.00   0.25   1,040  ##############################
       0.25   0.50   1,400  ########################################
       0.50   0.75   1,400  ########################################
       0.75   0.83   1,400  ########################################
    Highest: 1,400 ft.
    """
  on_the_terraces(() => {
    write_file("routes", "route Pass\nstrip 256 256 Lake\n1792 256 Mine\n")
    expect cut_terraces("--budget 50 --fit --tolerance 500")
      == printout("Wrote 50 of 50 bytes. Blocks: 7 (0 incomplete).", rows, tolerance: "300")
    expect saved_block(100, 100) == (512, 1030)
    expect cut_terraces("--budget 49 --fit").stderr.contains("need 50 bytes")
  })
}

test "a fit goes by the stored feet of the higher tile" with scenarios {
  knoll = Sketch { west: 1024, spacing: 1024, unit: :meters, rows: [[341]] }
  on_the_terraces(() => {
    write_file("knoll.tile", knoll.file())
    expect cut_terraces("--budget 44 --fit", "terraces.tile knoll.tile")
      == printout("Wrote 44 of 44 bytes. Blocks: 4 (0 incomplete).", both_merged, tolerance: "281")
  })
}
