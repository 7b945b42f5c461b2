// How the command reads its options, and which it refuses.
import server/scenarios { read_file, read_file_bytes, run_command, write_file }
import ./fixtures { Sketch }
import ./scenes { cut_terraces, old_chart, on_the_terraces, refused, terraces, with_tool }

test "the options' defaults are those in README.md" with scenarios {
  with_tool(() => {
    write_file("fine", Sketch { west: 900, south: 900, spacing: 1, rows: [[1, 2], [3, 4]] }.file())
    command = "west east fine -r routes -b 1M -o out"
    by_default = run_command(command)
    expect by_default.exit_code == 0
    expect by_default == run_command("{command} --corridor 0.5 --detail 1 --step 1")
  })
}

test "a budget's units are powers of 1,000, or of 1,024 if they have an i" with scenarios {
  with_tool(() => {
    for (budget, bytes) in [
      ("50000", "50,000"),
      ("64K", "64,000"),
      ("64k", "64,000"),
      ("64KB", "64,000"),
      ("64KiB", "65,536"),
      ("2M", "2,000,000"),
      ("2MB", "2,000,000"),
      ("2MiB", "2,097,152"),
      ("1G", "1,000,000,000"),
      ("1.44M", "1,440,000"),
      ("1.9KiB", "1,945"),  // 1,945.6
    ] {
      expect run_command("west east -r routes -b {budget} -o out").stdout
        .starts_with("Wrote 50 of {bytes} bytes.")
    }
  })
}

test "a bad option is refused" with scenarios {
  with_tool(() => {
    for options in [
      "-b 1K",
      "west -b lots",
      "west --budget=-1",
      "west -b 1,5M",
      "west -b 18446744073709552K",  // This would wrap around to 384.
      "west -b 1K --step 0",
      "west -b 1K --corridor -1",
      "west -b 1K --detail 0",
      "west -b 1K --tolerance -1",
      "west -b 1K --tolerance 32001",
      "west -b 1K --tolerance 1.5",
      "west -b 1K --tolerance 30ft",
      "west -b 1K --tolerance 1,000",
      "west -b 1K --tolerance 0x10",
      "west -b 1K --tolerance=",
      "west -b 1K --tolerance",
      "west -b 1K --tolerance 5 --tolerance 5",
      "west -b 1K --fit=30",
      "west -b 1K --fit=true",
      "west -b 1K --fit --tolerance 32001",
    ] {
      expect run_command("{options} -r routes -o out").exit_code == 2
    }
  })
}

test "--hide-below takes one whole number from 0 to 30000" with scenarios {
  value = each(
    "30001",
    "-1",
    "1.5",
    "3,000",
    "3000ft",
    "3e3",
    "0x10",
    "",
    "1100 --hide-below 1200",
    "0 --hide-below 0",
  )
  on_the_terraces(() => {
    reply = cut_terraces("--budget 1000 --hide-below {value}")
    expect reply.exit_code == 2 and reply.stdout == "" and reply.stderr.contains("--hide-below")
    expect read_file_bytes("out.cut") is none
  })
}

test "a second file of routes, or a second budget, never replaces the first" with scenarios {
  with_tool(() => {
    write_file("more", "route Back\n4604 900 Mine\n900 900 Lake\n")
    for (repeat, name) in [("--routes more", "--routes"), ("--budget 1M", "--budget")] {
      reply = run_command("west east -r routes -b 1K -o out {repeat}")
      expect reply.exit_code == 2 and reply.stderr.contains(name)
    }

    expect read_file("out") == old_chart
  })
}

test "a second --fit is refused, but a tile may have that name" with scenarios {
  on_the_terraces(() => {
    expect cut_terraces("--fit --budget 1K --fit")
      == refused(2, "--fit was given twice (see --help)")
    expect read_file_bytes("out.cut") is none

    write_file("--fit", terraces.file())
    expect cut_terraces("--fit --budget 1K -- --fit").exit_code == 0
  })
}
