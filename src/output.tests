// Which outputs the command refuses, and what a save leaves behind.
import file_details
import server/scenarios {
  CommandResult, check_all_or_nothing, check_concurrent, main_host, read_file, read_file_bytes,
  run_command, write_file,
}
import ./scenes {
  cut_terraces, in_the_valley, none_merged, old_chart, on_the_terraces, printout, refused,
  run_changing_nothing, saved_block, terraces_options, valley, with_tool, wrote_every_cell,
}

// ## Refusals

fn not_a_chart(name: Str) -> CommandResult {
  refused(2, "{name}: it isn't a chart, so it wasn't replaced")
}

test "the output never replaces an input" with scenarios {
  with_tool(() => {
    for input in ["east", "routes"] {
      expect run_command("west east -r routes -b 1K -o ./{input}")
        == refused(2, "{input}: an input can't also be the output")
    }
  })
}

test "an output that's the routes, or is in a missing folder, changes no file" with scenarios {
  command = "terraces.tile {terraces_options} --budget 1000"
  on_the_terraces(() => {
    expect run_changing_nothing("{command} --out routes")
      == refused(2, "routes: an input can't also be the output")
    expect run_changing_nothing("{command} --out card/out.cut")
      == refused(3, "card/out.cut: no such file or folder")
  })
}

test "the inputs are taken in turn, and all come before what's in the output" with scenarios {
  with_tool(() => {
    write_file("fuel", "12 gallons")
    expect run_command("gone -r routes -b 1K -o routes")
      == refused(2, "routes: an input can't also be the output")
    expect run_command("fuel -r routes -b 1K -o fuel")
      == refused(2, "fuel: an input can't also be the output")
    expect run_command("gone west -r routes -b 1K -o west")
      == refused(2, "gone: no such file or folder")
    expect run_command("gone -r routes -b 1K -o fuel") == refused(2, "gone: no such file or folder")
  })
}

test "forgetting the output's name doesn't destroy the first tile" with scenarios {
  in_the_valley(() => {
    expect run_command("--routes routes --budget 64K --out valley.tile far.tile")
      == not_a_chart("valley.tile")
    expect read_file_bytes("valley.tile") == valley.file()
  })
}

test "a budget that's too small doesn't hide that the output isn't a chart" with scenarios {
  in_the_valley(() => {
    write_file("fuel.txt", "CUT\n")
    expect run_command("valley.tile --routes routes --budget 1 --corridor 0.1 --out fuel.txt")
      == not_a_chart("fuel.txt")
    expect read_file("fuel.txt") == "CUT\n"
  })
}

test "only an empty file or a chart is replaced, however damaged the rest is" (rest: List<u8>)
    with scenarios {
  with_tool(() => {
    expect run_command("west east -r routes -b 1K -o new").exit_code == 0
    for start in ["", "C", "CUT", "CUT1", "CUT2", "cut1", " CUT1", "ETL1", "\0\0\0\0"] {
      for contents in [concat([start]), concat([start, rest])] {
        write_file("out", contents)
        reply = run_command("west east -r routes -b 1K -o out")
        if contents is [] | ['C', 'U', 'T', '1', ..] {
          expect reply.exit_code == 0 and read_file_bytes("out") == read_file_bytes("new")
        } else {
          expect reply == not_a_chart("out") and read_file_bytes("out") == contents
        }
      }
    }
  })
}

test "the new chart replaces a damaged one" with scenarios {
  on_the_terraces(() => {
    write_file("out.cut", "CUT1\0\0")
    expect cut_terraces("--budget 1000") == printout(wrote_every_cell, none_merged)
    expect read_file_bytes("out.cut")?.size == 68 and saved_block(100, 100) == (512, 1030)
  })
}

test "an output that can be written but not read is left alone" with scenarios {
  contents = each("", old_chart, "fuel")
  with_tool(() => {
    write_file("out", contents)
    main_host().edit_disk(disk => {
      with Fs, Disk, FileInfo, FileControl = edit disk { file_details.chmod("out", 0o200) }
    })

    for budget in ["1", "1K"] {
      expect run_command("west -r routes -b {budget} -o out") == refused(3, "out: access is denied")
    }

    expect read_file("out") == contents
  })
}

// This machine has no descriptors to name, so test/run.sh and test/outputs.py try those.
test "a file that would be written in place is refused, whatever the budget" with scenarios {
  command = "west -r routes -b {each("1", "1K")} -o /sys/out"
  with_tool(() => {
    write_file("/sys/out", "fuel")
    expect run_command(command) == not_a_chart("/sys/out")

    write_file("/sys/out", old_chart)
    expect run_command(command) == refused(2, "/sys/out: give the file's own name as the output")
    expect read_file("/sys/out") == old_chart
  })
}

test "a file whose name only looks like a device's is replaced" with scenarios {
  name = each("/dev/shm/out", "//dev/./shm/out", "/devices/out", "dev/out")
  with_tool(() => {
    for file in ["/dev/shm/out", "/devices/out", "dev/out"] { write_file(file, old_chart) }
    expect run_command("west east -r routes -b 1K -o {name}").exit_code == 0
  })
}

// ## Failures

test "no profile is printed if the file can't be written" with scenarios {
  with_tool(() => {
    expect run_command("west -r routes -b 1K -o gone/out")
      == refused(3, "gone/out: no such file or folder")
  })
}

test "whatever is in the way, an output exits with 3 and an input with 2" with scenarios {
  path = each("gone/x", "west/x", "card", "card/x", "x".repeat(300))
  with_tool(() => {
    write_file("card/x", "old")
    main_host().edit_disk(disk => { disk.denied = ["card/x"] })

    expect run_command("west -r routes -b 1K -o {path}").exit_code == 3
    expect run_command("west -r {path} -b 1K -o out").exit_code == 2
    expect run_command("{path} -r routes -b 1K -o out").exit_code == 2
  })
}

test "whatever fails, the file is the old one or the new one" with scenarios {
  with_tool(() => check_all_or_nothing("west east -r routes -b 1K -o out"))
}

test "two runs at once act as if one ran after the other" with scenarios {
  with_tool(() => check_concurrent("west -r routes -b 1K -o out", "east -r routes -b 1K -o out"))
}
