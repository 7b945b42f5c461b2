import sim

test "routes are read, past comments, blank lines and an editor's marks" {
  text = "\u{feff}# Summer\r\nroute Rainy Pass\r\n  0 -5\tPuntilla Lake \r\n\r\n70 8 Strip #2\nroute Back\n1 1 A\n2 2 B"
  [first, second] = parse(text) else panic("there are two routes")
  expect first.name == "Rainy Pass" and second.name == "Back"
  expect first.waypoints
    == [Waypoint { name: "Puntilla Lake", x: 0, y: -5 }, Waypoint { name: "Strip #2", x: 70, y: 8 }]
}

test "each leg starts where the last one ended" {
  legs = parse("route R\n0 0 A\n1 1 B\n2 2 C")[0].legs()
  expect legs.map(leg => "{leg.from.name}{leg.to.name}") == ["AB", "BC"]
}

test "a mistake names its line" {
  expect parse("") fails Mistake { line_number: 1, problem: :route_expected }
  expect parse("\n0 0 A") fails Mistake { line_number: 2, problem: :route_expected }
  expect parse("route R\n0 100000001 A") fails Mistake { line_number: 2, problem: :off_the_map }
  expect parse("\nroute R\n0 0 A\nroute S\n0 0 A\n1 1 B") fails Mistake {
    line_number: 2,
    problem: :too_few_waypoints,
  }
}

test "a line that isn't a waypoint is never skipped" {
  line = each("0 0", "62.09 -152.73 Degrees", "0 north A", "route", "99999999999999999999 0 A")
  expect parse("route R\n0 0 A\n{line}\n1 1 B") fails Mistake {
    line_number: 3,
    problem: :waypoint_expected,
  }
}

test "a waypoint isn't lost in a comment that ends with a lone CR" {
  expect parse("route R\n0 0 A\n# The pass\r5 5 Summit\n9 0 B") fails Mistake { line_number: 3, .. }
}

test "whatever ends its lines, a file is read in full or refused" (
  first: List<(Coordinate, Coordinate)>,
  second: List<(Coordinate, Coordinate)>,
) {
  var written = List<Route>(), lines = List<Text>()
  for places in [first, second] {
    between = places.map(((x, y)) => Waypoint { name: "Mile {x}", x, y })
    strip: List<Waypoint> = [Waypoint { name: "Dghelay Ka’a", x: 0, y: 0 }]
    route = Route { name: "Loop {written.size}", waypoints: strip + between + strip }
    lines.push("route {route.name}")
    for waypoint in route.waypoints {
      if Sim.below(4) == 1 { lines.push("# A comment") }
      lines.push("{waypoint.x} {waypoint.y} {waypoint.name}")
    }

    written.push(route)
  }

  expect parse(lines.join("\n")) == written and parse(lines.join("\r\n")) == written

  // These are Unicode's other line breaks.
  at = 1 + Sim.below(lines.size - 1)
  for ending in ["\r", "\u{b}", "\u{c}", "\u{85}", "\u{2028}", "\u{2029}"] {
    text = lines[..at].join("\n") + ending + lines[at..].join("\n")
    expect parse(text) fails Mistake { line_number: at, problem: :odd_line_break }
  }
}

test "a name of several words can't begin with a number" {
  number = each("40", "+40", "-40", "000", "9".repeat(30))
  rest = each(" Mile", "\tMile", "\u{a0}Mile", " 700 Lake", " 7")
  expect parse("route R\n0 0 A\n1 1 {number}{rest}") fails Mistake {
    line_number: 3,
    problem: :loose_number,
  }
}

test "any other name may have a number in it" {
  name = each("7", "-7", "40-Mile Creek", "Mile 101", "3rd Lake", "1.5 Mile", "- Mine", "+-4 Mine")
  expect parse("route R\n0 0 A\n1 1 {name} ")[0].waypoints[1] == Waypoint { name, x: 1, y: 1 }
}

test "any waypoint may be a strip, but only by a word before its position" {
  route = parse("route strip\nstrip 0 0 A\n1 1 Lake strip\n strip\t2 -2 strip\n3 3 strip 4")[0]
  expect route.waypoints == [
    Waypoint { name: "A", x: 0, y: 0, is_strip: true },
    Waypoint { name: "Lake strip", x: 1, y: 1 },
    Waypoint { name: "strip", x: 2, y: -2, is_strip: true },
    Waypoint { name: "strip 4", x: 3, y: 3 },
  ]
}

test "the rest of a strip's line follows the rules for any waypoint" {
  for (line, problem) in [
    ("strip", Problem.waypoint_expected),
    ("strip 1 1", :waypoint_expected),
    ("strip1 1 B", :waypoint_expected),
    ("Strip 1 1 B", :waypoint_expected),
    ("strip strip 1 1 B", :waypoint_expected),
    ("strip route S", :waypoint_expected),
    ("strip 0 100000001 B", :off_the_map),
    ("strip 2 100 900 Mine", :loose_number),
  ] {
    _ = parse("route R\n0 0 A\n{line}\n1 1 C") catch mistake {
      expect mistake == Mistake { line_number: 3, problem }
      continue
    }

    panic("{line} was accepted")
  }

  expect parse("strip 0 0 A") fails Mistake { line_number: 1, problem: :route_expected }
}

// Writes a number as a person might, with or without a plus sign, and with this between thousands.
fn spelled(number: Int, mark: Str) -> Text {
  sign = if number >= 0 { sim.one_of(["", "+"]) } else { "" }
  "{sign}{number.with_commas().replace(",", mark)}"
}

fn any_coordinate() -> Coordinate {
  limit = sim.one_of([999, 999_999, areas.max_coordinate])
  i32(Sim.below(2 * limit + 1) - limit)
}

test "however its thousands are marked, a waypoint is where it was meant or is refused" (
  _seed: u64,
) {
  for mark in ["", " ", "  ", "\t", "\u{a0}", "\u{202f}", ",", ".", "'"] {
    for name in ["Mine", "7", "40-Mile", "Mile 101"] {
      meant = Waypoint { name, x: any_coordinate(), y: any_coordinate() }
      line = "{spelled(meant.x, mark)} {spelled(meant.y, mark)} {name}"
      routes = parse("route R\n0 0 A\n{line}") catch mistake {
        expect mistake.line_number == 3 and mark != ""
        continue
      }

      expect routes[0].waypoints[1] == meant
    }
  }
}
