// Reads the pilot's routes. FORMATS.md has the layout of their file.
import unicode
import ./areas { Coordinate }
import ./tracks { Point, Track }

// An editor may show these as the end of a line, so what follows one mustn't be lost in a name or a
// comment.
const odd_line_breaks = ['\r', '\u{b}', '\u{c}', '\u{85}', '\u{2028}', '\u{2029}']

pub data Waypoint { name: Text, x: Coordinate, y: Coordinate, is_strip: Bool = false }
pub data Route { name: Text, waypoints: List<Waypoint> }
pub data Leg { from: Waypoint, to: Waypoint }

pub fn Route.legs(self) -> List<Leg> {
  claim result.size == max(@waypoints.size - 1, 0)
  claim every i, leg in result { leg.from == @waypoints[i] and leg.to == @waypoints[i + 1] }

  var legs = List<Leg>()
  for i in 1..@waypoints.size {
    legs.push(Leg { from: @waypoints[i - 1], to: @waypoints[i] })
  }

  legs
}

pub fn Route.strips(self) -> List<Point> {
  @waypoints.filter(waypoint => waypoint.is_strip).map(strip => Point(strip.x, strip.y))
}

pub fn Leg.track(self) -> Track {
  Track { from: Point(@from.x, @from.y), to: Point(@to.x, @to.y) }
}

pub table Problem   | message: Str {
  route_expected    | "expected a line such as: route Rainy Pass"
  waypoint_expected | "expected whole meters east and north and a name, such as: 1200 -3400 Rohn"
  off_the_map       | "the waypoint is more than 100,000 km from the map's origin"
  too_few_waypoints | "a route needs at least two waypoints"
  odd_line_break    | "lines have to end with LF or CR LF"
  loose_number      | "write numbers without spaces, and join a number that begins a name to it, as in 40-Mile"
}

pub data Mistake { line_number: Int, problem: Problem }

Mistake is Shown {
  fn text(self) -> Text { "line {@line_number}: {@problem.message}" }
}

pub fn parse(text: Str) -> List<Route> fails Mistake {
  var routes = List<Route>(), heading_line_numbers = List<Int>()

  // Some editors begin a file with a byte-order mark.
  for index, whole_line in text.trim_prefix("\u{feff}").lines() {
    line_number = index + 1
    line = whole_line.trim()
    if line.char_list().any(c => odd_line_breaks.has(c)) {
      fail Mistake { line_number, problem: :odd_line_break }
    }

    if line.is_empty() or line.starts_with("#") { continue }

    if line.words_n(2) is ["route", name] {
      routes.push(Route { name, waypoints: [] })
      heading_line_numbers.push(line_number)
    } else {
      edit route = routes.last() else fail Mistake { line_number, problem: :route_expected }
      waypoint = parse_waypoint(line) catch problem { fail Mistake { line_number, problem } }
      route.waypoints.push(waypoint)
    }
  }

  if routes.is_empty() { fail Mistake { line_number: 1, problem: :route_expected } }
  if routes.find_where(route => route.waypoints.size < 2) is some(short) {
    fail Mistake { line_number: heading_line_numbers[short], problem: :too_few_waypoints }
  }

  routes
}

fn parse_waypoint(line: Str) -> Waypoint fails Problem {
  (is_strip, rest) = if line.words_n(2) is ["strip", after] { (true, after) } else { (false, line) }
  [east, north, name] = rest.words_n(3) else fail :waypoint_expected
  waypoint = Waypoint { name, x: parse_coordinate(east), y: parse_coordinate(north), is_strip }

  // `2 100 900 Mine` could be Mine at (2100, 900), or 900 Mine at (2, 100).
  if unicode.words(name) is [first, _, ..] and is_whole_number(first) { fail :loose_number }
  waypoint
}

// Unlike `to_int`, this takes any number of digits.
fn is_whole_number(word: Str) -> Bool {
  digits = word.strip_prefix("+") else word.trim_prefix("-")
  not digits.is_empty() and digits.bytes.all(byte => byte.is_digit())
}

fn parse_coordinate(word: Str) -> Coordinate fails Problem {
  meters = word.to_int() else fail :waypoint_expected
  Coordinate.of(meters) else fail :off_the_map
}
