// The height profile of a leg. It's drawn from the chart, so it shows what the handheld will.
import ./charts { Chart }
import ./distances { miles }
import ./handheld
import ./heights { Ground }
import ./routes { Route }
import ./survey
import ./tiles { Tile }
import ./tracks { Point, Track }

// Part of a leg. Distances are in meters.
pub data Stretch {
  start: F64,
  end: F64,
  ground: Ground,  // all the blocks that its corridor touches
}

// Whether there's a safe profile from each waypoint to the next.
pub spec fn is_safe_route(
  leg_profiles: [List<Stretch>],
  sources: [Tile],
  route: Route,
  reach: F64,
) -> Bool {
  every i in 1..route.waypoints.size {
    from = Point(route.waypoints[i - 1].x, route.waypoints[i - 1].y)
    to = Point(route.waypoints[i].x, route.waypoints[i].y)
    leg_profiles.get(i - 1) is some(stretches)
      and is_safe(stretches, sources, Track { from, to }, reach)
  }
}

// Whether the stretches run the whole length of the track, and none of them is lower, or better
// measured, than the ground in its corridor.
spec fn is_safe(stretches: [Stretch], sources: [Tile], track: Track, reach: F64) -> Bool {
  runs_up_to(stretches, track.length()) and every stretch in stretches {
    is_safe_along(stretch.ground, sources, track.between(stretch.start, stretch.end), reach)
  }
}

spec fn runs_up_to(stretches: [Stretch], end: F64) -> Bool {
  stretches.size > 0
    and stretches[0].start == 0.0
    and stretches[stretches.size - 1].end == end
    and every i in 1..stretches.size { stretches[i].start == stretches[i - 1].end }
}

spec fn is_safe_along(ground: Ground, sources: [Tile], track: Track, reach: F64) -> Bool {
  every x: Int, y: Int {
    if track.takes_in(reach, x, y) { survey.is_safe_at(ground, sources, x, y) }
  }
}

// Returns a profile for each leg.
pub fn of_route(chart: Chart, route: Route, reach: F64, step: F64) -> List<List<Stretch>> {
  claim every sources: List<Tile> {
    if chart.is_safe_for(sources) and chart.encloses(sources) {
      is_safe_route(result, sources, route, reach)
    }
  }

  claim every stretches in result { not ends_with_no_length(stretches) }

  route.legs().map(leg => profile(chart, leg.track(), reach, step))
}

// Whether the last of several stretches would show the same distance at both ends.
spec fn ends_with_no_length(stretches: [Stretch]) -> Bool {
  stretches is [.., _, last] and miles(last.start) == miles(last.end)
}

// Returns a stretch for each of the leg's rows.
fn profile(chart: Chart, track: Track, reach: F64, step: F64) -> List<Stretch> {
  claim not ends_with_no_length(result)
  claim every sources: List<Tile> {
    if chart.is_safe_for(sources) and chart.encloses(sources) {
      is_safe(result, sources, track, reach)
    }
  }

  length = track.length()
  count = stretch_count(length, step)
  List.filled_by(count, i => {
    start = if i == 0 { 0.0 } else { F64(i) * step }
    end = if i + 1 == count { length } else { F64(i + 1) * step }
    Stretch { start, end, ground: ground_near(chart, track.between(start, end), reach) }
  })
}

// A stretch begins every `step` meters, and the last one runs to the leg's end.
fn stretch_count(length: F64, step: F64) -> Int {
  require step > 0.0, length >= 0.0
  claim result >= 1
  claim every i in 1..result { F64(i) * step < length }
  claim result == 1 or miles(F64(result - 1) * step) != miles(length)

  var count = 1
  while F64(count) * step < length { count += 1 }

  // A last stretch that would show no length is part of the one before.
  while count > 1 and miles(F64(count - 1) * step) == miles(length) { count -= 1 }
  count
}

fn ground_near(chart: Chart, track: Track, reach: F64) -> Ground {
  claim every sources: List<Tile> {
    if chart.is_safe_for(sources) and chart.encloses(sources) {
      is_safe_along(result, sources, track, reach)
    }
  }

  beyond = Ground { is_incomplete: track.corridor_leaves(chart.bounds(), reach) }
  beyond.merged(blocks_near(chart, 0, track, reach))
}

// Merges all of a node's blocks that are in the corridor, since samples along it could step over a
// peak. Each level halves the square, so this goes at most 32 deep.
fn blocks_near(chart: Chart, position: Int, track: Track, reach: F64) -> Ground {
  require 0 <= position < chart.nodes.size
  claim every sources: List<Tile>, x: Int, y: Int {
    if chart.is_safe_for(sources)
        and chart.nodes[position].area.contains(x, y)
        and track.takes_in(reach, x, y) {
      survey.is_safe_at(result, sources, x, y)
    }
  }

  node = chart.nodes[position]
  if not tracks.is_in_corridor(track.distance_to(node.area), reach) { return Ground {} }
  if node.block is some(block) { return block }

  var ground = Ground {}
  for quadrant in 0..4 {
    invariant every sources: List<Tile>, x: Int, y: Int {
      if chart.is_safe_for(sources) and node.area.contains(x, y) and track.takes_in(reach, x, y) {
        handheld.quadrant_of(node.area, x, y) >= quadrant
          or survey.is_safe_at(ground, sources, x, y)
      }
    }

    prove chart.nodes[node.first_quarter() + quadrant].area == node.area.quarter(quadrant)
    ground = ground.merged(blocks_near(chart, node.first_quarter() + quadrant, track, reach))
  }

  ground
}
