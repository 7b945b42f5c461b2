// The height profile of a leg. It's drawn from the chart, so it shows what the handheld will.
import ./charts { Chart }
import ./heights { Ground }
import ./tracks { Track }

// Part of a leg. Distances are in meters.
pub data Stretch {
  start: F64,
  end: F64,
  ground: Ground,  // all the blocks that its corridor touches
}

// Divides the track into stretches of `step` meters, of which the last may be shorter.
pub fn profile(chart: Chart, track: Track, reach: F64, step: F64) -> List<Stretch> {
  require step > 0.0

  length = track.length()
  if length == 0.0 {
    return [Stretch { start: 0.0, end: 0.0, ground: ground_near(chart, track, reach) }]
  }

  var stretches = List<Stretch>(), start = 0.0
  while start < length {
    end = min(F64(stretches.size + 1) * step, length)
    part = Track { from: track.point_at(start / length), to: track.point_at(end / length) }
    stretches.push(Stretch { start, end, ground: ground_near(chart, part, reach) })
    start = end
  }

  stretches
}

// Visits every block in the corridor, since samples along it could step over a peak.
fn ground_near(chart: Chart, track: Track, reach: F64) -> Ground {
  var ground = Ground { is_incomplete: track.corridor_leaves(chart.bounds(), reach) }
  var pending: List<Int> = [0]
  while pending.pop() is some(position) {
    node = chart.nodes[position]
    if not tracks.is_in_corridor(track.distance_to(node.area), reach) { continue }

    if node.block is some(block) {
      ground = ground.merged(block)
    } else {
      for quadrant in 0..4 { pending.push(node.first_quarter() + quadrant) }
    }
  }

  ground
}
