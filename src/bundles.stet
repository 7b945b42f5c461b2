// Groups tracks by where they are, so that the nearest can be found without measuring them all.
import ./areas { Area }
import ./tracks { Point, Track }

// One track, or two smaller bundles.
pub type Bundle {
  span: Track,  // the one track, or else the diagonal of the box around them all
  halves: List<Bundle> = [],
}

pub fn Bundle.new(tracks: [Track]) -> Bundle {
  require not tracks.is_empty()

  if tracks is [only] { return Bundle { span: only } }

  span = diagonal_around(tracks)
  is_wide = span.to.x - span.from.x > span.to.y - span.from.y
  in_order = tracks.sorted_by(track => {
    if is_wide { track.from.x + track.to.x } else { track.from.y + track.to.y }
  })

  middle = in_order.size / 2
  Bundle { span, halves: [Bundle(in_order[..middle]), Bundle(in_order[middle..])] }
}

fn diagonal_around(tracks: [Track]) -> Track {
  var from = tracks[0].from, to = tracks[0].from
  for track in tracks {
    for end in [track.from, track.to] {
      from = Point { x: min(from.x, end.x), y: min(from.y, end.y) }
      to = Point { x: max(to.x, end.x), y: max(to.y, end.y) }
    }
  }

  Track { from, to }
}

// Returns the distance from the area to the nearest track, or `limit` if that's less.
pub fn Bundle.distance_to(self, area: Area, limit: F64 = F64.infinity()) -> F64 {
  [first, second] = @halves else return min(limit, @span.distance_to(area))

  // Starting with the nearer half usually rules out the other.
  gaps = [first.span.gap_to(area), second.span.gap_to(area)]
  order = if gaps[0] <= gaps[1] { [0, 1] } else { [1, 0] }
  var nearest = limit
  for i in order {
    if gaps[i] < nearest { nearest = @halves[i].distance_to(area, nearest) }
  }

  nearest
}

// Whether every track is more than `limit` meters from the area.
pub fn Bundle.is_beyond(self, area: Area, limit: F64) -> Bool {
  // The search skips whatever is past its horizon, and returns the horizon if that's everything. So
  // that has to count as beyond the limit, and a meter is far more than any rounding error.
  horizon = limit + 1.0
  tracks.is_beyond(@distance_to(area, horizon), limit)
}
