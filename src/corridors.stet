// The ground along the pilot's routes, and the rule for which squares have to be split there.
import ./areas { Area }
import ./bundles { Bundle }
import ./levels { Tolerance }
import ./survey { Site }
import ./tiles { Tile }
import ./tracks { Point, Track }

pub type Corridors {
  legs: Bundle,
  strips: Bundle?,           // where the pilot lands, and wants the true heights
  reach: F64,                // from each leg and each strip, in meters
  pub readonly detail: Int,  // a block that's no wider than this many meters is fine enough
}

pub fn Corridors.new(legs: [Track], strips: [Point], reach: F64, detail: Int) -> Corridors {
  require not legs.is_empty()

  landings = strips.map(strip => Track { from: strip, to: strip })
  Corridors {
    legs: Bundle(legs),
    strips: if landings.is_empty() { none } else { Bundle(landings) },
    reach,
    detail,
  }
}

// Whether a square is to be split.
pub type Split =
  | not_useful     // it has no more detail to show, or it's level
  | required       // it's in a corridor
  | optional(F64)  // it's this many meters outside them, so only spare bytes may go to it

// With no tolerance, this follows the finest chart. It's inline because every square is put to it.
pub inline fn Corridors.split_for(
  self,
  site: Site,
  sources: [Tile],
  tolerance: Tolerance?,
) -> Split {
  if not site.is_split_in_finest(sources, @detail) { return :not_useful }
  if tolerance is some(feet)
      and levels.is_level(site, sources, @detail, @tolerance_in(site.area, feet)) {
    return :not_useful
  }

  distance = @legs.distance_to(site.area)
  if tracks.is_in_corridor(distance, @reach) { :required } else { :optional(distance - @reach) }
}

// Within reach of a strip, the tolerance is 0.
pub fn Corridors.tolerance_in(self, square: Area, elsewhere: Tolerance) -> Tolerance {
  if @strips is some(strips) and not strips.is_beyond(square, @reach) { 0 } else { elsewhere }
}
