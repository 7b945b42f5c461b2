// Finds the least tolerance at which the corridors fit the budget, in one pass over them.
import ./areas { Area }
import ./chart_file
import ./corridors { Corridors }
import ./levels { Relief, Tolerance }
import ./survey { Site }
import ./tiles { Tile }

// Returns `most` if none fits, so that the cut is refused for what that needs.
pub fn least_tolerance(
  sources: [Tile],
  bounds: Area,
  corridors: Corridors,
  most: Tolerance,
  budget: Int,
) -> Tolerance {
  claim result <= most

  var tally = Tally { most, saved_at: List.filled(most + 1, 0) }
  _ = tally.count(Site(sources, bounds), sources, corridors)

  // The quarters of a level square are level too, so each square's split can be counted alone.
  var split_count = tally.split_count
  for tolerance in 0..most {
    split_count -= tally.saved_at[tolerance]
    if chart_file.size_for(split_count) <= budget { return tolerance }
  }

  most
}

// The squares that the finest chart splits in the corridors.
type Tally {
  most: Tolerance,
  split_count: Int = 0,
  saved_at: List<Int>,  // for each tolerance, how many of them it's the least to make level
}

// Counts the square and those inside it, and returns its relief, or none if it isn't one to count.
// Each level halves the square, so this goes at most 32 deep.
fn Tally.count(edit self, site: Site, sources: [Tile], corridors: Corridors) -> Relief? {
  if corridors.split_for(site, sources, tolerance: none) is not :required { return none }

  quarters = site.quarters(sources)
  counted = quarters.map(quarter => @count(quarter, sources, corridors))

  // Starting with what's been counted may save searching the other quarters.
  var relief = levels.no_blocks
  for known in counted { relief = relief.merged(known else continue) }
  for i, quarter in quarters {
    if counted[i] is none { relief.add_blocks(quarter, sources, corridors.detail, @most) }
  }

  @split_count += 1
  if relief.spread() is some(feet) and feet <= corridors.tolerance_in(site.area, @most) {
    @saved_at[feet] += 1
  }

  relief
}
