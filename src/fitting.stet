// Finds the least tolerance at which the corridors fit the budget, in one pass over them.
import ./areas { Area }
import ./bundles { Bundle }
import ./chart_file
import ./levels { Relief, Tolerance }
import ./planner { Request, Strips }
import ./survey { Site }
import ./tiles { Tile }
import ./tracks

// Returns the most that's allowed if none fits, so that the cut is refused for what that needs.
pub fn least_tolerance(sources: [Tile], bounds: Area, request: Request) -> Tolerance {
  require not request.tracks.is_empty()
  claim if request.tolerance is some(most) { result <= most }

  most = request.tolerance else levels.max_tolerance
  var tally = Tally {
    legs: Bundle(request.tracks),
    strips: Strips(request),
    most,
    saved_at: List.filled(most + 1, 0),
  }

  _ = tally.count(Site(sources, bounds), sources, request)

  // The quarters of a level square are level too, so each square's split can be counted alone.
  var split_count = tally.split_count
  for tolerance in 0..most {
    split_count -= tally.saved_at[tolerance]
    if chart_file.size_for(split_count) <= request.budget { return tolerance }
  }

  most
}

// The squares that the finest chart splits in the corridors.
type Tally {
  legs: Bundle,
  strips: Strips,
  most: Tolerance,
  split_count: Int = 0,
  saved_at: List<Int>,  // for each tolerance, how many of them it's the least to make level
}

// Counts the square and those inside it, and returns its relief, or none if it isn't one to count.
// Each level halves the square, so this goes at most 32 deep.
fn Tally.count(edit self, site: Site, sources: [Tile], request: Request) -> Relief? {
  if not site.is_split_in_finest(sources, request.detail) { return none }
  if not tracks.is_in_corridor(@legs.distance_to(site.area), request.reach) { return none }

  quarters = site.quarters(sources)
  counted = quarters.map(quarter => @count(quarter, sources, request))

  // Starting with what's been counted may save searching the other quarters.
  var relief = levels.no_blocks
  for known in counted { relief = relief.merged(known else continue) }
  for i, quarter in quarters {
    if counted[i] is none { relief.add_blocks(quarter, sources, request.detail, @most) }
  }

  @split_count += 1
  if relief.spread() is some(feet) and feet <= @strips.tolerance_in(site.area, @most) {
    @saved_at[feet] += 1
  }

  relief
}
