// The whole job, from tiles to the bytes of a file, and the promises that are made about them.
import ./chart_file
import ./charts { Chart }
import ./corridors { Corridors }
import ./fitting
import ./handheld
import ./levels { Tolerance }
import ./planner { OverBudget, Request }
import ./tiles { Tile }

// `tolerance` is the one that was used, which for a fit may be less than the pilot allowed.
pub data Cut { chart: Chart, file: List<u8>, tolerance: Tolerance? }

pub fn cut(sources: [Tile], request: Request) -> Cut fails OverBudget {
  require not sources.is_empty()
  claim if succeeds { result.file.size <= request.budget }
  claim if succeeds { handheld.is_safe_everywhere(result.file, sources) }

  // So a profile that's drawn from the chart shows what the handheld has, and is as safe.
  claim if succeeds { chart_file.holds(result.file, result.chart) }
  claim if succeeds {
    result.chart.is_safe_for(sources) and result.chart.encloses(sources)
  }

  // The tolerance that's reported is the one that was given, or for a fit, no more than that.
  claim if succeeds and not request.should_fit { result.tolerance == request.tolerance }
  claim if succeeds and request.should_fit {
    result.tolerance is some(feet) and feet <= (request.tolerance else 32_000)
  }

  grid = planner.grid_tile(sources, request)
  bounds = planner.bounds_around(sources, grid)

  // A distant tile may have finer cells than the grid, but gets no smaller blocks.
  detail = max(request.detail, grid.spacing)
  corridors = Corridors(request.tracks, request.strips, request.reach, detail)

  tolerance: Tolerance? = if request.should_fit {
    most = request.tolerance else levels.max_tolerance
    fitting.least_tolerance(sources, bounds, corridors, most, request.budget)
  } else {
    request.tolerance
  }

  splits = planner.choose_splits(sources, bounds, corridors, tolerance, request.budget)
  chart = Chart(sources, bounds, splits)
  file = chart_file.encode(chart)
  proof chart_file.lookups_are_safe(file, chart, sources)
  Cut { chart, file, tolerance }
}
