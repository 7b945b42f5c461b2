// A slow model of level squares, as README.md defines them. It looks at every block of the finest
// chart, which it gets from a cut with an unlimited budget.
import random
import ./areas { Area }
import ./charts { Chart }
import ./cutter
import ./fixtures { Sketch }
import ./heights { Ground }
import ./planner { Request }
import ./tiles { Tile }

pub fn finest_chart(sources: [Tile], request: Request) -> Chart {
  unlimited = Request {
    tracks: request.tracks,
    reach: request.reach,
    detail: request.detail,
    budget: Int.max_value(),
  }

  cutter.cut(sources, unlimited).chart
}

pub fn blocks_in(chart: Chart, square: Area) -> List<Ground> {
  chart.nodes.filter_map(node => if square.encloses(node.area) { node.block } else { none })
}

pub fn model_is_level(blocks: [Ground], tolerance: Int) -> Bool {
  tops = blocks.filter_map(block => block.top).sorted()
  (blocks.all(block => block.is_incomplete) or blocks.all(block => not block.is_incomplete))
    and (tops.is_empty() or tops.size == blocks.size and tops[tops.size - 1] - tops[0] <= tolerance)
}

// Tiles near the origin that meet or overlap over wide areas, so that large squares can be level.
// Some are lakes, some are all holes, and some have the lowest and highest ground that there is.
pub fn gentle_sketches(seed: u64) -> List<Sketch> {
  var rng = random.new(seed)
  List.filled_by(1 + rng.below(4), _ => {
    spacing = [1, 2, 2, 3, 4, 7][rng.below(6)]
    side = [8, 16, 16, 20][rng.below(4)].ceil_div(spacing)
    holes_in_100 = [0, 0, 0, 0, 3, 60, 100][rng.below(7)]
    (base, steps, rise) =
      [(20, 1, 0), (0, 2, 21), (10, 30, 1), (0, 60, 1), (-2000, 2, 32_000)][rng.below(5)]
    rows = List.filled_by(side, _ => List.filled_by(side, _ => {
      if rng.below(100) < holes_in_100 { tiles.hole } else { i16(base + rise * rng.below(steps)) }
    }))

    corners = [0, 0, 0, 8, -8, 3]
    Sketch { west: corners[rng.below(6)], south: corners[rng.below(6)], spacing, rows }
  })
}
