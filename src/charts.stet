// A chart is what the handheld gets: a quadtree, in which each square is either one block of ground
// or is split into four quarters.
import ./areas { Area }
import ./heights { Ground }
import ./survey { Site }
import ./tiles { Tile }

pub data Node {
  area: Area,
  splits_before: u32,  // how many of the earlier nodes are split
  block: Ground?,      // none if this node is split
}

pub fn Node.is_split(self) -> Bool { @block is none }

// Where a split node's quarters are. The root comes first, and then each split adds four nodes.
pub fn Node.first_quarter(self) -> Int { 1 + 4 * Int(@splits_before) }

// The nodes are in breadth-first order.
pub type Chart { pub readonly nodes: List<Node>, pub readonly split_count: u32 }
  claim @nodes.size == 1 + 4 * @split_count
  claim @split_count == @nodes.count(node => node.is_split())
  claim every i in 0..@nodes.size {
    @nodes[i].splits_before == @nodes[..i].count(node => node.is_split())
  }
  claim every i in 0..@nodes.size {
    if @nodes[i].is_split() { has_its_quarters(@nodes, i) }
  }

spec fn has_its_quarters(nodes: [Node], i: Int) -> Bool {
  node = nodes.get(i) else return false
  first = node.first_quarter()
  i < first
    and first + 4 <= nodes.size
    and every quadrant in 0..4 { nodes[first + quadrant].area == node.area.quarter(quadrant) }
}

pub spec fn Chart.is_safe_for(self, sources: [Tile]) -> Bool {
  every node in @nodes {
    if node.block is some(ground) { survey.is_safe_in(ground, sources, node.area) }
  }
}

pub spec fn Chart.encloses(self, sources: [Tile]) -> Bool {
  every tile in sources { @bounds().encloses(tile.area) }
}

// Divides `bounds` by splitting each square that's in `splits`. Every block is surveyed straight
// from the tiles, so no choice of splits can make the chart unsafe.
pub fn Chart.new(sources: [Tile], bounds: Area, take splits: Set<Area>) -> Chart {
  claim result.is_safe_for(sources)
  claim result.bounds() == bounds
  claim result.split_count <= (old splits).size

  var sites: List<Site> = [Site(sources, bounds)], nodes = List<Node>(), split_count = u32(0)
  while nodes.size < sites.size {
    invariant nodes.size <= sites.size
      and sites.size == 1 + 4 * split_count
      and sites[0].area == bounds
    invariant every queued in sites { queued.misses_no_tile(sources) }
    invariant split_count + splits.size == (old splits).size
    invariant split_count == nodes.count(node => node.is_split())

    // Each node counts the splits before it, which is how its quarters are found.
    invariant every i in 0..nodes.size {
      nodes[i].splits_before == nodes[..i].count(node => node.is_split())
    }

    invariant every i, node in nodes { node.area == sites[i].area and i < node.first_quarter() }

    // The blocks so far are safe.
    invariant every node in nodes {
      if node.block is some(ground) { survey.is_safe_in(ground, sources, node.area) }
    }

    invariant every node in nodes {
      if node.is_split() {
        node.first_quarter() + 4 <= sites.size and every quadrant in 0..4 {
          sites[node.first_quarter() + quadrant].area == node.area.quarter(quadrant)
        }
      }
    }

    site = sites[nodes.size]
    area = site.area
    if splits.swap_remove(area) {
      nodes.push(Node { area, splits_before: split_count, block: none })
      sites.extend(site.quarters(sources))
      split_count += 1
    } else {
      nodes.push(Node { area, splits_before: split_count, block: site.ground(sources) })
    }
  }

  Chart { nodes, split_count }
}

pub fn Chart.bounds(self) -> Area { @nodes[0].area }
