import ./fixtures { Sketch }

test "a chart lists its squares level by level, and merges what isn't split" {
  tile =
    Sketch { rows: [[1, 2, 3, 4], [5, 6, 7, 8], [9, 10, 11, tiles.hole], [13, 14, 15, 16]] }.tile()
  southeast = Area { west: 20, south: 0, east: 40, north: 20 }
  chart = Chart([tile], tile.area, Set.of([tile.area, southeast]))

  expect chart.nodes.map(node => node.block?.top) == [none, 6, none, 14, 16, 3, 4, 7, 8]
  expect chart.nodes[4].block == Ground { top: 16, is_incomplete: true }
  expect chart.nodes[chart.nodes[2].first_quarter()].area
    == Area { west: 20, south: 0, east: 30, north: 10 }
}
