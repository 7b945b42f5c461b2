import sim
import ./fixtures { Sketch, model_ground, random_sketches, square_at }

const small = Sketch {
  west: -30,
  south: 60,
  spacing: 30,
  unit: :meters,
  rows: [[1, hole, 3], [-4, 5, 6]],
}

test "a tile is read" {
  tile = decode(small.file())
  expect tile.area == Area { west: -30, south: 60, east: 60, north: 120 }
  expect tile.spacing == 30 and tile.unit == :meters and tile.rows == small.rows
}

test "each unit is read" {
  unit = each(Unit.all)
  expect decode(Sketch { ..small, unit }.file()).unit == unit
}

test "a tile that's cut short or too long is refused" {
  file = small.file()
  for size in 0..20 { expect decode(file[..size]) fails :not_a_tile }
  for size in 20..file.size { expect decode(file[..size]) fails :wrong_size(36, _) }
  expect decode(concat([file, "x"])) fails :wrong_size(36, 37)
}

test "a tile with any bit flipped is refused" {
  for bit in 0..8 * small.file().size {
    var file = small.file()
    file[bit / 8] ^= u8(1) << (bit % 8)
    expect decode(file) fails _
  }
}

test "an impossible header is refused, though its checksum is right" {
  expect decode(Sketch { ..small, spacing: 0 }.file()) fails :no_cells
  expect decode(Sketch { rows: [[]] }.file()) fails :no_cells
  expect decode(Sketch { ..small, west: 99_999_911 }.file()) fails :off_the_map
  expect decode(Sketch { ..small, south: -100_000_001 }.file()) fails :off_the_map

  var file = small.file()
  file[4] = 3
  file.store_le32(32, crc.crc32(0, file[..32]))
  expect decode(file) fails :unknown_unit(3)
}

test "another format's mark for a hole isn't taken for very low ground" {
  expect decode(Sketch { rows: [[1, 2], [-9999, 4]] }.file()) fails :impossible_height(1, 0)
}

test "a square's parts all reach the lowest of their highest points, and no more" (seed: u64) {
  sketch = random_sketches(seed)[0]
  area = sketch.area()
  room = min(area.width(), area.north - area.south)
  width = 1 + Sim.below(room)
  side = width * (1 + Sim.below(room / width))
  west = area.west + Sim.below(room - side + 1)
  south = area.south + Sim.below(room - side + 1)

  var tops = List<Int>()
  for x in west..west + side by width {
    for y in south..south + side by width {
      tops.push(model_ground([sketch], square_at(x, y, width)).top else heights.lowest_feet - 1)
    }
  }

  least = tops.min() else never
  for feet in [max(least, heights.lowest_feet), least + 1] {
    expect sketch.tile().reaches_in_each(square_at(west, south, side), width, feet)
      == (feet <= least)
  }
}
