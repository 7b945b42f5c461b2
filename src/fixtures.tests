// Tiles for tests, and a slow model of what they say about the ground.
import crc
import random
import ./areas { Area }
import ./heights { Ground, Unit }
import ./tiles { Tile }

// A tile as a test writes it down.
pub data Sketch {
  west: Int = 0,
  south: Int = 0,
  spacing: Int = 10,
  unit: Unit = :feet,
  rows: List<List<i16>>,  // the southern one first
}

pub fn Sketch.file(self) -> List<u8> {
  var file = copy "ETL1".bytes
  file.put_le16(match @unit {
    :meters => 0
    :decimeters => 1
    :feet => 2
  })

  file.put_le16(u16(@spacing))
  file.put_le32(u32.wrap(@west))
  file.put_le32(u32.wrap(@south))
  file.put_le16(u16(@rows[0].size))
  file.put_le16(u16(@rows.size))
  for row in @rows {
    for sample in row { file.put_le16(u16.wrap(sample)) }
  }

  file.put_le32(crc.crc32(0, file))
  file
}

pub fn Sketch.tile(self) -> Tile { tiles.decode(@file()) }

pub fn Sketch.area(self) -> Area {
  Area {
    west: i32(@west),
    south: i32(@south),
    east: i32(@west + @rows[0].size * @spacing),
    north: i32(@south + @rows.size * @spacing),
  }
}

// The same heights, with every distance from the origin multiplied.
pub fn Sketch.scaled(self, scale: Int) -> Sketch {
  Sketch { ..self, west: @west * scale, south: @south * scale, spacing: @spacing * scale }
}

// (x, y) is its southwest corner.
pub fn square_at(x: Int, y: Int, side: Int) -> Area {
  Area { west: i32(x), south: i32(y), east: i32(x + side), north: i32(y + side) }
}

// Whether `whole` is at least as high as `part`, and is incomplete if `part` is. The claims say
// this with `Ground.includes`, which a test can't run.
pub fn includes(whole: Ground, part: Ground) -> Bool { whole.merged(part) == whole }

// A few small tiles within 60 m of the origin, which often overlap, leave gaps and have holes.
pub fn random_sketches(seed: u64) -> List<Sketch> {
  var rng = random.new(seed), sketches = List<Sketch>()
  for _ in 0..1 + rng.below(4) {
    column_count = 1 + rng.below(8)
    has_holes = rng.below(2) == 0
    height_range = [1, 3, 5000][rng.below(3)]
    rows = List.filled_by(1 + rng.below(8), _ => List.filled_by(column_count, _ => {
      if has_holes and rng.below(8) == 0 { tiles.hole } else { i16(rng.below(height_range) - 20) }
    }))

    sketches.push(Sketch {
      west: rng.below(24) - 16,
      south: rng.below(24) - 16,
      spacing: 1 + rng.below(5),
      unit: Unit.all[rng.below(3)],
      rows,
    })
  }

  sketches
}

// Describes an area by looking at each square meter of it in each tile.
pub fn model_ground(sketches: [Sketch], area: Area) -> Ground {
  var tops = List<Int>(), is_incomplete = false
  for x in area.west..area.east {
    for y in area.south..area.north {
      var is_in_a_tile = false
      for sketch in sketches {
        row = sketch.rows.get((y - sketch.south).floor_div(sketch.spacing)) else continue
        sample = row.get((x - sketch.west).floor_div(sketch.spacing)) else continue
        is_in_a_tile = true
        if sample == -32_768 {
          is_incomplete = true
        } else {
          tops.push(model_feet(sample, sketch.unit))
        }
      }

      if not is_in_a_tile { is_incomplete = true }
    }
  }

  top = tops.max() else return Ground { is_incomplete }
  Ground { top: i16(top), is_incomplete }
}

// 381 meters are exactly 1,250 feet.
fn model_feet(height: Int, unit: Unit) -> Int {
  match unit {
    :meters => (height * 1250 + 380).floor_div(381)
    :decimeters => (height * 125 + 380).floor_div(381)
    :feet => height
  }
}

// Reads all of a file's blocks, with none of the writer's code.
pub fn read_blocks(file: [u8]) -> List<(Area, Ground)> {
  [west, south, east, north] = file[4..20].load_le32s(word => i32.wrap(word)) else never
  var squares: List<Area> = [Area { west, south, east, north }], blocks = List<(Area, Ground)>()
  var node = 0, at = 32 + 8 * Int(file.load_le32(20) / 8)
  while node < squares.size {
    square = squares[node]
    if (file.load_le32(28 + node / 32 * 8) >> (node % 32)) & 1 == 1 {
      half = (square.east - square.west) / 2
      for y in [square.south, square.south + half] {
        for x in [square.west, square.west + half] {
          squares.push(Area { west: x, south: y, east: x + half, north: y + half })
        }
      }
    } else {
      word = file.load_le16(at)
      top = if word & 0x7fff == 0 { none } else { heights.Feet.of(Int(word & 0x7fff) - 2001) }
      blocks.push((square, Ground { top, is_incomplete: word >= 0x8000 }))
      at += 2
    }

    node += 1
  }

  blocks
}
