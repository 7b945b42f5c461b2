// Source tiles: grids of square cells, each of which has a height or is a hole. FORMATS.md has the
// layout of their files.
import crc
import ./areas { Area, Coordinate }
import ./heights { Ground, Unit, reaches }
import ./tile_format

const magic = "ETL1"
const header_size = 20
const checksum_size = 4

// The sample of a cell where nothing was measured. It's below every height.
pub const hole: i16 = -32_768

pub type Spacing = Int where 1 <= it <= 65_535

pub type Tile {
  pub readonly area: Area,
  pub readonly spacing: Spacing,  // the side of a cell, in meters
  pub readonly unit: Unit,
  pub readonly rows: List<List<i16>>,  // from south to north, and each from west to east
}
  // The cells fill the area exactly.
  claim @area.north == @area.south + @rows.size * @spacing
  claim every row in @rows { @area.east == @area.west + row.size * @spacing }

pub type Damage =
  | not_a_tile
  | wrong_size(expected: Int, actual: Int)
  | wrong_checksum
  | unknown_unit(Int)
  | no_cells
  | off_the_map
  | impossible_height(row: Int, column: Int)

Damage is Shown {
  fn text(self) -> Text {
    match self {
      :not_a_tile => "it isn't an elevation tile"
      :wrong_size(expected, actual) => "it should have {expected} bytes, but has {actual}"
      :wrong_checksum => "it's damaged: its checksum is wrong"
      :unknown_unit(code) => "its heights are in an unknown unit, {code}"
      :no_cells => "its spacing, its rows and its columns must each be at least 1"
      :off_the_map => "it reaches more than 100,000 km from the map's origin"
      :impossible_height(row, column) =>
        "the height in row {row}, column {column} isn't between -2,000 and 30,000 feet"
    }
  }
}

// Whether it has the file's unit, position, heights and holes.
pub spec fn Tile.matches(self, file: [u8]) -> Bool {
  tile_format.unit(file) == @unit
    and @spacing == tile_format.spacing(file)
    and @area.west == tile_format.west(file)
    and @area.south == tile_format.south(file)
    and @area.east == @area.west + tile_format.column_count(file) * @spacing
    and @rows.size == tile_format.row_count(file)
    and every row, samples in @rows { is_row_of(file, row, samples) }
}

spec fn is_row_of(file: [u8], row: Int, samples: [i16]) -> Bool {
  samples.size == tile_format.column_count(file)
    and every column, sample in samples { sample == tile_format.sample(file, row, column) }
}

pub fn decode(file: [u8]) -> Tile fails Damage {
  claim never panics
  claim succeeds == tile_format.is_sound(file)
  claim if succeeds { result.matches(file) }

  if file.size < header_size or not file.starts_with(magic) { fail :not_a_tile }
  column_count = Int(file.load_le16(16))
  row_count = Int(file.load_le16(18))
  end = header_size + 2 * column_count * row_count
  if file.size != end + checksum_size { fail :wrong_size(end + checksum_size, file.size) }
  if file.load_le32(end) != crc.crc32(0, file[..end]) { fail :wrong_checksum }

  unit_code = file.load_le16(4)
  unit = Unit.all.first_where(each_unit => each_unit.code == unit_code)
    else fail :unknown_unit(unit_code)
  spacing = Spacing.of(file.load_le16(6)) else fail :no_cells
  if column_count == 0 or row_count == 0 { fail :no_cells }

  west = Coordinate.of(i32.wrap(file.load_le32(8))) else fail :off_the_map
  south = Coordinate.of(i32.wrap(file.load_le32(12))) else fail :off_the_map
  east = Coordinate.of(west + column_count * spacing) else fail :off_the_map
  north = Coordinate.of(south + row_count * spacing) else fail :off_the_map

  var rows = List<List<i16>>()
  for row in 0..row_count {
    invariant rows.size == row

    // The rows so far are the file's, and have no impossible height.
    invariant every done, earlier in rows { is_row_of(file, done, earlier) }
    invariant every done in 0..row {
      every column in 0..column_count {
        tile_format.is_possible(tile_format.sample(file, done, column), unit)
      }
    }

    start = header_size + 2 * column_count * row
    samples = file[start..start + 2 * column_count].load_le16s(word => i16.wrap(word))
    prove is_row_of(file, row, samples)
    if samples.find_where(sample => sample != hole and unit.to_feet(sample) is none)
        is some(column) {
      fail :impossible_height(row, column)
    }

    rows.push(samples)
  }

  Tile { area: Area { west, south, east, north }, spacing, unit, rows }
}

// Describes all the cells that `area` overlaps, however slightly.
pub fn Tile.ground_in(self, area: Area) -> Ground {
  claim every x: Int, y: Int {
    if area.contains(x, y) { @is_respected_by(result, x, y) }
  }

  if not @area.overlaps(area) { return Ground {} }

  cells = @cells_under(area)
  (lowest, highest) = extremes(@rows, cells)
  if highest == hole { return heights.unmeasured }

  top = @unit.to_feet(highest) else panic("a tile's heights are checked as it's read")
  Ground { top, is_incomplete: lowest == hole }
}

// Returns what's true of every cell that `area` overlaps. It has no height if any is a hole.
pub fn Tile.lowest_in(self, area: Area) -> Ground {
  require @area.overlaps(area)

  (lowest, highest) = extremes(@rows, @cells_under(area))
  if lowest == hole { return Ground { is_incomplete: highest == hole } }

  top = @unit.to_feet(lowest) else panic("a tile's heights are checked as it's read")
  Ground { top }
}

// Whether it's safe to give `ground` for the point (x, y), as far as this tile knows: it's no lower
// than the cell there, or is incomplete if that cell is a hole.
pub spec fn Tile.is_respected_by(self, ground: Ground, x: Int, y: Int) -> Bool {
  if not @area.contains(x, y) { return true }
  row = @rows.get((y - @area.south) / @spacing) else return false
  sample = row.get((x - @area.west) / @spacing) else return false
  if sample == hole {
    ground.is_incomplete
  } else {
    ground.top is some(top) and reaches(top, sample, @unit)
  }
}

// Whether the cells that `area` overlaps all have one height, or are all holes.
pub fn Tile.is_all_alike_in(self, area: Area) -> Bool {
  require @area.overlaps(area)

  cells = @cells_under(area)
  first = @rows[cells.first_row][cells.first_column]
  @rows[cells.first_row..cells.last_row + 1].all(row => {
    row[cells.first_column..cells.last_column + 1].all(sample => sample == first)
  })
}

// Divides `square` into parts that are `width` meters wide, and says whether each of them overlaps
// a cell that's stored as `feet` or higher.
pub fn Tile.reaches_in_each(self, square: Area, width: Int, feet: Int) -> Bool {
  require @area.encloses(square), width > 0, square.width() % width == 0

  too_low = ((feet - 1) * Unit.feet.microns).floor_div(@unit.microns)
  part_count = square.width() / width
  column_runs = runs_of_cells(square.west - @area.west, width, part_count, @spacing)
  runs_of_cells(square.south - @area.south, width, part_count, @spacing).all(((south, north)) => {
    column_runs.all(((west, east)) => {
      @rows[south..north].any(row => row[west..east].any(sample => sample > too_low))
    })
  })
}

// Returns the start and the end of the cells under each part, from `offset` meters into a tile.
fn runs_of_cells(offset: Int, width: Int, part_count: Int, spacing: Spacing) -> List<(Int, Int)> {
  List.filled_by(part_count, part => {
    start = offset + part * width
    (start / spacing, (start + width).ceil_div(spacing))
  })
}

// A rectangle of a tile's cells.
data Cells { first_row: Size, last_row: Size, first_column: Size, last_column: Size }

fn Tile.cells_under(self, area: Area) -> Cells {
  require @area.overlaps(area)

  overlap = @area.intersection(area)
  Cells {
    first_row: (overlap.south - @area.south) / @spacing,
    last_row: (overlap.north - 1 - @area.south) / @spacing,
    first_column: (overlap.west - @area.west) / @spacing,
    last_column: (overlap.east - 1 - @area.west) / @spacing,
  }
}

// Returns the lowest sample and the highest.
fn extremes(rows: [List<i16>], cells: Cells) -> (i16, i16) {
  claim every row in cells.first_row..=cells.last_row {
    every column in cells.first_column..=cells.last_column {
      row < rows.size and column < rows[row].size and result.0 <= rows[row][column] <= result.1
    }
  }

  var lowest = i16.max_value(), highest = hole
  for row in cells.first_row..cells.last_row + 1 {
    for sample in rows[row][cells.first_column..cells.last_column + 1] {
      lowest = min(lowest, sample)
      highest = max(highest, sample)
    }
  }

  (lowest, highest)
}
