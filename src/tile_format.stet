// What FORMATS.md says that a tile's file means. None of this runs: it's here so that the claims
// can start from the file's bytes. It shares no offsets or codes with the reader, on purpose.
import crc
import ./heights { Ground, Unit, reaches }

// Whether the file is a whole, undamaged tile.
pub spec fn is_sound(file: [u8]) -> Bool {
  file.starts_with("ETL1")
    and file.size == 24 + 2 * column_count(file) * row_count(file)
    and file.le32(file.size - 4) == crc.crc32_of(0, file[..file.size - 4])
    and unit(file) is some(in_unit)
    and is_on_the_map(west(file), column_count(file) * spacing(file))
    and is_on_the_map(south(file), row_count(file) * spacing(file))
    and every row in 0..row_count(file) {
      every column in 0..column_count(file) { is_possible(sample(file, row, column), in_unit) }
    }
}

spec fn is_on_the_map(edge: Int, length: Int) -> Bool {
  -100_000_000 <= edge < edge + length <= 100_000_000
}

// A hole, or a height that rounds up to between -2,000 and 30,000 feet.
pub spec fn is_possible(height: Int, in_unit: Unit) -> Bool {
  height == -32_768 or (reaches(30_000, height, in_unit) and not reaches(-2_001, height, in_unit))
}

pub spec fn covers(file: [u8], x: Int, y: Int) -> Bool {
  0 <= x - west(file) < column_count(file) * spacing(file)
    and 0 <= y - south(file) < row_count(file) * spacing(file)
}

// Whether it's safe to give `ground` for the point (x, y), as far as this file knows: it's no lower
// than the cell there, or is incomplete if that cell is a hole.
pub spec fn is_respected_by(file: [u8], ground: Ground, x: Int, y: Int) -> Bool {
  if not covers(file, x, y) { return true }
  height = sample(file, (y - south(file)) / spacing(file), (x - west(file)) / spacing(file))
  if height == -32_768 {
    ground.is_incomplete
  } else {
    ground.top is some(top) and unit(file) is some(in_unit) and reaches(top, height, in_unit)
  }
}

// ## The fields
// A sound file has them all, so the 0 for a missing one is never used.

pub spec fn unit(file: [u8]) -> Unit? {
  match try file.le16(4) {
    0 => Unit.meters
    1 => Unit.decimeters
    2 => Unit.feet
    else => none
  }
}

pub spec fn spacing(file: [u8]) -> Int { file.le16(6) else 0 }

pub spec fn west(file: [u8]) -> Int { i32.wrap(file.le32(8) else 0) }

pub spec fn south(file: [u8]) -> Int { i32.wrap(file.le32(12) else 0) }

pub spec fn column_count(file: [u8]) -> Int { file.le16(16) else 0 }

pub spec fn row_count(file: [u8]) -> Int { file.le16(18) else 0 }

pub spec fn sample(file: [u8], row: Int, column: Int) -> Int {
  i16.wrap(file.le16(20 + 2 * (row * column_count(file) + column)) else 0)
}
