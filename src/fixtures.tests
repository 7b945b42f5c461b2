// Tiles for tests.
import crc
import ./heights { Unit }
import ./tiles { Tile }

// A tile as a test writes it down.
pub data Sketch {
  west: Int = 0,
  south: Int = 0,
  spacing: Int = 10,
  unit: Unit = :feet,
  rows: List<List<i16>>,  // the southern one first
}

pub fn Sketch.file(self) -> List<u8> {
  var file = copy "ETL1".bytes
  file.put_le16(match @unit {
    :meters => 0
    :decimeters => 1
    :feet => 2
  })

  file.put_le16(u16(@spacing))
  file.put_le32(u32.wrap(@west))
  file.put_le32(u32.wrap(@south))
  file.put_le16(u16(@rows[0].size))
  file.put_le16(u16(@rows.size))
  for row in @rows {
    for sample in row { file.put_le16(u16.wrap(sample)) }
  }

  file.put_le32(crc.crc32(0, file))
  file
}

pub fn Sketch.tile(self) -> Tile { tiles.decode(@file()) }
