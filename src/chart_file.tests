import codec
import ./fixtures { Sketch }

test "the format, worked by hand" {
  tile = Sketch { west: -10, rows: [[-2000, 30_000], [0, tiles.hole]] }.tile()
  file = encode(Chart([tile], tile.area, Set.of([tile.area])))

  expect file.size == 44 and file.starts_with("CUT1")
  expect file[4..32].chunks(4).map(word => codec.hex(word)).join(" ")
    == "f6ffffff 00000000 0a000000 14000000 01000000 00000000 01000000"
  expect file[32..40].load_le16s(word => word) == [1, 32_001, 2001, 0x8000]
  expect file.le32(40) == crc.crc32(0, file[..40])
}

test "every eighth split needs another entry in the index" {
  expect [0, 1, 7, 8].map(split_count => size_for(split_count)) == [38, 44, 80, 94]
}
