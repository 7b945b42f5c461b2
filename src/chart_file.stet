// Writes a chart as one indexed file. FORMATS.md has the layout.
part lemmas/chart_file

import crc
import ./charts { Chart, Node }
import ./handheld
import ./heights { Ground }
import ./survey
import ./tiles { Tile }

pub const magic = "CUT1"
const header_size = 24
const nodes_per_entry = 32
const entry_size = 8
const block_size = 2
const checksum_size = 4
const incomplete_flag = 0x8000

// The size of a file depends only on how many of its squares are split.
pub fn size_for(split_count: Size) -> Int {
  node_count = 1 + 4 * split_count
  header_size
    + entry_size * node_count.ceil_div(nodes_per_entry)
    + block_size * (node_count - split_count)
    + checksum_size
}

pub fn encode(chart: Chart) -> List<u8> {
  claim result.size == size_for(chart.split_count)
  claim holds(result, chart)

  header = encode_header(chart)
  index = encode_index(chart.nodes)
  blocks = encode_blocks(chart)
  var file = concat([header, index, blocks])
  file.put_le32(crc.crc32(0, file))
  proof sections_read_back(file, header, index, blocks, chart)
  file
}

// Whether a device reads each of the chart's nodes from the file.
pub spec fn holds(file: [u8], chart: Chart) -> Bool {
  handheld.bounds(file) == chart.bounds()
    and chart.nodes.size <= 4 * file.size
    and every i, node in chart.nodes {
      handheld.is_split(file, i) == node.is_split()
        and handheld.splits_before(file, i) == Int(node.splits_before)
        and (node.is_split() or handheld.block(file, i - node.splits_before) == node.block)
    }
}

// ## The header

spec fn is_header(header: [u8], chart: Chart) -> Bool {
  header.size == header_size
    and handheld.bounds(header) == chart.bounds()
    and header.le32(20) == chart.split_count
}

fn encode_header(chart: Chart) -> List<u8> {
  claim is_header(result, chart)

  bounds = chart.bounds()
  var header = copy magic.bytes
  header.put_le32(u32.wrap(bounds.west))
  header.put_le32(u32.wrap(bounds.south))
  header.put_le32(u32.wrap(bounds.east))
  header.put_le32(u32.wrap(bounds.north))
  header.put_le32(chart.split_count)
  header
}

// ## The index

spec fn has_entry(index: [u8], nodes: [Node], entry: Int) -> Bool {
  first = entry * nodes_per_entry
  nodes.get(first) is some(node)
    and index.le32(entry_size * entry) == node.splits_before
    and index.le32(entry_size * entry + 4) is some(mask)
    and is_split_mask(mask, nodes, first)
}

fn encode_index(nodes: [Node]) -> List<u8> {
  claim result.size == entry_size * nodes.size.ceil_div(nodes_per_entry)
  claim every entry in 0..nodes.size.ceil_div(nodes_per_entry) { has_entry(result, nodes, entry) }

  var index = List<u8>()
  for entry in 0..nodes.size.ceil_div(nodes_per_entry) {
    invariant index.size == entry_size * entry
    invariant every done in 0..entry { has_entry(index, nodes, done) }

    first = entry * nodes_per_entry
    index.put_le32(nodes[first].splits_before)
    index.put_le32(split_mask(nodes, first))
  }

  index
}

spec fn is_split_mask(mask: u32, nodes: [Node], first: Int) -> Bool {
  every bit in 0..nodes_per_entry {
    handheld.has_bit(mask, bit) == (nodes.get(first + bit) is some(node) and node.is_split())
  }
}

fn split_mask(nodes: [Node], first: Size) -> u32 {
  claim is_split_mask(result, nodes, first)

  var mask = u32(0)
  for bit in 0..nodes_per_entry {
    invariant every other in 0..nodes_per_entry {
      handheld.has_bit(mask, other)
        == (other < bit and nodes.get(first + other) is some(node) and node.is_split())
    }

    if nodes.get(first + bit) is some(node) and node.is_split() { mask = with_bit(mask, bit) }
  }

  mask
}

fn with_bit(mask: u32, bit: Int) -> u32 {
  require 0 <= bit < 32
  claim every other in 0..32 {
    handheld.has_bit(result, other) == (other == bit or handheld.has_bit(mask, other))
  } by bits

  mask | (u32(1) << bit)
}

// ## The blocks

spec fn has_block(blocks: [u8], node: Node, position: Int) -> Bool {
  node.is_split()
    or (blocks.le16(block_size * (position - node.splits_before)) is some(word)
      and handheld.unpack(word) == node.block)
}

fn encode_blocks(chart: Chart) -> List<u8> {
  claim result.size == block_size * (chart.nodes.size - chart.split_count)
  claim every i, node in chart.nodes { has_block(result, node, i) }

  var blocks = List<u8>()
  for i, node in chart.nodes {
    invariant blocks.size
      == block_size * (i - chart.nodes[..i].count(earlier => earlier.is_split()))
    invariant every done in 0..i { has_block(blocks, chart.nodes[done], done) }

    if node.block is some(ground) { blocks.put_le16(pack(ground)) }
  }

  blocks
}

fn pack(ground: Ground) -> u16 {
  claim handheld.unpack(result) == ground

  code = if ground.top is some(top) { Int(top) - heights.lowest_feet + 1 } else { 0 }
  u16(if ground.is_incomplete { incomplete_flag + code } else { code })
}
