// Why a device that follows a file's index arrives at the right block.
part of chart_file

// The file of a safe chart gives a safe answer for every point.
pub proof fn lookups_are_safe(file: [u8], chart: Chart, sources: [Tile]) {
  require holds(file, chart), chart.is_safe_for(sources), chart.encloses(sources)
  claim handheld.is_safe_everywhere(file, sources)

  prove every x: Int, y: Int {
    handheld.look_up(file, x, y) is some(ground) and survey.is_safe_at(ground, sources, x, y)
  } by {
    if chart.bounds().contains(x, y) { descent_is_safe(file, chart, sources, 0, x, y) }
  }
}

proof fn descent_is_safe(file: [u8], chart: Chart, sources: [Tile], i: Int, x: Int, y: Int) {
  require holds(file, chart), chart.is_safe_for(sources)
  require 0 <= i < chart.nodes.size, chart.nodes[i].area.contains(x, y)
  claim handheld.descend(file, i, chart.nodes[i].area, x, y) is some(ground)
    and survey.is_safe_at(ground, sources, x, y)
  decreases chart.nodes.size - i

  node = chart.nodes[i]
  if node.is_split() {
    quadrant = handheld.quadrant_of(node.area, x, y)
    prove chart.nodes[node.first_quarter() + quadrant].area == node.area.quarter(quadrant)
    descent_is_safe(file, chart, sources, node.first_quarter() + quadrant, x, y)
  }
}

// Joining the sections puts each one where a device looks for it.
proof fn sections_read_back(file: [u8], header: [u8], index: [u8], blocks: [u8], chart: Chart) {
  require (header + index + blocks).is_prefix_of(file), is_header(header, chart)
  require index.size == entry_size * chart.nodes.size.ceil_div(nodes_per_entry)
  require every entry in 0..chart.nodes.size.ceil_div(nodes_per_entry) {
    has_entry(index, chart.nodes, entry)
  }

  require every i, node in chart.nodes { has_block(blocks, node, i) }
  claim holds(file, chart)

  reads_alike(file, header, 0, 4)   // west
  reads_alike(file, header, 0, 8)   // south
  reads_alike(file, header, 0, 12)  // east
  reads_alike(file, header, 0, 16)  // north
  reads_alike(file, header, 0, 20)  // the number of splits

  // The index follows the header.
  prove every i, node in chart.nodes {
    handheld.is_split(file, i) == node.is_split()
      and handheld.splits_before(file, i) == Int(node.splits_before)
  } by {
    entry_reads_back(file, index, chart, i)
  }

  // The blocks follow the index.
  prove every i, node in chart.nodes {
    node.is_split() or handheld.block(file, i - node.splits_before) == node.block
  }
}

proof fn entry_reads_back(file: [u8], index: [u8], chart: Chart, i: Int) {
  require 0 <= i < chart.nodes.size
  require appears_at(file, index, header_size), has_entry(index, chart.nodes, i / nodes_per_entry)
  claim handheld.is_split(file, i) == chart.nodes[i].is_split()
  claim handheld.splits_before(file, i) == Int(chart.nodes[i].splits_before)

  entry = i / nodes_per_entry
  if index.le32(entry_size * entry + 4) is some(mask) {
    mask_counts_splits(mask, chart, entry * nodes_per_entry, i % nodes_per_entry)
  }
}

proof fn mask_counts_splits(mask: u32, chart: Chart, first: Int, bit: Int) {
  require 0 <= first, 0 <= bit < nodes_per_entry, first + bit < chart.nodes.size
  require is_split_mask(mask, chart.nodes, first)
  claim chart.nodes[first + bit].splits_before
    == chart.nodes[first].splits_before + handheld.ones_below(mask, bit)

  if bit > 0 { mask_counts_splits(mask, chart, first, bit - 1) }
}

proof fn reads_alike(file: [u8], section: [u8], start: Int, at: Int) {
  require appears_at(file, section, start)
  claim if section.le32(at) is some(word) { file.le32(start + at) == word }
  claim if section.le16(at) is some(word) { file.le16(start + at) == word }
}
