// What the pilot reads about a cut: its summary and its profiles, in feet and nautical miles, or
// why it didn't fit.
import io
import printf
import unicode
import ./command_line { Cutoff, Options }
import ./cutter { Cut }
import ./distances { miles }
import ./heights { Ground }
import ./planner { OverBudget }
import ./profiles { Stretch }
import ./routes { Route }

const bar_width = 40

pub fn describe_shortfall(shortfall: OverBudget, options: Options) -> Text {
  hint = match (options.fit, options.tolerance) {
    (true, _) => ""
    (false, none) => " Or use --fit to find the least tolerance that fits."
    (false, some(_)) => " Or use --fit in place of --tolerance, to find the least that fits."
  }

  "nothing was written: these routes need {shortfall.needed} bytes, "
    + "and the budget is {options.budget.bytes}. "
    + "Raise --budget, narrow --corridor or allow larger blocks with --detail.{hint}"
}

pub fn describe_lost_profiles(cause: io.Error) -> Text {
  "the file was written, but the profiles couldn't be printed: {cause}"
}

// The lines that come before the profiles.
pub fn describe_cut(cut: Cut, options: Options) -> Text {
  block_count = cut.chart.nodes.count(node => not node.is_split())
  incomplete_count =
    cut.chart.nodes.count(node => node.block is some(ground) and ground.is_incomplete)
  "Wrote {cut.file.size.with_commas()} of {options.budget.bytes.with_commas()} bytes. "
    + "Blocks: {block_count.with_commas()} ({incomplete_count.with_commas()} incomplete).\n"
    + "Each row has the highest ground within {options.corridor} nm of that part of the leg.\n"
    + (cut.tolerance.map(feet => tolerance_line(feet)) else "")
    + (options.hide_below.map(feet => cutoff_line(feet)) else "")
}

fn tolerance_line(feet: Int) -> Text {
  "Tolerance: {feet.with_commas()} ft. In the corridors, it raises no height by more than that.\n"
}

fn cutoff_line(feet: Int) -> Text {
  "Stretches that aren't listed are below {feet.with_commas()} ft.\n"
}

// Takes a profile for each leg. Their bars share one scale, so that the legs can be compared.
pub fn describe_route(
  route: Route,
  leg_profiles: [List<Stretch>],
  hide_below: Cutoff? = none,
) -> Text {
  // What's laid out is the profiles themselves, on a scale that all their heights fit.
  claim before describe_leg(stretches, scale, cutoff) {
    cutoff == hide_below
      and (any profile in leg_profiles { identical(stretches, profile[..]) })
      and every stretch in stretches {
        if stretch.ground.top is some(feet) { feet <= scale }
      }
  }

  full_bar_feet = overall(leg_profiles.flatten()).top else 0
  var text = ""
  for i, leg in route.legs() {
    title = "{route.name}, leg {i + 1}: {leg.from.name} to {leg.to.name}"
    text.add("\n{printf.replace_control_chars(title)}\n")
    text.add(describe_leg(leg_profiles[i], full_bar_feet, hide_below))
  }

  text
}

fn describe_leg(stretches: [Stretch], full_bar_feet: Int, hide_below: Cutoff?) -> Text {
  // The table is of the stretches that aren't known to be low, in their order.
  claim before tabulate(listed, scale) {
    scale == full_bar_feet
      and identical(
        listed,
        stretches.filter(stretch => not is_known_below(stretch.ground, hide_below)),
      )
  }

  // A stretch that has no row was all measured, and is lower than the pilot asked to see.
  claim every stretch in stretches {
    has_row_for(result, stretch, full_bar_feet)
      or (hide_below is some(cutoff) and Ground { top: i16(cutoff - 1) }.includes(stretch.ground))
  }

  // The last line is no lower, or better measured, than any stretch, listed or not.
  claim any whole: Ground {
    result.ends_with(last_line_for(whole) + "\n")
      and every stretch in stretches { whole.includes(stretch.ground) }
  }

  listed = stretches.filter(stretch => is_listed(stretch.ground, hide_below))
  "{tabulate(listed, full_bar_feet)}{verdict(overall(stretches))}\n"
}

// Unmeasured ground may be at any height, so it's never left out as low.
fn is_listed(ground: Ground, hide_below: Cutoff?) -> Bool {
  cutoff = hide_below else return true
  top = ground.top else return true
  ground.is_incomplete or top >= cutoff
}

spec fn is_known_below(ground: Ground, hide_below: Cutoff?) -> Bool {
  hide_below is some(cutoff)
    and not ground.is_incomplete
    and ground.top is some(top)
    and top < cutoff
}

fn tabulate(stretches: [Stretch], full_bar_feet: Int) -> Text {
  // Below its heading, the table has a row for each stretch.
  claim before unicode.format_table(rows, _) {
    rows.size == 1 + stretches.size
      and every i, stretch in stretches { is_row_for(rows[1 + i], stretch, full_bar_feet) }
  }

  claim every stretch in stretches { has_row_for(result, stretch, full_bar_feet) }

  if stretches.is_empty() { return "" }

  heading: List<Text> = ["from nm", "to nm", "top ft"]
  rows = [heading] + stretches.map(stretch => row(stretch, full_bar_feet))
  unicode.format_table(rows, [:right, :right, :right])
}

// Whether the text begins with a table that has this stretch's row.
spec fn has_row_for(text: Str, stretch: Stretch, full_bar_feet: Int) -> Bool {
  any unicode.format_table(rows, _) returned laid_out {
    text.starts_with(laid_out) and any cells in rows { is_row_for(cells, stretch, full_bar_feet) }
  }
}

spec fn is_row_for(cells: [Text], stretch: Stretch, full_bar_feet: Int) -> Bool {
  [start, end, top, drawing] = cells else return false
  start == miles(stretch.start)
    and end == miles(stretch.end)
    and (if stretch.ground.top is some(feet) {
      top.bytes == decimal_with_commas(feet)
    } else {
      top == "unknown"
    })
    and (drawing.ends_with("INCOMPLETE") or not stretch.ground.is_incomplete)
    and is_long_enough(drawing, stretch.ground, full_bar_feet)
}

spec fn is_long_enough(drawing: Str, ground: Ground, full_bar_feet: Int) -> Bool {
  every column in 0..bar_width {
    if full_bar_feet > 0
        and ground.top is some(feet)
        and column * full_bar_feet < feet * bar_width {
      drawing.get(column) == '#'
    }
  }
}

spec fn last_line_for(ground: Ground) -> [u8] {
  match (ground.top, ground.is_incomplete) {
    (some(feet), false) => "Highest: ".bytes + decimal_with_commas(feet) + " ft."
    (some(feet), true) => "Highest measured: ".bytes
      + decimal_with_commas(feet)
      + " ft. INCOMPLETE: unmeasured ground may be higher."
    (none, _) => "INCOMPLETE: none of this leg was measured."
  }
}

fn overall(stretches: [Stretch]) -> Ground {
  claim every stretch in stretches { result.includes(stretch.ground) }

  var ground = Ground {}
  for stretch in stretches { ground = ground.merged(stretch.ground) }
  ground
}

fn row(stretch: Stretch, full_bar_feet: Int) -> List<Text> {
  claim is_row_for(result, stretch, full_bar_feet)

  top = if stretch.ground.top is some(feet) { Int(feet).with_commas() } else { "unknown" }
  [miles(stretch.start), miles(stretch.end), top, bar(stretch.ground, full_bar_feet)]
}

// Bars start at sea level. An incomplete one is drawn to the full width, so that a hole in the data
// can't look like a pass.
fn bar(ground: Ground, full_bar_feet: Int) -> Text {
  claim is_long_enough(result, ground, full_bar_feet)

  length = if ground.top is some(feet) and feet > 0 {
    (Int(feet) * bar_width).ceil_div(full_bar_feet)
  } else {
    0
  }

  measured = "#".repeat(length)
  if ground.is_incomplete { "{measured.pad_end(bar_width, '?')} INCOMPLETE" } else { measured }
}

fn verdict(ground: Ground) -> Text {
  claim result.bytes == last_line_for(ground)

  top = ground.top else return "INCOMPLETE: none of this leg was measured."
  feet = Int(top).with_commas()
  if ground.is_incomplete {
    "Highest measured: {feet} ft. INCOMPLETE: unmeasured ground may be higher."
  } else {
    "Highest: {feet} ft."
  }
}
