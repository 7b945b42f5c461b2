// Lays out profiles for the pilot, in feet and nautical miles.
import printf
import unicode
import ./heights { Ground }
import ./profiles { Stretch }
import ./routes { Route }

const meters_per_nautical_mile = 1852.0
const bar_width = 40

pub type NauticalMiles = Decimal(2)

pub fn to_meters(distance: NauticalMiles) -> F64 {
  F64(distance.units) * meters_per_nautical_mile / 100.0
}

// Takes a profile for each leg. Their bars share one scale, so that the legs can be compared.
pub fn describe_route(route: Route, leg_profiles: [List<Stretch>]) -> Text {
  full_bar_feet = overall(leg_profiles.flatten()).top else 0
  var text = ""
  for i, leg in route.legs() {
    title = "{route.name}, leg {i + 1}: {leg.from.name} to {leg.to.name}"
    text.add("\n{printf.replace_control_chars(title)}\n")
    text.add(stretch_table(leg_profiles[i], full_bar_feet))
    text.add("{verdict(overall(leg_profiles[i]))}\n")
  }

  text
}

fn overall(stretches: [Stretch]) -> Ground {
  var ground = Ground {}
  for stretch in stretches { ground = ground.merged(stretch.ground) }
  ground
}

fn stretch_table(stretches: [Stretch], full_bar_feet: Int) -> Text {
  var rows: List<List<Text>> = [["from nm", "to nm", "top ft"]]
  for stretch in stretches {
    top = if stretch.ground.top is some(feet) { Int(feet).with_commas() } else { "unknown" }
    rows.push([miles(stretch.start), miles(stretch.end), top, bar(stretch.ground, full_bar_feet)])
  }

  unicode.format_table(rows, [:right, :right, :right])
}

fn miles(meters: F64) -> Text { (meters / meters_per_nautical_mile).to_fixed(2) }

// Bars start at sea level. An incomplete one is drawn to the full width, so that a hole in the data
// can't look like a pass.
fn bar(ground: Ground, full_bar_feet: Int) -> Text {
  length = if ground.top is some(feet) and feet > 0 {
    (Int(feet) * bar_width).ceil_div(full_bar_feet)
  } else {
    0
  }

  measured = "#".repeat(length)
  if ground.is_incomplete { "{measured.pad_end(bar_width, '?')} INCOMPLETE" } else { measured }
}

fn verdict(ground: Ground) -> Text {
  top = ground.top else return "INCOMPLETE: none of this leg was measured."
  feet = Int(top).with_commas()
  if ground.is_incomplete {
    "Highest measured: {feet} ft. INCOMPLETE: unmeasured ground may be higher."
  } else {
    "Highest: {feet} ft."
  }
}
