// The pilot gives and reads distances in hundredths of a nautical mile. The rest are in meters.

const meters_per_nautical_mile = 1852.0

pub type NauticalMiles = Decimal(2)

pub fn to_meters(distance: NauticalMiles) -> F64 {
  F64(distance.units) * meters_per_nautical_mile / 100.0
}

expect to_meters(0.5) == 926.0

// A distance as a profile shows it.
pub fn miles(meters: F64) -> Text { (meters / meters_per_nautical_mile).to_fixed(2) }
