// Heights, their units, and what is known about a piece of ground. All rounding goes upward.

// These take in all the land on Earth, and fit the 15 bits that a stored height has.
pub const lowest_feet = -2_000
pub const highest_feet = 30_000

pub type Feet = i16 where lowest_feet <= it <= highest_feet

// A unit that a tile's heights may be in, and its code in the tile's header. Each is a whole number
// of microns, so converting is exact until the final rounding.
pub table Unit | code: u16 | microns: Int {
  meters       | 0         | 1_000_000
  decimeters   | 1         | 100_000
  feet         | 2         | 304_800
}

// Rounds a height up to whole feet. Returns none if no land is that high or that low.
pub fn Unit.to_feet(self, height: i16) -> Feet? {
  // The result is never below the height, and is less than a foot above it.
  claim if result is some(feet) {
    reaches(feet, height, self) and not reaches(feet - 1, height, self)
  }

  claim (result is not none)
    == (reaches(highest_feet, height, self) and not reaches(lowest_feet - 1, height, self))

  Feet.of((Int(height) * @microns).ceil_div(Unit.feet.microns))
}

// Whether `feet` is at least `height`. It starts again from the definition of a foot, 0.3048 m, so
// that a slip in the table of units would be caught.
pub spec fn reaches(feet: Int, height: Int, unit: Unit) -> Bool {
  match unit {
    :meters => feet * 3048 >= height * 10_000
    :decimeters => feet * 3048 >= height * 1_000
    :feet => feet >= height
  }
}

// What is known about a piece of ground. The default describes no ground at all.
pub data Ground {
  top: Feet? = none,            // its highest measured point, if any of it was measured
  is_incomplete: Bool = false,  // some of it wasn't measured, and may be higher than `top`
}

pub const unmeasured = Ground { is_incomplete: true }

// Describes both pieces of ground as one.
pub fn Ground.merged(self, other: Ground) -> Ground {
  claim result.includes(self) and result.includes(other)
  claim result.top == @top or result.top == other.top
  claim result.is_incomplete == (@is_incomplete or other.is_incomplete)

  var top = @top else other.top
  if @top is some(mine) and other.top is some(theirs) and theirs > mine { top = theirs }
  Ground { top, is_incomplete: @is_incomplete or other.is_incomplete }
}

// Returns the most that's true of both: the lower height if each has one, and incomplete if each
// is.
pub fn Ground.shared_with(self, other: Ground) -> Ground {
  claim @includes(result) and other.includes(result)
  claim every part: Ground {
    if @includes(part) and other.includes(part) { result.includes(part) }
  }

  top = if @top is some(mine) and other.top is some(theirs) { min(mine, theirs) } else { none }
  Ground { top, is_incomplete: @is_incomplete and other.is_incomplete }
}

// Whether this is at least as high as `part`, and is incomplete if `part` is.
pub spec fn Ground.includes(self, part: Ground) -> Bool {
  (@is_incomplete or not part.is_incomplete)
    and if part.top is some(lower) { @top is some(higher) and higher >= lower } else { true }
}
