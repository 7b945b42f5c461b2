// The command's options, and how they're read.
import cli
import settings
import ./distances { NauticalMiles }
import ./levels { Tolerance }

// Shrinks elevation tiles into one file for a small device, keeping detail near your routes and
// never lowering any ground. Prints a height profile for each leg. A waypoint's line may begin with
// the word strip, and then the tolerance is 0 within the corridor's reach of it.
pub data Options {
  tiles: TileFiles,
  routes: cli.File,          // the routes to keep detail along
  budget: Budget,            // the most that the file may take, such as 50000, 64K (64,000) or 2MiB
  out: cli.File,             // the file to write
  corridor: Corridor = 0.5,  // keep full detail this many nautical miles around each leg
  detail: Detail = 1,        // don't split a block that's this many meters wide, or less
  tolerance: Tolerance?,     // merge ground whose heights differ by at most this many feet
  fit: Bool,                 // use the least tolerance that fits the budget, up to any --tolerance
  step: Step = 1.0,          // nautical miles for each row of a profile
  hide_below: Cutoff?,       // leave out rows lower than this many feet, unless they're incomplete
}

pub Options is cli.Cli {
  tiles as "TILE",
  routes as "-r --routes FILE",
  budget as "-b --budget BYTES",
  out as "-o --out FILE",
  corridor as "--corridor NM",
  detail as "--detail METERS",
  tolerance as "--tolerance FEET",
  step as "--step NM",
  hide_below as "--hide-below FEET"
}

type TileFiles = List<cli.File> where it.size > 0
type Corridor = NauticalMiles where it >= 0, "can't be negative"
type Detail = Int where it >= 1, "must be at least 1"
type Step = NauticalMiles where it > 0, "must be more than 0"

// A height in feet, below which the pilot doesn't want to read about the ground.
pub type Cutoff = Int where 0 <= it <= 30_000

pub data Budget { bytes: Int }

pub Budget is Shown {
  fn text(self) -> Text { "{@bytes}" }
}

pub Budget is FromText {
  misfit = "must be a size, such as 50000, 64K or 2MiB"

  // A K is the smaller of its two meanings, so that the file fits whichever the pilot meant.
  fn read(text: Str) -> Budget? {
    Budget { bytes: try settings.SizeBase.decimal.parse_size(text) }
  }
}

pub fn read_options() -> Options {
  // Otherwise a second --routes would quietly replace the first, whose routes would get no detail.
  options = cli.read<Options>("terrain-cut", reject_repeats: true)
  if is_repeated("--fit") { fail cli.invalid("terrain-cut", "--fit was given twice") }
  options
}

// `reject_repeats` lets a flag through. Whatever follows `--` is a tile's name.
fn is_repeated(flag: Str) -> Bool {
  words = Env.args()
  end = words.find_where(word => word == "--") else words.size
  words[..end].count(word => word == flag) > 1
}
