// What the scaffolder supplies: the building front, the stock and the rules for ties, with the
// checks that refuse a mistaken job. Lengths are whole millimeters, measured from the wall's left
// end and from the ground.
import json { Json }

// Ten kilometers. The search keeps a table with a row for each millimeter of the wall, so a length
// given in the wrong unit could otherwise fill the memory.
pub const max_millimeters = 10_000_000

pub type Distance = Int where 0 <= it <= max_millimeters
pub type Length = Int where 1 <= it <= max_millimeters
pub type Offset = Int where -max_millimeters <= it <= max_millimeters
pub type Quantity = Int where it >= 0

// How many of each part, by name.
pub type Parts = Map<Text, Quantity>

pub spec fn amount(parts: Parts, name: Text) -> Int { parts.get(name) else 0 }

pub data Wall { length: Length, height: Length }

// A window or a door.
pub data Opening { name: Text, left: Distance, bottom: Distance, width: Length, height: Length }

// Ground where no foot may stand, such as a doorway or a drive. It may pass the wall's ends.
pub data Stretch {
  name: Text,
  left: Offset,
  width: Length,
  headroom: Distance = 0,  // the least height of the first lift
}

pub fn Stretch.right(self) -> Int { @left + @width }

// Its edges are outside it.
pub fn Stretch.has(self, x: Int) -> Bool { @left < x < @right() }

// `parts` is what one bay needs on one lift, apart from its standards.
pub data StockBay { length: Length, parts: Parts }

// `pair_parts` is what goes with one pair of standards on one lift, such as a transom.
pub data StockLift { height: Length, pair_parts: Parts = Map() }

// The name under which this lift's standards are counted.
pub fn standard_name(lift: StockLift) -> Text { "standard {lift.height}" }

// `parts` is what one bridge needs.
pub data StockBeam { length: Length, parts: Parts }

pub data TieRules {
  across: Length,
  up: Length,
  reach: Distance = 300,    // how far to either side of its standard a tie may be
  clearance: Length = 100,  // how far a tie stays from openings, and the wall's ends and top
  parts: Parts = Map.of_pairs([("wall tie", 1)]),
}

// How far the scaffold may run past each end of the wall, and rise above it.
pub data Overhang { side: Distance = 1500, top: Distance = 2000 }

// A size that was listed twice would have two lists of parts, with no way to choose between them.
pub type StockBays = List<StockBay>
  where it.size > 0 and all_differ(it.map(bay => bay.length)),
    "must have at least one length, and none twice"

pub type StockLifts = List<StockLift>
  where it.size > 0 and all_differ(it.map(lift => lift.height)),
    "must have at least one height, and none twice"

pub type StockBeams = List<StockBeam>
  where all_differ(it.map(beam => beam.length)), "must have no length twice"

fn all_differ(sizes: [Length]) -> Bool { Set.of(sizes).size == sizes.size }

pub data Job {
  wall: Wall,
  openings: List<Opening>,
  bays: StockBays,
  lifts: StockLifts,
  ties: TieRules,
  base_parts: Parts = Map(),  // what goes under one pair of standards
  overhang: Overhang = Overhang {},
  keep_clear: List<Stretch> = [],
  beams: StockBeams = [],
}

pub Job is Json

// A beam can be slid along its pairs, so it may use the overhang at both ends.
pub fn Job.longest_beam_allowed(self) -> Int { @wall.length + 2 * @overhang.side }

// An unknown field is refused, since a misspelled "clearance" would silently take the default.
pub fn Job.from_json(source: [u8]) -> Job {
  job = json.decode_strict<Job>(source)
  job.check_openings()
  job
}

pub data OpeningOffWall { name: Text }

OpeningOffWall is Shown {
  fn text(self) -> Text { "the opening \"{@name}\" doesn't fit on the wall" }
}

// An opening that passes the wall's edge has a wrong measurement, so a tie could land in the real
// one.
pub fn Job.check_openings(self) {
  for opening in @openings {
    is_too_wide = opening.left + opening.width > @wall.length
    is_too_tall = opening.bottom + opening.height > @wall.height
    if is_too_wide or is_too_tall { fail OpeningOffWall { name: opening.name } }
  }
}

pub spec fn Job.has_openings_on_wall(self) -> Bool {
  every opening in @openings {
    opening.width <= @wall.length - opening.left and opening.height <= @wall.height - opening.bottom
  }
}

pub data StandardInBay { name: Text }

StandardInBay is Shown {
  fn text(self) -> Text {
    "leave \"{@name}\" out of each bay's parts, since standards are counted for you"
  }
}

pub data StandardInLift { name: Text, height: Length }

StandardInLift is Shown {
  fn text(self) -> Text {
    "leave \"{@name}\" out of the pair_parts of the lift of {@height}, "
      + "since standards are counted for you"
  }
}

// Standards that are listed for a bay or a lift would be added to those that are counted, where
// nobody would see them.
pub fn Job.check_listed_parts(self) {
  claim (fails StandardInBay(_)) == has_standard_in_bay(self)
  claim fails == lists_standards(self)

  for lift in @lifts {
    name = standard_name(lift)
    if @bays.any(bay => lists(bay.parts, name)) { fail StandardInBay { name } }
  }

  for lift in @lifts {
    name = standard_name(lift)
    if @lifts.first_where(other => lists(other.pair_parts, name)) is some(other) {
      fail StandardInLift { name, height: other.height }
    }
  }
}

fn lists(parts: Parts, name: Str) -> Bool { (parts.get(name) else 0) > 0 }

pub spec fn lists_standards(job: Job) -> Bool {
  has_standard_in_bay(job) or has_standard_in_lift(job)
}

pub spec fn has_standard_in_bay(job: Job) -> Bool {
  any lift in job.lifts {
    job.bays.any(bay => amount(bay.parts, standard_name(lift)) > 0)
  }
}

pub spec fn has_standard_in_lift(job: Job) -> Bool {
  any lift in job.lifts {
    job.lifts.any(other => amount(other.pair_parts, standard_name(lift)) > 0)
  }
}
