// The parts list for a layout.
import ./beams { Beam, UnsupportedPair, beam_count, beams_for, hung_count }
import ./job { Job, Length, Parts, Quantity, StockLift }
import ./layout { Layout, Position }
import ./rules { is_supported }

pub data TooManyParts { name: Text }

TooManyParts is Shown {
  fn text(self) -> Text { "the total for \"{@name}\" is too large to count" }
}

pub data StandardInBay { name: Text }

StandardInBay is Shown {
  fn text(self) -> Text {
    "leave \"{@name}\" out of each bay's parts, since standards are counted for you"
  }
}

pub data StandardInLift { name: Text, height: Length }

StandardInLift is Shown {
  fn text(self) -> Text {
    "leave \"{@name}\" out of the pair_parts of the lift of {@height}, "
      + "since standards are counted for you"
  }
}

pub data NotInStock {}

NotInStock is Shown {
  fn text(self) -> Text { "the layout has a bay or a lift that isn't in stock" }
}

pub spec fn amount(parts: Parts, name: Text) -> Int { parts.get(name) else 0 }

pub spec fn lists_no_zero(parts: Parts) -> Bool {
  every _, count in parts { count > 0 }
}

// How many of the bays or the lifts between these positions have this size.
spec fn of_size(positions: [Position], size: Int) -> Int {
  range_list(1, positions.size).count(i => positions[i] - positions[i - 1] == size)
}

pub spec fn needed(job: Job, layout: Layout, name: Text) -> Int {
  for_lifts(job, layout, name)
    + for_bases(job, layout, name)
    + for_bays(job, layout, name)
    + for_beams(job, layout, name)
    + for_ties(job, layout, name)
}

// There are two standards for each pair on each lift, and any extras for the bases, the beams and
// the ties. Nothing that's listed for a bay or for a lift adds to that.
pub spec fn counts_standards_once(job: Job, layout: Layout, parts: Parts) -> Bool {
  every lift in job.lifts {
    name = standard_name(lift)
    amount(parts, name)
      == for_uprights(job, layout, name)
        + for_bases(job, layout, name)
        + for_beams(job, layout, name)
        + for_ties(job, layout, name)
  }
}

spec fn for_uprights(job: Job, layout: Layout, name: Text) -> Int {
  job.lifts.sum(
    lift => (if name == standard_name(lift) { 2 } else { 0 })
      * pairs_on_lifts(job, layout, lift.height)
  )
}

// A row of bays has one more pair of standards than it has bays. A hung pair has no base.
spec fn for_bases(job: Job, layout: Layout, name: Text) -> Int {
  bays = layout.standards.size - 1
  amount(job.base_parts, name) * (bays + 1 - hung_count(job, layout.standards))
}

spec fn for_lifts(job: Job, layout: Layout, name: Text) -> Int {
  job.lifts.sum(lift => for_one_pair(lift, name) * pairs_on_lifts(job, layout, lift.height))
}

// How many pairs there are on all the lifts of this height. The first lift lacks the hung ones.
spec fn pairs_on_lifts(job: Job, layout: Layout, height: Int) -> Int {
  opaque

  claim result >= 0

  is_first = layout.levels[0] + height == layout.levels[1]
  layout.standards.size * of_size(layout.levels, height)
    - if is_first { hung_count(job, layout.standards) } else { 0 }
}

spec fn for_bays(job: Job, layout: Layout, name: Text) -> Int {
  lifts = layout.levels.size - 1
  job.bays.sum(bay => amount(bay.parts, name) * (lifts * of_size(layout.standards, bay.length)))
}

spec fn for_beams(job: Job, layout: Layout, name: Text) -> Int {
  claim result >= 0

  job.beams.sum(beam => amount(beam.parts, name) * beam_count(job, layout.standards, beam.length))
}

spec fn for_ties(job: Job, layout: Layout, name: Text) -> Int {
  amount(job.ties.parts, name) * layout.tie_lines.sum(line => line.heights.size)
}

spec fn for_one_pair(lift: StockLift, name: Text) -> Int {
  amount(lift.pair_parts, name) + if name == standard_name(lift) { 2 } else { 0 }
}

spec fn has_size_outside(positions: [Position], stock: [Length]) -> Bool {
  any i in 1..positions.size {
    every size in stock { positions[i - 1] + size != positions[i] }
  }
}

spec fn has_unstocked_size(job: Job, layout: Layout) -> Bool {
  has_size_outside(layout.standards, job.bays.map(bay => bay.length))
    or has_size_outside(layout.levels, job.lifts.map(lift => lift.height))
}

// Leaves out the parts that the layout needs none of. Parts with the same name are added together.
pub fn parts_for(job: Job, layout: Layout) -> Parts {
  claim if succeeds {
    every name: Text { amount(result, name) == needed(job, layout, name) }
  }

  claim if succeeds { counts_standards_once(job, layout, result) }
  claim if succeeds { lists_no_zero(result) }
  claim if fails TooManyParts(problem) { needed(job, layout, problem.name) > Int.max_value() }
  claim (fails StandardInBay(_)) == has_standard_in_bay(job)
  claim if not has_standard_in_bay(job) { (fails StandardInLift(_)) == has_standard_in_lift(job) }
  claim if not lists_standards(job) { (fails NotInStock(_)) == has_unstocked_size(job, layout) }
  claim if not lists_standards(job) and not has_unstocked_size(job, layout) {
    (fails UnsupportedPair(_)) == not is_supported(job, layout.standards)
  }

  check_listed_parts(job)
  if not layout.uses_stock_sizes(job) { fail NotInStock {} }
  beams = beams_for(job, layout.standards)

  var totals: Parts = Map()
  add_lifts(edit totals, job, layout, beams.size)
  add_bays(edit totals, job, layout)
  add_beams(edit totals, job, layout, beams)
  add_all(edit totals, job.base_parts, layout.standards.size - beams.size)
  add_all(edit totals, job.ties.parts, layout.tie_count())
  proof adds_no_standards(job, layout)
  totals
}

// Neighboring bays share their standards, so whatever goes with a pair is counted by pairs.
fn add_lifts(edit totals: Parts, job: Job, layout: Layout, hung: Int) {
  proved require hung == hung_count(job, layout.standards)
  claim if succeeds {
    every name: Text {
      amount(totals, name) == amount(old totals, name) + for_lifts(job, layout, name)
    }
  }

  claim if lists_no_zero(old totals) { lists_no_zero(totals) }
  claim if fails TooManyParts(problem) {
    amount(old totals, problem.name) + for_lifts(job, layout, problem.name) > Int.max_value()
  }

  for at, lift in job.lifts {
    invariant every name: Text {
      amount(totals, name)
        == amount(old totals, name) + job.lifts[..at].sum(
          done => for_one_pair(done, name) * pairs_on_lifts(job, layout, done.height)
        )
    }

    missing = if lift.height == layout.levels[1] - layout.levels[0] { hung } else { 0 }
    pair_lifts = layout.standards.size * count_gaps(layout.levels, lift.height) - missing
    prove pair_lifts == pairs_on_lifts(job, layout, lift.height)
    prove every name: Text {
      amount(totals, name) + for_one_pair(lift, name) * pair_lifts
        <= amount(old totals, name) + for_lifts(job, layout, name)
    }

    add(edit totals, standard_name(lift), 2, pair_lifts)
    add_all(edit totals, lift.pair_parts, pair_lifts)
  }
}

fn add_bays(edit totals: Parts, job: Job, layout: Layout) {
  claim if succeeds {
    every name: Text {
      amount(totals, name) == amount(old totals, name) + for_bays(job, layout, name)
    }
  }

  claim if lists_no_zero(old totals) { lists_no_zero(totals) }
  claim if fails TooManyParts(problem) {
    amount(old totals, problem.name) + for_bays(job, layout, problem.name) > Int.max_value()
  }

  lifts = layout.levels.size - 1
  for at, bay in job.bays {
    invariant every name: Text {
      amount(totals, name)
        == amount(old totals, name) + job.bays[..at].sum(
          done => amount(done.parts, name) * (lifts * of_size(layout.standards, done.length))
        )
    }

    add_all(edit totals, bay.parts, lifts * count_gaps(layout.standards, bay.length))
  }
}

fn add_beams(edit totals: Parts, job: Job, layout: Layout, beams: [Beam]) {
  proved require every length: Int {
    beams.count(beam => beam.length == length) == beam_count(job, layout.standards, length)
  }

  claim if succeeds {
    every name: Text {
      amount(totals, name) == amount(old totals, name) + for_beams(job, layout, name)
    }
  }

  claim if lists_no_zero(old totals) { lists_no_zero(totals) }
  claim if fails TooManyParts(problem) {
    amount(old totals, problem.name) + for_beams(job, layout, problem.name) > Int.max_value()
  }

  for at, stock in job.beams {
    invariant every name: Text {
      amount(totals, name)
        == amount(old totals, name) + job.beams[..at].sum(
          done => amount(done.parts, name) * beam_count(job, layout.standards, done.length)
        )
    }

    add_all(edit totals, stock.parts, beams.count(beam => beam.length == stock.length))
  }
}

pub spec fn has_standard_in_bay(job: Job) -> Bool {
  any lift in job.lifts {
    job.bays.any(bay => amount(bay.parts, standard_name(lift)) > 0)
  }
}

pub spec fn has_standard_in_lift(job: Job) -> Bool {
  any lift in job.lifts {
    job.lifts.any(other => amount(other.pair_parts, standard_name(lift)) > 0)
  }
}

// If no standards are listed, the bays need none, and the lifts need just those that are counted.
proof fn adds_no_standards(job: Job, layout: Layout) {
  require not lists_standards(job)

  claim every lift in job.lifts {
    name = standard_name(lift)
    for_bays(job, layout, name) == 0
      and for_lifts(job, layout, name) == for_uprights(job, layout, name)
  }
}

spec fn lists_standards(job: Job) -> Bool { has_standard_in_bay(job) or has_standard_in_lift(job) }

// Standards that are listed for a bay or a lift would be added to those that are counted, where
// nobody would see them.
pub fn check_listed_parts(job: Job) {
  claim (fails StandardInBay(_)) == has_standard_in_bay(job)
  claim fails == lists_standards(job)

  for lift in job.lifts {
    name = standard_name(lift)
    if job.bays.any(bay => lists(bay.parts, name)) { fail StandardInBay { name } }
  }

  for lift in job.lifts {
    name = standard_name(lift)
    if job.lifts.first_where(other => lists(other.pair_parts, name)) is some(other) {
      fail StandardInLift { name, height: other.height }
    }
  }
}

fn lists(parts: Parts, name: Str) -> Bool { (parts.get(name) else 0) > 0 }

fn standard_name(lift: StockLift) -> Text { "standard {lift.height}" }

fn count_gaps(positions: [Position], size: Int) -> Quantity {
  claim result == of_size(positions, size)

  var count = 0
  for i in 1..positions.size {
    if positions[i] - positions[i - 1] == size { count += 1 }
  }

  count
}

fn add_all(edit totals: Parts, parts: Parts, times: Quantity) {
  claim if succeeds {
    every name: Text {
      amount(totals, name) == amount(old totals, name) + amount(parts, name) * times
    }
  }

  claim if lists_no_zero(old totals) { lists_no_zero(totals) }
  claim if fails TooManyParts(problem) {
    amount(old totals, problem.name) + amount(parts, problem.name) * times > Int.max_value()
  }

  for name, quantity in parts { add(edit totals, name, quantity, times) }
}

fn add(edit totals: Parts, name: Str, quantity: Quantity, times: Quantity) {
  claim if succeeds {
    every other: Text {
      amount(totals, other)
        == amount(old totals, other) + if other == name { quantity * times } else { 0 }
    }
  }

  claim if lists_no_zero(old totals) { lists_no_zero(totals) }
  claim if fails TooManyParts(problem) {
    problem.name == name and amount(old totals, problem.name) + quantity * times > Int.max_value()
  }

  more = quantity.checked_mul(times) else fail TooManyParts { name }
  total = more.checked_add(totals.get(name) else 0) else fail TooManyParts { name }
  if total > 0 { totals[name] = total }
}
