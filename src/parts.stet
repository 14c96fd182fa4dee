// Counts the parts for a layout.
import ./beams { Beam, UnsupportedPair, beam_count, beams_for, hung_count }
import ./job as jobs {
  Job, Length, Parts, Quantity, amount, has_standard_in_bay, has_standard_in_lift, lists_standards,
  standard_name,
}
import ./layout { Layout, Position }
import ./needs {
  adds_no_standards, counts_standards_once, for_bays, for_beams, for_lifts, for_one_pair, needed,
  of_size, pairs_on_lifts,
}
import ./rules { is_supported }

// These come from checking the job, but callers import them from here.
pub type StandardInBay = jobs.StandardInBay
pub type StandardInLift = jobs.StandardInLift

pub data TooManyParts { name: Text }

TooManyParts is Shown {
  fn text(self) -> Text { "the total for \"{@name}\" is too large to count" }
}

pub data NotInStock {}

NotInStock is Shown {
  fn text(self) -> Text { "the layout has a bay or a lift that isn't in stock" }
}

pub spec fn lists_no_zero(parts: Parts) -> Bool {
  every _, count in parts { count > 0 }
}

spec fn has_size_outside(positions: [Position], stock: [Length]) -> Bool {
  any i in 1..positions.size {
    every size in stock { positions[i - 1] + size != positions[i] }
  }
}

spec fn has_unstocked_size(job: Job, layout: Layout) -> Bool {
  has_size_outside(layout.standards, job.bays.map(bay => bay.length))
    or has_size_outside(layout.levels, job.lifts.map(lift => lift.height))
}

// Leaves out the parts that the layout needs none of. Parts with the same name are added together.
pub fn parts_for(job: Job, layout: Layout) -> Parts {
  claim if succeeds {
    every name: Text { amount(result, name) == needed(job, layout, name) }
  }

  claim if succeeds { counts_standards_once(job, layout, result) }
  claim if succeeds { lists_no_zero(result) }
  claim if fails TooManyParts(problem) { needed(job, layout, problem.name) > Int.max_value() }
  claim (fails StandardInBay(_)) == has_standard_in_bay(job)
  claim if not has_standard_in_bay(job) { (fails StandardInLift(_)) == has_standard_in_lift(job) }
  claim if not lists_standards(job) { (fails NotInStock(_)) == has_unstocked_size(job, layout) }
  claim if not lists_standards(job) and not has_unstocked_size(job, layout) {
    (fails UnsupportedPair(_)) == not is_supported(job, layout.standards)
  }

  job.check_listed_parts()
  if not layout.uses_stock_sizes(job) { fail NotInStock {} }
  beams = beams_for(job, layout.standards)

  var totals: Parts = Map()
  add_lifts(edit totals, job, layout, beams.size)
  add_bays(edit totals, job, layout)
  add_beams(edit totals, job, layout, beams)
  add_all(edit totals, job.base_parts, layout.standards.size - beams.size)
  add_all(edit totals, job.ties.parts, layout.tie_count())
  proof adds_no_standards(job, layout)
  totals
}

// Neighboring bays share their standards, so whatever goes with a pair is counted by pairs.
fn add_lifts(edit totals: Parts, job: Job, layout: Layout, hung: Int) {
  proved require hung == hung_count(job, layout.standards)
  claim if succeeds {
    every name: Text {
      amount(totals, name) == amount(old totals, name) + for_lifts(job, layout, name)
    }
  }

  claim if lists_no_zero(old totals) { lists_no_zero(totals) }
  claim if fails TooManyParts(problem) {
    amount(old totals, problem.name) + for_lifts(job, layout, problem.name) > Int.max_value()
  }

  for at, lift in job.lifts {
    invariant every name: Text {
      amount(totals, name)
        == amount(old totals, name) + job.lifts[..at].sum(
          done => for_one_pair(done, name) * pairs_on_lifts(job, layout, done.height)
        )
    }

    missing = if lift.height == layout.levels[1] - layout.levels[0] { hung } else { 0 }
    pair_lifts = layout.standards.size * count_gaps(layout.levels, lift.height) - missing
    prove pair_lifts == pairs_on_lifts(job, layout, lift.height)
    prove every name: Text {
      amount(totals, name) + for_one_pair(lift, name) * pair_lifts
        <= amount(old totals, name) + for_lifts(job, layout, name)
    }

    add(edit totals, standard_name(lift), 2, pair_lifts)
    add_all(edit totals, lift.pair_parts, pair_lifts)
  }
}

fn add_bays(edit totals: Parts, job: Job, layout: Layout) {
  claim if succeeds {
    every name: Text {
      amount(totals, name) == amount(old totals, name) + for_bays(job, layout, name)
    }
  }

  claim if lists_no_zero(old totals) { lists_no_zero(totals) }
  claim if fails TooManyParts(problem) {
    amount(old totals, problem.name) + for_bays(job, layout, problem.name) > Int.max_value()
  }

  lifts = layout.levels.size - 1
  for at, bay in job.bays {
    invariant every name: Text {
      amount(totals, name)
        == amount(old totals, name) + job.bays[..at].sum(
          done => amount(done.parts, name) * (lifts * of_size(layout.standards, done.length))
        )
    }

    add_all(edit totals, bay.parts, lifts * count_gaps(layout.standards, bay.length))
  }
}

fn add_beams(edit totals: Parts, job: Job, layout: Layout, beams: [Beam]) {
  proved require every length: Int {
    beams.count(beam => beam.length == length) == beam_count(job, layout.standards, length)
  }

  claim if succeeds {
    every name: Text {
      amount(totals, name) == amount(old totals, name) + for_beams(job, layout, name)
    }
  }

  claim if lists_no_zero(old totals) { lists_no_zero(totals) }
  claim if fails TooManyParts(problem) {
    amount(old totals, problem.name) + for_beams(job, layout, problem.name) > Int.max_value()
  }

  for at, stock in job.beams {
    invariant every name: Text {
      amount(totals, name)
        == amount(old totals, name) + job.beams[..at].sum(
          done => amount(done.parts, name) * beam_count(job, layout.standards, done.length)
        )
    }

    add_all(edit totals, stock.parts, beams.count(beam => beam.length == stock.length))
  }
}

fn count_gaps(positions: [Position], size: Int) -> Quantity {
  claim result == of_size(positions, size)

  var count = 0
  for i in 1..positions.size {
    if positions[i] - positions[i - 1] == size { count += 1 }
  }

  count
}

fn add_all(edit totals: Parts, parts: Parts, times: Quantity) {
  claim if succeeds {
    every name: Text {
      amount(totals, name) == amount(old totals, name) + amount(parts, name) * times
    }
  }

  claim if lists_no_zero(old totals) { lists_no_zero(totals) }
  claim if fails TooManyParts(problem) {
    amount(old totals, problem.name) + amount(parts, problem.name) * times > Int.max_value()
  }

  for name, quantity in parts { add(edit totals, name, quantity, times) }
}

fn add(edit totals: Parts, name: Str, quantity: Quantity, times: Quantity) {
  claim if succeeds {
    every other: Text {
      amount(totals, other)
        == amount(old totals, other) + if other == name { quantity * times } else { 0 }
    }
  }

  claim if lists_no_zero(old totals) { lists_no_zero(totals) }
  claim if fails TooManyParts(problem) {
    problem.name == name and amount(old totals, problem.name) + quantity * times > Int.max_value()
  }

  more = quantity.checked_mul(times) else fail TooManyParts { name }
  total = more.checked_add(totals.get(name) else 0) else fail TooManyParts { name }
  if total > 0 { totals[name] = total }
}
