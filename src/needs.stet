// How many of each part a layout needs, as the proofs use it. `parts_for` is proved to count just
// these. Keep the two apart, so that a slip in either breaks that proof.
import ./beams { beam_count, hung_count }
import ./job { Job, Parts, StockLift, amount, lists_standards, standard_name }
import ./layout { Layout, Position }

pub spec fn needed(job: Job, layout: Layout, name: Text) -> Int {
  for_lifts(job, layout, name)
    + for_bases(job, layout, name)
    + for_bays(job, layout, name)
    + for_beams(job, layout, name)
    + for_ties(job, layout, name)
}

pub spec fn for_lifts(job: Job, layout: Layout, name: Text) -> Int {
  job.lifts.sum(lift => for_one_pair(lift, name) * pairs_on_lifts(job, layout, lift.height))
}

// How many pairs there are on all the lifts of this height. The first lift lacks the hung ones.
pub spec fn pairs_on_lifts(job: Job, layout: Layout, height: Int) -> Int {
  opaque

  claim result >= 0

  is_first = layout.levels[0] + height == layout.levels[1]
  layout.standards.size * of_size(layout.levels, height)
    - if is_first { hung_count(job, layout.standards) } else { 0 }
}

pub spec fn for_one_pair(lift: StockLift, name: Text) -> Int {
  amount(lift.pair_parts, name) + if name == standard_name(lift) { 2 } else { 0 }
}

// A row of bays has one more pair of standards than it has bays. A hung pair has no base.
spec fn for_bases(job: Job, layout: Layout, name: Text) -> Int {
  bays = layout.standards.size - 1
  amount(job.base_parts, name) * (bays + 1 - hung_count(job, layout.standards))
}

pub spec fn for_bays(job: Job, layout: Layout, name: Text) -> Int {
  lifts = layout.levels.size - 1
  job.bays.sum(bay => amount(bay.parts, name) * (lifts * of_size(layout.standards, bay.length)))
}

pub spec fn for_beams(job: Job, layout: Layout, name: Text) -> Int {
  claim result >= 0

  job.beams.sum(beam => amount(beam.parts, name) * beam_count(job, layout.standards, beam.length))
}

spec fn for_ties(job: Job, layout: Layout, name: Text) -> Int {
  amount(job.ties.parts, name) * layout.tie_lines.sum(line => line.heights.size)
}

// How many of the bays or the lifts between these positions have this size.
pub spec fn of_size(positions: [Position], size: Int) -> Int {
  range_list(1, positions.size).count(i => positions[i] - positions[i - 1] == size)
}

// There are two standards for each pair on each lift, and any extras for the bases, the beams and
// the ties. Nothing that's listed for a bay or for a lift adds to that.
pub spec fn counts_standards_once(job: Job, layout: Layout, parts: Parts) -> Bool {
  every lift in job.lifts {
    name = standard_name(lift)
    amount(parts, name)
      == for_uprights(job, layout, name)
        + for_bases(job, layout, name)
        + for_beams(job, layout, name)
        + for_ties(job, layout, name)
  }
}

spec fn for_uprights(job: Job, layout: Layout, name: Text) -> Int {
  job.lifts.sum(
    lift => (if name == standard_name(lift) { 2 } else { 0 })
      * pairs_on_lifts(job, layout, lift.height)
  )
}

// If no standards are listed, the bays need none, and the lifts need just those that are counted.
pub proof fn adds_no_standards(job: Job, layout: Layout) {
  require not lists_standards(job)

  claim every lift in job.lifts {
    name = standard_name(lift)
    for_bays(job, layout, name) == 0
      and for_lifts(job, layout, name) == for_uprights(job, layout, name)
  }
}
