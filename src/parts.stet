// The parts list for a layout.
import ./job { Job, Parts, Quantity, StockLift }
import ./layout { Layout, Position }

pub data TooManyParts { name: Text }

TooManyParts is Shown {
  fn text(self) -> Text { "the total for \"{@name}\" is too large to count" }
}

// Leaves out the parts that the layout needs none of. Parts with the same name are added together.
pub fn parts_for(job: Job, layout: Layout) -> Parts {
  // Neighboring bays share their standards, so whatever goes with a pair is counted by pairs.
  pairs = layout.standards.size
  lifts = layout.levels.size - 1

  var totals: Parts = Map()
  for lift in job.lifts {
    pair_lifts = pairs * count_gaps(layout.levels, lift.height)
    add(edit totals, standard_name(lift), 2, pair_lifts)
    add_all(edit totals, lift.pair_parts, pair_lifts)
  }

  for bay in job.bays {
    add_all(edit totals, bay.parts, lifts * count_gaps(layout.standards, bay.length))
  }

  add_all(edit totals, job.base_parts, pairs)
  add_all(edit totals, job.ties.parts, layout.tie_count())
  totals
}

fn standard_name(lift: StockLift) -> Text { "standard {lift.height}" }

fn count_gaps(positions: [Position], size: Int) -> Quantity {
  var count = 0
  for i in 1..positions.size {
    if positions[i] - positions[i - 1] == size { count += 1 }
  }

  count
}

fn add_all(edit totals: Parts, parts: Parts, times: Quantity) {
  for name, quantity in parts { add(edit totals, name, quantity, times) }
}

fn add(edit totals: Parts, name: Str, quantity: Quantity, times: Quantity) {
  more = quantity.checked_mul(times) else fail TooManyParts { name }
  total = more.checked_add(totals.get(name) else 0) else fail TooManyParts { name }
  if total > 0 { totals[name] = total }
}
