import random
import ../job { Length }
import ../samples { spans_of }

// The ties of four 2 m bays, as pairs of a standard's index and the tie's position.
fn ties_of(across: Length, anchorable: [(Position, Position)]) -> List<(Int, Int)>? {
  run = Run { standards: [0, 2000, 4000, 6000, 8000] }
  anchors = try choose_anchors(run, TieRules { across, up: 4000 }, spans_of(anchorable))
  anchors.map(anchor => (Int(anchor.standard), Int(anchor.x)))
}

test "both ends are tied, and between them only what the spacing needs" {
  expect ties_of(4000, [(100, 7900)]) == [(0, 100), (2, 4000), (4, 7900)]
  expect ties_of(9000, [(100, 7900)]) == [(0, 100), (4, 7900)]
}

test "a tie moves to the nearer side of a narrow opening" {
  expect ties_of(4500, [(100, 3850), (4200, 7900)]) == [(0, 100), (2, 3850), (4, 7900)]
  expect ties_of(4500, [(100, 3750), (4200, 7900)]) == [(0, 100), (2, 4200), (4, 7900)]
}

test "spacing is measured between the ties, and not between their standards" {
  // Standard 2 is 4000 from the end, but its tie would be 4150 from the end's.
  expect ties_of(4000, [(100, 3750), (4500, 7900)]) == [(0, 100), (1, 2000), (3, 6000), (4, 7900)]
}

test "the neighbors of a blocked standard are tied in its place" {
  expect ties_of(4000, [(100, 3000), (5000, 7900)]) == [(0, 100), (1, 2000), (3, 6000), (4, 7900)]
  expect ties_of(3399, [(100, 3000), (5000, 7900)]) is none
}

test "the last pair takes over a line without adding one, if it can do so by itself" {
  var taken_over = 0
  for seed in 0..5000 {
    var rng = random.new(u64(seed))
    bay = 1 + rng.below(5)
    run = Run { standards: List.filled_by(2 + rng.below(12), i => i * bay) }
    rules = TieRules { across: 2 + rng.below(12), up: 1, reach: rng.below(8) }
    spots = List.filled_by(run.length() - 1, i => i + 1).filter(_ => rng.below(4) > 0)
    anchorable = spots.map(x => Span { first: x, last: x })
    shortlist = shortlist_for(run, rules, anchorable) else continue
    before = shortlist.needed_anchors()
    after = choose_anchors(run, rules, anchorable) else panic("the run can be tied")
    expect (seed, after.size >= before.size) == (seed, true)

    last_pair = after[after.size - 1].standard
    if last_pair == before[before.size - 1].standard { continue }
    neighbor = before.get(before.size - 2) else continue
    is_free = spots.any(x => {
      0 < x - neighbor.x <= rules.across and (x - run.standards[last_pair]).abs() <= rules.reach
    })

    if is_free {
      expect (seed, after.size) == (seed, before.size)
      taken_over += 1
    }
  }

  expect taken_over > 500
}
