import random
import ./job { Length }
import ./samples { blank_wall }

fn spans(ends: [(Position, Position)]) -> List<Span> {
  ends.map(((first, last)) => Span { first, last })
}

fn standards_of(job: Job, anchorable: [(Position, Position)]) -> List<Position>? {
  best_run(job, spans(anchorable)).map(run => run.standards)
}

test "the fewest bays win, even where more would fit exactly" {
  job = blank_wall(4800, 4000, [1600, 2500], [2000])
  expect standards_of(job, [(100, 4700)]) == [-100, 2400, 4900]
}

test "among as many bays, the least overhang wins" {
  job = blank_wall(3900, 4000, [2500, 2000], [2000])
  expect standards_of(job, [(100, 3800)]) == [-50, 1950, 3950]
}

test "the run slides along to bring a standard to a pier" {
  var job = blank_wall(4400, 4000, [2500], [2000])
  job.ties.reach = 0
  expect standards_of(job, [(2437, 2437)]) == [-63, 2437, 4937]
}

test "the bays change order to bring a standard to a pier" {
  var job = blank_wall(4000, 4000, [2500, 1500], [2000])
  job.overhang.side = 0
  expect standards_of(job, [(1000, 1200)]) == [0, 1500, 4000]
  expect standards_of(job, [(2800, 3000)]) == [0, 2500, 4000]
  expect standards_of(job, [(1801, 2199)]) is none
}

test "no run spans a gap that's wider than the spacing" {
  job = blank_wall(9000, 4000, [2000, 1000], [2000])
  expect standards_of(job, [(100, 2500), (6500, 8900)]) is not none
  expect standards_of(job, [(100, 2500), (6501, 8900)]) is none
}

test "even a run that's shorter than the spacing needs a tie" {
  expect standards_of(blank_wall(2000, 4000, [2000], [2000]), []) is none
}

// The ties of four 2 m bays, as pairs of a standard's index and the tie's position.
fn ties_of(across: Length, anchorable: [(Position, Position)]) -> List<(Int, Int)>? {
  run = Run { standards: [0, 2000, 4000, 6000, 8000] }
  anchors = try run.anchors(TieRules { across, up: 4000 }, spans(anchorable))
  anchors.map(anchor => (Int(anchor.standard), Int(anchor.x)))
}

test "both ends are tied, and between them only what the spacing needs" {
  expect ties_of(4000, [(100, 7900)]) == [(0, 100), (2, 4000), (4, 7900)]
  expect ties_of(9000, [(100, 7900)]) == [(0, 100), (4, 7900)]
}

test "a tie moves to the nearer side of a narrow opening" {
  expect ties_of(4500, [(100, 3850), (4200, 7900)]) == [(0, 100), (2, 3850), (4, 7900)]
  expect ties_of(4500, [(100, 3750), (4200, 7900)]) == [(0, 100), (2, 4200), (4, 7900)]
}

test "spacing is measured between the ties, and not between their standards" {
  // Standard 2 is 4000 from the end, but its tie would be 4150 from the end's.
  expect ties_of(4000, [(100, 3750), (4500, 7900)]) == [(0, 100), (1, 2000), (3, 6000), (4, 7900)]
}

test "the neighbors of a blocked standard are tied in its place" {
  expect ties_of(4000, [(100, 3000), (5000, 7900)]) == [(0, 100), (1, 2000), (3, 6000), (4, 7900)]
  expect ties_of(3399, [(100, 3000), (5000, 7900)]) is none
}

test "the last pair takes over a line without adding one, if it can do so by itself" {
  var taken_over = 0
  for seed in 0..5000 {
    var rng = random.new(u64(seed))
    bay = 1 + rng.below(5)
    run = Run { standards: List.filled_by(2 + rng.below(12), i => i * bay) }
    rules = TieRules { across: 2 + rng.below(12), up: 1, reach: rng.below(8) }
    spots = List.filled_by(run.length() - 1, i => i + 1).filter(_ => rng.below(4) > 0)
    anchorable = spots.map(x => Span { first: x, last: x })
    furthest = run.furthest_anchors(rules, anchorable) else continue
    first = run.leftmost_spots(rules, anchorable, [furthest[0].standard]) else panic("it has a tie")
    before = run.needed_anchors(rules, anchorable, furthest, first)
    after = run.anchors(rules, anchorable) else panic("the run can be tied")
    expect (seed, after.size >= before.size) == (seed, true)

    last_pair = after[after.size - 1].standard
    if last_pair == before[before.size - 1].standard { continue }
    neighbor = before.get(before.size - 2) else continue
    is_free = spots.any(x => {
      0 < x - neighbor.x <= rules.across and (x - run.standards[last_pair]).abs() <= rules.reach
    })

    if is_free {
      expect (seed, after.size) == (seed, before.size)
      taken_over += 1
    }
  }

  expect taken_over > 500
}
