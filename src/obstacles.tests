import random
import ./drawn
import ./job { StockBay, StockLift }
import ./model
import ./samples { blank_wall, drive_front, opening, street_front, stretch }
import ./scaffold { plan }

test "stock that doesn't fit says how much overhang it needs" {
  expect find_obstacle(blank_wall(4001, 4000, [4000], [2000])) == :bays_do_not_fit(2000)

  var job = blank_wall(5000, 4100, [2500], [2000, 1500])
  job.overhang.top = 399
  expect find_obstacle(job) == :lifts_do_not_fit(400)
}

test "a spacing that the stock can't meet says what it could" {
  var job = blank_wall(10000, 6000, [2500], [2000, 1500])
  job.ties.up = 1000
  expect find_obstacle(job) == :spacing_up_too_tight(1500)

  job.ties = TieRules { across: 2000, up: 4000, reach: 0 }
  expect find_obstacle(job) == :spacing_across_too_tight(2500)
}

test "a wall can be too small to tie to" {
  expect find_obstacle(blank_wall(150, 4000, [2500], [2000])) == :no_standard_meets_wall
  expect find_obstacle(blank_wall(5000, 1800, [2500], [2000])) == :no_lift_meets_wall
}

test "only the openings that are to blame are named" {
  lower = opening("lower glass", 3000, 0, 5000, 3000)
  upper = opening("upper glass", 3000, 3000, 5000, 2000)
  var job = blank_wall(12000, 9000, [2500, 2000], [2000, 1500])
  job.openings = [
    opening("door", 500, 0, 900, 2100),
    lower,
    opening("vent", 0, 7000, 300, 300),
    upper,
  ]
  expect find_obstacle(job) == :blocked_by([lower, upper])
}

fn is_possible(job: Job, change: fn(edit Job)) -> Bool {
  var changed = copy job
  change(edit changed)
  model.best_rank(changed) is not none
}

// Whether the model finds a layout for a blank wall with these spacings.
fn is_blank_possible(job: Job, across: Length, up: Length) -> Bool {
  is_possible(job, changed => {
    changed.openings = []
    changed.ties = TieRules { ..job.ties, across, up }
  })
}

table place_in_order(obstacle: Obstacle) -> Int {
  :bays_do_not_fit(_)                             => 0
  :lifts_do_not_fit(_)                            => 1
  :spacing_across_too_tight(_) or :no_standard_meets_wall => 2
  :spacing_up_too_tight(_) or :no_lift_meets_wall => 3
  :blocked_by(_)                                  => 4
  :cannot_keep_clear(_)                           => 5
}

test "the model confirms each obstacle" {
  set_time_limit(120s)
  wide = 99
  var blocked = 0
  for seed in 0..1500 {
    job = drawn.tiny_job(u64(seed))
    if has_layout(job) { continue }

    // These lifts always fit and can be tied, so only the bays can be at fault.
    var flat = Job { ..job, lifts: [StockLift { height: 3 }] }
    flat.wall.height = 6

    // The earliest cause is the one that's reported.
    obstacle = find_obstacle(job)
    is_cause = [
      model.runs(job, job.overhang.side).is_empty(),
      model.stacks(job, job.overhang.top).is_empty(),
      not is_blank_possible(flat, job.ties.across, wide),
      not is_blank_possible(job, job.ties.across, job.ties.up),
      true,
    ]
    expect (seed, is_cause.find(true)) == (seed, some(place_in_order(obstacle)))

    match obstacle {
      :bays_do_not_fit(side) => {
        expect side > job.overhang.side
        expect model.runs(job, side - 1).is_empty() and not model.runs(job, side).is_empty()
      }
      :lifts_do_not_fit(top) => {
        expect top > job.overhang.top
        expect model.stacks(job, top - 1).is_empty() and not model.stacks(job, top).is_empty()
      }
      :spacing_across_too_tight(across) => {
        expect across > job.ties.across
        expect is_blank_possible(flat, across, wide)
          and not is_blank_possible(flat, across - 1, wide)
      }
      :spacing_up_too_tight(up) => {
        expect up > job.ties.up
        expect is_blank_possible(job, job.ties.across, up)
        expect not is_blank_possible(job, wide, up - 1)
      }
      :no_standard_meets_wall => expect not is_blank_possible(flat, wide, wide)
      :no_lift_meets_wall => {
        expect is_blank_possible(flat, wide, wide) and not is_blank_possible(job, wide, wide)
      }
      :cannot_keep_clear(_) => panic("the job has no stretches")
      :blocked_by(openings) => {
        blocked += 1
        expect openings.size > 0 and openings.all(blamed => job.openings.has(blamed))
        expect not is_possible(job, changed => changed.openings = openings)
        for spared in openings {
          expect is_possible(job, changed => changed.openings = openings.filter(it => it != spared))
        }
      }
    }
  }

  expect blocked > 100
}

fn expect_blamed(job: Job, stretches: List<Stretch>, openings: List<Opening> = []) {
  expect plan(job) fails Obstacle(_)
  expect find_obstacle(job) == :cannot_keep_clear(Clash { stretches, openings })
}

test "a stretch is blamed if a pair in it has no beam, or no standing pair on one side" {
  job = each(
    street_front(7500, [stretch("door", 2499, 3500)]),
    drive_front(beams: [4999]),
    street_front(10000, [stretch("yard", 2000, 5500)], [8000]),
    street_front(10000, [stretch("corner", -100, 100)], [8000]),
  )
  expect_blamed(job, job.keep_clear)
}

test "headroom is blamed with the window that it puts a deck at, or alone if no lift gives it" {
  var job = street_front(7500, [stretch("hatch", 500, 1500, headroom: 1500)])
  job.wall.height = 3500
  job.lifts = [StockLift { height: 1500 }, StockLift { height: 2000 }]
  job.overhang.top = 0
  job.openings = [opening("window", 0, 1900, 7500, 600)]
  expect plan(job).layout.levels == [0, 1500, 3500]

  job.keep_clear[0].headroom = 1501
  expect_blamed(job, job.keep_clear, job.openings)

  job.keep_clear[0].headroom = 2001
  expect_blamed(job, job.keep_clear)
}

test "a drive is blamed with the opening that leaves its beam on a pair that can't be tied" {
  var job = drive_front(across: 5000)
  stairs = opening("stairs", each(2000, 7000), 0, 1000, 5900)
  job.openings = [opening("vent", 500, 500, 300, 300), stairs]
  expect_blamed(job, job.keep_clear, [stairs])
}

test "only the stretches that are to blame are named" {
  var job = street_front(4500, [stretch("gate", 3200, 4000)])
  job.bays.push(StockBay { length: 2000, parts: Map() })
  job.ties.across = 3000
  job.openings = [opening("glazing", 2150, 0, 750, 5900)]
  expect plan(job).layout.standards == [0, 2000, 4500]

  drain = stretch("drain", 1900, 2100)
  job.keep_clear.push(drain)
  expect_blamed(job, [drain], job.openings)
}

test "the model confirms the stretches that are blamed, and that they're blamed last" {
  set_time_limit(120s)
  var as_without = 0, with_openings = 0, several = 0
  for seed in 0..4000 {
    job = drawn.entrance_job(u64(seed))
    if has_layout(job) { continue }

    open_ground = Job { ..job, keep_clear: [] }
    if not has_layout(open_ground) {
      expect (seed, find_obstacle(job)) == (seed, find_obstacle(open_ground))
      as_without += 1
      continue
    }

    :cannot_keep_clear(Clash { stretches, openings }) = find_obstacle(job) else panic("seed {seed}")
    expect stretches.size > 0 and stretches.all(blamed => job.keep_clear.has(blamed))
    expect openings.all(blamed => job.openings.has(blamed))
    expect is_possible(job, changed => changed.openings = []) == (openings.size > 0)

    alone = Job { ..job, keep_clear: stretches, openings }
    expect (seed, model.best_rank(alone)) == (seed, none)
    for i in 0..stretches.size {
      expect is_possible(alone, changed => changed.keep_clear.remove_range(i, i + 1))
    }

    for i in 0..openings.size {
      expect is_possible(alone, changed => changed.openings.remove_range(i, i + 1))
    }

    if openings.size > 0 { with_openings += 1 }
    if stretches.size > 1 { several += 1 }
  }

  expect as_without > 500 and with_openings > 20 and several > 20
}

// A job with many openings, so that they're narrowed down before any is dropped by itself. Each is
// listed twice, and in no order.
fn cluttered_job(seed: u64) -> Job {
  var job = if seed % 2 == 0 { drawn.entrance_job(seed) } else { drawn.tiny_job(seed) }
  var rng = random.new(seed)
  for _ in 0..4 + rng.below(20) {
    (left, bottom) = (rng.below(job.wall.length), rng.below(job.wall.height))
    job.openings.push(opening("{job.openings.size}", left, bottom, 1, 1))
  }

  job.openings = job.openings + job.openings
  rng.shuffle(edit job.openings)
  job
}

test "among many openings, those that are blamed are enough, are all needed, and keep their order" {
  set_time_limit(120s)
  var several = 0, with_stretches = 0
  for seed in 0..1500 {
    job = cluttered_job(u64(seed))
    if has_layout(job) { continue }

    alone = match find_obstacle(job) {
      :blocked_by(openings) => Job { ..job, keep_clear: [], openings }
      :cannot_keep_clear(clash) => Job {
        ..job,
        keep_clear: clash.stretches,
        openings: clash.openings,
      }
      else => continue
    }

    expect (seed, model.best_rank(alone)) == (seed, none)
    for i in 0..alone.openings.size {
      expect (seed, is_possible(alone, changed => changed.openings.remove_range(i, i + 1)))
        == (seed, true)
    }

    expect alone.openings.filter_map(blamed => job.openings.find(blamed)).is_sorted()
    if alone.openings.size > 2 { several += 1 }
    if alone.openings.size > 0 and alone.keep_clear.size > 0 { with_stretches += 1 }
  }

  expect several > 100 and with_stretches > 10
}
