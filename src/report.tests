import ./drawn
import ./job { StockBeam }
import ./obstacles { Clash }
import ./samples { blank_wall, drive_front, long_beam_front, opening, street_front, stretch }

fn described(obstacle: Obstacle) -> List<Text> {
  var job = blank_wall(9000, 7000, [2500], [2000])
  job.ties.up = 3000
  describe_obstacle(job, obstacle).lines().map(line => "{line}")
}

test "each obstacle gives the limit that wasn't met, and what would be needed" {
  expect described(:bays_do_not_fit(1600)) == [
    "No layout works. No run of stock bays covers 9000 mm with at most 1500 mm over at each end.",
    "The closest fit needs 1600 mm.",
  ]
  expect described(:lifts_do_not_fit(2100)) == [
    "No layout works. No stack of stock lifts reaches 7000 mm with at most 2000 mm over.",
    "The closest fit needs 2100 mm.",
  ]
  expect described(:spacing_across_too_tight(4100)) == [
    "No layout works. No run of stock bays with at most 1500 mm over at each end",
    "can be tied every 4000 mm across.",
    "Even with no openings, the spacing would have to be 4100 mm.",
    "A tie has to be within 300 mm of its standard, and at least 100 mm from the wall's ends.",
  ]
  expect described(:spacing_up_too_tight(3100)) == [
    "No layout works. No stack of stock lifts with at most 2000 mm over "
      + "can be tied every 3000 mm up.",
    "Even with no openings, the spacing would have to be 3100 mm.",
    "A tie has to be at the top of a lift, and at least 100 mm below the top of the wall.",
  ]
  expect described(:no_standard_meets_wall) == [
    "No layout works. No run of stock bays with at most 1500 mm over at each end "
      + "can be tied to the wall.",
    "A tie has to be within 300 mm of its standard, and at least 100 mm from the wall's ends.",
  ]
  expect described(:no_lift_meets_wall) == [
    "No layout works. No stack of stock lifts with at most 2000 mm over can be tied to the wall.",
    "A tie has to be at the top of a lift, and at least 100 mm below the top of the wall.",
  ]
}

test "an opening's name can't break the lines of the report" {
  openings = [opening("a\nb", 1, 2, 30, 40), opening("c", 5, 6, 70, 80)]
  expect described(:blocked_by(openings))[2..] == [
    "  a\u{FFFD}b: 1 to 31 across, 2 to 42 up",
    "  c: 5 to 75 across, 6 to 86 up",
    "A tie has to be within 300 mm of its standard.",
    "The scaffold may be at most 1500 mm over at each end, and at most 2000 mm over on top.",
  ]
}

test "stretches are given with where they are, and with the limits on beams, ties and overhang" {
  stretches = [stretch("lane", -300, 200), stretch("a\nb", 500, 1500, headroom: 1501)]
  openings = [opening("window", 5, 6, 70, 80)]
  expect described(:cannot_keep_clear(Clash { stretches, openings })) == [
    "No layout works. However the bays and lifts are arranged, "
      + "these stretches can't all be kept clear:",
    "  lane: -300 to 200 across",
    "  a\u{FFFD}b: 500 to 1500 across, with 1501 mm of headroom",
    "while ties stay 100 mm clear of this opening:",
    "  window: 5 to 75 across, 6 to 86 up",
    "The first lift has to give the headroom, and the tallest lift is 2000 mm.",
    "There's no beam in stock, so every pair of standards has to stand.",
    "Ties may be at most 4000 mm apart across and 3000 mm up.",
    "A tie has to be within 300 mm of its standard, and at least 100 mm from the wall's ends.",
    "A tie has to be at the top of a lift, and at least 100 mm below the top of the wall.",
    "The scaffold may be at most 1500 mm over at each end, and at most 2000 mm over on top.",
  ]
}

test "a drive that's too wide is given with the longest beam" {
  job = drive_front(beams: [3000, 4999, 4000])
  obstacle = obstacle_of(job) else panic("no beam spans two bays")
  expect describe_obstacle(job, obstacle).lines()[..3] == [
    "No layout works. However the bays and lifts are arranged, this stretch can't be kept clear:",
    "  drive: 3000 to 7000 across",
    "The longest beam is 4999 mm, and a beam carries one pair between two that stand.",
  ]
}

test "a beam that's too long is given with how long one may be" {
  (side, limit) = each((0, 5000), (1499, 7998))
  job = long_beam_front(side)
  obstacle = obstacle_of(job) else panic("the beam doesn't fit")
  expect describe_obstacle(job, obstacle).lines()[1..4] == [
    "  drive: 500 to 4500 across",
    "The longest beam is 8000 mm, and a beam carries one pair between two that stand.",
    "A beam may be at most {limit} mm long, to lie within the wall and its overhang.",
  ]
}

test "an opening that's in the way of a beam's ties is given with the rule that needs them" {
  var job = drive_front(across: 5000)
  job.openings = [opening("stairs", 2000, 0, 1000, 5900)]
  obstacle = obstacle_of(job) else panic("the pair at 2500 can't be tied")
  expect describe_obstacle(job, obstacle).lines()[1..6] == [
    "  drive: 3000 to 7000 across",
    "while ties stay 100 mm clear of this opening:",
    "  stairs: 2000 to 3000 across, 0 to 5900 up",
    "The longest beam is 5000 mm, and a beam carries one pair between two that stand.",
    "Both pairs that a beam rests on have to be tied.",
  ]
}

test "each beam has a row, from left to right, that names just the stretches its pair is in" {
  stretches = [
    stretch("way\nout", 5500, 9500),
    stretch("way in", 500, 4500),
    stretch("hatch", 1000, 2500),
    stretch("drain", 2400, 2600),
  ]
  job = street_front(10000, stretches, [6000])
  expect describe_plan(job, scaffold.plan(job)).lines()[7..12] == [
    "",
    "Beam  From  Hung pair     To  Over",
    "6000     0       2500   5000  way in, drain",
    "6000  5000       7500  10000  way\u{FFFD}out",
    "",
  ]
}

fn obstacle_of(job: Job) -> Obstacle? {
  _ = scaffold.plan(job) catch Obstacle(obstacle) { return obstacle }
  none
}

test "the overhang is named when it's what rules out the lifts that could be tied" {
  (height, up) = each((2000, 4000), (4000, 1500))
  var job = blank_wall(5000, height, [2500], [2000, 1500])
  job.ties.up = up
  expect obstacle_of(job) is none

  job.overhang.top = 499
  obstacle = obstacle_of(job) else panic("only lifts of 2000 fit")
  expect describe_obstacle(job, obstacle).contains("at most 499 mm over")
}

type Limit = side | top | across | up | reach | clearance | beam

// A tiny job, with one limit too loose to be in the way.
fn eased(take job: Job, limit: Limit) -> Job {
  match limit {
    :side => job.overhang.side += 20
    :top => job.overhang.top += 20
    :across => job.ties.across += 99
    :up => job.ties.up += 99
    :reach => job.ties.reach += 20
    :clearance => job.ties.clearance = 1
    :beam => job.beams = [StockBeam { length: job.longest_beam_allowed(), parts: Map() }]
  }

  job
}

test "an explanation stays true, however far the limits that it doesn't give are eased" {
  set_time_limit(120s)
  var explained = 0, untrue = List<(Int, Text)>()
  for seed in 0..3000 {
    var job = if seed < 1500 { drawn.tiny_job(u64(seed)) } else { drawn.entrance_job(u64(seed)) }
    obstacle = obstacle_of(job) else continue
    words = describe_obstacle(job, obstacle)
    for limit in Limit.all {
      if describe_obstacle(eased(job, limit), obstacle) == words { job = eased(job, limit) }
    }

    if obstacle_of(job) is none { untrue.push((seed, words)) }
    explained += 1
  }

  expect untrue == []
  expect explained > 500
}
