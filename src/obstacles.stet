// Why a job has no layout. The simplest cause is reported: first the stock sizes, then the spacing
// on a blank wall, and only then the openings.
import json { Json }
import ./bays { best_run }
import ./job { Job, Length, Opening, TieRules, max_millimeters }
import ./rules { has_no_layout }
import ./search { best_layout }
import ./strips { cut_into_strips }

pub type Obstacle =
  // No stock sizes end within the overhang. Each holds the least overhang that some would.
  | bays_do_not_fit(side_needed: Int)
  | lifts_do_not_fit(top_needed: Int)
  // Even a blank wall can't be tied. Each holds the least spacing at which it could be.
  | spacing_across_too_tight(across_needed: Int)
  | spacing_up_too_tight(up_needed: Int)
  // Even a blank wall can't be tied, at any spacing.
  | no_standard_meets_wall
  | no_lift_meets_wall
  // These alone leave no layout, and each of them is needed for that. There may be other such sets.
  | blocked_by(openings: List<Opening>)

pub Obstacle is Json

// These are some of the job's openings, and there would be no layout even without the others.
pub spec fn are_to_blame(job: Job, openings: List<Opening>) -> Bool {
  (every opening in openings { job.openings.has(opening) })
    and has_no_layout(Job { ..job, openings })
}

pub fn find_obstacle(job: Job) -> Obstacle {
  proved require has_no_layout(job)
  claim if result is :blocked_by(openings) { are_to_blame(job, openings) }

  side = least_excess(job.bays.map(bay => bay.length), job.wall.length).ceil_div(2)
  if side > job.overhang.side { return :bays_do_not_fit(side) }

  top = least_excess(job.lifts.map(lift => lift.height), job.wall.height)
  if top > job.overhang.top { return :lifts_do_not_fit(top) }

  blank = Job { ..job, openings: [] }
  whole_wall = cut_into_strips(blank).map(strip => strip.span)
  across = least_spacing(job.ties.across, spacing => {
    best_run(Job { ..blank, ties: TieRules { ..job.ties, across: spacing } }, whole_wall)
      is not none
  }) else return :no_standard_meets_wall

  if across > job.ties.across { return :spacing_across_too_tight(across) }

  up = least_spacing(job.ties.up, spacing => {
    has_layout(Job { ..blank, ties: TieRules { ..job.ties, up: spacing } })
  }) else return :no_lift_meets_wall

  if up > job.ties.up { return :spacing_up_too_tight(up) }

  :blocked_by(blocking_openings(job))
}

fn has_layout(job: Job) -> Bool { best_layout(job) is not none }

// The least by which a sum of the sizes can pass the goal, or 0 if one meets it exactly.
fn least_excess(sizes: [Length], goal: Length) -> Int {
  var is_sum = List.filled(goal, false), least = Int.max_value()
  is_sum[0] = true
  for sum in 0..goal {
    if not is_sum[sum] { continue }
    for size in sizes {
      if sum + size < goal {
        is_sum[sum + size] = true
      } else {
        least = min(least, sum + size - goal)
      }
    }
  }

  least
}

// The least spacing from `allowed` upward that works. Any wider one has to work too.
fn least_spacing(allowed: Length, works: fn(Length) -> Bool) -> Length? {
  if works(allowed) { return allowed }
  if not works(max_millimeters) { return none }

  var too_tight = allowed, wide_enough: Length = max_millimeters
  while wide_enough - too_tight > 1 {
    middle = (too_tight + wide_enough) / 2
    if works(middle) { wide_enough = middle } else { too_tight = middle }
  }

  wide_enough
}

// Drops each opening that isn't needed to block every layout. It tries large batches first, since a
// front may have hundreds of openings, of which only a few are to blame.
fn blocking_openings(job: Job) -> List<Opening> {
  proved require has_no_layout(job)
  claim are_to_blame(job, result)

  var trial = copy job, suspects = copy job.openings, batch = job.openings.size
  loop {
    batch = batch.ceil_div(2)
    var at = 0
    while at < suspects.size {
      trial.openings = suspects[..at] + suspects[min(at + batch, suspects.size)..]
      if has_layout(trial) { at += batch } else { suspects = trial.openings }
    }

    if batch <= 1 { return suspects }
  }
}
