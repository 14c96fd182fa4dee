// Why a job has no layout. The simplest cause is reported: first the stock sizes, then the spacing
// on a blank wall, then the openings, and only then the stretches that are kept clear.
import json { Json }
import ./bays { best_run }
import ./job { Job, Length, Opening, Stretch, TieRules, max_millimeters }
import ./layout { Layout }
import ./rules { has_no_layout }
import ./search { best_layout, has_layout_on, may_have_layout }
import ./strips { cut_into_strips }

pub type Obstacle =
  // No stock sizes end within the overhang. Each holds the least overhang that some would.
  | bays_do_not_fit(side_needed: Int)
  | lifts_do_not_fit(top_needed: Int)
  // Even a blank wall can't be tied. Each holds the least spacing at which it could be.
  | spacing_across_too_tight(across_needed: Int)
  | spacing_up_too_tight(up_needed: Int)
  // Even a blank wall can't be tied, at any spacing.
  | no_standard_meets_wall
  | no_lift_meets_wall
  // These alone leave no layout, and each of them is needed for that. There may be other such sets.
  | blocked_by(openings: List<Opening>)
  // The same, for a job that would have a layout without its stretches.
  | cannot_keep_clear(Clash)

pub data Clash { stretches: List<Stretch>, openings: List<Opening> }

pub Obstacle is Json

// These are among the job's own, and there would be no layout even without the others.
pub spec fn are_to_blame(job: Job, stretches: List<Stretch>, openings: List<Opening>) -> Bool {
  (every stretch in stretches { job.keep_clear.has(stretch) })
    and (every opening in openings { job.openings.has(opening) })
    and has_no_layout(Job { ..job, keep_clear: stretches, openings })
}

pub fn find_obstacle(job: Job) -> Obstacle {
  proved require has_no_layout(job)
  claim if result is :blocked_by(openings) { are_to_blame(job, [], openings) }
  claim if result is :cannot_keep_clear(clash) {
    are_to_blame(job, clash.stretches, clash.openings)
  }

  open_ground = Job { ..job, keep_clear: [] }
  if job.keep_clear.is_empty() or not has_layout(open_ground) {
    return obstacle_on_open_ground(open_ground)
  }

  // Openings are dropped first, so that none is blamed if the stretches are enough.
  var openings = List<Opening>()
  if not job.openings.is_empty() and has_layout(Job { ..job, openings }) {
    openings = blocking_openings(job)
  }

  :cannot_keep_clear(Clash { stretches: blocking_stretches(Job { ..job, openings }), openings })
}

fn obstacle_on_open_ground(job: Job) -> Obstacle {
  proved require job.keep_clear.is_empty(), has_no_layout(job)
  claim if result is :blocked_by(openings) { are_to_blame(job, [], openings) }
  claim result is not :cannot_keep_clear(_)

  side = least_excess(job.bays.map(bay => bay.length), job.wall.length).ceil_div(2)
  if side > job.overhang.side { return :bays_do_not_fit(side) }

  top = least_excess(job.lifts.map(lift => lift.height), job.wall.height)
  if top > job.overhang.top { return :lifts_do_not_fit(top) }

  blank = Job { ..job, openings: [] }
  whole_wall = cut_into_strips(blank).map(strip => strip.span)
  across = least_spacing(job.ties.across, spacing => {
    best_run(Job { ..blank, ties: TieRules { ..job.ties, across: spacing } }, whole_wall)
      is not none
  }) else return :no_standard_meets_wall

  if across > job.ties.across { return :spacing_across_too_tight(across) }

  up = least_spacing(job.ties.up, spacing => {
    has_layout(Job { ..blank, ties: TieRules { ..job.ties, up: spacing } })
  }) else return :no_lift_meets_wall

  if up > job.ties.up { return :spacing_up_too_tight(up) }

  :blocked_by(blocking_openings(job))
}

fn has_layout(job: Job) -> Bool { best_layout(job) is not none }

// The least by which a sum of the sizes can pass the goal, or 0 if one meets it exactly.
fn least_excess(sizes: [Length], goal: Length) -> Int {
  var is_sum = List.filled(goal, false), least = Int.max_value()
  is_sum[0] = true
  for sum in 0..goal {
    if not is_sum[sum] { continue }
    for size in sizes {
      if sum + size < goal {
        is_sum[sum + size] = true
      } else {
        least = min(least, sum + size - goal)
      }
    }
  }

  least
}

// The least spacing from `allowed` upward that works. Any wider one has to work too.
fn least_spacing(allowed: Length, works: fn(Length) -> Bool) -> Length? {
  if works(allowed) { return allowed }
  if not works(max_millimeters) { return none }

  var too_tight = allowed, wide_enough: Length = max_millimeters
  while wide_enough - too_tight > 1 {
    middle = (too_tight + wide_enough) / 2
    if works(middle) { wide_enough = middle } else { too_tight = middle }
  }

  wide_enough
}

// How hard to try in showing that some openings leave no layout. The quick way may miss that.
type Effort = quick | full

// Whether these openings, without the job's others, are shown to leave no layout.
fn is_blocked_by(job: Job, openings: [Opening], effort: Effort) -> Bool {
  claim if result { has_no_layout(Job { ..job, openings }) }

  trial = Job { ..job, openings }
  match effort {
    :quick => not may_have_layout(trial)
    :full => not has_layout(trial)
  }
}

// In the job's order. A search can take minutes if its openings are scattered over a tall wall, as
// a regular front's are once some have been dropped. So they're first narrowed to one patch of
// wall, and as far as possible without a search.
fn blocking_openings(job: Job) -> List<Opening> {
  proved require has_no_layout(job)
  claim are_to_blame(job, job.keep_clear, result)

  var patch = copy job.openings
  for effort in Effort.all {
    // Narrowing it across leaves fewer strips, which makes each later test cheaper.
    patch = narrowed(job, patch, effort, opening => opening.left)
    patch = narrowed(job, patch, effort, opening => opening.bottom)
  }

  // The first are dropped first, so the blame falls on the lowest.
  proof blame_in_any_order(job, patch)
  top_first = patch.sorted_by(opening => (-opening.bottom, -opening.left))
  needed = needed_openings(job, top_first)

  proof blame_in_any_order(job, needed)
  needed.sorted_by(opening => job.openings.find(opening) else panic("it's the job's own"))
}

// Sorting the openings makes no difference to whether they're to blame.
proof fn blame_in_any_order(job: Job, suspects: List<Opening>) {
  require are_to_blame(job, job.keep_clear, suspects)

  claim every sorted: List<Opening> {
    if suspects.all(opening => sorted.has(opening))
        and sorted.all(opening => suspects.has(opening)) {
      are_to_blame(job, job.keep_clear, sorted)
    }
  }
}

// Keeps the openings at the first, the last or the middle half of their places, for as long as one
// of those blocks every layout. The first is preferred, since near the ground the lifts have the
// fewest ways round an opening, and so it takes the fewest to block them.
fn narrowed(
  job: Job,
  take suspects: List<Opening>,
  effort: Effort,
  place: fn(Opening) -> Int,
) -> List<Opening> {
  proved require are_to_blame(job, job.keep_clear, suspects)
  claim are_to_blame(job, job.keep_clear, result)

  loop {
    halves = halves_of(suspects, place)
    suspects = halves.first_where(half => is_blocked_by(job, half, effort)) else return suspects
  }
}

// The openings at the first, the last and the middle half of their places, if there are several.
fn halves_of(openings: [Opening], place: fn(Opening) -> Int) -> List<List<Opening>> {
  claim every half in result {
    every opening in half { openings.has(opening) }
  }

  places = Set.of(openings.map(place)).keys().sorted()
  dropped = places.size / 2
  if dropped == 0 { return [] }

  var halves = List<List<Opening>>()
  for from in Set.of([0, dropped, dropped / 2]) {
    (first, last) = (places[from], places[from + places.size - dropped - 1])
    halves.push(openings.filter(opening => first <= place(opening) <= last))
  }

  halves
}

// Lifts that suited one trial usually suit the next, so they're tried before a new search.
fn needed_openings(job: Job, suspects: List<Opening>) -> List<Opening> {
  proved require are_to_blame(job, job.keep_clear, suspects)
  claim are_to_blame(job, job.keep_clear, result)

  var latest: Layout? = none
  needed_among(suspects, openings => {
    trial = Job { ..job, openings }
    if latest is some(layout) and has_layout_on(trial, layout.levels) { return true }
    latest = best_layout(trial) else return false
    true
  })
}

fn blocking_stretches(job: Job) -> List<Stretch> {
  proved require has_no_layout(job)
  claim are_to_blame(job, result, job.openings)

  needed_among(job.keep_clear, keep_clear => has_layout(Job { ..job, keep_clear }))
}

// Drops each suspect that isn't needed to block every layout. It tries large batches first, since a
// front may have hundreds of openings, of which only a few are to blame.
fn needed_among<T: Copy>(take suspects: List<T>, allow_layout: fn(List<T>) -> Bool) -> List<T> {
  var batch = suspects.size
  loop {
    batch = batch.ceil_div(2)
    var at = 0
    while at < suspects.size {
      others = suspects[..at] + suspects[min(at + batch, suspects.size)..]
      if allow_layout(others) { at += batch } else { suspects = others }
    }

    if batch <= 1 { return suspects }
  }
}
