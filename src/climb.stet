// For proofs that follow a valid line of ties up the wall, one lift at a time.
import ./job { Job }
import ./layout { Position, TieLine }
import ./rules { is_stock_stack, rises, takes_tie, ties_stack }

// The highest of the ties that's no higher than `height`, or else the ground.
pub spec fn latest_tie(ties: [Position], height: Int) -> Int {
  opaque

  claim result == 0 or (0 < result <= height and ties.has(result))
  claim every tie in ties { tie > height or tie <= result }

  last = ties.last() else return 0
  earlier = latest_tie(ties[..ties.size - 1], height)
  if earlier < last <= height { last } else { earlier }
}

// Each level is within the spacing of the tie below it, and is either tied or passed over.
pub proof fn climb_to(job: Job, levels: [Position], line: TieLine, k: Int) {
  require is_stock_stack(job, levels), ties_stack(job, levels, line), 0 < k < levels.size

  spec below = latest_tie(line.heights, levels[k - 1])
  spec here = latest_tie(line.heights, levels[k])

  claim levels[k] - below <= job.ties.up
  claim here == below or (here == levels[k] and takes_tie(job, line.x, here))

  rises(levels)
  prove every y in line.heights { y <= levels[k - 1] or levels[k] <= y }
}
