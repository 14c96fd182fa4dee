// Where feet can't go, for the search, which asks about every millimeter along the wall.
import ./job { Job }
import ./rules { is_kept_clear }

// There's a mark for each millimeter that a standard could be at, starting from the furthest left.
pub spec fn marks_stretches(job: Job, marks: [Bool]) -> Bool {
  marks.size == job.wall.length + 2 * job.overhang.side + 1
    and every row, mark in marks { mark == is_kept_clear(job, row - job.overhang.side) }
}

pub fn mark_stretches(job: Job) -> List<Bool> {
  claim marks_stretches(job, result)

  // Going from left to right, no millimeter is marked twice, however many stretches overlap.
  side = job.overhang.side
  var marks = List.filled(job.wall.length + 2 * side + 1, false), done = 0
  stretches = job.keep_clear.sorted_by(stretch => stretch.left)
  for at, stretch in stretches {
    invariant every row, mark in marks {
      mark == any k in 0..at { stretches[k].has(row - side) }
    }

    invariant done == 0 or any k in 0..at { done <= stretches[k].right() + side }

    end = min(stretch.right() + side, marks.size)
    for row in max(stretch.left + 1 + side, done)..end { marks[row] = true }
    done = max(done, end)
  }

  marks
}
