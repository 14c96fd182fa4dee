// The library's entry point: plans a scaffold for a straight building front.
import json { Json }
import ./beams { Beam, UnsupportedPair, are_beams_of, beams_for }
import ./job {
  Job, OpeningOffWall, Parts, StandardInBay, StandardInLift, amount, has_standard_in_bay,
  has_standard_in_lift,
}
import ./layout { Layout }
import ./needs { counts_standards_once, needed }
import ./obstacles { Obstacle, are_to_blame, find_obstacle }
import ./parts { NotInStock, TooManyParts, lists_no_zero, parts_for }
import ./rules {
  can_lie_within_overhang, has_highest_ties, has_nearest_ties, has_no_layout, has_tied_ends,
  has_two_lines_if_possible, nothing_passes_the_overhang,
}
import ./search { best_layout }

pub data Plan { layout: Layout, parts: Parts, beams: List<Beam> }

pub Plan is Json

// Returns the best layout with its parts, or fails with the Obstacle if there's no layout.
pub fn plan(job: Job) -> Plan {
  claim (fails OpeningOffWall(_)) == not job.has_openings_on_wall()
  claim if fails StandardInBay(_) { has_standard_in_bay(job) }
  claim if fails StandardInLift(_) { has_standard_in_lift(job) }
  claim if fails Obstacle(_) { has_no_layout(job) }
  claim if fails Obstacle(:blocked_by(openings)) { are_to_blame(job, [], openings) }
  claim if fails Obstacle(:cannot_keep_clear(clash)) {
    are_to_blame(job, clash.stretches, clash.openings)
  }

  claim if succeeds {
    result.layout.is_valid_for(job) and has_highest_ties(result.layout, job)
  }

  claim if succeeds {
    has_nearest_ties(result.layout, job) and has_tied_ends(result.layout, job)
  }

  claim if succeeds { has_two_lines_if_possible(result.layout, job) }
  claim if succeeds { are_beams_of(job, result.layout.standards, result.beams) }
  claim if succeeds {
    every beam in result.beams {
      can_lie_within_overhang(job, result.layout.standards, beam.standard, beam.length)
    }
  }

  claim if succeeds {
    every beam in result.beams {
      result.layout.tie_lines.any(line => line.standard == beam.standard - 1)
        and result.layout.tie_lines.any(line => line.standard == beam.standard + 1)
    }
  }

  claim if succeeds {
    every name: Text {
      amount(result.parts, name) == needed(job, result.layout, name)
    }
  }

  claim if succeeds { counts_standards_once(job, result.layout, result.parts) }
  claim if succeeds { lists_no_zero(result.parts) }
  claim if fails TooManyParts(problem) {
    any layout: Layout {
      layout.is_valid_for(job) and needed(job, layout, problem.name) > Int.max_value()
    }
  }

  job.check_openings()
  job.check_listed_parts()
  layout = best_layout(job) else fail find_obstacle(job)

  // People will stand on this, so the search isn't taken at its word.
  if not layout.is_valid_for(job) { panic("the search found a layout that breaks a rule") }
  (parts, beams) = (parts_for(job, layout), beams_for(job, layout.standards)) catch NotInStock(_)
      | UnsupportedPair(_) {
    panic("a valid layout is of stock sizes, and each of its pairs stands or hangs")
  }

  proof nothing_passes_the_overhang(layout, job)
  Plan { layout, parts, beams }
}
