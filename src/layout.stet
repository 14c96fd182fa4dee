// A scaffold's layout, and the check that it's valid for a job. The check shares no code with the
// search, so that it can judge its answers.
import json { Json }
import ./beams { UnsupportedPair, beams_for }
import ./job { Job, Opening, max_millimeters }
import ./rules {
  gives_headroom, is_stock_run, is_stock_stack, is_supported, keeps_rules, takes_tie,
  ties_every_bearer, ties_run, ties_stack,
}

// Millimeters from the wall's left end or from the ground. An overhang can lie outside the wall.
pub type Position = Int where -max_millimeters <= it <= 2 * max_millimeters

// A plumb line of ties that hold one pair of standards.
pub data TieLine {
  standard: Size,  // an index into the layout's standards
  x: Position,
  heights: List<Position>,
}

pub data Layout {
  standards: List<Position>,  // where each pair stands, from left to right
  levels: List<Position>,     // the ground, and then the top of each lift
  tie_lines: List<TieLine>,   // from left to right
} where standards.size >= 2 and levels.size >= 2

pub Layout is Json

pub fn Layout.left(self) -> Position { @standards[0] }
pub fn Layout.right(self) -> Position { @standards[@standards.size - 1] }
pub fn Layout.top(self) -> Position { @levels[@levels.size - 1] }
pub fn Layout.tie_count(self) -> Int { @tie_lines.sum(line => line.heights.size) }

pub fn Layout.is_valid_for(self, job: Job) -> Bool {
  claim result == keeps_rules(self, job)

  prove (@uses_stock_sizes(job) and @fits_wall(job))
    == (is_stock_run(job, @standards) and is_stock_stack(job, @levels))
  prove if @ties_hold_the_frame(job) and @ties_meet_spacing(job) {
    ties_run(job, @standards, @tie_lines)
  }

  prove if @ties_hold_the_frame(job) and @ties_meet_spacing(job) and @ties_are_in_solid_wall(job) {
    every line in @tie_lines { ties_stack(job, @levels, line) }
  }

  prove if keeps_rules(self, job) { @ties_hold_the_frame(job) }
  prove if keeps_rules(self, job) { @ties_are_in_solid_wall(job) }
  prove if keeps_rules(self, job) { @ties_meet_spacing(job) }
  @uses_stock_sizes(job)
    and @fits_wall(job)
    and @keeps_stretches_clear(job)
    and @ties_hold_the_frame(job)
    and @ties_are_in_solid_wall(job)
    and @ties_meet_spacing(job)
    and @ties_hold_the_beams(job)
}

pub fn Layout.uses_stock_sizes(self, job: Job) -> Bool {
  has_stock_bays = every i in 1..@standards.size {
    job.bays.any(bay => bay.length == @standards[i] - @standards[i - 1])
  }

  has_stock_lifts = every i in 1..@levels.size {
    job.lifts.any(lift => lift.height == @levels[i] - @levels[i - 1])
  }

  has_stock_bays and has_stock_lifts
}

fn Layout.fits_wall(self, job: Job) -> Bool {
  -job.overhang.side <= @left() <= 0
    and 0 <= @right() - job.wall.length <= job.overhang.side
    and @levels[0] == 0
    and 0 <= @top() - job.wall.height <= job.overhang.top
}

fn Layout.keeps_stretches_clear(self, job: Job) -> Bool {
  claim result == (is_supported(job, @standards) and gives_headroom(job, @levels[1]))

  _ = beams_for(job, @standards) catch UnsupportedPair(_) { return false }
  job.keep_clear.all(stretch => @levels[1] >= stretch.headroom)
}

// Each line has a pair of standards to itself, and each of its ties is at the top of a lift.
fn Layout.ties_hold_the_frame(self, job: Job) -> Bool {
  are_in_order = every i in 1..@tie_lines.size {
    @tie_lines[i - 1].standard < @tie_lines[i].standard
  }

  are_in_order and @tie_lines.all(line => {
    line.standard < @standards.size
      and (line.x - @standards[line.standard]).abs() <= job.ties.reach
      and line.heights.all(y => y > 0 and @levels.has(y))
  })
}

fn Layout.ties_hold_the_beams(self, job: Job) -> Bool {
  claim result == (is_supported(job, @standards) and ties_every_bearer(job, @standards, @tie_lines))

  beams = beams_for(job, @standards) catch UnsupportedPair(_) { return false }
  tied: Set<Int> = Set.of(@tie_lines.map(line => Int(line.standard)))
  beams.all(beam => tied.has(beam.standard - 1) and tied.has(beam.standard + 1))
}

fn Layout.ties_are_in_solid_wall(self, job: Job) -> Bool {
  claim if @tie_lines.all(line => line.heights.size > 0 and line.heights.all(y => y > 0)) {
    result == every line in @tie_lines {
      every y in line.heights { takes_tie(job, line.x, y) }
    }
  }

  clearance = job.ties.clearance
  @tie_lines.all(line => {
    clearance <= line.x <= job.wall.length - clearance and line.heights.all(y => {
      y <= job.wall.height - clearance
        and job.openings.all(opening => is_clear_of(opening, line.x, y, clearance))
    })
  })
}

fn is_clear_of(opening: Opening, x: Position, y: Position, clearance: Position) -> Bool {
  x <= opening.left - clearance
    or x >= opening.left + opening.width + clearance
    or y <= opening.bottom - clearance
    or y >= opening.bottom + opening.height + clearance
}

fn Layout.ties_meet_spacing(self, job: Job) -> Bool {
  is_spaced(@tie_lines.map(line => line.x), @left(), @right(), job.ties.across)
    and @tie_lines.all(line => is_spaced(line.heights, 0, @top(), job.ties.up))
}

// There's at least one tie, they're in order, and no gap from `start` to `end` is over `spacing`.
fn is_spaced(ties: [Position], start: Position, end: Position, spacing: Position) -> Bool {
  ties.size > 0
    and ties[0] - start <= spacing
    and end - ties[ties.size - 1] <= spacing
    and every i in 1..ties.size { 0 < ties[i] - ties[i - 1] <= spacing }
}
