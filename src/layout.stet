// A scaffold's layout, and the rules that make one valid for a job. The rules share no code with
// the search, so that they can judge its answers.
import json { Json }
import ./job { Job, Opening, max_millimeters }

// Millimeters from the wall's left end or from the ground. An overhang can lie outside the wall.
pub type Position = Int where -max_millimeters <= it <= 2 * max_millimeters

// A plumb line of ties that hold one pair of standards.
pub data TieLine {
  standard: Size,  // an index into the layout's standards
  x: Position,
  heights: List<Position>,
}

pub data Layout {
  standards: List<Position>,  // where each pair stands, from left to right
  levels: List<Position>,     // the ground, and then the top of each lift
  tie_lines: List<TieLine>,   // from left to right
} where standards.size >= 2 and levels.size >= 2

pub Layout is Json

pub fn Layout.left(self) -> Position { @standards[0] }
pub fn Layout.right(self) -> Position { @standards[@standards.size - 1] }
pub fn Layout.top(self) -> Position { @levels[@levels.size - 1] }
pub fn Layout.tie_count(self) -> Int { @tie_lines.sum(line => line.heights.size) }

pub fn Layout.is_valid_for(self, job: Job) -> Bool {
  @uses_stock_sizes(job)
    and @fits_wall(job)
    and @ties_hold_the_frame(job)
    and @ties_are_in_solid_wall(job)
    and @ties_meet_spacing(job)
}

fn Layout.uses_stock_sizes(self, job: Job) -> Bool {
  has_stock_bays = every i in 1..@standards.size {
    job.bays.any(bay => bay.length == @standards[i] - @standards[i - 1])
  }

  has_stock_lifts = every i in 1..@levels.size {
    job.lifts.any(lift => lift.height == @levels[i] - @levels[i - 1])
  }

  has_stock_bays and has_stock_lifts
}

fn Layout.fits_wall(self, job: Job) -> Bool {
  -job.overhang.side <= @left() <= 0
    and 0 <= @right() - job.wall.length <= job.overhang.side
    and @levels[0] == 0
    and 0 <= @top() - job.wall.height <= job.overhang.top
}

// Each line has a pair of standards to itself, and each of its ties is at the top of a lift.
fn Layout.ties_hold_the_frame(self, job: Job) -> Bool {
  are_in_order = every i in 1..@tie_lines.size {
    @tie_lines[i - 1].standard < @tie_lines[i].standard
  }

  are_in_order and @tie_lines.all(line => {
    line.standard < @standards.size
      and (line.x - @standards[line.standard]).abs() <= job.ties.reach
      and line.heights.all(y => y > 0 and @levels.has(y))
  })
}

fn Layout.ties_are_in_solid_wall(self, job: Job) -> Bool {
  clearance = job.ties.clearance
  @tie_lines.all(line => {
    clearance <= line.x <= job.wall.length - clearance and line.heights.all(y => {
      y <= job.wall.height - clearance
        and job.openings.all(opening => is_clear_of(opening, line.x, y, clearance))
    })
  })
}

fn is_clear_of(opening: Opening, x: Position, y: Position, clearance: Position) -> Bool {
  x <= opening.left - clearance
    or x >= opening.left + opening.width + clearance
    or y <= opening.bottom - clearance
    or y >= opening.bottom + opening.height + clearance
}

fn Layout.ties_meet_spacing(self, job: Job) -> Bool {
  is_spaced(@tie_lines.map(line => line.x), @left(), @right(), job.ties.across)
    and @tie_lines.all(line => is_spaced(line.heights, 0, @top(), job.ties.up))
}

// There's at least one tie, they're in order, and no gap from `start` to `end` is over `spacing`.
fn is_spaced(ties: [Position], start: Position, end: Position, spacing: Position) -> Bool {
  ties.size > 0
    and ties[0] - start <= spacing
    and end - ties[ties.size - 1] <= spacing
    and every i in 1..ties.size { 0 < ties[i] - ties[i - 1] <= spacing }
}

// The two lemmas below say what a valid layout spares the scaffolder, in other terms than the
// rules.

// Nobody drills into a window or a door, or even into its edge.
pub proof fn no_tie_touches_an_opening(layout: Layout, job: Job, opening: Opening) {
  require layout.is_valid_for(job), job.openings.has(opening)

  claim every line in layout.tie_lines {
    every y in line.heights {
      not (0 <= line.x - opening.left <= opening.width
        and 0 <= y - opening.bottom <= opening.height)
    }
  }
}

// Any patch of scaffold that's one spacing wide and one spacing high has a tie, wherever its lower
// left corner is.
pub proof fn no_patch_is_untied(layout: Layout, job: Job, left: Int, bottom: Int) {
  require layout.is_valid_for(job)
  require layout.left() <= left, left + job.ties.across <= layout.right()
  require 0 <= bottom, bottom + job.ties.up <= layout.top()

  claim any line in layout.tie_lines {
    left <= line.x <= left + job.ties.across
      and any y in line.heights { bottom <= y <= bottom + job.ties.up }
  }

  spec xs = layout.tie_lines.map(line => line.x)
  spec line = layout.tie_lines[next_tie(xs, left, job.ties.across, 0)]
  prove left <= line.x <= left + job.ties.across
  spec y = line.heights[next_tie(line.heights, bottom, job.ties.up, 0)]
  prove bottom <= y <= bottom + job.ties.up
}

// The index of a tie that's within one spacing after `from`, found by walking on from `at`.
spec fn next_tie(ties: [Position], from: Int, spacing: Int, at: Int) -> Int {
  require 0 <= at < ties.size, ties[at] <= from + spacing, from <= ties[ties.size - 1]
  require every i in 1..ties.size { ties[i] - ties[i - 1] <= spacing }

  claim 0 <= result < ties.size and from <= ties[result] <= from + spacing

  if ties[at] >= from { at } else { next_tie(ties, from, spacing, at + 1) }
}
