// Short ways to read a plan in a test.
import ./job { Job }
import ./scaffold { plan }

// For each line of a plan, where its standards are and where they're tied. Each has to have just
// one tie, at a height of 4000.
pub fn held(job: Job) -> List<(Int, Int)> {
  layout = plan(job).layout
  expect layout.tie_lines.all(line => line.heights == [4000])
  layout.tie_lines.map(line => (Int(layout.standards[line.standard]), Int(line.x)))
}

// Where each line of a plan is, with its top tie.
pub fn tops(job: Job) -> List<(Int, Int)> {
  plan(job).layout.tie_lines.map(line => (Int(line.x), Int(line.heights[line.heights.size - 1])))
}
