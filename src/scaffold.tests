import ./model
import ./obstacles { Obstacle }

fn one_of(name: Str) -> Parts { Map.of_pairs([("{name}", 1)]) }

test "the parts are those used in putting the scaffold up bay by bay" (seed: u64) {
  var job = model.tiny_job(seed)
  for edit bay in job.bays { bay.parts = one_of("deck {bay.length}") }
  for edit lift in job.lifts { lift.pair_parts = one_of("transom") }
  job.base_parts = one_of("sole board")

  Plan { layout, parts } = plan(job) catch Obstacle(_) {
    expect model.best_rank(job) is none
    return
  }

  // Each bay needs a pair of standards at both ends, unless its neighbor has put one there.
  var used = Map<Text, Int>(), standing = Set<(Int, Int)>()
  for lift in 1..layout.levels.size {
    for bay in 1..layout.standards.size {
      used.increment("deck {layout.standards[bay] - layout.standards[bay - 1]}")
      for end in [bay - 1, bay] {
        if not standing.add((lift, end)) { continue }
        used.get_or_insert("standard {layout.levels[lift] - layout.levels[lift - 1]}", 0) += 2
        used.increment("transom")
        if lift == 1 { used.increment("sole board") }
      }
    }
  }

  for line in layout.tie_lines {
    for _ in line.heights { used.increment("wall tie") }
  }

  expect parts.size == used.size and parts.all((name, count) => used.get(name) == count)
}
