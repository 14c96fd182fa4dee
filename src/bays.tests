import ./samples { blank_wall, spans_of }

fn standards_of(job: Job, anchorable: [(Position, Position)]) -> List<Position>? {
  best_run(job, spans_of(anchorable)).map(run => run.standards)
}

test "the fewest bays win, even where more would fit exactly" {
  job = blank_wall(4800, 4000, [1600, 2500], [2000])
  expect standards_of(job, [(100, 4700)]) == [-100, 2400, 4900]
}

test "among as many bays, the least overhang wins" {
  job = blank_wall(3900, 4000, [2500, 2000], [2000])
  expect standards_of(job, [(100, 3800)]) == [-50, 1950, 3950]
}

test "the run slides along to bring a standard to a pier" {
  var job = blank_wall(4400, 4000, [2500], [2000])
  job.ties.reach = 0
  expect standards_of(job, [(2437, 2437)]) == [-63, 2437, 4937]
}

test "the bays change order to bring a standard to a pier" {
  var job = blank_wall(4000, 4000, [2500, 1500], [2000])
  job.overhang.side = 0
  expect standards_of(job, [(1000, 1200)]) == [0, 1500, 4000]
  expect standards_of(job, [(2800, 3000)]) == [0, 2500, 4000]
  expect standards_of(job, [(1801, 2199)]) is none
}

test "no run spans a gap that's wider than the spacing" {
  job = blank_wall(9000, 4000, [2000, 1000], [2000])
  expect standards_of(job, [(100, 2500), (6500, 8900)]) is not none
  expect standards_of(job, [(100, 2500), (6501, 8900)]) is none
}

test "even a run that's shorter than the spacing needs a tie" {
  expect standards_of(blank_wall(2000, 4000, [2000], [2000]), []) is none
}
