import ./job { Stretch }
import ./samples { street_front, stretch }

fn beams_over(keep_clear: [Stretch], stock: [Length]) -> List<(Int, Int)> {
  beams = beams_for(street_front(9000, keep_clear, stock), [0, 2500, 5000, 7000, 9000])
  beams.map(beam => (Int(beam.standard), Int(beam.length)))
}

test "a pair stands on the edge of a stretch, and hangs a millimeter inside it" {
  expect beams_over([stretch("a", 0, 2500), stretch("b", 2500, 5000)], [5000]) == []
  expect beams_over([each(stretch("a", 0, 2501), stretch("b", 2499, 5000))], [5000]) == [(1, 5000)]
}

test "each beam is the shortest that spans its two bays, and two may share a standing pair" {
  drives = [stretch("right", 5500, 8500), stretch("left", 500, 4500), stretch("both", 0, 3000)]
  expect beams_over(drives, [6000, 4000, 5000]) == [(1, 5000), (3, 4000)]
  expect beams_over(drives, [6000, 3999, 4999]) == [(1, 6000), (3, 4999)]
}

test "a pair can't hang without a beam that's long enough" {
  drive = [stretch("drive", 500, 4500)]
  expect beams_over(drive, []) fails UnsupportedPair { standard: 1 }
  expect beams_over(drive, [4999]) fails UnsupportedPair { standard: 1 }
}

test "an end pair can't hang, and nor can two neighbors" {
  expect beams_over([stretch("lane", -100, 100)], [9000]) fails UnsupportedPair { standard: 0 }
  expect beams_over([stretch("lane", 8900, 9100)], [9000]) fails UnsupportedPair { standard: 4 }
  expect beams_over([stretch("yard", 2000, 5500)], [9000]) fails UnsupportedPair { standard: 1 }
}
