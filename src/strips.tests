import ./job { Opening }
import ./samples { blank_wall, opening }

fn strips_with(openings: [Opening]) -> List<Strip> {
  cut_into_strips(Job { ..blank_wall(5000, 9000, [2500], [2000]), openings })
}

test "the wall is cut at each opening's clearance" {
  strips = strips_with([opening("door", 0, 0, 900, 2100), opening("window", 2000, 900, 1000, 1200)])
  expect strips.map(strip => (strip.span.first, strip.span.last))
    == [(100, 999), (1000, 1900), (1901, 3099), (3100, 4900)]
  expect strips.map(strip => strip.takes_tie_at(2000)) == [false, true, false, true]
}

test "a strip takes ties up to the clearance of an opening, and of the wall's top" {
  strip = strips_with([opening("band", 0, 3000, 5000, 1000)])[0]
  expect strip.takes_tie_at(each(1, 2900, 4100, 8900))
  expect not strip.takes_tie_at(each(0, 2901, 4099, 8901))
}

test "a wall that's narrower than its clearances has no strips" {
  expect cut_into_strips(blank_wall(199, 4000, [2500], [2000])).is_empty()
  expect cut_into_strips(blank_wall(200, 4000, [2500], [2000])).size == 1
}

test "a strip's top tie is at its highest level in solid wall, if a line can be spaced up to it" {
  job = blank_wall(5000, 9000, [2500], [2000])
  levels: List<Position> = [0, 2000, 4000, 6000, 8000, 10000]
  expect strips_with([])[0].top_tie(job, levels) == 8000
  expect strips_with([opening("band", 0, 7500, 5000, 1000)])[0].top_tie(job, levels) == 6000
  expect strips_with([opening("band", 0, 3500, 5000, 3000)])[0].top_tie(job, levels) == no_line
  expect strips_with([opening("band", 0, 0, 5000, 9000)])[0].top_tie(job, [0, 2000]) == no_line
}

test "ties skip the levels that they can, and step around an opening" {
  levels: List<Position> = [0, 2000, 4000, 6000, 8000, 10000]
  expect strips_with([])[0].tie_heights(levels, 4000) == [4000, 8000]
  expect strips_with([])[0].tie_heights(levels, 3999) == [2000, 4000, 6000, 8000]
  expect strips_with([opening("band", 0, 3500, 5000, 1000)])[0].tie_heights(levels, 4000)
    == [2000, 6000, 8000]
}
