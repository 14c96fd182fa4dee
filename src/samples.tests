// Short ways to write a job in a test.
import ./job {
  Job, Length, Distance, Offset, Opening, StockBay, StockBeam, StockLift, Stretch, TieRules, Wall,
}
import ./layout { Position }
import ./spans { Span }

// A blank wall with ties every 4 m, and the default reach, clearance and overhang.
pub fn blank_wall(length: Length, height: Length, bays: [Length], lifts: [Length]) -> Job {
  Job {
    wall: Wall { length, height },
    openings: [],
    bays: bays.map(size => StockBay { length: size, parts: Map() }),
    lifts: lifts.map(size => StockLift { height: size }),
    ties: TieRules { across: 4000, up: 4000 },
  }
}

pub fn opening(
  name: Str,
  left: Distance,
  bottom: Distance,
  width: Length,
  height: Length,
) -> Opening {
  Opening { name, left, bottom, width, height }
}

pub fn stretch(name: Str, left: Offset, right: Int, headroom: Distance = 0) -> Stretch {
  Stretch { name, left, width: right - left, headroom }
}

// A blank wall with no side overhang, one size of bay and of lift, and parts for everything.
pub fn street_front(length: Length, keep_clear: [Stretch], beams: [Length] = []) -> Job {
  var job = blank_wall(length, 5900, [2500], [2000])
  job.overhang.side = 0
  job.bays[0].parts["board"] = 4
  job.lifts[0].pair_parts["transom"] = 1
  job.base_parts["base jack"] = 2
  job.keep_clear = keep_clear
  job.beams =
    beams.map(size => StockBeam { length: size, parts: Map.of_pairs([("beam {size}", 2)]) })
  job
}

pub fn spans_of(ends: [(Position, Position)]) -> List<Span> {
  ends.map(((first, last)) => Span { first, last })
}

// A drive from 3000 to 7000, under the pair at 5000.
pub fn drive_front(across: Length = 4000, beams: List<Length> = [5000]) -> Job {
  var job = street_front(10000, [stretch("drive", 3000, 7000)], beams)
  job.ties.across = across
  job
}

// The pair at 2500 has to hang, and the only beam is 3000 longer than its two bays.
pub fn long_beam_front(side: Distance) -> Job {
  var job = street_front(5000, [stretch("drive", 500, 4500)], [8000])
  job.ties.across = 5000
  job.overhang.side = side
  job
}
