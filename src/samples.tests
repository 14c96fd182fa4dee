// Short ways to write a job in a test.
import ./job { Job, Length, Distance, Opening, StockBay, StockLift, TieRules, Wall }

// A blank wall with ties every 4 m, and the default reach, clearance and overhang.
pub fn blank_wall(length: Length, height: Length, bays: [Length], lifts: [Length]) -> Job {
  Job {
    wall: Wall { length, height },
    openings: [],
    bays: bays.map(size => StockBay { length: size, parts: Map() }),
    lifts: lifts.map(size => StockLift { height: size }),
    ties: TieRules { across: 4000, up: 4000 },
  }
}

pub fn opening(
  name: Str,
  left: Distance,
  bottom: Distance,
  width: Length,
  height: Length,
) -> Opening {
  Opening { name, left, bottom, width, height }
}
