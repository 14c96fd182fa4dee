// The beams that a layout needs. A pair hangs exactly when it's inside a stretch, so they follow
// from where the standards are.
import ./job { Job, Length }
import ./layout { Position }
import ./rules { can_hang, hangs_from, is_kept_clear, is_supported }

// It lies at the top of the first lift, and rests on the pairs on both sides of the one it carries.
pub data Beam {
  standard: Size,  // the hung pair, as an index into the layout's standards
  length: Length,
}

pub data UnsupportedPair { standard: Size }

UnsupportedPair is Shown {
  fn text(self) -> Text {
    "the pair of standards at index {@standard} can neither stand nor hang"
  }
}

// From left to right, each pair that has to hang has its beam, and there are no others.
pub spec fn are_beams_of(job: Job, standards: [Position], beams: [Beam]) -> Bool {
  (every beam in beams { hangs_from(job, standards, beam.standard, beam.length) })
    and (every i in 1..beams.size { beams[i - 1].standard < beams[i].standard })
    and every pair in 0..standards.size {
      if is_kept_clear(job, standards[pair]) { beams.any(beam => beam.standard == pair) }
    }
}

pub spec fn hung_count(job: Job, standards: [Position]) -> Int {
  opaque

  claim 0 <= result <= standards.size

  range_list(0, standards.size).count(pair => is_kept_clear(job, standards[pair]))
}

pub spec fn beam_count(job: Job, standards: [Position], length: Int) -> Int {
  opaque

  claim result >= 0

  range_list(0, standards.size).count(pair => hangs_from(job, standards, pair, length))
}

pub fn beams_for(job: Job, standards: [Position]) -> List<Beam> {
  claim succeeds == is_supported(job, standards)
  claim if succeeds { are_beams_of(job, standards, result) }
  claim if succeeds { result.size == hung_count(job, standards) }
  claim if succeeds {
    every length: Int {
      result.count(beam => beam.length == length) == beam_count(job, standards, length)
    }
  }

  var beams = List<Beam>()
  for pair, x in standards {
    invariant every size: Int {
      beams.count(beam => beam.length == size)
        == range_list(0, pair).count(done => hangs_from(job, standards, done, size))
    }

    if can_stand(job, x) { continue }
    length = shortest_beam(job, standards, pair) else fail UnsupportedPair { standard: pair }
    beams.push(Beam { standard: pair, length })
  }

  beams
}

fn can_stand(job: Job, x: Position) -> Bool {
  claim result == not is_kept_clear(job, x)

  not job.keep_clear.any(stretch => stretch.has(x))
}

fn shortest_beam(job: Job, standards: [Position], pair: Size) -> Length? {
  claim (result is not none) == can_hang(job, standards, pair)
  claim if result is some(length) and is_kept_clear(job, standards[pair]) {
    every size: Int { hangs_from(job, standards, pair, size) == (size == length) }
  }

  left = try standards.get(pair - 1)
  right = try standards.get(pair + 1)
  if not can_stand(job, left) or not can_stand(job, right) { return none }
  job.beams
    .map(beam => beam.length)
    .filter(length => right - left <= length <= job.longest_beam_allowed())
    .min()
}
