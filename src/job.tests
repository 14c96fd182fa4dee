import tasks
import ./samples { blank_wall, opening, street_front }
import ./scaffold { plan }

const valid = """
  \{
    "wall": \{"length": 5000, "height": 4000},
    "openings": [\{"name": "door", "left": 4000, "bottom": 0, "width": 1000, "height": 2100}],
    "bays": [\{"length": 2500, "parts": \{"board": 4}}, \{"length": 2000, "parts": \{}}],
    "lifts": [\{"height": 1500}, \{"height": 1000}],
    "ties": \{"across": 3000, "up": 3500},
    "keep_clear": [\{"name": "lane", "left": -700, "width": 900}],
    "beams": [\{"length": 6000, "parts": \{"beam": 2}}, \{"length": 8000, "parts": \{}}]
  }
  """

fn complaint(from: Str, to: Str) -> Text {
  _ = Job.from_json(valid.replace(from, to)) catch e { return "{e}" }
  "accepted"
}

test "what a job leaves out takes its default" {
  job = Job.from_json(valid)
  expect job.ties.reach == 300 and job.ties.clearance == 100
  expect job.ties.parts == Map.of_pairs([("wall tie", 1)])
  expect job.overhang == Overhang { side: 1500, top: 2000 }
  expect job.base_parts.is_empty()
  expect job.keep_clear == [Stretch { name: "lane", left: -700, width: 900, headroom: 0 }]
}

test "a mistake in a job is named" {
  expect complaint("5000", "0") == `"wall.length": must be 1 to 10000000`
  expect complaint("5000", "10000001") == `"wall.length": must be 1 to 10000000`
  expect complaint("5000", "5.5") == `"wall.length": must be a whole number`
  expect complaint(`"board": 4`, `"board": -4`) == `"bays[0].parts.*, line 4": must be at least 0`
  expect complaint(`"board": 4`, `"board": 4, "board": 2`)
    == `"bays[0].parts.*, line 4": appears twice`
  expect complaint(`"up"`, `"clearence": 50, "up"`)
    == `"ties": line 6: clearence isn't allowed here. Did you mean clearance?`
  expect complaint("2500", "2000") == `"bays": must have at least one length, and none twice`
  expect complaint("1500", "1000") == `"lifts": must have at least one height, and none twice`
  expect complaint(`{"height": 1500}, {"height": 1000}`, "")
    == `"lifts": must have at least one height, and none twice`
}

test "a mistake in a stretch or a beam is named" {
  expect complaint("900", "0") == `"keep_clear[0].width": must be 1 to 10000000`
  expect complaint("900", `900, "headroom": -1`)
    == `"keep_clear[0].headroom": must be 0 to 10000000`
  expect complaint("6000", "0") == `"beams[0].length": must be 1 to 10000000`
  expect complaint("6000", "8000") == `"beams": must have no length twice`
  expect complaint("900", `900, "headrom": 1`)
    == `"keep_clear[0]": line 7: headrom isn't allowed here. Did you mean headroom?`
  expect complaint("6000", `6000, "load": 1`)
    == `"beams[0]": line 8: the name at column 30 isn't allowed here`
}

test "a stretch may lie beyond either end of the wall, as far as 10 km" {
  expect complaint("-700", each("-10000000", "10000000")) == "accepted"
  expect complaint("-700", "-10000001") == `"keep_clear[0].left": must be -10000000 to 10000000`
}

test "an opening may touch the wall's edge, but not pass it" {
  expect complaint("2100", "4000") == "accepted"
  expect complaint("2100", "4001") == `the opening "door" doesn't fit on the wall`
  expect complaint("5000", "4999") == `the opening "door" doesn't fit on the wall`
}

test "a damaged job is read or refused, with no panic or hang" (position: u16, new_byte: u8?) {
  var source = copy valid.bytes
  index = Int(position) % source.size
  if new_byte is some(byte) { source[index] = byte } else { source.truncate(index) }
  tasks.isolated(limits: tasks.Limits { cpu: :total(1s), memory: 1 << 28 }, () => {
    _ = Job.from_json(source) catch _ { return }
  })
}

test "an opening in a job that's made in code may touch the wall's edge, but not pass it" {
  var job = blank_wall(7500, 5900, [2500], [2000])
  job.openings = [opening("door", 0, 0, 900, 2100), opening("corner", 7000, 5000, 500, 900)]
  expect plan(job) succeeds

  job.openings[1] = each(
    opening("corner", 7000, 5000, 501, 900),
    opening("corner", 7000, 5000, 500, 901),
    opening("corner", 70000, 5000, 500, 900),
  )
  expect plan(job) fails OpeningOffWall { name: "corner" }

  // The mistake is named even if there's no layout.
  job.ties.up = 1
  expect plan(job) fails OpeningOffWall { name: "corner" }
}

test "a bay that lists its own standards is refused, since they'd be counted twice" {
  var job = blank_wall(7500, 5900, [2500], [2000])
  expect plan(job).parts.get("standard 2000") == 24

  job.bays[0].parts = Map.of_pairs([("standard 2000", 4)])
  expect plan(job) fails StandardInBay { name: "standard 2000" }

  // The mistake is named even if there's no layout.
  job.ties.up = 1
  expect plan(job) fails StandardInBay { name: "standard 2000" }
}

test "a lift that lists standards is refused too, even if there's no layout" {
  var job = blank_wall(7500, 5900, [2500], [2000])
  job.ties.up = each(4000, 1)
  job.lifts[0].pair_parts["standard 2000"] = 2
  expect plan(job) fails StandardInLift { name: "standard 2000", height: 2000 }
}

test "a pair's parts may list 0 standards, or extra ones under another name, and a base's any" {
  var job = street_front(10000, [])
  job.lifts[0].pair_parts["standard 2000"] = 0
  expect plan(job).parts.get("standard 2000") == 30

  job.lifts[0].pair_parts = Map.of_pairs([("extra standard 2000", 2)])
  job.base_parts["standard 2000"] = 2
  parts = plan(job).parts
  expect parts.get("extra standard 2000") == 30 and parts.get("standard 2000") == 40
}

test "a name that's only like a counted standard's gets a line of its own" {
  var job = blank_wall(10000, 5900, [2500], [2000])
  job.overhang.side = 0
  job.bays[0].parts["standard"] = 4
  job.lifts[0].pair_parts["Standard 2000"] = 2
  expect plan(job).parts == Map.of_pairs([
    ("standard 2000", 30),
    ("Standard 2000", 30),
    ("standard", 48),
    ("wall tie", 5),
  ])
}
