// The library as README.md describes it. Callers import these names from these modules.
import ./beams { UnsupportedPair, beams_for }
import ./job { Job, Opening, OpeningOffWall, StockBay, StockLift, TieRules, Wall }
import ./obstacles { Obstacle }
import ./parts { NotInStock, StandardInBay, StandardInLift, TooManyParts, parts_for }
import ./report
import ./samples { stretch }
import ./scaffold { Plan }

fn readme_job() -> Job {
  Job {
    wall: Wall { length: 7500, height: 5000 },
    openings: [Opening { name: "door", left: 2000, bottom: 0, width: 1000, height: 2100 }],
    bays: [StockBay { length: 2500, parts: Map.of_pairs([("board", 4)]) }],
    lifts: [StockLift { height: 2000 }],
    ties: TieRules { across: 5000, up: 4000 },
  }
}

test "a job that's made in code is planned, described, judged and counted" {
  job = readme_job()
  plan: Plan = scaffold.plan(job)
  expect plan.parts == Map.of_pairs([("standard 2000", 24), ("board", 36), ("wall tie", 3)])
  expect report.describe_plan(job, plan).starts_with("3 bays, 3 lifts and 3 ties.")
  expect plan.layout.is_valid_for(job)
  expect parts_for(job, plan.layout) == plan.parts and beams_for(job, plan.layout.standards) == []
}

fn plan_if(change: fn(edit Job)) -> Plan {
  var job = readme_job()
  change(edit job)
  scaffold.plan(job)
}

test "each failure can be told from the others" {
  expect plan_if(job => job.ties.up = 1) fails Obstacle(_)
  expect plan_if(job => job.openings[0].left = 7000) fails OpeningOffWall(_)
  expect plan_if(job => job.bays[0].parts["standard 2000"] = 1) fails StandardInBay(_)
  expect plan_if(job => job.lifts[0].pair_parts["standard 2000"] = 1) fails StandardInLift(_)
  expect plan_if(job => job.base_parts["shim"] = Int.max_value()) fails TooManyParts(_)

  job = readme_job()
  layout = scaffold.plan(job).layout
  expect parts_for(Job { ..job, lifts: [StockLift { height: 1500 }] }, layout) fails NotInStock(_)
  expect beams_for(
    Job { ..job, keep_clear: [stretch("yard", -1, 9000)] },
    layout.standards,
  ) fails UnsupportedPair(_)
}
