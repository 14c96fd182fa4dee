// The command: reads a job, and prints its plan or what's in the way of one.
import cli
import io
import json { Json }
import system
import ./job { Job }
import ./obstacles { Obstacle }
import ./report
import ./scaffold { Plan }

// Fits stock scaffold sizes to a building front, places wall ties and lists the parts.
data Options {
  job: cli.FileOrDash,  // the job as JSON, or - for standard input
  as_json: Bool,        // print the plan or the obstacle as JSON
}

Options is cli.Cli { job as "JOB", as_json as "--json" }

type Answer = plan(Plan) | obstacle(Obstacle)

Answer is Json

const exit_no_layout = 1
const exit_bad_job = 2
const exit_output_lost = 3

fn complain(exit_code: u8, message: Str) -> u8 {
  io.report(exit_code, "scaffold: {system.unquoted_line(message)}")
}

fn answer_for(job: Job) -> Answer {
  plan = scaffold.plan(job) catch Obstacle(obstacle) { return :obstacle(obstacle) }
  :plan(plan)
}

fn Answer.describe(self, job: Job) -> Text {
  match self {
    :plan(plan) => report.describe_plan(job, plan)
    :obstacle(obstacle) => report.describe_obstacle(job, obstacle)
  }
}

fn main() -> u8 {
  options = cli.read<Options>("scaffold") catch e { return cli.report(e) }
  job = Job.from_json(io.reader_or_stdin(options.job.path()).read_all()) catch e {
    return complain(exit_bad_job, "{e}")
  }

  answer = answer_for(job) catch e { return complain(exit_bad_job, "{e}") }
  output = if options.as_json { "{json.encode(answer)}\n" } else { answer.describe(job) }
  io.write_stdout(output) catch e {
    return complain(exit_output_lost, "the output is incomplete: {e}")
  }

  if answer is :plan(_) { 0 } else { exit_no_layout }
}
