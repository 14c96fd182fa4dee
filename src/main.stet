// The command: reads a job, and prints its plan or what's in the way of one.
import cli
import io
import system
import ./job { Job }
import ./obstacles { Obstacle }
import ./parts { TooManyParts }
import ./report
import ./scaffold

// Fits stock scaffold sizes to a building front, places wall ties and lists the parts.
data Options {
  job: cli.FileOrDash,  // the job as JSON, or - for standard input
}

Options is cli.Cli { job as "JOB" }

const exit_no_layout = 1
const exit_bad_job = 2
const exit_output_lost = 3

fn complain(exit_code: u8, message: Str) -> u8 {
  io.report(exit_code, "scaffold: {system.unquoted_line(message)}")
}

fn answer(exit_code: u8, text: Str) -> u8 {
  io.write_stdout(text) catch e {
    return complain(exit_output_lost, "the output is incomplete: {e}")
  }

  exit_code
}

fn main() -> u8 {
  options = cli.read<Options>("scaffold") catch e { return cli.report(e) }
  job = Job.from_json(io.reader_or_stdin(options.job.path()).read_all()) catch e {
    return complain(exit_bad_job, "{e}")
  }

  plan = scaffold.plan(job) catch e {
    return match e {
      Obstacle(obstacle) => answer(exit_no_layout, report.describe_obstacle(job, obstacle))
      TooManyParts(error) => complain(exit_bad_job, "{error}")
    }
  }

  answer(0, report.describe_plan(job, plan))
}
