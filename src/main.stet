// The command: reads a job, and says what it holds.
import cli
import io
import system
import ./job { Job }

// Fits stock scaffold sizes to a building front, places wall ties and lists the parts.
data Options {
  job: cli.FileOrDash,  // the job as JSON, or - for standard input
}

Options is cli.Cli { job as "JOB" }

const exit_bad_job = 2
const exit_output_lost = 3

fn complain(exit_code: u8, message: Str) -> u8 {
  io.report(exit_code, "scaffold: {system.unquoted_line(message)}")
}

fn main() -> u8 {
  options = cli.read<Options>("scaffold") catch e { return cli.report(e) }
  job = Job.from_json(io.reader_or_stdin(options.job.path()).read_all()) catch e {
    return complain(exit_bad_job, "{e}")
  }

  io.write_stdout("Wall: {job.wall.length} x {job.wall.height} mm\n") catch e {
    return complain(exit_output_lost, "the output is incomplete: {e}")
  }

  0
}
