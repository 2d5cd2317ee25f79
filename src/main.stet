// ashlar [--effort N] [JOB]
//
// Reads a job from the named file, or from standard input if there's none, and prints its plan.
import cli
import io
import system
import ./job { Count, Job }
import ./job_file
import ./planner { Verdict }
import ./report

// Lays stones in courses with the fewest cuts.
data Options {
  file: cli.FileOrDash?,  // the job, which is read from standard input if this is left out
  effort: Count = 10,     // how hard to search, where each 1 is up to about a second's work
}

Options is cli.Cli { file as "JOB", effort as "--effort N" }

const steps_per_effort = 100_000_000

const exit_bad_input: u8 = 2
const exit_output_lost: u8 = 3

table exit_code(verdict: Verdict) -> u8 {
  :proven_minimum(_) or :best_found(_, _) => 0
  :impossible(_)                          => 1
  :gave_up                                => 4
}

fn read_job(file: cli.FileOrDash?) -> Job {
  contents = io.reader_or_stdin(file?.path()).read_all()
  text = contents.utf8()
    else fail job_file.Mistake { line_number: none, message: "the job isn't UTF-8 text" }
  job_file.parse(text)
}

// Prints the message on standard error, with any control characters escaped, and returns the code.
fn report_error(code: u8, message: Str) -> u8 {
  io.report(code, "ashlar: {system.unquoted_line(message)}")
}

fn main() -> u8 {
  // What's printed is the report of the planner's verdict on the job that was read.
  claim before report.write(job, verdict) {
    read_job returned job and planner.solve(job: job) returned verdict
  }

  claim planner.solve never called
    or result == exit_output_lost
    or any report.write(_, _) returned text { io.printed() == text }

  options = cli.read<Options>("ashlar") catch e { return cli.report(e) }
  job = read_job(options.file) catch e {
    return match e {
      job_file.Mistake(mistake) => report_error(exit_bad_input, mistake.describe())
      io.Error(reason) => report_error(exit_bad_input, "{reason}")
    }
  }

  verdict = planner.solve(job, options.effort * steps_per_effort)
  io.with_stdout(add => add(report.write(job, verdict))) catch e {
    return report_error(exit_output_lost, "the output is incomplete: {e}")
  }

  exit_code(verdict)
}
