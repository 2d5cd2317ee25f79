// ashlar [JOB]
//
// Reads a job from the named file, or from standard input if there's none.
import cli
import io
import system
import ./job { Job }
import ./job_file

// Lays stones in courses with the fewest cuts.
data Options {
  file: cli.FileOrDash?,  // the job, which is read from standard input if this is left out
}

Options is cli.Cli { file as "JOB" }

const exit_bad_input: u8 = 2
const exit_output_lost: u8 = 3

fn read_job(file: cli.FileOrDash?) -> Job {
  contents = io.reader_or_stdin(file?.path()).read_all()
  text = contents.utf8()
    else fail job_file.Mistake { line_number: none, message: "the job isn't UTF-8 text" }
  job_file.parse(text)
}

// Prints the message on standard error, with any control characters escaped, and returns the code.
fn report_error(exit_code: u8, message: Str) -> u8 {
  io.report(exit_code, "ashlar: {system.unquoted_line(message)}")
}

fn main() -> u8 {
  options = cli.read<Options>("ashlar") catch e { return cli.report(e) }
  job = read_job(options.file) catch e {
    return match e {
      job_file.Mistake(mistake) => report_error(exit_bad_input, mistake.describe())
      io.Error(reason) => report_error(exit_bad_input, "{reason}")
    }
  }

  io.with_stdout(add => add("{job.heights.size} courses\n")) catch e {
    return report_error(exit_output_lost, "the output is incomplete: {e}")
  }

  0
}
