// How the command takes its job and its options, and how it ends. These tests run the real main on
// a simulated machine, and so do those in printed_plans.tests and printed_reasons.tests.
import server/scenarios { CommandResult, run_command, start_command }
import ./model
import ./planted
import ./readback

const small_job = "length 810\ncourses 200 200\njoint 8 12\nstagger 100\nkerf 4\nstone 400 200 5\n"

const readme: [u8] = embed "../README.md"
const garden_wall: [u8] = embed "../examples/garden-wall.txt"
const doorway: [u8] = embed "../examples/doorway.txt"

pub fn with_tool(scene: fn()) {
  scenarios.run(main, autostart: false, files: [("job", small_job)], scene)
}

pub fn expect_run(job: Str, expected: CommandResult) {
  with_tool(() => { expect run_command("", input: job) == expected })
}

// Whether README.md has a block of just this text, with a paragraph on each side of it.
fn is_in_readme(text: Str) -> Bool {
  block = text.lines().map(line => if line.is_empty() { "\n" } else { "    {line}\n" }).join("")
  parts = readme.utf8_lossy().split_text("\n\n{block}\n").map(part => copy part)
  parts.size == 2 and not parts[1].starts_with(" ")
}

test "the job comes from a file or from standard input" with scenarios {
  with_tool(() => {
    from_file = run_command("job")
    expect from_file.exit_code == 0 and from_file.stdout.starts_with("Proven minimum: 2 cuts.\n")
    expect run_command("", input: small_job) == from_file
    expect run_command("-", input: small_job) == from_file
  })
}

test "a job may have comments, lines in any order and stones for no course" with scenarios {
  job = "# One course of coping\nstone 300 150   # no course is this high\n\nkerf 4\n"
    + "stone 400 200 5\nstagger 100\njoint 8 12\ncourses 200\nlength 1216\n"
  plan = """
    Proven minimum: 0 cuts.

    Course 1, height 200
      stone  from    to  length  joint
      2-1       0   400     400      8
      2-2     408   808     400      8
      2-3     816  1216     400      -

    Cutting list: none

    Stones left over
      lot  height  length  count
      1       150     300      1
      2       200     400      2

    """

  scenarios.run(main, autostart: false, files: [("jobs/wall.txt", job)], () => {
    expect run_command("jobs/wall.txt") == CommandResult { stdout: plan }
  })
}

test "the README's examples take two cuts, and it shows each job and plan whole" with scenarios {
  job = each(garden_wall, doorway).utf8_lossy()
  with_tool(() => {
    scenarios.write_file("example", job)
    plan = run_command("example").stdout
    expect plan.starts_with("Proven minimum: 2 cuts.\n")
    expect is_in_readme(job) and is_in_readme(plan)
  })
}

test "what's printed keeps the rules, and has the model's cuts" (seed: u64) with scenarios {
  job = model.tiny_job(seed, has_openings: each(false, true))
  with_tool(() => {
    run = run_command("", input: planted.job_text(job))
    if model.fewest_cuts(job) is some(cuts) {
      expect run.exit_code == 0 and run.stdout.starts_with("Proven minimum: {cuts} cut")
      _ = readback.checked_plan(job, run.stdout)
    } else {
      expect run.exit_code == 1 and run.stdout.starts_with("Impossible: ")
    }
  })
}

test "the effort has to be at least 1" with scenarios {
  with_tool(() => {
    expect run_command("--effort 1 job").exit_code == 0
    expect run_command("--effort 0 job").exit_code == 2
  })
}

test "a job that can't be read exits with 2" with scenarios {
  with_tool(() => {
    expect run_command("x")
      == CommandResult { exit_code: 2, stderr: "ashlar: \"x\": no such file or folder\n" }
    expect run_command("", input: "\nkerf")
      == CommandResult { exit_code: 2, stderr: "ashlar: line 2: expected 'kerf WIDTH'\n" }
    expect run_command("", input: "")
      == CommandResult { exit_code: 2, stderr: "ashlar: the job needs a line 'length LENGTH'\n" }

    scenarios.write_file("binary", [u8(0xff)])
    expect run_command("binary")
      == CommandResult { exit_code: 2, stderr: "ashlar: the job isn't UTF-8 text\n" }
  })
}

test "a setting that's given twice is a mistake" with scenarios {
  job = "length 810\ncourses 200\njoint 8 12\nstagger 100\nkerf 4\nstone 400 200 2\nkerf 3\n"
  mistake = "line 7: 'kerf' was already given on line 5"
  expect_run(job, CommandResult { exit_code: 2, stderr: "ashlar: {mistake}\n" })
}

test "openings that touch at a corner are a mistake on the later line" with scenarios {
  job = "length 3000\ncourses 200 200 200\njoint 10 10\nstagger 100\nkerf 4\nopening 400 1300 1 1\n"
    + "opening 1300 1900 2 2\nstone 440 200 30\n"
  mistake = "line 7: the opening overlaps or touches the one on line 6"
  expect_run(job, CommandResult { exit_code: 2, stderr: "ashlar: {mistake}\n" })
}

test "a bearing past the wall's end is a mistake" with scenarios {
  job = "length 2000\ncourses 200 200\njoint 10 10\nstagger 100\nkerf 4\nopening 149 1049 1 1 150\n"
    + "stone 1300 200 9\n"
  mistake = "line 6: the bearing runs past the wall's end"
  expect_run(job, CommandResult { exit_code: 2, stderr: "ashlar: {mistake}\n" })
}

test "a bearing that runs into another opening is a mistake on its own line" with scenarios {
  job = "length 2500\ncourses 200 150\njoint 10 10\nstagger 150\nkerf 4\n"
    + "opening 1399 1900 2 2\nopening 400 1300 1 1 100\n"
    + "stone 1169 150 2\nstone 440 150 4\nstone 440 200 6\n"
  mistake = "line 7: the bearing runs into the opening on line 6"
  expect_run(job, CommandResult { exit_code: 2, stderr: "ashlar: {mistake}\n" })
}

test "a reader that goes away ends the tool with 141" with scenarios {
  with_tool(() => {
    process = start_command("job")
    process.close_output()
    expect process.wait_for_exit(1m) == 141
  })
}
