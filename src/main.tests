// These tests run the real main on a simulated machine.
import server/scenarios { CommandResult, run_command, start_command }
import ./model
import ./planted
import ./readback

const small_job = "length 810\ncourses 200 200\njoint 8 12\nstagger 100\nkerf 4\nstone 400 200 5\n"

fn with_tool(scene: fn()) {
  scenarios.run(main, autostart: false, files: [("job", small_job)], scene)
}

test "the job comes from a file or from standard input" with scenarios {
  with_tool(() => {
    from_file = run_command("job")
    expect from_file.exit_code == 0 and from_file.stdout.starts_with("Proven minimum: 2 cuts.\n")
    expect run_command("", input: small_job) == from_file
    expect run_command("-", input: small_job) == from_file
  })
}

const garden_wall: [u8] = embed "../examples/garden-wall.txt"

test "the README's example takes two cuts" with scenarios {
  with_tool(() => {
    scenarios.write_file("garden", garden_wall)
    expect run_command("garden").stdout.starts_with("Proven minimum: 2 cuts.\n")
  })
}

test "what's printed keeps the rules, and has the model's cuts" (seed: u64) with scenarios {
  job = model.tiny_job(seed, has_openings: each(false, true))
  with_tool(() => {
    run = run_command("", input: planted.job_text(job))
    if model.fewest_cuts(job) is some(cuts) {
      expect run.exit_code == 0 and run.stdout.starts_with("Proven minimum: {cuts} cut")
      _ = readback.checked_plan(job, run.stdout)
    } else {
      expect run.exit_code == 1 and run.stdout.starts_with("Impossible: ")
    }
  })
}

// Returns the widths of the joints that are printed for each course.
fn joints_of(job: Str) -> List<List<Int>> {
  run = run_command("", input: job)
  expect run.exit_code == 0
  readback.checked_plan(job_file.parse(job), run.stdout).courses.map(course => {
    List.filled_by(course.size - 1, i => course[i + 1].start - course[i].end)
  })
}

test "joints are as even as the stagger allows" with scenarios {
  with_tool(() => {
    expect joints_of(
      "length 1150\ncourses 200 200\njoint 5 15\nstagger 75\nkerf 4\n"
        + "stone 365 200 4\nstone 400 200 8\nstone 440 200 6\nstone 327 200 8\n"
    ) == [[9, 9], [9, 9]]

    expect joints_of(
      "length 1285\ncourses 200 200 200\njoint 5 15\nstagger 100\nkerf 4\n"
        + "stone 290 200 9\nstone 215 200 4\nstone 327 200 8\n"
    ) == [[7, 7, 7], [6, 6, 6, 5], [7, 7, 7]]

    expect joints_of(
      "length 1480\ncourses 200 200 200\njoint 6 15\nstagger 75\nkerf 4\n"
        + "stone 400 200 8\nstone 327 200 4\n"
    ) == [[14, 14, 10], [12, 14, 14], [14, 14, 10]]
  })
}

// Returns what's printed before the first blank line, for a job that gets a plan.
fn heading_of(job: Str) -> Text {
  run = run_command("", input: job)
  expect run.exit_code == 0 and run.stderr == ""
  _ = readback.checked_plan(job_file.parse(job), run.stdout)
  run.stdout.cut_text("\n\n").0
}

test "a sliver is warned of, unless the job has a shortest line" with scenarios {
  job = "length 901\ncourses 200\njoint 10 10\nstagger 100\nkerf 4\nstone 440 200 3\n"
  with_tool(() => {
    expect heading_of(job) == """
      Proven minimum: 1 cut.
      Warning: stone 1-3 is cut to only 1, in course 1.
      To forbid such slivers, add the line 'shortest 100'.
      """

    expect heading_of("{job}shortest 1") == "Proven minimum: 1 cut."
  })
}

// Course 2 is the tallest, and its piece is exactly half its height.
test "the advice is half the tallest course that has a sliver, rounded up" with scenarios {
  job = "length 1007\ncourses 140 290 215\njoint 10 10\nstagger 0\nkerf 4\n"
    + "stone 480 140 3\nstone 421 290 3\nstone 440 215 3\n"
  with_tool(() => {
    expect heading_of(job) == """
      Proven minimum: 3 cuts.
      Warning: stone 1-3 is cut to only 27, in course 1.
      Warning: stone 3-3 is cut to only 107, in course 3.
      To forbid such slivers, add the line 'shortest 108'.
      """
  })
}

test "a whole stone is never a sliver" with scenarios {
  job = "length 110\ncourses 200\njoint 10 10\nstagger 0\nkerf 4\nstone 50 200 2\n"
  with_tool(() => { expect heading_of(job) == "Proven minimum: 0 cuts." })
}

test "an impossible wall exits with 1" with scenarios {
  with_tool(() => {
    expect run_command("", input: small_job.replace("200 5", "200 4")) == CommandResult {
      exit_code: 1,
      stdout: "Impossible: every way to lay courses 1 to 2 breaks a rule or runs out of stones.\n"
        + "Each stone gives one piece: offcuts aren't reused.\n",
    }
  })
}

test "a wall that runs out of stones is told that offcuts aren't reused" with scenarios {
  rest = "joint 10 10\nstagger 100\nkerf 4\n"
  with_tool(() => {
    expect run_command("", input: "length 400\ncourses 200 200\n{rest}stone 1000 200 1\n")
      == CommandResult {
        exit_code: 1,
        stdout: "Impossible: the courses of height 200 take at least 2 stones, "
          + "and there is only 1.\nEach stone gives one piece: offcuts aren't reused.\n",
      }

    expect run_command("", input: "length 397\ncourses 200\n{rest}stone 400 200 1\n")
      == CommandResult {
        exit_code: 1,
        stdout: "Impossible: every way to lay course 1 breaks a rule or runs out of stones.\n"
          + "Each stone gives one piece: offcuts aren't reused.\n",
      }
  })
}

test "the effort has to be at least 1" with scenarios {
  with_tool(() => {
    expect run_command("--effort 1 job").exit_code == 0
    expect run_command("--effort 0 job").exit_code == 2
  })
}

test "a job that can't be read exits with 2" with scenarios {
  with_tool(() => {
    expect run_command("x")
      == CommandResult { exit_code: 2, stderr: "ashlar: \"x\": no such file or folder\n" }
    expect run_command("", input: "\nkerf")
      == CommandResult { exit_code: 2, stderr: "ashlar: line 2: expected 'kerf WIDTH'\n" }
    expect run_command("", input: "")
      == CommandResult { exit_code: 2, stderr: "ashlar: the job needs a line 'length LENGTH'\n" }

    scenarios.write_file("binary", [u8(0xff)])
    expect run_command("binary")
      == CommandResult { exit_code: 2, stderr: "ashlar: the job isn't UTF-8 text\n" }
  })
}

test "a reader that goes away ends the tool with 141" with scenarios {
  with_tool(() => {
    process = start_command("job")
    process.close_output()
    expect process.wait_for_exit(1m) == 141
  })
}

fn expect_run(job: Str, expected: CommandResult) {
  with_tool(() => { expect run_command("", input: job) == expected })
}

test "a wall that's only stuck for a moment keeps its plan" with scenarios {
  job = "length 1480\ncourses 200 200 200\njoint 6 15\nstagger 75\nkerf 4\n"
    + "stone 400 200 8\nstone 327 200 4\n"
  expect_run(job, CommandResult {
    stdout: """
      Proven minimum: 3 cuts.

      Course 1, height 200
        stone  from    to  length  joint
        1-1       0   400     400     14
        1-2     414   814     400     14
        2-1     828  1155     327     10
        2-2    1165  1480     315      -  cut

      Course 2, height 200
        stone  from    to  length  joint
        1-3       0   313     313     12  cut
        2-3     325   652     327     14
        1-4     666  1066     400     14
        1-5    1080  1480     400      -

      Course 3, height 200
        stone  from    to  length  joint
        1-6       0   400     400     14
        1-7     414   814     400     14
        2-4     828  1155     327     10
        1-8    1165  1480     315      -  cut

      Cutting list
        stone  height  length  cut to  offcut  course
        2-2       200     327     315       8       1
        1-3       200     400     313      83       2
        1-8       200     400     315      81       3

      Stones left over: none

      """,
  })
}

test "a door's jambs line up, with no joint beside them" with scenarios {
  job = "length 2150\ncourses 200 150\njoint 10 10\nstagger 100\nkerf 4\nopening 440 1340 1 2\n"
    + "stone 440 200 1\nstone 400 200 2\nstone 440 150 1\nstone 810 150 1\n"
  expect_run(job, CommandResult {
    stdout: """
      Proven minimum: 0 cuts.

      Course 1, height 200
        stone    from    to  length  joint
        1-1         0   440     440      -
        opening   440  1340     900      -
        2-1      1340  1740     400     10
        2-2      1750  2150     400      -

      Course 2, height 150
        stone    from    to  length  joint
        3-1         0   440     440      -
        opening   440  1340     900      -
        4-1      1340  2150     810      -

      Cutting list: none

      Stones left over: none

      """,
  })
}

test "a whole stone serves as a lintel" with scenarios {
  job = "length 2000\ncourses 200 200\njoint 10 10\nstagger 100\nkerf 4\nopening 400 1300 1 1 150\n"
    + "stone 400 200 1\nstone 700 200 1\nstone 1200 200 1\nstone 240 200 1\n"
    + "stone 540 200 1\n"
  expect_run(job, CommandResult {
    stdout: """
      Proven minimum: 0 cuts.

      Course 1, height 200
        stone    from    to  length  joint
        1-1         0   400     400      -
        opening   400  1300     900      -
        2-1      1300  2000     700      -

      Course 2, height 200
        stone  from    to  length  joint
        4-1       0   240     240     10
        3-1     250  1450    1200     10  lintel
        5-1    1460  2000     540      -

      Cutting list: none

      Stones left over: none

      """,
  })
}

test "a joint keeps the stagger from the corners under and over a window" with scenarios {
  job = "length 1500\ncourses 200 150 100\njoint 10 10\nstagger 100\nkerf 4\nopening 500 980 2 2\n"
    + "stone 450 200 1\nstone 1040 200 1\nstone 1600 200 1\nstone 500 150 1\n"
    + "stone 520 150 1\nstone 890 100 1\nstone 600 100 1\n"
  expect_run(job, CommandResult {
    stdout: """
      Proven minimum: 1 cut.

      Course 1, height 200
        stone  from    to  length  joint
        3-1       0  1500    1500      -  cut

      Course 2, height 150
        stone    from    to  length  joint
        4-1         0   500     500      -
        opening   500   980     480      -
        5-1       980  1500     520      -

      Course 3, height 100
        stone  from    to  length  joint
        7-1       0   600     600     10
        6-1     610  1500     890      -

      Cutting list
        stone  height  length  cut to  offcut  course
        3-1       200    1600    1500      96       1

      Stones left over
        lot  height  length  count
        1       200     450      1
        2       200    1040      1

      """,
  })
}

test "one cut lintel serves two openings, and a narrow pier is a sliver" with scenarios {
  job = "length 1900\ncourses 200 150\njoint 10 10\nstagger 75\nkerf 4\nopening 880 1500 1 1 80\n"
    + "opening 300 800 1 1 80\nstone 300 200 2\nstone 400 200 1\nstone 2000 150 1\n"
  expect_run(job, CommandResult {
    stdout: """
      Proven minimum: 2 cuts.
      Warning: stone 1-2 is cut to only 80, in course 1.
      To forbid such slivers, add the line 'shortest 100'.

      Course 1, height 200
        stone    from    to  length  joint
        1-1         0   300     300      -
        opening   300   800     500      -
        1-2       800   880      80      -  cut
        opening   880  1500     620      -
        2-1      1500  1900     400      -

      Course 2, height 150
        stone  from    to  length  joint
        3-1       0  1900    1900      -  cut lintel

      Cutting list
        stone  height  length  cut to  offcut  course
        1-2       200     300      80     216       1
        3-1       150    2000    1900      96       2

      Stones left over: none

      """,
  })
}

test "each side of an opening has its own joints" with scenarios {
  job = "length 2742\ncourses 200\njoint 8 12\nstagger 100\nkerf 4\nopening 812 1522 1 1\n"
    + "stone 400 200 6\n"
  expect_run(job, CommandResult {
    stdout: """
      Proven minimum: 0 cuts.

      Course 1, height 200
        stone    from    to  length  joint
        1-1         0   400     400     12
        1-2       412   812     400      -
        opening   812  1522     710      -
        1-3      1522  1922     400     10
        1-4      1932  2332     400     10
        1-5      2342  2742     400      -

      Cutting list: none

      Stones left over
        lot  height  length  count
        1       200     400      1

      """,
  })
}

test "a missing lintel is named" with scenarios {
  job = "length 2000\ncourses 200 150\njoint 10 10\nstagger 100\nkerf 4\nopening 400 1300 1 1 150\n"
    + "stone 1500 200 3\nstone 1199 150 4\n"
  reason = "the opening from 400 to 1300 needs a lintel of height 150, at least 1200 long"
  expect_run(job, CommandResult { exit_code: 1, stdout: "Impossible: {reason}.\n" })
}

test "openings that touch at a corner are a mistake on the later line" with scenarios {
  job = "length 3000\ncourses 200 200 200\njoint 10 10\nstagger 100\nkerf 4\nopening 400 1300 1 1\n"
    + "opening 1300 1900 2 2\nstone 440 200 30\n"
  mistake = "line 7: the opening overlaps or touches the one on line 6"
  expect_run(job, CommandResult { exit_code: 2, stderr: "ashlar: {mistake}\n" })
}

test "a bearing past the wall's end is a mistake" with scenarios {
  job = "length 2000\ncourses 200 200\njoint 10 10\nstagger 100\nkerf 4\nopening 149 1049 1 1 150\n"
    + "stone 1300 200 9\n"
  mistake = "line 6: the bearing runs past the wall's end"
  expect_run(job, CommandResult { exit_code: 2, stderr: "ashlar: {mistake}\n" })
}

fn short_of(reason: Str) -> CommandResult {
  CommandResult {
    exit_code: 1,
    stdout: "Impossible: the wall takes at least {reason}.\n"
      + "Each stone gives one piece: offcuts aren't reused.\n",
  }
}

const usual_rules = "joint 8 12\nstagger 100\nkerf 4\nshortest 100\n"

fn house_front(lintels: Str) -> Text {
  "length 8000\ncourses{" 215".repeat(12)}\n{usual_rules}opening 3545 4455 1 9 150\n"
    + "opening 1100 2300 5 9 150\nopening 5700 6900 5 9 150\n"
    + "stone 440 215 130\nstone 290 215 80\nstone 590 215 30\n{lintels}"
}

test "a house front that has one lintel too few is told which to order" with scenarios {
  expect_run(
    house_front("stone 1500 215 2\n"),
    short_of("3 lintels of height 215, each at least 1210 long, and there are only 2"),
  )
}

test "the longest length that's short is named, at any effort" with scenarios {
  job = house_front("stone 1500 215 1\nstone 1499 215 1\nstone 1800 140 4\n")
  with_tool(() => {
    expect run_command("--effort {each(1, 1_000_000_000)}", input: job)
      == short_of("2 lintels of height 215, each at least 1500 long, and there is only 1")
  })
}

test "lintels are counted over all courses and stone lines, and steel takes none" with scenarios {
  job = "length 6000\ncourses{" 200".repeat(8)}\n{usual_rules}opening 500 1400 1 2 150\n"
    + "opening 4000 4900 2 3 150\nopening 500 1400 5 6 150\nopening 4000 4900 6 7 150\n"
    + "opening 2400 3100 2 3\n"
    + "stone 1200 200 1\nstone 440 200 150\nstone 1200 200 1\nstone 1250 200 1\n"
  expect_run(
    job,
    short_of("4 lintels of height 200, each at least 1200 long, and there are only 3"),
  )
}

test "of two heights that are short at one length, the smaller is named" with scenarios {
  job = "length 5000\ncourses 215 290 215 215 140\n{usual_rules}opening 500 1400 1 1 150\n"
    + "opening 3300 4200 1 1 150\nopening 500 1400 4 4 100\nopening 3300 4200 4 4 150\n"
    + "opening 1900 2900 4 4 100\nstone 1200 290 1\nstone 1200 140 1\n"
    + "stone 440 215 50\nstone 440 290 20\nstone 440 140 20\n"
  expect_run(job, short_of("2 lintels of height 140, each at least 1200 long, and there is only 1"))
}

test "a stone that's long enough for two lintels still gives one" with scenarios {
  job = "length 3000\ncourses 200 200 200 200 200\n{usual_rules}opening 1000 1900 1 1 150\n"
    + "opening 1000 1900 4 4 150\nstone 2600 200 1\nstone 440 200 5\n"
  expect_run(job, short_of("2 lintels of height 200, each at least 1200 long, and there is only 1"))
}

test "a missing lintel is named ahead of a shortage" with scenarios {
  job = "length 5000\ncourses 215 290 215 215 140\n{usual_rules}opening 500 1400 1 1 150\n"
    + "opening 3300 4200 1 1 150\nopening 2000 2600 4 4 100\nstone 1200 290 1\nstone 799 140 3\n"
    + "stone 440 215 50\nstone 440 290 20\nstone 440 140 20\n"
  reason = "the opening from 2000 to 2600 needs a lintel of height 140, at least 800 long"
  expect_run(job, CommandResult { exit_code: 1, stdout: "Impossible: {reason}.\n" })
}

test "just enough lintels are enough" with scenarios {
  job = "length 4420\ncourses 200 150\njoint 10 10\nstagger 100\nkerf 4\n"
    + "opening 150 1050 1 1 150\nopening 1700 2300 1 1\nopening 3270 4270 1 1 150\n"
    + "stone 150 200 2\nstone 650 200 1\nstone 970 200 1\n"
    + "stone 1200 150 1\nstone 1300 150 1\nstone 880 150 1\nstone 1010 150 1\n"
  expect_run(job, CommandResult {
    stdout: """
      Proven minimum: 0 cuts.

      Course 1, height 200
        stone    from    to  length  joint
        1-1         0   150     150      -
        opening   150  1050     900      -
        2-1      1050  1700     650      -
        opening  1700  2300     600      -
        3-1      2300  3270     970      -
        opening  3270  4270    1000      -
        1-2      4270  4420     150      -

      Course 2, height 150
        stone  from    to  length  joint
        4-1       0  1200    1200     10  lintel
        6-1    1210  2090     880     10
        7-1    2100  3110    1010     10
        5-1    3120  4420    1300      -  lintel

      Cutting list: none

      Stones left over: none

      """,
  })
}

// The bearings are less than the stagger, so each lintel goes on until its joints clear the
// corners.
fn front_with_short_bearings(door: Int, lintels: Str) -> Text {
  "length 8000\ncourses{" 215".repeat(12)}\njoint 8 12\nstagger 150\nkerf 4\nshortest 100\n"
    + "opening 1000 1900 4 9 100\nopening {door} {door + 900} 1 9 100\nopening 6000 6900 4 9 100\n"
    + "stone 440 215 200\nstone 290 215 60\nstone 590 215 60\n{lintels}"
}

test "a lintel has to reach past the corners by the stagger" with scenarios {
  expect_run(
    front_with_short_bearings(3500, "stone 1300 215 2\n{each("", "stone 1100 215 1\n")}"),
    short_of("3 lintels of height 215, each at least 1200 long, and there are only 2"),
  )
}

test "a stone only carries two lintels if it spans both at their full lengths" with scenarios {
  expect_run(
    front_with_short_bearings(2500, "stone 2600 215 1\nstone 1300 215 1\n"),
    short_of("3 lintels of height 215, each at least 1200 long, and there are only 2"),
  )
}

fn missing_lintel(from: Int, to: Int, height: Int, length: Int) -> CommandResult {
  CommandResult {
    exit_code: 1,
    stdout: "Impossible: the opening from {from} to {to} needs a lintel of height {height}, "
      + "at least {length} long.\n",
  }
}

test "openings whose bearings overlap need one lintel together" with scenarios {
  job = "length 8000\ncourses{" 215".repeat(12)}\n{usual_rules}"
    + "opening 1000 1900 4 9 150\nopening 2100 3000 4 9 150\n"
    + "stone 440 215 200\nstone 290 215 60\nstone 590 215 60\nstone 1300 215 1\n"
  expect_run(job, missing_lintel(1000, 1900, 215, 2300))
}

test "openings that need one lintel together count as one" with scenarios {
  job = "length 8000\ncourses{" 215".repeat(12)}\njoint 8 12\nstagger 75\nkerf 4\nshortest 100\n"
    + "opening 600 1510 1 9 150\nopening 3000 3630 5 9 150\nopening 3845 4475 5 9 150\n"
    + "opening 6000 6910 5 9 150\nstone 440 215 110\nstone 327 215 80\nstone 590 215 50\n"
    + "stone 1210 215 1\nstone 1775 215 1\n"
  expect_run(
    job,
    short_of("3 lintels of height 215, each at least 1210 long, and there are only 2"),
  )
}

fn twin_doors(pier: Int) -> Text {
  "length {2100 + pier}\ncourses 200 150\njoint 10 10\nstagger 100\nkerf 4\n"
    + "opening 150 1050 1 1 150\nopening {1050 + pier} {1950 + pier} 1 1 150\n"
    + "stone 150 200 2\nstone {pier} 200 1\nstone 1200 150 2\n"
}

test "two lintels may have just the thinnest joint between them" with scenarios {
  expect_run(twin_doors(310), CommandResult {
    stdout: """
      Proven minimum: 0 cuts.

      Course 1, height 200
        stone    from    to  length  joint
        1-1         0   150     150      -
        opening   150  1050     900      -
        2-1      1050  1360     310      -
        opening  1360  2260     900      -
        1-2      2260  2410     150      -

      Course 2, height 150
        stone  from    to  length  joint
        3-1       0  1200    1200     10  lintel
        3-2    1210  2410    1200      -  lintel

      Cutting list: none

      Stones left over: none

      """,
  })
}

test "with no room for the thinnest joint, two lintels are one" with scenarios {
  expect_run(twin_doors(309), missing_lintel(150, 1050, 150, 2409))
}

test "a lintel goes on past the corner of an opening under steel" with scenarios {
  job = "length 3000\ncourses 200 150\njoint 10 10\nstagger 100\nkerf 4\n"
    + "opening 600 1500 1 1 150\nopening 1700 2500 1 1\n"
    + "stone 600 200 1\nstone 200 200 1\nstone 500 200 1\nstone 1349 150 1\nstone 440 150 6\n"
  expect_run(job, missing_lintel(600, 1500, 150, 1350))
}

test "a lintel stops at the wall's end, however near the corner is" with scenarios {
  job = "length 1600\ncourses 200 150\njoint 10 10\nstagger 150\nkerf 4\nopening 120 1020 1 1 100\n"
    + "stone 120 200 1\nstone 580 200 1\nstone 1170 150 1\nstone 420 150 1\n"
  expect_run(job, CommandResult {
    stdout: """
      Proven minimum: 0 cuts.

      Course 1, height 200
        stone    from    to  length  joint
        1-1         0   120     120      -
        opening   120  1020     900      -
        2-1      1020  1600     580      -

      Course 2, height 150
        stone  from    to  length  joint
        3-1       0  1170    1170     10  lintel
        4-1    1180  1600     420      -

      Cutting list: none

      Stones left over: none

      """,
  })
}
