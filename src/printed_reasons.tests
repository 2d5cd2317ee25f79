// The reasons that the command prints after "Impossible".
import server/scenarios { CommandResult, run_command }
import ./main { expect_run, with_tool }
import ./ordinary

const one_piece_each = "Each stone gives one piece: offcuts aren't reused.\n"

const usual_rules = "joint 8 12\nstagger 100\nkerf 4\nshortest 100\n"

// `more` is any line that follows the reason.
fn impossible(reason: Str, more: Str = "") -> CommandResult {
  CommandResult { exit_code: 1, stdout: "Impossible: {reason}.\n{more}" }
}

fn missing_lintel(from: Int, to: Int, height: Int, length: Int) -> CommandResult {
  impossible(
    "the opening from {from} to {to} needs a lintel of height {height}, at least {length} long"
  )
}

fn short_of(reason: Str) -> CommandResult {
  impossible("the wall takes at least {reason}", one_piece_each)
}

// Its door takes a lintel of 1210, and each of its two windows one of 1500.
fn front_with_lintels(lintels: Str) -> Text {
  "length 8000\ncourses{" 215".repeat(12)}\n{usual_rules}opening 3545 4455 1 9 150\n"
    + "opening 1100 2300 5 9 150\nopening 5700 6900 5 9 150\n"
    + "stone 440 215 130\nstone 290 215 80\nstone 590 215 30\n{lintels}"
}

// The bearings are less than the stagger, so each lintel goes on until its joints clear the
// corners.
fn front_with_short_bearings(door: Int, lintels: Str) -> Text {
  "length 8000\ncourses{" 215".repeat(12)}\njoint 8 12\nstagger 150\nkerf 4\nshortest 100\n"
    + "opening 1000 1900 4 9 100\nopening {door} {door + 900} 1 9 100\nopening 6000 6900 4 9 100\n"
    + "stone 440 215 200\nstone 290 215 60\nstone 590 215 60\n{lintels}"
}

// A missing lintel

test "a missing lintel is named" with scenarios {
  job = "length 2000\ncourses 200 150\njoint 10 10\nstagger 100\nkerf 4\nopening 400 1300 1 1 150\n"
    + "stone 1500 200 3\nstone 1199 150 4\n"
  expect_run(job, missing_lintel(400, 1300, 150, 1200))
}

test "openings whose bearings overlap need one lintel together" with scenarios {
  job = "length 8000\ncourses{" 215".repeat(12)}\n{usual_rules}"
    + "opening 1000 1900 4 9 150\nopening 2100 3000 4 9 150\n"
    + "stone 440 215 200\nstone 290 215 60\nstone 590 215 60\nstone 1300 215 1\n"
  expect_run(job, missing_lintel(1000, 1900, 215, 2300))
}

test "with no room for the thinnest joint, two lintels are one" with scenarios {
  expect_run(ordinary.twin_doors(309), missing_lintel(150, 1050, 150, 2409))
}

test "a lintel goes on past the corner of an opening under steel" with scenarios {
  job = "length 3000\ncourses 200 150\njoint 10 10\nstagger 100\nkerf 4\n"
    + "opening 600 1500 1 1 150\nopening 1700 2500 1 1\n"
    + "stone 600 200 1\nstone 200 200 1\nstone 500 200 1\nstone 1349 150 1\nstone 440 150 6\n"
  expect_run(job, missing_lintel(600, 1500, 150, 1350))
}

test "a lintel goes on to a jamb in its own course, if no joint fits before it" with scenarios {
  job = "length 2500\ncourses 200 150\njoint 10 10\nstagger 150\nkerf 4\n"
    + "opening 400 1300 1 1 100\nopening 1420 1900 2 2\n"
    + "stone 1169 150 2\nstone 440 150 4\nstone 440 200 6\n"
  expect_run(job, missing_lintel(400, 1300, 150, 1170))
}

test "a missing lintel is named ahead of a shortage" with scenarios {
  job = "length 5000\ncourses 215 290 215 215 140\n{usual_rules}opening 500 1400 1 1 150\n"
    + "opening 3300 4200 1 1 150\nopening 2000 2600 4 4 100\nstone 1200 290 1\nstone 799 140 3\n"
    + "stone 440 215 50\nstone 440 290 20\nstone 440 140 20\n"
  expect_run(job, missing_lintel(2000, 2600, 140, 800))
}

// Too few lintels

test "a house front that has one lintel too few is told which to order" with scenarios {
  expect_run(
    front_with_lintels("stone 1500 215 2\n"),
    short_of("3 lintels of height 215, each at least 1210 long, and there are only 2"),
  )
}

test "the longest length that's short is named, at any effort" with scenarios {
  job = front_with_lintels("stone 1500 215 1\nstone 1499 215 1\nstone 1800 140 4\n")
  with_tool(() => {
    expect run_command("--effort {each(1, 1_000_000_000)}", input: job)
      == short_of("2 lintels of height 215, each at least 1500 long, and there is only 1")
  })
}

test "lintels are counted over all courses and stone lines, and steel takes none" with scenarios {
  job = "length 6000\ncourses{" 200".repeat(8)}\n{usual_rules}opening 500 1400 1 2 150\n"
    + "opening 4000 4900 2 3 150\nopening 500 1400 5 6 150\nopening 4000 4900 6 7 150\n"
    + "opening 2400 3100 2 3\n"
    + "stone 1200 200 1\nstone 440 200 150\nstone 1200 200 1\nstone 1250 200 1\n"
  expect_run(
    job,
    short_of("4 lintels of height 200, each at least 1200 long, and there are only 3"),
  )
}

test "of two heights that are short at one length, the smaller is named" with scenarios {
  job = "length 5000\ncourses 215 290 215 215 140\n{usual_rules}opening 500 1400 1 1 150\n"
    + "opening 3300 4200 1 1 150\nopening 500 1400 4 4 100\nopening 3300 4200 4 4 150\n"
    + "opening 1900 2900 4 4 100\nstone 1200 290 1\nstone 1200 140 1\n"
    + "stone 440 215 50\nstone 440 290 20\nstone 440 140 20\n"
  expect_run(job, short_of("2 lintels of height 140, each at least 1200 long, and there is only 1"))
}

test "a stone that's long enough for two lintels still gives one" with scenarios {
  job = "length 3000\ncourses 200 200 200 200 200\n{usual_rules}opening 1000 1900 1 1 150\n"
    + "opening 1000 1900 4 4 150\nstone 2600 200 1\nstone 440 200 5\n"
  expect_run(job, short_of("2 lintels of height 200, each at least 1200 long, and there is only 1"))
}

test "a lintel has to reach past the corners by the stagger" with scenarios {
  expect_run(
    front_with_short_bearings(3500, "stone 1300 215 2\n{each("", "stone 1100 215 1\n")}"),
    short_of("3 lintels of height 215, each at least 1200 long, and there are only 2"),
  )
}

test "a stone only carries two lintels if it spans both at their full lengths" with scenarios {
  expect_run(
    front_with_short_bearings(2500, "stone 2600 215 1\nstone 1300 215 1\n"),
    short_of("3 lintels of height 215, each at least 1200 long, and there are only 2"),
  )
}

test "openings that need one lintel together count as one" with scenarios {
  job = "length 8000\ncourses{" 215".repeat(12)}\njoint 8 12\nstagger 75\nkerf 4\nshortest 100\n"
    + "opening 600 1510 1 9 150\nopening 3000 3630 5 9 150\nopening 3845 4475 5 9 150\n"
    + "opening 6000 6910 5 9 150\nstone 440 215 110\nstone 327 215 80\nstone 590 215 50\n"
    + "stone 1210 215 1\nstone 1775 215 1\n"
  expect_run(
    job,
    short_of("3 lintels of height 215, each at least 1210 long, and there are only 2"),
  )
}

// The other reasons

test "a shortfall of stone leaves out the openings" with scenarios {
  job = "length 3000\ncourses 200 200\njoint 8 12\nstagger 100\nkerf 4\nopening 1000 1900 1 2\n"
    + "stone 440 200 9\n"
  reason = "the stones of height 200 fall short of their courses by 180, "
    + "even with the thickest joints"
  expect_run(job, impossible(reason))
}

test "if no stone bridges a joint, either course may get a longer one" with scenarios {
  job = "length 5000\ncourses 200 150\njoint 8 12\nstagger 150\nkerf 4\n"
    + "stone 290 200 40\nstone 600 150 20\n"
  reason = "to stagger their joints, course 1 needs a stone at least 308 long "
    + "or course 2 one at least 4686 long, and their longest are 290 and 600"
  expect_run(job, impossible(reason))
}

test "an impossible wall exits with 1" with scenarios {
  job = "length 810\ncourses 200 200\njoint 8 12\nstagger 100\nkerf 4\nstone 400 200 4\n"
  reason = "every way to lay courses 1 to 2 breaks a rule or runs out of stones"
  expect_run(job, impossible(reason, one_piece_each))
}

test "a wall that runs out of stones is told that offcuts aren't reused" with scenarios {
  rest = "joint 10 10\nstagger 100\nkerf 4\n"
  too_few = "the courses of height 200 take at least 2 stones, and there is only 1"
  no_way = "every way to lay course 1 breaks a rule or runs out of stones"
  with_tool(() => {
    expect run_command("", input: "length 400\ncourses 200 200\n{rest}stone 1000 200 1\n")
      == impossible(too_few, one_piece_each)
    expect run_command("", input: "length 397\ncourses 200\n{rest}stone 400 200 1\n")
      == impossible(no_way, one_piece_each)
  })
}
