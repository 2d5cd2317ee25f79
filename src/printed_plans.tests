// The plans that the command prints, and the warnings that go with them.
import server/scenarios { CommandResult, run_command }
import ./job_file
import ./main { expect_run, with_tool }
import ./ordinary
import ./readback

// Returns the widths of the joints that are printed for each course.
fn joints_of(job: Str) -> List<List<Int>> {
  run = run_command("", input: job)
  expect run.exit_code == 0
  readback.checked_plan(job_file.parse(job), run.stdout).courses.map(course => {
    List.filled_by(course.size - 1, i => course[i + 1].start - course[i].end)
  })
}

// Returns what's printed before the first blank line, for a job that gets a plan.
fn heading_of(job: Str) -> Text {
  run = run_command("", input: job)
  expect run.exit_code == 0 and run.stderr == ""
  _ = readback.checked_plan(job_file.parse(job), run.stdout)
  run.stdout.cut_text("\n\n").0
}

// Plain walls

test "joints are as even as the stagger allows" with scenarios {
  with_tool(() => {
    expect joints_of(
      "length 1150\ncourses 200 200\njoint 5 15\nstagger 75\nkerf 4\n"
        + "stone 365 200 4\nstone 400 200 8\nstone 440 200 6\nstone 327 200 8\n"
    ) == [[9, 9], [9, 9]]

    expect joints_of(
      "length 1285\ncourses 200 200 200\njoint 5 15\nstagger 100\nkerf 4\n"
        + "stone 290 200 9\nstone 215 200 4\nstone 327 200 8\n"
    ) == [[7, 7, 7], [6, 6, 6, 5], [7, 7, 7]]

    expect joints_of(
      "length 1480\ncourses 200 200 200\njoint 6 15\nstagger 75\nkerf 4\n"
        + "stone 400 200 8\nstone 327 200 4\n"
    ) == [[14, 14, 10], [12, 14, 14], [14, 14, 10]]
  })
}

test "a wall that's only stuck for a moment keeps its plan" with scenarios {
  job = "length 1480\ncourses 200 200 200\njoint 6 15\nstagger 75\nkerf 4\n"
    + "stone 400 200 8\nstone 327 200 4\n"
  expect_run(job, CommandResult {
    stdout: """
      Proven minimum: 3 cuts.

      Course 1, height 200
        stone  from    to  length  joint
        1-1       0   400     400     14
        1-2     414   814     400     14
        2-1     828  1155     327     10
        2-2    1165  1480     315      -  cut

      Course 2, height 200
        stone  from    to  length  joint
        1-3       0   313     313     12  cut
        2-3     325   652     327     14
        1-4     666  1066     400     14
        1-5    1080  1480     400      -

      Course 3, height 200
        stone  from    to  length  joint
        1-6       0   400     400     14
        1-7     414   814     400     14
        2-4     828  1155     327     10
        1-8    1165  1480     315      -  cut

      Cutting list
        stone  height  length  cut to  offcut  course
        2-2       200     327     315       8       1
        1-3       200     400     313      83       2
        1-8       200     400     315      81       3

      Stones left over: none

      """,
  })
}

// Slivers

test "a sliver is warned of, unless the job has a shortest line" with scenarios {
  job = "length 901\ncourses 200\njoint 10 10\nstagger 100\nkerf 4\nstone 440 200 3\n"
  with_tool(() => {
    expect heading_of(job) == """
      Proven minimum: 1 cut.
      Warning: stone 1-3 is cut to only 1, in course 1.
      To forbid such slivers, add the line 'shortest 100'.
      """

    expect heading_of("{job}shortest 1") == "Proven minimum: 1 cut."
  })
}

// Course 2 is the tallest, and its piece is exactly half its height.
test "the advice is half the tallest course that has a sliver, rounded up" with scenarios {
  job = "length 1007\ncourses 140 290 215\njoint 10 10\nstagger 0\nkerf 4\n"
    + "stone 480 140 3\nstone 421 290 3\nstone 440 215 3\n"
  with_tool(() => {
    expect heading_of(job) == """
      Proven minimum: 3 cuts.
      Warning: stone 1-3 is cut to only 27, in course 1.
      Warning: stone 3-3 is cut to only 107, in course 3.
      To forbid such slivers, add the line 'shortest 108'.
      """
  })
}

test "a whole stone is never a sliver" with scenarios {
  job = "length 110\ncourses 200\njoint 10 10\nstagger 0\nkerf 4\nstone 50 200 2\n"
  with_tool(() => { expect heading_of(job) == "Proven minimum: 0 cuts." })
}

// Doors and windows

test "a door's jambs line up, with no joint beside them" with scenarios {
  job = "length 2150\ncourses 200 150\njoint 10 10\nstagger 100\nkerf 4\nopening 440 1340 1 2\n"
    + "stone 440 200 1\nstone 400 200 2\nstone 440 150 1\nstone 810 150 1\n"
  expect_run(job, CommandResult {
    stdout: """
      Proven minimum: 0 cuts.

      Course 1, height 200
        stone    from    to  length  joint
        1-1         0   440     440      -
        opening   440  1340     900      -
        2-1      1340  1740     400     10
        2-2      1750  2150     400      -

      Course 2, height 150
        stone    from    to  length  joint
        3-1         0   440     440      -
        opening   440  1340     900      -
        4-1      1340  2150     810      -

      Cutting list: none

      Stones left over: none

      """,
  })
}

test "each side of an opening has its own joints" with scenarios {
  job = "length 2742\ncourses 200\njoint 8 12\nstagger 100\nkerf 4\nopening 812 1522 1 1\n"
    + "stone 400 200 6\n"
  expect_run(job, CommandResult {
    stdout: """
      Proven minimum: 0 cuts.

      Course 1, height 200
        stone    from    to  length  joint
        1-1         0   400     400     12
        1-2       412   812     400      -
        opening   812  1522     710      -
        1-3      1522  1922     400     10
        1-4      1932  2332     400     10
        1-5      2342  2742     400      -

      Cutting list: none

      Stones left over
        lot  height  length  count
        1       200     400      1

      """,
  })
}

test "a joint keeps the stagger from the corners under and over a window" with scenarios {
  job = "length 1500\ncourses 200 150 100\njoint 10 10\nstagger 100\nkerf 4\nopening 500 980 2 2\n"
    + "stone 450 200 1\nstone 1040 200 1\nstone 1600 200 1\nstone 500 150 1\n"
    + "stone 520 150 1\nstone 890 100 1\nstone 600 100 1\n"
  expect_run(job, CommandResult {
    stdout: """
      Proven minimum: 1 cut.

      Course 1, height 200
        stone  from    to  length  joint
        3-1       0  1500    1500      -  cut

      Course 2, height 150
        stone    from    to  length  joint
        4-1         0   500     500      -
        opening   500   980     480      -
        5-1       980  1500     520      -

      Course 3, height 100
        stone  from    to  length  joint
        7-1       0   600     600     10
        6-1     610  1500     890      -

      Cutting list
        stone  height  length  cut to  offcut  course
        3-1       200    1600    1500      96       1

      Stones left over
        lot  height  length  count
        1       200     450      1
        2       200    1040      1

      """,
  })
}

test "with no mortar and no kerf, a cut may take off just 1 at a jamb" with scenarios {
  job = "length 1399\ncourses 200\njoint 0 0\nstagger 0\nkerf 0\nopening 399 599 1 1\n"
    + "stone 400 200 3\n"
  expect_run(job, CommandResult {
    stdout: """
      Proven minimum: 1 cut.

      Course 1, height 200
        stone    from    to  length  joint
        1-1         0   399     399      -  cut
        opening   399   599     200      -
        1-2       599   999     400      0
        1-3       999  1399     400      -

      Cutting list
        stone  height  length  cut to  offcut  course
        1-1       200     400     399       1       1

      Stones left over: none

      """,
  })
}

// Lintels

test "a whole stone serves as a lintel" with scenarios {
  job = "length 2000\ncourses 200 200\njoint 10 10\nstagger 100\nkerf 4\nopening 400 1300 1 1 150\n"
    + "stone 400 200 1\nstone 700 200 1\nstone 1200 200 1\nstone 240 200 1\n"
    + "stone 540 200 1\n"
  expect_run(job, CommandResult {
    stdout: """
      Proven minimum: 0 cuts.

      Course 1, height 200
        stone    from    to  length  joint
        1-1         0   400     400      -
        opening   400  1300     900      -
        2-1      1300  2000     700      -

      Course 2, height 200
        stone  from    to  length  joint
        4-1       0   240     240     10
        3-1     250  1450    1200     10  lintel
        5-1    1460  2000     540      -

      Cutting list: none

      Stones left over: none

      """,
  })
}

test "one cut lintel serves two openings, and a narrow pier is a sliver" with scenarios {
  job = "length 1900\ncourses 200 150\njoint 10 10\nstagger 75\nkerf 4\nopening 880 1500 1 1 80\n"
    + "opening 300 800 1 1 80\nstone 300 200 2\nstone 400 200 1\nstone 2000 150 1\n"
  expect_run(job, CommandResult {
    stdout: """
      Proven minimum: 2 cuts.
      Warning: stone 1-2 is cut to only 80, in course 1.
      To forbid such slivers, add the line 'shortest 100'.

      Course 1, height 200
        stone    from    to  length  joint
        1-1         0   300     300      -
        opening   300   800     500      -
        1-2       800   880      80      -  cut
        opening   880  1500     620      -
        2-1      1500  1900     400      -

      Course 2, height 150
        stone  from    to  length  joint
        3-1       0  1900    1900      -  cut lintel

      Cutting list
        stone  height  length  cut to  offcut  course
        1-2       200     300      80     216       1
        3-1       150    2000    1900      96       2

      Stones left over: none

      """,
  })
}

test "just enough lintels are enough" with scenarios {
  job = "length 4420\ncourses 200 150\njoint 10 10\nstagger 100\nkerf 4\n"
    + "opening 150 1050 1 1 150\nopening 1700 2300 1 1\nopening 3270 4270 1 1 150\n"
    + "stone 150 200 2\nstone 650 200 1\nstone 970 200 1\n"
    + "stone 1200 150 1\nstone 1300 150 1\nstone 880 150 1\nstone 1010 150 1\n"
  expect_run(job, CommandResult {
    stdout: """
      Proven minimum: 0 cuts.

      Course 1, height 200
        stone    from    to  length  joint
        1-1         0   150     150      -
        opening   150  1050     900      -
        2-1      1050  1700     650      -
        opening  1700  2300     600      -
        3-1      2300  3270     970      -
        opening  3270  4270    1000      -
        1-2      4270  4420     150      -

      Course 2, height 150
        stone  from    to  length  joint
        4-1       0  1200    1200     10  lintel
        6-1    1210  2090     880     10
        7-1    2100  3110    1010     10
        5-1    3120  4420    1300      -  lintel

      Cutting list: none

      Stones left over: none

      """,
  })
}

test "two lintels may have just the thinnest joint between them" with scenarios {
  expect_run(ordinary.twin_doors(310), CommandResult {
    stdout: """
      Proven minimum: 0 cuts.

      Course 1, height 200
        stone    from    to  length  joint
        1-1         0   150     150      -
        opening   150  1050     900      -
        2-1      1050  1360     310      -
        opening  1360  2260     900      -
        1-2      2260  2410     150      -

      Course 2, height 150
        stone  from    to  length  joint
        3-1       0  1200    1200     10  lintel
        3-2    1210  2410    1200      -  lintel

      Cutting list: none

      Stones left over: none

      """,
  })
}

test "a lintel stops at the wall's end, however near the corner is" with scenarios {
  job = "length 1600\ncourses 200 150\njoint 10 10\nstagger 150\nkerf 4\nopening 120 1020 1 1 100\n"
    + "stone 120 200 1\nstone 580 200 1\nstone 1170 150 1\nstone 420 150 1\n"
  expect_run(job, CommandResult {
    stdout: """
      Proven minimum: 0 cuts.

      Course 1, height 200
        stone    from    to  length  joint
        1-1         0   120     120      -
        opening   120  1020     900      -
        2-1      1020  1600     580      -

      Course 2, height 150
        stone  from    to  length  joint
        3-1       0  1170    1170     10  lintel
        4-1    1180  1600     420      -

      Cutting list: none

      Stones left over: none

      """,
  })
}
