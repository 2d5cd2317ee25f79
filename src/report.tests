import ./job_file
import ./obstacle { Lack }
import ./planted
import ./readback

fn sample_job() -> Job {
  job_file.parse("length 700\ncourses 90\njoint 8 12\nstagger 0\nkerf 4\nstone 400 90 3")
}

fn sample_plan() -> Plan {
  first = Piece { stone: Stone { lot: 0, unit: 0 }, start: 0, end: 400 }
  second = Piece { stone: Stone { lot: 0, unit: 1 }, start: 411, end: 700 }
  Plan { courses: [[first, second]] }
}

test "a plan shows each stone's position, the cutting list and what's left" {
  expect write(sample_job(), :proven_minimum(sample_plan())) == """
    Proven minimum: 1 cut.

    Course 1, height 90
      stone  from   to  length  joint
      1-1       0  400     400     11
      1-2     411  700     289      -  cut

    Cutting list
      stone  height  length  cut to  offcut  course
      1-2        90     400     289     107       1

    Stones left over
      lot  height  length  count
      1        90     400      1

    """
}

test "a plan that isn't proven says so" {
  expect write(sample_job(), :best_found(sample_plan(), 0)).lines()[..2] == [
    "Best found: 1 cut, which isn't a proven minimum.",
    "Any plan needs at least 0 cuts. A higher --effort may close the gap.",
  ]
}

test "a planted wall's report reads back as its plan" (seed: u64) {
  wall = planted.wall(seed, has_openings: each(false, true))
  cuts = wall.cuts().sum()
  proven = write(wall.job, :proven_minimum(wall.plan))
  expect proven.starts_with("Proven minimum: {cuts} cut")
  expect readback.checked_plan(wall.job, proven) == wall.plan

  unproven = write(wall.job, :best_found(wall.plan, cuts / 2))
  expect unproven.starts_with("Best found: {cuts} cut")
  expect unproven.lines()[1].starts_with("Any plan needs at least {cuts / 2} cut")
  expect readback.checked_plan(wall.job, unproven) == wall.plan
}

test "a search that gave up says so" {
  expect write(sample_job(), :gave_up)
    == "Gave up: no plan was found, but there may be one. Try a higher --effort.\n"
}

test "a wall that can't be staggered is told of both stones that would help" {
  one = Lack { course: 1, needed: 402, longest: 400 }
  other = Lack { course: 0, needed: 4592, longest: 600 }
  expect explain(:cannot_bridge(one, other))
    == "to stagger their joints, course 2 needs a stone at least 402 long "
      + "or course 1 one at least 4592 long, and their longest are 400 and 600"
}

test "the reasons that are about length don't mention offcuts" {
  lack = Lack { course: 0, needed: 402, longest: 400 }
  reason = each(Obstacle.too_little_stone(90, 35), Obstacle.cannot_bridge(lack, lack))
  expect write(sample_job(), :impossible(reason)) == "Impossible: {explain(reason)}.\n"
}

test explain {
  :too_few_stones(90, 2, 1)     => "the courses of height 90 take at least 2 stones, and there is only 1"
  :too_little_stone(90, 35)     => "the stones of height 90 fall short of their courses by 35, even with the thickest joints"
  :too_few_stones(90, 120, 119) => "the courses of height 90 take at least 120 stones, and there are only 119"
  :no_layout(0, 0)              => "every way to lay course 1 breaks a rule or runs out of stones"
  :no_layout(1, 3)              => "every way to lay courses 2 to 4 breaks a rule or runs out of stones"
}
