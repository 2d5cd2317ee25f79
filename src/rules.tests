import ./job { Length, Lot }
import ./job_file
import ./planted

const wall = "length 810\ncourses 200 200\njoint 8 12\nstagger 100\nkerf 4\nshortest 50\n"

fn sample_job() -> Job { job_file.parse(wall + "stone 400 200 5\nstone 400 100") }

fn piece(unit: Size, start: Int, end: Int) -> Piece {
  Piece { stone: Stone { lot: 0, unit }, start, end }
}

// Two whole stones, under a whole one between two cut ones.
fn sample_plan() -> Plan {
  Plan {
    courses: [
      [piece(0, 0, 400), piece(1, 410, 810)],
      [piece(2, 0, 195), piece(3, 205, 605), piece(4, 615, 810)],
    ],
  }
}

fn accepts_top(course: List<Piece>) -> Bool {
  check(sample_job(), Plan { courses: [sample_plan().courses[0], course] })
}

// Whether the check accepts a top course whose two joints have these edges.
fn accepts_edges(a: Int, b: Int, c: Int, d: Int) -> Bool {
  accepts_top([piece(2, 0, a), piece(3, b, c), piece(4, d, 810)])
}

test "a sound plan passes" {
  expect check(sample_job(), sample_plan())
  expect sample_plan().cut_count(sample_job()) == 2
}

test "every course has to be there, and reach both ends" {
  expect not check(sample_job(), Plan { courses: [sample_plan().courses[0]] })
  expect not accepts_top([])
  expect not accepts_top([piece(2, 1, 195), piece(3, 205, 605), piece(4, 615, 810)])
  expect not accepts_top([piece(2, 0, 195), piece(3, 205, 605), piece(4, 615, each(809, 811))])
}

test "joints may reach their tolerance, and not pass it" {
  expect accepts_edges(197, 205, 605, 617)
  expect not accepts_edges(198, 205, 605, 617)
  expect not accepts_edges(197, 205, 605, 618)
}

test "the stagger is measured from edge to edge, on both sides" {
  expect accepts_edges(290, 300, 510, 520)
  expect not accepts_edges(291, 301, 510, 520)
  expect not accepts_edges(290, 300, 509, 519)
}

test "with no stagger, joints may line up" {
  plan = Plan { courses: [sample_plan().courses[0], [piece(2, 0, 400), piece(3, 410, 810)]] }
  expect check(Job { ..sample_job(), stagger: 0 }, plan)
  expect not check(Job { ..sample_job(), stagger: 1 }, plan)
}

test "a cut leaves room for the saw, and no stone grows" {
  expect accepts_edges(195, 205, 601, 611)
  end = each(602, 604, 606)
  expect not accepts_edges(195, 205, end, end + 10)
}

test "a cut piece can't be below the shortest allowed" {
  expect check(Job { ..sample_job(), shortest: 195 }, sample_plan())
  expect not check(Job { ..sample_job(), shortest: 196 }, sample_plan())
}

test "a stone can't be used twice, be missing or have another height" {
  var plan = sample_plan()
  (lot, unit) = each((0, 0), (0, 2), (0, 5), (2, 0), (1, 0))
  plan.courses[1][1].stone = Stone { lot, unit }
  expect not check(sample_job(), plan)
}

// A wall of 2,000 with a stagger of 100, whose stones are cut from long ones.
fn wall_with(courses: Size, take openings: List<Opening>) -> Job {
  lots: List<Lot> = [Lot { length: 3000, height: 200, count: 99 }]
  heights: List<Length> = List.filled(courses, 200)
  Job { ..sample_job(), length: 2000, heights, shortest: none, lots, openings }
}

// Whether the check accepts courses whose gaps have these edges.
fn accepts_gaps(job: Job, gaps: [List<Int>]) -> Bool {
  courses = List.filled_by(gaps.size, c => {
    edges = [0] + gaps[c] + [2000]
    List.filled_by(edges.size / 2, i => piece(10 * c + i, edges[2 * i], edges[2 * i + 1]))
  })

  check(job, Plan { courses })
}

test "an opening is left empty, with stone flush against both jambs" {
  job = wall_with(2, [Opening { from: 500, to: 1400, first: 0, last: 1 }])
  expect accepts_gaps(job, [[500, 1400], [450, 460, 500, 1400]])
  expect not accepts_gaps(job, [[500, 1400], []])
  expect not accepts_gaps(job, [[500, 1400], [each(490, 499, 501), 1400]])
  expect not accepts_gaps(job, [[500, 1400], [500, each(1399, 1401, 1410)]])
  expect not accepts_gaps(wall_with(1, []), [[500, 1400]])
}

test "a narrow opening isn't a joint, and joints keep the stagger across it" {
  job = wall_with(2, [Opening { from: 500, to: 510, first: 0, last: 1 }])
  expect accepts_gaps(job, [[450, 460, 500, 510], [500, 510, 560, 570]])
  expect not accepts_gaps(job, [[450, 460, 500, 510], [500, 510, 559, 569]])
}

test "joints under and over an opening keep the stagger from both jambs" {
  job = wall_with(3, [Opening { from: 500, to: 1400, first: 1, last: 1 }])
  clear = each(390, 600, 1290, 1500)
  expect accepts_gaps(job, [[clear, clear + 10], [500, 1400], [clear, clear + 10]])

  near = each(391, 495, 599, 1291, 1499)
  expect not accepts_gaps(job, [[near, near + 10], [500, 1400], []])
  expect not accepts_gaps(job, [[], [500, 1400], [near, near + 10]])
  expect accepts_gaps(Job { ..job, stagger: 0 }, [[near, near + 10], [500, 1400], []])
}

test "a stone lintel is one piece with its full bearing" {
  job = wall_with(2, [Opening { from: 500, to: 1400, first: 0, last: 0, bearing: 150 }])
  expect accepts_gaps(job, [[500, 1400], [340, 350, 1550, 1560]])
  expect not accepts_gaps(job, [[500, 1400], [341, 351, 1550, 1560]])
  expect not accepts_gaps(job, [[500, 1400], [340, 350, 1549, 1559]])
  expect not accepts_gaps(job, [[500, 1400], [900, 910]])
}

test "a planted wall passes" (seed: u64) {
  known = planted.wall(seed, has_openings: each(false, true))
  expect check(known.job, known.plan)
  expect known.plan.cut_count(known.job) == known.cuts().sum()
}
