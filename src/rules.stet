// The mason's rules, stated once for proofs, and the check that every plan has to pass. The check
// shares no code with the search, so a bug in the search can't get a bad plan printed.
import ./job { Job }
import ./plan { Piece, Plan, Stone }

// The piece comes from a stone on hand of this height, either whole or with room for the saw.
pub spec fn comes_from_stock(job: Job, height: Int, piece: Piece) -> Bool {
  lot = job.lots.get(piece.stone.lot) else return false
  length = piece.end - piece.start
  piece.stone.unit < lot.count
    and lot.height == height
    and (length == lot.length or (job.shortest_cut() <= length and length + job.kerf <= lot.length))
}

// The course runs from end to end in stones of this height, with every joint in tolerance.
pub spec fn fills_wall(job: Job, height: Int, course: [Piece]) -> Bool {
  course.size > 0
    and course[0].start == 0
    and course[course.size - 1].end == job.length
    and (every piece in course { comes_from_stock(job, height, piece) })
    and every i in 1..course.size {
      job.thinnest_joint <= course[i].start - course[i - 1].end <= job.thickest_joint
    }
}

// The clear distance between the joints to the left of `upper[i]` and `lower[j]`, which is 0 if
// they overlap.
pub spec fn joint_distance(upper: [Piece], i: Int, lower: [Piece], j: Int) -> Int {
  require 1 <= i < upper.size, 1 <= j < lower.size

  max(0, max(upper[i - 1].end - lower[j].start, lower[j - 1].end - upper[i].start))
}

pub spec fn is_staggered(job: Job, upper: [Piece], lower: [Piece]) -> Bool {
  every i in 1..upper.size {
    every j in 1..lower.size { joint_distance(upper, i, lower, j) >= job.stagger }
  }
}

pub spec fn uses_no_stone_twice(pieces: [Piece]) -> Bool {
  every i in 0..pieces.size {
    every j in 0..i { pieces[i].stone != pieces[j].stone }
  }
}

pub spec fn is_sound(job: Job, plan: Plan) -> Bool {
  plan.courses.size == job.heights.size
    and (every c in 0..plan.courses.size { fills_wall(job, job.heights[c], plan.courses[c]) })
    and (every c in 1..plan.courses.size {
      is_staggered(job, plan.courses[c], plan.courses[c - 1])
    })
    and uses_no_stone_twice(plan.courses.flat_map(course => course))
}

// The piece isn't the whole of its stone.
pub spec fn is_sawn(job: Job, piece: Piece) -> Bool {
  job.lots.get(piece.stone.lot) is some(lot) and piece.end - piece.start != lot.length
}

pub spec fn cuts_in(job: Job, pieces: [Piece]) -> Int {
  claim result >= 0

  pieces.count(piece => is_sawn(job, piece))
}

pub spec fn total_cuts(job: Job, courses: [List<Piece>]) -> Int {
  claim result >= 0

  courses.sum(course => cuts_in(job, course))
}

// No sound plan has fewer cuts.
pub spec fn takes_at_least(job: Job, cuts: Int) -> Bool {
  every plan: Plan {
    if is_sound(job, plan) { cuts <= total_cuts(job, plan.courses) }
  }
}

pub spec fn has_no_plan(job: Job) -> Bool {
  every plan: Plan { not is_sound(job, plan) }
}

// The courses have the same stones, in the same order and at the same lengths.
pub spec fn has_same_pieces(one: [Piece], other: [Piece]) -> Bool {
  one.size == other.size and every i in 0..one.size {
    one[i].stone == other[i].stone and one[i].end - one[i].start == other[i].end - other[i].start
  }
}

pub spec fn has_same_courses(one: Plan, other: Plan) -> Bool {
  one.courses.size == other.courses.size
    and every c in 0..one.courses.size { has_same_pieces(one.courses[c], other.courses[c]) }
}

// A course's thickest joint less its thinnest.
pub spec fn spread(course: [Piece]) -> Int {
  joints = range_list(1, course.size).map(i => course[i].start - course[i - 1].end)
  (joints.max() else 0) - (joints.min() else 0)
}

// `other` moves the stones of course `c`, and keeps the rules with the rest where they are.
pub spec fn is_alternative(job: Job, plan: Plan, c: Int, other: [Piece]) -> Bool {
  has_same_pieces(other, plan.course(c))
    and fills_wall(job, job.heights.get(c) else 0, other)
    and is_staggered(job, other, plan.course(c - 1))
    and is_staggered(job, plan.course(c + 1), other)
}

// The course's joints couldn't be made more even by moving its stones alone.
pub spec fn is_even(job: Job, plan: Plan, c: Int) -> Bool {
  every other: List<Piece> {
    if is_alternative(job, plan, c, other) { spread(plan.course(c)) <= spread(other) }
  }
}

fn check_piece(job: Job, height: Int, piece: Piece) -> Bool {
  claim result == comes_from_stock(job, height, piece)

  lot = job.lots.get(piece.stone.lot) else return false
  if piece.stone.unit >= lot.count or lot.height != height { return false }
  piece.length() == lot.length or job.shortest_cut() <= piece.length() <= lot.length - job.kerf
}

fn check_course(job: Job, height: Int, course: [Piece]) -> Bool {
  claim result == fills_wall(job, height, course)

  if course.is_empty() { return false }
  if course[0].start != 0 or course[course.size - 1].end != job.length { return false }
  for i in 1..course.size {
    joint = course[i].start - course[i - 1].end
    if joint < job.thinnest_joint or joint > job.thickest_joint { return false }
  }

  course.all(piece => check_piece(job, height, piece))
}

spec fn runs_rightward(course: [Piece]) -> Bool {
  every j in 0..course.size {
    every i in 0..=j {
      course[i].start <= course[j].start and course[i].end <= course[j].end
    }
  }
}

// No two pieces of a course are in the same place, and none sticks out of the wall.
pub proof fn pieces_keep_apart(job: Job, height: Int, course: [Piece]) {
  require fills_wall(job, height, course)
  claim every piece in course { 0 <= piece.start < piece.end <= job.length }
  claim every j in 0..course.size {
    every i in 0..j { course[i].end <= course[j].start }
  }
}

// The lower course's joints are in order, so each upper joint is compared with just the nearest.
fn check_stagger(job: Job, upper: [Piece], lower: [Piece]) -> Bool {
  proved require runs_rightward(upper), runs_rightward(lower)
  claim result == is_staggered(job, upper, lower)

  if job.stagger == 0 { return true }
  var next = 1  // The first lower joint that isn't well to the left of the upper one.
  for i in 1..upper.size {
    invariant every j in 1..next {
      j < lower.size and lower[j].start + job.stagger <= upper[i - 1].end
    }

    while next < lower.size and lower[next].start + job.stagger <= upper[i - 1].end { next += 1 }
    if next < lower.size and lower[next - 1].end < upper[i].start + job.stagger { return false }
  }

  true
}

fn check_stones_differ(pieces: [Piece]) -> Bool {
  claim result == uses_no_stone_twice(pieces)

  var used = Set<Stone>()
  for at, piece in pieces {
    invariant every stone: Stone {
      used.has(stone) == any i in 0..at { pieces[i].stone == stone }
    }

    if used.has(piece.stone) { return false }
    used.add(piece.stone)
  }

  true
}

pub fn check(job: Job, plan: Plan) -> Bool {
  // It accepts every sound plan, and no other.
  claim result == is_sound(job, plan)

  if plan.courses.size != job.heights.size { return false }
  for c, course in plan.courses {
    if not check_course(job, job.heights[c], course) { return false }
  }

  for c in 1..plan.courses.size {
    // Both courses have passed, so their pieces are in order, as the stagger's check needs.
    proof pieces_keep_apart(job, job.heights[c], plan.courses[c])
    proof pieces_keep_apart(job, job.heights[c - 1], plan.courses[c - 1])
    if not check_stagger(job, plan.courses[c], plan.courses[c - 1]) { return false }
  }

  check_stones_differ(plan.courses.flat_map(course => course))
}
