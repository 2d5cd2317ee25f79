// The mason's rules, stated once for proofs, and the check that every plan has to pass. The check
// shares some small helpers with the search, such as `Opening.bearing_span_in` and
// `Opening.borders`. But it's proved to pass just the plans that keep the rules, which are stated
// without those two, so a bug in the search can't get a bad plan printed.
import ./job { Job, Opening }
import ./plan { Piece, Plan, Stone }

// The piece comes from a stone on hand of this height, either whole or with room for the saw.
pub spec fn comes_from_stock(job: Job, height: Int, piece: Piece) -> Bool {
  lot = job.lots.get(piece.stone.lot) else return false
  length = piece.end - piece.start
  piece.stone.unit < lot.count
    and lot.height == height
    and (length == lot.length or (job.shortest_cut() <= length and length + job.kerf <= lot.length))
}

// The opening runs through course `c`, with a piece flush against each jamb. The second is `i`.
pub spec fn lies_before(opening: Opening, c: Int, course: [Piece], i: Int) -> Bool {
  require 1 <= i < course.size

  opening.first <= c <= opening.last
    and course[i - 1].end == opening.from
    and course[i].start == opening.to
}

// What's to the left of piece `i` is a joint, and not an opening.
pub spec fn is_joint(job: Job, c: Int, course: [Piece], i: Int) -> Bool {
  1 <= i < course.size and every opening in job.openings { not lies_before(opening, c, course, i) }
}

pub spec fn is_unbroken(job: Job, c: Int) -> Bool {
  every opening in job.openings { not (opening.first <= c <= opening.last) }
}

// Course `c` runs from end to end in stones of its height. It leaves a gap for each of its
// openings, and every other gap is a joint in tolerance.
pub spec fn fills_wall(job: Job, c: Int, course: [Piece]) -> Bool {
  height = job.heights.get(c) else return false
  course.size > 0
    and course[0].start == 0
    and course[course.size - 1].end == job.length
    and (every piece in course { comes_from_stock(job, height, piece) })
    and (every opening in job.openings {
      if opening.first <= c <= opening.last {
        any i in 1..course.size { lies_before(opening, c, course, i) }
      }
    })
    and every i in 1..course.size {
      if is_joint(job, c, course, i) {
        job.thinnest_joint <= course[i].start - course[i - 1].end <= job.thickest_joint
      }
    }
}

// The distance from a jamb to the nearer edge of the joint to the left of piece `i`, which is 0 if
// the joint lies across it.
pub spec fn jamb_distance(course: [Piece], i: Int, jamb: Int) -> Int {
  require 1 <= i < course.size

  max(0, max(course[i - 1].end - jamb, jamb - course[i].start))
}

// If the course is just under or just over the opening, its joints keep the stagger from the jambs.
pub spec fn clears_corners(job: Job, opening: Opening, c: Int, course: [Piece]) -> Bool {
  every i in 1..course.size {
    if (c == opening.first - 1 or c == opening.last + 1) and is_joint(job, c, course, i) {
      jamb_distance(course, i, opening.from) >= job.stagger
        and jamb_distance(course, i, opening.to) >= job.stagger
    }
  }
}

// If the course is just over an opening with a bearing, one piece covers it and both bearings.
pub spec fn has_lintel(opening: Opening, c: Int, course: [Piece]) -> Bool {
  bearing = opening.bearing else return true
  c != opening.last + 1 or any piece in course {
    piece.start <= opening.from - bearing and opening.to + bearing <= piece.end
  }
}

// The course keeps every rule that doesn't depend on the other courses.
pub spec fn is_sound_course(job: Job, c: Int, course: [Piece]) -> Bool {
  fills_wall(job, c, course) and every opening in job.openings {
    clears_corners(job, opening, c, course) and has_lintel(opening, c, course)
  }
}

// The clear distance between the joints to the left of `upper[i]` and `lower[j]`, which is 0 if
// they overlap.
pub spec fn joint_distance(upper: [Piece], i: Int, lower: [Piece], j: Int) -> Int {
  require 1 <= i < upper.size, 1 <= j < lower.size

  max(0, max(upper[i - 1].end - lower[j].start, lower[j - 1].end - upper[i].start))
}

// `upper` is course `c`, and `lower` is the one below it.
pub spec fn is_staggered(job: Job, c: Int, upper: [Piece], lower: [Piece]) -> Bool {
  every i in 1..upper.size {
    every j in 1..lower.size {
      if is_joint(job, c, upper, i) and is_joint(job, c - 1, lower, j) {
        joint_distance(upper, i, lower, j) >= job.stagger
      }
    }
  }
}

pub spec fn uses_no_stone_twice(pieces: [Piece]) -> Bool {
  every i in 0..pieces.size {
    every j in 0..i { pieces[i].stone != pieces[j].stone }
  }
}

pub spec fn is_sound(job: Job, plan: Plan) -> Bool {
  plan.courses.size == job.heights.size
    and (every c in 0..plan.courses.size { is_sound_course(job, c, plan.courses[c]) })
    and (every c in 1..plan.courses.size {
      is_staggered(job, c, plan.courses[c], plan.courses[c - 1])
    })
    and uses_no_stone_twice(plan.courses.flat_map(course => course))
}

// The piece isn't the whole of its stone.
pub spec fn is_sawn(job: Job, piece: Piece) -> Bool {
  job.lots.get(piece.stone.lot) is some(lot) and piece.end - piece.start != lot.length
}

pub spec fn cuts_in(job: Job, pieces: [Piece]) -> Int {
  claim result >= 0

  pieces.count(piece => is_sawn(job, piece))
}

pub spec fn total_cuts(job: Job, courses: [List<Piece>]) -> Int {
  claim result >= 0

  courses.sum(course => cuts_in(job, course))
}

// No sound plan has fewer cuts.
pub spec fn takes_at_least(job: Job, cuts: Int) -> Bool {
  every plan: Plan {
    if is_sound(job, plan) { cuts <= total_cuts(job, plan.courses) }
  }
}

pub spec fn has_no_plan(job: Job) -> Bool {
  every plan: Plan { not is_sound(job, plan) }
}

// The courses have the same stones, in the same order and at the same lengths.
pub spec fn has_same_pieces(one: [Piece], other: [Piece]) -> Bool {
  one.size == other.size and every i in 0..one.size {
    one[i].stone == other[i].stone and one[i].end - one[i].start == other[i].end - other[i].start
  }
}

pub spec fn has_same_courses(one: Plan, other: Plan) -> Bool {
  one.courses.size == other.courses.size
    and every c in 0..one.courses.size { has_same_pieces(one.courses[c], other.courses[c]) }
}

// A course's thickest joint less its thinnest, on whichever sides of its openings they are.
pub spec fn spread(job: Job, c: Int, course: [Piece]) -> Int {
  joints = range_list(1, course.size)
    .filter(i => is_joint(job, c, course, i))
    .map(i => course[i].start - course[i - 1].end)
  (joints.max() else 0) - (joints.min() else 0)
}

// `other` moves the stones of course `c`, and keeps the rules with the rest where they are.
pub spec fn is_alternative(job: Job, plan: Plan, c: Int, other: [Piece]) -> Bool {
  has_same_pieces(other, plan.course(c))
    and is_sound_course(job, c, other)
    and is_staggered(job, c, other, plan.course(c - 1))
    and is_staggered(job, c + 1, plan.course(c + 1), other)
}

// The course's joints couldn't be made more even by moving its stones alone.
pub spec fn is_even(job: Job, plan: Plan, c: Int) -> Bool {
  every other: List<Piece> {
    if is_alternative(job, plan, c, other) {
      spread(job, c, plan.course(c)) <= spread(job, c, other)
    }
  }
}

fn check_piece(job: Job, height: Int, piece: Piece) -> Bool {
  claim result == comes_from_stock(job, height, piece)

  lot = job.lots.get(piece.stone.lot) else return false
  if piece.stone.unit >= lot.count or lot.height != height { return false }
  piece.length() == lot.length or job.shortest_cut() <= piece.length() <= lot.length - job.kerf
}

// Tells a joint from an opening. It doesn't say whether the joint keeps the rules.
pub fn has_joint_before(job: Job, c: Int, course: [Piece], i: Int) -> Bool {
  proved require 1 <= i < course.size
  claim result == is_joint(job, c, course, i)

  not job.has_opening(c, course[i - 1].end, course[i].start)
}

fn check_filling(job: Job, c: Size, course: [Piece]) -> Bool {
  proved require c < job.heights.size
  claim result == fills_wall(job, c, course)

  if course.is_empty() { return false }
  if course[0].start != 0 or course[course.size - 1].end != job.length { return false }
  for i in 1..course.size {
    if not has_joint_before(job, c, course, i) { continue }
    joint = course[i].start - course[i - 1].end
    if joint < job.thinnest_joint or joint > job.thickest_joint { return false }
  }

  course.all(piece => check_piece(job, job.heights[c], piece))
    and job.openings.all(opening => not opening.crosses(c) or check_gap(opening, course))
}

fn check_gap(opening: Opening, course: [Piece]) -> Bool {
  claim result == any i in 1..course.size {
    course[i - 1].end == opening.from and course[i].start == opening.to
  }

  for i in 1..course.size {
    if course[i - 1].end == opening.from and course[i].start == opening.to { return true }
  }

  false
}

fn check_corners(job: Job, opening: Opening, c: Size, course: [Piece]) -> Bool {
  claim result == clears_corners(job, opening, c, course)

  if job.stagger == 0 or not opening.borders(c) { return true }
  for i in 1..course.size {
    (low, high) = (course[i - 1].end - job.stagger, course[i].start + job.stagger)
    is_near = low < opening.from < high or low < opening.to < high
    if is_near and has_joint_before(job, c, course, i) { return false }
  }

  true
}

fn check_lintel(opening: Opening, c: Size, course: [Piece]) -> Bool {
  claim result == has_lintel(opening, c, course)

  bearing_span = opening.bearing_span_in(c) else return true
  course.any(piece => piece.start <= bearing_span.low and bearing_span.high <= piece.end)
}

fn check_course(job: Job, c: Size, course: [Piece]) -> Bool {
  proved require c < job.heights.size
  claim result == is_sound_course(job, c, course)

  check_filling(job, c, course) and job.openings.all(opening => {
    check_corners(job, opening, c, course) and check_lintel(opening, c, course)
  })
}

// Neither edge of a piece is to the left of the same edge of an earlier one.
spec fn has_sorted_edges(course: [Piece]) -> Bool {
  every j in 0..course.size {
    every i in 0..=j {
      course[i].start <= course[j].start and course[i].end <= course[j].end
    }
  }
}

// No two pieces of a course are in the same place, and none sticks out of the wall.
pub proof fn pieces_keep_apart(job: Job, c: Int, course: [Piece]) {
  require fills_wall(job, c, course)
  claim every piece in course { 0 <= piece.start < piece.end <= job.length }
  claim every j in 0..course.size {
    every i in 0..j { course[i].end <= course[j].start }
  }
}

// No stone stands in an opening.
pub proof fn openings_stay_clear(job: Job, c: Int, course: [Piece]) {
  require fills_wall(job, c, course)
  claim every opening in job.openings {
    every piece in course {
      if opening.first <= c <= opening.last {
        piece.end <= opening.from or opening.to <= piece.start
      }
    }
  }

  pieces_keep_apart(job, c, course)
}

// The lower course's joints are in order, so each upper joint is compared with just the nearest.
fn check_stagger(job: Job, c: Size, upper: [Piece], lower: [Piece]) -> Bool {
  proved require has_sorted_edges(upper), has_sorted_edges(lower)
  claim result == is_staggered(job, c, upper, lower)

  if job.stagger == 0 { return true }
  var next = 1  // The first lower joint that isn't well to the left of the upper one.
  for i in 1..upper.size {
    invariant every j in 1..next {
      j < lower.size
        and (lower[j].start + job.stagger <= upper[i - 1].end or not is_joint(job, c - 1, lower, j))
    }

    if not has_joint_before(job, c, upper, i) { continue }
    while next < lower.size {
      is_left = lower[next].start + job.stagger <= upper[i - 1].end
      if not is_left and has_joint_before(job, c - 1, lower, next) { break }
      next += 1
    }

    if next < lower.size and lower[next - 1].end < upper[i].start + job.stagger { return false }
  }

  true
}

fn check_stones_differ(pieces: [Piece]) -> Bool {
  claim result == uses_no_stone_twice(pieces)

  var used = Set<Stone>()
  for at, piece in pieces {
    invariant every stone: Stone {
      used.has(stone) == any i in 0..at { pieces[i].stone == stone }
    }

    if used.has(piece.stone) { return false }
    used.add(piece.stone)
  }

  true
}

pub fn check(job: Job, plan: Plan) -> Bool {
  // It accepts every sound plan, and no other.
  claim result == is_sound(job, plan)

  if plan.courses.size != job.heights.size { return false }
  for c, course in plan.courses {
    invariant every done in 0..c { is_sound_course(job, done, plan.courses[done]) }

    if not check_course(job, c, course) { return false }
  }

  for c in 1..plan.courses.size {
    invariant every done in 1..c {
      is_staggered(job, done, plan.courses[done], plan.courses[done - 1])
    }

    // Both courses have passed, so their pieces are in order, as the stagger's check needs.
    proof pieces_keep_apart(job, c, plan.courses[c])
    if not check_stagger(job, c, plan.courses[c], plan.courses[c - 1]) { return false }
  }

  check_stones_differ(plan.courses.flat_map(course => course))
}
