// Why a course that keeps the rules fills its outline, a stretch at a time.
part of outline

// A joint with these edges keeps out of the lintels, and clear of the corners, in course `c`.
spec fn is_allowed(job: Job, c: Int, left: Int, right: Int) -> Bool {
  every opening in job.openings { respects(job, opening, c, left, right) }
}

spec fn respects(job: Job, opening: Opening, c: Int, left: Int, right: Int) -> Bool {
  (if c == opening.last + 1 and opening.bearing is some(bearing) {
    right <= opening.from - bearing or opening.to + bearing <= left
  } else {
    true
  })
    and if job.stagger > 0 and (c == opening.first - 1 or c == opening.last + 1) {
      (right <= opening.from - job.stagger or opening.from + job.stagger <= left)
        and (right <= opening.to - job.stagger or opening.to + job.stagger <= left)
    } else {
      true
    }
}

spec fn parts_stretches(opening: Opening, stretches: [Span], k: Int) -> Bool {
  1 <= k < stretches.size
    and stretches[k - 1].high == opening.from
    and stretches[k].low == opening.to
}

pub proof fn stretch_is_found(stretches: [Span], k: Int, start: Int) {
  require are_apart(stretches), 0 <= k < stretches.size
  require stretches[k].low <= start < stretches[k].high
  claim stretch_at(stretches, start) == k
}

proof fn opening_is_left(job: Job, c: Int, stretches: [Span], course: [Piece], k: Int) {
  require are_stretches(job, c, stretches),
    rules.fills_wall(job, c, course),
    1 <= k < stretches.size
  claim any i in 1..course.size {
    course[i - 1].end == stretches[k - 1].high
      and course[i].start == stretches[k].low
      and not rules.is_joint(job, c, course, i)
  }

  claim every piece in course {
    piece.end <= stretches[k - 1].high or stretches[k].low <= piece.start
  }

  rules.openings_stay_clear(job, c, course)
}

proof fn piece_is_inside(job: Job, c: Int, stretches: [Span], course: [Piece], i: Int) {
  require are_stretches(job, c, stretches), rules.fills_wall(job, c, course), 0 <= i < course.size
  claim is_inside(stretches, course[i])

  rules.pieces_keep_apart(job, c, course)
}

proof fn piece_follows(job: Job, c: Int, stretches: [Span], course: [Piece], i: Int) {
  require are_stretches(job, c, stretches), rules.fills_wall(job, c, course), 1 <= i < course.size
  claim follows(stretches, course[i - 1], course[i])
  claim has_joint(stretches, course, i) == rules.is_joint(job, c, course, i)

  rules.pieces_keep_apart(job, c, course)
  (k, n) = (stretch_at(stretches, course[i - 1].start), stretch_at(stretches, course[i].start))
  if k < n { opening_is_left(job, c, stretches, course, k + 1) }
}

pub proof fn stretches_are_filled(job: Job, c: Int, stretches: [Span], course: [Piece]) {
  require are_stretches(job, c, stretches), rules.fills_wall(job, c, course)
  claim fill(stretches, course)
  claim every i in 1..course.size {
    has_joint(stretches, course, i) == rules.is_joint(job, c, course, i)
  }

  prove every i, piece in course { is_inside(stretches, piece) } by {
    piece_is_inside(job, c, stretches, course, i)
  }

  prove every i in 1..course.size {
    follows(stretches, course[i - 1], course[i])
      and has_joint(stretches, course, i) == rules.is_joint(job, c, course, i)
  } by {
    piece_follows(job, c, stretches, course, i)
  }
}

pub proof fn joint_is_allowed(job: Job, c: Int, course: [Piece], i: Int) {
  require rules.is_sound_course(job, c, course), rules.is_joint(job, c, course, i)
  claim 1 <= i < course.size and is_allowed(job, c, course[i - 1].end, course[i].start)
  claim 0 <= course[i - 1].end <= course[i].start <= job.length

  rules.pieces_keep_apart(job, c, course)
}

pub proof fn is_filled(job: Job, c: Int, outline: Outline, course: [Piece]) {
  require outline.describes(job, c), rules.is_sound_course(job, c, course)
  claim outline.is_filled_by(job, course)
  claim every i in 1..course.size {
    has_joint(outline.stretches, course, i) == rules.is_joint(job, c, course, i)
  }

  stretches_are_filled(job, c, outline.stretches, course)
  prove every i in 1..course.size {
    if rules.is_joint(job, c, course, i) {
      encloses(outline.rooms, course[i - 1].end, course[i].start)
    }
  } by {
    joint_is_allowed(job, c, course, i)
  }
}

pub proof fn pieces_are_in_order(stretches: [Span], course: [Piece]) {
  require fill(stretches, course)
  claim every j in 0..course.size {
    every i in 0..j { course[i].end <= course[j].start }
  }
}

pub proof fn ends_are_filled(stretches: [Span], course: [Piece]) {
  require fill(stretches, course)
  claim stretch_at(stretches, course[0].start) == 0
  claim stretch_at(stretches, course[course.size - 1].start) == stretches.size - 1
}

// The pieces of a stretch come one after another, and run from its one end to the other.
pub proof fn stretch_is_filled(stretches: [Span], course: [Piece], k: Int) {
  require fill(stretches, course), 0 <= k < stretches.size

  spec first = first_in(stretches, course, k)
  spec end = first_in(stretches, course, k + 1)
  claim 0 <= first < end <= course.size
  claim (k > 0 or first == 0) and (k + 1 < stretches.size or end == course.size)
  claim course[first].start == stretches[k].low and course[end - 1].end == stretches[k].high
  claim every i, piece in course {
    (stretch_at(stretches, piece.start) == k) == (first <= i < end)
  }

  pieces_are_in_order(stretches, course)
}

proof fn stretch_is_the_same(job: Job, c: Int, one: [Span], other: [Span], k: Int) {
  require are_stretches(job, c, one), are_stretches(job, c, other), 0 <= k < one.size
  decreases k
  claim k < other.size and one[k] == other[k]

  if k > 0 { stretch_is_the_same(job, c, one, other, k - 1) }
}

// There's only one way to split a course into stretches.
pub proof fn stretches_are_the_same(job: Job, c: Int, one: Outline, other: Outline) {
  require one.describes(job, c), other.describes(job, c)
  claim one.stretches == other.stretches and are_apart(one.stretches)

  stretch_is_the_same(job, c, other.stretches, one.stretches, other.stretches.size - 1)
}
