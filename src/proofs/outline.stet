// Why a course that keeps the rules fills its outline, a stretch at a time.
part of outline

// A joint with these edges keeps out of the lintels, and clear of the corners, in course `c`.
spec fn is_allowed(job: Job, c: Int, left: Int, right: Int) -> Bool {
  every opening in job.openings { respects(job, opening, c, left, right) }
}

spec fn respects(job: Job, opening: Opening, c: Int, left: Int, right: Int) -> Bool {
  (if c == opening.last + 1 and opening.bearing is some(bearing) {
    right <= opening.from - bearing or opening.to + bearing <= left
  } else {
    true
  })
    and if job.stagger > 0 and (c == opening.first - 1 or c == opening.last + 1) {
      (right <= opening.from - job.stagger or opening.from + job.stagger <= left)
        and (right <= opening.to - job.stagger or opening.to + job.stagger <= left)
    } else {
      true
    }
}

spec fn parts_stretches(opening: Opening, stretches: [Span], k: Int) -> Bool {
  1 <= k < stretches.size
    and stretches[k - 1].high == opening.from
    and stretches[k].low == opening.to
}

pub proof fn stretch_is_found(stretches: [Span], k: Int, start: Int) {
  require are_apart(stretches), 0 <= k < stretches.size
  require stretches[k].low <= start < stretches[k].high
  claim stretch_at(stretches, start) == k
}

proof fn opening_is_left(job: Job, c: Int, stretches: [Span], course: [Piece], k: Int) {
  require are_stretches(job, c, stretches),
    rules.fills_wall(job, c, course),
    1 <= k < stretches.size
  claim any i in 1..course.size {
    course[i - 1].end == stretches[k - 1].high
      and course[i].start == stretches[k].low
      and not rules.is_joint(job, c, course, i)
  }

  claim every piece in course {
    piece.end <= stretches[k - 1].high or stretches[k].low <= piece.start
  }

  rules.openings_stay_clear(job, c, course)
}

proof fn piece_is_inside(job: Job, c: Int, stretches: [Span], course: [Piece], i: Int) {
  require are_stretches(job, c, stretches), rules.fills_wall(job, c, course), 0 <= i < course.size
  claim is_inside(stretches, course[i])

  rules.pieces_keep_apart(job, c, course)
}

proof fn piece_follows(job: Job, c: Int, stretches: [Span], course: [Piece], i: Int) {
  require are_stretches(job, c, stretches), rules.fills_wall(job, c, course), 1 <= i < course.size
  claim follows(stretches, course[i - 1], course[i])
  claim has_joint(stretches, course, i) == rules.is_joint(job, c, course, i)

  rules.pieces_keep_apart(job, c, course)
  (k, n) = (stretch_at(stretches, course[i - 1].start), stretch_at(stretches, course[i].start))
  if k < n { opening_is_left(job, c, stretches, course, k + 1) }
}

pub proof fn stretches_are_filled(job: Job, c: Int, stretches: [Span], course: [Piece]) {
  require are_stretches(job, c, stretches), rules.fills_wall(job, c, course)
  claim fill(stretches, course)
  claim every i in 1..course.size {
    has_joint(stretches, course, i) == rules.is_joint(job, c, course, i)
  }

  prove every i, piece in course { is_inside(stretches, piece) } by {
    piece_is_inside(job, c, stretches, course, i)
  }

  prove every i in 1..course.size {
    follows(stretches, course[i - 1], course[i])
      and has_joint(stretches, course, i) == rules.is_joint(job, c, course, i)
  } by {
    piece_follows(job, c, stretches, course, i)
  }
}

pub proof fn joint_is_allowed(job: Job, c: Int, course: [Piece], i: Int) {
  require rules.is_sound_course(job, c, course), rules.is_joint(job, c, course, i)
  claim 1 <= i < course.size and is_allowed(job, c, course[i - 1].end, course[i].start)
  claim 0 <= course[i - 1].end <= course[i].start <= job.length

  rules.pieces_keep_apart(job, c, course)
}

pub proof fn is_filled(job: Job, c: Int, outline: Outline, course: [Piece]) {
  require outline.describes(job, c), rules.is_sound_course(job, c, course)
  claim outline.is_filled_by(job, course)
  claim every i in 1..course.size {
    has_joint(outline.stretches, course, i) == rules.is_joint(job, c, course, i)
  }

  stretches_are_filled(job, c, outline.stretches, course)
  prove every i in 1..course.size {
    if rules.is_joint(job, c, course, i) {
      encloses(outline.rooms, course[i - 1].end, course[i].start)
    }
  } by {
    joint_is_allowed(job, c, course, i)
  }
}

pub proof fn pieces_are_in_order(stretches: [Span], course: [Piece]) {
  require fill(stretches, course)
  claim every j in 0..course.size {
    every i in 0..j { course[i].end <= course[j].start }
  }
}

pub proof fn ends_are_filled(stretches: [Span], course: [Piece]) {
  require fill(stretches, course)
  claim stretch_at(stretches, course[0].start) == 0
  claim stretch_at(stretches, course[course.size - 1].start) == stretches.size - 1
}

// The pieces of a stretch come one after another, and run from its one end to the other.
pub proof fn stretch_is_filled(stretches: [Span], course: [Piece], k: Int) {
  require fill(stretches, course), 0 <= k < stretches.size

  spec first = first_in(stretches, course, k)
  spec end = first_in(stretches, course, k + 1)
  claim 0 <= first < end <= course.size
  claim (k > 0 or first == 0) and (k + 1 < stretches.size or end == course.size)
  claim course[first].start == stretches[k].low and course[end - 1].end == stretches[k].high
  claim every i, piece in course {
    (stretch_at(stretches, piece.start) == k) == (first <= i < end)
  }

  pieces_are_in_order(stretches, course)
}

proof fn stretch_is_the_same(job: Job, c: Int, one: [Span], other: [Span], k: Int) {
  require are_stretches(job, c, one), are_stretches(job, c, other), 0 <= k < one.size
  decreases k
  claim k < other.size and one[k] == other[k]

  if k > 0 { stretch_is_the_same(job, c, one, other, k - 1) }
}

// There's only one way to split a course into stretches.
pub proof fn stretches_are_the_same(job: Job, c: Int, one: Outline, other: Outline) {
  require one.describes(job, c), other.describes(job, c)
  claim one.stretches == other.stretches and are_apart(one.stretches)

  stretch_is_the_same(job, c, other.stretches, one.stretches, other.stretches.size - 1)
}

// No joint of course `c` may be in this span, as with an opening and its bearings.
spec fn is_jointless(job: Job, c: Int, span: Span) -> Bool {
  span.low < span.high and every left: Int, right: Int {
    if is_allowed(job, c, left, right) { right <= span.low or span.high <= left }
  }
}

// The span runs from a jamb or the wall's end to the next one.
spec fn is_stretch(job: Job, c: Int, span: Span) -> Bool {
  0 <= span.low < span.high <= job.length
    and starts_stretch(job, c, span.low)
    and ends_stretch(job, c, span.high)
    and every opening in job.openings {
      if opening.first <= c <= opening.last { opening.to <= span.low or span.high <= opening.from }
    }
}

proof fn start_is_nearest(
  job: Job,
  c: Int,
  stretch: Span,
  rooms: [Span],
  bearing_span: Span,
  low: Int,
) {
  require is_stretch(job, c, stretch), are_rooms(job, c, rooms)
  require is_jointless(job, c, bearing_span), stretch.contains(bearing_span)
  require low
    == (rooms.last_where(
      room => room.high <= bearing_span.low and holds_joint(job, stretch, room)
    )?.high else stretch.low)
  claim low == nearest_start(job, c, bearing_span.low)

  prove may_start_at(job, c, low)
}

proof fn end_is_nearest(
  job: Job,
  c: Int,
  stretch: Span,
  rooms: [Span],
  bearing_span: Span,
  high: Int,
) {
  require is_stretch(job, c, stretch), are_rooms(job, c, rooms)
  require is_jointless(job, c, bearing_span), stretch.contains(bearing_span)
  require high
    == (rooms.first_where(
      room => room.low >= bearing_span.high and holds_joint(job, stretch, room)
    )?.low else stretch.high)
  claim high == nearest_end(job, c, bearing_span.high)

  prove may_end_at(job, c, high)
}

// The piece has a jamb, the wall's end or room for the thinnest joint on each side.
proof fn piece_may_stop(job: Job, c: Int, course: [Piece], i: Int) {
  require rules.is_sound_course(job, c, course), 0 <= i < course.size
  claim may_start_at(job, c, course[i].start) and may_end_at(job, c, course[i].end)

  if rules.is_joint(job, c, course, i) { joint_has_places(job, c, course, i) }
  if rules.is_joint(job, c, course, i + 1) { joint_has_places(job, c, course, i + 1) }
}

proof fn joint_has_places(job: Job, c: Int, course: [Piece], i: Int) {
  require rules.is_sound_course(job, c, course), rules.is_joint(job, c, course, i)
  claim 1 <= i < course.size
    and is_place(job, c, course[i - 1].end)
    and is_place(job, c, course[i].start - job.thinnest_joint)

  rules.pieces_keep_apart(job, c, course)
}

// In any sound course, one piece covers all of an opening's lintel.
pub proof fn lintel_is_covered(job: Job, opening: Opening, course: [Piece]) {
  require job.openings.has(opening), opening.bearing is not none
  require rules.is_sound_course(job, opening.last + 1, course)
  claim any piece in course {
    piece.start <= lintel_start(job, opening) and lintel_end(job, opening) <= piece.end
  }

  bearing = opening.bearing else 0
  i = course.find_where(
    piece => piece.start <= opening.from - bearing and opening.to + bearing <= piece.end
  ) else 0
  piece_may_stop(job, opening.last + 1, course, i)
}

// The stock, the saw, `shortest` and the order of the openings play no part in a lintel's length.
pub proof fn lintel_is_the_same(a: Job, b: Job, opening: Opening) {
  require a.length == b.length, a.thinnest_joint == b.thinnest_joint, a.stagger == b.stagger
  require is_permutation(a.openings, b.openings)
  claim lintel_start(a, opening) == lintel_start(b, opening)
  claim lintel_end(a, opening) == lintel_end(b, opening)

  prove every at: Int {
    is_place(a, opening.last + 1, at) == is_place(b, opening.last + 1, at)
  }
}

pub proof fn no_lintel_is_shorter(job: Job, opening: Opening) {
  require job.openings.has(opening), opening.bearing is not none
  claim needs_lintel(job, opening, lintel_length(job, opening))

  prove every lots: List<Lot>, course: List<Piece> {
    if rules.is_sound_course(Job { ..job, lots }, opening.last + 1, course) {
      every piece in course {
        if piece.start < opening.to and opening.from < piece.end {
          piece.end - piece.start >= lintel_length(job, opening)
        }
      }
    }
  } by {
    restocked = Job { ..job, lots }
    lintel_is_the_same(job, restocked, opening)
    lintel_is_covered(restocked, opening, course)
    rules.pieces_keep_apart(restocked, opening.last + 1, course)
  }
}
