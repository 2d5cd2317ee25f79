// What the job's openings leave of one course, for its stones and for its joints.
//
// The planner knows a course only by its outline, so courses with the same outline are alike to it.
import ./job { Job, Length, Lot, Opening, max_number }
import ./plan { Piece }
import ./rules
import ./span { Span }

part proofs/outline

pub data Outline {
  height: Length,
  stretches: List<Span>,  // The parts between the wall's ends and the jambs, from left to right.
  rooms: List<Span>,  // A joint that's wholly inside one is clear of every corner and lintel.
  lintel_spans: List<Span>,  // Each runs from one room to the next. See `Outline.lintels`.
}

// The least that one piece has to cover, over an opening that has a bearing. Openings with no room
// for a joint between them have the same lintel.
pub data Lintel {
  course: Int,
  height: Length,
  span: Span,
  stretch_end: Int,  // The piece can't go past this, which is the next jamb or the wall's end.
}

pub fn Lintel.length(self) -> Int { @span.length() }

pub spec fn are_apart(stretches: [Span]) -> Bool {
  stretches.size > 0
    and stretches[0].low == 0
    and (every stretch in stretches { 0 <= stretch.low < stretch.high <= max_number })
    and every j in 0..stretches.size {
      every i in 0..j { stretches[i].high < stretches[j].low }
    }
}

// They run from end to end of the wall, and what parts them is just the openings in course `c`.
pub spec fn are_stretches(job: Job, c: Int, stretches: [Span]) -> Bool {
  are_apart(stretches)
    and stretches[stretches.size - 1].high == job.length
    and (every opening in job.openings {
      if opening.first <= c <= opening.last {
        any k in 1..stretches.size { parts_stretches(opening, stretches, k) }
      }
    })
    and every k in 1..stretches.size {
      any opening in job.openings {
        opening.first <= c <= opening.last and parts_stretches(opening, stretches, k)
      }
    }
}

pub spec fn encloses(rooms: [Span], left: Int, right: Int) -> Bool {
  any room in rooms { room.low <= left and right <= room.high }
}

// Neither end of a span is to the left of the same end of an earlier one. They may overlap.
pub spec fn have_sorted_ends(rooms: [Span]) -> Bool {
  every j in 0..rooms.size {
    every i in 0..j {
      rooms[i].low <= rooms[j].low and rooms[i].high <= rooms[j].high
    }
  }
}

pub spec fn avoids(bans: [Span], left: Int, right: Int) -> Bool {
  every ban in bans { right <= ban.low or ban.high <= left }
}

// It has the course's stretches, and room for just the joints that the rules allow.
spec fn Outline.is_drawn_from(self, job: Job, c: Int) -> Bool {
  opaque

  are_stretches(job, c, @stretches) and are_rooms(job, c, @rooms)
}

spec fn are_rooms(job: Job, c: Int, rooms: [Span]) -> Bool {
  have_sorted_ends(rooms)
    and (every room in rooms { is_allowed(job, c, room.low, room.high) })
    and every left: Int, right: Int {
      if 0 <= left <= right <= max_number and is_allowed(job, c, left, right) {
        encloses(rooms, left, right)
      }
    }
}

pub spec fn Outline.describes(self, job: Job, c: Int) -> Bool {
  job.heights.get(c) == @height
    and (@stretches.size == 1) == rules.is_unbroken(job, c)
    and @is_drawn_from(job, c)
}

pub spec fn describe(job: Job, outlines: [Outline]) -> Bool {
  outlines.size == job.heights.size and every c, outline in outlines { outline.describes(job, c) }
}

// Which stretch a piece is in, if it starts here.
pub spec fn stretch_at(stretches: [Span], start: Int) -> Int {
  claim 0 <= result <= stretches.size

  stretches.find_where(stretch => start < stretch.high) else stretches.size
}

// Where the pieces of stretch `k` begin.
pub spec fn first_in(stretches: [Span], course: [Piece], k: Int) -> Int {
  claim 0 <= result <= course.size

  course.find_where(piece => stretch_at(stretches, piece.start) >= k) else course.size
}

pub spec fn is_inside(stretches: [Span], piece: Piece) -> Bool {
  stretches.get(stretch_at(stretches, piece.start)) is some(stretch)
    and stretch.low <= piece.start < piece.end <= stretch.high
}

// The piece is in the same stretch as the one before it, or else they meet at an opening.
pub spec fn follows(stretches: [Span], before: Piece, piece: Piece) -> Bool {
  (k, next) = (stretch_at(stretches, before.start), stretch_at(stretches, piece.start))
  before.end <= piece.start
    and (next == k
      or (next == k + 1
        and next < stretches.size
        and stretches[k].high == before.end
        and stretches[next].low == piece.start))
}

// The pieces run from end to end of each stretch in turn.
pub spec fn fill(stretches: [Span], course: [Piece]) -> Bool {
  are_apart(stretches)
    and course.size > 0
    and course[0].start == 0
    and course[course.size - 1].end == stretches[stretches.size - 1].high
    and (every piece in course { is_inside(stretches, piece) })
    and every i in 1..course.size { follows(stretches, course[i - 1], course[i]) }
}

// There's a joint to the left of piece `i`.
pub spec fn has_joint(stretches: [Span], course: [Piece], i: Int) -> Bool {
  1 <= i < course.size
    and stretch_at(stretches, course[i - 1].start) == stretch_at(stretches, course[i].start)
}

pub spec fn has_joints_in(
  stretches: [Span],
  course: [Piece],
  thinnest: Int,
  thickest: Int,
) -> Bool {
  every i in 1..course.size {
    if has_joint(stretches, course, i) {
      thinnest <= course[i].start - course[i - 1].end <= thickest
    }
  }
}

pub spec fn keeps_to(stretches: [Span], rooms: [Span], course: [Piece]) -> Bool {
  every i in 1..course.size {
    if has_joint(stretches, course, i) { encloses(rooms, course[i - 1].end, course[i].start) }
  }
}

pub spec fn Outline.is_filled_by(self, job: Job, course: [Piece]) -> Bool {
  fill(@stretches, course)
    and course[course.size - 1].end == job.length
    and (every piece in course { rules.comes_from_stock(job, @height, piece) })
    and has_joints_in(@stretches, course, job.thinnest_joint, job.thickest_joint)
    and have_sorted_ends(@rooms)
    and keeps_to(@stretches, @rooms, course)
}

pub spec fn length_of(stretches: [Span]) -> Int {
  stretches.sum(stretch => stretch.high - stretch.low)
}

pub spec fn cover_of(job: Job, stretches: [Span]) -> Int {
  stretches.sum(stretch => stretch.high - stretch.low + job.thickest_joint)
}

// The thinnest joint could stand in course `c` with its left edge here, and stone on each side.
spec fn is_place(job: Job, c: Int, left: Int) -> Bool {
  right = left + job.thinnest_joint
  0 < left
    and right < job.length
    and is_allowed(job, c, left, right)
    and every opening in job.openings {
      if opening.first <= c <= opening.last { right < opening.from or opening.to < left }
    }
}

spec fn starts_stretch(job: Job, c: Int, at: Int) -> Bool {
  at <= 0 or any opening in job.openings { opening.first <= c <= opening.last and opening.to == at }
}

spec fn ends_stretch(job: Job, c: Int, at: Int) -> Bool {
  at >= job.length
    or any opening in job.openings { opening.first <= c <= opening.last and opening.from == at }
}

spec fn may_start_at(job: Job, c: Int, at: Int) -> Bool {
  starts_stretch(job, c, at) or is_place(job, c, at - job.thinnest_joint)
}

spec fn may_end_at(job: Job, c: Int, at: Int) -> Bool {
  ends_stretch(job, c, at) or is_place(job, c, at)
}

spec fn nearest_start(job: Job, c: Int, from: Int) -> Int {
  decreases from
  claim result <= from and may_start_at(job, c, result)
  claim every at in result + 1..=from { not may_start_at(job, c, at) }

  if may_start_at(job, c, from) { from } else { nearest_start(job, c, from - 1) }
}

spec fn nearest_end(job: Job, c: Int, from: Int) -> Int {
  decreases job.length - from
  claim result >= from and may_end_at(job, c, result)
  claim every at in from..result { not may_end_at(job, c, at) }

  if may_end_at(job, c, from) { from } else { nearest_end(job, c, from + 1) }
}

// A lintel goes on from each bearing to the nearest place where a stone could stop.
pub spec fn lintel_start(job: Job, opening: Opening) -> Int {
  nearest_start(job, opening.last + 1, opening.from - (opening.bearing else 0))
}

pub spec fn lintel_end(job: Job, opening: Opening) -> Int {
  nearest_end(job, opening.last + 1, opening.to + (opening.bearing else 0))
}

pub spec fn lintel_length(job: Job, opening: Opening) -> Int {
  lintel_end(job, opening) - lintel_start(job, opening)
}

spec fn next_jamb(job: Job, course: Int, low: Int) -> Int {
  claim result == job.length or any other in job.openings {
    other.first <= course <= other.last and low < other.to and result == other.from
  }

  ahead = job.openings.filter(each => each.first <= course <= each.last and each.to > low)
  ahead.map(each => Int(each.from)).min() else job.length
}

pub spec fn lintel_for(job: Job, opening: Opening) -> Lintel {
  (course, low) = (opening.last + 1, lintel_start(job, opening))
  Lintel {
    course,
    height: job.heights.get(course) else 1,
    span: Span { low, high: lintel_end(job, opening) },
    stretch_end: next_jamb(job, course, low),
  }
}

// Whatever the stock, no piece that lies over the opening is shorter than this.
pub spec fn needs_lintel(job: Job, opening: Opening, length: Int) -> Bool {
  every lots: List<Lot>, course: List<Piece> {
    if rules.is_sound_course(Job { ..job, lots }, opening.last + 1, course) {
      every piece in course {
        if piece.start < opening.to and opening.from < piece.end {
          piece.end - piece.start >= length
        }
      }
    }
  }
}

pub fn outlines_of(job: Job) -> List<Outline> {
  claim describe(job, result)

  List.filled_by(job.heights.size, c => Outline.new(job, c))
}

pub fn Outline.new(job: Job, c: Size) -> Outline {
  claim result.describes(job, c)

  (stretches, rooms) = (stretches_of(job, c), rooms_between(bans_in(job, c)))
  Outline {
    height: job.heights[c],
    stretches,
    rooms,
    lintel_spans: lintel_spans_in(job, c, stretches, rooms),
  }
}

// Whether the course has no opening.
pub fn Outline.is_unbroken(self) -> Bool { @stretches.size == 1 }

// What the course's stones have to cover (see `Job.cover`).
pub fn Outline.cover(self, job: Job) -> Int {
  claim result == cover_of(job, @stretches)

  @stretches.sum(stretch => stretch.length() + job.thickest_joint)
}

// Returns where the stretch after this one starts. After the last, that's the wall's cover.
pub fn Outline.start_after(self, job: Job, stretch: Size) -> Int {
  @stretches.get(stretch + 1)?.low else job.cover(job.length)
}

pub fn stretches_of(job: Job, c: Size) -> List<Span> {
  claim are_stretches(job, c, result) and (result.size == 1) == rules.is_unbroken(job, c)

  var stretches = List<Span>(), low = 0
  crossing = job.openings.filter(each => each.crosses(c)).sorted_by(each => each.from)
  for at, opening in crossing {
    invariant stretches.size == at and 0 <= low < job.length

    if opening.from <= low or opening.to >= job.length { panic("a job's openings leave piers") }
    stretches.push(Span { low, high: opening.from })
    low = opening.to
  }

  stretches.push(Span { low, high: job.length })
  prove every k, opening in crossing { parts_stretches(opening, stretches, k + 1) }

  stretches
}

// Returns the spans that corners and lintels keep this course's joints out of. A joint may touch
// one's end.
pub fn bans_in(job: Job, c: Size) -> List<Span> {
  claim every ban in result { ban.low <= max_number }
  claim every left: Int, right: Int {
    is_allowed(job, c, left, right) == avoids(result, left, right)
  }

  var bans = List<Span>()
  for at, opening in job.openings {
    invariant every left: Int, right: Int {
      avoids(bans, left, right)
        == every done in job.openings[..at] { respects(job, done, c, left, right) }
    }

    if opening.bearing_span_in(c) is some(bearing_span) { bans.push(bearing_span) }
    if job.stagger > 0 and opening.borders(c) {
      bans.push(Span { low: opening.from - job.stagger, high: opening.from + job.stagger })
      bans.push(Span { low: opening.to - job.stagger, high: opening.to + job.stagger })
    }
  }

  bans
}

// Returns what the bans leave, from left to right. The last room runs past the wall.
pub fn rooms_between(bans: [Span]) -> List<Span> {
  proved require every ban in bans { ban.low <= max_number }
  claim have_sorted_ends(result) and every room in result { avoids(bans, room.low, room.high) }
  claim every left: Int, right: Int {
    if 0 <= left <= right <= max_number and avoids(bans, left, right) {
      encloses(result, left, right)
    }
  }

  var rooms = List<Span>(), low = 0
  sorted = bans.sorted_by(each => each.low)
  for at, ban in sorted {
    invariant have_sorted_ends(rooms) and every room in rooms {
      at > 0 and room.low <= low and room.high <= sorted[at - 1].low
    }

    invariant every done in sorted[..at] { done.high <= low }

    if low <= ban.low { rooms.push(Span { low, high: ban.low }) }
    low = max(low, ban.high)
  }

  rooms.push(Span { low, high: max_number })
  rooms
}

// Openings with no room for a joint between them share a lintel.
fn lintel_spans_in(job: Job, c: Size, stretches: [Span], rooms: [Span]) -> List<Span> {
  var spans = job.openings
    .filter_map(opening => opening.bearing_span_in(c))
    .map(bearing_span => lintel_span(job, stretches, rooms, bearing_span))
  spans.sort_by(span => span.low)
  spans.dedup()
  spans
}

pub fn Outline.has_lintels(self) -> Bool { not @lintel_spans.is_empty() }

// Lists the lintels of a course that has this outline, from left to right.
pub fn Outline.lintels(self, course: Size) -> List<Lintel> {
  @lintel_spans.map(span => @lintel_at(course, span))
}

// Returns an opening's lintel. This has to be the course over it.
pub fn Outline.lintel_over(self, job: Job, opening: Opening) -> Lintel {
  proved require @describes(job, opening.last + 1), job.openings.has(opening)
  claim result == lintel_for(job, opening)

  course = opening.last + 1
  bearing_span = opening.bearing_span_in(course) else panic("an opening under steel has no lintel")
  @lintel_at(course, lintel_span(job, @stretches, @rooms, bearing_span))
}

fn Outline.lintel_at(self, course: Int, span: Span) -> Lintel {
  Lintel { course, height: @height, span, stretch_end: stretch_around(@stretches, span).high }
}

// Goes on from the bearings to the nearest place on each side where the thinnest joint could stand,
// or else to the end of the stretch.
fn lintel_span(job: Job, stretches: [Span], rooms: [Span], bearing_span: Span) -> Span {
  claim every c: Int {
    if are_stretches(job, c, stretches)
        and are_rooms(job, c, rooms)
        and is_jointless(job, c, bearing_span) {
      result.low == nearest_start(job, c, bearing_span.low)
        and result.high == nearest_end(job, c, bearing_span.high)
    }
  }

  stretch = stretch_around(stretches, bearing_span)
  if bearing_span.low < stretch.low or bearing_span.high > stretch.high {
    panic("a job's bearings rest on stone")
  }

  before =
    rooms.last_where(room => room.high <= bearing_span.low and holds_joint(job, stretch, room))
  after =
    rooms.first_where(room => room.low >= bearing_span.high and holds_joint(job, stretch, room))
  span = Span { low: before?.high else stretch.low, high: after?.low else stretch.high }
  prove every c: Int {
    if are_stretches(job, c, stretches)
        and are_rooms(job, c, rooms)
        and is_jointless(job, c, bearing_span) {
      span.low == nearest_start(job, c, bearing_span.low)
        and span.high == nearest_end(job, c, bearing_span.high)
    }
  } by {
    start_is_nearest(job, c, stretch, rooms, bearing_span, span.low)
    end_is_nearest(job, c, stretch, rooms, bearing_span, span.high)
  }

  span
}

// Whether the thinnest joint could stand in this room, with some of the stretch on each side of it.
fn holds_joint(job: Job, stretch: Span, room: Span) -> Bool {
  min(room.high, stretch.high - 1) >= max(room.low, stretch.low + 1) + job.thinnest_joint
}

fn stretch_around(stretches: [Span], span: Span) -> Span {
  stretches[stretches.partition_point(stretch => stretch.high < span.high)]
}
