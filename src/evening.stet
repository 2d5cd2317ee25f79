// Makes each course's joints as even as its neighbors allow, by moving its stones along the wall.
//
// It works on ranges of positions and of widths, and never tries them one by one, so a finer unit
// costs little. It takes no budget, since the result has to be even at any effort.
import ./job { Job, max_number }
import ./outline { encloses, has_joint, has_joints_in, have_sorted_ends, stretch_at }
import ./plan { Piece, Plan }
import ./rules
import ./span { Span, covers, exactly }

part proofs/evening

// The plan has to keep the rules. A course only moves if that lessens its spread, so this ends.
pub fn even_out(job: Job, original: Plan) -> Plan {
  claim every c in 0..result.courses.size { rules.is_even(job, result, c) }

  // Every stone keeps its place in its course, and its length.
  claim rules.has_same_courses(result, original)

  var plan = copy original, c = 0
  while c < plan.courses.size {
    // Moving a course can only unsettle the two that touch it.
    invariant every done in 0..c { rules.is_even(job, plan, done) }

    if more_even(job, plan, c) is some(moved) {
      plan.courses[c] = moved
      c = max(c - 1, 0)  // That may have made room for the course below.
    } else {
      c += 1
    }
  }

  plan
}

// A course whose neighbors stay where they are.
data Course {
  pieces: [Piece],
  stretches: List<Span>,
  tolerance: Span,
  slots: List<Span>,  // Each joint has to be wholly inside one. They run from left to right.
}

fn Course.new(job: Job, plan: Plan, c: Size) -> Course {
  claim result.pieces == plan.courses[c] and have_sorted_ends(result.slots)
  claim every other: List<Piece> {
    if rules.is_alternative(job, plan, c, other) {
      result.allows(other) and result.spread_in(other) == rules.spread(job, c, other)
    }
  }

  stretches = outline.stretches_of(job, c)
  below = bans_around(job, c - 1, plan.courses.get(c - 1) else [])
  above = bans_around(job, c + 1, plan.courses.get(c + 1) else [])
  fixed = outline.bans_in(job, c)
  spec bans = (fixed, below, above)
  slots = outline.rooms_between(fixed + below + above)
  course = Course { pieces: plan.courses[c], stretches, tolerance: job.joint_widths(), slots }
  prove every other: List<Piece> {
    if rules.is_alternative(job, plan, c, other) {
      course.allows(other) and course.spread_in(other) == rules.spread(job, c, other)
    }
  } by {
    outline.stretches_are_filled(job, c, course.stretches, other)
    filter_same(
      range_list(1, other.size),
      i => has_joint(course.stretches, other, i),
      i => rules.is_joint(job, c, other, i),
    )
    prove every i in 1..other.size {
      if has_joint(course.stretches, other, i) {
        encloses(course.slots, other[i - 1].end, other[i].start)
      }
    } by {
      outline.joint_is_allowed(job, c, other, i)
      (left, right) = (other[i - 1].end, other[i].start)
      prove is_clear(job, c - 1, plan.course(c - 1), left, right)
      prove is_clear(job, c + 1, plan.course(c + 1), left, right)
      prove outline.avoids(bans.0, left, right)
        and outline.avoids(bans.1, left, right)
        and outline.avoids(bans.2, left, right)
      prove outline.avoids(bans.0 + bans.1 + bans.2, left, right)
    }
  }

  course
}

// Returns the spans that a course's joints keep its neighbors' joints out of.
fn bans_around(job: Job, c: Int, pieces: [Piece]) -> List<Span> {
  claim every ban in result { ban.low <= max_number }
  claim every left: Int, right: Int {
    if is_clear(job, c, pieces, left, right) { outline.avoids(result, left, right) }
  }

  var bans = List<Span>()
  if job.stagger == 0 { return bans }
  for i in 1..pieces.size {
    if not rules.has_joint_before(job, c, pieces, i) { continue }
    bans.push(Span { low: pieces[i - 1].end - job.stagger, high: pieces[i].start + job.stagger })
  }

  bans
}

// Returns the course with the least spread that it can have, or none if it has that already.
fn more_even(job: Job, plan: Plan, c: Size) -> List<Piece>? {
  claim if result is none { rules.is_even(job, plan, c) }
  claim if result is some(moved) { rules.has_same_pieces(moved, plan.courses[c]) }

  pieces = plan.courses[c]
  if spread_of(job, c, pieces) == 0 { return none }

  course = Course.new(job, plan, c)
  var best = try course.lay_with_spread(spread_of(job, c, pieces) - 1), too_small = -1
  while too_small + 1 < spread_of(job, c, best) {
    spread = (too_small + spread_of(job, c, best)) / 2
    if course.lay_with_spread(spread) is some(better) { best = better } else { too_small = spread }
  }

  best
}

fn spread_of(job: Job, c: Int, pieces: [Piece]) -> Int {
  claim result == rules.spread(job, c, pieces)

  var widths = List<Int>()
  for i in 1..pieces.size {
    invariant widths == range_list(1, i)
      .filter(j => rules.is_joint(job, c, pieces, j))
      .map(j => pieces[j].start - pieces[j - 1].end)

    if rules.has_joint_before(job, c, pieces, i) {
      widths.push(pieces[i].start - pieces[i - 1].end)
    }
  }

  (widths.max() else 0) - (widths.min() else 0)
}

// Lays the course with at most this spread, if that's possible.
fn Course.lay_with_spread(self, spread: Int) -> List<Piece>? {
  proved require have_sorted_ends(@slots)
  claim if result is some(laid) { rules.has_same_pieces(laid, @pieces) }
  claim every other: List<Piece> {
    if @allows(other) and @spread_in(other) <= spread { result is not none }
  }

  // The average joint is between the thinnest and the thickest.
  mortar = @stretches.sum(stretch => stretch.length()) - @pieces.sum(piece => piece.length())
  joints = @pieces.size - @stretches.size
  thinnest = Span { low: mortar.ceil_div(joints) - spread, high: mortar.floor_div(joints) }
  prove every other: List<Piece> {
    if @allows(other) and @spread_in(other) <= spread { thinnest.has(@thinnest_joint(other)) }
  } by {
    if @allows(other) and @spread_in(other) <= spread {
      joints_are_within_spread(self, other)
      outline.ends_are_filled(@stretches, other)
      mortar_adds_up(
        @pieces,
        @stretches,
        other,
        other.size - 1,
        @thinnest_joint(other),
        @thinnest_joint(other) + spread,
      )
      prove joints * @thinnest_joint(other) <= mortar <= joints * (@thinnest_joint(other) + spread)
    }
  }

  @lay_with_thinnest(thinnest, spread)
}

// Like `lay_with_spread`, where the thinnest joint is in this range. One try with all the widths
// that any of them would allow usually rules out the whole range. If it doesn't, the range is
// split.
fn Course.lay_with_thinnest(self, thinnest: Span, spread: Int) -> List<Piece>? {
  proved require have_sorted_ends(@slots)
  claim if result is some(laid) { rules.has_same_pieces(laid, @pieces) }
  claim every other: List<Piece> {
    if @allows(other) and @spread_in(other) <= spread and thinnest.has(@thinnest_joint(other)) {
      result is not none
    }
  }

  if thinnest.is_empty() { return none }

  widths = Span { low: thinnest.low, high: thinnest.high + spread }.within(@tolerance)
  prove every other: List<Piece> {
    if @allows(other) and @spread_in(other) <= spread and thinnest.has(@thinnest_joint(other)) {
      has_joints_in(@stretches, other, widths.low, widths.high)
    }
  } by {
    joints_are_within_spread(self, other)
  }

  starts = try @find_starts(widths)
  if thinnest.low == thinnest.high { return @lay(starts, widths) }

  middle = (thinnest.low + thinnest.high).floor_div(2)
  @lay_with_thinnest(Span { low: middle + 1, high: thinnest.high }, spread)
    else @lay_with_thinnest(Span { low: thinnest.low, high: middle }, spread)
}

// Returns where each piece could start, given the pieces to its left and joints of these widths.
// Returns none if the last one can't then end with the wall.
fn Course.find_starts(self, widths: Span) -> List<List<Span>>? {
  proved require have_sorted_ends(@slots)
  claim every other: List<Piece> {
    if @allows(other) and has_joints_in(@stretches, other, widths.low, widths.high) {
      result is not none
    }
  }

  var starts: List<List<Span>> = [[exactly(0)]]
  last = @pieces.size - 1
  for i in 0..last {
    invariant starts.size == i + 1
    invariant every other: List<Piece> {
      if @allows(other) and has_joints_in(@stretches, other, widths.low, widths.high) {
        covers(starts[i], other[i].start)
      }
    }

    next = @starts_after(starts[i], @pieces[i].length(), widths)
    prove every other: List<Piece> {
      if @allows(other) and has_joints_in(@stretches, other, widths.low, widths.high) {
        covers(next, other[i + 1].start)
      }
    } by {
      next_is_reached(self, other, widths, i)
    }

    starts.push(next)
  }

  stretch = @stretches[@stretches.size - 1]
  flush = stretch.high - @pieces[last].length()

  if flush < stretch.low { return none }
  if starts[last].any(span => span.low <= flush <= span.high) { starts } else { none }
}

// Returns where the next piece could start, after one of this length and a joint or an opening.
// With loose enough joints, a piece could be on either side of an opening.
fn Course.starts_after(self, starts: [Span], length: Int, widths: Span) -> List<Span> {
  proved require have_sorted_ends(@slots)
  claim every from: Int, to: Int {
    every k in 0..@stretches.size {
      if covers(starts, from) and @leads(k, from, length, widths, to) { covers(result, to) }
    }
  }

  var next = List<Span>()
  for start in starts { @add_starts(edit next, start, length, widths) }

  next
}

// Like `starts_after`, for one span of starts.
fn Course.add_starts(self, edit next: List<Span>, start: Span, length: Int, widths: Span) {
  proved require have_sorted_ends(@slots)
  claim keeps_covering(old next, next)
  claim every from: Int, to: Int {
    every k in 0..@stretches.size {
      if start.has(from) and @leads(k, from, length, widths, to) { covers(next, to) }
    }
  }

  for at in @first_stretch_past(start.low)..@stretches.size {
    invariant every from: Int, to: Int {
      every k in 0..at {
        if start.has(from) and @leads(k, from, length, widths, to) { covers(next, to) }
      }
    }

    stretch = @stretches[at]
    if stretch.low > start.high { break }

    ends = start.within(stretch).plus(exactly(length))
    @add_joints(edit next, ends, widths, stretch.high)
    if ends.low <= stretch.high <= ends.high and @stretches.get(at + 1) is some(beyond) {
      add_span(edit next, exactly(beyond.low))
    }
  }
}

// Adds the right edges of the joints that begin in `ends`, and stop short of `limit`.
fn Course.add_joints(self, edit edges: List<Span>, ends: Span, widths: Span, limit: Int) {
  proved require have_sorted_ends(@slots)
  claim keeps_covering(old edges, edges)
  claim every left: Int, right: Int {
    if ends.has(left) and right < limit and fits(@slots, widths, left, right) {
      covers(edges, right)
    }
  }

  if widths.is_empty() { return }

  for at in @first_slot_to_reach(ends.low)..@slots.size {
    slot = Span { low: @slots[at].low, high: min(@slots[at].high, limit - 1) }
    if slot.low > ends.high { break }

    inside = ends.within(slot)
    if not inside.is_empty() { add_span(edit edges, inside.plus(widths).within(slot)) }
  }
}

fn Course.first_stretch_past(self, position: Int) -> Size {
  @stretches.partition_point(stretch => stretch.high <= position)
}

fn Course.first_slot_to_reach(self, position: Int) -> Size {
  @slots.partition_point(slot => slot.high < position)
}

// Spans come from left to right, so one can only touch the last.
fn add_span(edit spans: List<Span>, span: Span) {
  claim every position: Int {
    if covers(old spans, position) or span.has(position) { covers(spans, position) }
  }

  if span.is_empty() { return }

  if edit spans.last() is some(last) and last.low <= span.low <= last.high + 1 {
    last.high = max(last.high, span.high)
  } else {
    spans.push(span)
  }
}

// Picks one of each piece's `starts`, from the right. Each joint is as near as it can be to an
// equal share of the mortar that's left in its stretch.
fn Course.lay(self, starts: [List<Span>], widths: Span) -> List<Piece> {
  claim rules.has_same_pieces(result, @pieces)

  var laid = copy @pieces
  var stone_before: List<Int> = [0]
  for at, piece in @pieces { stone_before.push(stone_before[at] + piece.length()) }

  for i in reverse 0..@pieces.size - 1 {
    (length, next) = (@pieces[i].length(), laid[i + 1].start)
    at = @first_stretch_past(next)
    low = @stretches[at].low
    start = if next == low {
      @stretches[at - 1].high - length
    } else {
      ends = exactly(next).minus(widths).within(@slots[@first_slot_to_reach(next)])
      first = @pieces[..i].partition_point(piece => piece.start < low)
      mortar = next - low - (stone_before[i + 1] - stone_before[first])
      wanted = next - mortar / (i + 1 - first) - length
      nearest(starts[i], ends.minus(exactly(length)).within(@stretches[at]), wanted)
    }

    laid[i] = Piece { stone: @pieces[i].stone, start, end: start + length }
  }

  laid
}

// Returns the position nearest to `wanted` that's in `range` and in one of the spans.
fn nearest(spans: [Span], range: Span, wanted: Int) -> Int {
  usable = spans.map(span => span.within(range)).filter(span => not span.is_empty())
  usable.map(span => wanted.clamp(span.low, span.high)).min_by(at => (at - wanted).abs())
    else panic("every start was reached from one before it")
}
