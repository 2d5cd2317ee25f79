// Makes each course's joints as even as its neighbors allow, by moving its stones along the wall.
//
// It works on ranges of positions and of widths, and never tries them one by one, so a finer unit
// costs little. It takes no budget, since the result has to be even at any effort.
import ./job { Job }
import ./outline
import ./plan { Piece, Plan }
import ./ruler { Span, exactly }
import ./rules

part proofs/evening

// The plan has to keep the rules. A course only moves if that lessens its spread, so this ends.
pub fn even_out(job: Job, original: Plan) -> Plan {
  claim every c in 0..result.courses.size { rules.is_even(job, result, c) }

  // Every stone keeps its place in its course, and its length.
  claim rules.has_same_courses(result, original)

  var plan = copy original, c = 0
  while c < plan.courses.size {
    // Moving a course can only unsettle the two that touch it.
    invariant every done in 0..c { rules.is_even(job, plan, done) }

    if more_even(job, plan, c) is some(moved) {
      plan.courses[c] = moved
      c = max(c - 1, 0)  // That may have made room for the course below.
    } else {
      c += 1
    }
  }

  plan
}

// A course whose neighbors stay where they are.
data Course {
  pieces: [Piece],
  stretches: List<Span>,
  tolerance: Span,
  slots: List<Span>,  // Each joint has to be wholly inside one. They run from left to right.
}

fn Course.new(job: Job, plan: Plan, c: Size) -> Course {
  claim result.pieces == plan.courses[c] and run_rightward(result.slots)
  claim every other: List<Piece> {
    if other.size > 1 and rules.is_alternative(job, plan, c, other) { result.allows(other) }
  }

  var bans = outline.bans_in(job, c)
  if job.stagger > 0 {
    below = joints_of(job, c - 1, plan.courses.get(c - 1) else [])
    above = joints_of(job, c + 1, plan.courses.get(c + 1) else [])
    around = Span { low: -job.stagger, high: job.stagger }
    bans.append((below + above).map(joint => joint.plus(around)))
  }

  Course {
    pieces: plan.courses[c],
    stretches: outline.stretches_of(job, c),
    tolerance: job.joint_widths(),
    slots: outline.rooms_between(bans),
  }
}

// Returns the course with the least spread that it can have, or none if it has that already.
fn more_even(job: Job, plan: Plan, c: Size) -> List<Piece>? {
  claim if result is none { rules.is_even(job, plan, c) }
  claim if result is some(moved) { rules.has_same_pieces(moved, plan.courses[c]) }

  pieces = plan.courses[c]
  if spread_of(job, c, pieces) == 0 { return none }

  course = Course.new(job, plan, c)
  var best = try course.lay_with_spread(spread_of(job, c, pieces) - 1), too_small = -1
  while too_small + 1 < spread_of(job, c, best) {
    spread = (too_small + spread_of(job, c, best)) / 2
    if course.lay_with_spread(spread) is some(better) { best = better } else { too_small = spread }
  }

  best
}

fn joints_of(job: Job, c: Int, pieces: [Piece]) -> List<Span> {
  gaps = List.filled_by(max(pieces.size - 1, 0), i => Span {
    low: pieces[i].end,
    high: pieces[i + 1].start,
  })

  gaps.filter(gap => not job.has_opening(c, gap.low, gap.high))
}

fn spread_of(job: Job, c: Int, pieces: [Piece]) -> Int {
  claim result == rules.spread(job, c, pieces)

  widths = joints_of(job, c, pieces).map(joint => joint.high - joint.low)
  (widths.max() else 0) - (widths.min() else 0)
}

// Lays the course with at most this spread, if that's possible.
fn Course.lay_with_spread(self, spread: Int) -> List<Piece>? {
  proved require run_rightward(@slots)
  claim if result is some(laid) { rules.has_same_pieces(laid, @pieces) }
  claim every other: List<Piece> {
    if @allows(other) and spread_in(other) <= spread { result is not none }
  }

  // The average joint is between the thinnest and the thickest.
  mortar =
    @stretches.sum(stretch => stretch.high - stretch.low) - @pieces.sum(piece => piece.length())
  joints = @pieces.size - @stretches.size
  thinnest = Span { low: mortar.ceil_div(joints) - spread, high: mortar.floor_div(joints) }
  prove every other: List<Piece> {
    if @allows(other) and spread_in(other) <= spread { thinnest.has(thinnest_joint(other)) }
  } by {
    if @allows(other) and spread_in(other) <= spread {
      joints_are_within_spread(other)
      mortar_adds_up(@pieces, other, joints, thinnest_joint(other), thinnest_joint(other) + spread)
    }
  }

  @lay_with_thinnest(thinnest, spread)
}

// Like `lay_with_spread`, where the thinnest joint is in this range. One try with all the widths
// that any of them would allow usually rules out the whole range. If it doesn't, the range is
// split.
fn Course.lay_with_thinnest(self, thinnest: Span, spread: Int) -> List<Piece>? {
  proved require run_rightward(@slots)
  claim if result is some(laid) { rules.has_same_pieces(laid, @pieces) }
  claim every other: List<Piece> {
    if @allows(other) and spread_in(other) <= spread and thinnest.has(thinnest_joint(other)) {
      result is not none
    }
  }

  if thinnest.is_empty() { return none }

  widths = Span { low: thinnest.low, high: thinnest.high + spread }.within(@tolerance)
  prove every other: List<Piece> {
    if @allows(other) and spread_in(other) <= spread and thinnest.has(thinnest_joint(other)) {
      has_joints_in(other, widths)
    }
  } by {
    joints_are_within_spread(other)
  }

  starts = try @find_starts(widths)
  if thinnest.low == thinnest.high { return @lay(starts, widths) }

  middle = (thinnest.low + thinnest.high).floor_div(2)
  @lay_with_thinnest(Span { low: middle + 1, high: thinnest.high }, spread)
    else @lay_with_thinnest(Span { low: thinnest.low, high: middle }, spread)
}

// Returns where each piece could start, given the pieces to its left and joints of these widths.
// Returns none if the last one can't then end with the wall.
fn Course.find_starts(self, widths: Span) -> List<List<Span>>? {
  proved require run_rightward(@slots)
  claim every other: List<Piece> {
    if @allows(other) and has_joints_in(other, widths) { result is not none }
  }

  if widths.is_empty() { return none }

  var starts: List<List<Span>> = [[exactly(0)]]
  last = @pieces.size - 1
  for i in 0..last {
    invariant starts.size == i + 1
    invariant every other: List<Piece> {
      if @allows(other) and has_joints_in(other, widths) { covers(starts[i], other[i].start) }
    }

    starts.push(@starts_after(starts[i], @pieces[i].length(), widths))
  }

  stretch = @stretches[@stretches.size - 1]
  flush = stretch.high - @pieces[last].length()
  if flush < stretch.low { return none }
  if starts[last].any(span => span.low <= flush <= span.high) { starts } else { none }
}

// Returns where the next piece could start, after one of this length and a joint or an opening.
// With loose enough joints, a piece could be on either side of an opening.
fn Course.starts_after(self, starts: [Span], length: Int, widths: Span) -> List<Span> {
  proved require run_rightward(@slots)

  var next = List<Span>()
  for start in starts {
    for at in @first_stretch_past(start.low)..@stretches.size {
      stretch = @stretches[at]
      if stretch.low > start.high { break }

      ends = start.within(stretch).plus(exactly(length))
      @add_joints(edit next, ends, widths, stretch.high)
      if ends.low <= stretch.high <= ends.high and @stretches.get(at + 1) is some(beyond) {
        add_span(edit next, exactly(beyond.low))
      }
    }
  }

  next
}

// Adds the right edges of the joints that begin in `ends`, and stop short of `limit`.
fn Course.add_joints(self, edit edges: List<Span>, ends: Span, widths: Span, limit: Int) {
  proved require run_rightward(@slots)

  for at in @first_slot_to_reach(ends.low)..@slots.size {
    slot = Span { low: @slots[at].low, high: min(@slots[at].high, limit - 1) }
    if slot.low > ends.high { break }

    inside = ends.within(slot)
    if not inside.is_empty() { add_span(edit edges, inside.plus(widths).within(slot)) }
  }
}

fn Course.first_stretch_past(self, position: Int) -> Size {
  @stretches.partition_point(stretch => stretch.high <= position)
}

fn Course.first_slot_to_reach(self, position: Int) -> Size {
  @slots.partition_point(slot => slot.high < position)
}

// Spans come from left to right, so one can only touch the last.
fn add_span(edit spans: List<Span>, span: Span) {
  claim every position: Int {
    if covers(old spans, position) or span.has(position) { covers(spans, position) }
  }

  if span.is_empty() { return }

  if edit spans.last() is some(last) and last.low <= span.low <= last.high + 1 {
    last.high = max(last.high, span.high)
  } else {
    spans.push(span)
  }
}

// Picks one of each piece's `starts`, from the right. Each joint is as near as it can be to an
// equal share of the mortar that's left in its stretch.
fn Course.lay(self, starts: [List<Span>], widths: Span) -> List<Piece> {
  claim rules.has_same_pieces(result, @pieces)

  var laid = copy @pieces
  var stone_before: List<Int> = [0]
  for at, piece in @pieces { stone_before.push(stone_before[at] + piece.length()) }

  for i in reverse 0..@pieces.size - 1 {
    (length, next) = (@pieces[i].length(), laid[i + 1].start)
    at = @first_stretch_past(next)
    low = @stretches[at].low
    start = if next == low {
      @stretches[at - 1].high - length
    } else {
      ends = exactly(next).minus(widths).within(@slots[@first_slot_to_reach(next)])
      first = @pieces[..i].partition_point(piece => piece.start < low)
      mortar = next - low - (stone_before[i + 1] - stone_before[first])
      wanted = next - mortar / (i + 1 - first) - length
      nearest(starts[i], ends.minus(exactly(length)).within(@stretches[at]), wanted)
    }

    laid[i] = Piece { stone: @pieces[i].stone, start, end: start + length }
  }

  laid
}

// Returns the position nearest to `wanted` that's in `range` and in one of the spans.
fn nearest(spans: [Span], range: Span, wanted: Int) -> Int {
  usable = spans.map(span => span.within(range)).filter(span => not span.is_empty())
  usable.map(span => wanted.clamp(span.low, span.high)).min_by(at => (at - wanted).abs())
    else panic("every start was reached from one before it")
}
