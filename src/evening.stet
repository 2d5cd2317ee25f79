// Makes each course's joints as even as its neighbors allow, by moving its stones along the wall.
//
// It works on ranges of positions and of widths, and never tries them one by one, so a finer unit
// costs little. It takes no budget, since the result has to be even at any effort.
import ./job { Job, max_number }
import ./plan { Piece, Plan }
import ./ruler { Span, exactly }
import ./rules

part proofs/evening

// The plan has to keep the rules. A course only moves if that lessens its spread, so this ends.
pub fn even_out(job: Job, original: Plan) -> Plan {
  claim every c in 0..result.courses.size { rules.is_even(job, result, c) }

  // Every stone keeps its place in its course, and its length.
  claim rules.has_same_courses(result, original)

  var plan = copy original, c = 0
  while c < plan.courses.size {
    // Moving a course can only unsettle the two that touch it.
    invariant every done in 0..c { rules.is_even(job, plan, done) }

    if more_even(job, plan, c) is some(moved) {
      plan.courses[c] = moved
      c = max(c - 1, 0)  // That may have made room for the course below.
    } else {
      c += 1
    }
  }

  plan
}

// A course whose neighbors stay where they are.
data Course {
  pieces: [Piece],
  length: Int,
  tolerance: Span,
  slots: List<Span>,  // Each joint has to be wholly inside one. They run from left to right.
}

fn Course.new(job: Job, plan: Plan, c: Size) -> Course {
  claim result.pieces == plan.courses[c] and run_rightward(result.slots)
  claim every other: List<Piece> {
    if other.size > 1 and rules.is_alternative(job, plan, c, other) { result.allows(other) }
  }

  below = joints_of(plan.courses.get(c - 1) else [])
  above = joints_of(plan.courses.get(c + 1) else [])
  slots = slots_between(job, below + above)
  Course { pieces: plan.courses[c], length: job.length, tolerance: job.joint_widths(), slots }
}

// Returns the course with the least spread that it can have, or none if it has that already.
fn more_even(job: Job, plan: Plan, c: Size) -> List<Piece>? {
  claim if result is none { rules.is_even(job, plan, c) }
  claim if result is some(moved) { rules.has_same_pieces(moved, plan.courses[c]) }

  pieces = plan.courses[c]
  if spread_of(pieces) == 0 { return none }

  course = Course.new(job, plan, c)
  var best = try course.lay_with_spread(spread_of(pieces) - 1), too_small = -1
  while too_small + 1 < spread_of(best) {
    spread = (too_small + spread_of(best)) / 2
    if course.lay_with_spread(spread) is some(better) { best = better } else { too_small = spread }
  }

  best
}

fn joints_of(pieces: [Piece]) -> List<Span> {
  claim lists_joints(result, pieces)

  List.filled_by(max(pieces.size - 1, 0), i => Span {
    low: pieces[i].end,
    high: pieces[i + 1].start,
  })
}

fn spread_of(pieces: [Piece]) -> Int {
  claim result == spread_in(pieces)

  widths = joints_of(pieces).map(joint => joint.high - joint.low)
  (widths.max() else 0) - (widths.min() else 0)
}

// Returns the stretches that are far enough from all of these joints. The last runs past the wall.
fn slots_between(job: Job, joints: [Span]) -> List<Span> {
  proved require every joint in joints { joint.low <= max_number }
  claim run_rightward(result)
  claim every left: Int {
    every right: Int {
      if is_clear(job, joints, left, right) { encloses(result, left, right) }
    }
  }

  if job.stagger == 0 { return [Span { low: 0, high: max_number }] }

  var slots = List<Span>(), low = 0
  sorted = joints.sorted_by(each => each.low)
  for at, joint in sorted {
    invariant every slot in slots {
      at > 0 and slot.low <= low and slot.high <= sorted[at - 1].low - job.stagger
    }

    high = joint.low - job.stagger
    if low <= high { slots.push(Span { low, high }) }
    low = max(low, joint.high + job.stagger)
  }

  slots.push(Span { low, high: max_number })
  slots
}

// Lays the course with at most this spread, if that's possible.
fn Course.lay_with_spread(self, spread: Int) -> List<Piece>? {
  proved require run_rightward(@slots)
  claim if result is some(laid) { rules.has_same_pieces(laid, @pieces) }
  claim every other: List<Piece> {
    if @allows(other) and spread_in(other) <= spread { result is not none }
  }

  // The average joint is between the thinnest and the thickest.
  (mortar, joints) = (@length - @pieces.sum(piece => piece.length()), @pieces.size - 1)
  thinnest = Span { low: mortar.ceil_div(joints) - spread, high: mortar.floor_div(joints) }
  prove every other: List<Piece> {
    if @allows(other) and spread_in(other) <= spread { thinnest.has(thinnest_joint(other)) }
  } by {
    if @allows(other) and spread_in(other) <= spread {
      joints_are_within_spread(other)
      mortar_adds_up(@pieces, other, joints, thinnest_joint(other), thinnest_joint(other) + spread)
    }
  }

  @lay_with_thinnest(thinnest, spread)
}

// Like `lay_with_spread`, where the thinnest joint is in this range. One try with all the widths
// that any of them would allow usually rules out the whole range. If it doesn't, the range is
// split.
fn Course.lay_with_thinnest(self, thinnest: Span, spread: Int) -> List<Piece>? {
  proved require run_rightward(@slots)
  claim if result is some(laid) { rules.has_same_pieces(laid, @pieces) }
  claim every other: List<Piece> {
    if @allows(other) and spread_in(other) <= spread and thinnest.has(thinnest_joint(other)) {
      result is not none
    }
  }

  if thinnest.is_empty() { return none }

  widths = Span { low: thinnest.low, high: thinnest.high + spread }.within(@tolerance)
  prove every other: List<Piece> {
    if @allows(other) and spread_in(other) <= spread and thinnest.has(thinnest_joint(other)) {
      has_joints_in(other, widths)
    }
  } by {
    joints_are_within_spread(other)
  }

  starts = try @find_starts(widths)
  if thinnest.low == thinnest.high { return @lay(starts, widths) }

  middle = (thinnest.low + thinnest.high).floor_div(2)
  @lay_with_thinnest(Span { low: middle + 1, high: thinnest.high }, spread)
    else @lay_with_thinnest(Span { low: thinnest.low, high: middle }, spread)
}

// Returns where each piece could start, given the pieces to its left and joints of these widths.
// Returns none if the last one can't then end with the wall.
fn Course.find_starts(self, widths: Span) -> List<List<Span>>? {
  proved require run_rightward(@slots)
  claim every other: List<Piece> {
    if @allows(other) and has_joints_in(other, widths) { result is not none }
  }

  if widths.is_empty() { return none }

  var starts: List<List<Span>> = [[exactly(0)]]
  last = @pieces.size - 1
  for i in 0..last {
    invariant starts.size == i + 1
    invariant every other: List<Piece> {
      if @allows(other) and has_joints_in(other, widths) { covers(starts[i], other[i].start) }
    }

    starts.push(@starts_after(starts[i], @pieces[i].length(), widths))
  }

  flush = @length - @pieces[last].length()
  if starts[last].any(span => span.low <= flush <= span.high) { starts } else { none }
}

// Returns where the next piece could start, after one of this length and a joint.
fn Course.starts_after(self, starts: [Span], length: Int, widths: Span) -> List<Span> {
  proved require run_rightward(@slots)
  claim every from: Int {
    every to: Int {
      if covers(starts, from) and fits(@slots, widths, from + length, to) { covers(result, to) }
    }
  }

  var next = List<Span>()
  for start in starts {
    ends = start.plus(exactly(length))
    for at in @first_slot_to_reach(ends.low)..@slots.size {
      slot = @slots[at]
      if slot.low > ends.high { break }

      inside = ends.within(slot)
      add_span(edit next, inside.plus(widths).within(slot))
    }
  }

  next
}

fn Course.first_slot_to_reach(self, position: Int) -> Size {
  @slots.partition_point(slot => slot.high < position)
}

// Spans come from left to right, so one can only touch the last.
fn add_span(edit spans: List<Span>, span: Span) {
  claim every position: Int {
    if covers(old spans, position) or span.has(position) { covers(spans, position) }
  }

  if span.is_empty() { return }

  if edit spans.last() is some(last) and last.low <= span.low <= last.high + 1 {
    last.high = max(last.high, span.high)
  } else {
    spans.push(span)
  }
}

// Picks one of each piece's `starts`, from the right. Each joint is as near as it can be to an
// equal share of the mortar that's left.
fn Course.lay(self, starts: [List<Span>], widths: Span) -> List<Piece> {
  claim rules.has_same_pieces(result, @pieces)

  var laid = copy @pieces
  var stone_left = @pieces[..@pieces.size - 1].sum(piece => piece.length())
  for i in reverse 0..@pieces.size - 1 {
    (length, next) = (@pieces[i].length(), laid[i + 1].start)
    ends = exactly(next).minus(widths).within(@slots[@first_slot_to_reach(next)])
    wanted = next - (next - stone_left) / (i + 1) - length
    start = nearest(starts[i], ends.minus(exactly(length)), wanted)
    laid[i] = Piece { stone: @pieces[i].stone, start, end: start + length }
    stone_left -= length
  }

  laid
}

// Returns the position nearest to `wanted` that's in `range` and in one of the spans.
fn nearest(spans: [Span], range: Span, wanted: Int) -> Int {
  usable = spans.map(span => span.within(range)).filter(span => not span.is_empty())
  usable.map(span => wanted.clamp(span.low, span.high)).min_by(at => (at - wanted).abs())
    else panic("every start was reached from one before it")
}
