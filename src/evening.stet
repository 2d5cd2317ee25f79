// Makes each course's joints as even as its neighbors allow, by moving its stones along the wall.
//
// It works on ranges of positions and of widths, and never tries them one by one, so a finer unit
// costs little. It takes no budget, since the result has to be even at any effort.
import ./job { Job }
import ./plan { Piece, Plan }
import ./ruler { Span, exactly }

// The plan has to keep the rules. A course only moves if that lessens its spread, so this ends.
pub fn even_out(job: Job, original: Plan) -> Plan {
  var plan = copy original, c = 0
  while c < plan.courses.size {
    if more_even(job, plan, c) is some(moved) {
      plan.courses[c] = moved
      c = max(c - 1, 0)  // That may have made room for the course below.
    } else {
      c += 1
    }
  }

  plan
}

// A course whose neighbors stay where they are.
data Course {
  pieces: [Piece],
  length: Int,
  tolerance: Span,
  openings: List<Span>,  // Each joint has to be wholly inside one. They run from left to right.
}

// Returns the course with the least spread that it can have, or none if it has that already.
fn more_even(job: Job, plan: Plan, c: Size) -> List<Piece>? {
  pieces = plan.courses[c]
  if spread_of(pieces) == 0 { return none }

  neighbors =
    joints_of(plan.courses.get(c - 1) else []) + joints_of(plan.courses.get(c + 1) else [])
  openings = openings_between(job, neighbors)
  course = Course { pieces, length: job.length, tolerance: job.joint_widths(), openings }

  var best = try course.lay_with_spread(spread_of(pieces) - 1), too_small = -1
  while too_small + 1 < spread_of(best) {
    spread = (too_small + spread_of(best)) / 2
    if course.lay_with_spread(spread) is some(better) { best = better } else { too_small = spread }
  }

  best
}

fn joints_of(pieces: [Piece]) -> List<Span> {
  List.filled_by(max(pieces.size - 1, 0), i => Span {
    low: pieces[i].end,
    high: pieces[i + 1].start,
  })
}

fn spread_of(pieces: [Piece]) -> Int {
  widths = joints_of(pieces).map(joint => joint.high - joint.low)
  (widths.max() else 0) - (widths.min() else 0)
}

// Returns the stretches of wall that are far enough from all of these joints.
fn openings_between(job: Job, joints: [Span]) -> List<Span> {
  if job.stagger == 0 { return [Span { low: 0, high: job.length }] }

  var openings = List<Span>(), low = 0
  for joint in joints.sorted_by(each => each.low) {
    high = joint.low - job.stagger
    if low <= high { openings.push(Span { low, high }) }
    low = max(low, joint.high + job.stagger)
  }

  if low <= job.length { openings.push(Span { low, high: job.length }) }
  openings
}

// Lays the course with at most this spread, if that's possible.
fn Course.lay_with_spread(self, spread: Int) -> List<Piece>? {
  // The average joint is between the thinnest and the thickest.
  (mortar, joints) = (@length - @pieces.sum(piece => piece.length()), @pieces.size - 1)
  thinnest = Span { low: mortar.ceil_div(joints) - spread, high: mortar.floor_div(joints) }
  @lay_with_thinnest(thinnest, spread)
}

// Like `lay_with_spread`, where the thinnest joint is in this range. One try with all the widths
// that any of them would allow usually rules out the whole range. If it doesn't, the range is
// split.
fn Course.lay_with_thinnest(self, thinnest: Span, spread: Int) -> List<Piece>? {
  if thinnest.is_empty() { return none }

  widths = Span { low: thinnest.low, high: thinnest.high + spread }.within(@tolerance)
  starts = try @find_starts(widths)
  if thinnest.low == thinnest.high { return @lay(starts, widths) }

  middle = (thinnest.low + thinnest.high).floor_div(2)
  @lay_with_thinnest(Span { low: middle + 1, high: thinnest.high }, spread)
    else @lay_with_thinnest(Span { low: thinnest.low, high: middle }, spread)
}

// Returns where each piece could start, given the pieces to its left and joints of these widths.
// Returns none if the last one can't then end with the wall.
fn Course.find_starts(self, widths: Span) -> List<List<Span>>? {
  if widths.is_empty() { return none }

  var starts: List<List<Span>> = [[exactly(0)]]
  last = @pieces.size - 1
  for i in 0..last {
    starts.push(@starts_after(starts[i], @pieces[i].length(), widths))
  }

  flush = @length - @pieces[last].length()
  if starts[last].any(span => span.low <= flush <= span.high) { starts } else { none }
}

// Returns where the next piece could start, after one of this length and a joint.
fn Course.starts_after(self, starts: [Span], length: Int, widths: Span) -> List<Span> {
  var next = List<Span>()
  for start in starts {
    ends = start.plus(exactly(length))
    for at in @first_opening_to_reach(ends.low)..@openings.size {
      opening = @openings[at]
      if opening.low > ends.high { break }

      inside = ends.within(opening)
      add_span(edit next, inside.plus(widths).within(opening))
    }
  }

  next
}

fn Course.first_opening_to_reach(self, position: Int) -> Size {
  @openings.partition_point(opening => opening.high < position)
}

// Spans come from left to right, so one can only touch the last.
fn add_span(edit spans: List<Span>, span: Span) {
  if span.is_empty() { return }

  if edit spans.last() is some(last) and last.low <= span.low <= last.high + 1 {
    last.high = max(last.high, span.high)
  } else {
    spans.push(span)
  }
}

// Picks one of each piece's `starts`, from the right. Each joint is as near as it can be to an
// equal share of the mortar that's left.
fn Course.lay(self, starts: [List<Span>], widths: Span) -> List<Piece> {
  var laid = copy @pieces
  var stone_left = @pieces[..@pieces.size - 1].sum(piece => piece.length())
  for i in reverse 0..@pieces.size - 1 {
    (length, next) = (@pieces[i].length(), laid[i + 1].start)
    ends = exactly(next).minus(widths).within(@openings[@first_opening_to_reach(next)])
    wanted = next - (next - stone_left) / (i + 1) - length
    start = nearest(starts[i], ends.minus(exactly(length)), wanted)
    laid[i] = Piece { stone: @pieces[i].stone, start, end: start + length }
    stone_left -= length
  }

  laid
}

// Returns the position nearest to `wanted` that's in `range` and in one of the spans.
fn nearest(spans: [Span], range: Span, wanted: Int) -> Int {
  usable = spans.map(span => span.within(range)).filter(span => not span.is_empty())
  usable.map(span => wanted.clamp(span.low, span.high)).min_by(at => (at - wanted).abs())
    else panic("every start was reached from one before it")
}
