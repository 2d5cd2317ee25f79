// Why a course is only left alone if no other choice of its joints has a smaller spread.
part of evening

spec fn keeps_covering(before: [Span], after: [Span]) -> Bool {
  every position: Int {
    if covers(before, position) { covers(after, position) }
  }
}

// A joint with these edges has one of the widths, and is in one of the slots.
spec fn fits(slots: [Span], widths: Span, left: Int, right: Int) -> Bool {
  left <= right and widths.has(right - left) and encloses(slots, left, right)
}

// A joint with these edges is far enough from all the joints of course `c`.
spec fn is_clear(job: Job, c: Int, pieces: [Piece], left: Int, right: Int) -> Bool {
  every j in 1..pieces.size {
    if job.stagger > 0 and rules.is_joint(job, c, pieces, j) {
      right + job.stagger <= pieces[j - 1].end or pieces[j].start + job.stagger <= left
    }
  }
}

// `other` is the course's pieces from end to end, with each joint in tolerance and in a slot.
spec fn Course.allows(self, other: [Piece]) -> Bool {
  rules.has_same_pieces(other, @pieces)
    and outline.fill(@stretches, other)
    and has_joints_in(@stretches, other, @tolerance.low, @tolerance.high)
    and outline.keeps_to(@stretches, @slots, other)
}

// A piece of this length at `from` in stretch `k` can be followed by one at `to`.
spec fn Course.leads(self, k: Int, from: Int, length: Int, widths: Span, to: Int) -> Bool {
  stretch = @stretches.get(k) else return false
  outline.are_apart(@stretches)
    and stretch.low <= from < from + length <= stretch.high
    and ((to < stretch.high and fits(@slots, widths, from + length, to))
      or (from + length == stretch.high and @stretches.get(k + 1)?.low == to))
}

proof fn next_is_reached(course: Course, other: [Piece], widths: Span, i: Int) {
  require course.allows(other), has_joints_in(course.stretches, other, widths.low, widths.high)
  require 0 <= i, i + 1 < other.size

  spec k = stretch_at(course.stretches, other[i].start)
  claim 0 <= k < course.stretches.size
    and course.leads(
      k,
      other[i].start,
      course.pieces[i].end - course.pieces[i].start,
      widths,
      other[i + 1].start,
    )
}

spec fn Course.widths_in(self, pieces: [Piece]) -> [Int] {
  range_list(1, pieces.size)
    .filter(i => has_joint(@stretches, pieces, i))
    .map(i => pieces[i].start - pieces[i - 1].end)
}

spec fn Course.thinnest_joint(self, pieces: [Piece]) -> Int { @widths_in(pieces).min() else 0 }

spec fn Course.spread_in(self, pieces: [Piece]) -> Int {
  (@widths_in(pieces).max() else 0) - @thinnest_joint(pieces)
}

proof fn joints_are_within_spread(course: Course, pieces: [Piece]) {
  claim course.spread_in(pieces) >= 0
  claim has_joints_in(
    course.stretches,
    pieces,
    course.thinnest_joint(pieces),
    course.thinnest_joint(pieces) + course.spread_in(pieces),
  )

  prove every i in 1..pieces.size {
    if has_joint(course.stretches, pieces, i) {
      course.widths_in(pieces).has(pieces[i].start - pieces[i - 1].end)
    }
  } by {
    prove range_list(1, pieces.size)[i - 1] == i
  }
}

// The first `count` pieces and the joints after them take up the stretches as far as the next
// piece.
proof fn mortar_adds_up(
  pieces: [Piece],
  stretches: [Span],
  other: [Piece],
  count: Int,
  thinnest: Int,
  thickest: Int,
) {
  require rules.has_same_pieces(other, pieces),
    0 <= count < other.size,
    outline.fill(stretches, other)
  require has_joints_in(stretches, other, thinnest, thickest)
  decreases count

  spec k = stretch_at(stretches, other[count].start)
  claim k <= count
    and k < stretches.size
    and (count - k) * thinnest
      <= outline.length_of(stretches[..k])
        + other[count].start
        - stretches[k].low
        - pieces[..count].sum(piece => piece.length())
      <= (count - k) * thickest

  if count > 0 {
    mortar_adds_up(pieces, stretches, other, count - 1, thinnest, thickest)
  }
}
