// Why a course is only left alone if no other choice of its joints has a smaller spread.
part of evening

spec fn covers(spans: [Span], position: Int) -> Bool {
  any span in spans { span.has(position) }
}

spec fn encloses(slots: [Span], left: Int, right: Int) -> Bool {
  any slot in slots { slot.low <= left and right <= slot.high }
}

// A joint with these edges has one of the widths, and is in one of the slots.
spec fn fits(slots: [Span], widths: Span, left: Int, right: Int) -> Bool {
  left <= right and widths.has(right - left) and encloses(slots, left, right)
}

spec fn run_rightward(slots: [Span]) -> Bool {
  every j in 0..slots.size {
    every i in 0..j {
      slots[i].low <= slots[j].low and slots[i].high <= slots[j].high
    }
  }
}

spec fn has_joints_in(pieces: [Piece], widths: Span) -> Bool {
  every i in 1..pieces.size { widths.has(pieces[i].start - pieces[i - 1].end) }
}

// `other` is the course's pieces from end to end, with each joint in tolerance and in a slot.
spec fn Course.allows(self, other: [Piece]) -> Bool {
  other.size > 1
    and rules.has_same_pieces(other, @pieces)
    and other[0].start == 0
    and other[other.size - 1].end == @stretches.last()?.high
    and every i in 1..other.size { fits(@slots, @tolerance, other[i - 1].end, other[i].start) }
}

spec fn thinnest_joint(pieces: [Piece]) -> Int {
  range_list(1, pieces.size).map(i => pieces[i].start - pieces[i - 1].end).min() else 0
}

proof fn joints_are_within_spread(pieces: [Piece]) {
  claim spread_in(pieces) >= 0
  claim every i in 1..pieces.size {
    0 <= pieces[i].start - pieces[i - 1].end - thinnest_joint(pieces) <= spread_in(pieces)
  }

  widths = range_list(1, pieces.size).map(i => pieces[i].start - pieces[i - 1].end)
  prove every i in 1..pieces.size { widths[i - 1] == pieces[i].start - pieces[i - 1].end }
}

// The first `count` pieces and the joints after them take up the wall as far as the next piece.
proof fn mortar_adds_up(pieces: [Piece], other: [Piece], count: Int, thinnest: Int, thickest: Int) {
  require rules.has_same_pieces(other, pieces), 0 <= count < other.size, other[0].start == 0
  require every i in 1..other.size { thinnest <= other[i].start - other[i - 1].end <= thickest }
  claim count * thinnest
    <= other[count].start - pieces[..count].sum(piece => piece.length())
    <= count * thickest

  if count > 0 { mortar_adds_up(pieces, other, count - 1, thinnest, thickest) }
}

spec fn spread_in(pieces: [Piece]) -> Int {
  joints = range_list(1, pieces.size).map(i => pieces[i].start - pieces[i - 1].end)
  (joints.max() else 0) - (joints.min() else 0)
}
