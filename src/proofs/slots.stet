// The terms for the claim that no place for a joint is missed.
part of search

// Where a joint lies, and which of its neighbors' joints it's between.
spec data Spot { left: Int, right: Int, gaps: Gaps }

// The marks leave room for these joints to keep clear of one from `left` to `right`, in this gap.
spec fn is_clear(job: Job, marks: State, joints: [Joint], gap: Int, left: Int, right: Int) -> Bool {
  0 <= gap <= joints.size and every i, joint in joints {
    if i < gap {
      marks.spans.get(joint.right) is some(span) and span.low + job.stagger <= left
    } else {
      marks.spans.get(joint.left) is some(span) and right + job.stagger <= span.high
    }
  }
}

spec fn Spot.is_open(self, job: Job, marks: State, under: [Joint], over: [Joint]) -> Bool {
  1 <= @left
    and @left + job.thinnest_joint <= @right < job.length
    and is_clear(job, marks, under, @gaps.below, @left, @right)
    and is_clear(job, marks, over, @gaps.above, @left, @right)
}

spec fn Slot.has(self, spot: Spot) -> Bool {
  @gaps == spot.gaps
    and @span.low <= spot.left
    and spot.right <= @span.high
    and @room.low <= spot.left
    and spot.right <= @room.high
}

spec fn are_wide(slots: [Slot]) -> Bool {
  every slot in slots { slot.span.low <= slot.span.high }
}

spec fn joints_in(rows: [Row], neighbor: Size?) -> [Joint] {
  row = neighbor else return []
  rows.get(row)?.joints else []
}

spec fn Search.is_open(self, row: Row, spot: Spot) -> Bool {
  spot.is_open(@job, @ruler.state(), joints_in(@rows, row.below), joints_in(@rows, row.above))
}

// Every open spot in the room and the range is listed, if its gaps come before these.
spec fn Search.lists_spots(
  self,
  row: Row,
  room: Span,
  range: Span,
  slots: [Slot],
  below: Int,
  above: Int,
) -> Bool {
  every spot: Spot {
    if range.has(spot.left)
        and room.low <= spot.left
        and spot.right <= room.high
        and @is_open(row, spot)
        and (spot.gaps.below < below or (spot.gaps.below == below and spot.gaps.above < above)) {
      any slot in slots { slot.has(spot) }
    }
  }
}

// Every open spot in the stretch and the range is listed, if it's in one of the first `count`
// rooms.
spec fn Search.lists_rooms(
  self,
  row: Row,
  stretch: Span,
  range: Span,
  slots: [Slot],
  count: Int,
) -> Bool {
  are_wide(slots) and every spot: Spot {
    every at, room in row.outline.rooms {
      if outline.have_sorted_ends(row.outline.rooms)
          and at < count
          and range.has(spot.left)
          and room.low <= spot.left
          and spot.right <= room.high
          and stretch.low < spot.left
          and spot.right < stretch.high
          and @is_open(row, spot) {
        any slot in slots { slot.has(spot) }
      }
    }
  }
}
