// A course as the search sees it, and where its neighbors leave room for a joint.
part of search

// `after` says which of the row's stones is to its left.
data Joint { left: Mark, right: Mark, after: Size }

// `next` is where the stone after it starts, across a joint or an opening.
data Placed { move: Move, start: Mark, end: Mark, next: Mark }

data Row {
  pile: Size = 0,
  outline: Outline,
  below: Size? = none,
  above: Size? = none,
  stones: List<Placed> = [],
  joints: List<Joint> = [],
  cuts: Int = 0,
  first_estimate: Int = 0,

  // This is worked out again before each first stone, from the stones and joints as they are then.
  forecast: Forecast = Forecast.hopeless(),
}

// How many joints of the rows below and above are to the left of a joint.
data Gaps { below: Size, above: Size }

// A joint in these gaps has to lie in this span. That's part of a room, which doesn't depend on the
// neighbors.
data Slot { gaps: Gaps, room: Span, span: Span }

// A neighbor that the search won't change. Only its joints matter.
fn Row.laid(outline: Outline, stones: [Laid], edit ruler: Ruler) -> Row {
  claim result.stones.is_empty() and result.below is none and result.above is none
  claim if stones.is_empty() { result.is_blank() and ruler.state() == (old ruler).state() }

  var joints = List<Joint>()
  for i in 1..stones.size {
    if stones[i - 1].end == outline.stretches[i - 1 - joints.size].high { continue }
    left = ruler.add_mark(exactly(stones[i - 1].end))
    joints.push(Joint { left, right: ruler.add_mark(exactly(stones[i].start)), after: i - 1 })
  }

  Row { outline, joints }
}

// Which stretch the next stone goes in. Each full one has one more stone than it has joints.
fn Row.stretch(self) -> Int { @stones.size - @joints.size }

fn Row.is_full(self) -> Bool { @stretch() >= @outline.stretches.size }

fn Row.next_start(self) -> Mark { @stones.last()?.next else origin }

fn Row.reach(self) -> Int { @stones.last()?.move.reach else 0 }

fn Row.least_cuts(self) -> Int { @stones.last()?.move.least_cuts else @first_estimate }

// Lists the slots in this part of a row that touch `range`. A neighbor's joints may not be settled,
// so these are as wide as they could turn out to be.
fn Search.slots(self, row: Size, stretch: Span, range: Span) -> List<Slot> {
  claim @lists_rooms(@rows[row], stretch, range, result, @rows[row].outline.rooms.size)

  var slots = List<Slot>()
  inside = Span { low: stretch.low + 1, high: stretch.high - 1 }
  rooms = @rows[row].outline.rooms
  for at in rooms.partition_point(each => each.high < range.low)..rooms.size {
    room = rooms[at]
    if room.low > range.high { break }
    @add_slots(edit slots, row, room.within(inside), range.within(room))
  }

  slots
}

// Adds the slots of one room.
fn Search.add_slots(self, edit slots: List<Slot>, row: Size, room: Span, range: Span) {
  proved require are_wide(slots)
  claim are_wide(slots) and every slot in old slots { slots.has(slot) }
  claim @lists_spots(@rows[row], room, range, slots, joints_in(@rows, @rows[row].below).size + 1, 0)

  (under, over) = (@joints_of(@rows[row].below), @joints_of(@rows[row].above))
  for below in @first_gap(under, range)..under.size + 1 {
    invariant are_wide(slots) and every slot in old slots { slots.has(slot) }
    invariant @lists_spots(@rows[row], room, range, slots, below, 0)

    clear_below = @clear_part(under, below)
    if clear_below.low > range.high { break }
    if clear_below.is_empty() { continue }

    narrowed = range.within(clear_below)
    for above in @first_gap(over, narrowed)..over.size + 1 {
      invariant are_wide(slots) and every slot in old slots { slots.has(slot) }
      invariant @lists_spots(@rows[row], room, range, slots, below, above)

      clear_above = @clear_part(over, above)
      if clear_above.low > narrowed.high { break }
      span = room.within(clear_below).within(clear_above)
      if span.length() >= @job.thinnest_joint {
        slots.push(Slot { gaps: Gaps { below, above }, room, span })
      }
    }
  }
}

fn Search.joints_of(self, neighbor: Size?) -> [Joint] {
  if neighbor is some(row) { @rows[row].joints[..] } else { [] }
}

// Returns the first gap between a neighbor's joints whose clear part isn't to the left of `range`.
fn Search.first_gap(self, joints: [Joint], range: Span) -> Size {
  joints.partition_point(joint => @ruler.span(joint.left).high - @job.stagger < range.low)
}

// Returns the part of a gap that can be clear of the joints on each side.
fn Search.clear_part(self, joints: [Joint], gap: Size) -> Span {
  var clear = Span { low: 0, high: @job.length }
  if gap > 0 {
    clear.low = @ruler.span(joints[gap - 1].right).low + @job.stagger
  }

  if gap < joints.size {
    clear.high = @ruler.span(joints[gap].left).high - @job.stagger
  }

  clear
}

// Holds a new joint in one of a neighbor's gaps. Joints that the neighbor gets later keep clear of
// this one in their turn. Returns false if there's no room.
fn Search.keep_clear(edit self, joint: Joint, neighbor: Size?, gap: Size) -> Bool {
  row = neighbor else return true
  if @rows[row].joints.get(gap - 1) is some(before) {
    if not @ruler.separate(before.right, joint.left, @job.stagger) { return false }
  }

  after = @rows[row].joints.get(gap) else return true
  @ruler.separate(joint.right, after.left, @job.stagger)
}

// Holds a piece that has a joint at its end to the search's laps. Returns false if it's too short.
fn Search.leave_lap(edit self, at: Size, move: Move, end: Mark) -> Bool {
  follows_joint = @rows[at].stones.last()?.move.gaps is not none
  if not follows_joint or (move.is_cut and @settings.laps is :whole_stones) { return true }
  @ruler.separate(@rows[at].next_start(), end, @job.bridge_length())
}

// Returns the positions that any of the slots covers, as spans that are apart and in order.
fn merged(slots: [Slot]) -> List<Span> {
  proved require every slot in slots { slot.span.low <= slot.span.high }
  claim are_disjoint_rightward(result)
  claim every slot in slots {
    any span in result { span.contains(slot.span) }
  }

  var spans = List<Span>()
  in_order = slots.map(slot => slot.span).sorted_by(span => span.low)
  for at, span in in_order {
    invariant if spans.last() is some(last) { at > 0 and last.low <= in_order[at - 1].low }
    invariant every done in in_order[..at] {
      any each in spans { each.contains(done) }
    }

    if edit spans.last() is some(last) and span.low <= last.high {
      last.high = max(last.high, span.high)
    } else {
      spans.push(span)
    }
  }

  spans
}
