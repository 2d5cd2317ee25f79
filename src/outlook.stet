// How many more cuts a stretch of a course needs, from each place where its next stone could start.
//
// It supposes that no size of stone runs out, so it never asks for more cuts than a real course
// would. The search uses it to try the promising stones first, and to drop the hopeless ones.
//
// With little play in the joints, an exact answer has a span for nearly every position. So it's
// worked out from the right end, where it matters most, for only a share of the search's
// steps. Further left than that, it supposes that a stone can start anywhere.
import ./budget { Budget }
import ./job { Job, Length, are_shortest_first, max_number }
import ./plan { Piece }
import ./rules { cuts_in, is_sawn }
import ./span { Span, covers, exactly }

part proofs/outlook

// `starts[n]` is where a stone can start if the stretch is to be finished with at most n cuts. Its
// spans are apart, and run from right to left.
pub type Outlook { starts: List<List<Span>> = [] }
  claim every spans in @starts { are_disjoint_leftward(spans) }

// Where stones can start and end, with some number of cuts.
data Reach { starts: List<Span>, ends: List<Span> }

// A rough price for keeping a span in the heap, in steps.
const heap_steps = 8

pub fn Outlook.hopeless() -> Outlook { Outlook {} }

// `lengths` are the sizes on hand, and `slots` the spans that a joint has to lie in. Both are in
// rising order, and the slots are apart. It's exact for as long as it has used fewer than `steps`.
pub fn Outlook.new(
  job: Job,
  stretch: Span,
  lengths: [Length],
  slots: [Span],
  most_cuts: Int,
  steps: Int,
  edit budget: Budget,
) -> Outlook {
  // It never asks for more cuts than a real course has.
  claim every course: List<Piece> {
    if succeeds
        and can_lay(job, stretch, lengths, slots, course)
        and cuts_in(job, course) <= most_cuts {
      result.foresees(job, course)
    }
  }

  var outlook = Outlook.hopeless(), cut_starts = List<Span>()
  longest = lengths.last() else return outlook
  cut_lengths = Span { low: job.shortest_cut(), high: job.longest_cut(longest) }
  reserve = budget.left - steps

  while outlook.starts.size <= most_cuts {
    invariant every course: List<Piece> {
      if can_lay(job, stretch, lengths, slots, course) { outlook.is_ready(job, course, cut_starts) }
    }

    reach = walk_left(job, stretch, lengths, slots, cut_starts, reserve, edit budget)
    prove every course: List<Piece> {
      every i in 0..course.size {
        if can_lay(job, stretch, lengths, slots, course) {
          outlook.next_walk_reaches(job, course, reach, i)
        }
      }
    } by {
      walk_reaches(job, stretch, lengths, slots, course, outlook, cut_starts, reach, i)
    }

    if outlook.starts.last() is some(fewer) and fewer == reach.starts { break }

    spec found = reach
    outlook.starts.push(reach.starts)
    if cut_lengths.is_empty() {
      prove every course: List<Piece> {
        if can_lay(job, stretch, lengths, slots, course) { outlook.foresees(job, course) }
      } by {
        prove every piece in course { not is_sawn(job, piece) }
        prove every i in 0..course.size { cuts_in(job, course[i..]) == 0 }
      }

      break
    }

    cut_starts = reach.ends.map(ends => ends.minus(cut_lengths))
    prove every course: List<Piece> {
      if can_lay(job, stretch, lengths, slots, course) {
        has_cut_pieces(job, course, found.starts, cut_starts)
      }
    } by {
      cut_pieces_start(job, stretch, lengths, slots, course, found, cut_lengths, cut_starts)
    }
  }

  outlook
}

// Returns the fewest cuts from any of these starts, or none if the stretch can't be finished.
pub fn Outlook.cuts_needed(self, starts: Span) -> Int? {
  claim every start: Int, cuts: Int {
    if starts.has(start) and @admits(start, cuts) { result is some(needed) and needed <= cuts }
  }

  @starts.find_where(spans => {
    at = spans.partition_point(span => span.low > starts.high)
    at < spans.size and spans[at].high >= starts.low
  })
}

fn is_further_right(a: Span, b: Span) -> Bool { a.high > b.high }

// Works back with whole stones, from the stretch's right end and from where a cut piece can start.
// Once the budget is down to `reserve`, it takes in all the rest of the stretch at once.
fn walk_left(
  job: Job,
  stretch: Span,
  lengths: [Length],
  slots: [Span],
  cut_starts: [Span],
  reserve: Int,
  edit budget: Budget,
) -> Reach {
  claim if succeeds {
    are_disjoint_leftward(result.starts)
      and result.is_closed(job, stretch, lengths, slots, cut_starts)
  }

  var reach = Reach { starts: [], ends: [exactly(stretch.high)] }
  var waiting = Heap.of(copy cut_starts, is_further_right)
  budget.spend(heap_steps * cut_starts.size)
  push_starts(edit waiting, exactly(stretch.high), lengths, edit budget)

  var unseen = Span { low: stretch.low, high: stretch.high - 1 }
  while pop_merged(edit waiting) is some(merged) {
    invariant unseen.low == stretch.low
      and unseen.high == (reach.starts.last()?.low else stretch.high) - 1
    invariant stays_left_of(
      stretch,
      waiting.items(),
      reach.starts.last()?.high else stretch.high - 1,
    )
    invariant covers(reach.ends, stretch.high) and has_joints(job, slots, reach.starts, reach.ends)
    invariant has_whole_stones(stretch, lengths, reach.ends, reach.starts, waiting.items())
    invariant every start in stretch.low..stretch.high {
      if covers(cut_starts, start) {
        covers(reach.starts, start) or covers(waiting.items(), start)
      }
    }

    var starts = merged.within(unseen)
    if starts.is_empty() { continue }
    if budget.left < reserve { starts.low = stretch.low }
    unseen.high = starts.low - 1
    add_leftmost(edit reach.starts, starts)
    cross_joints(job, lengths, slots, starts, edit reach.ends, edit waiting, edit budget)
  }

  reach
}

// Adds a span that's to the left of all the others, and joins it to the last if they touch.
fn add_leftmost(edit spans: List<Span>, span: Span) {
  proved require are_disjoint_leftward(spans), span.low <= span.high
  proved require if spans.last() is some(last) { span.high < last.low }
  claim are_disjoint_leftward(spans)
    and spans.last() is some(last)
    and last.low == span.low
    and last.high
      == if (old spans).last() is some(was) and was.low == span.high + 1 {
        was.high
      } else {
        span.high
      }

  claim every position: Int {
    covers(spans, position) == (covers(old spans, position) or span.has(position))
  }

  if edit spans.last() is some(last) and last.low == span.high + 1 {
    last.low = span.low
  } else {
    spans.push(span)
  }
}

// Adds the ends of the stones that a joint can join to `starts`, and queues those stones' starts.
fn cross_joints(
  job: Job,
  lengths: [Length],
  slots: [Span],
  starts: Span,
  edit all_ends: List<Span>,
  edit waiting: Heap<Span>,
  edit budget: Budget,
) {
  proved require is_queued(waiting)
  claim if succeeds {
    has_joints(job, slots, [starts], all_ends)
      and has_grown(lengths, old all_ends, all_ends, old waiting, waiting, starts.high)
  }

  first = slots.partition_point(each => each.high < starts.low)
  for at, slot in slots[first..] {
    invariant has_joints(job, slots[..first + at], [starts], all_ends)
      or not are_disjoint_rightward(slots)

    if slot.low > starts.high { break }
    ends = starts.within(slot).minus(job.joint_widths()).within(slot)
    if ends.is_empty() { continue }
    all_ends.push(ends)
    push_starts(edit waiting, ends, lengths, edit budget)
  }
}

// Adds the starts of the whole stones that end in `ends`, joining those that touch.
fn push_starts(edit waiting: Heap<Span>, ends: Span, lengths: [Length], edit budget: Budget) {
  proved require is_queued(waiting)
  claim has_gained(old waiting, waiting, ends.high)
  claim if are_shortest_first(lengths) {
    every end: Int {
      every length in lengths {
        if ends.has(end) { covers(waiting.items(), end - length) }
      }
    }
  }

  size_before = waiting.size
  var run = ends.minus(exactly(lengths[0]))
  for at, length in lengths[1..] {
    invariant has_gained(old waiting, waiting, ends.high) and run.high <= ends.high
    invariant if are_shortest_first(lengths) {
      run.low == ends.low - lengths[at] and run.high >= ends.high - lengths[at] and every end: Int {
        every done in lengths[..at + 1] {
          if ends.has(end) { covers(waiting.items(), end - done) or run.has(end - done) }
        }
      }
    }

    starts = ends.minus(exactly(length))
    if starts.high + 1 < run.low {
      waiting.push(run, is_further_right)
      run = starts
    }

    run.low = starts.low
  }

  waiting.push(run, is_further_right)
  budget.spend(1 + lengths.size / 4 + heap_steps * (waiting.size - size_before))
}

// Removes the rightmost span, joined with all that touch it.
fn pop_merged(edit waiting: Heap<Span>) -> Span? {
  proved require is_queued(waiting)
  claim is_queued(waiting)
  claim if result is some(merged) {
    was_taken(merged, (old waiting).items(), waiting.items())
  } else {
    (old waiting).size == 0 and waiting.size == 0
  }

  var merged = try waiting.pop(is_further_right)
  while waiting.peek() is some(next) and next.high + 1 >= merged.low {
    merged.low = min(merged.low, next.low)
    waiting.pop(is_further_right)
  }

  merged
}
