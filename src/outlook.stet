// How many more cuts a course needs, from each place where its next stone could start.
//
// It supposes that no size of stone runs out, so it never asks for more cuts than a real course
// would. The search uses it to try the promising stones first, and to drop the hopeless ones.
import ./budget { Budget }
import ./job { Job, Length }
import ./ruler { Span, exactly }

// `starts[n]` is where a stone can start if the course is to be finished with at most n cuts. Its
// spans are apart, and run from right to left.
pub type Outlook { starts: List<List<Span>> = [] }

// Where stones can start and end, with some number of cuts.
data Reach { starts: List<Span>, ends: List<Span> }

// A rough price for keeping a span in the heap, in steps.
const heap_steps = 8

pub fn Outlook.hopeless() -> Outlook { Outlook {} }

// `lengths` are the sizes on hand, and `openings` the spans that a joint has to lie in. Both are in
// rising order, and the openings are apart.
pub fn Outlook.new(
  job: Job,
  lengths: [Length],
  openings: [Span],
  most_cuts: Int,
  edit budget: Budget,
) -> Outlook {
  var outlook = Outlook.hopeless(), cut_starts = List<Span>()
  longest = lengths.last() else return outlook
  cut_lengths = Span { low: job.shortest_cut, high: job.longest_cut(longest) }

  while outlook.starts.size <= most_cuts {
    reach = walk_left(job, lengths, openings, cut_starts, edit budget)
    if outlook.starts.last() is some(fewer) and fewer == reach.starts { break }
    outlook.starts.push(reach.starts)
    if cut_lengths.is_empty() { break }
    cut_starts = reach.ends.map(ends => ends.minus(cut_lengths))
  }

  outlook
}

// Returns the fewest cuts from any of these starts, or none if the course can't be finished.
pub fn Outlook.cuts_needed(self, starts: Span) -> Int? {
  @starts.find_where(spans => {
    at = spans.partition_point(span => span.low > starts.high)
    at < spans.size and spans[at].high >= starts.low
  })
}

fn is_further_right(a: Span, b: Span) -> Bool { a.high > b.high }

// Works back with whole stones, from the wall's right end and from where a cut piece can start.
fn walk_left(
  job: Job,
  lengths: [Length],
  openings: [Span],
  cut_starts: [Span],
  edit budget: Budget,
) -> Reach {
  var reach = Reach { starts: [], ends: [exactly(job.length)] }
  var waiting = Heap.of(copy cut_starts, is_further_right)
  budget.spend(heap_steps * cut_starts.size)
  push_starts(edit waiting, exactly(job.length), lengths, edit budget)

  var unseen = Span { low: 0, high: job.length - 1 }
  while pop_merged(edit waiting) is some(merged) {
    starts = merged.within(unseen)
    if starts.is_empty() { continue }
    unseen.high = starts.low - 1
    if edit reach.starts.last() is some(last) and last.low == starts.high + 1 {
      last.low = starts.low
    } else {
      reach.starts.push(starts)
    }

    for opening in openings[openings.partition_point(each => each.high < starts.low)..] {
      if opening.low > starts.high { break }
      ends = starts.within(opening).minus(job.joint_widths()).within(opening)
      if ends.is_empty() { continue }
      reach.ends.push(ends)
      push_starts(edit waiting, ends, lengths, edit budget)
    }
  }

  reach
}

// Adds the starts of the whole stones that end in `ends`, joining those that touch.
fn push_starts(edit waiting: Heap<Span>, ends: Span, lengths: [Length], edit budget: Budget) {
  size_before = waiting.size
  var run = ends.minus(exactly(lengths[0]))
  for length in lengths[1..] {
    starts = ends.minus(exactly(length))
    if starts.high + 1 < run.low {
      waiting.push(run, is_further_right)
      run = starts
    }

    run.low = starts.low
  }

  waiting.push(run, is_further_right)
  budget.spend(1 + lengths.size / 4 + heap_steps * (waiting.size - size_before))
}

// Removes the rightmost span, joined with all that touch it.
fn pop_merged(edit waiting: Heap<Span>) -> Span? {
  var merged = try waiting.pop(is_further_right)
  while waiting.peek() is some(next) and next.high + 1 >= merged.low {
    merged.low = min(merged.low, next.low)
    waiting.pop(is_further_right)
  }

  merged
}
