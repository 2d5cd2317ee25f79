// Why an outlook never asks for more cuts than a real course has.
part of outlook

pub spec fn are_disjoint_rightward(spans: [Span]) -> Bool {
  (every span in spans { span.low <= span.high }) and every j in 0..spans.size {
    every i in 0..j { spans[i].high < spans[j].low }
  }
}

spec fn are_disjoint_leftward(spans: [Span]) -> Bool {
  (every span in spans { span.low <= span.high }) and every j in 0..spans.size {
    every i in 0..j { spans[j].high < spans[i].low }
  }
}

// A joint from `left` to `right` is in tolerance, and lies in one of the slots.
pub spec fn is_joint(job: Job, slots: [Span], left: Int, right: Int) -> Bool {
  job.thinnest_joint <= right - left <= job.thickest_joint
    and any slot in slots { slot.low <= left and right <= slot.high }
}

pub spec fn can_make(job: Job, lengths: [Length], piece: Piece) -> Bool {
  any length in lengths {
    if is_sawn(job, piece) {
      job.shortest_cut() <= piece.end - piece.start <= length - max(job.kerf, 1)
    } else {
      piece.end - piece.start == length
    }
  }
}

// The pieces can be made from these lengths, and finish the stretch with its joints in these slots.
pub spec fn can_lay(
  job: Job,
  stretch: Span,
  lengths: [Length],
  slots: [Span],
  course: [Piece],
) -> Bool {
  are_shortest_first(lengths)
    and 0 <= stretch.low
    and stretch.high <= max_number
    and are_disjoint_rightward(slots)
    and course.size > 0
    and course[course.size - 1].end == stretch.high
    and (every piece in course {
      stretch.low <= piece.start < piece.end <= stretch.high and can_make(job, lengths, piece)
    })
    and every i in 1..course.size { is_joint(job, slots, course[i - 1].end, course[i].start) }
}

// The outlook allows a course to be finished from `start` with this many cuts.
pub spec fn Outlook.admits(self, start: Int, cuts: Int) -> Bool {
  any level, spans in @starts { level <= cuts and covers(spans, start) }
}

// It admits each of the course's stones, with the cuts that the course has from there on.
pub spec fn Outlook.foresees(self, job: Job, course: [Piece]) -> Bool {
  every i, piece in course { @admits(piece.start, cuts_in(job, course[i..])) }
}

spec fn is_queued(waiting: Heap<Span>) -> Bool { is_heap(waiting.items(), is_further_right) }

// `merged` has all that was taken out of the heap, and nothing that's left is further right.
spec fn was_taken(merged: Span, before: [Span], after: [Span]) -> Bool {
  (any span in before { span.high == merged.high })
    and (every span in after { span.high <= merged.high })
    and every position: Int {
      if covers(before, position) { merged.has(position) or covers(after, position) }
    }
}

// The heap has lost nothing, and has gained nothing to the right of `top`.
spec fn has_gained(before: Heap<Span>, after: Heap<Span>, top: Int) -> Bool {
  is_queued(after)
    and (every span in after.items() { span.high <= top or before.items().has(span) })
    and every position: Int {
      if covers(before.items(), position) { covers(after.items(), position) }
    }
}

// The same goes for the ends, and each new one's whole stones are waiting.
spec fn has_grown(
  lengths: [Length],
  ends_before: [Span],
  ends: [Span],
  before: Heap<Span>,
  after: Heap<Span>,
  top: Int,
) -> Bool {
  has_gained(before, after, top)
    and (every end: Int {
      if covers(ends_before, end) { covers(ends, end) }
    })
    and every end: Int {
      every length in lengths {
        if are_shortest_first(lengths) and covers(ends, end) {
          covers(ends_before, end) or covers(after.items(), end - length)
        }
      }
    }
}

// Nothing that's waiting is further right than `top`, short of the stretch's end.
spec fn stays_left_of(stretch: Span, waiting: [Span], top: Int) -> Bool {
  every span in waiting { min(span.high, stretch.high - 1) <= top }
}

// Every whole stone that ends in `ends` has its start found, or waiting to be.
spec fn has_whole_stones(
  stretch: Span,
  lengths: [Length],
  ends: [Span],
  found: [Span],
  waiting: [Span],
) -> Bool {
  every end in stretch.low..=stretch.high {
    every length in lengths {
      if are_shortest_first(lengths) and covers(ends, end) and stretch.low <= end - length {
        covers(found, end - length) or covers(waiting, end - length)
      }
    }
  }
}

// Every joint that leads to one of `starts` has its left edge in `ends`.
spec fn has_joints(job: Job, slots: [Span], starts: [Span], ends: [Span]) -> Bool {
  every left: Int, right: Int {
    if are_disjoint_rightward(slots)
        and covers(starts, right)
        and is_joint(job, slots, left, right) {
      covers(ends, left)
    }
  }
}

// Nothing more can be reached from these starts and ends with whole stones.
spec fn Reach.is_closed(
  self,
  job: Job,
  stretch: Span,
  lengths: [Length],
  slots: [Span],
  cut_starts: [Span],
) -> Bool {
  covers(@ends, stretch.high)
    and has_joints(job, slots, @starts, @ends)
    and has_whole_stones(stretch, lengths, @ends, @starts, [])
    and every start in stretch.low..stretch.high {
      if covers(cut_starts, start) { covers(@starts, start) }
    }
}

// The piece at `i` is the last, or else the next one starts in `starts`.
spec fn leads_to(starts: [Span], course: [Piece], i: Int) -> Bool {
  course.get(i + 1) is none or covers(starts, course[i + 1].start)
}

// A cut piece can start at `cut_starts` if the course can be finished from `starts` after it.
spec fn has_cut_pieces(job: Job, course: [Piece], starts: [Span], cut_starts: [Span]) -> Bool {
  every i, piece in course {
    if is_sawn(job, piece) and leads_to(starts, course, i) { covers(cut_starts, piece.start) }
  }
}

// What's known of a course after each number of cuts has been added.
spec fn Outlook.is_ready(self, job: Job, course: [Piece], cut_starts: [Span]) -> Bool {
  last = @starts.last() else return true
  has_cut_pieces(job, course, last, cut_starts) and every i, piece in course {
    if cuts_in(job, course[i..]) < @starts.size {
      covers(last, piece.start) and @admits(piece.start, cuts_in(job, course[i..]))
    }
  }
}

// One more walk reaches the pieces that have one more cut after them. If it finds nothing new, no
// later one would, so it has reached them all.
spec fn Outlook.next_walk_reaches(self, job: Job, course: [Piece], reach: Reach, i: Int) -> Bool {
  require 0 <= i < course.size

  if cuts_in(job, course[i..]) <= @starts.size or @starts.last() == reach.starts {
    covers(reach.starts, course[i].start)
  } else {
    true
  }
}

proof fn walk_reaches(
  job: Job,
  stretch: Span,
  lengths: [Length],
  slots: [Span],
  course: [Piece],
  outlook: Outlook,
  cut_starts: [Span],
  reach: Reach,
  i: Int,
) {
  require can_lay(job, stretch, lengths, slots, course), 0 <= i < course.size
  require outlook.is_ready(job, course, cut_starts),
    reach.is_closed(job, stretch, lengths, slots, cut_starts)
  decreases course.size - i
  claim outlook.next_walk_reaches(job, course, reach, i)

  if i + 1 < course.size {
    walk_reaches(job, stretch, lengths, slots, course, outlook, cut_starts, reach, i + 1)
    prove is_joint(job, slots, course[i].end, course[i + 1].start)
  }

  prove cuts_in(job, course[i..]) == Int(is_sawn(job, course[i])) + cuts_in(job, course[i + 1..])
}

proof fn cut_pieces_start(
  job: Job,
  stretch: Span,
  lengths: [Length],
  slots: [Span],
  course: [Piece],
  reach: Reach,
  cut_lengths: Span,
  cut_starts: [Span],
) {
  require can_lay(job, stretch, lengths, slots, course), lengths.size > 0
  require covers(reach.ends, stretch.high), has_joints(job, slots, reach.starts, reach.ends)
  require cut_lengths.low == job.shortest_cut()
  require cut_lengths.high == lengths[lengths.size - 1] - max(job.kerf, 1)
  require cut_starts.size == reach.ends.size
  require every at, ends in reach.ends {
    cut_starts[at].low == ends.low - cut_lengths.high
      and cut_starts[at].high == ends.high - cut_lengths.low
  }

  claim has_cut_pieces(job, course, reach.starts, cut_starts)

  prove every i, piece in course {
    if is_sawn(job, piece) and leads_to(reach.starts, course, i) { covers(cut_starts, piece.start) }
  }
}
