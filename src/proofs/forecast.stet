// Why the outlooks of a course's stretches add up.
part of forecast

spec fn pieces_in(stretches: [Span], course: [Piece], k: Int) -> [Piece] {
  (first, end) = (first_in(stretches, course, k), first_in(stretches, course, k + 1))
  if first <= end { course[first..end] } else { [] }
}

// The parts admit the pieces from stretch `k` on, and those have at least this many cuts.
spec fn foresee_from(
  job: Job,
  parts: [Part],
  stretches: [Span],
  course: [Piece],
  k: Int,
  cuts: Int,
) -> Bool {
  cuts <= cuts_in(job, course[first_in(stretches, course, k)..]) and every i, piece in course {
    if stretch_at(stretches, piece.start) >= k {
      parts.get(stretch_at(stretches, piece.start)) is some(part)
        and part.outlook.admits(piece.start, cuts_in(job, course[i..]) - part.later_cuts)
    }
  }
}

proof fn stretch_can_be_laid(
  job: Job,
  stretches: [Span],
  lengths: [Length],
  slots: [Span],
  course: [Piece],
  k: Int,
) {
  require can_lay(job, stretches, lengths, slots, course), 0 <= k < stretches.size

  spec pieces = pieces_in(stretches, course, k)
  claim outlook.can_lay(job, stretches[k], lengths, slots, pieces)
    and pieces[0].start == stretches[k].low
  claim cuts_in(job, pieces) + cuts_in(job, course[first_in(stretches, course, k + 1)..])
    <= cuts_in(job, course)

  outline.stretch_is_filled(stretches, course, k)
  first = first_in(stretches, course, k)
  prove every i, piece in pieces {
    piece == course[first + i]
      and stretch_at(stretches, piece.start) == k
      and outline.is_inside(stretches, piece)
  }
}

proof fn part_is_added(
  job: Job,
  before: [Part],
  parts: [Part],
  stretches: [Span],
  course: [Piece],
  k: Int,
  cuts: Int,
) {
  require outline.fill(stretches, course), 0 <= k < stretches.size, before.size == stretches.size
  require parts.size == before.size,
    every other in k + 1..parts.size { parts[other] == before[other] }
  require foresee_from(job, before, stretches, course, k + 1, parts[k].later_cuts)
  require parts[k].outlook.foresees(job, pieces_in(stretches, course, k))
  require cuts <= cuts_in(job, pieces_in(stretches, course, k))
  claim foresee_from(job, parts, stretches, course, k, parts[k].later_cuts + cuts)

  outline.stretch_is_filled(stretches, course, k)
  (first, end) = (first_in(stretches, course, k), first_in(stretches, course, k + 1))
  pieces = pieces_in(stretches, course, k)
  prove cuts_in(job, course[first..]) == cuts_in(job, pieces) + cuts_in(job, course[end..])
  prove every i in first..end {
    parts[k].outlook.admits(course[i].start, cuts_in(job, course[i..]) - parts[k].later_cuts)
  } by {
    prove course[i..] == pieces[i - first..] + course[end..]
  }
}
