// How many more cuts a course needs, from each place where its next stone could start.
//
// No stone crosses an opening, so each stretch has an outlook of its own, and their cuts add up.
import ./budget { Budget }
import ./job { Job, Length, are_shortest_first }
import ./outline { first_in, has_joint, stretch_at }
import ./outlook { Outlook, are_disjoint_rightward, can_make, is_joint }
import ./plan { Piece }
import ./rules { cuts_in }
import ./span { Span, exactly }

part proofs/forecast

// A stretch's outlook, and the fewest cuts of all the stretches to its right.
data Part { outlook: Outlook, later_cuts: Int } where later_cuts >= 0

pub type Forecast { parts: List<Part> = [] }

// The forecast allows a course to be finished from `start` with this many cuts.
pub spec fn Forecast.admits(self, stretch: Int, start: Int, cuts: Int) -> Bool {
  @parts.get(stretch) is some(part) and part.outlook.admits(start, cuts - part.later_cuts)
}

// It admits each of the course's stones, with the cuts that the course has from there on.
pub spec fn Forecast.foresees(self, job: Job, stretches: [Span], course: [Piece]) -> Bool {
  every i, piece in course {
    @admits(stretch_at(stretches, piece.start), piece.start, cuts_in(job, course[i..]))
  }
}

// The course can be made from these lengths, with its joints in these slots.
pub spec fn can_lay(
  job: Job,
  stretches: [Span],
  lengths: [Length],
  slots: [Span],
  course: [Piece],
) -> Bool {
  are_shortest_first(lengths)
    and are_disjoint_rightward(slots)
    and outline.fill(stretches, course)
    and (every piece in course { can_make(job, lengths, piece) })
    and every i in 1..course.size {
      if has_joint(stretches, course, i) {
        is_joint(job, slots, course[i - 1].end, course[i].start)
      }
    }
}

pub fn Forecast.hopeless() -> Forecast { Forecast {} }

// `lengths` and `slots` are as for `Outlook.new`.
pub fn Forecast.new(
  job: Job,
  stretches: [Span],
  lengths: [Length],
  slots: [Span],
  most_cuts: Int,
  edit budget: Budget,
) -> Forecast {
  // It never asks for more cuts than a real course has.
  claim every course: List<Piece> {
    if succeeds
        and can_lay(job, stretches, lengths, slots, course)
        and cuts_in(job, course) <= most_cuts {
      result.foresees(job, stretches, course)
    }
  }

  steps = budget.left / 4 / stretches.size  // The rest of the search needs the other steps.
  var parts = List.filled(stretches.size, Part { outlook: Outlook.hopeless(), later_cuts: 0 })
  var later_cuts = 0
  for at, stretch in reverse stretches {
    invariant every course: List<Piece> {
      if can_lay(job, stretches, lengths, slots, course) and cuts_in(job, course) <= most_cuts {
        foresee_from(job, parts, stretches, course, at, later_cuts)
      }
    }

    view = Outlook.new(job, stretch, lengths, slots, most_cuts - later_cuts, steps, edit budget)
    cuts = view.cuts_needed(exactly(stretch.low))
    spec before = parts
    parts[at] = Part { outlook: view, later_cuts }
    prove every course: List<Piece> {
      if can_lay(job, stretches, lengths, slots, course) and cuts_in(job, course) <= most_cuts {
        cuts is some(least) and foresee_from(job, parts, stretches, course, at, later_cuts + least)
      }
    } by {
      stretch_can_be_laid(job, stretches, lengths, slots, course, at)
      pieces = pieces_in(stretches, course, at)
      prove parts[at].outlook.foresees(job, pieces)
      prove pieces[0..] == pieces and parts[at].outlook.admits(stretch.low, cuts_in(job, pieces))
      part_is_added(job, before, parts, stretches, course, at, cuts else 0)
    }

    later_cuts += cuts else break
  }

  Forecast { parts }
}

// Returns the fewest cuts from any of these starts in a stretch, or none if the course can't be
// finished.
pub fn Forecast.cuts_needed(self, stretch: Int, starts: Span) -> Int? {
  claim every start: Int, cuts: Int {
    if starts.has(start) and cuts >= 0 and @admits(stretch, start, cuts) {
      result is some(needed) and needed <= cuts
    }
  }

  part = try @parts.get(stretch)
  (try part.outlook.cuts_needed(starts)) + part.later_cuts
}
