// How many more cuts a course needs, from each place where its next stone could start.
//
// No stone crosses an opening, so each stretch has an outlook of its own, and their cuts add up.
import ./budget { Budget }
import ./job { Job, Length }
import ./outline { stretch_at }
import ./outlook { Outlook }
import ./plan { Piece }
import ./ruler { Span, exactly }
import ./rules { cuts_in }

// A stretch's outlook, and the fewest cuts of all the stretches to its right.
data Part { outlook: Outlook, later_cuts: Int }

pub type Forecast { parts: List<Part> = [] }

// The forecast allows a course to be finished from `start` with this many cuts.
pub spec fn Forecast.admits(self, stretch: Int, start: Int, cuts: Int) -> Bool {
  @parts.get(stretch) is some(part) and part.outlook.admits(start, cuts - part.later_cuts)
}

// It admits each of the course's stones, with the cuts that the course has from there on.
pub spec fn Forecast.foresees(self, job: Job, stretches: [Span], course: [Piece]) -> Bool {
  every i, piece in course {
    @admits(stretch_at(stretches, piece.start), piece.start, cuts_in(job, course[i..]))
  }
}

pub fn Forecast.hopeless() -> Forecast { Forecast {} }

// `lengths` and `slots` are as for `Outlook.new`.
pub fn Forecast.new(
  job: Job,
  stretches: [Span],
  lengths: [Length],
  slots: [Span],
  most_cuts: Int,
  edit budget: Budget,
) -> Forecast {
  steps = budget.left / 4 / stretches.size  // The rest of the search needs the other steps.
  var parts = List.filled(stretches.size, Part { outlook: Outlook.hopeless(), later_cuts: 0 })
  var later_cuts = 0
  for at, stretch in reverse stretches {
    outlook = Outlook.new(job, stretch, lengths, slots, most_cuts - later_cuts, steps, edit budget)
    cuts = outlook.cuts_needed(exactly(stretch.low))
    parts[at] = Part { outlook, later_cuts }
    later_cuts += cuts else break
  }

  Forecast { parts }
}

// Returns the fewest cuts from any of these starts in a stretch, or none if the course can't be
// finished.
pub fn Forecast.cuts_needed(self, stretch: Int, starts: Span) -> Int? {
  part = try @parts.get(stretch)
  (try part.outlook.cuts_needed(starts)) + part.later_cuts
}
