// Leaves out the half blocks and odd stones that a wall can do without.
//
// The search takes any stone that saves a cut where it's working, even if that spoils the bond for
// the other courses. So it may do better with fewer stones, and its plan then suits the whole
// stock.
import ./draft { Draft, Pile }
import ./job { Job, Length }
import ./outline { Outline }

// A size is plentiful if it could cover one part in this many of its courses.
const plenty_divisor = 5

// Returns the job with only its plain stock, or none if that's all it has. `empty` is its draft
// with nothing laid.
pub fn without_extras(job: Job, empty: Draft) -> Job? {
  var extras = Set<(Length, Length)>()
  for at, courses in empty.courses_by_pile() {
    pile = empty.piles[at]
    outlines = courses.map(course => empty.outlines[course])
    for length in extra_lengths(job, pile, outlines) { extras.add((length, pile.height)) }
  }

  if extras.size == 0 { return none }
  Job { ..job, lots: job.lots.filter(lot => not extras.has((lot.length, lot.height))) }
}

// Keeps the plentiful sizes, from the longest down until there's enough, and any stone that could
// be a lintel. If that isn't enough, nothing is extra.
fn extra_lengths(job: Job, pile: Pile, courses: [Outline]) -> List<Length> {
  needed = courses.sum(course => i128(course.cover(job)))
  lengths = courses.flat_map(course => course.lintel_spans.map(span => span.length()))
  shortest_lintel = lengths.min()
  var extras = List<Length>(), kept = i128(0), has_enough = false
  for kind in reverse pile.kinds {
    cover = i128(kind.free) * job.cover(kind.length)
    if not has_enough and cover * plenty_divisor >= needed {
      kept += cover
      has_enough = kept >= needed
    } else if shortest_lintel is some(lintel) and kind.length >= lintel {
      kept += cover
    } else {
      extras.push(kind.length)
    }
  }

  if kept >= needed { extras } else { [] }
}
