// Proves that a wall needs some number of cuts, or that it can't be built.
//
// A band is a few neighboring courses. Given every stone on hand, a band needs no more cuts than it
// has in any whole wall, so the needs of bands that don't overlap add up to a lower bound. Small
// bands are quick to search, and often settle the matter. The last band is the whole wall, so with
// enough steps the answer is always exact.
import random { Rng }
import ./budget { Budget }
import ./draft { Draft }
import ./job { Job, Length, max_number }
import ./obstacle { Obstacle }
import ./outline { Outline }
import ./packing
import ./plan { Plan }
import ./rules { cuts_in, total_cuts }
import ./search { Order, Outcome, Request }

part proofs/bounds

const largest_small_band = 5

// What's known of every band whose courses have certain outlines.
data Band {
  first: Size,  // This is the lowest course of one such band.
  size: Size,
  fewest_cuts: Int = 0,     // No layout has fewer.
  found_cuts: Int? = none,  // Some layout has this many.
}

pub type Bounds {
  empty: Draft,
  sizes: List<Size>,
  bands: Map<List<Outline>, Band>,  // The smaller ones come first.

  // The most uncut courses of each height, once it's known. It only counts those with no opening.
  most_uncut: Map<Length, Int> = Map(),
}

pub type Discovery = whole_wall(Draft) | obstacle(Obstacle)

pub fn Bounds.new(job: Job, take empty: Draft) -> Bounds {
  proved require empty.is_untouched(job)
  claim result.are_true_of(job)

  count = job.heights.size
  var sizes = List<Size>(), bands = Map<List<Outline>, Band>()
  for size in 1..count + 1 {
    invariant every outlines, band in bands {
      band.is_at(empty.outlines, outlines) and band.fewest_cuts == 0
    }

    if size > largest_small_band and size < count { continue }
    sizes.push(size)
    for first in 0..count - size + 1 {
      _ = bands.get_or_insert(empty.outlines[first..first + size], Band { first, size })
    }
  }

  Bounds { empty, sizes, bands }
}

// Returns the best lower bound so far, for a band with these outlines.
pub fn Bounds.fewest_cuts(self, outlines: [Outline]) -> Int {
  claim every job: Job {
    if @are_true_of(job) { band_takes(job, outlines, result) }
  }

  var up_to: List<Int> = [0]  // The bound for the lowest 0, 1, 2... courses.
  for end in 1..outlines.size + 1 {
    invariant up_to.size == end
    invariant every job: Job {
      every count, cuts in up_to {
        if @are_true_of(job) { band_takes(job, outlines[..count], cuts) }
      }
    }

    var best = 0
    for size in @sizes {
      if size > end { break }
      band = @bands.get(outlines[end - size..end]) else panic("every band of the wall is listed")
      prove every job: Job {
        if @are_true_of(job) and size > 0 {
          band_takes(job, outlines[..end], up_to[end - size] + band.fewest_cuts)
        }
      } by {
        bands_add_up(job, outlines, end - size, end, up_to[end - size], band.fewest_cuts)
      }

      best = max(best, up_to[end - size] + band.fewest_cuts)
    }

    up_to.push(best)
  }

  max(up_to[outlines.size], @courses_with_cuts(outlines))
}

// How many of these courses can't be uncut, for want of whole stones that fit.
fn Bounds.courses_with_cuts(self, outlines: [Outline]) -> Int {
  claim every job: Job {
    if @are_true_of(job) { band_takes(job, outlines, result) }
  } by {
    extras_take_cuts(job, outlines, @most_uncut)
  }

  var seen = Map<Length, Int>(), count = 0
  for at, outline in outlines {
    invariant every key: Length {
      (seen.get(key) else 0)
        == outlines[..at].count(each => each.is_unbroken() and each.height == key)
    }

    if not outline.is_unbroken() { continue }
    edit so_far = seen.get_or_insert(outline.height, 0)
    so_far += 1
    if @most_uncut.get(outline.height) is some(most) and so_far > most { count += 1 }
  }

  count
}

// Whether this draft is a whole wall that no other can beat.
pub fn Bounds.is_met_by(self, draft: Draft) -> Bool {
  draft.is_complete() and draft.cut_count() == @fewest_cuts(@empty.outlines)
}

// Spends the budget on the bands that are still in doubt. `best` is the best draft so far. Until
// that's complete, it only asks whether each band can be laid at all.
pub fn Bounds.tighten(
  edit self,
  job: Job,
  best: Draft,
  edit rng: Rng,
  edit budget: Budget,
) -> Discovery? {
  proved require @are_true_of(job)
  claim @are_true_of(job)
  claim if result is some(:obstacle(reason)) {
    rules.has_no_plan(job) and reason is :no_layout(_, _)
  }

  if @is_met_by(best) { return none }

  if best.is_complete() { @pack_piles(job, best, budget.left / 3, edit budget) }

  steps_per_size = budget.left / @sizes.size
  for size in copy @sizes {
    keys = @bands.keys().filter(outlines => outlines.size == size)
    in_doubt = keys.filter(outlines => @is_in_doubt(outlines, best))
    for outlines in in_doubt {
      steps = steps_per_size / in_doubt.size
      discovery = @search_band(job, outlines, best, steps, edit rng, edit budget)
      if discovery is not none { return discovery }
    }
  }

  none
}

// Finds how many uncut courses each pile can make, unless `best` has no cuts in those that count.
fn Bounds.pack_piles(edit self, job: Job, best: Draft, steps: Int, edit budget: Budget) {
  proved require @are_true_of(job)
  claim @are_true_of(job)

  by_pile = @empty.courses_by_pile()
  for at, courses in by_pile {
    invariant @are_true_of(job) and @empty == old @empty

    pile = @empty.piles[at]
    counted = courses.filter(course => @empty.outlines[course].is_unbroken())
    if @most_uncut.has(pile.height) or counted.all(course => best.cuts_in(course) == 0) { continue }

    prove packing.are_all_of(job, pile.height, pile.kinds)
    prove courses.size == job.heights.count(each => each == pile.height)
    outcome = budget.attempt(steps / by_pile.size, (edit share) => {
      packing.most_uncut_courses(job, pile.kinds, courses.size, edit share)
    })

    if outcome is some(most) { @most_uncut[pile.height] = most }
  }
}

fn Bounds.is_in_doubt(self, outlines: [Outline], best: Draft) -> Bool {
  band = @bands.get(outlines) else panic("every band of the wall is listed")
  if not best.is_complete() { return band.found_cuts is none }
  fewest = @fewest_cuts(outlines)
  band.found_cuts != fewest and band.courses().sum(course => best.cuts_in(course)) > fewest
}

fn Band.courses(self) -> List<Size> { List.filled_by(@size, i => @first + i) }

// Raises a band's bound by one cut at a time, until it's met or a search runs out of steps.
fn Bounds.search_band(
  edit self,
  job: Job,
  outlines: [Outline],
  best: Draft,
  steps: Int,
  edit rng: Rng,
  edit budget: Budget,
) -> Discovery? {
  proved require @are_true_of(job)
  claim @are_true_of(job)
  claim if result is some(:obstacle(reason)) {
    rules.has_no_plan(job) and reason is :no_layout(_, _)
  }

  while @is_in_doubt(outlines, best) {
    invariant @are_true_of(job)

    most_cuts = if best.is_complete() { some(@fewest_cuts(outlines)) } else { none }
    edit band = @bands.get(outlines) else panic("every band of the wall is listed")
    courses = band.courses()
    match try search_both_ways(job, @empty, courses, most_cuts, steps, edit rng, edit budget) {
      :no_way => {
        proof no_way_is_a_bound(job, @empty.outlines, outlines, band, courses, most_cuts)
        cuts = most_cuts else return :obstacle(:no_layout(band.first, band.first + band.size - 1))
        band.fewest_cuts = cuts + 1
      }
      :found(stones) => {
        var draft = copy @empty
        for i, course in courses { draft.lay(job, course, stones[i]) }
        band.found_cuts = draft.cut_count()
        if band.size == job.heights.size { return :whole_wall(draft) }
      }
    }
  }

  none
}

// Returns none if the search runs out of steps in each order.
fn search_both_ways(
  job: Job,
  empty: Draft,
  courses: [Size],
  most_cuts: Int?,
  steps: Int,
  edit rng: Rng,
  edit budget: Budget,
) -> Outcome? {
  claim if result is some(:no_way) and empty.is_untouched(job) {
    has_no_way(job, empty.outlines, courses, most_cuts)
  }

  for order in Order.all {
    request = Request { courses, most_cuts, order }
    outcome = budget.attempt(
      steps / 2,
      (edit share) => search.run(job, empty, request, edit rng, edit share),
    )
    if outcome is not none { return outcome }
  }

  none
}
