// Why a wall can't be built, and the reasons that can be seen without a search.
import ./draft { Draft, Kind, Pile, are_in_order, total_worth }
import ./job { Job, Length, Lot, Opening }
import ./outline { Outline }
import ./plan { Piece, Plan }
import ./rules
import ./stock

part proofs/obstacle

pub type Obstacle =
  | no_lintel(opening: Opening, height: Length, needed: Int)
  | too_little_stone(height: Length, shortfall: i128)  // even if every joint is the thickest
  | too_few_stones(height: Length, needed: Int, on_hand: Int)
  | cannot_bridge(one: Lack, other: Lack)  // One of two neighbors has to get a longer stone.
  | no_layout(first: Size, last: Size)     // An exhaustive search of these courses found nothing.

// A course has no stone that's `needed` long.
pub data Lack { course: Size, needed: Int, longest: Length }

// `empty` is the job's draft with nothing laid.
pub fn find_obvious(job: Job, empty: Draft) -> Obstacle? {
  proved require empty.is_untouched(job)

  claim if result is not none { rules.has_no_plan(job) }

  // The shortfall and the stones on hand are what the job's own lines add up to.
  claim if result is :too_little_stone(height, shortfall) { is_shortfall(job, height, shortfall) }

  // Stones that fall short are never said to lack more than they would with no mortar at all.
  claim if result is :too_little_stone(height, shortfall) {
    0 < shortfall <= course_count(job, height) * job.length - stock.on_hand(job, :beyond(0), height)
  }

  claim if result is :too_few_stones(height, needed, on_hand) {
    on_hand == stock.on_hand(job, :each_stone, height) and on_hand < needed
  }

  // The job lacks both stones, and no other stock builds this wall without one of them.
  claim if result is :cannot_bridge(one, other) {
    one.holds(job) and other.holds(job) and every lots: List<Lot> {
      restocked = Job { ..job, lots }
      if one.holds(restocked) and other.holds(restocked) { rules.has_no_plan(restocked) }
    }
  }

  if find_missing_lintel(job, empty) is some(reason) { return reason }

  by_height = empty.outlines.group_by(outline => outline.height)
  for pile in empty.piles {
    outlines = by_height.get(pile.height) else panic("every pile has a course")
    shortfall = shortfall_of(job, pile, outlines.sum(outline => outline.stretches.size))
    if shortfall > 0 {
      prove every plan: Plan { not rules.is_sound(job, plan) } by {
        if rules.is_sound(job, plan) { stock.wall_is_covered(job, plan, pile.height) }
      }

      return :too_little_stone(pile.height, shortfall)
    }
  }

  for pile in empty.piles {
    outlines = by_height.get(pile.height) else panic("every pile has a course")
    needed = outlines.sum(outline => fewest_stones_in_course(job, pile.kinds, outline))
    on_hand = pile.kinds.sum(kind => kind.free)
    if on_hand < needed {
      prove on_hand == total_worth(pile.kinds, :each_stone)
      return :too_few_stones(pile.height, needed, on_hand)
    }
  }

  longest = empty.pile_of.map(pile => {
    empty.piles[pile].kinds.last()?.length else panic("an empty pile has too little stone")
  })

  for upper in 1..longest.size {
    // An opening may spare a course the joints that this reason counts on.
    if not (empty.outlines[upper - 1].is_unbroken() and empty.outlines[upper].is_unbroken()) {
      continue
    }

    for (course, neighbor) in [(upper - 1, upper), (upper, upper - 1)] {
      if cannot_bridge(job, longest[course], longest[neighbor]) {
        (needed, or_else) = lengths_needed(job, longest[course], longest[neighbor])
        one = Lack { course, needed, longest: longest[course] }
        other = Lack { course: neighbor, needed: or_else, longest: longest[neighbor] }
        proof longest_is_last(job, empty.piles[empty.pile_of[course]], needed - 1)
        proof longest_is_last(job, empty.piles[empty.pile_of[neighbor]], or_else - 1)
        prove every lots: List<Lot> {
          restocked = Job { ..job, lots }
          if one.holds(restocked) and other.holds(restocked) { rules.has_no_plan(restocked) }
        } by {
          restocked = Job { ..job, lots }
          if one.holds(restocked) and other.holds(restocked) {
            no_plan_bridges(restocked, course, neighbor, needed - 1, or_else - 1)
          }
        }

        return :cannot_bridge(one, other)
      }
    }
  }

  none
}

// Names the job's first opening that no stone is long enough to carry.
fn find_missing_lintel(job: Job, empty: Draft) -> Obstacle? {
  for opening in job.openings {
    lintel = opening.lintel_in(opening.last + 1) else continue
    pile = empty.piles[empty.pile_of[opening.last + 1]]
    needed = lintel.high - lintel.low
    if (pile.kinds.last()?.length else 0) < needed {
      return :no_lintel(opening, pile.height, needed)
    }
  }

  none
}

spec fn course_count(job: Job, height: Int) -> Int { job.heights.count(each => each == height) }

// The stones, the thickest joints between them and the shortfall add up to the courses.
spec fn is_shortfall(job: Job, height: Int, shortfall: Int) -> Bool {
  joints = max(stock.on_hand(job, :each_stone, height) - course_count(job, height), 0)
  stock.on_hand(job, :beyond(0), height) + joints * job.thickest_joint + shortfall
    == course_count(job, height) * job.length
}

spec fn Lack.holds(self, job: Job) -> Bool {
  job.heights.get(@course) is some(height) and stock.on_hand(job, :beyond(@needed - 1), height) == 0
}

// How much of their courses the stones leave open. `spare` counts one joint fewer than stones in
// each stretch, which is one too few where there's no stone.
fn shortfall_of(job: Job, pile: Pile, stretches: Int) -> i128 {
  proved require pile.holds(job, job.lots)
  claim result <= -pile.spare and is_shortfall(job, pile.height, result)

  stones = pile.kinds.sum(kind => kind.free)
  prove stones == total_worth(pile.kinds, :each_stone)
  proof cover_splits(job, pile.kinds, 0)
  -pile.spare - max(stretches - stones, 0) * job.thickest_joint
}

fn fewest_stones_in_course(job: Job, kinds: [Kind], outline: Outline) -> Int {
  outline.stretches.sum(stretch => fewest_stones(job, kinds, stretch.high - stretch.low))
}

// How many stones a stretch takes, even if it gets the longest ones and the thickest joints.
fn fewest_stones(job: Job, kinds: [Kind], length: Length) -> Int {
  proved require are_in_order(kinds)
  claim result == 0 or any kind in kinds { fall_short(job, kinds, result - 1, kind.length) }

  var uncovered = job.cover(length), count = 0
  for at, kind in reverse kinds {
    invariant if uncovered > 0 {
      count == total_worth(kinds[at..], :each_stone)
        and uncovered
          == job.length + job.thickest_joint - total_worth(kinds[at..], stock.cover(job))
    }

    if uncovered <= 0 { break }
    taken = min(kind.free, uncovered.ceil_div(job.cover(kind.length)))
    proof longer_stones(job, kinds, at)

    // One stone fewer would have left some of the course uncovered.
    prove fall_short(job, kinds, count + taken - 1, kind.length)
    uncovered -= taken * job.cover(kind.length)
    count += taken
  }

  count
}

// The shortest stone that can cross a joint and keep its own two joints clear of it.
fn bridge_length(job: Job) -> Int { job.stagger + job.thinnest_joint + job.stagger }

// If no stone in a course can bridge a joint, its neighbor's joints all have to be against the
// course's two end stones. One of the neighbor's stones then has to span all that's between.
fn cannot_bridge(job: Job, longest: Length, neighbors_longest: Length) -> Bool {
  job.stagger > 0
    and longest < bridge_length(job)
    and longest < job.length
    and neighbors_longest < span_between_ends(job, longest)
}

fn span_between_ends(job: Job, longest: Int) -> Int {
  job.length - 2 * max(longest - job.stagger, 0)
}

// Returns how long a stone the course needs, and how long a one its neighbor needs if it gets none.
fn lengths_needed(job: Job, longest: Length, neighbors_longest: Length) -> (Length, Length) {
  proved require cannot_bridge(job, longest, neighbors_longest)
  claim longest < result.0 <= job.length and neighbors_longest < result.1 <= job.length
  claim cannot_bridge(job, result.0 - 1, result.1 - 1)

  // With end stones this long, the neighbor's longest spans what's between.
  long_ends = job.stagger + (job.length - neighbors_longest).ceil_div(2)
  needed = min(bridge_length(job), min(long_ends, job.length))
  (needed, span_between_ends(job, needed - 1))
}
