// Why a wall can't be built, and the reasons that can be seen without a search.
import ./draft { Draft, Kind, Pile, are_in_order, total_worth }
import ./job { Job, Length, Lot }
import ./plan { Piece, Plan }
import ./rules
import ./stock

part proofs/obstacle

pub type Obstacle =
  | too_little_stone(height: Length, shortfall: i128)  // even if every joint is the thickest
  | too_few_stones(height: Length, needed: Int, on_hand: Int)
  | cannot_bridge(course: Size, neighbor: Size, needed: Int, longest: Length)
  | no_layout(first: Size, last: Size)  // An exhaustive search of these courses found nothing.

// `empty` is the job's draft with nothing laid.
pub fn find_obvious(job: Job, empty: Draft) -> Obstacle? {
  proved require empty.is_untouched(job)

  claim if result is not none { rules.has_no_plan(job) }

  // The shortfall and the stones on hand are what the job's own lines add up to.
  claim if result is :too_little_stone(height, shortfall) {
    shortfall + stock.on_hand(job, stock.cover(job), height)
      == job.heights.count(each => each == height) * (job.length + job.thickest_joint)
  }

  claim if result is :too_few_stones(height, needed, on_hand) {
    on_hand == stock.on_hand(job, :each_stone, height) and on_hand < needed
  }

  // A stone that's said to be needed really is: no other stock builds this wall without one.
  claim if result is :cannot_bridge(course, _, needed, _) {
    every lots: List<Lot> {
      other = Job { ..job, lots }
      if has_none_as_long(other, course, needed) { rules.has_no_plan(other) }
    }
  }

  if empty.piles.first_where(pile => pile.spare < 0) is some(pile) {
    prove every plan: Plan { not rules.is_sound(job, plan) } by {
      if rules.is_sound(job, plan) { stock.wall_is_covered(job, plan, pile.height) }
    }

    return :too_little_stone(pile.height, -pile.spare)
  }

  for at, courses in empty.courses_by_pile() {
    pile = empty.piles[at]
    needed = courses.size * fewest_stones_in_course(job, pile.kinds)
    on_hand = pile.kinds.sum(kind => kind.free)
    if on_hand < needed {
      prove on_hand == total_worth(pile.kinds, :each_stone)
      proof stones_run_out(job, pile, fewest_stones_in_course(job, pile.kinds))
      return :too_few_stones(pile.height, needed, on_hand)
    }
  }

  longest = empty.pile_of.map(pile => {
    empty.piles[pile].kinds.last()?.length else panic("an empty pile has too little stone")
  })

  for upper in 1..longest.size {
    for (course, neighbor) in [(upper - 1, upper), (upper, upper - 1)] {
      if cannot_bridge(job, longest[course], longest[neighbor]) {
        proof longest_is_last(job, empty.piles[empty.pile_of[course]])
        proof longest_is_last(job, empty.piles[empty.pile_of[neighbor]])
        proof no_plan_bridges(job, course, neighbor, longest[course], longest[neighbor])
        return :cannot_bridge(course, neighbor, bridge_length(job), longest[course])
      }
    }
  }

  none
}

spec fn has_none_as_long(job: Job, course: Size, length: Int) -> Bool {
  job.heights.get(course) is some(height)
    and every lot in job.lots { lot.height != height or lot.length < length }
}

// How many stones a course takes, even if it gets the longest ones and the thickest joints.
fn fewest_stones_in_course(job: Job, kinds: [Kind]) -> Int {
  proved require are_in_order(kinds)
  claim result == 0 or any kind in kinds { fall_short(job, kinds, result - 1, kind.length) }

  var uncovered = job.cover(job.length), count = 0
  for at, kind in reverse kinds {
    invariant if uncovered > 0 {
      count == total_worth(kinds[at..], :each_stone)
        and uncovered
          == job.length + job.thickest_joint - total_worth(kinds[at..], stock.cover(job))
    }

    if uncovered <= 0 { break }
    taken = min(kind.free, uncovered.ceil_div(job.cover(kind.length)))
    proof longer_stones(job, kinds, at)

    // One stone fewer would have left some of the course uncovered.
    prove fall_short(job, kinds, count + taken - 1, kind.length)
    uncovered -= taken * job.cover(kind.length)
    count += taken
  }

  count
}

// The shortest stone that can cross a joint and keep its own two joints clear of it.
fn bridge_length(job: Job) -> Int { job.stagger + job.thinnest_joint + job.stagger }

// If no stone in a course can bridge a joint, its neighbor's joints all have to be against the
// course's two end stones. One of the neighbor's stones then has to span all that's between.
fn cannot_bridge(job: Job, longest: Length, neighbors_longest: Length) -> Bool {
  job.stagger > 0
    and longest < bridge_length(job)
    and longest < job.length
    and neighbors_longest < job.length - 2 * max(longest - job.stagger, 0)
}
