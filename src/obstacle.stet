// Why a wall can't be built, and the reasons that can be seen without a search.
import ./draft { Draft, Kind, Pile, are_sorted_and_on_hand, total_worth }
import ./job { Job, Length, Lot, Opening }
import ./lintel_shortage { ProvenShortage }
import ./outline { Outline, cover_of, describe, first_in, length_of, lintel_length, needs_lintel }
import ./plan { Piece, Plan }
import ./proofs/stock
import ./rules

part proofs/obstacle

pub type Obstacle =
  | no_lintel(opening: Opening, height: Length, needed: Int)
  | too_few_lintels(shortage: ProvenShortage)
  | too_little_stone(height: Length, shortfall: i128)  // even if every joint is the thickest
  | too_few_stones(height: Length, needed: Int, on_hand: Int)
  | cannot_bridge(one: Lack, other: Lack)  // One of two neighbors has to get a longer stone.
  | no_layout(first: Size, last: Size)     // An exhaustive search of these courses found nothing.

// A course has no stone that's `needed` long.
pub data Lack { course: Size, needed: Int, longest: Length }

// Returns the first of the reasons that applies. `empty` is the job's draft with nothing laid.
pub fn find_obvious(job: Job, empty: Draft) -> Obstacle? {
  proved require empty.is_untouched(job)

  claim if result is not none { rules.has_no_plan(job) }

  // A lintel is only called missing if no stone of its height is long enough.
  claim if result is :no_lintel(opening, height, needed) {
    lacks_lintel(job, opening, height, needed)
  }

  // No plan has a shorter lintel than is named, whichever stones are ordered.
  claim if result is :no_lintel(opening, _, needed) { needs_lintel(job, opening, needed) }

  // A shortage of lintels has the job's own count of stones, and any smaller order would be too
  // few.
  claim if result is :too_few_lintels(shortage) { shortage.is_true_of(job) }

  // Only a missing lintel is named ahead of a shortage.
  claim (result is :too_few_lintels(_))
    == (has_each_lintel(job) and lintel_shortage.find_shortage(job) is not none)
  claim if has_each_lintel(job) { lintel_shortage.find_shortage(job) returns _ }

  // The shortfall and the stones on hand are what the job's own lines add up to.
  claim if result is :too_little_stone(height, shortfall) {
    is_shortfall(job, empty.outlines, height, shortfall)
  }

  // Stones that fall short are never said to lack more than they would with no mortar at all.
  claim if result is :too_little_stone(height, shortfall) {
    0 < shortfall <= total_length(empty.outlines, height) - stock.on_hand(job, :beyond(0), height)
  }

  claim if result is :too_few_stones(height, needed, on_hand) {
    on_hand == stock.on_hand(job, :each_stone, height) and on_hand < needed
  }

  // The job lacks both stones, and no other stock builds this wall without one of them.
  claim if result is :cannot_bridge(one, other) {
    one.holds(job) and other.holds(job) and needs_either(job, one, other)
  }

  find_missing_lintel(job, empty)
    else find_too_few_lintels(job)
    else find_too_little_stone(job, empty)
    else find_too_few_stones(job, empty)
    else find_unbridged_joint(job, empty)
}

// Names the job's first opening whose lintel no stone is long enough for.
fn find_missing_lintel(job: Job, empty: Draft) -> Obstacle? {
  proved require empty.is_untouched(job)
  claim if result is some(reason) {
    rules.has_no_plan(job)
      and reason is :no_lintel(opening, height, needed)
      and lacks_lintel(job, opening, height, needed)
      and needs_lintel(job, opening, needed)
  }

  claim (result is none) == has_each_lintel(job)

  for at, opening in job.openings {
    invariant every done in job.openings[..at] { has_stone_for(job, done) }

    if opening.bearing is none { continue }
    lintel = empty.outlines[opening.last + 1].lintel_over(job, opening)
    pile = empty.piles[empty.pile_of[opening.last + 1]]
    needed = lintel.length()
    if (pile.kinds.last()?.length else 0) < needed {
      proof longest_is_last(job, empty.outlines, pile, needed - 1)
      proof no_plan_has_lintel(job, opening, pile.height, needed)
      proof outline.no_lintel_is_shorter(job, opening)
      return :no_lintel(opening, pile.height, needed)
    }
  }

  none
}

fn find_too_few_lintels(job: Job) -> Obstacle? {
  :too_few_lintels(try lintel_shortage.find_shortage(job))
}

// Names the first pile whose stones can't cover their courses.
fn find_too_little_stone(job: Job, empty: Draft) -> Obstacle? {
  proved require empty.is_untouched(job)
  claim if result is some(reason) {
    rules.has_no_plan(job)
      and reason is :too_little_stone(height, shortfall)
      and is_shortfall(job, empty.outlines, height, shortfall)
      and shortfall > 0
  }

  for pile in empty.piles {
    shortfall = shortfall_of(job, empty.outlines, pile)
    if shortfall > 0 {
      prove every plan: Plan { not rules.is_sound(job, plan) } by {
        if rules.is_sound(job, plan) {
          stock.wall_is_covered(job, empty.outlines, plan, pile.height)
        }
      }

      return :too_little_stone(pile.height, shortfall)
    }
  }

  none
}

// Names the first pile that has fewer stones than its courses take.
fn find_too_few_stones(job: Job, empty: Draft) -> Obstacle? {
  proved require empty.is_untouched(job)
  claim if result is some(reason) {
    rules.has_no_plan(job)
      and reason is :too_few_stones(height, needed, on_hand)
      and on_hand == stock.on_hand(job, :each_stone, height)
      and on_hand < needed
  }

  for pile in empty.piles {
    needed = stones_needed(job, empty.outlines, pile)
    on_hand = pile.kinds.sum(kind => kind.free)
    if on_hand < needed {
      prove on_hand == total_worth(pile.kinds, :each_stone)
      prove every plan: Plan { not rules.is_sound(job, plan) } by {
        if rules.is_sound(job, plan) { stock.stock_suffices(job, plan, :each_stone, pile.height) }
      }

      return :too_few_stones(pile.height, needed, on_hand)
    }
  }

  none
}

// Names the lowest two neighbors whose stones are too short to stagger their joints. No pile may be
// empty, so this comes after `find_too_little_stone`.
fn find_unbridged_joint(job: Job, empty: Draft) -> Obstacle? {
  proved require empty.is_untouched(job)
  claim if result is some(reason) {
    rules.has_no_plan(job)
      and reason is :cannot_bridge(one, other)
      and one.holds(job)
      and other.holds(job)
      and needs_either(job, one, other)
  }

  longest = empty.pile_of.map(pile => {
    empty.piles[pile].kinds.last()?.length else panic("an empty pile has too little stone")
  })

  for upper in 1..longest.size {
    // An opening may spare a course the joints that this reason counts on.
    if not (empty.outlines[upper - 1].is_unbroken() and empty.outlines[upper].is_unbroken()) {
      continue
    }

    for (course, neighbor) in [(upper - 1, upper), (upper, upper - 1)] {
      if not cannot_bridge(job, longest[course], longest[neighbor]) { continue }

      (needed, or_else) = lengths_needed(job, longest[course], longest[neighbor])
      one = Lack { course, needed, longest: longest[course] }
      other = Lack { course: neighbor, needed: or_else, longest: longest[neighbor] }
      proof longest_is_last(job, empty.outlines, empty.piles[empty.pile_of[course]], needed - 1)
      proof longest_is_last(job, empty.outlines, empty.piles[empty.pile_of[neighbor]], or_else - 1)
      proof no_stock_bridges(job, one, other)
      return :cannot_bridge(one, other)
    }
  }

  none
}

spec fn lacks_lintel(job: Job, opening: Opening, height: Int, needed: Int) -> Bool {
  job.openings.has(opening)
    and job.heights.get(opening.last + 1) == height
    and opening.bearing is not none
    and needed == lintel_length(job, opening)
    and stock.on_hand(job, :beyond(needed - 1), height) == 0
}

pub spec fn has_each_lintel(job: Job) -> Bool {
  every opening in job.openings { has_stone_for(job, opening) }
}

spec fn has_stone_for(job: Job, opening: Opening) -> Bool {
  if opening.bearing is none { return true }
  height = job.heights.get(opening.last + 1) else return false
  stock.on_hand(job, :beyond(lintel_length(job, opening) - 1), height) > 0
}

spec fn stretch_count(outlines: [Outline], height: Int) -> Int {
  outlines.sum(each => if each.height == height { each.stretches.size } else { 0 })
}

// What the openings leave of the courses of this height.
spec fn total_length(outlines: [Outline], height: Int) -> Int {
  outlines.sum(each => if each.height == height { length_of(each.stretches) } else { 0 })
}

// The stones, the thickest joints between them and the shortfall add up to the courses' stretches.
spec fn is_shortfall(job: Job, outlines: [Outline], height: Int, shortfall: Int) -> Bool {
  joints = max(stock.on_hand(job, :each_stone, height) - stretch_count(outlines, height), 0)
  stock.on_hand(job, :beyond(0), height) + joints * job.thickest_joint + shortfall
    == total_length(outlines, height)
}

spec fn Lack.holds(self, job: Job) -> Bool {
  job.heights.get(@course) is some(height) and stock.on_hand(job, :beyond(@needed - 1), height) == 0
}

// No stock that lacks both of these stones builds the wall.
spec fn needs_either(job: Job, one: Lack, other: Lack) -> Bool {
  every lots: List<Lot> {
    restocked = Job { ..job, lots }
    if one.holds(restocked) and other.holds(restocked) { rules.has_no_plan(restocked) }
  }
}

// How much of their courses the stones leave open. `spare` counts one joint fewer than stones in
// each stretch, which is one too few where there's no stone.
fn shortfall_of(job: Job, outlines: [Outline], pile: Pile) -> i128 {
  proved require pile.holds(job, outlines, job.lots)
  claim result <= -pile.spare and is_shortfall(job, outlines, pile.height, result)

  stretches = outlines.sum(each => if each.height == pile.height { each.stretches.size } else { 0 })
  prove stretches == stretch_count(outlines, pile.height)
  proof total_cover_splits(job, outlines, pile.height)
  stones = pile.kinds.sum(kind => kind.free)
  prove stones == total_worth(pile.kinds, :each_stone)
  proof cover_splits(job, pile.kinds, 0)
  -pile.spare - max(stretches - stones, 0) * job.thickest_joint
}

fn stones_needed(job: Job, outlines: [Outline], pile: Pile) -> Int {
  proved require describe(job, outlines), pile.holds(job, outlines, job.lots)
  claim every plan: Plan {
    if rules.is_sound(job, plan) { result <= stones_in(job, plan, pile.height, outlines.size) }
  }

  var needed = 0
  for c, shape in outlines {
    invariant every plan: Plan {
      if rules.is_sound(job, plan) { needed <= stones_in(job, plan, pile.height, c) }
    }

    count = if shape.height == pile.height {
      fewest_stones_in_course(job, pile.kinds, shape)
    } else {
      0
    }

    prove every plan: Plan {
      if rules.is_sound(job, plan) {
        stones_in(job, plan, pile.height, c) + count <= stones_in(job, plan, pile.height, c + 1)
      }
    } by {
      course_is_counted(job, outlines, pile, plan, c)
    }

    needed += count
  }

  needed
}

fn fewest_stones_in_course(job: Job, kinds: [Kind], shape: Outline) -> Int {
  proved require are_sorted_and_on_hand(kinds)
  claim every course: List<Piece> {
    if is_made_of(job, kinds, shape, course) { result <= course.size }
  }

  var count = 0
  for k, stretch in shape.stretches {
    invariant every course: List<Piece> {
      if is_made_of(job, kinds, shape, course) { count <= first_in(shape.stretches, course, k) }
    }

    fewest = fewest_stones(job, kinds, stretch.length())
    prove every course: List<Piece> {
      if is_made_of(job, kinds, shape, course) {
        first_in(shape.stretches, course, k) + fewest <= first_in(shape.stretches, course, k + 1)
      }
    } by {
      stretch_takes(job, kinds, shape, course, k, fewest)
    }

    count += fewest
  }

  count
}

// How many stones a stretch takes, even if it gets the longest ones and the thickest joints.
fn fewest_stones(job: Job, kinds: [Kind], length: Length) -> Int {
  proved require are_sorted_and_on_hand(kinds)
  claim result == 0 or any kind in kinds { fall_short(job, kinds, length, result - 1, kind.length) }

  var uncovered = job.cover(length), count = 0
  for at, kind in reverse kinds {
    invariant if uncovered > 0 {
      count == total_worth(kinds[at..], :each_stone)
        and uncovered == length + job.thickest_joint - total_worth(kinds[at..], stock.cover(job))
    }

    if uncovered <= 0 { break }
    taken = min(kind.free, uncovered.ceil_div(job.cover(kind.length)))
    proof longer_stones(job, kinds, at)

    // One stone fewer would have left some of the stretch uncovered.
    prove fall_short(job, kinds, length, count + taken - 1, kind.length)
    uncovered -= taken * job.cover(kind.length)
    count += taken
  }

  count
}

// If no stone in a course can bridge a joint, its neighbor's joints all have to be against the
// course's two end stones. One of the neighbor's stones then has to span all that's between.
fn cannot_bridge(job: Job, longest: Length, neighbors_longest: Length) -> Bool {
  job.stagger > 0
    and longest < job.bridge_length()
    and longest < job.length
    and neighbors_longest < span_between_ends(job, longest)
}

fn span_between_ends(job: Job, longest: Int) -> Int {
  job.length - 2 * max(longest - job.stagger, 0)
}

// Returns how long a stone the course needs, and how long a one its neighbor needs if it gets none.
fn lengths_needed(job: Job, longest: Length, neighbors_longest: Length) -> (Length, Length) {
  proved require cannot_bridge(job, longest, neighbors_longest)
  claim longest < result.0 <= job.length and neighbors_longest < result.1 <= job.length
  claim cannot_bridge(job, result.0 - 1, result.1 - 1)

  // With end stones this long, the neighbor's longest spans what's between.
  long_ends = job.stagger + (job.length - neighbors_longest).ceil_div(2)
  needed = min(job.bridge_length(), min(long_ends, job.length))
  (needed, span_between_ends(job, needed - 1))
}
