// Finds out, before any search, whether the wall takes more lintels than there are stones for. What
// it finds is proved, and is a reason for "Impossible", unlike the guess in src/lintel_guess.stet.
//
// One stone may carry several openings, so counting openings would rule out walls that have a plan.
import ./budget { Budget }
import ./job { Job, Length, Lot, Opening, Width, are_shortest_first }
import ./outline { Lintel, lintel_for, lintel_length, outlines_of }
import ./plan { Piece, Plan }
import ./proofs/stock
import ./rules

part proofs/lintel_shortage

// How long to try ways of sharing the stones. It's no part of the effort, which mustn't change the
// answer.
const sharing_steps = 10_000_000

// The wall takes `needed` lintels of this height, each at least `length` long.
pub data ProvenShortage { height: Length, length: Int, needed: Int, on_hand: Int }

pub spec fn ProvenShortage.is_true_of(self, job: Job) -> Bool {
  @on_hand == stock.on_hand(job, :at_least(@length), @height)
    and @on_hand < @needed <= job.openings.count(each => takes_lintel(job, each, @height, @length))
    and every lots: List<Lot> {
      restocked = Job { ..job, lots }
      if @is_left_by(job, restocked) { rules.has_no_plan(restocked) }
    }
}

// The new stock has fewer such stones than are needed, and has gained none that are longer.
spec fn ProvenShortage.is_left_by(self, job: Job, restocked: Job) -> Bool {
  stock.on_hand(restocked, :at_least(@length), @height) < @needed and every longer: Int {
    if longer > @length {
      stock.on_hand(restocked, :at_least(longer), @height)
        <= stock.on_hand(job, :at_least(longer), @height)
    }
  }
}

spec fn takes_lintel(job: Job, opening: Opening, height: Int, length: Int) -> Bool {
  job.heights.get(opening.last + 1) == height
    and opening.bearing is not none
    and lintel_length(job, opening) >= length
}

pub fn find_shortage(job: Job) -> ProvenShortage? {
  claim if result is some(shortage) { rules.has_no_plan(job) and shortage.is_true_of(job) }

  lintels = lintels_of(job)
  if lintels.is_empty() { return none }

  // Both lists are sorted, so that the order of the job's lines plays no part.
  lots = lots_of(job)
  shortage = try longest_shortage(lintels, lots)
  proof shortage_is_true(job, lintels, lots, shortage)
  shortage
}

// Names the longest length that's short, and then the smallest height.
fn longest_shortage(all_lintels: [Lintel], all_lots: [Lot]) -> ProvenShortage? {
  proved require are_by_course_then_end(all_lintels), are_sorted_by_length(all_lots)
  proved require every lintel in all_lintels { lintel.span.low < lintel.span.high }
  claim if result is some(shortage) { shortage.follows_from(all_lintels, all_lots) }

  var sizes = all_lintels.map(lintel => (lintel.length(), lintel.height))
  sizes.sort_by(size => (-size.0, size.1))
  sizes.dedup()
  var budget = Budget.new(sharing_steps)
  for (length, height) in sizes {
    lintels = lintels_to_count(all_lintels, height, length)
    lots = all_lots.filter(lot => lot.height == height and lot.length >= length)
    on_hand = lots.sum(lot => Int(lot.count))
    if lintels.size <= on_hand { continue }

    stones = lengths_of(lots)
    needed = stones_needed(lintels, stones, length, edit budget)
    if needed > on_hand {
      spec counted = all_lintels.filter(lintel => is_counted(lintel, height, length))
      proof more_take_as_many(lintels, counted, stones, length, needed)
      return ProvenShortage { height, length, needed, on_hand }
    }
  }

  none
}

// Lists the lintels of this height that are at least this long, each of them once.
fn lintels_to_count(all_lintels: [Lintel], height: Int, length: Int) -> List<Lintel> {
  proved require are_by_course_then_end(all_lintels)
  spec counted = all_lintels.filter(lintel => is_counted(lintel, height, length))
  claim are_by_course_then_end(result) and result.size <= counted.size
  claim every lintel in result { counted.has(lintel) }

  var lintels = all_lintels.filter(lintel => lintel.height == height and lintel.length() >= length)
  lintels.dedup()
  lintels
}

fn lots_of(job: Job) -> List<Lot> {
  claim is_permutation(result, job.lots)
    and result.sorted(lot_precedes)
    and are_sorted_by_length(result)

  job.lots.sorted_by(lot => (lot.length, lot.height, lot.count))
}

fn lintels_of(job: Job) -> List<Lintel> {
  claim has_courses_over(job)
    and is_permutation(result, lintels_in(job))
    and are_by_course_then_end(result)
  claim result.sorted(lintel_precedes)

  with_bearings = job.openings.filter(opening => opening.bearing is not none)
  outlines = outlines_of(job)
  lintels = with_bearings.map(opening => outlines[opening.last + 1].lintel_over(job, opening))
  lintels.sorted_by(
    lintel => (lintel.course, lintel.span.high, lintel.span.low, lintel.stretch_end, lintel.height)
  )
}

// Lists each stone's length.
fn lengths_of(lots: [Lot]) -> List<Int> {
  proved require are_sorted_by_length(lots)
  claim lists_stones(lots, result)

  var stones = List<Int>()
  for at, lot in lots {
    invariant every stone in stones { at > 0 and lots[0].length <= stone <= lots[at - 1].length }

    stones.grow_by(lot.count, lot.length)
  }

  stones
}

// How many stones there are, once enough of this length have been added to carry the lintels.
fn stones_needed(lintels: [Lintel], on_hand: [Int], length: Int, edit budget: Budget) -> Int {
  proved require are_by_course_then_end(lintels),
    are_shortest_first(on_hand),
    every stone in on_hand { stone >= length }
  claim result <= max(lintels.size, on_hand.size)
  claim result == on_hand.size or take_at_least(lintels, on_hand, length, result)

  var stones = copy on_hand
  while stones.size < lintels.size and not may_carry(lintels, stones, edit budget) {
    // Only stones of this length are added.
    invariant are_shortest_first(stones) and tops_up(stones, on_hand, length)

    // Each is only added once fewer are known to be too few.
    invariant stones.size == on_hand.size or take_at_least(lintels, on_hand, length, stones.size)

    proof one_more_is_needed(lintels, on_hand, length, stones)
    stones.insert(0, length)
  }

  stones.size
}

// Returns false if the stones can't carry the lintels, however they're shared. Once the budget is
// spent, it takes every stone to be as long as the longest.
fn may_carry(lintels: [Lintel], stones: [Int], edit budget: Budget) -> Bool {
  proved require are_by_course_then_end(lintels), are_shortest_first(stones)
  claim result or not can_carry(lintels, stones)

  if lintels.is_empty() { return true }
  proof first_stone_is_laid(lintels, stones)
  longest = stones.last() else return false
  proof lintels_take_stones(lintels, stones, longest)
  if fewest_stones(lintels, longest) > stones.size { return false }

  // Of the stones that carry the same lintels, the shortest leaves the best ones for the rest.
  var most = 0
  for at, stone in stones {
    invariant every done in 0..at { not can_go_first(lintels, stones, done) }
    invariant most == if at == 0 { 0 } else { reach(lintels, stones[at - 1]) }

    count = carried(lintels, stone)
    budget.spend(1 + count) catch _ { return true }
    proof shorter_does_as_well(lintels, stones, at)
    if count == most { continue }
    most = count
    budget.spend(lintels.size) catch _ { return true }
    if may_carry(lintels[count..], stones[..at] + stones[at + 1..], edit budget) { return true }
  }

  false
}

// How many lintels a stone carries if it starts with the first. They run by course, from left to
// right.
fn carried(lintels: [Lintel], stone: Int) -> Size {
  claim result == reach(lintels, stone)

  first = lintels[0]
  end = min(first.span.low + stone, first.stretch_end)
  lintels.find_where(lintel => lintel.course != first.course or lintel.span.high > end)
    else lintels.size
}

// How many stones the lintels take, even if every one is the longest.
fn fewest_stones(lintels: [Lintel], longest: Int) -> Int {
  claim result == stones_for(lintels, longest)

  var count = 0, done = 0
  while done < lintels.size {
    invariant count + stones_for(lintels[done..], longest) == stones_for(lintels, longest)

    done += max(carried(lintels[done..], longest), 1)
    count += 1
  }

  count
}
