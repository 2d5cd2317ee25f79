// Finds out, before any search, whether the wall takes more lintels than there are stones for. What
// it finds is proved, and is a reason for "Impossible", unlike the guess in src/lintel_guess.stet.
//
// One stone may carry several openings, so counting openings would rule out walls that have a plan.
import ./budget { Budget }
import ./job { Job, Length, Lot, Opening, Width }
import ./outline { Outline, lintel_end, lintel_length, lintel_start, outlines_of }
import ./plan { Piece, Plan }
import ./rules
import ./stock

part proofs/lintel_shortage

// How long to try ways of sharing the stones. It's no part of the effort, which mustn't change the
// answer.
const sharing_steps = 10_000_000

// The wall takes `needed` lintels of this height, each at least `length` long.
pub data ProvenShortage { height: Length, length: Int, needed: Int, on_hand: Int }

pub spec fn ProvenShortage.is_true_of(self, job: Job) -> Bool {
  @on_hand == stock.on_hand(job, :at_least(@length), @height)
    and @on_hand < @needed <= job.openings.count(each => takes_lintel(job, each, @height, @length))
    and every lots: List<Lot> {
      restocked = Job { ..job, lots }
      if @is_left_by(job, restocked) { rules.has_no_plan(restocked) }
    }
}

// The new stock has fewer such stones than are needed, and has gained none that are longer.
spec fn ProvenShortage.is_left_by(self, job: Job, restocked: Job) -> Bool {
  stock.on_hand(restocked, :at_least(@length), @height) < @needed and every longer: Int {
    if longer > @length {
      stock.on_hand(restocked, :at_least(longer), @height)
        <= stock.on_hand(job, :at_least(longer), @height)
    }
  }
}

spec fn takes_lintel(job: Job, opening: Opening, height: Int, length: Int) -> Bool {
  job.heights.get(opening.last + 1) == height
    and opening.bearing is not none
    and lintel_length(job, opening) >= length
}

// What an opening's lintel has to cover, in one piece. That piece can't go past `limit`, where the
// course meets its next jamb or the wall's end. Openings that need one lintel have the same load.
data Load { course: Int, height: Length, low: Int, high: Int, limit: Int }

fn Load.length(self) -> Int { @high - @low }

pub fn find_shortage(job: Job) -> ProvenShortage? {
  claim if result is some(shortage) { rules.has_no_plan(job) and shortage.is_true_of(job) }

  loads = loads_of(job)
  if loads.is_empty() { return none }

  // Both lists are sorted, so that the order of the job's lines plays no part.
  lots = lots_of(job)
  shortage = try longest_shortage(loads, lots)
  proof shortage_is_true(job, loads, lots, shortage)
  shortage
}

// Names the longest length that's short, and then the smallest height.
fn longest_shortage(all_loads: [Load], all_lots: [Lot]) -> ProvenShortage? {
  proved require run_rightward(all_loads), rise_in_length(all_lots)
  proved require every load in all_loads { load.low < load.high }
  claim if result is some(shortage) { shortage.follows_from(all_loads, all_lots) }

  var sizes = all_loads.map(load => (load.length(), load.height))
  sizes.sort_by(size => (-size.0, size.1))
  sizes.dedup()
  var budget = Budget.new(sharing_steps)
  for (length, height) in sizes {
    loads = loads_to_count(all_loads, height, length)
    lots = all_lots.filter(lot => lot.height == height and lot.length >= length)
    on_hand = lots.sum(lot => Int(lot.count))
    if loads.size <= on_hand { continue }

    stones = lengths_of(lots)
    needed = stones_needed(loads, stones, length, edit budget)
    if needed > on_hand { return ProvenShortage { height, length, needed, on_hand } }
  }

  none
}

// Lists the loads of this height that are at least this long, each of them once.
fn loads_to_count(all_loads: [Load], height: Int, length: Int) -> List<Load> {
  proved require run_rightward(all_loads)
  spec counted = all_loads.filter(load => load.height == height and load.high - load.low >= length)
  claim run_rightward(result) and result.size <= counted.size
  claim every load in result { counted.has(load) }

  var loads = all_loads.filter(load => load.height == height and load.length() >= length)
  loads.dedup()
  loads
}

fn lots_of(job: Job) -> List<Lot> {
  claim is_permutation(result, job.lots) and result.sorted(lot_precedes) and rise_in_length(result)

  job.lots.sorted_by(lot => (lot.length, lot.height, lot.count))
}

fn loads_of(job: Job) -> List<Load> {
  claim has_courses_over(job) and is_permutation(result, loads_in(job)) and run_rightward(result)
  claim result.sorted(load_precedes)

  with_lintels = job.openings.filter(opening => opening.bearing is not none)
  outlines = outlines_of(job)
  loads = with_lintels.map(opening => load_of(job, outlines, opening))
  loads.sorted_by(load => (load.course, load.high, load.low, load.limit, load.height))
}

fn load_of(job: Job, outlines: [Outline], opening: Opening) -> Load {
  proved require outline.describe(job, outlines), job.openings.has(opening)
  claim result == load_over(job, opening) and opening.last + 1 < job.heights.size

  course = opening.last + 1
  span = outlines[course].lintel_over(job, opening)
  ahead = job.openings.filter(each => each.crosses(course) and each.to > span.low)
  limit = ahead.map(each => Int(each.from)).min() else job.length
  Load { course, height: job.heights[course], low: span.low, high: span.high, limit }
}

// Lists each stone's length.
fn lengths_of(lots: [Lot]) -> List<Int> {
  proved require rise_in_length(lots)
  claim lists_stones(lots, result)

  var stones = List<Int>()
  for at, lot in lots {
    invariant every stone in stones { at > 0 and lots[0].length <= stone <= lots[at - 1].length }

    stones.grow_by(lot.count, lot.length)
  }

  stones
}

// How many stones there are, once enough of this length have been added to carry the loads.
fn stones_needed(loads: [Load], on_hand: [Int], length: Int, edit budget: Budget) -> Int {
  proved require run_rightward(loads),
    are_rising(on_hand),
    every stone in on_hand { stone >= length }
  claim result <= max(loads.size, on_hand.size)
  claim result == on_hand.size or take_at_least(loads, on_hand, length, result)

  var stones = copy on_hand
  while stones.size < loads.size and not may_carry(loads, stones, edit budget) {
    // Only stones of this length are added, and each only once fewer are known to be too few.
    invariant are_rising(stones) and tops_up(stones, on_hand, length)
    invariant stones.size == on_hand.size or take_at_least(loads, on_hand, length, stones.size)

    proof one_more_is_needed(loads, on_hand, length, stones)
    stones.insert(0, length)
  }

  stones.size
}

// Returns false if the stones can't carry the loads, however they're shared. Once the budget is
// spent, it takes every stone to be as long as the longest.
fn may_carry(loads: [Load], stones: [Int], edit budget: Budget) -> Bool {
  proved require run_rightward(loads), are_rising(stones)
  claim result or not can_carry(loads, stones)

  if loads.is_empty() { return true }
  proof first_stone_is_laid(loads, stones)
  longest = stones.last() else return false
  proof lintels_take_stones(loads, stones, longest)
  if fewest_lintels(loads, longest) > stones.size { return false }

  // Of the stones that carry the same loads, the shortest leaves the best ones for the rest.
  var most = 0
  for at, stone in stones {
    invariant every done in 0..at { not can_go_first(loads, stones, done) }
    invariant most == if at == 0 { 0 } else { reach(loads, stones[at - 1]) }

    count = carried(loads, stone)
    budget.spend(1 + count) catch _ { return true }
    proof shorter_does_as_well(loads, stones, at)
    if count == most { continue }
    most = count
    budget.spend(loads.size) catch _ { return true }
    if may_carry(loads[count..], stones[..at] + stones[at + 1..], edit budget) { return true }
  }

  false
}

// How many loads a stone carries if it starts with the first. They run by course, from left to
// right.
fn carried(loads: [Load], stone: Int) -> Size {
  claim result == reach(loads, stone)

  first = loads[0]
  end = min(first.low + stone, first.limit)
  loads.find_where(load => load.course != first.course or load.high > end) else loads.size
}

// How many lintels the loads take, even if every one is the longest stone.
fn fewest_lintels(loads: [Load], longest: Int) -> Int {
  claim result == lintels_of(loads, longest)

  var count = 0, done = 0
  while done < loads.size {
    invariant count + lintels_of(loads[done..], longest) == lintels_of(loads, longest)

    done += max(carried(loads[done..], longest), 1)
    count += 1
  }

  count
}
