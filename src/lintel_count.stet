// Finds out, before any search, whether the wall takes more lintels than there are stones for.
//
// One stone may carry several openings, so counting openings would rule out walls that have a plan.
import ./budget { Budget }
import ./job { Job, Length, Lot, Opening }

// How long to try ways of sharing the stones. It's no part of the effort, which mustn't change the
// answer.
const sharing_steps = 10_000_000

// The wall takes `needed` lintels of this height, each at least `length` long.
pub data Shortage { height: Length, length: Int, needed: Int, on_hand: Int }

// An opening and its bearings, which one piece of the course above has to cover. That piece can't
// go past `limit`, where the course meets its next jamb or the wall's end.
data Load { course: Int, height: Length, low: Int, high: Int, limit: Int }

fn Load.length(self) -> Int { @high - @low }

// Names the longest length that's short, and then the smallest height.
pub fn find_shortage(job: Job) -> Shortage? {
  all = job.openings
    .filter_map(each => load_of(job, each))
    .sorted_by(each => (each.course, each.high))
  var sizes = all.map(load => (load.length(), load.height)).sorted_by(size => (-size.0, size.1))
  sizes.dedup()
  var budget = Budget.new(sharing_steps)
  for (length, height) in sizes {
    loads = all.filter(load => load.height == height and load.length() >= length)
    lots = job.lots.filter(lot => lot.height == height and lot.length >= length)
    on_hand = lots.sum(lot => Int(lot.count))
    if loads.size <= on_hand { continue }

    needed = stones_needed(loads, lengths_of(lots), length, edit budget)
    if needed > on_hand { return Shortage { height, length, needed, on_hand } }
  }

  none
}

fn load_of(job: Job, opening: Opening) -> Load? {
  course = opening.last + 1
  span = try opening.lintel_in(course)
  ahead = job.openings.filter(each => each.crosses(course) and each.to > span.low)
  limit = ahead.map(each => each.from).min() else job.length
  Load { course, height: job.heights[course], low: span.low, high: span.high, limit }
}

// Lists each stone's length, from the shortest to the longest.
fn lengths_of(lots: [Lot]) -> List<Int> {
  var stones = List<Int>()
  for lot in lots { stones.grow_by(lot.count, lot.length) }
  stones.sorted()
}

// How many stones there are, once enough of this length have been added to carry the loads.
fn stones_needed(loads: [Load], on_hand: [Int], length: Int, edit budget: Budget) -> Int {
  var stones = copy on_hand
  while stones.size < loads.size and not may_carry(loads, stones, edit budget) {
    stones.insert(0, length)
  }

  stones.size
}

// Returns false if the stones can't carry the loads, however they're shared. Once the budget is
// spent, it takes every stone to be as long as the longest.
fn may_carry(loads: [Load], stones: [Int], edit budget: Budget) -> Bool {
  if loads.is_empty() { return true }
  longest = stones.last() else return false
  if fewest_lintels(loads, longest) > stones.size { return false }

  // Of the stones that carry the same loads, the shortest leaves the best ones for the rest.
  var most = 0
  for at, stone in stones {
    count = carried(loads, stone)
    budget.spend(1 + count) catch _ { return true }
    if count == most { continue }
    most = count
    budget.spend(loads.size) catch _ { return true }
    if may_carry(loads[count..], stones[..at] + stones[at + 1..], edit budget) { return true }
  }

  false
}

// How many loads a stone carries if it starts with the first. They run by course, from left to
// right.
fn carried(loads: [Load], stone: Int) -> Size {
  first = loads[0]
  end = min(first.low + stone, first.limit)
  loads.find_where(load => load.course != first.course or load.high > end) else loads.size
}

// How many lintels the loads take, even if every one is the longest stone.
fn fewest_lintels(loads: [Load], longest: Int) -> Int {
  var count = 0, done = 0
  while done < loads.size {
    done += max(carried(loads[done..], longest), 1)
    count += 1
  }

  count
}
