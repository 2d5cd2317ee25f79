// A wall that's being planned: the courses that are laid so far, and the stones that are left.
import ./job { Job, Length, Lot }
import ./outline { Outline, describe, outlines_of }
import ./plan { Piece, Plan, Stone }
import ./proofs/stock { Measure }

// All the stones of one length in a pile. The search doesn't tell them apart.
pub data Kind { length: Length, free: Int }

// All the stones of one height.
pub data Pile {
  height: Length,
  kinds: List<Kind>,  // These run from the shortest to the longest.

  // How much more the free stones could cover than the unlaid courses need (see `Job.cover`).
  spare: i128,
}

// A stone in a course. `kind` is a position in that course's pile.
pub data Laid { kind: Size, start: Int, end: Int }

fn Laid.is_cut(self, kinds: [Kind]) -> Bool { @end - @start != kinds[@kind].length }

pub type Draft {
  pub readonly piles: List<Pile>,
  pub readonly pile_of: List<Size>,  // There's one for each course.
  pub readonly outlines: List<Outline>,
  pub readonly courses: List<List<Laid>>,  // An unlaid course is empty.
}

pub spec fn total_worth(kinds: [Kind], measure: Measure) -> Int {
  kinds.sum(kind => kind.free * stock.worth(measure, kind.length))
}

pub spec fn have_distinct_sorted_lengths(kinds: [Kind]) -> Bool {
  every j in 0..kinds.size {
    every i in 0..j { kinds[i].length < kinds[j].length }
  }
}

pub spec fn are_sorted_and_on_hand(kinds: [Kind]) -> Bool {
  have_distinct_sorted_lengths(kinds) and every kind in kinds { kind.free > 0 }
}

// The pile has just the stones of its height from these lots, for the job's courses of that height.
pub spec fn Pile.holds(self, job: Job, outlines: [Outline], lots: [Lot]) -> Bool {
  are_sorted_and_on_hand(@kinds)
    and (every measure: Measure {
      total_worth(@kinds, measure) == lots.sum(lot => stock.lot_worth(measure, @height, lot))
    })
    and @spare == total_worth(@kinds, stock.cover(job)) - stock.total_cover(job, outlines, @height)
}

// Each course has the one pile of its height.
spec fn are_piles_for(piles: [Pile], pile_of: [Size], heights: [Length]) -> Bool {
  pile_of.size == heights.size
    and (every c, at in pile_of { at < piles.size and piles[at].height == heights[c] })
    and every j in 0..piles.size {
      every i in 0..j { piles[i].height != piles[j].height }
    }
}

// Every stone that matches a course is on its pile.
pub spec fn Draft.is_untouched(self, job: Job) -> Bool {
  @courses.size == job.heights.size
    and (every stones in @courses { stones.is_empty() })
    and are_piles_for(@piles, @pile_of, job.heights)
    and describe(job, @outlines)
    and every pile in @piles { pile.holds(job, @outlines, job.lots) }
}

// Returns a wall with nothing laid. Stones that match no course are left out.
pub fn Draft.new(job: Job) -> Draft {
  claim result.is_untouched(job)

  outlines = outlines_of(job)
  var piles = List<Pile>(), pile_of = List<Size>(), by_height = Map<Length, Size>()
  for course, height in job.heights {
    invariant every key, at in by_height { at < piles.size and piles[at].height == key }
    invariant every at, pile in piles { by_height.get(pile.height) == at }
    invariant every pile in piles {
      pile.kinds.is_empty()
        and pile.spare == -stock.total_cover(job, outlines[..course], pile.height)
    }

    invariant every key: Length {
      by_height.has(key) or stock.total_cover(job, outlines[..course], key) == 0
    }

    at = by_height.get_or_insert(height, piles.size)
    if at == piles.size { piles.push(Pile { height, kinds: [], spare: 0 }) }
    piles[at].spare -= outlines[course].cover(job)
    pile_of.push(at)
  }

  lots = job.lots.sorted_by(lot => lot.length)
  for done, lot in lots {
    invariant are_piles_for(piles, pile_of, job.heights)
    invariant every pile in piles { pile.holds(job, outlines, lots[..done]) }
    invariant every pile in piles {
      every kind in pile.kinds { done > 0 and kind.length <= lots[done - 1].length }
    }

    at = by_height.get(lot.height) else continue
    piles[at].add(job, lot)
  }

  Draft { piles, pile_of, outlines, courses: List.filled(job.heights.size, List<Laid>()) }
}

// Adds a lot whose stones are at least as long as any on the pile.
fn Pile.add(edit self, job: Job, lot: Lot) {
  proved require are_sorted_and_on_hand(@kinds), every kind in @kinds { kind.length <= lot.length }
  claim are_sorted_and_on_hand(@kinds) and every kind in @kinds { kind.length <= lot.length }
  claim @height == old @height
  claim @spare == old @spare + lot.count * stock.worth(stock.cover(job), lot.length)
  claim every measure: Measure {
    total_worth(@kinds, measure)
      == total_worth(old @kinds, measure) + lot.count * stock.worth(measure, lot.length)
  }

  @spare += lot.count * job.cover(lot.length)
  if edit @kinds.last() is some(kind) and kind.length == lot.length {
    kind.free += lot.count
  } else {
    @kinds.push(Kind { length: lot.length, free: lot.count })
  }
}

pub fn Draft.all_courses(self) -> List<Size> { List.filled_by(@courses.size, course => course) }

// Lists the courses that draw on each pile.
pub fn Draft.courses_by_pile(self) -> Map<Size, List<Size>> {
  claim every job: Job {
    every at, courses in result {
      if @is_untouched(job) {
        at < @piles.size and courses.size == job.heights.count(each => each == @piles[at].height)
      }
    }
  }

  @all_courses().group_by(course => @pile_of[course])
}

pub fn Draft.is_laid(self, course: Size) -> Bool { not @courses[course].is_empty() }

pub fn Draft.first_unlaid(self) -> Size? { @courses.find_where(stones => stones.is_empty()) }

pub fn Draft.is_complete(self) -> Bool { @first_unlaid() is none }

pub fn Draft.cut_count(self) -> Int { @all_courses().sum(course => @cuts_in(course)) }

pub fn Draft.cuts_in(self, course: Size) -> Int {
  kinds = @piles[@pile_of[course]].kinds
  @courses[course].count(laid => laid.is_cut(kinds))
}

pub fn Draft.cut_lengths(self, course: Size) -> List<Int> {
  kinds = @piles[@pile_of[course]].kinds
  @courses[course].filter(laid => laid.is_cut(kinds)).map(laid => laid.end - laid.start)
}

pub fn Draft.lay(edit self, job: Job, course: Size, take stones: List<Laid>) {
  require not @is_laid(course), not stones.is_empty()

  edit pile = @piles[@pile_of[course]]
  pile.spare += @outlines[course].cover(job)
  for laid in stones {
    pile.kinds[laid.kind].free -= 1
    pile.spare -= job.cover(pile.kinds[laid.kind].length)
  }

  @courses[course] = stones
}

// Puts a course's stones back on their pile, and returns how they were laid.
pub fn Draft.lift(edit self, job: Job, course: Size) -> List<Laid> {
  require @is_laid(course)

  stones = replace(edit @courses[course], [])
  edit pile = @piles[@pile_of[course]]
  pile.spare -= @outlines[course].cover(job)
  for laid in stones {
    pile.kinds[laid.kind].free += 1
    pile.spare += job.cover(pile.kinds[laid.kind].length)
  }

  stones
}

// Chooses a particular stone for each place, taking those of one size in the job's order.
pub fn Draft.to_plan(self, job: Job) -> Plan {
  var lots_by_size = Map<(Length, Length), Deque<Size>>(), taken = List.filled(job.lots.size, 0)
  for at, lot in job.lots {
    lots_by_size.get_or_insert((lot.length, lot.height), Deque()).push_back(at)
  }

  var courses = List<List<Piece>>()
  for course, stones in @courses {
    pile = @piles[@pile_of[course]]
    var pieces = List<Piece>()
    for laid in stones {
      edit lots = lots_by_size.get((pile.kinds[laid.kind].length, pile.height))
        else panic("every kind comes from a lot")
      lot = lots[0]
      stone = Stone { lot, unit: taken[lot] }
      pieces.push(Piece { stone, start: laid.start, end: laid.end })
      taken[lot] += 1
      if taken[lot] == job.lots[lot].count { _ = lots.pop_front() }
    }

    courses.push(pieces)
  }

  Plan { courses }
}
