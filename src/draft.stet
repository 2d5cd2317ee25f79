// A wall that's being planned: the courses that are laid so far, and the stones that are left.
import ./job { Job, Length }
import ./plan { Piece, Plan, Stone }

// All the stones of one length in a pile. The search doesn't tell them apart.
pub data Kind { length: Length, free: Int }

// All the stones of one height.
pub data Pile {
  height: Length,
  kinds: List<Kind>,  // These run from the shortest to the longest.

  // How much more the free stones could cover than the unlaid courses need (see `Job.cover`).
  spare: i128,
}

// A stone in a course. `kind` is a position in that course's pile.
pub data Laid { kind: Size, start: Int, end: Int }

fn Laid.is_cut(self, kinds: [Kind]) -> Bool { @end - @start != kinds[@kind].length }

pub type Draft {
  pub readonly piles: List<Pile>,
  pub readonly pile_of: List<Size>,        // There's one for each course.
  pub readonly courses: List<List<Laid>>,  // An unlaid course is empty.
}

// Returns a wall with nothing laid. Stones that match no course are left out.
pub fn Draft.new(job: Job) -> Draft {
  var piles = List<Pile>(), pile_of = List<Size>(), by_height = Map<Length, Size>()
  for height in job.heights {
    at = by_height.get_or_insert(height, piles.size)
    if at == piles.size { piles.push(Pile { height, kinds: [], spare: 0 }) }
    piles[at].spare -= job.cover(job.length)
    pile_of.push(at)
  }

  for lot in job.lots.sorted_by(lot => lot.length) {
    at = by_height.get(lot.height) else continue
    edit pile = piles[at]
    pile.spare += lot.count * job.cover(lot.length)
    if edit pile.kinds.last() is some(kind) and kind.length == lot.length {
      kind.free += lot.count
    } else {
      pile.kinds.push(Kind { length: lot.length, free: lot.count })
    }
  }

  Draft { piles, pile_of, courses: List.filled(job.heights.size, List<Laid>()) }
}

pub fn Draft.all_courses(self) -> List<Size> { List.filled_by(@courses.size, course => course) }

pub fn Draft.is_laid(self, course: Size) -> Bool { not @courses[course].is_empty() }

pub fn Draft.first_unlaid(self) -> Size? { @courses.find_where(stones => stones.is_empty()) }

pub fn Draft.is_complete(self) -> Bool { @first_unlaid() is none }

pub fn Draft.cut_count(self) -> Int { @all_courses().sum(course => @cuts_in(course)) }

pub fn Draft.cuts_in(self, course: Size) -> Int {
  kinds = @piles[@pile_of[course]].kinds
  @courses[course].count(laid => laid.is_cut(kinds))
}

pub fn Draft.cut_lengths(self, course: Size) -> List<Int> {
  kinds = @piles[@pile_of[course]].kinds
  @courses[course].filter(laid => laid.is_cut(kinds)).map(laid => laid.end - laid.start)
}

pub fn Draft.lay(edit self, job: Job, course: Size, take stones: List<Laid>) {
  require not @is_laid(course), not stones.is_empty()

  edit pile = @piles[@pile_of[course]]
  pile.spare += job.cover(job.length)
  for laid in stones {
    pile.kinds[laid.kind].free -= 1
    pile.spare -= job.cover(pile.kinds[laid.kind].length)
  }

  @courses[course] = stones
}

// Puts a course's stones back on their pile, and returns how they were laid.
pub fn Draft.lift(edit self, job: Job, course: Size) -> List<Laid> {
  require @is_laid(course)

  stones = replace(edit @courses[course], [])
  edit pile = @piles[@pile_of[course]]
  pile.spare -= job.cover(job.length)
  for laid in stones {
    pile.kinds[laid.kind].free += 1
    pile.spare += job.cover(pile.kinds[laid.kind].length)
  }

  stones
}

// Chooses a particular stone for each place, taking those of one size in the job's order.
pub fn Draft.to_plan(self, job: Job) -> Plan {
  var lots_by_size = Map<(Length, Length), Deque<Size>>(), taken = List.filled(job.lots.size, 0)
  for at, lot in job.lots {
    lots_by_size.get_or_insert((lot.length, lot.height), Deque()).push_back(at)
  }

  var courses = List<List<Piece>>()
  for course, stones in @courses {
    pile = @piles[@pile_of[course]]
    var pieces = List<Piece>()
    for laid in stones {
      edit lots = lots_by_size.get((pile.kinds[laid.kind].length, pile.height))
        else panic("every kind comes from a lot")
      lot = lots[0]
      stone = Stone { lot, unit: taken[lot] }
      pieces.push(Piece { stone, start: laid.start, end: laid.end })
      taken[lot] += 1
      if taken[lot] == job.lots[lot].count { _ = lots.pop_front() }
    }

    courses.push(pieces)
  }

  Plan { courses }
}
