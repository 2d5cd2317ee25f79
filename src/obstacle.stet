// Why a wall can't be built, and the reasons that can be seen without a search.
import ./draft { Draft, Kind }
import ./job { Job, Length }

pub type Obstacle =
  | too_little_stone(height: Length, shortfall: i128)  // even if every joint is the thickest
  | too_few_stones(height: Length, needed: Int, on_hand: Int)
  | cannot_bridge(course: Size, neighbor: Size, needed: Int, longest: Length)
  | no_layout(first: Size, last: Size)  // An exhaustive search of these courses found nothing.

// `empty` is the job's draft with nothing laid.
pub fn find_obvious(job: Job, empty: Draft) -> Obstacle? {
  if empty.piles.first_where(pile => pile.spare < 0) is some(pile) {
    return :too_little_stone(pile.height, -pile.spare)
  }

  for at, courses in empty.all_courses().group_by(course => empty.pile_of[course]) {
    pile = empty.piles[at]
    needed = courses.size * fewest_stones_in_course(job, pile.kinds)
    on_hand = pile.kinds.sum(kind => kind.free)
    if on_hand < needed { return :too_few_stones(pile.height, needed, on_hand) }
  }

  longest = empty.pile_of.map(pile => {
    empty.piles[pile].kinds.last()?.length else panic("an empty pile has too little stone")
  })

  for upper in 1..longest.size {
    for (course, neighbor) in [(upper - 1, upper), (upper, upper - 1)] {
      if cannot_bridge(job, longest[course], longest[neighbor]) {
        return :cannot_bridge(course, neighbor, bridge_length(job), longest[course])
      }
    }
  }

  none
}

// How many stones a course takes, even if it gets the longest ones and the thickest joints.
fn fewest_stones_in_course(job: Job, kinds: [Kind]) -> Int {
  var uncovered = job.cover(job.length), count = 0
  for kind in reverse kinds {
    if uncovered <= 0 { break }
    taken = min(kind.free, uncovered.ceil_div(job.cover(kind.length)))
    uncovered -= taken * job.cover(kind.length)
    count += taken
  }

  count
}

// The shortest stone that can cross a joint and keep its own two joints clear of it.
fn bridge_length(job: Job) -> Int { job.stagger + job.thinnest_joint + job.stagger }

// If no stone in a course can bridge a joint, its neighbor's joints all have to be against the
// course's two end stones. One of the neighbor's stones then has to span all that's between.
fn cannot_bridge(job: Job, longest: Length, neighbors_longest: Length) -> Bool {
  job.stagger > 0
    and longest < bridge_length(job)
    and longest < job.length
    and neighbors_longest < job.length - 2 * max(longest - job.stagger, 0)
}
