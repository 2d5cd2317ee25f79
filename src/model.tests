// A slow planner for tiny walls, written from the spec. It tries every stone at every length with
// every joint, and calls nothing of the real planner's.
import random
import ./job { Job, Length, Lot, Opening }
import ./plan { Piece, Plan }
import ./planted

// What the courses so far leave to the next: the top one's joints, and the stones left in each lot.
data Top { joints: List<(Int, Int)>, left: List<Int> }

// Returns the fewest cuts of any plan, or none if there's no plan.
pub fn fewest_cuts(job: Job) -> Int? {
  var tops = Map.of_pairs([(Top { joints: [], left: job.lots.map(lot => Int(lot.count)) }, 0)])
  for c in 0..job.heights.size {
    var next = Map<Top, Int>()
    for below, cuts in tops {
      var top = Top { joints: [], left: below.left }
      lay_from(job, c, below.joints, 0, cuts, edit top, edit next)
    }

    tops = next
  }

  tops.values().min()
}

fn lay_from(
  job: Job,
  c: Int,
  below: [(Int, Int)],
  start: Int,
  cuts_before: Int,
  edit top: Top,
  edit found: Map<Top, Int>,
) {
  for at, lot in job.lots {
    if lot.height != job.heights[c] or top.left[at] == 0 { continue }
    top.left[at] -= 1
    for length in 1..=lot.length {
      is_cut = length < lot.length
      if is_cut and (length + job.kerf > lot.length or length < job.shortest_cut()) { continue }

      (end, cuts) = (start + length, cuts_before + Int(is_cut))
      if not is_allowed_piece(job, c, start, end) { continue }
      if end == job.length { found[top] = min(found.get(top) else cuts, cuts) }
      if far_jamb(job, c, end) is some(next) {
        lay_from(job, c, below, next, cuts, edit top, edit found)
        continue
      }

      for next in end + job.thinnest_joint..=end + job.thickest_joint {
        if next >= job.length or not is_allowed_joint(job, c, below, end, next) { continue }
        top.joints.push((end, next))
        lay_from(job, c, below, next, cuts, edit top, edit found)
        top.joints.pop()
      }
    }

    top.left[at] += 1
  }
}

// A piece stands in no opening. If it's over one that has a bearing, or over part of that bearing,
// it's the lintel.
fn is_allowed_piece(job: Job, c: Int, start: Int, end: Int) -> Bool {
  for opening in job.openings {
    if opening.first <= c <= opening.last and start < opening.to and end > opening.from {
      return false
    }

    if c == opening.last + 1 and opening.bearing is some(bearing) {
      (from, to) = (opening.from - bearing, opening.to + bearing)
      if start < to and end > from and not (start <= from and to <= end) { return false }
    }
  }

  true
}

// A joint is in no opening and no lintel, and keeps the stagger from corners and from other joints.
fn is_allowed_joint(job: Job, c: Int, neighbors: [(Int, Int)], left: Int, right: Int) -> Bool {
  for opening in job.openings {
    if opening.first <= c <= opening.last and left <= opening.to and right >= opening.from {
      return false
    }

    if c == opening.last + 1 and opening.bearing is some(bearing) {
      if left < opening.to + bearing and right > opening.from - bearing { return false }
    }

    jambs = [(Int(opening.from), Int(opening.from)), (Int(opening.to), Int(opening.to))]
    is_next_to_it = c == opening.first - 1 or c == opening.last + 1
    if is_next_to_it and not is_clear(job, jambs, left, right) { return false }
  }

  is_clear(job, neighbors, left, right)
}

// If an opening in this course begins at `end`, returns where the course goes on.
fn far_jamb(job: Job, c: Int, end: Int) -> Int? {
  job.openings.first_where(each => each.first <= c <= each.last and each.from == end)?.to
}

// Returns each course's thickest joint less its thinnest.
pub fn spreads(job: Job, plan: Plan) -> List<Int> {
  List.filled_by(plan.courses.size, c => {
    widths = joints_in(job, plan, c).map(((left, right)) => right - left)
    (widths.max() else 0) - (widths.min() else 0)
  })
}

// Returns the least spread that each course could have, if only its own stones moved. It tries
// every width for every joint, so it's also quick enough for real walls in millimeters.
pub fn least_spreads(job: Job, plan: Plan) -> List<Int> {
  List.filled_by(plan.courses.size, c => {
    course = plan.courses[c]
    if joints_in(job, plan, c).is_empty() { return 0 }
    neighbors = [c - 1, c + 1].flat_map(n => joints_in(job, plan, n))

    // Each is where the next stone starts, and the thinnest and thickest joints so far.
    var ways = Set.of([(0, Int(job.thickest_joint), Int(job.thinnest_joint))])
    for piece in course[..course.size - 1] {
      var next = Set<(Int, Int, Int)>()
      for (start, thinnest, thickest) in ways {
        end = start + piece.end - piece.start
        if not is_allowed_piece(job, c, start, end) { continue }
        if far_jamb(job, c, end) is some(jamb) { next.add((jamb, thinnest, thickest)) }
        for width in job.thinnest_joint..=job.thickest_joint {
          if is_allowed_joint(job, c, neighbors, end, end + width) {
            next.add((end + width, min(thinnest, width), max(thickest, width)))
          }
        }
      }

      ways = next
    }

    filling = ways.filter(way => way.0 == course[course.size - 1].start)
    filling.map(way => way.2 - way.1).min() else panic("the course itself is one of the ways")
  })
}

fn joints_in(job: Job, plan: Plan, c: Int) -> List<(Int, Int)> {
  course = plan.courses.get(c) else return []
  gaps = List.filled_by(course.size - 1, i => (Int(course[i].end), Int(course[i + 1].start)))
  gaps.filter(gap => far_jamb(job, c, gap.0) is none)
}

fn is_clear(job: Job, joints: [(Int, Int)], from: Int, to: Int) -> Bool {
  job.stagger == 0
    or joints.all(((left, right)) => from - right >= job.stagger or left - to >= job.stagger)
}

// A piece that carries an opening.
pub data Lintel { course: Int, start: Int, end: Int }

pub fn Lintel.length(self) -> Int { @end - @start }

// Returns the shortest piece that can carry the opening, in any way to lay its course with stones
// of any lengths.
pub fn shortest_lintel(job: Job, opening: Opening) -> Lintel {
  c = opening.last + 1
  var pieces = List<Lintel>(), starts = Set.of([0])
  for start in 0..job.length {
    if not starts.has(start) { continue }
    for end in start + 1..=job.length {
      if not is_allowed_piece(job, c, start, end) { continue }
      pieces.push(Lintel { course: c, start, end })
      starts.extend(starts_after(job, c, end))
    }
  }

  // Of the pieces that the course can get to, these are the ones that it can be finished from.
  var usable = List<Lintel>(), finished_from = Set<Int>()
  for piece in reverse pieces {
    goes_on = starts_after(job, c, piece.end).any(next => finished_from.has(next))
    if piece.end == job.length or goes_on {
      usable.push(piece)
      finished_from.add(piece.start)
    }
  }

  usable.filter(piece => piece.start < opening.from < piece.end).min_by(piece => piece.length())
    else panic("one stone could fill each stretch")
}

// Returns where the next piece could start, if the other courses weren't there.
fn starts_after(job: Job, c: Int, end: Int) -> List<Int> {
  if far_jamb(job, c, end) is some(next) { return [next] }
  nexts =
    List.filled_by(job.thickest_joint - job.thinnest_joint + 1, i => end + job.thinnest_joint + i)
  nexts.filter(next => next < job.length and is_allowed_joint(job, c, [], end, next))
}

// Returns the height and length at which the job is short of lintels, how many it takes and how
// many there are.
pub fn lintel_shortage(job: Job) -> (Int, Int, Int, Int)? {
  var shortages = List<(Int, Int, Int, Int)>(), lintels = List<Lintel>()
  for opening in job.openings {
    if opening.bearing is not none { lintels.push_unique(shortest_lintel(job, opening)) }
  }

  for lintel in lintels {
    (height, length) = (Int(job.heights[lintel.course]), lintel.length())
    counted = lintels.filter(each => job.heights[each.course] == height and each.length() >= length)
    var stones = job.lots
      .filter(lot => lot.height == height and lot.length >= length)
      .flat_map(lot => List.filled(lot.count, Int(lot.length)))
    on_hand = stones.size
    while stones.size < counted.size and not can_share_out(job, counted, stones) {
      stones.push(length)
    }

    if stones.size > on_hand { shortages.push((height, length, stones.size, on_hand)) }
  }

  shortages.min_by(each => (-each.1, each.0))
}

// Gives the first stone every set of the lintels in turn.
fn can_share_out(job: Job, lintels: [Lintel], stones: [Int]) -> Bool {
  stone = stones.first() else return lintels.is_empty()
  for set in 0..1 << lintels.size {
    var under = List<Lintel>(), rest = List<Lintel>()
    for at, lintel in lintels {
      if ((set >> at) & 1) == 1 { under.push(lintel) } else { rest.push(lintel) }
    }

    if can_lie_over(job, under, stone) and can_share_out(job, rest, stones[1..]) { return true }
  }

  false
}

fn can_lie_over(job: Job, lintels: [Lintel], stone: Int) -> Bool {
  for one in lintels {
    for other in lintels {
      is_parted = job.openings.any(each => {
        each.first <= one.course <= each.last and one.start < each.from < other.end
      })

      if one.course != other.course or is_parted or other.end - one.start > stone { return false }
    }
  }

  true
}

// Returns a job that's small enough for `fewest_cuts`.
pub fn tiny_job(seed: u64, has_openings: Bool = false) -> Job {
  var rng = random.new(seed)
  length = rng.between(3, 12)
  heights = List.filled_by(rng.between(1, 4), _ => Length(rng.between(1, 2)))
  thinnest_joint = if length < 7 { rng.below(2) } else { rng.between(1, 2) }
  var lots = List<Lot>()
  for height in 1..=2 {
    for _ in 0..rng.between(1, 3) {
      lots.push(Lot { length: rng.between(2, 8), height, count: rng.between(1, 3) })
    }
  }

  job = Job {
    length,
    heights,
    thinnest_joint,
    thickest_joint: thinnest_joint + rng.below(2),
    stagger: rng.below(3),
    kerf: rng.below(3),
    shortest: if length < 10 { rng.between(1, 2) } else { rng.between(2, 3) },
    lots,
  }

  if not has_openings { return job }

  // Piers and lintels take more stones, and few of these walls would have a plan without them.
  more = job.lots.map(lot => Lot { ..lot, count: lot.count + rng.below(3) })
  Job { ..job, lots: more, openings: planted.draw_openings(job, 3, edit rng) }
}
