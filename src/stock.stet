// What every sound plan has to take from the stones on hand. This is only for proofs, which use it
// to rule plans out.
import ./job { Job, Lot }
import ./plan { Piece, Plan }
import ./rules { comes_from_stock, fills_wall, is_sound, uses_no_stone_twice }

// A way to add up stones: count them all, count those of one length, or add what each has beyond
// some length.
pub spec type Measure = each_stone | of_length(Int) | beyond(Int)

pub spec fn worth(measure: Measure, length: Int) -> Int {
  claim result >= 0

  match measure {
    :each_stone => 1
    :of_length(wanted) => Int(length == wanted)
    :beyond(limit) => max(length - limit, 0)
  }
}

// Counts each stone along with the thickest joint.
pub spec fn cover(job: Job) -> Measure { :beyond(-job.thickest_joint) }

pub spec fn lot_worth(measure: Measure, height: Int, lot: Lot) -> Int {
  claim result >= 0

  if lot.height == height { lot.count * worth(measure, lot.length) } else { 0 }
}

// All the stones of this height.
pub spec fn on_hand(job: Job, measure: Measure, height: Int) -> Int {
  job.lots.sum(lot => lot_worth(measure, height, lot))
}

// The whole stone that a piece comes from, if it has this height.
spec fn piece_worth(job: Job, measure: Measure, height: Int, piece: Piece) -> Int {
  claim result >= 0

  lot = job.lots.get(piece.stone.lot) else return 0
  if lot.height == height { worth(measure, lot.length) } else { 0 }
}

// The stones of this height that these pieces come from.
pub spec fn used(job: Job, measure: Measure, height: Int, pieces: [Piece]) -> Int {
  claim result >= 0

  pieces.sum(piece => piece_worth(job, measure, height, piece))
}

pub spec fn all_pieces(plan: Plan) -> [Piece] { plan.courses.flat_map(course => course) }

spec fn exists_once(job: Job, pieces: [Piece]) -> Bool {
  uses_no_stone_twice(pieces) and every piece in pieces {
    piece.stone.lot < job.lots.size and piece.stone.unit < job.lots[piece.stone.lot].count
  }
}

proof fn stones_exist_once(job: Job, plan: Plan) {
  require is_sound(job, plan)
  claim exists_once(job, all_pieces(plan))
}

// No lot gives more stones than it has.
pub proof fn lot_is_not_overdrawn(job: Job, plan: Plan, lot: Int) {
  require is_sound(job, plan), 0 <= lot < job.lots.size
  claim all_pieces(plan).count(piece => piece.stone.lot == lot) <= job.lots[lot].count

  stones_exist_once(job, plan)
  taken = all_pieces(plan).filter(piece => piece.stone.lot == lot)
  pigeonhole_in_range(taken, piece => piece.stone.unit, 0, job.lots[lot].count)
}

spec fn used_of_lots(job: Job, measure: Measure, height: Int, pieces: [Piece], lots: Int) -> Int {
  pieces.sum(piece => if piece.stone.lot < lots {
    piece_worth(job, measure, height, piece)
  } else {
    0
  })
}

proof fn one_more_lot(job: Job, measure: Measure, height: Int, pieces: [Piece], at: Int) {
  require 0 <= at < job.lots.size
  claim used_of_lots(job, measure, height, pieces, at + 1)
    == used_of_lots(job, measure, height, pieces, at)
      + pieces.count(piece => piece.stone.lot == at)
        * if job.lots[at].height == height { worth(measure, job.lots[at].length) } else { 0 }
}

proof fn first_lots_suffice(job: Job, plan: Plan, measure: Measure, height: Int, lots: Int) {
  require is_sound(job, plan), 0 <= lots <= job.lots.size
  decreases lots
  claim used_of_lots(job, measure, height, all_pieces(plan), lots)
    <= job.lots[..lots].sum(lot => lot_worth(measure, height, lot))

  if lots > 0 {
    first_lots_suffice(job, plan, measure, height, lots - 1)
    one_more_lot(job, measure, height, all_pieces(plan), lots - 1)
    lot_is_not_overdrawn(job, plan, lots - 1)
  }
}

// However they're measured, a plan uses no more stones than there are.
pub proof fn stock_suffices(job: Job, plan: Plan, measure: Measure, height: Int) {
  require is_sound(job, plan)
  claim plan.courses.sum(course => used(job, measure, height, course))
    <= on_hand(job, measure, height)

  first_lots_suffice(job, plan, measure, height, job.lots.size)
  prove used_of_lots(job, measure, height, all_pieces(plan), job.lots.size)
    == used(job, measure, height, all_pieces(plan))
  sum_by_pieces(all_pieces(plan), plan.courses, piece => piece_worth(job, measure, height, piece))
}

// If every course of a height takes at least `least`, there has to be that much for each of them.
pub proof fn courses_add_up(job: Job, plan: Plan, measure: Measure, height: Int, least: Int) {
  require is_sound(job, plan)
  require every c, course in plan.courses {
    if job.heights[c] == height { least <= used(job, measure, height, course) }
  }

  claim job.heights.count(each => each == height) * least <= on_hand(job, measure, height)

  stock_suffices(job, plan, measure, height)
  prove every n in 0..=plan.courses.size {
    job.heights[..n].count(each => each == height) * least
      <= plan.courses[..n].sum(course => used(job, measure, height, course))
  }
}

// What a course of this height uses beyond `least`.
pub spec fn surplus(
  job: Job,
  plan: Plan,
  measure: Measure,
  height: Int,
  least: Int,
  c: Int,
) -> Int {
  if job.heights.get(c) == height { used(job, measure, height, plan.course(c)) - least } else { 0 }
}

pub proof fn surpluses_add_up(job: Job, plan: Plan, measure: Measure, height: Int, least: Int) {
  require is_sound(job, plan)
  claim range_list(0, plan.courses.size).sum(c => surplus(job, plan, measure, height, least, c))
    <= on_hand(job, measure, height) - job.heights.count(each => each == height) * least

  stock_suffices(job, plan, measure, height)
  prove every n in 0..=plan.courses.size {
    range_list(0, n).sum(c => surplus(job, plan, measure, height, least, c))
        + job.heights[..n].count(each => each == height) * least
      <= plan.courses[..n].sum(course => used(job, measure, height, course))
  }
}

// A course's stones reach across the wall if they're given the thickest joints.
pub proof fn course_is_covered(job: Job, height: Int, course: [Piece]) {
  require fills_wall(job, height, course)
  claim used(job, cover(job), height, course) >= job.length + job.thickest_joint

  prove every n in 1..=course.size {
    used(job, cover(job), height, course[..n]) >= course[n - 1].end + job.thickest_joint
  }
}

// So do its stones from any one on.
pub proof fn rest_is_covered(job: Job, height: Int, course: [Piece], from: Int) {
  require fills_wall(job, height, course), 0 <= from < course.size
  decreases course.size - from
  claim used(job, cover(job), height, course[from..])
    >= job.length + job.thickest_joint - course[from].start

  if from + 1 < course.size { rest_is_covered(job, height, course, from + 1) }
}

// The stones of a height have to cover all its courses.
pub proof fn wall_is_covered(job: Job, plan: Plan, height: Int) {
  require is_sound(job, plan)
  claim job.heights.count(each => each == height) * (job.length + job.thickest_joint)
    <= on_hand(job, cover(job), height)

  prove every c, course in plan.courses {
    if job.heights[c] == height {
      job.length + job.thickest_joint <= used(job, cover(job), height, course)
    }
  } by {
    course_is_covered(job, height, course)
  }

  courses_add_up(job, plan, cover(job), height, job.length + job.thickest_joint)
}

// One course can't take more than there is.
pub proof fn course_is_stocked(job: Job, plan: Plan, measure: Measure, c: Int) {
  require is_sound(job, plan), 0 <= c < plan.courses.size
  claim used(job, measure, job.heights[c], plan.courses[c]) <= on_hand(job, measure, job.heights[c])

  stock_suffices(job, plan, measure, job.heights[c])
}

// No piece is longer than a length that no stone of its height goes beyond.
pub proof fn pieces_are_within(job: Job, height: Int, course: [Piece], longest: Int) {
  require fills_wall(job, height, course), on_hand(job, :beyond(longest), height) == 0
  claim every piece in course { piece.end - piece.start <= longest }
}

// Each stone is at most `length` and what it has beyond that, so a course can't do with too few.
pub proof fn course_takes_more_than(job: Job, plan: Plan, c: Int, count: Int, length: Int) {
  require is_sound(job, plan), 0 <= c < plan.courses.size, length > 0
  require count * (length + job.thickest_joint) + on_hand(job, :beyond(length), job.heights[c])
    < job.length + job.thickest_joint
  claim used(job, :each_stone, job.heights[c], plan.courses[c]) > count

  (height, course) = (job.heights[c], plan.courses[c])
  course_is_covered(job, height, course)
  course_is_stocked(job, plan, :beyond(length), c)
  prove every n in 0..=course.size {
    used(job, cover(job), height, course[..n])
      <= n * (length + job.thickest_joint) + used(job, :beyond(length), height, course[..n])
  }

  prove used(job, :each_stone, height, course) == course.size
}
