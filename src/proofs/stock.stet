// What every sound plan has to take from the stones on hand. This is only for proofs, which use it
// to rule plans out.
import ../job { Job, Lot }
import ../outline { Outline, cover_of, describe, first_in, stretch_at }
import ../plan { Piece, Plan }
import ../rules { comes_from_stock, is_sound, uses_no_stone_twice }

// A way to add up stones: count them all, count those of one length or of at least some length, or
// add what each has beyond some length.
pub spec type Measure = each_stone | of_length(Int) | at_least(Int) | beyond(Int)

pub spec fn worth(measure: Measure, length: Int) -> Int {
  claim result >= 0

  match measure {
    :each_stone => 1
    :of_length(wanted) => Int(length == wanted)
    :at_least(least) => Int(length >= least)
    :beyond(limit) => max(length - limit, 0)
  }
}

// Counts each stone along with the thickest joint.
pub spec fn cover(job: Job) -> Measure { :beyond(-job.thickest_joint) }

pub spec fn lot_worth(measure: Measure, height: Int, lot: Lot) -> Int {
  claim result >= 0

  if lot.height == height { lot.count * worth(measure, lot.length) } else { 0 }
}

// All the stones of this height.
pub spec fn on_hand(job: Job, measure: Measure, height: Int) -> Int {
  job.lots.sum(lot => lot_worth(measure, height, lot))
}

// The whole stone that a piece comes from, if it has this height.
spec fn piece_worth(job: Job, measure: Measure, height: Int, piece: Piece) -> Int {
  claim result >= 0

  lot = job.lots.get(piece.stone.lot) else return 0
  if lot.height == height { worth(measure, lot.length) } else { 0 }
}

// The stones of this height that these pieces come from.
pub spec fn used(job: Job, measure: Measure, height: Int, pieces: [Piece]) -> Int {
  claim result >= 0

  pieces.sum(piece => piece_worth(job, measure, height, piece))
}

pub spec fn all_pieces(plan: Plan) -> [Piece] { plan.courses.flat_map(course => course) }

spec fn exists_once(job: Job, pieces: [Piece]) -> Bool {
  uses_no_stone_twice(pieces) and every piece in pieces {
    piece.stone.lot < job.lots.size and piece.stone.unit < job.lots[piece.stone.lot].count
  }
}

proof fn stones_exist_once(job: Job, plan: Plan) {
  require is_sound(job, plan)
  claim exists_once(job, all_pieces(plan))
}

// No lot gives more stones than it has.
pub proof fn lot_is_not_overdrawn(job: Job, plan: Plan, lot: Int) {
  require is_sound(job, plan), 0 <= lot < job.lots.size
  claim all_pieces(plan).count(piece => piece.stone.lot == lot) <= job.lots[lot].count

  stones_exist_once(job, plan)
  taken = all_pieces(plan).filter(piece => piece.stone.lot == lot)
  pigeonhole_in_range(taken, piece => piece.stone.unit, 0, job.lots[lot].count)
}

spec fn used_of_lots(job: Job, measure: Measure, height: Int, pieces: [Piece], lots: Int) -> Int {
  pieces.sum(piece => if piece.stone.lot < lots {
    piece_worth(job, measure, height, piece)
  } else {
    0
  })
}

proof fn one_more_lot(job: Job, measure: Measure, height: Int, pieces: [Piece], at: Int) {
  require 0 <= at < job.lots.size
  claim used_of_lots(job, measure, height, pieces, at + 1)
    == used_of_lots(job, measure, height, pieces, at)
      + pieces.count(piece => piece.stone.lot == at)
        * if job.lots[at].height == height { worth(measure, job.lots[at].length) } else { 0 }
}

proof fn first_lots_suffice(job: Job, plan: Plan, measure: Measure, height: Int, lots: Int) {
  require is_sound(job, plan), 0 <= lots <= job.lots.size
  decreases lots
  claim used_of_lots(job, measure, height, all_pieces(plan), lots)
    <= job.lots[..lots].sum(lot => lot_worth(measure, height, lot))

  if lots > 0 {
    first_lots_suffice(job, plan, measure, height, lots - 1)
    one_more_lot(job, measure, height, all_pieces(plan), lots - 1)
    lot_is_not_overdrawn(job, plan, lots - 1)
  }
}

// However they're measured, a plan uses no more stones than there are.
pub proof fn stock_suffices(job: Job, plan: Plan, measure: Measure, height: Int) {
  require is_sound(job, plan)
  claim plan.courses.sum(course => used(job, measure, height, course))
    <= on_hand(job, measure, height)

  first_lots_suffice(job, plan, measure, height, job.lots.size)
  sum_by_pieces(all_pieces(plan), plan.courses, piece => piece_worth(job, measure, height, piece))
}

// What the courses of this height have to cover.
pub spec fn total_cover(job: Job, outlines: [Outline], height: Int) -> Int {
  outlines.sum(each => if each.height == height { cover_of(job, each.stretches) } else { 0 })
}

// What a course of this height uses, beyond its outline's cover if `is_net`.
pub spec fn surplus(
  job: Job,
  outlines: [Outline],
  plan: Plan,
  measure: Measure,
  height: Int,
  is_net: Bool,
  c: Int,
) -> Int {
  shape = outlines.get(c) else return 0
  if shape.height != height { return 0 }
  used(job, measure, height, plan.course(c))
    - if is_net { cover_of(job, shape.stretches) } else { 0 }
}

pub proof fn surpluses_add_up(
  job: Job,
  outlines: [Outline],
  plan: Plan,
  measure: Measure,
  height: Int,
  is_net: Bool,
) {
  require is_sound(job, plan), outlines.size == plan.courses.size
  claim range_list(0, plan.courses.size)
      .sum(c => surplus(job, outlines, plan, measure, height, is_net, c))
    <= on_hand(job, measure, height) - if is_net { total_cover(job, outlines, height) } else { 0 }

  stock_suffices(job, plan, measure, height)
}

// What's left to cover of an outline, from a position in stretch `k`.
pub spec fn cover_from(job: Job, shape: Outline, k: Int, position: Int) -> Int {
  stretch = shape.stretches.get(k) else return 0
  stretch.high + job.thickest_joint - position + cover_of(job, shape.stretches[k + 1..])
}

pub proof fn cover_goes_on(job: Job, shape: Outline, k: Int) {
  require 0 <= k < shape.stretches.size
  claim cover_from(job, shape, k, shape.stretches[k].low) == cover_of(job, shape.stretches[k..])
}

// A course's stones from any one on cover the rest of it, if they're given the thickest joints.
pub proof fn rest_is_covered(job: Job, shape: Outline, course: [Piece], from: Int) {
  require shape.is_filled_by(job, course), 0 <= from < course.size
  decreases course.size - from
  claim used(job, cover(job), shape.height, course[from..])
    >= cover_from(job, shape, stretch_at(shape.stretches, course[from].start), course[from].start)

  prove used(job, cover(job), shape.height, course[from..])
    >= course[from].end
      - course[from].start
      + job.thickest_joint
      + used(job, cover(job), shape.height, course[from + 1..])

  if from + 1 < course.size { rest_is_covered(job, shape, course, from + 1) }
}

pub proof fn course_is_covered(job: Job, outlines: [Outline], plan: Plan, c: Int) {
  require is_sound(job, plan), describe(job, outlines), 0 <= c < outlines.size
  claim used(job, cover(job), outlines[c].height, plan.courses[c])
    >= cover_of(job, outlines[c].stretches)

  outline.is_filled(job, c, outlines[c], plan.courses[c])
  rest_is_covered(job, outlines[c], plan.courses[c], 0)
}

// The stones of a height have to cover all its courses.
pub proof fn wall_is_covered(job: Job, outlines: [Outline], plan: Plan, height: Int) {
  require is_sound(job, plan), describe(job, outlines)
  claim total_cover(job, outlines, height) <= on_hand(job, cover(job), height)

  prove every c in 0..plan.courses.size {
    surplus(job, outlines, plan, cover(job), height, true, c) >= 0
  } by {
    course_is_covered(job, outlines, plan, c)
  }

  surpluses_add_up(job, outlines, plan, cover(job), height, true)
}

// The pieces run from `low` to `high` in stones of this height, with every joint in tolerance.
pub spec fn run_between(job: Job, height: Int, pieces: [Piece], low: Int, high: Int) -> Bool {
  pieces.size > 0
    and pieces[0].start == low
    and pieces[pieces.size - 1].end == high
    and (every piece in pieces { comes_from_stock(job, height, piece) })
    and every i in 1..pieces.size {
      job.thinnest_joint <= pieces[i].start - pieces[i - 1].end <= job.thickest_joint
    }
}

pub proof fn unbroken_course_runs(job: Job, plan: Plan, c: Int) {
  require is_sound(job, plan), 0 <= c < plan.courses.size, rules.is_unbroken(job, c)
  claim run_between(job, job.heights[c], plan.courses[c], 0, job.length)
  claim every i in 1..plan.courses[c].size { rules.is_joint(job, c, plan.courses[c], i) }
}

pub proof fn stretch_runs(job: Job, shape: Outline, course: [Piece], k: Int) {
  require shape.is_filled_by(job, course), 0 <= k < shape.stretches.size

  spec first = first_in(shape.stretches, course, k)
  spec end = first_in(shape.stretches, course, k + 1)
  claim first < end
    and run_between(
      job,
      shape.height,
      course[first..end],
      shape.stretches[k].low,
      shape.stretches[k].high,
    )

  outline.stretch_is_filled(shape.stretches, course, k)
}

// One course can't take more than there is.
pub proof fn course_is_stocked(job: Job, plan: Plan, measure: Measure, c: Int) {
  require is_sound(job, plan), 0 <= c < plan.courses.size
  claim used(job, measure, job.heights[c], plan.courses[c]) <= on_hand(job, measure, job.heights[c])

  stock_suffices(job, plan, measure, job.heights[c])
}

// No piece is longer than a length that no stone of its height goes beyond.
pub proof fn pieces_are_within(job: Job, height: Int, course: [Piece], longest: Int) {
  require run_between(job, height, course, 0, job.length),
    on_hand(job, :beyond(longest), height) == 0
  claim every piece in course { piece.end - piece.start <= longest }
}

// Each stone is at most `length` and what it has beyond that, so a stretch can't do with too few.
pub proof fn run_takes_more_than(
  job: Job,
  height: Int,
  pieces: [Piece],
  low: Int,
  high: Int,
  count: Int,
  length: Int,
) {
  require run_between(job, height, pieces, low, high), length > 0
  require count * (length + job.thickest_joint) + used(job, :beyond(length), height, pieces)
    < high - low + job.thickest_joint
  claim pieces.size > count

  prove every n in 1..=pieces.size {
    pieces[n - 1].end - low + job.thickest_joint
      <= n * (length + job.thickest_joint) + used(job, :beyond(length), height, pieces[..n])
  }
}

pub proof fn pieces_are_counted(job: Job, height: Int, pieces: [Piece]) {
  require every piece in pieces { comes_from_stock(job, height, piece) }
  claim used(job, :each_stone, height, pieces) == pieces.size
}
