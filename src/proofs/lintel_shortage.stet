// Why a wall that's short of lintels has no plan.
part of lintel_shortage

// A piece of some plan, with its course and the length of the stone that it comes from.
spec data Beam { course: Int, start: Int, end: Int, stone: Width }

// Unlike a bare list, this has no limit on its size when a claim ranges over it.
spec data Beams { list: List<Beam> }

spec fn Beam.carries(self, lintel: Lintel) -> Bool {
  @course == lintel.course
    and @start <= lintel.span.low
    and lintel.span.high <= @end <= lintel.stretch_end
    and @end - @start <= @stone
}

spec fn carry(beams: [Beam], lintels: [Lintel]) -> Bool {
  every lintel in lintels {
    any beam in beams { beam.carries(lintel) }
  }
}

spec fn at_least(stones: [Int], least: Int) -> Int { stones.count(stone => stone >= least) }

spec fn beams_at_least(beams: [Beam], least: Int) -> Int {
  beams.count(beam => beam.stone >= least)
}

spec fn lots_at_least(lots: [Lot], least: Int) -> Int {
  lots.sum(lot => if lot.length >= least { lot.count } else { 0 })
}

// There's a stone for each beam that's this long or longer.
spec fn suffice_at(stones: [Int], beams: [Beam], least: Int) -> Bool {
  beams_at_least(beams, least) <= at_least(stones, least)
}

spec fn are_stocked(beams: [Beam], stones: [Int]) -> Bool {
  every least: Int { suffice_at(stones, beams, least) }
}

spec fn can_carry(lintels: [Lintel], stones: [Int]) -> Bool {
  any beams: Beams {
    carry(beams.list, lintels) and are_stocked(beams.list, stones)
  }
}

spec fn are_by_course_then_end(lintels: [Lintel]) -> Bool {
  every j in 0..lintels.size {
    every i in 0..j {
      lintels[i].course < lintels[j].course
        or (lintels[i].course == lintels[j].course and lintels[i].span.high <= lintels[j].span.high)
    }
  }
}

spec fn reach(lintels: [Lintel], stone: Int) -> Int {
  claim 0 <= result <= lintels.size

  first = lintels.first() else return 0
  end = min(first.span.low + stone, first.stretch_end)
  lintels.find_where(lintel => lintel.course != first.course or lintel.span.high > end)
    else lintels.size
}

spec fn stones_for(lintels: [Lintel], longest: Int) -> Int {
  decreases lintels.size

  if lintels.size == 0 { return 0 }
  1 + stones_for(lintels[max(reach(lintels, longest), 1)..], longest)
}

// This stone carries the first lintel, and the other stones carry what it leaves.
spec fn can_go_first(lintels: [Lintel], stones: [Int], at: Int) -> Bool {
  0 <= at < stones.size
    and reach(lintels, stones[at]) > 0
    and can_carry(lintels[reach(lintels, stones[at])..], stones.without(at))
}

// The shortest stone that's as long as a beam's can stand in for it.
proof fn stone_stands_in(beams: [Beam], stones: [Int], b: Int, at: Int) {
  require are_stocked(beams, stones), are_shortest_first(stones), 0 <= b < beams.size
  require 0 <= at < stones.size, stones[at] >= beams[b].stone
  require every i in 0..at { stones[i] < beams[b].stone }
  claim are_stocked(beams.without(b), stones.without(at))

  prove every least: Int { suffice_at(stones.without(at), beams.without(b), least) } by {
    stone_stands_in_at(beams, stones, b, at, least)
  }
}

proof fn stone_stands_in_at(beams: [Beam], stones: [Int], b: Int, at: Int, least: Int) {
  require 0 <= b < beams.size, 0 <= at < stones.size, stones[at] >= beams[b].stone
  require every stone in stones { stone < beams[b].stone or stone >= stones[at] }
  require suffice_at(stones, beams, least), suffice_at(stones, beams, beams[b].stone)
  claim suffice_at(stones.without(at), beams.without(b), least)
}

proof fn beam_has_stone(beams: [Beam], stones: [Int], beam: Beam) {
  require beams.has(beam), suffice_at(stones, beams, beam.stone)
  claim any stone in stones { stone >= beam.stone }
}

proof fn others_carry_the_rest(lintels: [Lintel], beams: [Beam], b: Int, stone: Int) {
  require are_by_course_then_end(lintels), carry(beams, lintels), lintels.size > 0
  require 0 <= b < beams.size, beams[b].carries(lintels[0]), stone >= beams[b].stone
  claim reach(lintels, stone) > 0 and carry(beams.without(b), lintels[reach(lintels, stone)..])

  // The stone starts as far right as it can, so the beam reaches nothing that it doesn't.
  prove every lintel in lintels[reach(lintels, stone)..] { not beams[b].carries(lintel) }
}

proof fn first_stone_is_laid(lintels: [Lintel], stones: [Int]) {
  require are_by_course_then_end(lintels), are_shortest_first(stones), lintels.size > 0
  claim if can_carry(lintels, stones) {
    any at in 0..stones.size { can_go_first(lintels, stones, at) }
  }

  prove every beams: Beams {
    if carry(beams.list, lintels) and are_stocked(beams.list, stones) {
      any at in 0..stones.size { can_go_first(lintels, stones, at) }
    }
  } by {
    b = beams.list.find_where(beam => beam.carries(lintels[0])) else 0
    beam_has_stone(beams.list, stones, beams.list[b])
    at = stones.find_where(stone => stone >= beams.list[b].stone) else 0
    stone_stands_in(beams.list, stones, b, at)
    others_carry_the_rest(lintels, beams.list, b, stones[at])
  }
}

proof fn shorter_does_as_well(lintels: [Lintel], stones: [Int], at: Int) {
  require are_shortest_first(stones), 0 <= at < stones.size
  claim if at > 0
      and reach(lintels, stones[at - 1]) == reach(lintels, stones[at])
      and can_go_first(lintels, stones, at) {
    can_go_first(lintels, stones, at - 1)
  }
}

proof fn lintels_take_stones(lintels: [Lintel], stones: [Int], longest: Int) {
  require are_by_course_then_end(lintels),
    are_shortest_first(stones),
    every stone in stones { stone <= longest }
  decreases lintels.size
  claim if can_carry(lintels, stones) { stones_for(lintels, longest) <= stones.size }

  if lintels.size > 0 and can_carry(lintels, stones) {
    first_stone_is_laid(lintels, stones)
    at = range_list(0, stones.size).first_where(i => can_go_first(lintels, stones, i)) else 0
    prove can_go_first(lintels, stones, at)
    lintels_take_stones(lintels[reach(lintels, longest)..], stones.without(at), longest)
  }
}

// The stones are those on hand, and perhaps some more of this length.
spec fn tops_up(stones: [Int], on_hand: [Int], length: Int) -> Bool {
  (every stone in stones { stone >= length }) and every longer: Int {
    if longer > length { at_least(stones, longer) == at_least(on_hand, longer) }
  }
}

// Fewer beams can't carry the lintels, if those that are over `length` come from the stones on
// hand.
spec fn take_at_least(lintels: [Lintel], on_hand: [Int], length: Int, count: Int) -> Bool {
  every beams: Beams {
    if carry(beams.list, lintels) and has_longer(on_hand, length, beams.list) {
      beams.list.size >= count
    }
  }
}

spec fn has_longer(on_hand: [Int], length: Int, beams: [Beam]) -> Bool {
  every longer: Int {
    if longer > length { suffice_at(on_hand, beams, longer) }
  }
}

// Beams that carry all the lintels also carry any part of them.
proof fn more_take_as_many(part: [Lintel], all: [Lintel], on_hand: [Int], length: Int, count: Int) {
  require take_at_least(part, on_hand, length, count), every lintel in part { all.has(lintel) }
  claim take_at_least(all, on_hand, length, count)
}

proof fn one_more_is_needed(lintels: [Lintel], on_hand: [Int], length: Int, stones: [Int]) {
  require tops_up(stones, on_hand, length), not can_carry(lintels, stones)
  claim take_at_least(lintels, on_hand, length, stones.size + 1)

  prove every beams: Beams {
    if has_longer(on_hand, length, beams.list) and beams.list.size <= stones.size {
      are_stocked(beams.list, stones)
    }
  } by {
    prove every least: Int {
      if least <= length { at_least(stones, least) == stones.size }
    }
  }
}

spec fn lintels_in(job: Job) -> [Lintel] {
  job.openings
    .filter(opening => opening.bearing is not none)
    .map(opening => lintel_for(job, opening))
}

spec fn has_courses_over(job: Job) -> Bool {
  every opening in job.openings {
    opening.bearing is none or opening.last + 1 < job.heights.size
  }
}

spec fn is_counted(lintel: Lintel, height: Int, length: Int) -> Bool {
  lintel.height == height and lintel.span.high - lintel.span.low >= length
}

spec fn are_sorted_by_length(lots: [Lot]) -> Bool {
  every j in 0..lots.size {
    every i in 0..j { lots[i].length <= lots[j].length }
  }
}

spec fn lists_stones(lots: [Lot], stones: [Int]) -> Bool {
  are_shortest_first(stones)
    and stones.size == lots.sum(lot => lot.count)
    and (every stone in stones { lots.size > 0 and lots[0].length <= stone })
    and every least: Int { at_least(stones, least) == lots_at_least(lots, least) }
}

spec fn ProvenShortage.follows_from(self, all_lintels: [Lintel], all_lots: [Lot]) -> Bool {
  lintels = all_lintels.filter(lintel => is_counted(lintel, @height, @length))
  lots = all_lots.filter(lot => lot.height == @height and lot.length >= @length)
  @length > 0
    and @on_hand == lots.sum(lot => lot.count)
    and @on_hand < @needed <= lintels.size
    and any stones: List<Int> {
      lists_stones(lots, stones) and take_at_least(lintels, stones, @length, @needed)
    }
}

// The length of the piece's stone, or 0 if that has another height.
spec fn stone_of(job: Job, height: Int, piece: Piece) -> Width {
  lot = job.lots.get(piece.stone.lot) else return 0
  if lot.height == height { lot.length } else { 0 }
}

spec fn course_beams(job: Job, height: Int, length: Int, c: Int, course: [Piece]) -> [Beam] {
  course.filter(piece => stone_of(job, height, piece) >= length).map(piece => Beam {
    course: c,
    start: piece.start,
    end: piece.end,
    stone: stone_of(job, height, piece),
  })
}

// The pieces that come from stones of this height, that long or longer.
spec fn beams_in(job: Job, height: Int, length: Int, courses: [List<Piece>]) -> [Beam] {
  decreases courses.size

  last = courses.last() else return []
  c = courses.size - 1
  beams_in(job, height, length, courses[..c]) + course_beams(job, height, length, c, last)
}

proof fn beams_are_used(job: Job, height: Int, length: Int, courses: [List<Piece>], least: Int) {
  require 0 < length <= least
  decreases courses.size
  claim beams_at_least(beams_in(job, height, length, courses), least)
    == courses.sum(course => stock.used(job, :at_least(least), height, course))
  claim beams_at_least(beams_in(job, height, length, courses), length)
    == beams_in(job, height, length, courses).size

  if courses.last() is some(last) {
    beams_are_used(job, height, length, courses[..courses.size - 1], least)
    prove beams_at_least(course_beams(job, height, length, courses.size - 1, last), least)
      == stock.used(job, :at_least(least), height, last)
  }
}

proof fn beams_have_course(job: Job, height: Int, length: Int, courses: [List<Piece>], c: Int) {
  require 0 <= c < courses.size
  decreases courses.size
  claim every beam in course_beams(job, height, length, c, courses[c]) {
    beams_in(job, height, length, courses).has(beam)
  }

  if c < courses.size - 1 {
    beams_have_course(job, height, length, courses[..courses.size - 1], c)
  }
}

proof fn lintel_is_carried(job: Job, plan: Plan, length: Int, opening: Opening) {
  spec lintel = lintel_for(job, opening)

  require rules.is_sound(job, plan), has_courses_over(job), job.openings.has(opening)
  require opening.bearing is not none, lintel.span.high - lintel.span.low >= length

  claim any beam in beams_in(job, lintel.height, length, plan.courses) { beam.carries(lintel) }

  course = plan.courses[lintel.course]
  rules.pieces_keep_apart(job, lintel.course, course)
  rules.openings_stay_clear(job, lintel.course, course)
  beams_have_course(job, lintel.height, length, plan.courses, lintel.course)
  outline.lintel_is_covered(job, opening, course)
  prove any beam in course_beams(job, lintel.height, length, lintel.course, course) {
    beam.carries(lintel)
  }
}

// They're some of the job's lintels, all of this height and at least this long.
spec fn are_counted(job: Job, lintels: [Lintel], height: Int, length: Int) -> Bool {
  has_courses_over(job) and every lintel in lintels {
    is_counted(lintel, height, length) and any opening in job.openings {
      opening.bearing is not none and lintel == lintel_for(job, opening)
    }
  }
}

proof fn lintels_are_carried(job: Job, plan: Plan, lintels: [Lintel], height: Int, length: Int) {
  require rules.is_sound(job, plan), are_counted(job, lintels, height, length)
  claim carry(beams_in(job, height, length, plan.courses), lintels)

  prove every opening in job.openings {
    if opening.bearing is not none and is_counted(lintel_for(job, opening), height, length) {
      any beam in beams_in(job, height, length, plan.courses) {
        beam.carries(lintel_for(job, opening))
      }
    }
  } by {
    lintel_is_carried(job, plan, length, opening)
  }
}

proof fn beams_are_on_hand(job: Job, plan: Plan, height: Int, length: Int, least: Int) {
  spec beams = beams_in(job, height, length, plan.courses)

  require rules.is_sound(job, plan), 0 < length <= least

  claim beams_at_least(beams, least) <= stock.on_hand(job, :at_least(least), height)
  claim beams_at_least(beams, length) == beams.size

  beams_are_used(job, height, length, plan.courses, least)
  stock.stock_suffices(job, plan, :at_least(least), height)
}

proof fn plan_takes_lintels(
  job: Job,
  plan: Plan,
  lintels: [Lintel],
  stones: [Int],
  shortage: ProvenShortage,
) {
  spec height = shortage.height
  spec length = shortage.length

  require rules.is_sound(job, plan), length > 0, are_counted(job, lintels, height, length)
  require take_at_least(lintels, stones, length, shortage.needed)
  require every longer: Int {
    if longer > length {
      stock.on_hand(job, :at_least(longer), height) <= at_least(stones, longer)
    }
  }

  claim stock.on_hand(job, :at_least(length), height) >= shortage.needed

  beams = Beams { list: beams_in(job, height, length, plan.courses) }
  lintels_are_carried(job, plan, lintels, height, length)
  prove every longer: Int {
    if longer > length { suffice_at(stones, beams.list, longer) }
  } by {
    beams_are_on_hand(job, plan, height, length, longer)
  }

  beams_are_on_hand(job, plan, height, length, length)
}

proof fn lots_are_on_hand(job: Job, all: [Lot], height: Int, length: Int, least: Int) {
  spec lots = all.filter(lot => lot.height == height and lot.length >= length)

  require is_permutation(all, job.lots), least >= length

  claim lots_at_least(lots, least) == stock.on_hand(job, :at_least(least), height)
  claim lots_at_least(lots, length) == lots.sum(lot => lot.count)
}

proof fn lintels_are_counted(job: Job, all: [Lintel], height: Int, length: Int) {
  spec lintels = all.filter(lintel => is_counted(lintel, height, length))

  require has_courses_over(job), is_permutation(all, lintels_in(job))

  claim are_counted(job, lintels, height, length)
  claim lintels.size == job.openings.count(each => takes_lintel(job, each, height, length))

  prove every each in job.openings {
    takes_lintel(job, each, height, length)
      == (each.bearing is not none and is_counted(lintel_for(job, each), height, length))
  }
}

proof fn restocking_fails(
  job: Job,
  lots: List<Lot>,
  lintels: [Lintel],
  stones: [Int],
  shortage: ProvenShortage,
) {
  spec restocked = Job { ..job, lots }

  require shortage.length > 0, are_counted(job, lintels, shortage.height, shortage.length)
  require take_at_least(lintels, stones, shortage.length, shortage.needed)
  require every longer: Int {
    if longer > shortage.length {
      stock.on_hand(job, :at_least(longer), shortage.height) == at_least(stones, longer)
    }
  }

  require shortage.is_left_by(job, restocked)

  claim rules.has_no_plan(restocked)

  prove every opening in job.openings {
    lintel_for(job, opening) == lintel_for(restocked, opening)
  } by {
    outline.lintel_is_the_same(job, restocked, opening)
  }

  prove every plan: Plan { not rules.is_sound(restocked, plan) } by {
    if rules.is_sound(restocked, plan) {
      plan_takes_lintels(restocked, plan, lintels, stones, shortage)
    }
  }
}

proof fn shortage_is_true(
  job: Job,
  all_lintels: [Lintel],
  all_lots: [Lot],
  shortage: ProvenShortage,
) {
  require has_courses_over(job), is_permutation(all_lintels, lintels_in(job))
  require is_permutation(all_lots, job.lots), shortage.follows_from(all_lintels, all_lots)
  claim rules.has_no_plan(job) and shortage.is_true_of(job)

  (height, length) = (shortage.height, shortage.length)
  lintels = all_lintels.filter(lintel => is_counted(lintel, height, length))
  lots = all_lots.filter(lot => lot.height == height and lot.length >= length)
  lintels_are_counted(job, all_lintels, height, length)
  lots_are_on_hand(job, all_lots, height, length, length)
  prove every longer: Int {
    if longer > length {
      stock.on_hand(job, :at_least(longer), height) == lots_at_least(lots, longer)
    }
  } by {
    lots_are_on_hand(job, all_lots, height, length, longer)
  }

  prove every stones: List<Int>, other: List<Lot> {
    if lists_stones(lots, stones)
        and take_at_least(lintels, stones, length, shortage.needed)
        and shortage.is_left_by(job, Job { ..job, lots: other }) {
      rules.has_no_plan(Job { ..job, lots: other })
    }
  } by {
    restocking_fails(job, other, lintels, stones, shortage)
  }
}

spec fn lot_precedes(a: Lot, b: Lot) -> Bool {
  (a.length, a.height, a.count) < (b.length, b.height, b.count)
}

spec fn lintel_precedes(a: Lintel, b: Lintel) -> Bool {
  (a.course, a.span.high, a.span.low, a.stretch_end, a.height)
    < (b.course, b.span.high, b.span.low, b.stretch_end, b.height)
}

proof fn lintels_are_the_same(a: Job, b: Job) {
  require a.is_reordering_of(b)
  claim is_permutation(lintels_in(a), lintels_in(b))

  prove every opening in a.openings { lintel_for(a, opening) == lintel_for(b, opening) } by {
    outline.lintel_is_the_same(a, b, opening)
  }

  permutation_filter(a.openings, b.openings, opening => opening.bearing is not none)
  permutation_map(
    a.openings.filter(opening => opening.bearing is not none),
    b.openings.filter(opening => opening.bearing is not none),
    opening => lintel_for(b, opening),
  )
}

pub proof fn order_is_ignored(a: Job, b: Job) {
  require a.is_reordering_of(b)
  claim if find_shortage(a) returns one and find_shortage(b) returns other { one == other }

  lintels_are_the_same(a, b)
  permutation_sorted(lintels_of(a), lintels_of(b), lintel_precedes)
  permutation_sorted(lots_of(a), lots_of(b), lot_precedes)
}
