// Why a wall that's short of lintels has no plan.
part of lintel_shortage

// A piece of some plan, with its course and the length of the stone that it comes from.
spec data Beam { course: Int, start: Int, end: Int, stone: Width }

// Unlike a bare list, this has no limit on its size when a claim ranges over it.
spec data Beams { list: List<Beam> }

spec fn Beam.carries(self, load: Load) -> Bool {
  @course == load.course
    and @start <= load.low
    and load.high <= @end <= load.limit
    and @end - @start <= @stone
}

spec fn carry(beams: [Beam], loads: [Load]) -> Bool {
  every load in loads {
    any beam in beams { beam.carries(load) }
  }
}

spec fn at_least(stones: [Int], least: Int) -> Int { stones.count(stone => stone >= least) }

spec fn beams_at_least(beams: [Beam], least: Int) -> Int {
  beams.count(beam => beam.stone >= least)
}

spec fn lots_at_least(lots: [Lot], least: Int) -> Int {
  lots.sum(lot => if lot.length >= least { lot.count } else { 0 })
}

// There's a stone for each beam that's this long or longer.
spec fn suffice_at(stones: [Int], beams: [Beam], least: Int) -> Bool {
  beams_at_least(beams, least) <= at_least(stones, least)
}

spec fn are_stocked(beams: [Beam], stones: [Int]) -> Bool {
  every least: Int { suffice_at(stones, beams, least) }
}

spec fn can_carry(loads: [Load], stones: [Int]) -> Bool {
  any beams: Beams { carry(beams.list, loads) and are_stocked(beams.list, stones) }
}

spec fn run_rightward(loads: [Load]) -> Bool {
  every j in 0..loads.size {
    every i in 0..j {
      loads[i].course < loads[j].course
        or (loads[i].course == loads[j].course and loads[i].high <= loads[j].high)
    }
  }
}

spec fn are_rising(stones: [Int]) -> Bool {
  every j in 0..stones.size {
    every i in 0..j { stones[i] <= stones[j] }
  }
}

spec fn reach(loads: [Load], stone: Int) -> Int {
  claim 0 <= result <= loads.size

  first = loads.first() else return 0
  end = min(first.low + stone, first.limit)
  loads.find_where(load => load.course != first.course or load.high > end) else loads.size
}

spec fn lintels_of(loads: [Load], longest: Int) -> Int {
  decreases loads.size

  if loads.size == 0 { return 0 }
  1 + lintels_of(loads[max(reach(loads, longest), 1)..], longest)
}

// This stone carries the first load, and the other stones carry what it leaves.
spec fn can_go_first(loads: [Load], stones: [Int], at: Int) -> Bool {
  0 <= at < stones.size
    and reach(loads, stones[at]) > 0
    and can_carry(loads[reach(loads, stones[at])..], stones.without(at))
}

// The shortest stone that's as long as a beam's can stand in for it.
proof fn stone_stands_in(beams: [Beam], stones: [Int], b: Int, at: Int) {
  require are_stocked(beams, stones), are_rising(stones), 0 <= b < beams.size
  require 0 <= at < stones.size, stones[at] >= beams[b].stone
  require every i in 0..at { stones[i] < beams[b].stone }
  claim are_stocked(beams.without(b), stones.without(at))

  prove every least: Int { suffice_at(stones.without(at), beams.without(b), least) } by {
    stone_stands_in_at(beams, stones, b, at, least)
  }
}

proof fn stone_stands_in_at(beams: [Beam], stones: [Int], b: Int, at: Int, least: Int) {
  require 0 <= b < beams.size, 0 <= at < stones.size, stones[at] >= beams[b].stone
  require every stone in stones { stone < beams[b].stone or stone >= stones[at] }
  require suffice_at(stones, beams, least), suffice_at(stones, beams, beams[b].stone)
  claim suffice_at(stones.without(at), beams.without(b), least)
}

proof fn beam_has_stone(beams: [Beam], stones: [Int], beam: Beam) {
  require beams.has(beam), suffice_at(stones, beams, beam.stone)
  claim any stone in stones { stone >= beam.stone }
}

proof fn others_carry_the_rest(loads: [Load], beams: [Beam], b: Int, stone: Int) {
  require run_rightward(loads), carry(beams, loads), loads.size > 0
  require 0 <= b < beams.size, beams[b].carries(loads[0]), stone >= beams[b].stone
  claim reach(loads, stone) > 0 and carry(beams.without(b), loads[reach(loads, stone)..])

  // The stone starts as far right as it can, so the beam reaches nothing that it doesn't.
  prove every load in loads[reach(loads, stone)..] { not beams[b].carries(load) }
}

proof fn first_stone_is_laid(loads: [Load], stones: [Int]) {
  require run_rightward(loads), are_rising(stones), loads.size > 0
  claim if can_carry(loads, stones) {
    any at in 0..stones.size { can_go_first(loads, stones, at) }
  }

  prove every beams: Beams {
    if carry(beams.list, loads) and are_stocked(beams.list, stones) {
      any at in 0..stones.size { can_go_first(loads, stones, at) }
    }
  } by {
    b = beams.list.find_where(beam => beam.carries(loads[0])) else 0
    beam_has_stone(beams.list, stones, beams.list[b])
    at = stones.find_where(stone => stone >= beams.list[b].stone) else 0
    stone_stands_in(beams.list, stones, b, at)
    others_carry_the_rest(loads, beams.list, b, stones[at])
  }
}

proof fn shorter_does_as_well(loads: [Load], stones: [Int], at: Int) {
  require are_rising(stones), 0 <= at < stones.size
  claim if at > 0
      and reach(loads, stones[at - 1]) == reach(loads, stones[at])
      and can_go_first(loads, stones, at) {
    can_go_first(loads, stones, at - 1)
  }
}

proof fn lintels_take_stones(loads: [Load], stones: [Int], longest: Int) {
  require run_rightward(loads), are_rising(stones), every stone in stones { stone <= longest }
  decreases loads.size
  claim if can_carry(loads, stones) { lintels_of(loads, longest) <= stones.size }

  if loads.size > 0 and can_carry(loads, stones) {
    first_stone_is_laid(loads, stones)
    at = range_list(0, stones.size).first_where(i => can_go_first(loads, stones, i)) else 0
    prove can_go_first(loads, stones, at)
    lintels_take_stones(loads[reach(loads, longest)..], stones.without(at), longest)
  }
}

// The stones are those on hand, and perhaps some more of this length.
spec fn tops_up(stones: [Int], on_hand: [Int], length: Int) -> Bool {
  (every stone in stones { stone >= length }) and every longer: Int {
    if longer > length { at_least(stones, longer) == at_least(on_hand, longer) }
  }
}

// Fewer beams can't carry the loads, if those that are over `length` come from the stones on hand.
spec fn take_at_least(loads: [Load], on_hand: [Int], length: Int, count: Int) -> Bool {
  every beams: Beams {
    if carry(beams.list, loads) and has_longer(on_hand, length, beams.list) {
      beams.list.size >= count
    }
  }
}

spec fn has_longer(on_hand: [Int], length: Int, beams: [Beam]) -> Bool {
  every longer: Int {
    if longer > length { suffice_at(on_hand, beams, longer) }
  }
}

proof fn one_more_is_needed(loads: [Load], on_hand: [Int], length: Int, stones: [Int]) {
  require tops_up(stones, on_hand, length), not can_carry(loads, stones)
  claim take_at_least(loads, on_hand, length, stones.size + 1)

  prove every beams: Beams {
    if has_longer(on_hand, length, beams.list) and beams.list.size <= stones.size {
      are_stocked(beams.list, stones)
    }
  } by {
    prove every least: Int {
      if least <= length { at_least(stones, least) == stones.size }
    }
  }
}

spec fn next_jamb(job: Job, course: Int, low: Int) -> Int {
  claim result == job.length or any other in job.openings {
    other.first <= course <= other.last and low < other.to and result == other.from
  }

  ahead = job.openings.filter(each => each.first <= course <= each.last and each.to > low)
  ahead.map(each => Int(each.from)).min() else job.length
}

spec fn load_over(job: Job, opening: Opening) -> Load {
  (course, low) = (opening.last + 1, lintel_start(job, opening))
  Load {
    course,
    height: job.heights.get(course) else 1,
    low,
    high: lintel_end(job, opening),
    limit: next_jamb(job, course, low),
  }
}

spec fn loads_in(job: Job) -> [Load] {
  job.openings
    .filter(opening => opening.bearing is not none)
    .map(opening => load_over(job, opening))
}

spec fn has_courses_over(job: Job) -> Bool {
  every opening in job.openings {
    opening.bearing is none or opening.last + 1 < job.heights.size
  }
}

spec fn Load.is_counted(self, height: Int, length: Int) -> Bool {
  @height == height and @high - @low >= length
}

spec fn rise_in_length(lots: [Lot]) -> Bool {
  every j in 0..lots.size {
    every i in 0..j { lots[i].length <= lots[j].length }
  }
}

spec fn lists_stones(lots: [Lot], stones: [Int]) -> Bool {
  are_rising(stones)
    and stones.size == lots.sum(lot => lot.count)
    and (every stone in stones { lots.size > 0 and lots[0].length <= stone })
    and every least: Int { at_least(stones, least) == lots_at_least(lots, least) }
}

spec fn ProvenShortage.follows_from(self, all_loads: [Load], all_lots: [Lot]) -> Bool {
  loads = all_loads.filter(load => load.height == @height and load.high - load.low >= @length)
  lots = all_lots.filter(lot => lot.height == @height and lot.length >= @length)
  @length > 0
    and @on_hand == lots.sum(lot => lot.count)
    and @on_hand < @needed <= loads.size
    and any stones: List<Int> {
      lists_stones(lots, stones) and take_at_least(loads, stones, @length, @needed)
    }
}

// The length of the piece's stone, or 0 if that has another height.
spec fn stone_of(job: Job, height: Int, piece: Piece) -> Width {
  lot = job.lots.get(piece.stone.lot) else return 0
  if lot.height == height { lot.length } else { 0 }
}

spec fn course_beams(job: Job, height: Int, length: Int, c: Int, course: [Piece]) -> [Beam] {
  course.filter(piece => stone_of(job, height, piece) >= length).map(piece => Beam {
    course: c,
    start: piece.start,
    end: piece.end,
    stone: stone_of(job, height, piece),
  })
}

// The pieces that come from stones of this height, that long or longer.
spec fn beams_in(job: Job, height: Int, length: Int, courses: [List<Piece>]) -> [Beam] {
  decreases courses.size

  last = courses.last() else return []
  c = courses.size - 1
  beams_in(job, height, length, courses[..c]) + course_beams(job, height, length, c, last)
}

proof fn beams_are_used(job: Job, height: Int, length: Int, courses: [List<Piece>], least: Int) {
  require 0 < length <= least
  decreases courses.size
  claim beams_at_least(beams_in(job, height, length, courses), least)
    == courses.sum(course => stock.used(job, :at_least(least), height, course))
  claim beams_at_least(beams_in(job, height, length, courses), length)
    == beams_in(job, height, length, courses).size

  if courses.last() is some(last) {
    beams_are_used(job, height, length, courses[..courses.size - 1], least)
    prove beams_at_least(course_beams(job, height, length, courses.size - 1, last), least)
      == stock.used(job, :at_least(least), height, last)
  }
}

proof fn beams_have_course(job: Job, height: Int, length: Int, courses: [List<Piece>], c: Int) {
  require 0 <= c < courses.size
  decreases courses.size
  claim every beam in course_beams(job, height, length, c, courses[c]) {
    beams_in(job, height, length, courses).has(beam)
  }

  if c < courses.size - 1 {
    beams_have_course(job, height, length, courses[..courses.size - 1], c)
  }
}

proof fn load_is_carried(job: Job, plan: Plan, length: Int, opening: Opening) {
  spec load = load_over(job, opening)

  require rules.is_sound(job, plan), has_courses_over(job), job.openings.has(opening)
  require opening.bearing is not none, load.high - load.low >= length

  claim any beam in beams_in(job, load.height, length, plan.courses) { beam.carries(load) }

  course = plan.courses[load.course]
  rules.pieces_keep_apart(job, load.course, course)
  rules.openings_stay_clear(job, load.course, course)
  beams_have_course(job, load.height, length, plan.courses, load.course)
  outline.lintel_is_covered(job, opening, course)
  prove any beam in course_beams(job, load.height, length, load.course, course) {
    beam.carries(load)
  }
}

// They're some of the job's loads, all of this height and at least this long.
spec fn are_counted(job: Job, loads: [Load], height: Int, length: Int) -> Bool {
  has_courses_over(job) and every load in loads {
    load.is_counted(height, length) and any opening in job.openings {
      opening.bearing is not none and load == load_over(job, opening)
    }
  }
}

proof fn loads_are_carried(job: Job, plan: Plan, loads: [Load], height: Int, length: Int) {
  require rules.is_sound(job, plan), are_counted(job, loads, height, length)
  claim carry(beams_in(job, height, length, plan.courses), loads)

  prove every opening in job.openings {
    if opening.bearing is not none and load_over(job, opening).is_counted(height, length) {
      any beam in beams_in(job, height, length, plan.courses) {
        beam.carries(load_over(job, opening))
      }
    }
  } by {
    load_is_carried(job, plan, length, opening)
  }
}

proof fn beams_are_on_hand(job: Job, plan: Plan, height: Int, length: Int, least: Int) {
  spec beams = beams_in(job, height, length, plan.courses)

  require rules.is_sound(job, plan), 0 < length <= least

  claim beams_at_least(beams, least) <= stock.on_hand(job, :at_least(least), height)
  claim beams_at_least(beams, length) == beams.size

  beams_are_used(job, height, length, plan.courses, least)
  stock.stock_suffices(job, plan, :at_least(least), height)
}

proof fn plan_takes_lintels(
  job: Job,
  plan: Plan,
  loads: [Load],
  stones: [Int],
  shortage: ProvenShortage,
) {
  spec height = shortage.height
  spec length = shortage.length

  require rules.is_sound(job, plan), length > 0, are_counted(job, loads, height, length)
  require take_at_least(loads, stones, length, shortage.needed)
  require every longer: Int {
    if longer > length {
      stock.on_hand(job, :at_least(longer), height) <= at_least(stones, longer)
    }
  }

  claim stock.on_hand(job, :at_least(length), height) >= shortage.needed

  beams = Beams { list: beams_in(job, height, length, plan.courses) }
  loads_are_carried(job, plan, loads, height, length)
  prove every longer: Int {
    if longer > length { suffice_at(stones, beams.list, longer) }
  } by {
    beams_are_on_hand(job, plan, height, length, longer)
  }

  beams_are_on_hand(job, plan, height, length, length)
}

proof fn lots_are_on_hand(job: Job, all: [Lot], height: Int, length: Int, least: Int) {
  spec lots = all.filter(lot => lot.height == height and lot.length >= length)

  require is_permutation(all, job.lots), least >= length

  claim lots_at_least(lots, least) == stock.on_hand(job, :at_least(least), height)
  claim lots_at_least(lots, length) == lots.sum(lot => lot.count)
}

proof fn loads_are_counted(job: Job, all: [Load], height: Int, length: Int) {
  spec loads = all.filter(load => load.height == height and load.high - load.low >= length)

  require has_courses_over(job), is_permutation(all, loads_in(job))

  claim are_counted(job, loads, height, length)
  claim loads.size == job.openings.count(each => takes_lintel(job, each, height, length))

  prove every each in job.openings {
    takes_lintel(job, each, height, length)
      == (each.bearing is not none and load_over(job, each).is_counted(height, length))
  }
}

proof fn restocking_fails(
  job: Job,
  lots: List<Lot>,
  loads: [Load],
  stones: [Int],
  shortage: ProvenShortage,
) {
  spec restocked = Job { ..job, lots }

  require shortage.length > 0, are_counted(job, loads, shortage.height, shortage.length)
  require take_at_least(loads, stones, shortage.length, shortage.needed)
  require every longer: Int {
    if longer > shortage.length {
      stock.on_hand(job, :at_least(longer), shortage.height) == at_least(stones, longer)
    }
  }

  require shortage.is_left_by(job, restocked)

  claim rules.has_no_plan(restocked)

  prove every opening in job.openings {
    load_over(job, opening) == load_over(restocked, opening)
  } by {
    outline.lintel_is_the_same(job, restocked, opening)
  }

  prove every plan: Plan { not rules.is_sound(restocked, plan) } by {
    if rules.is_sound(restocked, plan) {
      plan_takes_lintels(restocked, plan, loads, stones, shortage)
    }
  }
}

proof fn shortage_is_true(job: Job, all_loads: [Load], all_lots: [Lot], shortage: ProvenShortage) {
  require has_courses_over(job), is_permutation(all_loads, loads_in(job))
  require is_permutation(all_lots, job.lots), shortage.follows_from(all_loads, all_lots)
  claim rules.has_no_plan(job) and shortage.is_true_of(job)

  (height, length) = (shortage.height, shortage.length)
  loads = all_loads.filter(load => load.height == height and load.high - load.low >= length)
  lots = all_lots.filter(lot => lot.height == height and lot.length >= length)
  loads_are_counted(job, all_loads, height, length)
  lots_are_on_hand(job, all_lots, height, length, length)
  prove every longer: Int {
    if longer > length {
      stock.on_hand(job, :at_least(longer), height) == lots_at_least(lots, longer)
    }
  } by {
    lots_are_on_hand(job, all_lots, height, length, longer)
  }

  prove every stones: List<Int>, other: List<Lot> {
    if lists_stones(lots, stones)
        and take_at_least(loads, stones, length, shortage.needed)
        and shortage.is_left_by(job, Job { ..job, lots: other }) {
      rules.has_no_plan(Job { ..job, lots: other })
    }
  } by {
    restocking_fails(job, other, loads, stones, shortage)
  }
}

spec fn lot_precedes(a: Lot, b: Lot) -> Bool {
  (a.length, a.height, a.count) < (b.length, b.height, b.count)
}

spec fn load_precedes(a: Load, b: Load) -> Bool {
  (a.course, a.high, a.low, a.limit, a.height) < (b.course, b.high, b.low, b.limit, b.height)
}

proof fn next_jamb_is_the_same(a: Job, b: Job, course: Int, low: Int) {
  require a.is_reordering_of(b)
  claim next_jamb(a, course, low) == next_jamb(b, course, low)
}

proof fn loads_are_the_same(a: Job, b: Job) {
  require a.is_reordering_of(b)
  claim is_permutation(loads_in(a), loads_in(b))

  prove every opening in a.openings { load_over(a, opening) == load_over(b, opening) } by {
    outline.lintel_is_the_same(a, b, opening)
    next_jamb_is_the_same(a, b, opening.last + 1, lintel_start(a, opening))
  }

  permutation_filter(a.openings, b.openings, opening => opening.bearing is not none)
  permutation_map(
    a.openings.filter(opening => opening.bearing is not none),
    b.openings.filter(opening => opening.bearing is not none),
    opening => load_over(b, opening),
  )
}

pub proof fn order_is_ignored(a: Job, b: Job) {
  require a.is_reordering_of(b)
  claim if find_shortage(a) returns one and find_shortage(b) returns other { one == other }

  loads_are_the_same(a, b)
  permutation_sorted(loads_of(a), loads_of(b), load_precedes)
  permutation_sorted(lots_of(a), lots_of(b), lot_precedes)
}
