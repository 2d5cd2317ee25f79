// Why each obvious obstacle rules out every plan.
part of obstacle

// This many stones can't cover a stretch, even counting each as `length`, and adding all that the
// longer ones have beyond that.
spec fn fall_short(job: Job, kinds: [Kind], stretch: Int, count: Int, length: Int) -> Bool {
  count * (length + job.thickest_joint) + total_worth(kinds, :beyond(length))
    < stretch + job.thickest_joint
}

proof fn longer_stones(job: Job, kinds: [Kind], at: Int) {
  require are_sorted_and_on_hand(kinds), 0 <= at < kinds.size
  claim total_worth(kinds[at + 1..], stock.cover(job))
    == total_worth(kinds[at + 1..], :each_stone) * (kinds[at].length + job.thickest_joint)
      + total_worth(kinds, :beyond(kinds[at].length))

  cover_splits(job, kinds[at + 1..], kinds[at].length)
}

proof fn cover_splits(job: Job, kinds: [Kind], length: Int) {
  require every kind in kinds { kind.length >= length }
  claim total_worth(kinds, stock.cover(job))
    == total_worth(kinds, :each_stone) * (length + job.thickest_joint)
      + total_worth(kinds, :beyond(length))
}

proof fn total_cover_splits(job: Job, outlines: [Outline], height: Int) {
  decreases outlines.size
  claim stock.total_cover(job, outlines, height)
    == total_length(outlines, height) + stretch_count(outlines, height) * job.thickest_joint

  if outlines.last() is some(last) {
    total_cover_splits(job, outlines[..outlines.size - 1], height)
  }
}

// The course fills its outline, with no longer stones than these.
spec fn is_made_of(job: Job, kinds: [Kind], shape: Outline, course: [Piece]) -> Bool {
  shape.is_filled_by(job, course) and every kind in kinds {
    stock.used(job, :beyond(kind.length), shape.height, course)
      <= total_worth(kinds, :beyond(kind.length))
  }
}

// The stones of this height in the lowest `count` courses.
spec fn stones_in(job: Job, plan: Plan, height: Int, count: Int) -> Int {
  if not (0 <= count <= plan.courses.size) { return 0 }
  plan.courses[..count].sum(course => stock.used(job, :each_stone, height, course))
}

proof fn course_is_counted(job: Job, outlines: [Outline], pile: Pile, plan: Plan, c: Int) {
  require describe(job, outlines), pile.holds(job, outlines, job.lots)
  require rules.is_sound(job, plan), 0 <= c < outlines.size

  spec added = stones_in(job, plan, pile.height, c + 1) - stones_in(job, plan, pile.height, c)
  claim added >= 0
  claim if outlines[c].height == pile.height {
    is_made_of(job, pile.kinds, outlines[c], plan.courses[c]) and added == plan.courses[c].size
  }

  if outlines[c].height == pile.height {
    outline.is_filled(job, c, outlines[c], plan.courses[c])
    stock.pieces_are_counted(job, pile.height, plan.courses[c])
    prove every kind in pile.kinds {
      stock.used(job, :beyond(kind.length), pile.height, plan.courses[c])
        <= total_worth(pile.kinds, :beyond(kind.length))
    } by {
      stock.course_is_stocked(job, plan, :beyond(kind.length), c)
    }
  }
}

proof fn stretch_takes(
  job: Job,
  kinds: [Kind],
  shape: Outline,
  course: [Piece],
  k: Int,
  fewest: Int,
) {
  require is_made_of(job, kinds, shape, course), 0 <= k < shape.stretches.size

  spec stretch = shape.stretches[k]

  require fewest == 0 or any kind in kinds {
    fall_short(job, kinds, stretch.length(), fewest - 1, kind.length)
  }

  claim first_in(shape.stretches, course, k) + fewest <= first_in(shape.stretches, course, k + 1)

  stock.stretch_runs(job, shape, course, k)
  pieces = course[first_in(shape.stretches, course, k)..first_in(shape.stretches, course, k + 1)]
  if kinds.first_where(kind => fall_short(job, kinds, stretch.length(), fewest - 1, kind.length))
      is some(kind) {
    prove stock.used(job, :beyond(kind.length), shape.height, pieces)
      <= stock.used(job, :beyond(kind.length), shape.height, course)
    stock.run_takes_more_than(
      job,
      shape.height,
      pieces,
      stretch.low,
      stretch.high,
      fewest - 1,
      kind.length,
    )
  }
}

proof fn longest_is_last(job: Job, outlines: [Outline], pile: Pile, limit: Int) {
  require pile.holds(job, outlines, job.lots)
  require pile.kinds.size == 0 or pile.kinds[pile.kinds.size - 1].length <= limit
  claim stock.on_hand(job, :beyond(limit), pile.height) == 0
}

pub proof fn lintels_ignore_order(a: Job, b: Job) {
  require a.is_reordering_of(b)
  claim has_each_lintel(a) == has_each_lintel(b)

  prove every opening in a.openings { lintel_length(a, opening) == lintel_length(b, opening) } by {
    outline.lintel_is_the_same(a, b, opening)
  }
}

proof fn no_plan_has_lintel(job: Job, opening: Opening, height: Int, needed: Int) {
  require lacks_lintel(job, opening, height, needed)
  claim rules.has_no_plan(job)

  prove every plan: Plan { not rules.is_sound(job, plan) } by {
    if rules.is_sound(job, plan) {
      course = plan.courses[opening.last + 1]
      outline.lintel_is_covered(job, opening, course)
    }
  }
}

// A joint that's clear of a course's joints lies well within one of its stones.
proof fn joint_is_near_an_end(job: Job, course: [Piece], other: [Piece], j: Int, longest: Int) {
  require course.size > 1, course[0].start == 0, course[course.size - 1].end == job.length
  require every piece in course { piece.end - piece.start <= longest }
  require 1 <= j < other.size, other[j].start - other[j - 1].end >= job.thinnest_joint
  require job.stagger > 0, longest < 2 * job.stagger + job.thinnest_joint
  require every i in 1..course.size { rules.joint_distance(course, i, other, j) >= job.stagger }
  claim other[j].start <= longest - job.stagger
    or other[j - 1].end >= job.length - longest + job.stagger

  // Once it's past the first stone, it's past them all, since none in the middle has room for it.
  prove if other[j].start > longest - job.stagger {
    every i in 1..course.size {
      rules.joint_distance(course, i, other, j) >= job.stagger
        and course[i].start + job.stagger <= other[j - 1].end
    }
  }
}

proof fn no_plan_bridges(job: Job, c: Int, n: Int, longest: Length, neighbors_longest: Length) {
  require 0 <= c < job.heights.size, 0 <= n < job.heights.size, n == c - 1 or n == c + 1
  require stock.on_hand(job, :beyond(longest), job.heights[c]) == 0
  require stock.on_hand(job, :beyond(neighbors_longest), job.heights[n]) == 0
  require cannot_bridge(job, longest, neighbors_longest)
  require rules.is_unbroken(job, c), rules.is_unbroken(job, n)
  claim rules.has_no_plan(job)

  prove every plan: Plan { not rules.is_sound(job, plan) } by {
    if rules.is_sound(job, plan) {
      (course, other) = (plan.courses[c], plan.courses[n])
      stock.unbroken_course_runs(job, plan, c)

      stock.pieces_are_within(job, job.heights[c], course, longest)
      stock.pieces_are_within(job, job.heights[n], other, neighbors_longest)
      prove every j in 1..other.size {
        other[j].start <= longest - job.stagger
          or other[j - 1].end >= job.length - longest + job.stagger
      } by {
        joint_is_near_an_end(job, course, other, j, longest)
      }

      // No stone of the neighbor is long enough to get from one end's joints to the other's.
      prove every j in 0..other.size { other[j].start <= max(longest - job.stagger, 0) }
    }
  }
}

proof fn no_stock_bridges(job: Job, one: Lack, other: Lack) {
  require other.course == one.course - 1 or other.course == one.course + 1
  require rules.is_unbroken(job, one.course), rules.is_unbroken(job, other.course)
  require 1 < one.needed <= job.length, 1 < other.needed <= job.length
  require cannot_bridge(job, one.needed - 1, other.needed - 1)
  claim needs_either(job, one, other)

  prove every lots: List<Lot> {
    restocked = Job { ..job, lots }
    if one.holds(restocked) and other.holds(restocked) { rules.has_no_plan(restocked) }
  } by {
    restocked = Job { ..job, lots }
    if one.holds(restocked) and other.holds(restocked) {
      no_plan_bridges(restocked, one.course, other.course, one.needed - 1, other.needed - 1)
    }
  }
}
