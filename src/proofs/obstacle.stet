// Why each obvious obstacle rules out every plan.
part of obstacle

// This many stones can't cover a course, even counting each as `length`, and adding all that the
// longer ones have beyond that.
spec fn fall_short(job: Job, kinds: [Kind], count: Int, length: Int) -> Bool {
  count * (length + job.thickest_joint) + total_worth(kinds, :beyond(length))
    < job.length + job.thickest_joint
}

proof fn longer_stones(job: Job, kinds: [Kind], at: Int) {
  require are_in_order(kinds), 0 <= at < kinds.size
  claim total_worth(kinds[at + 1..], stock.cover(job))
    == total_worth(kinds[at + 1..], :each_stone) * (kinds[at].length + job.thickest_joint)
      + total_worth(kinds, :beyond(kinds[at].length))

  cover_splits(job, kinds[at + 1..], kinds[at].length)
}

proof fn cover_splits(job: Job, kinds: [Kind], length: Int) {
  require every kind in kinds { kind.length >= length }
  claim total_worth(kinds, stock.cover(job))
    == total_worth(kinds, :each_stone) * (length + job.thickest_joint)
      + total_worth(kinds, :beyond(length))
}

proof fn stones_run_out(job: Job, pile: Pile, fewest: Int) {
  require pile.holds(job, job.lots)
  require fewest == 0
    or any kind in pile.kinds { fall_short(job, pile.kinds, fewest - 1, kind.length) }
  require total_worth(pile.kinds, :each_stone)
    < job.heights.count(each => each == pile.height) * fewest
  claim rules.has_no_plan(job)

  if pile.kinds.first_where(kind => fall_short(job, pile.kinds, fewest - 1, kind.length))
      is some(kind) {
    prove every plan: Plan { not rules.is_sound(job, plan) } by {
      if rules.is_sound(job, plan) {
        prove every c, course in plan.courses {
          if job.heights[c] == pile.height {
            fewest <= stock.used(job, :each_stone, pile.height, course)
          }
        } by {
          stock.course_takes_more_than(job, plan, c, fewest - 1, kind.length)
        }

        stock.courses_add_up(job, plan, :each_stone, pile.height, fewest)
      }
    }
  }
}

proof fn longest_is_last(job: Job, pile: Pile, limit: Int) {
  require pile.holds(job, job.lots), pile.kinds.size > 0
  require pile.kinds[pile.kinds.size - 1].length <= limit
  claim stock.on_hand(job, :beyond(limit), pile.height) == 0
}

// A joint that's clear of a course's joints lies well within one of its stones.
proof fn joint_is_near_an_end(job: Job, course: [Piece], other: [Piece], j: Int, longest: Int) {
  require course.size > 1, course[0].start == 0, course[course.size - 1].end == job.length
  require every piece in course { piece.end - piece.start <= longest }
  require 1 <= j < other.size, other[j].start - other[j - 1].end >= job.thinnest_joint
  require job.stagger > 0, longest < 2 * job.stagger + job.thinnest_joint
  require every i in 1..course.size { rules.joint_distance(course, i, other, j) >= job.stagger }
  claim other[j].start <= longest - job.stagger
    or other[j - 1].end >= job.length - longest + job.stagger

  // Once it's past the first stone, it's past them all, since none in the middle has room for it.
  prove if other[j].start > longest - job.stagger {
    every i in 1..course.size {
      rules.joint_distance(course, i, other, j) >= job.stagger
        and course[i].start + job.stagger <= other[j - 1].end
    }
  }
}

proof fn no_plan_bridges(job: Job, c: Int, n: Int, longest: Length, neighbors_longest: Length) {
  require 0 <= c < job.heights.size, 0 <= n < job.heights.size, n == c - 1 or n == c + 1
  require stock.on_hand(job, :beyond(longest), job.heights[c]) == 0
  require stock.on_hand(job, :beyond(neighbors_longest), job.heights[n]) == 0
  require cannot_bridge(job, longest, neighbors_longest)
  claim rules.has_no_plan(job)

  prove every plan: Plan { not rules.is_sound(job, plan) } by {
    if rules.is_sound(job, plan) {
      (course, other) = (plan.courses[c], plan.courses[n])
      stock.pieces_are_within(job, job.heights[c], course, longest)
      stock.pieces_are_within(job, job.heights[n], other, neighbors_longest)
      prove every j in 1..other.size {
        other[j].start <= longest - job.stagger
          or other[j - 1].end >= job.length - longest + job.stagger
      } by {
        joint_is_near_an_end(job, course, other, j, longest)
      }

      // No stone of the neighbor is long enough to get from one end's joints to the other's.
      prove every j in 0..other.size { other[j].start <= max(longest - job.stagger, 0) }
    }
  }
}
