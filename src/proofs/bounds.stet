// Why the bounds of bands and piles hold for the whole wall.
part of bounds

// The plan is sound, and has courses of these heights from `first` up.
spec fn has_band(job: Job, plan: Plan, first: Int, heights: [Length]) -> Bool {
  rules.is_sound(job, plan)
    and 0 <= first <= job.heights.size - heights.size
    and job.heights[first..first + heights.size] == heights
}

// Wherever a sound plan has courses of these heights, they have at least this many cuts.
pub spec fn band_takes(job: Job, heights: [Length], cuts: Int) -> Bool {
  every plan: Plan, first: Int {
    if has_band(job, plan, first, heights) {
      cuts <= total_cuts(job, plan.courses[first..first + heights.size])
    }
  }
}

spec fn Band.is_at(self, job: Job, heights: [Length]) -> Bool {
  @size == heights.size
    and @first + @size <= job.heights.size
    and job.heights[@first..@first + @size] == heights
}

// All that's been found out is true of this job.
pub spec fn Bounds.are_true_of(self, job: Job) -> Bool {
  @empty.is_untouched(job)
    and (every heights, band in @bands {
      band.is_at(job, heights) and band_takes(job, heights, band.fewest_cuts)
    })
    and every height, most in @most_uncut { packing.limits_uncut(job, height, most) }
}

proof fn bands_add_up(job: Job, heights: [Length], middle: Int, end: Int, lower: Int, upper: Int) {
  require 0 <= middle <= end <= heights.size
  require band_takes(job, heights[..middle], lower), band_takes(job, heights[middle..end], upper)
  claim band_takes(job, heights[..end], lower + upper)

  prove every plan: Plan, first: Int {
    if has_band(job, plan, first, heights[..end]) {
      lower + upper <= total_cuts(job, plan.courses[first..first + end])
    }
  }
}

// Up to and including this course, there are more of its height than can be uncut.
spec fn is_extra(most_uncut: Map<Length, Int>, heights: [Length], at: Int) -> Bool {
  height = heights.get(at) else return false
  most_uncut.get(height) is some(most) and heights[..at + 1].count(each => each == height) > most
}

// The extra courses before `end`, of those whose height is from `low` to below `high`.
spec fn extras(
  most_uncut: Map<Length, Int>,
  heights: [Length],
  end: Int,
  low: Int,
  high: Int,
) -> Int {
  range_list(0, end)
    .count(at => low <= (heights.get(at) else 0) < high and is_extra(most_uncut, heights, at))
}

// The cuts in all the courses before `end` that have such a height.
spec fn band_cuts(
  job: Job,
  plan: Plan,
  first: Int,
  heights: [Length],
  end: Int,
  low: Int,
  high: Int,
) -> Int {
  range_list(0, end).sum(at => if low <= (heights.get(at) else 0) < high {
    cuts_in(job, plan.course(first + at))
  } else {
    0
  })
}

// A height has at least as many cuts as extra courses, though they needn't be in the same courses.
proof fn extras_of_height(
  job: Job,
  plan: Plan,
  first: Int,
  heights: [Length],
  most_uncut: Map<Length, Int>,
  height: Length,
) {
  require has_band(job, plan, first, heights)
  require if most_uncut.get(height) is some(most) {
    packing.limits_uncut(job, height, most)
  } else {
    true
  }

  claim extras(most_uncut, heights, heights.size, height, height + 1)
    <= band_cuts(job, plan, first, heights, heights.size, height, height + 1)

  if most_uncut.get(height) is some(most) {
    prove every n in 0..=heights.size {
      extras(most_uncut, heights, n, height, height + 1)
        == max(heights[..n].count(each => each == height) - most, 0)
    }

    prove every n in 0..=heights.size {
      heights[..n].count(each => each == height)
        <= packing.uncut_courses(job, plan, height, 0, first + n)
          + band_cuts(job, plan, first, heights, n, height, height + 1)
    }

    prove packing.uncut_courses(job, plan, height, 0, first + heights.size)
      <= packing.uncut_courses(job, plan, height, 0, job.heights.size)
  }
}

proof fn extras_below(
  job: Job,
  plan: Plan,
  first: Int,
  heights: [Length],
  most_uncut: Map<Length, Int>,
  limit: Int,
) {
  require has_band(job, plan, first, heights), 1 <= limit <= max_number + 1
  require every height, most in most_uncut { packing.limits_uncut(job, height, most) }
  decreases limit
  claim extras(most_uncut, heights, heights.size, 1, limit)
    <= band_cuts(job, plan, first, heights, heights.size, 1, limit)

  if limit > 1 {
    extras_below(job, plan, first, heights, most_uncut, limit - 1)
    extras_of_height(job, plan, first, heights, most_uncut, limit - 1)
    prove every n in 0..=heights.size {
      extras(most_uncut, heights, n, 1, limit)
        == extras(most_uncut, heights, n, 1, limit - 1)
          + extras(most_uncut, heights, n, limit - 1, limit)
    }

    prove every n in 0..=heights.size {
      band_cuts(job, plan, first, heights, n, 1, limit)
        == band_cuts(job, plan, first, heights, n, 1, limit - 1)
          + band_cuts(job, plan, first, heights, n, limit - 1, limit)
    }
  }
}

proof fn extras_take_cuts(job: Job, heights: [Length], most_uncut: Map<Length, Int>) {
  require every height, most in most_uncut { packing.limits_uncut(job, height, most) }

  spec count = extras(most_uncut, heights, heights.size, 1, max_number + 1)
  claim band_takes(job, heights, count)

  prove every plan: Plan, first: Int {
    if has_band(job, plan, first, heights) {
      count <= total_cuts(job, plan.courses[first..first + heights.size])
    }
  } by {
    extras_below(job, plan, first, heights, most_uncut, max_number + 1)
  }
}

// What a search's `no_way` says of a band.
spec fn has_no_way(job: Job, courses: [Size], most_cuts: Int?) -> Bool {
  every plan: Plan, first: Int {
    not Request { courses, most_cuts, order: :upward }.is_met_in(job, plan, first)
  }
}

proof fn no_way_is_a_bound(
  job: Job,
  heights: [Length],
  band: Band,
  courses: [Size],
  most_cuts: Int?,
) {
  require band.is_at(job, heights), has_no_way(job, courses, most_cuts)
  require courses.size == band.size, every at, course in courses { course == band.first + at }
  claim if most_cuts is some(cuts) {
    band_takes(job, heights, cuts + 1)
  } else {
    rules.has_no_plan(job)
  }

  request = Request { courses, most_cuts, order: :upward }
  if most_cuts is none {
    prove every plan: Plan { not rules.is_sound(job, plan) } by {
      prove not request.is_met_in(job, plan, band.first)
    }
  }
}
