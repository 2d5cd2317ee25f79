// Why the bounds of bands and piles hold for the whole wall.
part of bounds

// The plan is sound, and has courses with these outlines from `first` up.
spec fn has_band(job: Job, plan: Plan, first: Int, outlines: [Outline]) -> Bool {
  rules.is_sound(job, plan)
    and 0 <= first <= job.heights.size - outlines.size
    and every at, outline in outlines { outline.describes(job, first + at) }
}

// Wherever a sound plan has courses with these outlines, they have at least this many cuts.
pub spec fn band_takes(job: Job, outlines: [Outline], cuts: Int) -> Bool {
  every plan: Plan, first: Int {
    if has_band(job, plan, first, outlines) {
      cuts <= total_cuts(job, plan.courses[first..first + outlines.size])
    }
  }
}

spec fn Band.is_at(self, wall: [Outline], outlines: [Outline]) -> Bool {
  @size == outlines.size
    and @first + @size <= wall.size
    and wall[@first..@first + @size] == outlines
}

// All that's been found out is true of this job.
pub spec fn Bounds.are_true_of(self, job: Job) -> Bool {
  @empty.is_untouched(job)
    and (every outlines, band in @bands {
      band.is_at(@empty.outlines, outlines) and band_takes(job, outlines, band.fewest_cuts)
    })
    and every height, most in @most_uncut { packing.limits_uncut(job, height, most) }
}

proof fn bands_add_up(
  job: Job,
  outlines: [Outline],
  middle: Int,
  end: Int,
  lower: Int,
  upper: Int,
) {
  require 0 <= middle <= end <= outlines.size
  require band_takes(job, outlines[..middle], lower), band_takes(job, outlines[middle..end], upper)
  claim band_takes(job, outlines[..end], lower + upper)

  prove every plan: Plan, first: Int {
    if has_band(job, plan, first, outlines[..end]) {
      lower + upper <= total_cuts(job, plan.courses[first..first + end])
    }
  }
}

// Up to and including this course, there are more of its height than can be uncut.
spec fn is_extra(most_uncut: Map<Length, Int>, outlines: [Outline], at: Int) -> Bool {
  outline = outlines.get(at) else return false
  height = outline.height
  outline.is_unbroken()
    and most_uncut.get(height) is some(most)
    and outlines[..at + 1].count(each => each.is_unbroken() and each.height == height) > most
}

// The extra courses before `end`, of those whose height is from `low` to below `high`.
spec fn extras(
  most_uncut: Map<Length, Int>,
  outlines: [Outline],
  end: Int,
  low: Int,
  high: Int,
) -> Int {
  range_list(0, end).count(
    at => low <= (outlines.get(at)?.height else 0) < high and is_extra(most_uncut, outlines, at)
  )
}

// The cuts in all the courses before `end` that have such a height.
spec fn band_cuts(
  job: Job,
  plan: Plan,
  first: Int,
  outlines: [Outline],
  end: Int,
  low: Int,
  high: Int,
) -> Int {
  range_list(0, end).sum(at => if low <= (outlines.get(at)?.height else 0) < high {
    cuts_in(job, plan.course(first + at))
  } else {
    0
  })
}

// A height has at least as many cuts as extra courses, though they needn't be in the same courses.
proof fn extras_of_height(
  job: Job,
  plan: Plan,
  first: Int,
  outlines: [Outline],
  most_uncut: Map<Length, Int>,
  height: Length,
) {
  require has_band(job, plan, first, outlines)
  require if most_uncut.get(height) is some(most) {
    packing.limits_uncut(job, height, most)
  } else {
    true
  }

  claim extras(most_uncut, outlines, outlines.size, height, height + 1)
    <= band_cuts(job, plan, first, outlines, outlines.size, height, height + 1)

  if most_uncut.get(height) is some(most) {
    prove every n in 0..=outlines.size {
      extras(most_uncut, outlines, n, height, height + 1)
        == max(outlines[..n].count(each => each.is_unbroken() and each.height == height) - most, 0)
    }

    prove every n in 0..=outlines.size {
      outlines[..n].count(each => each.is_unbroken() and each.height == height)
        <= packing.uncut_courses(job, plan, height, 0, first + n)
          + band_cuts(job, plan, first, outlines, n, height, height + 1)
    }
  }
}

proof fn extras_below(
  job: Job,
  plan: Plan,
  first: Int,
  outlines: [Outline],
  most_uncut: Map<Length, Int>,
  limit: Int,
) {
  require has_band(job, plan, first, outlines), 1 <= limit <= max_number + 1
  require every height, most in most_uncut { packing.limits_uncut(job, height, most) }
  decreases limit
  claim extras(most_uncut, outlines, outlines.size, 1, limit)
    <= band_cuts(job, plan, first, outlines, outlines.size, 1, limit)

  if limit > 1 {
    extras_below(job, plan, first, outlines, most_uncut, limit - 1)
    extras_of_height(job, plan, first, outlines, most_uncut, limit - 1)
    prove every n in 0..=outlines.size {
      extras(most_uncut, outlines, n, 1, limit)
        == extras(most_uncut, outlines, n, 1, limit - 1)
          + extras(most_uncut, outlines, n, limit - 1, limit)
    }

    prove every n in 0..=outlines.size {
      band_cuts(job, plan, first, outlines, n, 1, limit)
        == band_cuts(job, plan, first, outlines, n, 1, limit - 1)
          + band_cuts(job, plan, first, outlines, n, limit - 1, limit)
    }
  }
}

proof fn extras_take_cuts(job: Job, outlines: [Outline], most_uncut: Map<Length, Int>) {
  require every height, most in most_uncut { packing.limits_uncut(job, height, most) }

  spec count = extras(most_uncut, outlines, outlines.size, 1, max_number + 1)
  claim band_takes(job, outlines, count)

  prove every plan: Plan, first: Int {
    if has_band(job, plan, first, outlines) {
      count <= total_cuts(job, plan.courses[first..first + outlines.size])
    }
  } by {
    extras_below(job, plan, first, outlines, most_uncut, max_number + 1)
  }
}

// What a search's `no_way` says of a band.
spec fn has_no_way(job: Job, wall: [Outline], courses: [Size], most_cuts: Int?) -> Bool {
  every plan: Plan, first: Int {
    not Request { courses, most_cuts, order: :upward }.is_met_in(job, wall, plan, first)
  }
}

proof fn no_way_is_a_bound(
  job: Job,
  wall: [Outline],
  outlines: [Outline],
  band: Band,
  courses: [Size],
  most_cuts: Int?,
) {
  require outline.describe(job, wall),
    band.is_at(wall, outlines),
    has_no_way(job, wall, courses, most_cuts)
  require courses.size == band.size, every at, course in courses { course == band.first + at }
  claim if most_cuts is some(cuts) {
    band_takes(job, outlines, cuts + 1)
  } else {
    rules.has_no_plan(job)
  }

  request = Request { courses, most_cuts, order: :upward }
  if most_cuts is none {
    prove every plan: Plan { not rules.is_sound(job, plan) } by {
      prove not request.is_met_in(job, wall, plan, band.first)
    }
  }
}
