// Why a new search of a band is on its way to that band in every sound plan.
part of search

// Nothing is laid, and the courses are next to each other.
spec fn is_band(job: Job, draft: Draft, courses: [Size]) -> Bool {
  draft.is_untouched(job)
    and every at, course in courses { course == courses[0] + at and course < job.heights.size }
}

spec fn Row.is_blank(self) -> Bool {
  @stones.is_empty() and @joints.is_empty() and @cuts == 0 and @first_estimate == 0
}

// The neighbor is the open row that's expected, or else it's outside the band.
spec fn is_neighbor(job: Job, open_count: Int, neighbor: Size?, expected: Int) -> Bool {
  if neighbor is some(row) {
    job.stagger > 0 and (row == expected or row >= open_count)
  } else {
    true
  }
}

// There's a blank row for each of these courses, with all the stones of its height.
spec fn are_set_up(job: Job, wall: [Outline], courses: [Size], piles: [Pile], rows: [Row]) -> Bool {
  courses.size <= rows.size
    and (every pile in piles { pile.holds(job, wall, job.lots) })
    and (every row in rows { row.is_blank() })
    and every at, course in courses {
      piles.get(rows[at].pile) is some(pile)
        and wall.get(course) == rows[at].outline
        and rows[at].outline.height == pile.height
    }
}

spec fn have_neighbors(job: Job, open_count: Int, rows: [Row]) -> Bool {
  every at, row in rows {
    is_neighbor(job, open_count, row.below, at - 1)
      and is_neighbor(job, open_count, row.above, at + 1)
  }
}

spec fn are_listed(row_of: Map<Int, Size>, courses: [Size]) -> Bool {
  every course, row in row_of { row >= courses.size or courses[row] == course }
}

spec fn Stage.is_start_of(self, job: Job, wall: [Outline], request: Request) -> Bool {
  @job == job
    and @most_cuts == request.most_cuts
    and @settings == request.settings
    and @open_count == request.courses.size
    and are_set_up(job, wall, request.courses, @piles, @rows)
    and have_neighbors(job, @open_count, @rows)
    and @marks.spans.size == 1
    and @marks.allows(Places { positions: [0] })
}

// The band's rows need no more than the plan's courses use.
proof fn band_is_supplied(
  stage: Stage,
  wall: [Outline],
  plan: Plan,
  first: Int,
  goal: Goal,
  at: Int,
  need: Need,
) {
  require rules.is_sound(stage.job, plan), 0 <= first, first + stage.open_count <= plan.courses.size
  require goal.courses == plan.courses[first..first + stage.open_count],
    stage.open_count <= stage.rows.size
  require outline.describe(stage.job, wall)
  require 0 <= at < stage.piles.size, stage.piles[at].holds(stage.job, wall, stage.job.lots)
  require every row in 0..stage.open_count {
    stage.rows[row].is_blank()
      and stage.rows[row].outline.describes(stage.job, first + row)
      and stage.piles.get(stage.rows[row].pile)?.height == stage.job.heights[first + row]
  }

  claim stage.demand(goal, at, need) <= supply(stage.piles[at], need)

  (job, height) = (stage.job, stage.piles[at].height)
  (measure, is_net) = match need {
    :stones(length) => (stock.Measure.of_length(length), false)
    :spare => (stock.cover(job), true)
  }

  prove every c in 0..plan.courses.size {
    stock.surplus(job, wall, plan, measure, height, is_net, c) >= 0
  } by {
    stock.course_is_covered(job, wall, plan, c)
  }

  prove every row in 0..stage.open_count {
    stage.row_needs(goal, row, at, need)
      <= stock.surplus(job, wall, plan, measure, height, is_net, first + row)
  } by {
    shape = stage.rows[row].outline
    outline.stretches_are_the_same(job, first + row, shape, wall[first + row])
  }

  prove every n in 0..=stage.open_count {
    range_list(0, n).sum(row => stage.row_needs(goal, row, at, need))
      <= range_list(0, first + n)
        .sum(c => stock.surplus(job, wall, plan, measure, height, is_net, c))
  }

  stock.surpluses_add_up(job, wall, plan, measure, height, is_net)
}

proof fn neighbors_are_staggered(job: Job, plan: Plan, c: Int, upper: Outline, lower: Outline) {
  require rules.is_sound(job, plan), 1 <= c < plan.courses.size
  require upper.describes(job, c), lower.describes(job, c - 1)
  claim are_staggered(job, upper, plan.courses[c], lower, plan.courses[c - 1])
  claim are_staggered(job, lower, plan.courses[c - 1], upper, plan.courses[c])

  outline.is_filled(job, c, upper, plan.courses[c])
  outline.is_filled(job, c - 1, lower, plan.courses[c - 1])
}

proof fn heads_for_band(
  stage: Stage,
  job: Job,
  wall: [Outline],
  request: Request,
  plan: Plan,
  first: Int,
) {
  require stage.is_start_of(job, wall, request), request.is_met_in(job, wall, plan, first)
  require outline.describe(job, wall)
  claim any goal: Goal { stage.is_heading_for(goal) }

  goal = Plan { courses: plan.courses[first..first + stage.open_count] }
  prove every at in 0..stage.open_count { stage.rows[at].outline.describes(job, first + at) }
  prove every at in 0..stage.piles.size {
    every need: Need {
      stage.demand(goal, at, need) <= supply(stage.piles[at], need)
    }
  } by {
    band_is_supplied(stage, wall, plan, first, goal, at, need)
  }

  prove every at in 0..stage.open_count {
    stage.rows[at].outline.is_filled_by(job, goal.course(at))
      and stage.rows[at].begins(job, goal.course(at))
      and stage.rows[at].lies_at(goal.course(at), Places { positions: [0] }, 1)
  } by {
    outline.is_filled(job, first + at, stage.rows[at].outline, plan.courses[first + at])
    outline.ends_are_filled(stage.rows[at].outline.stretches, goal.course(at))
  }

  prove every at in 1..stage.open_count {
    are_staggered(
      job,
      stage.rows[at].outline,
      goal.course(at),
      stage.rows[at - 1].outline,
      goal.course(at - 1),
    )
      and are_staggered(
        job,
        stage.rows[at - 1].outline,
        goal.course(at - 1),
        stage.rows[at].outline,
        goal.course(at),
      )
  } by {
    neighbors_are_staggered(
      job,
      plan,
      first + at,
      stage.rows[at].outline,
      stage.rows[at - 1].outline,
    )
  }

  prove stage.accepts(goal)
}

// A row's first estimate doesn't rule out a goal that has at least that many cuts there.
proof fn estimate_is_safe(before: Stage, after: Stage, goal: Goal, places: Places, at: Int) {
  require before.follows(goal, places), 0 <= at < before.open_count, after.has_same_request(before)
  require after.piles == before.piles, after.marks == before.marks
  require after.rows == before.rows.with_item_at(at, Row {
    ..before.rows[at],
    first_estimate: after.rows[at].first_estimate,
  })

  require after.rows[at].first_estimate <= cuts_in(before.job, goal.course(at))
  claim after.follows(goal, places)

  prove every pile: Int, need: Need {
    after.demand(goal, pile, need) == before.demand(goal, pile, need)
  }
}
