// What it means for a search to be on its way to some layout, which is called its goal.
part of search

// A search at one moment.
spec data Stage {
  job: Job,
  most_cuts: Int?,
  piles: List<Pile>,
  rows: List<Row>,
  open_count: Size,
  marks: State,
}

spec fn Search.stage(self) -> Stage {
  Stage {
    job: @job,
    most_cuts: @most_cuts,
    piles: @piles,
    rows: @rows,
    open_count: @open_count,
    marks: @ruler.state(),
  }
}

// It has a course for each open row.
type Goal = Plan

// The goal keeps its stagger from this neighbor, unless that has no joints.
spec fn Stage.clears(self, goal: Goal, row: Int, neighbor: Size?) -> Bool {
  other = neighbor else return true
  if other >= @open_count { return joints_in(@rows, neighbor).is_empty() }
  other != row
    and @job.stagger > 0
    and is_staggered(@job, row, goal.course(row), goal.course(other))
}

// The goal keeps the rules, within the cuts allowed.
spec fn Stage.accepts(self, goal: Goal) -> Bool {
  goal.courses.size == @open_count <= @rows.size
    and (if @most_cuts is some(most) { total_cuts(@job, goal.courses) <= most } else { true })
    and (every pile in @piles { rise_in_length(pile.kinds) })
    and every at in 0..@open_count {
      @piles.get(@rows[at].pile) is some(pile)
        and fills_wall(@job, pile.height, goal.course(at))
        and @clears(goal, at, @rows[at].below)
        and @clears(goal, at, @rows[at].above)
    }
}

spec fn Row.foresees(self, job: Job, course: [Piece]) -> Bool {
  @forecast.foresees(job, @outline.stretches, course)
}

// The row's stones are the first of this course, and nothing that it expects rules out the others.
spec fn Row.begins(self, job: Job, course: [Piece]) -> Bool {
  @stones.size <= course.size
    and @joints.size == min(@stones.size, course.size - 1)
    and @cuts == cuts_in(job, course[..@stones.size])
    and @least_cuts() <= cuts_in(job, course)
    and (@stones.size == course.size or course[@stones.size].start <= @reach())
    and (@stones.is_empty() or @foresees(job, course))
}

// The row's joints have marks, whose places are the course's.
spec fn Row.lies_at(self, course: [Piece], places: Places, mark_count: Int) -> Bool {
  @joints.size < course.size and every i, joint in @joints {
    joint.left < mark_count
      and joint.right < mark_count
      and places.of(joint.left) == course[i].end
      and places.of(joint.right) == course[i + 1].start
  }
}

// What a row still has to take from a pile: its stones of one length, or the cover that it wastes.
spec type Need = stones(length: Int) | spare

spec fn Row.needs(self, job: Job, height: Int, course: [Piece], need: Need) -> Int {
  if @stones.size >= course.size { return 0 }
  rest = course[@stones.size..]
  match need {
    :stones(length) => stock.used(job, :of_length(length), height, rest)
    :spare =>
      stock.used(job, stock.cover(job), height, rest) - (job.length + job.thickest_joint - @reach())
  }
}

spec fn supply(pile: Pile, need: Need) -> Int {
  match need {
    :stones(length) => total_worth(pile.kinds, :of_length(length))
    :spare => pile.spare
  }
}

spec fn Stage.row_needs(self, goal: Goal, at: Int, pile: Int, need: Need) -> Int {
  row = @rows.get(at) else return 0
  height = @piles.get(pile)?.height else return 0
  if row.pile == pile { row.needs(@job, height, goal.course(at), need) } else { 0 }
}

spec fn Stage.demand(self, goal: Goal, pile: Int, need: Need) -> Int {
  range_list(0, @open_count).sum(at => @row_needs(goal, at, pile, need))
}

// The piles have all that the rest of the goal takes.
spec fn Stage.can_supply(self, goal: Goal) -> Bool {
  every at, pile in @piles {
    every need: Need { @demand(goal, at, need) <= supply(pile, need) }
  }
}

// The ruler still allows the goal's joints, with its marks at these places.
spec fn Stage.has_places(self, goal: Goal, places: Places) -> Bool {
  @marks.allows(places)
    and origin < @marks.spans.size
    and places.of(origin) == 0
    and @open_count <= @rows.size
    and every at in 0..@open_count {
      @rows[at].lies_at(goal.course(at), places, @marks.spans.size)
    }
}

spec fn Stage.follows(self, goal: Goal, places: Places) -> Bool {
  @accepts(goal)
    and (every at in 0..@open_count { @rows[at].begins(@job, goal.course(at)) })
    and @can_supply(goal)
    and @has_places(goal, places)
}

spec fn Stage.is_heading_for(self, goal: Goal) -> Bool {
  any places: Places { @follows(goal, places) }
}

// Which of a neighbor's gaps the goal's joint before piece `i` lies in.
spec fn Stage.gap_of(self, goal: Goal, at: Int, i: Int, neighbor: Size?) -> Size {
  other = goal.course(neighbor else -1)
  left = goal.course(at).get(i - 1)?.end else 0
  joints = joints_in(@rows, neighbor)
  range_list(0, joints.size).find_where(j => (other.get(j + 1)?.start else 0) + @job.stagger > left)
    else joints.size
}

spec fn Stage.spot_of(self, goal: Goal, at: Int, i: Int) -> Spot {
  require 0 <= at < @rows.size, 1 <= i < goal.course(at).size

  Spot {
    left: goal.course(at)[i - 1].end,
    right: goal.course(at)[i].start,
    gaps: Gaps {
      below: @gap_of(goal, at, i, @rows[at].below),
      above: @gap_of(goal, at, i, @rows[at].above),
    },
  }
}

// The neighbor's joints are well to the left of that joint up to the gap, and to its right after
// it.
proof fn gap_is_clear(stage: Stage, goal: Goal, places: Places, at: Int, i: Int, neighbor: Size?) {
  require stage.accepts(goal), stage.has_places(goal, places), stage.clears(goal, at, neighbor)
  require 0 <= at < stage.open_count, 1 <= i < goal.course(at).size
  claim every j, joint in joints_in(stage.rows, neighbor) {
    joint.left < stage.marks.spans.size
      and joint.right < stage.marks.spans.size
      and if j < stage.gap_of(goal, at, i, neighbor) {
        places.of(joint.right) + stage.job.stagger <= goal.course(at)[i - 1].end
      } else {
        goal.course(at)[i].start + stage.job.stagger <= places.of(joint.left)
      }
  }

  if neighbor is some(other) and other < stage.open_count {
    prove stage.rows[other].lies_at(goal.course(other), places, stage.marks.spans.size)
  }
}

proof fn spot_is_open(stage: Stage, goal: Goal, places: Places, at: Int, i: Int) {
  require stage.accepts(goal), stage.has_places(goal, places)
  require 0 <= at < stage.open_count, 1 <= i < goal.course(at).size
  claim stage.spot_of(goal, at, i).is_open(
    stage.job,
    stage.marks,
    joints_in(stage.rows, stage.rows[at].below),
    joints_in(stage.rows, stage.rows[at].above),
  )

  gap_is_clear(stage, goal, places, at, i, stage.rows[at].below)
  gap_is_clear(stage, goal, places, at, i, stage.rows[at].above)
}

// No row needs less than nothing, so each one's needs are met by themselves.
proof fn row_is_supplied(stage: Stage, goal: Goal, at: Int, need: Need) {
  require stage.accepts(goal), stage.can_supply(goal), 0 <= at < stage.open_count
  require every row in 0..stage.open_count { stage.rows[row].begins(stage.job, goal.course(row)) }
  claim 0
    <= stage.row_needs(goal, at, stage.rows[at].pile, need)
    <= supply(stage.piles[stage.rows[at].pile], need)

  pile = stage.rows[at].pile
  prove every row in 0..stage.open_count { stage.row_needs(goal, row, pile, need) >= 0 } by {
    if stage.rows[row].pile == pile and stage.rows[row].stones.size < goal.course(row).size {
      stock.rest_is_covered(
        stage.job,
        stage.piles[pile].height,
        goal.course(row),
        stage.rows[row].stones.size,
      )
    }
  }

  prove stage.row_needs(goal, at, pile, need) <= stage.demand(goal, pile, need)
}

// Each piece that a row has yet to lay has a free stone.
proof fn stone_is_free(stage: Stage, goal: Goal, at: Int, i: Int) {
  require stage.is_heading_for(goal), 0 <= at < stage.open_count
  require stage.rows[at].stones.size <= i < goal.course(at).size
  claim any kind in stage.piles[stage.rows[at].pile].kinds {
    kind.free > 0 and kind.length == stage.job.lots[goal.course(at)[i].stone.lot].length
  }

  length = stage.job.lots[goal.course(at)[i].stone.lot].length
  row_is_supplied(stage, goal, at, :stones(length))
}

proof fn cuts_are_allowed(stage: Stage, goal: Goal, at: Int) {
  require stage.is_heading_for(goal), 0 <= at < stage.open_count
  claim stage.rows[..stage.open_count].sum(row => row.least_cuts()) - stage.rows[at].least_cuts()
    <= total_cuts(stage.job, goal.courses) - cuts_in(stage.job, goal.course(at))
  claim cuts_in(stage.job, goal.course(at)) <= Int.max_value()
}

// An empty row's course can be made from the free stones, with its joints in the slots.
proof fn course_can_be_laid(
  search: Search,
  goal: Goal,
  at: Int,
  lengths: [Length],
  slots: [Slot],
  spans: [Span],
) {
  require search.stage().is_heading_for(goal),
    0 <= at < search.open_count,
    search.rows[at].stones.is_empty()
  require lengths == search.piles[search.rows[at].pile].kinds
    .filter(kind => kind.free > 0)
    .map(kind => kind.length)
  require search.lists_spots(
    search.rows[at],
    Span { low: 0, high: search.job.length },
    slots,
    joints_in(search.rows, search.rows[at].below).size + 1,
    0,
  )
  require run_rightward(spans),
    every slot in slots {
      any span in spans { span.contains(slot.span) }
    }

  claim can_lay(
    search.job,
    Span { low: 0, high: search.job.length },
    lengths,
    spans,
    goal.course(at),
  )

  (stage, course) = (search.stage(), goal.course(at))
  rules.pieces_keep_apart(stage.job, stage.piles[stage.rows[at].pile].height, course)
  prove every i, piece in course { can_make(stage.job, lengths, piece) } by {
    stone_is_free(stage, goal, at, i)
  }

  prove every places: Places {
    every i in 1..course.size {
      if stage.follows(goal, places) {
        is_joint(stage.job, spans, course[i - 1].end, course[i].start)
      }
    }
  } by {
    spot_is_open(stage, goal, places, at, i)
  }
}
