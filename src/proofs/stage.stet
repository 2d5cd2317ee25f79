// What it means for a search to be on its way to some layout, which is called its goal.
part of search

// A search at one moment.
spec data Stage {
  job: Job,
  most_cuts: Int?,
  settings: Settings,
  piles: List<Pile>,
  rows: List<Row>,
  open_count: Size,
  marks: State,
}

spec fn Search.stage(self) -> Stage {
  Stage {
    job: @job,
    most_cuts: @most_cuts,
    settings: @settings,
    piles: @piles,
    rows: @rows,
    open_count: @open_count,
    marks: @ruler.state(),
  }
}

// It has a course for each open row.
type Goal = Plan

// The goal keeps its stagger from this neighbor, unless that has no joints.
spec fn Stage.clears(self, goal: Goal, row: Int, neighbor: Size?) -> Bool {
  other = neighbor else return true
  if other >= @open_count { return joints_in(@rows, neighbor).is_empty() }
  one = @rows.get(row) else return false
  two = @rows.get(other) else return false
  other != row
    and @job.stagger > 0
    and are_staggered(@job, one.outline, goal.course(row), two.outline, goal.course(other))
}

spec fn are_staggered(
  job: Job,
  one: Outline,
  course: [Piece],
  two: Outline,
  other: [Piece],
) -> Bool {
  every i in 1..course.size {
    every j in 1..other.size {
      if has_joint(one.stretches, course, i) and has_joint(two.stretches, other, j) {
        rules.joint_distance(course, i, other, j) >= job.stagger
      }
    }
  }
}

// The goal keeps the rules, within the cuts allowed.
spec fn Stage.accepts(self, goal: Goal) -> Bool {
  goal.courses.size == @open_count <= @rows.size
    and @settings.are_exhaustive()
    and (if @most_cuts is some(most) { total_cuts(@job, goal.courses) <= most } else { true })
    and (every pile in @piles { have_distinct_sorted_lengths(pile.kinds) })
    and every at in 0..@open_count {
      @piles.get(@rows[at].pile) is some(pile)
        and pile.height == @rows[at].outline.height
        and @rows[at].outline.is_filled_by(@job, goal.course(at))
        and @clears(goal, at, @rows[at].below)
        and @clears(goal, at, @rows[at].above)
    }
}

spec fn Row.foresees(self, job: Job, course: [Piece]) -> Bool {
  @forecast.foresees(job, @outline.stretches, course)
}

// The row's stones are the first of this course, and nothing that it expects rules out the others.
spec fn Row.begins(self, job: Job, course: [Piece]) -> Bool {
  @stones.size <= course.size
    and @stones.size - @joints.size
      == if course.get(@stones.size) is some(next) {
        stretch_at(@outline.stretches, next.start)
      } else {
        @outline.stretches.size
      }
    and @cuts == cuts_in(job, course[..@stones.size])
    and @least_cuts() <= cuts_in(job, course)
    and (@stones.size == course.size or course[@stones.size].start <= @reach())
    and (@stones.is_empty() or @foresees(job, course))
}

// The row's joints have marks, whose places are the course's.
spec fn Row.lies_at(self, course: [Piece], places: Places, mark_count: Int) -> Bool {
  @next_start() < mark_count
    and (if course.get(@stones.size) is some(next) {
      places.of(@next_start()) == next.start
    } else {
      true
    })
    and (every j in 0..@joints.size {
      every i in 0..j { @joints[i].after < @joints[j].after }
    })
    and every joint in @joints {
      joint.after < @stones.size
        and has_joint(@outline.stretches, course, joint.after + 1)
        and joint.left < mark_count
        and joint.right < mark_count
        and places.of(joint.left) == course[joint.after].end
        and places.of(joint.right) == course[joint.after + 1].start
    }
}

// What a row still has to take from a pile: its stones of one length, or the cover that it wastes.
spec type Need = stones(length: Int) | spare

spec fn Row.needs(self, job: Job, height: Int, course: [Piece], need: Need) -> Int {
  if @stones.size >= course.size { return 0 }
  rest = course[@stones.size..]
  match need {
    :stones(length) => stock.used(job, :of_length(length), height, rest)
    :spare => stock.used(job, stock.cover(job), height, rest)
      - stock.cover_from(job, @outline, @stones.size - @joints.size, @reach())
  }
}

spec fn supply(pile: Pile, need: Need) -> Int {
  match need {
    :stones(length) => total_worth(pile.kinds, :of_length(length))
    :spare => pile.spare
  }
}

spec fn Stage.row_needs(self, goal: Goal, at: Int, pile: Int, need: Need) -> Int {
  row = @rows.get(at) else return 0
  height = @piles.get(pile)?.height else return 0
  if row.pile == pile { row.needs(@job, height, goal.course(at), need) } else { 0 }
}

spec fn Stage.demand(self, goal: Goal, pile: Int, need: Need) -> Int {
  range_list(0, @open_count).sum(at => @row_needs(goal, at, pile, need))
}

// The piles have all that the rest of the goal takes.
spec fn Stage.can_supply(self, goal: Goal) -> Bool {
  every at, pile in @piles {
    every need: Need { @demand(goal, at, need) <= supply(pile, need) }
  }
}

// The ruler still allows the goal's joints, with its marks at these places.
spec fn Stage.has_places(self, goal: Goal, places: Places) -> Bool {
  @marks.allows(places)
    and origin < @marks.spans.size
    and places.of(origin) == 0
    and @open_count <= @rows.size
    and every at in 0..@open_count {
      @rows[at].lies_at(goal.course(at), places, @marks.spans.size)
    }
}

spec fn Stage.follows(self, goal: Goal, places: Places) -> Bool {
  @accepts(goal)
    and (every at in 0..@open_count { @rows[at].begins(@job, goal.course(at)) })
    and @can_supply(goal)
    and @has_places(goal, places)
}

spec fn Stage.is_heading_for(self, goal: Goal) -> Bool {
  any places: Places { @follows(goal, places) }
}

// Which of a neighbor's gaps the goal's joint before piece `i` lies in.
spec fn Stage.gap_of(self, goal: Goal, at: Int, i: Int, neighbor: Size?) -> Size {
  other = goal.course(neighbor else -1)
  left = goal.course(at).get(i - 1)?.end else 0
  joints = joints_in(@rows, neighbor)
  joints.find_where(joint => (other.get(joint.after + 1)?.start else 0) + @job.stagger > left)
    else joints.size
}

spec fn Stage.spot_of(self, goal: Goal, at: Int, i: Int) -> Spot {
  require 0 <= at < @rows.size, 1 <= i < goal.course(at).size

  Spot {
    left: goal.course(at)[i - 1].end,
    right: goal.course(at)[i].start,
    gaps: Gaps {
      below: @gap_of(goal, at, i, @rows[at].below),
      above: @gap_of(goal, at, i, @rows[at].above),
    },
  }
}

// The neighbor's joints are well to the left of that joint up to the gap, and to its right after
// it.
proof fn gap_is_clear(stage: Stage, goal: Goal, places: Places, at: Int, i: Int, neighbor: Size?) {
  require stage.accepts(goal), stage.has_places(goal, places), stage.clears(goal, at, neighbor)
  require 0 <= at < stage.open_count,
    has_joint(stage.rows[at].outline.stretches, goal.course(at), i)
  claim every j, joint in joints_in(stage.rows, neighbor) {
    joint.left < stage.marks.spans.size
      and joint.right < stage.marks.spans.size
      and if j < stage.gap_of(goal, at, i, neighbor) {
        places.of(joint.right) + stage.job.stagger <= goal.course(at)[i - 1].end
      } else {
        goal.course(at)[i].start + stage.job.stagger <= places.of(joint.left)
      }
  }

  if neighbor is some(other) and other < stage.open_count {
    prove stage.rows[other].lies_at(goal.course(other), places, stage.marks.spans.size)
    (joints, course) = (stage.rows[other].joints, goal.course(other))
    outline.pieces_are_in_order(stage.rows[other].outline.stretches, course)
    prove every piece in course { piece.start < piece.end }
  }
}

proof fn joint_is_inside(job: Job, shape: Outline, course: [Piece], i: Int) {
  require shape.is_filled_by(job, course), has_joint(shape.stretches, course, i)
  claim shape.stretches.get(stretch_at(shape.stretches, course[i].start)) is some(stretch)
    and 0 <= stretch.low < course[i - 1].end
    and course[i].start < stretch.high <= job.length
  claim job.thinnest_joint <= course[i].start - course[i - 1].end <= job.thickest_joint
  claim outline.have_sorted_ends(shape.rooms)
    and encloses(shape.rooms, course[i - 1].end, course[i].start)
}

proof fn spot_is_open(stage: Stage, goal: Goal, places: Places, at: Int, i: Int) {
  require stage.accepts(goal), stage.has_places(goal, places)
  require 0 <= at < stage.open_count,
    has_joint(stage.rows[at].outline.stretches, goal.course(at), i)
  claim stage.spot_of(goal, at, i).is_open(
    stage.job,
    stage.marks,
    joints_in(stage.rows, stage.rows[at].below),
    joints_in(stage.rows, stage.rows[at].above),
  )

  joint_is_inside(stage.job, stage.rows[at].outline, goal.course(at), i)
  gap_is_clear(stage, goal, places, at, i, stage.rows[at].below)
  gap_is_clear(stage, goal, places, at, i, stage.rows[at].above)
}

// No row needs less than nothing, so each one's needs are met by themselves.
proof fn row_is_supplied(stage: Stage, goal: Goal, at: Int, need: Need) {
  require stage.accepts(goal), stage.can_supply(goal), 0 <= at < stage.open_count
  require every row in 0..stage.open_count { stage.rows[row].begins(stage.job, goal.course(row)) }
  claim 0
    <= stage.row_needs(goal, at, stage.rows[at].pile, need)
    <= supply(stage.piles[stage.rows[at].pile], need)

  pile = stage.rows[at].pile
  prove every row in 0..stage.open_count { stage.row_needs(goal, row, pile, need) >= 0 } by {
    if stage.rows[row].pile == pile and stage.rows[row].stones.size < goal.course(row).size {
      stock.rest_is_covered(
        stage.job,
        stage.rows[row].outline,
        goal.course(row),
        stage.rows[row].stones.size,
      )
    }
  }

  prove stage.row_needs(goal, at, pile, need) <= stage.demand(goal, pile, need)
}

// Each piece that a row has yet to lay has a free stone.
proof fn stone_is_free(stage: Stage, goal: Goal, at: Int, i: Int) {
  require stage.is_heading_for(goal), 0 <= at < stage.open_count
  require stage.rows[at].stones.size <= i < goal.course(at).size
  claim any kind in stage.piles[stage.rows[at].pile].kinds {
    kind.free > 0 and kind.length == stage.job.lots[goal.course(at)[i].stone.lot].length
  }

  length = stage.job.lots[goal.course(at)[i].stone.lot].length
  row_is_supplied(stage, goal, at, :stones(length))
}

proof fn cuts_are_allowed(stage: Stage, goal: Goal, at: Int) {
  require stage.is_heading_for(goal), 0 <= at < stage.open_count
  claim stage.rows[..stage.open_count].sum(row => row.least_cuts()) - stage.rows[at].least_cuts()
    <= total_cuts(stage.job, goal.courses) - cuts_in(stage.job, goal.course(at))
  claim cuts_in(stage.job, goal.course(at)) <= Int.max_value()
}

// An empty row's course can be made from the free stones, with its joints in the slots.
proof fn course_can_be_laid(
  search: Search,
  goal: Goal,
  at: Int,
  lengths: [Length],
  slots: [Slot],
  spans: [Span],
) {
  require search.stage().is_heading_for(goal),
    0 <= at < search.open_count,
    search.rows[at].stones.is_empty()
  require lengths == search.piles[search.rows[at].pile].kinds
    .filter(kind => kind.free > 0)
    .map(kind => kind.length)
  require search.lists_rooms(
    search.rows[at],
    Span { low: 0, high: search.job.length },
    Span { low: 0, high: search.job.length },
    slots,
    search.rows[at].outline.rooms.size,
  )
  require are_disjoint_rightward(spans),
    every slot in slots {
      any span in spans { span.contains(slot.span) }
    }

  claim can_lay(search.job, search.rows[at].outline.stretches, lengths, spans, goal.course(at))

  (stage, course) = (search.stage(), goal.course(at))
  shape = stage.rows[at].outline
  prove every i, piece in course { can_make(stage.job, lengths, piece) } by {
    stone_is_free(stage, goal, at, i)
  }

  prove every places: Places {
    every i in 1..course.size {
      if stage.follows(goal, places) and has_joint(shape.stretches, course, i) {
        is_joint(stage.job, spans, course[i - 1].end, course[i].start)
      }
    }
  } by {
    joint_is_inside(stage.job, shape, course, i)
    spot_is_open(stage, goal, places, at, i)
    prove any slot in slots { slot.has(stage.spot_of(goal, at, i)) }
  }
}
