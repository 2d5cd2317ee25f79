// Why a goal's next stone is always among a row's moves.
part of search

// The same row, but that an empty one may have a new forecast.
spec fn Row.is_like(self, other: Row) -> Bool {
  @pile == other.pile
    and @outline == other.outline
    and @below == other.below
    and @above == other.above
    and @first_estimate == other.first_estimate
    and @stones == other.stones
    and @joints == other.joints
    and @cuts == other.cuts
    and (@stones.is_empty() or @forecast == other.forecast)
}

spec fn Stage.has_same_request(self, other: Stage) -> Bool {
  @job == other.job
    and @most_cuts == other.most_cuts
    and @settings == other.settings
    and @open_count == other.open_count
    and @rows.size == other.rows.size
}

// Apart from the ruler, nothing that matters has changed.
spec fn Stage.is_like(self, other: Stage) -> Bool {
  @has_same_request(other)
    and @piles == other.piles
    and every at, row in @rows { row.is_like(other.rows[at]) }
}

proof fn still_follows(before: Stage, after: Stage, goal: Goal, places: Places) {
  require after.is_like(before), after.marks == before.marks, before.follows(goal, places)
  claim after.follows(goal, places)

  prove every pile: Int, need: Need {
    after.demand(goal, pile, need) == before.demand(goal, pile, need)
  }
}

proof fn same_goals(before: Stage, after: Stage) {
  require after.is_like(before), after.marks == before.marks
  claim every goal: Goal {
    if before.is_heading_for(goal) { after.is_heading_for(goal) }
  }

  prove every goal: Goal, places: Places {
    if before.follows(goal, places) { after.follows(goal, places) }
  } by {
    still_follows(before, after, goal, places)
  }
}

spec fn Stage.has_room(self, at: Int) -> Bool {
  0 <= at < @open_count <= @rows.size
    and @rows[at].stones.size - @rows[at].joints.size < @rows[at].outline.stretches.size
}

// Where the stretch that the row has got to ends, and where the next one starts.
spec fn Row.jamb(self) -> Int {
  @outline.stretches.get(@stones.size - @joints.size)?.high else 0
}

spec fn Row.far_jamb(self, job: Job) -> Int {
  @outline.stretches.get(@stones.size - @joints.size + 1)?.low else job.length + job.thickest_joint
}

// The cover that a stone doesn't use, if it ends its stretch or else the next one starts at `next`.
spec fn Row.waste(self, job: Job, length: Int, is_flush: Bool, next: Int) -> Int {
  length
    + job.thickest_joint
    - ((if is_flush { @jamb() + job.thickest_joint } else { next }) - @reach())
}

// What the row's next piece leads to.
proof fn next_piece_fits(job: Job, row: Row, course: [Piece]) {
  require row.outline.is_filled_by(job, course),
    row.begins(job, course),
    row.stones.size < course.size

  spec i = row.stones.size
  spec k = row.stones.size - row.joints.size
  claim 0 <= k < row.outline.stretches.size and course[i].start < course[i].end
  claim if has_joint(row.outline.stretches, course, i + 1) {
    stretch_at(row.outline.stretches, course[i + 1].start) == k
  } else {
    course[i].end == row.jamb()
      and if i + 1 < course.size {
        k + 1 < row.outline.stretches.size
          and stretch_at(row.outline.stretches, course[i + 1].start) == k + 1
          and course[i + 1].start == row.far_jamb(job)
      } else {
        k + 1 == row.outline.stretches.size
      }
  }
}

// The move lays the goal's next stone in this row.
spec fn Stage.is_next(self, goal: Goal, at: Int, move: Move) -> Bool {
  row = @rows.get(at) else return false
  (course, i) = (goal.course(at), row.stones.size)
  piece = course.get(i) else return false
  kind = @piles.get(row.pile)?.kinds.get(move.kind) else return false
  @has_room(at)
    and row.foresees(@job, course)
    and @job.lots.get(piece.stone.lot)?.length == kind.length
    and move.is_cut == rules.is_sawn(@job, piece)
    and move.least_cuts <= cuts_in(@job, course)
    and move.waste == row.waste(@job, kind.length, move.gaps is none, move.reach)
    and move.room.has(piece.end)
    and if has_joint(row.outline.stretches, course, i + 1) {
      move.gaps == @spot_of(goal, at, i + 1).gaps
        and move.reach >= course[i + 1].start
        and move.room.has(course[i + 1].start)
    } else {
      move.gaps is none and move.reach == row.far_jamb(@job)
    }
}

// A stone in exact positions, in a row that ends up with `cuts`. `position` says which slot its
// joint is in, and `next` is where the stone after it starts, or else is the course's cover.
spec data Step {
  kind: Int,
  is_cut: Bool,
  position: Int,
  start: Int,
  end: Int,
  next: Int,
  cuts: Int,
}

// None of the search's shortcuts has a reason to drop this step.
spec fn Stage.permits(self, at: Int, slots: [Slot], cuts_allowed: Int, step: Step) -> Bool {
  row = @rows.get(at) else return false
  pile = @piles.get(row.pile) else return false
  kind = pile.kinds.get(step.kind) else return false
  (length, cuts_after) = (step.end - step.start, step.cuts - row.cuts - Int(step.is_cut))
  k = row.stones.size - row.joints.size
  kind.free > 0
    and (@marks.spans.get(row.next_start()) is some(starts) and starts.has(step.start))
    and (if step.is_cut {
      @job.shortest_cut() <= length <= kind.length - max(@job.kerf, 1)
    } else {
      length == kind.length
    })
    and row.least_cuts() <= step.cuts <= cuts_allowed
    and 0 <= cuts_after <= step.cuts
    and row.waste(@job, kind.length, slots.get(step.position) is none, step.next) <= pile.spare
    and if slots.get(step.position) is some(slot) {
      slot.span.low <= step.end
        and step.next <= slot.span.high
        and @job.thinnest_joint <= step.next - step.end <= @job.thickest_joint
        and row.forecast.admits(k, step.next, cuts_after)
    } else {
      step.position == slots.size
        and step.end == row.jamb()
        and step.next == row.far_jamb(@job)
        and (k + 1 == row.outline.stretches.size
          or row.forecast.admits(k + 1, step.next, cuts_after))
    }
}

spec fn Stage.takes(self, at: Int, slots: [Slot], step: Step, move: Move) -> Bool {
  row = @rows.get(at) else return false
  kind = @piles.get(row.pile)?.kinds.get(move.kind) else return false
  move.kind == step.kind
    and move.is_cut == step.is_cut
    and move.gaps == slots.get(step.position)?.gaps
    and (if slots.get(step.position) is some(slot) {
      move.room == slot.room
    } else {
      move.room.has(row.jamb())
    })
    and move.least_cuts <= step.cuts
    and move.waste == row.waste(@job, kind.length, move.gaps is none, move.reach)
    and move.reach >= step.next
    and (move.gaps is not none or move.reach == step.next)
}

// Every permitted step has a move, if its kind, its cut and its position come before `tried`.
spec fn Stage.lists_steps(
  self,
  at: Int,
  slots: [Slot],
  cuts_allowed: Int,
  moves: [Move],
  tried: (Int, Int, Int),
) -> Bool {
  every step: Step {
    if (step.kind, Int(step.is_cut), step.position) < tried
        and @permits(at, slots, cuts_allowed, step) {
      any move in moves { @takes(at, slots, step, move) }
    }
  }
}

spec fn Stage.offers_next(self, goal: Goal, at: Int, moves: [Move]) -> Bool {
  any move in moves { @is_next(goal, at, move) }
}

// The next stone's waste is all that the row's need of spare cover goes down by.
proof fn need_is_met(job: Job, row: Row, course: [Piece], next: Int) {
  require row.outline.is_filled_by(job, course),
    row.begins(job, course),
    row.stones.size < course.size

  spec i = row.stones.size
  spec is_flush = not has_joint(row.outline.stretches, course, i + 1)

  require not is_flush or next == row.far_jamb(job)

  claim row.needs(job, row.outline.height, course, :spare)
    == row.waste(job, job.lots[course[i].stone.lot].length, is_flush, next)
      + stock.used(job, stock.cover(job), row.outline.height, course[i + 1..])
      - stock.cover_from(job, row.outline, i - row.joints.size + Int(is_flush), next)

  next_piece_fits(job, row, course)
}

proof fn next_is_listed(
  search: Search,
  goal: Goal,
  places: Places,
  at: Int,
  range: Span,
  slots: [Slot],
  cuts_allowed: Int,
  moves: [Move],
) {
  spec stage = search.stage()

  require stage.follows(goal, places), stage.has_room(at)

  spec row = stage.rows[at]
  spec kinds = stage.piles[row.pile].kinds

  require row.foresees(stage.job, goal.course(at)),
    cuts_in(stage.job, goal.course(at)) <= cuts_allowed
  require kinds.size > 0,
    stage.marks.spans.get(row.next_start()) is some(starts)
      and range.low <= starts.low + 1
      and range.high >= starts.high + kinds[kinds.size - 1].length
  require row.outline.stretches.get(row.stones.size - row.joints.size) is some(stretch)
    and search.lists_rooms(row, stretch, range, slots, row.outline.rooms.size)
  require stage.lists_steps(at, slots, cuts_allowed, moves, (kinds.size, 0, 0))

  claim stage.offers_next(goal, at, moves)

  (job, course, i) = (stage.job, goal.course(at), row.stones.size)
  piece = course[i]
  next_piece_fits(job, row, course)
  is_flush = not has_joint(row.outline.stretches, course, i + 1)
  prove places.of(row.next_start()) == piece.start
  prove rules.comes_from_stock(job, stage.piles[row.pile].height, piece)
  prove cuts_in(job, course)
    == row.cuts + Int(rules.is_sawn(job, piece)) + cuts_in(job, course[i + 1..])

  stone_is_free(stage, goal, at, i)
  length = job.lots[piece.stone.lot].length
  kind = kinds.find_where(kind => kind.free > 0 and kind.length == length) else 0

  next = if is_flush { row.far_jamb(job) } else { course[i + 1].start }
  row_is_supplied(stage, goal, at, :spare)
  need_is_met(job, row, course, next)
  if i + 1 < course.size { stock.rest_is_covered(job, row.outline, course, i + 1) }

  if not is_flush {
    joint_is_inside(job, row.outline, course, i + 1)
    spot_is_open(stage, goal, places, at, i + 1)
    prove range.has(piece.end)
    prove any slot in slots { slot.has(stage.spot_of(goal, at, i + 1)) }
  }

  position = if is_flush {
    slots.size
  } else {
    slots.find_where(slot => slot.has(stage.spot_of(goal, at, i + 1))) else 0
  }

  step = Step {
    kind,
    is_cut: rules.is_sawn(job, piece),
    position,
    start: piece.start,
    end: piece.end,
    next,
    cuts: cuts_in(job, course),
  }

  prove stage.permits(at, slots, cuts_allowed, step)
}
