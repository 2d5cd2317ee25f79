// Why making a goal's next move succeeds, and keeps the search on its way there.
part of search

// The pile is as it was, but for the stone that this move takes.
spec fn has_given(pile: Pile, before: Pile, move: Move) -> Bool {
  pile.height == before.height
    and pile.spare == before.spare - move.waste
    and move.kind < pile.kinds.size == before.kinds.size
    and every at, kind in pile.kinds {
      kind.length == before.kinds[at].length
        and kind.free == before.kinds[at].free - Int(at == move.kind)
    }
}

// The row is as it was, but for one more stone and any joint after it.
spec fn Row.is_one_past(self, before: Row) -> Bool {
  placed = @stones.last() else return false
  @pile == before.pile
    and @outline == before.outline
    and @below == before.below
    and @above == before.above
    and @first_estimate == before.first_estimate
    and @forecast == before.forecast
    and @stones[..@stones.size - 1] == before.stones
    and @cuts == before.cuts + Int(placed.move.is_cut)
    and @joints.size == before.joints.size + Int(placed.move.gaps is not none)
    and before.joints.is_prefix_of(@joints)
}

// One move has been made in this row since `before`.
spec fn Stage.is_one_past(self, before: Stage, at: Int) -> Bool {
  row = @rows.get(at) else return false
  placed = row.stones.last() else return false
  @has_same_request(before)
    and @marks.extends(before.marks)
    and row.is_one_past(before.rows[at])
    and (every other in 0..@rows.size { other == at or @rows[other].is_like(before.rows[other]) })
    and row.pile < @piles.size == before.piles.size
    and has_given(@piles[row.pile], before.piles[row.pile], placed.move)
    and every other, pile in @piles { other == row.pile or pile == before.piles[other] }
}

// Only the ruler has to be undone to get back to `before`, and try another move in this row.
spec fn Stage.resumes(self, before: Stage, at: Int) -> Bool {
  @is_like(before)
    and @marks.extends(before.marks)
    and @rows.get(at)?.forecast == before.rows.get(at)?.forecast
}

// The move was the last one made, and any joint after it has the two marks that follow `before`'s.
spec fn Stage.has_made(self, before: Stage, at: Int, move: Move) -> Bool {
  first = before.marks.spans.size
  @is_one_past(before, at)
    and @rows[at].stones.last()?.move == move
    and @rows[at].stones.last()?.next == first + 1
    and (move.gaps is none
      or (@rows[at].joints.last() is some(joint)
        and joint.after == before.rows[at].stones.size
        and joint.left == first
        and joint.right == first + 1))
    and first + 1 < @marks.spans.size
}

// The two marks that come next are at the edges of the goal's next joint in this row.
spec fn Stage.places_next(self, goal: Goal, places: Places, at: Int) -> Bool {
  i = @rows.get(at)?.stones.size else 0
  places.of(@marks.spans.size) == goal.course(at).get(i)?.end
    and places.of(@marks.spans.size + 1)
      == (goal.course(at).get(i + 1)?.start else @job.length + @job.thickest_joint)
}

spec fn Stage.is_ready_for(self, goal: Goal, places: Places, at: Int, move: Move) -> Bool {
  @follows(goal, places) and @is_next(goal, at, move) and @places_next(goal, places, at)
}

// The marks that don't exist yet can be placed anywhere.
proof fn next_can_be_placed(stage: Stage, goal: Goal, places: Places, at: Int, move: Move) {
  require stage.follows(goal, places), stage.is_next(goal, at, move)
  claim any more: Places { stage.is_ready_for(goal, more, at, move) }

  (course, i) = (goal.course(at), stage.rows[at].stones.size)
  edges: List<Int> = [
    course[i].end,
    course.get(i + 1)?.start else stage.job.length + stage.job.thickest_joint,
  ]
  more = Places {
    positions: range_list(0, stage.marks.spans.size).map(mark => places.of(mark)) + edges,
  }

  prove every mark in 0..stage.marks.spans.size { more.of(mark) == places.of(mark) }
  prove stage.marks.allows(more)
}

// A joint from `left` to `right` is clear of the neighbor's joints on each side of the gap.
spec fn Stage.keeps_clear(
  self,
  neighbor: Size?,
  gap: Int,
  places: Places,
  left: Int,
  right: Int,
) -> Bool {
  joints = joints_in(@rows, neighbor)
  (if joints.get(gap - 1) is some(before) {
    left - places.of(before.right) >= @job.stagger
  } else {
    true
  })
    and if joints.get(gap) is some(after) {
      places.of(after.left) - right >= @job.stagger
    } else {
      true
    }
}

// The places meet all that the move asks of the ruler.
spec fn Stage.fits(self, places: Places, at: Int, move: Move) -> Bool {
  row = @rows.get(at) else return false
  kind = @piles.get(row.pile)?.kinds.get(move.kind) else return false
  (end, next) = (places.of(@marks.spans.size), places.of(@marks.spans.size + 1))
  length = end - places.of(row.next_start())
  @marks.allows(places)
    and @settings.laps is :unchecked
    and (if move.is_cut {
      @job.shortest_cut() <= length <= kind.length - max(@job.kerf, 1)
    } else {
      length == kind.length
    })
    and move.room.has(end)
    and if move.gaps is some(gaps) {
      move.room.has(next)
        and @job.thinnest_joint <= next - end <= @job.thickest_joint
        and @keeps_clear(row.below, gaps.below, places, end, next)
        and @keeps_clear(row.above, gaps.above, places, end, next)
    } else {
      next == move.reach
    }
}

proof fn next_fits(stage: Stage, goal: Goal, places: Places, at: Int, move: Move) {
  require stage.is_ready_for(goal, places, at, move)
  claim stage.fits(places, at, move)

  (row, course, i) = (stage.rows[at], goal.course(at), stage.rows[at].stones.size)
  next_piece_fits(stage.job, row, course)
  if has_joint(row.outline.stretches, course, i + 1) {
    gap_is_clear(stage, goal, places, at, i + 1, row.below)
    gap_is_clear(stage, goal, places, at, i + 1, row.above)
  }
}

// The move takes from its pile just what its row no longer needs.
proof fn supply_keeps_up(
  before: Stage,
  after: Stage,
  goal: Goal,
  at: Int,
  move: Move,
  pile: Int,
  need: Need,
) {
  require before.accepts(goal), before.is_next(goal, at, move), after.has_made(before, at, move)
  require 0 <= pile < before.piles.size, before.rows[at].begins(before.job, goal.course(at))
  claim supply(after.piles[pile], need) - after.demand(goal, pile, need)
    == supply(before.piles[pile], need) - before.demand(goal, pile, need)

  (course, i) = (goal.course(at), before.rows[at].stones.size)
  prove every row in 0..before.open_count {
    row == at or after.row_needs(goal, row, pile, need) == before.row_needs(goal, row, pile, need)
  }

  sum_differs_at(
    range_list(0, before.open_count),
    at,
    row => before.row_needs(goal, row, pile, need),
    row => after.row_needs(goal, row, pile, need),
  )

  if pile == before.rows[at].pile {
    prove rules.comes_from_stock(before.job, before.piles[pile].height, course[i])
    prove course[i..] == [course[i]] + course[i + 1..]
    next_piece_fits(before.job, before.rows[at], course)
    need_is_met(before.job, before.rows[at], course, move.reach)
    kinds = before.piles[pile].kinds
    prove after.piles[pile].kinds
      == kinds.with_item_at(move.kind, after.piles[pile].kinds[move.kind])
    prove supply(before.piles[pile], need) - supply(after.piles[pile], need)
      == before.row_needs(goal, at, pile, need) - after.row_needs(goal, at, pile, need)
  }
}

proof fn next_follows(
  before: Stage,
  after: Stage,
  goal: Goal,
  places: Places,
  at: Int,
  move: Move,
) {
  require before.is_ready_for(goal, places, at, move),
    after.has_made(before, at, move),
    after.marks.allows(places)
  claim after.follows(goal, places)

  prove every pile in 0..after.piles.size {
    every need: Need {
      after.demand(goal, pile, need) <= supply(after.piles[pile], need)
    }
  } by {
    supply_keeps_up(before, after, goal, at, move, pile, need)
  }

  prove after.accepts(goal)

  prove after.rows[at].begins(after.job, goal.course(at))
  prove every row in 0..after.open_count {
    after.rows[row].lies_at(goal.course(row), places, after.marks.spans.size)
  }
}

// What `make` promises. It only fails if no solution of the ruler's has room for the move.
spec fn Stage.has_tried(self, before: Stage, at: Int, move: Move, is_made: Bool) -> Bool {
  (if is_made { @has_made(before, at, move) } else { @resumes(before, at) })
    and every places: Places {
      if before.fits(places, at, move) { is_made and @marks.allows(places) }
    }
}

proof fn next_is_made(before: Stage, after: Stage, goal: Goal, at: Int, move: Move, is_made: Bool) {
  require before.is_heading_for(goal),
    before.is_next(goal, at, move),
    after.has_tried(before, at, move, is_made)
  claim is_made and after.is_heading_for(goal)

  prove every places: Places {
    if before.follows(goal, places) {
      any more: Places { before.is_ready_for(goal, more, at, move) }
    }
  } by {
    next_can_be_placed(before, goal, places, at, move)
  }

  prove every places: Places {
    if before.is_ready_for(goal, places, at, move) { is_made and after.follows(goal, places) }
  } by {
    next_fits(before, goal, places, at, move)
    next_follows(before, after, goal, places, at, move)
  }
}
