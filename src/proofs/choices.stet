// Why going back through the choices never skips a goal.
part of search

// The choice was on the way to the goal, and its next move is still to be tried.
spec fn Choice.leads_to(self, goal: Goal) -> Bool {
  @before.is_heading_for(goal) and @before.offers_next(goal, @row, @moves)
}

spec fn lead_to(choices: [Choice], goal: Goal) -> Bool {
  any choice in choices { choice.leads_to(goal) }
}

spec fn Stage.comes_after(self, choice: Choice) -> Bool {
  if choice.is_made {
    @is_one_past(choice.before, choice.row)
  } else {
    @resumes(choice.before, choice.row)
  }
}

// Each choice follows the move of the one before, and this stage follows the last.
spec fn Stage.is_reached_by(self, choices: [Choice]) -> Bool {
  (every choice in choices { choice.checkpoint.marks(choice.before.marks) })
    and (every i in 1..choices.size {
      choices[i - 1].is_made and choices[i].before.comes_after(choices[i - 1])
    })
    and if choices.last() is some(last) { @comes_after(last) } else { true }
}

spec fn are_made(choices: [Choice]) -> Bool { choices.last()?.is_made else true }

// Once it has gone back, a choice's stage is as good as it was, whatever the move then does.
proof fn move_is_tried_afresh(
  before: Stage,
  resumed: Stage,
  after: Stage,
  at: Int,
  move: Move,
  is_made: Bool,
) {
  require resumed.resumes(before, at),
    resumed.marks == before.marks,
    after.has_tried(resumed, at, move, is_made)
  claim if is_made { after.is_one_past(before, at) } else { after.resumes(before, at) }
  claim every goal: Goal {
    if before.is_heading_for(goal) and before.is_next(goal, at, move) {
      resumed.is_heading_for(goal) and resumed.is_next(goal, at, move)
    }
  }

  same_goals(before, resumed)
}
