// Plans a wall, and says how sure the answer is.
import random
import ./bounds { Bounds }
import ./budget { Budget }
import ./draft { Draft }
import ./evening
import ./job { Job }
import ./lintel_shortage
import ./obstacle { Obstacle }
import ./plain_stock
import ./plan { Plan }
import ./rework
import ./rules

const first_turn_steps = 2000

pub type Verdict =
  | proven_minimum(plan: Plan)
  | best_found(plan: Plan, fewest_possible: Int)
  | impossible(reason: Obstacle)
  | gave_up

// What the search has found out. Its plan hasn't been checked yet.
data Findings { plan: Plan? = none, fewest_possible: Int = 0, obstacle: Obstacle? = none }

// Works for about this many steps, or less if the answer is certain sooner. If that finds no plan,
// it may work for as many again with fewer stones.
pub fn solve(job: Job, steps: Int) -> Verdict {
  claim if result is :proven_minimum(plan) | :best_found(plan, _) { rules.is_sound(job, plan) }

  // No sound plan has fewer cuts than a proven minimum, or than the bound that's given.
  claim if result is :proven_minimum(plan) {
    rules.takes_at_least(job, rules.total_cuts(job, plan.courses))
  }

  claim if result is :best_found(plan, bound) {
    rules.takes_at_least(job, bound) and bound < rules.total_cuts(job, plan.courses)
  }

  // However few the steps, no course could have more even joints.
  claim if result is :proven_minimum(plan) | :best_found(plan, _) {
    every c in 0..plan.courses.size { rules.is_even(job, plan, c) }
  }

  // An impossible wall has no sound plan.
  claim if result is :impossible(_) { rules.has_no_plan(job) }

  // A shortage of lintels is true of the job, and the steps play no part in finding it.
  claim if result is :impossible(:too_few_lintels(shortage)) { shortage.is_true_of(job) }
  claim (result is :impossible(:too_few_lintels(_)))
    == (obstacle.has_each_lintel(job) and lintel_shortage.find_shortage(job) is not none)
  claim if obstacle.has_each_lintel(job) { lintel_shortage.find_shortage(job) returns _ }

  judge(job, explore(job, steps))
}

// Being told of too few lintels doesn't depend on the effort, or on the order of the job's lines.
pub proof fn shortage_ignores_effort_and_order(a: Job, a_steps: Int, b: Job, b_steps: Int) {
  require a.is_reordering_of(b)
  claim if solve(a, a_steps) returns one and solve(b, b_steps) returns other {
    (one is :impossible(:too_few_lintels(_))) == (other is :impossible(:too_few_lintels(_)))
  }

  obstacle.lintels_ignore_order(a, b)
  lintel_shortage.order_is_ignored(a, b)
}

fn judge(job: Job, findings: Findings) -> Verdict {
  claim if result is :proven_minimum(plan) | :best_found(plan, _) { rules.is_sound(job, plan) }

  // A minimum is only called proven if it meets the lower bound.
  claim if result is :proven_minimum(plan) {
    rules.total_cuts(job, plan.courses) == findings.fewest_possible
  }

  // Otherwise the bound that's given is the search's, and the plan is above it.
  claim if result is :best_found(plan, bound) {
    bound == findings.fewest_possible and bound < rules.total_cuts(job, plan.courses)
  }

  // The plan and the reason are the search's too.
  claim if result is :proven_minimum(plan) | :best_found(plan, _) { findings.plan == plan }
  claim if result is :impossible(reason) { findings.obstacle == reason }

  // A search that just stopped is never called impossible, and a plan is never thrown away.
  claim (result is :gave_up) == (findings.plan is none and findings.obstacle is none)
  claim (result is :impossible(_)) == (findings.plan is none and findings.obstacle is not none)

  plan = findings.plan else {
    return if findings.obstacle is some(reason) { :impossible(reason) } else { :gave_up }
  }

  if not rules.check(job, plan) { panic("the search made a plan that breaks a rule") }
  cuts = plan.cut_count(job)
  if cuts < findings.fewest_possible { panic("the search beat its own lower bound") }
  if cuts == findings.fewest_possible { return :proven_minimum(plan) }
  :best_found(plan, findings.fewest_possible)
}

fn explore(job: Job, steps: Int) -> Findings {
  claim rules.takes_at_least(job, result.fewest_possible)
  claim if result.obstacle is not none { rules.has_no_plan(job) and result.plan is none }
  claim if result.obstacle is :too_few_lintels(shortage) { shortage.is_true_of(job) }
  claim (result.obstacle is :too_few_lintels(_))
    == (obstacle.has_each_lintel(job) and lintel_shortage.find_shortage(job) is not none)
  claim if obstacle.has_each_lintel(job) { lintel_shortage.find_shortage(job) returns _ }

  claim if result.plan is some(plan) {
    every c in 0..plan.courses.size { rules.is_even(job, plan, c) }
  }

  empty = Draft.new(job)
  if obstacle.find_obvious(job, empty) is some(reason) { return Findings { obstacle: reason } }

  plain = plain_stock.without_extras(job, empty)
  plain_steps = if plain is none { 0 } else { steps / 10 }
  found = take_turns(job, empty, steps - plain_steps)
  if found.obstacle is some(reason) { return Findings { obstacle: reason } }

  // This is just the search that the plain stock would get by itself. So extras never lose its
  // plan, and never cost more cuts than it has after a tenth of the steps.
  cuts = found.draft.map(draft => draft.cut_count())
  other = if cuts == found.fewest_possible {
    none
  } else {
    search_plain(plain, if cuts is none { steps } else { plain_steps })
  }

  draft = better_of(found.draft, other) else return Findings {}
  Findings {
    plan: evening.even_out(job, draft.to_plan(job)),
    fewest_possible: found.fewest_possible,
  }
}

// Only its draft counts, since its bounds and obstacles aren't true of the whole stock.
fn search_plain(plain: Job?, steps: Int) -> Draft? {
  job = try plain
  empty = Draft.new(job)
  if obstacle.find_obvious(job, empty) is not none { return none }
  take_turns(job, empty, steps).draft
}

fn better_of(take one: Draft?, take other: Draft?) -> Draft? {
  (some(first), some(second)) = (one, other) else return one else other
  if second.cut_count() < first.cut_count() { second } else { first }
}

// What one search has found out. Any draft is complete.
data Progress { draft: Draft? = none, fewest_possible: Int = 0, obstacle: Obstacle? = none }

// Takes turns between looking for a better plan and looking for a proof that there's none. The
// turns double in length, so an easy job ends at once, and a hard one wastes little on restarts.
fn take_turns(job: Job, empty: Draft, steps: Int) -> Progress {
  proved require empty.is_untouched(job)
  claim rules.takes_at_least(job, result.fewest_possible)
  claim if result.obstacle is some(reason) { rules.has_no_plan(job) and reason is :no_layout(_, _) }

  var draft = copy empty, proofs = Bounds.new(job, empty)
  var rng = random.new(1), budget = Budget.new(steps), turn = first_turn_steps
  while not budget.is_spent() and not proofs.is_met_by(draft) {
    // The bounds stay true, whatever rework does with the draft.
    invariant proofs.are_true_of(job)

    goal = proofs.fewest_cuts(empty.outlines)
    budget.lend(turn, (edit share) => rework.improve(job, edit draft, goal, edit rng, edit share))

    // Reworking can settle into a poor pattern that no small change gets out of.
    if draft.is_complete() and draft.cut_count() > goal {
      var fresh = copy empty
      budget.lend(turn, (edit share) => rework.improve(job, edit fresh, goal, edit rng, edit share))
      if fresh.is_complete() and fresh.cut_count() < draft.cut_count() { draft = fresh }
    }

    match budget.lend(turn, (edit share) => proofs.tighten(job, draft, edit rng, edit share)) {
      some(:whole_wall(better)) => draft = better
      some(:obstacle(reason)) => return Progress { obstacle: reason }
      none => {}
    }

    turn *= 2
  }

  if not draft.is_complete() { return Progress {} }

  var finishing = Budget.new(steps / 10)
  rework.lengthen_slivers(job, edit draft, edit rng, edit finishing)
  Progress { draft, fewest_possible: proofs.fewest_cuts(empty.outlines) }
}
