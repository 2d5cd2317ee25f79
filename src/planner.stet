// Plans a wall, and says how sure the answer is.
import random
import ./bounds { Bounds }
import ./budget { Budget }
import ./draft { Draft }
import ./evening
import ./job { Job }
import ./lintel_shortage
import ./obstacle { Obstacle }
import ./plain_stock
import ./plan { Plan }
import ./rework
import ./rules

const first_turn_steps = 2000

// The plain stock's search gets one part in this many of the steps, and the whole stock's the rest.
const plain_stock_divisor = 10

// A search that has a plan gets one part in this many of its steps again, to get rid of slivers.
const sliver_divisor = 10

pub type Verdict =
  | proven_minimum(plan: Plan)
  | best_found(plan: Plan, fewest_possible: Int)
  | impossible(reason: Obstacle)
  | gave_up

// What a search has found out. Any draft is complete, but it hasn't been evened or checked yet.
data Findings { draft: Draft? = none, fewest_possible: Int = 0, obstacle: Obstacle? = none }

spec fn Findings.are_true_of(self, job: Job) -> Bool {
  rules.takes_at_least(job, @fewest_possible)
    and (@obstacle is none or (rules.has_no_plan(job) and @draft is none))
    and if @obstacle is :too_few_lintels(shortage) { shortage.is_true_of(job) } else { true }
}

// Whether no other search could do better.
fn Findings.are_certain(self) -> Bool {
  @obstacle is not none or (@draft is some(draft) and draft.cut_count() == @fewest_possible)
}

// Works for about this many steps, or less if the answer is certain sooner. If that finds no plan,
// it may work for as many again with fewer stones.
pub fn solve(job: Job, steps: Int) -> Verdict {
  claim if result is :proven_minimum(plan) | :best_found(plan, _) { rules.is_sound(job, plan) }

  // No sound plan has fewer cuts than a proven minimum, or than the bound that's given.
  claim if result is :proven_minimum(plan) {
    rules.takes_at_least(job, rules.total_cuts(job, plan.courses))
  }

  claim if result is :best_found(plan, bound) {
    rules.takes_at_least(job, bound) and bound < rules.total_cuts(job, plan.courses)
  }

  // However few the steps, no course could have more even joints.
  claim if result is :proven_minimum(plan) | :best_found(plan, _) {
    every c in 0..plan.courses.size { rules.is_even(job, plan, c) }
  }

  // An impossible wall has no sound plan.
  claim if result is :impossible(_) { rules.has_no_plan(job) }

  // A shortage of lintels is true of the job, and the steps play no part in finding it.
  claim if result is :impossible(:too_few_lintels(shortage)) { shortage.is_true_of(job) }
  claim (result is :impossible(:too_few_lintels(_)))
    == (obstacle.has_each_lintel(job) and lintel_shortage.find_shortage(job) is not none)
  claim if obstacle.has_each_lintel(job) { lintel_shortage.find_shortage(job) returns _ }

  judge(job, explore(job, steps))
}

// Being told of too few lintels doesn't depend on the effort, or on the order of the job's lines.
pub proof fn shortage_ignores_effort_and_order(a: Job, a_steps: Int, b: Job, b_steps: Int) {
  require a.is_reordering_of(b)
  claim if solve(a, a_steps) returns one and solve(b, b_steps) returns other {
    (one is :impossible(:too_few_lintels(_))) == (other is :impossible(:too_few_lintels(_)))
  }

  obstacle.lintels_ignore_order(a, b)
  lintel_shortage.order_is_ignored(a, b)
}

// Turns any draft into an even plan, checks it, and says how sure the findings are.
fn judge(job: Job, findings: Findings) -> Verdict {
  claim if result is :proven_minimum(plan) | :best_found(plan, _) { rules.is_sound(job, plan) }

  // A minimum is only called proven if it meets the lower bound.
  claim if result is :proven_minimum(plan) {
    rules.total_cuts(job, plan.courses) == findings.fewest_possible
  }

  // Otherwise the bound that's given is the search's, and the plan is above it.
  claim if result is :best_found(plan, bound) {
    bound == findings.fewest_possible and bound < rules.total_cuts(job, plan.courses)
  }

  // The plan and the reason are the search's too.
  claim if result is :proven_minimum(plan) | :best_found(plan, _) {
    findings.draft is some(draft) and plan == evening.even_out(job, draft.to_plan(job))
  }

  claim if result is :impossible(reason) { findings.obstacle == reason }

  // A search that just stopped is never called impossible, and a plan is never thrown away.
  claim (result is :gave_up) == (findings.draft is none and findings.obstacle is none)
  claim (result is :impossible(_)) == (findings.draft is none and findings.obstacle is not none)

  draft = findings.draft else {
    return if findings.obstacle is some(reason) { :impossible(reason) } else { :gave_up }
  }

  plan = evening.even_out(job, draft.to_plan(job))
  if not rules.check(job, plan) { panic("the search made a plan that breaks a rule") }
  cuts = plan.cut_count(job)
  if cuts < findings.fewest_possible { panic("the search beat its own lower bound") }
  if cuts == findings.fewest_possible { return :proven_minimum(plan) }
  :best_found(plan, findings.fewest_possible)
}

// Searches the whole stock, and then the plain stock too if the answer is still in doubt.
fn explore(job: Job, steps: Int) -> Findings {
  claim result.are_true_of(job)
  claim (result.obstacle is :too_few_lintels(_))
    == (obstacle.has_each_lintel(job) and lintel_shortage.find_shortage(job) is not none)
  claim if obstacle.has_each_lintel(job) { lintel_shortage.find_shortage(job) returns _ }

  empty = Draft.new(job)
  plain_job = plain_stock.without_extras(job, empty) else return search_stock(job, empty, steps)
  plain_share = steps / plain_stock_divisor
  whole = search_stock(job, empty, steps - plain_share)
  if whole.are_certain() { return whole }

  // This is just the search that the plain stock would get by itself. So extras never lose its
  // plan, and never cost more cuts than it has after its share of the steps.
  plain_steps = if whole.draft is none { steps } else { plain_share }
  plain = search_stock(plain_job, Draft.new(plain_job), plain_steps)

  // Only its draft counts, since its bound and its obstacle aren't true of the whole stock.
  Findings { ..whole, draft: better_of(whole.draft, plain.draft) }
}

// Searches with just this job's stones. `empty` is its draft with nothing laid.
fn search_stock(job: Job, empty: Draft, steps: Int) -> Findings {
  proved require empty.is_untouched(job)
  claim result.are_true_of(job)
  claim (result.obstacle is :too_few_lintels(_))
    == (obstacle.has_each_lintel(job) and lintel_shortage.find_shortage(job) is not none)
  claim if obstacle.has_each_lintel(job) { lintel_shortage.find_shortage(job) returns _ }

  if obstacle.find_obvious(job, empty) is some(reason) { return Findings { obstacle: reason } }
  take_turns(job, empty, steps)
}

// The first wins a tie.
fn better_of(take one: Draft?, take other: Draft?) -> Draft? {
  (some(first), some(second)) = (one, other) else return one else other
  if second.cut_count() < first.cut_count() { second } else { first }
}

// Takes turns between looking for a better plan and looking for a proof that there's none. The
// turns double in length, so an easy job ends at once, and a hard one wastes little on restarts.
fn take_turns(job: Job, empty: Draft, steps: Int) -> Findings {
  proved require empty.is_untouched(job)
  claim result.are_true_of(job) and result.obstacle is none | :no_layout(_, _)

  var draft = copy empty, proofs = Bounds.new(job, empty)
  var rng = random.new(1), budget = Budget.new(steps), turn = first_turn_steps
  while not budget.is_spent() and not proofs.is_met_by(draft) {
    // The bounds stay true, whatever rework does with the draft.
    invariant proofs.are_true_of(job)

    goal = proofs.fewest_cuts(empty.outlines)
    budget.lend(turn, (edit share) => rework.improve(job, edit draft, goal, edit rng, edit share))

    // Reworking can settle into a poor pattern that no small change gets out of.
    if draft.is_complete() and draft.cut_count() > goal {
      var fresh = copy empty
      budget.lend(turn, (edit share) => rework.improve(job, edit fresh, goal, edit rng, edit share))
      if fresh.is_complete() and fresh.cut_count() < draft.cut_count() { draft = fresh }
    }

    match budget.lend(turn, (edit share) => proofs.tighten(job, draft, edit rng, edit share)) {
      some(:whole_wall(better)) => draft = better
      some(:obstacle(reason)) => return Findings { obstacle: reason }
      none => {}
    }

    turn *= 2
  }

  if not draft.is_complete() { return Findings {} }

  var finishing = Budget.new(steps / sliver_divisor)
  rework.lengthen_slivers(job, edit draft, edit rng, edit finishing)
  Findings { draft, fewest_possible: proofs.fewest_cuts(empty.outlines) }
}
