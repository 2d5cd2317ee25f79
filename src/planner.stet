// Plans a wall, and says how sure the answer is.
import random
import ./budget { Budget }
import ./draft { Draft }
import ./job { Job }
import ./obstacle { Obstacle }
import ./plan { Plan }
import ./rules
import ./search { Request }

pub type Verdict =
  | proven_minimum(plan: Plan)
  | best_found(plan: Plan, fewest_possible: Int)
  | impossible(reason: Obstacle)
  | gave_up

// What the search has found out. None of it has been checked yet.
data Findings { plan: Plan? = none, fewest_possible: Int = 0, obstacle: Obstacle? = none }

// Works for about this many steps, or less if the answer is certain sooner.
pub fn solve(job: Job, steps: Int) -> Verdict {
  claim if result is :proven_minimum(plan) | :best_found(plan, _) { rules.is_sound(job, plan) }

  judge(job, explore(job, steps))
}

fn judge(job: Job, findings: Findings) -> Verdict {
  claim if result is :proven_minimum(plan) | :best_found(plan, _) { rules.is_sound(job, plan) }

  // A minimum is only called proven if it meets the lower bound.
  claim if result is :proven_minimum(plan) { plan.cut_count(job) == findings.fewest_possible }

  // A search that just stopped is never called impossible, and a plan is never thrown away.
  claim (result is :gave_up) == (findings.plan is none and findings.obstacle is none)
  claim (result is :impossible(_)) == (findings.plan is none and findings.obstacle is not none)

  plan = findings.plan else {
    return if findings.obstacle is some(reason) { :impossible(reason) } else { :gave_up }
  }

  if not rules.check(job, plan) { panic("the search made a plan that breaks a rule") }
  cuts = plan.cut_count(job)
  if cuts < findings.fewest_possible { panic("the search beat its own lower bound") }
  if cuts == findings.fewest_possible { return :proven_minimum(plan) }
  :best_found(plan, findings.fewest_possible)
}

// Searches the whole wall again and again, each time for a plan with fewer cuts.
fn explore(job: Job, steps: Int) -> Findings {
  empty = Draft.new(job)
  if obstacle.find_obvious(job, empty) is some(reason) { return Findings { obstacle: reason } }

  var findings = Findings {}, rng = random.new(1), budget = Budget.new(steps)
  courses: List<Size> = List.filled_by(job.heights.size, course => course)
  loop {
    most_cuts = findings.plan.map(plan => plan.cut_count(job) - 1)
    request = Request { courses, most_cuts, order: :upward }
    outcome = search.run(job, empty, request, edit rng, edit budget) catch _ { return findings }
    :found(stones) = outcome else {
      if most_cuts is some(cuts) {
        findings.fewest_possible = cuts + 1
      } else {
        findings.obstacle = :no_layout(0, courses.size - 1)
      }

      return findings
    }

    var draft = copy empty
    for course in courses { draft.lay(job, course, stones[course]) }
    findings.plan = draft.to_plan(job)
  }
}
