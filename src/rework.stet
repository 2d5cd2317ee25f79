// Finds good plans quickly, as a mason would: it lays the wall a course at a time, and then keeps
// lifting a few courses and laying them again. It proves nothing.
import random { Rng }
import ./budget { Budget }
import ./draft { Draft }
import ./job { Job }
import ./search { Laps, Order, Request, Settings }

const failures_before_clearing = 5
const clearings_per_spell = 10

// Rework proves nothing, so it can always afford to keep the long stones for the lintels.
const usual_settings = Settings { saves_lintels: true }

// Works until the draft is complete with at most `goal` cuts, or the budget is spent. A complete
// draft stays complete, and never gains a cut.
pub fn improve(job: Job, edit draft: Draft, goal: Int, edit rng: Rng, edit budget: Budget) {
  if not draft.is_complete() { lay_the_rest(job, edit draft, edit rng, edit budget) }
  if draft.is_complete() { save_cuts(job, edit draft, goal, edit rng, edit budget) }
}

// Gets the wall standing, however many cuts that takes, unless the budget is spent first.
fn lay_the_rest(job: Job, edit draft: Draft, edit rng: Rng, edit budget: Budget) {
  var failures = 0  // The tries in a row that have failed to lay the next course.

  // The clearings are those since more courses were laid than ever.
  var most_laid = 0, clearings = 0
  var order = laying_order(draft)
  while not budget.is_spent() {
    unlaid = order.first_where(course => not draft.is_laid(course)) else return
    laid = order.count(course => draft.is_laid(course))
    if laid > most_laid {
      most_laid = laid
      clearings = 0
    }

    courses = if failures > 0 { courses_near(draft, unlaid, edit rng) } else { [unlaid] }
    settings = remedy_after(clearings).settings(edit rng)
    lay_again(job, edit draft, courses, edit rng, edit budget, settings)
    failures = if draft.is_laid(unlaid) { 0 } else { failures + 1 }
    if failures > failures_before_clearing {
      clear_around(job, edit draft, unlaid, edit rng)
      failures = 0
      clearings += 1

      // Its neighbors would only take the room for its lintels again, if they went first.
      if draft.outlines[unlaid].has_lintels() { order.sort_by(course => course != unlaid) }
    }
  }
}

// Keeps laying a few courses again near one that has a cut. The draft has to be complete.
fn save_cuts(job: Job, edit draft: Draft, goal: Int, edit rng: Rng, edit budget: Budget) {
  while not budget.is_spent() and draft.cut_count() > goal {
    with_cuts = draft.all_courses().filter(course => draft.cuts_in(course) > 0)
    focus = rng.choice(with_cuts) else panic("a draft above its goal has a cut")
    lay_again(job, edit draft, courses_near(draft, focus, edit rng), edit rng, edit budget)
  }
}

// What to try on a wall that's stuck. No one remedy suits every wall, and each takes a spell of
// tries to show whether it helps, so they take turns in this order.
type Remedy = carry_on | laps_and_thrift | laps_alone

fn remedy_after(clearings: Int) -> Remedy {
  Remedy.all[(clearings / clearings_per_spell) % Remedy.all.size]
}

// Thrift frees the long stones that were spent on saving cuts, but it wastes stone, which may be
// what's short.
fn Remedy.settings(self, edit rng: Rng) -> Settings {
  match self {
    :carry_on => usual_settings
    :laps_and_thrift => Settings { ..usual_settings, laps: pick_laps(edit rng), is_thrifty: true }
    :laps_alone => Settings { ..usual_settings, laps: pick_laps(edit rng) }
  }
}

// A short piece may have left the neighbors no room for a joint. But some walls need one, as
// between two lintels, so each rule gets its tries.
fn pick_laps(edit rng: Rng) -> Laps { Laps.all[rng.below(Laps.all.size)] }

// A lintel leaves little choice of where its joints go, so its course comes first and the others
// spread out from it. With no lintels, it's from the bottom up.
fn laying_order(draft: Draft) -> List<Size> {
  with_lintels = draft.all_courses().filter(course => draft.outlines[course].has_lintels())
  distances =
    draft.all_courses().map(course => with_lintels.map(each => (each - course).abs()).min() else 0)
  draft.all_courses().sorted_by(course => distances[course])
}

// Takes down a few courses near one that can't be laid. Laying them again in place would keep their
// cuts down, which may be just what's in the way.
fn clear_around(job: Job, edit draft: Draft, unlaid: Size, edit rng: Rng) {
  for course in courses_near(draft, unlaid, edit rng) {
    if course != unlaid { _ = draft.lift(job, course) }
  }
}

const tries_per_sliver = 20

// Tries to get rid of cut pieces that are shorter than they're high, or at least of those under
// half that. They're awkward to saw and to lay. The draft has to be complete, and never gains a
// cut.
pub fn lengthen_slivers(job: Job, edit draft: Draft, edit rng: Rng, edit budget: Budget) {
  var stricter = copy job
  for divisor in [2, 1] {
    for course, height in job.heights {
      stricter.shortest = max(job.shortest_cut(), height / divisor)
      for attempt in 0..tries_per_sliver {
        if budget.is_spent() { return }
        if draft.cut_lengths(course).all(length => length >= stricter.shortest_cut()) { break }
        courses = if attempt == 0 { [course] } else { courses_near(draft, course, edit rng) }
        lay_again(stricter, edit draft, courses, edit rng, edit budget)
      }
    }
  }
}

// Picks a few courses that may be in the way of `focus`, because they touch it or share its pile.
// Half of the time `focus` isn't one of them, which stirs up its surroundings for a later try.
fn courses_near(draft: Draft, focus: Size, edit rng: Rng) -> List<Size> {
  laid = draft.all_courses().filter(course => draft.is_laid(course))
  rivals = laid.filter(course => draft.pile_of[course] == draft.pile_of[focus])
  var courses: List<Size> = [focus]
  for _ in 0..rng.below(4) {
    touching = laid.filter(course => courses.any(chosen => (course - chosen).abs() == 1))
    if rng.choice(if rng.chance(0.5) { touching } else { rivals }) is some(course) {
      courses.push_unique(course)
    }
  }

  if courses.size > 1 and rng.chance(0.5) { courses.remove(0) }
  courses.sorted()
}

// Lays these courses afresh with no more cuts than they had, or else puts them back as they were.
// If one of them is unlaid, any number of cuts will do.
fn lay_again(
  job: Job,
  edit draft: Draft,
  courses: [Size],
  edit rng: Rng,
  edit budget: Budget,
  settings: Settings = usual_settings,
) {
  were_laid = courses.filter(course => draft.is_laid(course))
  cuts_before = were_laid.sum(course => draft.cuts_in(course))
  lifted = were_laid.map(course => draft.lift(job, course))

  request = Request {
    courses,
    most_cuts: if were_laid.size == courses.size { cuts_before } else { none },
    order: if rng.chance(0.5) { Order.upward } else { :across },
    settings,
  }

  steps = patience(job, draft, courses, edit rng)
  outcome =
    budget.attempt(steps, (edit share) => search.run(job, draft, request, edit rng, edit share))
  if outcome is some(:found(stones)) {
    for i, course in courses { draft.lay(job, course, stones[i]) }
  } else {
    for i, course in were_laid { draft.lay(job, course, lifted[i]) }
  }
}

// A generous price for one stone, in steps. The search lists a few moves for each kind of stone in
// the pile, and has some other work that doesn't grow with the pile. These needn't be exact, but
// changing one changes which plans are printed.
const steps_per_kind = 50
const steps_per_stone = 500

// This has to be under a half. Otherwise the rare long searches would take nearly all the steps.
const doubling_chance = 0.4

// The steps to allow one search. A search that goes wrong early seldom recovers, so most get little
// more than it takes to lay the courses once. Fewer get twice that, fewer still four times, and so
// on.
fn patience(job: Job, draft: Draft, courses: [Size], edit rng: Rng) -> Int {
  once = courses.sum(course => {
    kinds = draft.piles[draft.pile_of[course]].kinds
    typical_length = kinds[kinds.size / 2].length
    stone_count = 1 + job.length / typical_length
    stone_count * (steps_per_stone + steps_per_kind * kinds.size)
  })

  var steps = once
  while rng.chance(doubling_chance) { steps *= 2 }
  steps
}
