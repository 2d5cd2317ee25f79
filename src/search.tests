import random
import ./job_file
import ./model
import ./rules

// Lays the courses in the draft, and returns whether there was a way.
fn lay(job: Job, edit draft: Draft, request: Request) -> Bool {
  var rng = random.new(1), budget = Budget.new(1_000_000_000)
  :found(courses) = run(job, draft, request, edit rng, edit budget) else return false
  for i, course in request.courses { draft.lay(job, course, courses[i]) }
  true
}

fn every_course(job: Job) -> List<Size> { List.filled_by(job.heights.size, course => course) }

test "finds a plan exactly when the model has one within the cuts allowed" (
  seed: u64,
  order: Order,
) {
  job = model.tiny_job(seed)
  fewest = model.fewest_cuts(job)
  courses = every_course(job)
  var draft = Draft.new(job)
  if fewest is some(cuts) {
    expect not lay(job, edit draft, Request { courses, most_cuts: cuts - 1, order })
    expect lay(job, edit draft, Request { courses, most_cuts: cuts, order })
    expect rules.check(job, draft.to_plan(job))
    expect draft.to_plan(job).cut_count(job) == cuts
  } else {
    expect not lay(job, edit draft, Request { courses, most_cuts: none, order })
  }
}

test "any courses of a plan can be laid again between the others" (
  seed: u64,
  order: Order,
  is_lifted: [Bool; 4],
) {
  job = model.tiny_job(seed)
  var draft = Draft.new(job)
  if not lay(job, edit draft, Request { courses: every_course(job), most_cuts: none, order }) {
    return
  }

  courses = every_course(job).filter(course => is_lifted[course])
  most_cuts = courses.sum(course => draft.cuts_in(course))
  for course in courses { _ = draft.lift(job, course) }
  expect lay(job, edit draft, Request { courses, most_cuts, order })
  expect rules.check(job, draft.to_plan(job))
}

test "joints are spread evenly" {
  job = job_file.parse("length 1630\ncourses 9\njoint 5 20\nstagger 0\nkerf 4\nstone 400 9 4")
  var draft = Draft.new(job)
  expect lay(job, edit draft, Request { courses: [0], most_cuts: 0, order: :upward })
  expect draft.courses[0].map(laid => laid.start) == [0, 410, 820, 1230]
}
