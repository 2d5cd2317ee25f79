import random
import ./draft { Laid }
import ./job_file
import ./model
import ./ordinary
import ./rules

// Returns whether rework lays every course within these steps.
fn is_soon_laid(job: Job, steps: Int) -> Bool {
  var draft = Draft.new(job), rng = random.new(1), budget = Budget.new(steps)
  improve(job, edit draft, Int.max_value(), edit rng, edit budget)
  draft.is_complete() and rules.check(job, draft.to_plan(job))
}

test "a wall of salvaged stones is laid with no cuts" {
  job = ordinary.salvaged_wall(each(1, 2, 3))
  var draft = Draft.new(job), rng = random.new(1), budget = Budget.new(30_000_000)
  improve(job, edit draft, 0, edit rng, edit budget)
  expect rules.check(job, draft.to_plan(job))
  expect draft.cut_count() == 0
}

// These steps are a twentieth of the default effort.
test "a front is soon laid, even if its half blocks can't bridge a joint" {
  job = ordinary.with_halves(ordinary.block_front(u64(each(0..100))), each(12, 24, 48))
  expect is_soon_laid(job, 50_000_000)
}

// These steps are what rework gets at the default effort, though most fronts take far fewer.
test "a front that has few long stones to spare is laid, and so is its mirror image" {
  set_time_limit(120s)
  job = ordinary.scarce_front(u64(each(0..20)))
  expect is_soon_laid(each(job, ordinary.mirrored(job)), 500_000_000)
}

test "a complete draft stays sound, and never gains a cut" (seed: u64) {
  job = model.tiny_job(seed, has_openings: each(false, true))
  var draft = Draft.new(job), rng = random.new(seed), cuts: Int? = none
  for _ in 0..5 {
    var budget = Budget.new(3000)
    improve(job, edit draft, 0, edit rng, edit budget)
    if cuts is some(before) { expect draft.is_complete() and draft.cut_count() <= before }

    if draft.is_complete() {
      expect rules.check(job, draft.to_plan(job))
      cuts = draft.cut_count()
    }
  }
}

test "a sliver gives way to a longer piece, with no more cuts" {
  job = job_file.parse(
    "length 640\ncourses 200\njoint 10 10\nstagger 0\nkerf 4\nstone 300 200 2\nstone 600 200"
  )
  var draft = Draft.new(job), rng = random.new(1), budget = Budget.new(100_000)
  draft.lay(job, 0, [Laid { kind: 1, start: 0, end: 600 }, Laid { kind: 0, start: 610, end: 640 }])
  lengthen_slivers(job, edit draft, edit rng, edit budget)
  expect draft.cut_lengths(0) == [330]
}
