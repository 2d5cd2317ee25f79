import random
import ./job { Lot }
import ./job_file
import ./model
import ./ordinary
import ./planted

const plenty = 100_000_000

fn solved(text: Str) -> (Job, Verdict) {
  job = job_file.parse(text)
  (job, solve(job, plenty))
}

fn proven_cuts(text: Str) -> Int? {
  (job, :proven_minimum(plan)) = solved(text) else return none
  plan.cut_count(job)
}

fn cuts_found(job: Job, steps: Int) -> Int? {
  :proven_minimum(plan) | :best_found(plan, _) = solve(job, steps) else return none
  plan.cut_count(job)
}

fn gets_plan(job: Job, steps: Int) -> Bool { cuts_found(job, steps) is not none }

// Whether all that a verdict says agrees with the model's answer.
fn is_true_to(verdict: Verdict, job: Job, fewest: Int?) -> Bool {
  match verdict {
    :proven_minimum(plan) => fewest == plan.cut_count(job)
    :best_found(plan, bound) => fewest is some(cuts) and bound <= cuts <= plan.cut_count(job)
    :impossible(_) => fewest is none
    :gave_up => true
  }
}

test "with enough steps, the answer is certain and is the model's" (seed: u64) {
  job = model.tiny_job(seed, has_openings: each(false, true))
  verdict = solve(job, plenty)
  if model.fewest_cuts(job) is some(cuts) {
    expect verdict is :proven_minimum(plan) and plan.cut_count(job) == cuts
  } else {
    expect verdict is :impossible(_)
  }
}

// A planted wall seldom has the very fewest cuts, so this gets exact answers for large numbers. The
// saw needs some width, or a finer unit would let it shave off less.
test "in a finer unit, the answer is still the model's" (seed: u64) {
  tiny = model.tiny_job(seed, has_openings: each(false, true))
  job = Job { ..tiny, kerf: max(tiny.kerf, 1) }
  fine = planted.magnified(job, each(37, 500, 80_000_000))
  verdict = solve(fine, plenty)
  expect verdict is :proven_minimum(_) | :impossible(_)
  expect is_true_to(verdict, fine, model.fewest_cuts(job))
}

test "the verdict is true of walls that are made of many bands" (seed: u64) {
  short = model.tiny_job(seed)
  heights = List.filled_by(7, course => short.heights[course % short.heights.size])
  lots = short.lots.map(lot => Lot { ..lot, count: lot.count * 3 })
  var job = Job { ..short, length: min(short.length, 8), heights, lots }, rng = random.new(seed)
  if each(false, true) { job.openings = planted.draw_openings(job, 3, edit rng) }
  fewest = model.fewest_cuts(job)
  expect is_true_to(solve(job, 300_000), job, fewest)
}

test "however early the search is stopped, what it says is true" (seed: u64) {
  job = model.tiny_job(seed, has_openings: each(false, true))
  fewest = model.fewest_cuts(job)
  for steps in [0, 100, 300, 1000, 3000, 10_000] {
    expect is_true_to(solve(job, steps), job, fewest)
  }
}

test "no verdict rules out a planted wall's plan" (seed: u64) {
  wall = planted.wall(seed, has_openings: each(false, true))
  match solve(wall.job, 300_000) {
    :proven_minimum(plan) => expect plan.cut_count(wall.job) <= wall.cuts().sum()
    :best_found(_, bound) => expect bound <= wall.cuts().sum()
    verdict => expect verdict is :gave_up
  }
}

test "however early the search is stopped, no course could have more even joints" (seed: u64) {
  job = planted.any_wall(seed).job
  if solve(job, each(10_000, 300_000)) is :proven_minimum(plan) | :best_found(plan, _) {
    expect model.spreads(job, plan) == model.least_spreads(job, plan)
  }
}

// These steps are a two-hundredth of the default effort.
test "a wall with plenty of long stones soon gets a plan, however it's measured" (seed: u64) {
  set_time_limit(120s)
  expect gets_plan(ordinary.well_stocked_wall(seed), 5_000_000)
}

// These steps are a two-hundredth of the default effort.
test "a house front soon gets a plan, even if its openings have to share a lintel" {
  set_time_limit(120s)
  job = ordinary.lintel_front(u64(each(0..20)), each(1, 2, 3))
  expect gets_plan(job, 5_000_000)
}

// The fewest of these steps are only just enough for some fronts.
test "a front of whole blocks that gets a plan still gets one with half blocks" (seed: u64) {
  set_time_limit(120s)
  (job, steps) = (ordinary.block_front(seed), each(30_000, 300_000))
  if gets_plan(job, steps) {
    expect gets_plan(ordinary.with_halves(job, each(12, 48, 5000)), steps)
  }
}

// Only about one wall in fifty is led astray by its odd stones, so this tries many on every run.
test "a few odd stones cost no more cuts than the wall soon gets without them" {
  set_time_limit(120s)
  seed = u64(each(0..300))
  job = ordinary.brick_wall(seed)
  without = cuts_found(job, 200_000) else return
  expect cuts_found(ordinary.with_odd_stones(job, seed), 2_000_000) is some(cuts)
    and cuts <= without
}

test "lintels in neighboring courses leave room for each other's joints" {
  job = job_file.parse(
    "length 8000\ncourses 200 200 200 200\njoint 10 10\nstagger 100\nkerf 4\n"
      + "opening 338 1331 1 3 50\nopening 1930 2899 1 3 150\nopening 3318 4404 1 2 50\n"
      + "stone 450 200 20\nstone 600 200 20\nstone 300 200 30\n"
      + "stone 1486 200\nstone 1193 200\nstone 1269 200"
  )
  expect gets_plan(job, 5_000_000)
}

test "a wall whose first courses use up the long stones still gets a plan" {
  set_time_limit(120s)
  job = job_file.parse(
    "length 3115\ncourses 100 200 100 200 100 100 200 200 100\njoint 0 4\nstagger 150\nkerf 0\n"
      + "stone 650 200 17\nstone 250 200 43\nstone 550 100 18\nstone 200 100 50\nstone 600 100 9"
  )
  expect gets_plan(job, 20_000_000)
}

test "the stagger is kept even if it takes more cuts" {
  wall = "length 810\ncourses 200 200\njoint 8 12\nkerf 4\nstone 400 200 5\n"
  expect proven_cuts("{wall}stagger 0") == 0
  expect proven_cuts("{wall}stagger 100") == 2
}

test "joints vary to save a cut" {
  wall = "courses 200\njoint 8 12\nstagger 0\nkerf 4\nstone 400 200 5\n"
  expect proven_cuts("{wall}length {each(1216, 1221, 1224)}") == 0
  expect proven_cuts("{wall}length {each(1215, 1225)}") == 1
}

test "a stone can't be shortened by less than the saw's width" {
  wall = "courses 200\njoint 8 12\nstagger 0\nkerf 4\nstone 400 200\n"
  expect proven_cuts("{wall}length 396") == 1
  expect solved("{wall}length 397").1 == :impossible(:no_layout(0, 0))
}

test "a wall isn't said to need a longer stone than would do" {
  wall = "length 1000\ncourses 200 150\njoint 8 12\nstagger 150\nkerf 4\n"
    + "stone 280 200 9\nstone 700 150 9\n"
  expect proven_cuts("{wall}stone 305 200 2") == 3
  expect solved(wall).1 is :impossible(:cannot_bridge(lower, upper))
    and (lower.course, lower.needed, upper.needed) == (0, 300, 702)

  pier = "length 500\ncourses 200 200\njoint 8 12\nstagger 300\nkerf 4\nstone 300 200 9\n"
  expect proven_cuts("{pier}stone 500 200") == 1
  expect solved(pier).1 is :impossible(:cannot_bridge(one, other))
    and (one.course, one.needed, other.needed) == (0, 400, 302)
}
