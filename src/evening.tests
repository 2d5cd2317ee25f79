import ./model
import ./planted { Wall }
import ./rules

fn drawn_wall(seed: u64) -> Wall {
  if each(false, true) { planted.loose_wall(seed) } else { planted.wall(seed) }
}

test "an evened plan keeps the rules, and no course could be more even" (seed: u64) {
  wall = drawn_wall(seed)
  plan = even_out(wall.job, wall.plan)
  expect rules.check(wall.job, plan)
  expect model.spreads(plan) == model.least_spreads(wall.job, plan)
}

test "the stones, their order and their lengths stay, and no course gets less even" (seed: u64) {
  wall = drawn_wall(seed)
  plan = even_out(wall.job, wall.plan)
  expect plan.courses.size == wall.plan.courses.size
  for c, course in plan.courses {
    expect course.map(piece => (piece.stone, piece.length()))
      == wall.plan.courses[c].map(piece => (piece.stone, piece.length()))
    expect model.spreads(plan)[c] <= model.spreads(wall.plan)[c]
  }
}

test "a plan that's already even keeps its positions" (seed: u64) {
  wall = drawn_wall(seed)
  plan = even_out(wall.job, wall.plan)
  expect even_out(wall.job, plan) == plan
  if model.spreads(wall.plan) == model.least_spreads(wall.job, wall.plan) {
    expect plan == wall.plan
  }
}

test "a course moves straight to its least spread, and only if it hasn't got it" (seed: u64) {
  wall = drawn_wall(seed)
  spreads = model.spreads(wall.plan)
  for c, least in model.least_spreads(wall.job, wall.plan) {
    if more_even(wall.job, wall.plan, c) is some(moved) {
      expect least < spreads[c] and model.spreads(Plan { courses: [moved] }) == [least]
    } else {
      expect least == spreads[c]
    }
  }
}

// The model can't try this many widths, but a finer unit only adds to the choices that it tried.
test "in a much finer unit, a course gets at least as even" (seed: u64) {
  (wall, times) = (planted.loose_wall(seed), each(1000, 5_000_000))
  job = planted.magnified(wall.job, times)
  plan = Plan {
    courses: wall.plan.courses.map(course => course.map(piece => {
      Piece { ..piece, start: piece.start * times, end: piece.end * times }
    })),
  }

  for c, least in model.least_spreads(wall.job, wall.plan) {
    expect spread_of(more_even(job, plan, c) else plan.courses[c]) <= least * times
  }

  expect rules.check(job, even_out(job, plan))
}
