import ./job { Lot, Opening }
import ./model
import ./plan { Stone }
import ./planted
import ./rules

test "an evened plan keeps the rules, and no course could be more even" (seed: u64) {
  wall = planted.any_wall(seed)
  plan = even_out(wall.job, wall.plan)
  expect rules.check(wall.job, plan)
  expect model.spreads(wall.job, plan) == model.least_spreads(wall.job, plan)
}

test "the stones, their order and their lengths stay, and no course gets less even" (seed: u64) {
  wall = planted.any_wall(seed)
  plan = even_out(wall.job, wall.plan)
  expect plan.courses.size == wall.plan.courses.size
  for c, course in plan.courses {
    expect course.map(piece => (piece.stone, piece.length()))
      == wall.plan.courses[c].map(piece => (piece.stone, piece.length()))
    expect model.spreads(wall.job, plan)[c] <= model.spreads(wall.job, wall.plan)[c]
  }
}

test "a plan that's already even keeps its positions" (seed: u64) {
  wall = planted.any_wall(seed)
  plan = even_out(wall.job, wall.plan)
  expect even_out(wall.job, plan) == plan
  if model.spreads(wall.job, wall.plan) == model.least_spreads(wall.job, wall.plan) {
    expect plan == wall.plan
  }
}

test "a course moves straight to its least spread, and only if it hasn't got it" (seed: u64) {
  wall = planted.any_wall(seed)
  spreads = model.spreads(wall.job, wall.plan)
  for c, least in model.least_spreads(wall.job, wall.plan) {
    if more_even(wall.job, wall.plan, c) is some(moved) {
      var plan = copy wall.plan
      plan.courses[c] = moved
      expect least < spreads[c] and model.spreads(wall.job, plan)[c] == least
    } else {
      expect least == spreads[c]
    }
  }
}

// The model can't try this many widths, but a finer unit only adds to the choices that it tried.
test "in a much finer unit, a course gets at least as even" (seed: u64) {
  (wall, times) = (planted.loose_wall(seed, each(false, true)), each(1000, 5_000_000))
  job = planted.magnified(wall.job, times)
  plan = Plan {
    courses: wall.plan.courses.map(course => course.map(piece => {
      Piece { ..piece, start: piece.start * times, end: piece.end * times }
    })),
  }

  for c, least in model.least_spreads(wall.job, wall.plan) {
    expect spread_of(job, c, more_even(job, plan, c) else plan.courses[c]) <= least * times
  }

  expect rules.check(job, even_out(job, plan))
}

// Evens a course of whole stones with these edges, and returns where they then start.
fn evened_starts(edges: [(Int, Int)], take openings: List<Opening>) -> List<Int> {
  job = Job {
    length: edges[edges.size - 1].1,
    heights: [9],
    thinnest_joint: 1,
    thickest_joint: 30,
    stagger: 0,
    kerf: 0,
    lots: edges.map(((start, end)) => Lot { length: end - start, height: 9, count: 1 }),
    openings,
  }

  pieces = List.filled_by(edges.size, lot => {
    Piece { stone: Stone { lot, unit: 0 }, start: edges[lot].0, end: edges[lot].1 }
  })

  plan = even_out(job, Plan { courses: [pieces] })
  expect rules.check(job, plan)
  plan.courses[0].map(piece => Int(piece.start))
}

test "each side of an opening shares out its own mortar" {
  edges = [(0, 100), (101, 201), (220, 320), (500, 600), (625, 725), (730, 830)]
  expect evened_starts(edges, [Opening { from: 320, to: 500, first: 0, last: 0 }])
    == [0, 110, 220, 500, 615, 730]
}

test "a small stone moves across an opening, if that makes the joints more even" {
  edges = [(0, 100), (101, 201), (202, 207), (300, 400), (427, 527)]
  expect evened_starts(edges, [Opening { from: 207, to: 300, first: 0, last: 0 }])
    == [0, 107, 300, 316, 427]
}
