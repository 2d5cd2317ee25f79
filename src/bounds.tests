import random
import ./draft { Laid }
import ./job { Lot, Opening }
import ./job_file
import ./planted

const blocks = "joint 8 12\nstagger 100\nkerf 4\nstone 440 215 900\n"

fn tall_wall(length: Int) -> Job {
  job_file.parse("{blocks}length {length}\ncourses{" 215".repeat(40)}")
}

// Stands in for a poor plan, with nine cuts in every course. The bounds only look at its cuts.
fn wasteful_draft(job: Job) -> Draft {
  var draft = Draft.new(job)
  for course in draft.all_courses() {
    draft.lay(job, course, List.filled(9, Laid { kind: 0, start: 0, end: 1 }))
  }

  draft
}

fn bound_for(job: Job) -> Int {
  var bounds = Bounds.new(job, Draft.new(job))
  var rng = random.new(1), budget = Budget.new(3_000_000)
  _ = bounds.tighten(job, wasteful_draft(job), edit rng, edit budget)
  bounds.fewest_cuts(Draft.new(job).outlines)
}

test "the needs of small bands add up" {
  expect bound_for(tall_wall(2000)) == 40  // No course can be all whole blocks.
  expect bound_for(tall_wall(2240)) == 40  // One can, but the next then needs two cuts.
}

test "with eight half blocks, only eight courses can be uncut" {
  job = tall_wall(2015)
  expect bound_for(Job { ..job, lots: job.lots + [Lot { length: 215, height: 215, count: 8 }] })
    == 32
}

// The door's courses take no cut. The one over it takes two, to keep clear of its corners.
test "what's known of a plain course isn't taken for one with an opening" {
  door = Opening { from: 440, to: 1560, first: 0, last: 9 }
  expect bound_for(Job { ..tall_wall(2000), openings: [door] }) == 31
}

test "a band that can't be laid is named" {
  job = job_file.parse("{blocks}length 890\ncourses 90 215 215 90\nshortest 440\nstone 890 90 2")
  var bounds = Bounds.new(job, Draft.new(job)), rng = random.new(1), budget = Budget.new(100_000)
  expect bounds.tighten(job, Draft.new(job), edit rng, edit budget) == :obstacle(:no_layout(1, 2))
}

// The planner often stops before it has looked at most bands, so this asks about all of them.
test "no band needs more cuts than it has in a planted wall" (seed: u64) {
  wall = planted.wall(seed, has_openings: each(false, true))
  (job, cuts) = (wall.job, wall.cuts())
  var bounds = Bounds.new(job, Draft.new(job)), rng = random.new(seed)
  for best in [Draft.new(job), wasteful_draft(job)] {
    var budget = Budget.new(300_000)
    expect bounds.tighten(job, best, edit rng, edit budget) is not some(:obstacle(_))
  }

  outlines = Draft.new(job).outlines
  for end in 1..=cuts.size {
    for first in 0..end {
      expect bounds.fewest_cuts(outlines[first..end]) <= cuts[first..end].sum()
    }
  }
}
