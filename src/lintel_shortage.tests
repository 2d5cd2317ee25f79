import random
import ./job_file
import ./model
import ./planted
import ./span { Span }

// Every course is 200 high.
fn shortage_in(lines: Str) -> ProvenShortage? {
  rules = "length 9000\ncourses 200 200 200 200\njoint 8 12\nstagger 100\nkerf 4\n"
  find_shortage(job_file.parse(rules + lines))
}

fn short(length: Int, needed: Int, on_hand: Int) -> ProvenShortage {
  ProvenShortage { height: 200, length, needed, on_hand }
}

// Each takes a lintel of 1200, or together they take one of 2700.
const two_windows = "opening 500 1400 1 1 150\nopening 2000 2900 1 1 150\n"

test "two openings take one lintel, if a stone reaches over both" {
  expect shortage_in("{two_windows}stone 2700 200") is none
  expect shortage_in("{two_windows}stone 2699 200") == short(1200, 2, 1)
  expect shortage_in("{two_windows}stone 2700 200\nopening 7000 7900 1 1 150") == short(1200, 2, 1)
}

test "a lintel may pass over steel, but not through an opening in its own course" {
  expect shortage_in("{two_windows}stone 2700 200\nopening 1600 1800 1 1") is none
  expect shortage_in("{two_windows}stone 2700 200\nopening 1600 1800 2 2") == short(1200, 2, 1)
}

test "one long stone can't carry two pairs of openings" {
  pairs = "{two_windows}opening 500 1400 3 3 150\nopening 2000 2900 3 3 150\nstone 2700 200\n"
  expect shortage_in(pairs) == short(1200, 3, 1)
  expect shortage_in("{pairs}stone 1200 200") == short(1200, 3, 2)
  expect shortage_in("{pairs}stone 1200 200 2") is none
  expect shortage_in("{pairs}stone 2700 200") is none
}

test "a stone that a wide opening needs can't be shared by others" {
  garage = "{two_windows}opening 5000 7400 1 2 150\nstone 2700 200\n"
  expect shortage_in("{garage}stone 1200 200") == short(1200, 3, 2)
  expect shortage_in("{garage}stone 1200 200 2") is none
}

test "with no steps left, openings only share what the longest stone could carry" {
  lintels = List.filled_by(4, i => {
    low = 1500 * (i % 2)
    Lintel { course: i / 2, height: 200, span: Span { low, high: low + 1200 }, stretch_end: 9000 }
  })

  var budget = Budget.new(0)
  expect stones_needed(lintels, [2700], 1200, edit budget) == 2
  expect stones_needed(lintels, [2699], 1200, edit budget) == 4
}

// Returns a wall with up to eight openings, and about as many stones as they take. If it's
// strict, its joints and its stagger may make the lintels longer than their bearings do.
fn crowded_front(seed: u64, is_strict: Bool) -> Job {
  var rng = random.new(seed), openings = List<Opening>()
  for first in [0, 3] {
    var from = rng.between(3, 5)
    for _ in 0..rng.between(1, 4) {
      (to, last) = (from + rng.between(1, 5), first + Int(rng.chance(0.2)))
      bearing: Length? = if rng.chance(0.85) { rng.between(1, 2) } else { none }
      openings.push(Opening { from, to, first, last, bearing })
      from = to + rng.between(2, 4)
    }
  }

  lots = List.filled_by(rng.between(2, 6), _ => {
    Lot {
      length: rng.between(4, 20),
      height: 1 + Int(rng.chance(0.3)),
      count: 1 + rng.below(3) / 2,
    }
  })

  heights = List.filled_by(6, _ => Length(1 + Int(rng.chance(0.15))))
  (thinnest_joint, stagger) = if is_strict { (rng.below(3), rng.below(4)) } else { (0, 0) }
  Job {
    length: 45,
    heights,
    thinnest_joint,
    thickest_joint: thinnest_joint + 1,
    stagger,
    kerf: 0,
    lots,
    openings,
  }
}

test "the shortage is the model's, in any order of the job's lines" (seed: u64) {
  var job = crowded_front(seed, is_strict: each(false, true)), rng = random.new(seed)
  expected = model.lintel_shortage(job)
  for _ in 0..3 {
    parsed = job_file.parse(planted.job_text(job))
    expect find_shortage(parsed)
        .map(found => (Int(found.height), found.length, found.needed, found.on_hand))
      == expected
    rng.shuffle(edit job.openings)
    rng.shuffle(edit job.lots)
  }
}

test "a wall that has a plan is never short" (seed: u64) {
  expect find_shortage(planted.wall(seed, has_openings: true).job) is none
  expect find_shortage(planted.loose_wall(seed, has_openings: true).job) is none
}
