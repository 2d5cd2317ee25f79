import random

// The same answers, worked out for one position at a time.
fn plain_cuts(job: Job, lengths: [Length], slots: [Span]) -> List<Int?> {
  var from = List<Int?>.filled(job.length, none)
  for start in reverse 0..job.length {
    var choices = List<Int>()
    for end in start + 1..=job.length {
      is_whole = lengths.any(length => length == end - start)
      can_cut = end - start >= job.shortest_cut()
        and lengths.any(length => end - start + job.kerf <= length)
      if not is_whole and not can_cut { continue }

      cuts = Int(not is_whole)
      if end == job.length { choices.push(cuts) }
      for next in end + job.thinnest_joint..=end + job.thickest_joint {
        fits = slots.any(slot => slot.low <= end and next <= slot.high)
        if fits and next < job.length and from[next] is some(rest) { choices.push(cuts + rest) }
      }
    }

    from[start] = choices.min()
  }

  from
}

fn whole(job: Job) -> Span { Span { low: 0, high: job.length } }

test "agrees with trying every position" (seed: u64) {
  var rng = random.new(seed)
  thinnest_joint = rng.below(3)
  job = Job {
    length: rng.between(1, 40),
    heights: [1],
    thinnest_joint,
    thickest_joint: thinnest_joint + rng.below(3),
    stagger: 0,
    kerf: rng.below(3),
    shortest: rng.between(1, 4),
    lots: [],
  }

  lengths = List.filled_by(rng.below(4), _ => Length(rng.between(1, 12))).sorted()
  var slots = List<Span>(), low = 1
  while low < job.length {
    slots.push(Span { low, high: low + rng.below(9) })
    low = slots[slots.size - 1].high + rng.between(1, 6)
  }

  var budget = Budget.new(1_000_000)
  outlook = Outlook.new(job, whole(job), lengths, slots, 99, 250_000, edit budget)
  expect List.filled_by(job.length, start => outlook.cuts_needed(exactly(start)))
    == plain_cuts(job, lengths, slots)
}

test "with too few steps to be exact, it's still exact near the right end" {
  job = Job {
    length: 1_000_000,
    heights: [1],
    thinnest_joint: 10,
    thickest_joint: 10,
    stagger: 0,
    kerf: 4,
    lots: [],
  }

  var budget = Budget.new(10_000)
  slots = [Span { low: 1, high: 999_999 }]
  outlook = Outlook.new(job, whole(job), [300, 440], slots, 99, 2500, edit budget)
  expect budget.left > 5000
  expect outlook.cuts_needed(exactly(job.length - 750)) == 0
  expect outlook.cuts_needed(exactly(job.length - 751)) == 1
  expect outlook.cuts_needed(exactly(1)) == 0  // An odd start really takes a cut.
}
