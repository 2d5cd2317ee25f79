// A slow planner for tiny walls, written from the spec. It tries every stone at every length with
// every joint, and calls nothing of the real planner's.
import random
import ./job { Job, Length, Lot }

// What the courses so far leave to the next: the top one's joints, and the stones left in each lot.
data Top { joints: List<(Int, Int)>, left: List<Int> }

// Returns the fewest cuts of any plan, or none if there's no plan.
pub fn fewest_cuts(job: Job) -> Int? {
  var tops = Map.of_pairs([(Top { joints: [], left: job.lots.map(lot => Int(lot.count)) }, 0)])
  for height in job.heights {
    var next = Map<Top, Int>()
    for below, cuts in tops {
      var top = Top { joints: [], left: below.left }
      lay_from(job, height, below.joints, 0, cuts, edit top, edit next)
    }

    tops = next
  }

  tops.values().min()
}

fn lay_from(
  job: Job,
  height: Int,
  below: [(Int, Int)],
  start: Int,
  cuts_before: Int,
  edit top: Top,
  edit found: Map<Top, Int>,
) {
  for at, lot in job.lots {
    if lot.height != height or top.left[at] == 0 { continue }
    top.left[at] -= 1
    for length in 1..=lot.length {
      is_cut = length < lot.length
      if is_cut and (length + job.kerf > lot.length or length < job.shortest_cut()) { continue }

      (end, cuts) = (start + length, cuts_before + Int(is_cut))
      if end == job.length { found[top] = min(found.get(top) else cuts, cuts) }
      for next in end + job.thinnest_joint..=end + job.thickest_joint {
        is_clear = job.stagger == 0
          or below.all(((left, right)) => end - right >= job.stagger or left - next >= job.stagger)
        if next >= job.length or not is_clear { continue }
        top.joints.push((end, next))
        lay_from(job, height, below, next, cuts, edit top, edit found)
        top.joints.pop()
      }
    }

    top.left[at] += 1
  }
}

// Returns a job that's small enough for `fewest_cuts`.
pub fn tiny_job(seed: u64) -> Job {
  var rng = random.new(seed)
  length = rng.between(3, 12)
  heights = List.filled_by(rng.between(1, 4), _ => Length(rng.between(1, 2)))
  thinnest_joint = if length < 7 { rng.below(2) } else { rng.between(1, 2) }
  var lots = List<Lot>()
  for height in 1..=2 {
    for _ in 0..rng.between(1, 3) {
      lots.push(Lot { length: rng.between(2, 8), height, count: rng.between(1, 3) })
    }
  }

  Job {
    length,
    heights,
    thinnest_joint,
    thickest_joint: thinnest_joint + rng.below(2),
    stagger: rng.below(3),
    kerf: rng.below(3),
    shortest: if length < 10 { rng.between(1, 2) } else { rng.between(2, 3) },
    lots,
  }
}
