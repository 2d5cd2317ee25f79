// Jobs like those that a mason brings every day.
import random { Rng }
import ./job { Job, Length, Lot, Opening }

// Returns an 8 m front of one size of block, with a door, two windows and a quarter more stone than
// it needs.
pub fn block_front(seed: u64) -> Job {
  var rng = random.new(seed), openings = List<Opening>(), lots = List<Lot>(), needed = 12 * 8000
  (block, height, stagger) = [(390, 190, 100), (440, 215, 110), (440, 215, 75)][rng.below(3)]
  door = rng.below(3)
  for at in 0..3 {
    from = (openings.last()?.to else 0) + rng.between(700, 1300)
    (to, first) = (from + rng.between(600, 1200), if at == door { 0 } else { rng.between(3, 5) })
    bearing: Length? = if rng.chance(0.8) { 150 } else { none }
    openings.push(Opening { from, to, first, last: 8, bearing })
    needed -= (to - from) * (9 - first)
    if bearing is not none { lots.push(Lot { length: to - from + 300, height, count: 1 }) }
  }

  lots.push(Lot { length: block, height, count: needed * 5 / 4 / block })
  (thinnest_joint, thickest_joint) = pick_joints(edit rng)
  Job {
    length: 8000,
    heights: List.filled(12, Length(height)),
    thinnest_joint,
    thickest_joint,
    stagger,
    kerf: 4,
    shortest: if rng.chance(0.25) { 100 } else { none },
    lots,
    openings,
  }
}

// Adds halves of the blocks in the job's last lot.
pub fn with_halves(job: Job, count: Int) -> Job {
  blocks = job.lots[job.lots.size - 1]
  Job { ..job, lots: job.lots + [Lot { ..blocks, length: (blocks.length - 10) / 2, count }] }
}

// Returns a front whose short stones can't be cut short enough to start a bond, so the ends of its
// piers take long ones. It has few of those to spare.
pub fn scarce_front(seed: u64) -> Job {
  var job = block_front(seed), rng = random.new(seed)
  blocks = job.lots.pop() else panic("a front has blocks")
  long = rng.between(46, 50)
  job.lots.push(Lot {
    ..blocks,
    length: 215,
    count: (blocks.length * blocks.count - 590 * long) / 215,
  })

  job.lots.push(Lot { ..blocks, length: 590, count: long })
  Job { ..job, stagger: 75, shortest: 150 }
}

pub fn mirrored(job: Job) -> Job {
  openings = job.openings.map(each => Opening {
    ..each,
    from: job.length - each.to,
    to: job.length - each.from,
  })

  Job { ..job, openings }
}

// Returns a wall of one size of brick or block, with a stagger of up to nearly half its length.
pub fn brick_wall(seed: u64) -> Job {
  var rng = random.new(seed)
  (brick, height) = [(215, 65), (290, 140), (440, 215)][rng.below(3)]
  (length, courses) = (rng.between(3000, 9000), rng.between(8, 16))
  (thinnest_joint, thickest_joint) = pick_joints(edit rng)
  Job {
    length,
    heights: List.filled(courses, Length(height)),
    thinnest_joint,
    thickest_joint,
    stagger: brick * rng.between(25, 45) / 100,
    kerf: 4,
    shortest: 50,
    lots: [Lot { length: brick, height, count: length * courses * 5 / 4 / brick }],
  }
}

pub fn with_odd_stones(job: Job, seed: u64) -> Job {
  var rng = random.new(seed)
  odd = List.filled_by(rng.between(1, 2), _ => {
    Lot { length: rng.between(100, 800), height: job.heights[0], count: rng.between(1, 3) }
  })

  Job { ..job, lots: job.lots + odd }
}

// Returns the text of a job whose two doors have a lintel each, and a pier this wide between them.
pub fn twin_doors(pier: Int) -> Text {
  "length {2100 + pier}\ncourses 200 150\njoint 10 10\nstagger 100\nkerf 4\n"
    + "opening 150 1050 1 1 150\nopening {1050 + pier} {1950 + pier} 1 1 150\n"
    + "stone 150 200 2\nstone {pier} 200 1\nstone 1200 150 2\n"
}

fn pick_joints(edit rng: Rng) -> (Int, Int) { [(8, 12), (10, 10), (5, 15)][rng.below(3)] }
