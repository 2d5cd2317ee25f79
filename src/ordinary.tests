// Jobs like those that a mason brings every day.
import random { Rng }
import ./job { Job, Length, Lot, Opening }

const front_length = 8000
const front_courses = 12

// Returns a front of one size of block, with a door and two windows.
pub fn block_front(seed: u64) -> Job {
  var rng = random.new(seed), openings = List<Opening>(), lots = List<Lot>()
  (block, height, stagger) = [(390, 190, 100), (440, 215, 110), (440, 215, 75)][rng.below(3)]
  door = rng.below(3)
  for at in 0..3 {
    (from, to) = next_jambs(openings, least_pier: 700, least_width: 600, rng: edit rng)
    first = if at == door { 0 } else { rng.between(3, 5) }
    bearing: Length? = if rng.chance(0.8) { 150 } else { none }
    openings.push(Opening { from, to, first, last: 8, bearing })
    if bearing is not none { lots.push(Lot { length: to - from + 300, height, count: 1 }) }
  }

  lots.push(Lot { length: block, height, count: stone_to_order(openings) / block })
  job = front(height, stagger, openings, lots, edit rng)
  Job { ..job, shortest: if rng.chance(0.25) { 100 } else { none } }
}

// Returns a front with a door and two windows. It has no long stones but those for its lintels, and
// its first `sharing` openings have only one of them.
pub fn lintel_front(seed: u64, sharing: Int) -> Job {
  var rng = random.new(seed), openings = List<Opening>(), lots = List<Lot>()
  door = rng.below(3)
  for at in 0..3 {
    (from, to) = next_jambs(openings, least_pier: 600, least_width: 700, rng: edit rng)
    last = if at < sharing { 8 } else { rng.between(8, 9) }
    openings.push(Opening { from, to, first: if at == door { 0 } else { 3 }, last, bearing: 150 })
    if at + 1 >= sharing {
      left = if at < sharing { openings[0].from } else { from }
      length = to - left + 300 + rng.below(2) * rng.below(300)
      lots.push(Lot { length, height: 200, count: 1 })
    }
  }

  sizes = match rng.below(3) {
    0 => List.filled(1, 440)
    1 => [440, 365, 327, 290]
    else => List.filled_by(100, _ => rng.between(250, 700))
  }

  var lacking = stone_to_order(openings) - lots.sum(lot => Int(lot.length))
  while lacking > 0 {
    lots.push(Lot { length: sizes[rng.below(sizes.size)], height: 200, count: 1 })
    lacking -= lots[lots.size - 1].length
  }

  front(200, 100, openings, lots, edit rng)
}

// Adds halves of the blocks in the job's last lot.
pub fn with_halves(job: Job, count: Int) -> Job {
  blocks = job.lots[job.lots.size - 1]
  Job { ..job, lots: job.lots + [Lot { ..blocks, length: (blocks.length - 10) / 2, count }] }
}

// Returns a front whose short stones can't be cut short enough to start a bond, so the ends of its
// piers take long ones. It has few of those to spare.
pub fn scarce_front(seed: u64) -> Job {
  var job = block_front(seed), rng = random.new(seed)
  blocks = job.lots.pop() else panic("a front has blocks")
  long = rng.between(46, 50)
  job.lots.push(Lot {
    ..blocks,
    length: 215,
    count: (blocks.length * blocks.count - 590 * long) / 215,
  })

  job.lots.push(Lot { ..blocks, length: 590, count: long })
  Job { ..job, stagger: 75, shortest: 150 }
}

pub fn mirrored(job: Job) -> Job {
  openings = job.openings.map(each => Opening {
    ..each,
    from: job.length - each.to,
    to: job.length - each.from,
  })

  Job { ..job, openings }
}

// Returns a wall of one size of brick or block, with a stagger of up to nearly half its length.
pub fn brick_wall(seed: u64) -> Job {
  var rng = random.new(seed)
  (brick, height) = [(215, 65), (290, 140), (440, 215)][rng.below(3)]
  (length, courses) = (rng.between(3000, 9000), rng.between(8, 16))
  (thinnest_joint, thickest_joint) = pick_joints(edit rng)
  Job {
    length,
    heights: List.filled(courses, Length(height)),
    thinnest_joint,
    thickest_joint,
    stagger: brick * rng.between(25, 45) / 100,
    kerf: 4,
    shortest: 50,
    lots: [Lot { length: brick, height, count: length * courses * 5 / 4 / brick }],
  }
}

pub fn with_odd_stones(job: Job, seed: u64) -> Job {
  var rng = random.new(seed)
  odd = List.filled_by(rng.between(1, 2), _ => {
    Lot { length: rng.between(100, 800), height: job.heights[0], count: rng.between(1, 3) }
  })

  Job { ..job, lots: job.lots + odd }
}

// Returns a wall of salvaged stones in many lengths, with a tenth more than the wall needs.
pub fn salvaged_wall(seed: u64) -> Job {
  heights: List<Length> = [200, 150, 200, 150, 200, 150]
  var rng = random.new(seed), lots = List<Lot>()
  for height in heights {
    var needed = 4400
    while needed > 0 {
      length = rng.between(250, 700)
      lots.push(Lot { length, height, count: 1 })
      needed -= length + 10
    }
  }

  Job { length: 4000, heights, thinnest_joint: 8, thickest_joint: 12, stagger: 100, kerf: 4, lots }
}

// Returns a wall that's sure to have a plan: there are enough stones to saw them all to 240 mm, and
// lay them in half bond. Its unit, its joints and how closely its stones were measured all vary.
pub fn well_stocked_wall(seed: u64) -> Job {
  var rng = random.new(seed)
  per_mm = [1, 1, 10, 1000][rng.below(4)]
  measured_to = [1, 2, 5, 10][rng.below(4)]
  thinnest_joint = rng.between(0, 10)
  (length, courses) = (rng.between(1000, 6000), rng.between(1, 6))
  lots = List.filled_by(courses * (length / 240 + 2), _ => {
    stone_length = rng.between(250 * per_mm, 700 * per_mm).round_up(measured_to)
    Lot { length: stone_length, height: 200 * per_mm, count: 1 }
  })

  Job {
    length: length * per_mm,
    heights: List.filled(courses, Length(200 * per_mm)),
    thinnest_joint: thinnest_joint * per_mm,
    thickest_joint: (thinnest_joint + [0, 0, 1, 4][rng.below(4)]) * per_mm,
    stagger: rng.between(0, 100) * per_mm,
    kerf: 4 * per_mm,
    lots,
  }
}

// Returns the text of a job whose two doors have a lintel each, and a pier this wide between them.
pub fn twin_doors(pier: Int) -> Text {
  "length {2100 + pier}\ncourses 200 150\njoint 10 10\nstagger 100\nkerf 4\n"
    + "opening 150 1050 1 1 150\nopening {1050 + pier} {1950 + pier} 1 1 150\n"
    + "stone 150 200 2\nstone {pier} 200 1\nstone 1200 150 2\n"
}

fn front(
  height: Int,
  stagger: Int,
  take openings: List<Opening>,
  take lots: List<Lot>,
  edit rng: Rng,
) -> Job {
  (thinnest_joint, thickest_joint) = pick_joints(edit rng)
  Job {
    length: front_length,
    heights: List.filled(front_courses, Length(height)),
    thinnest_joint,
    thickest_joint,
    stagger,
    kerf: 4,
    lots,
    openings,
  }
}

// Places a front's next opening to the right of these.
fn next_jambs(openings: [Opening], least_pier: Int, least_width: Int, edit rng: Rng) -> (Int, Int) {
  from = (openings.last()?.to else 0) + rng.between(least_pier, 1300)
  (from, from + rng.between(least_width, 1200))
}

// Returns a quarter more length of stone than a front with these openings needs.
fn stone_to_order(openings: [Opening]) -> Int {
  open = openings.sum(each => (each.to - each.from) * (each.last + 1 - each.first))
  (front_courses * front_length - open) * 5 / 4
}

fn pick_joints(edit rng: Rng) -> (Int, Int) { [(8, 12), (10, 10), (5, 15)][rng.below(3)] }
