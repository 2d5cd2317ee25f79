// Walls of real size, each with a plan that's known in advance. The wall is laid first, and the job
// is then written to fit it, with little or nothing to spare. So whatever the planner rules out, it
// mustn't rule out this plan. It calls nothing of the real planner's.
import random { Rng }
import ./job { Job, Length, Lot, Opening }
import ./plan { Piece, Plan, Stone }

pub data Wall { job: Job, plan: Plan }

// The habits of the mason who lays the wall.
data Style {
  sizes: List<Int>,   // The usual lengths of stone.
  joints: List<Int>,  // The widths of joint to choose from.
  cut_chance: F64,    // How often an unusual length is sawn, and doesn't just happen to be on hand.
}

// Returns a wall of up to 8 m and 12 courses. It may be of a few sizes of block, or of salvaged
// stones in dozens of sizes.
pub fn wall(seed: u64, has_openings: Bool = false) -> Wall {
  var rng = random.new(seed)
  thinnest_joint = pick([0, 3, 8, 10], edit rng)
  usual_heights = [100, 150, 215][..rng.between(1, 3)]
  var job = Job {
    length: rng.between(600, pick([1500, 3000, 8000], edit rng)),
    heights: List.filled_by(rng.between(1, 12), _ => Length(pick(usual_heights, edit rng))),
    thinnest_joint,
    thickest_joint: thinnest_joint + pick([0, 1, 4, 10], edit rng),
    stagger: pick([0, 1, 50, 100, 100, 150, 250], edit rng),
    kerf: pick([0, 1, 4, 10], edit rng),
    lots: [],
  }

  if has_openings { job.openings = draw_openings(job, 4, edit rng) }
  style = choose_style(job, edit rng)
  plan = lay_wall(edit job, style, edit rng)
  for _ in 0..pick([0, 0, 1, 3, 30], edit rng) {
    _ = add_stone(edit job, pick(style.sizes, edit rng), pick(usual_heights, edit rng), edit rng)
  }

  sawn = plan.courses.flat_map(course => course).filter(piece => is_sawn(job, piece))
  if rng.chance(0.7) {
    job.shortest = sawn.map(piece => piece.end - piece.start).min() else 900
  }

  Wall { job, plan }
}

// Returns a small wall whose joints vary so much that one can move right past a neighbor's.
pub fn loose_wall(seed: u64, has_openings: Bool = false) -> Wall {
  var rng = random.new(seed)
  (thinnest_joint, leeway) = (rng.below(3), rng.between(2, 12))
  var job = Job {
    length: rng.between(20, 120),
    heights: List.filled_by(rng.between(1, 5), _ => Length(rng.between(1, 2))),
    thinnest_joint,
    thickest_joint: thinnest_joint + leeway,
    stagger: rng.below(4),
    kerf: 1,
    lots: [],
  }

  if has_openings { job.openings = draw_openings(job, 4, edit rng) }
  style = Style {
    sizes: List.filled_by(rng.between(1, 5), _ => rng.between(1, 25)),
    joints: List.filled_by(rng.between(2, 6), _ => thinnest_joint + rng.between(0, leeway)),
    cut_chance: 0.5,
  }

  plan = lay_wall(edit job, style, edit rng)
  Wall { job, plan }
}

// A test that calls this runs on both kinds of wall, with openings and without.
pub fn any_wall(seed: u64) -> Wall {
  has_openings = each(false, true)
  if each(false, true) { loose_wall(seed, has_openings) } else { wall(seed, has_openings) }
}

// Returns from one to `most` openings that a job may have. Some are as narrow as a joint, and some
// bearings reach as far as they can.
pub fn draw_openings(job: Job, most: Int, edit rng: Rng) -> List<Opening> {
  var openings = List<Opening>()
  for _ in 0..rng.between(1, most) {
    (from, first) = (rng.between(1, job.length - 2), rng.below(job.heights.size))
    width = rng.between(1, 1 + pick([job.thickest_joint, job.length / 3, job.length / 3], edit rng))
    (to, last) = (min(from + width, job.length - 1), rng.between(first, job.heights.size - 1))
    is_apart = openings.all(other => {
      other.to < from or to < other.from or other.last + 1 < first or last + 1 < other.first
    })

    if is_apart { openings.push(Opening { from, to, first, last }) }
  }

  for at, opening in copy openings {
    if opening.last + 1 == job.heights.size or rng.chance(0.4) { continue }
    var room = min(opening.from, job.length - opening.to)
    for other_at, other in openings {
      if other_at != at and other.first <= opening.last + 1 and other.last >= opening.last {
        room = min(room, max(other.from - opening.to, opening.from - other.to))
      }
    }

    openings[at].bearing = min(room, rng.between(1, 1 + job.length / 8))
  }

  openings
}

// Lays the job's courses, and adds the stones that they take to the job.
fn lay_wall(edit job: Job, style: Style, edit rng: Rng) -> Plan {
  var plan = Plan { courses: [] }
  for c, height in copy job.heights {
    var course = List<Piece>()
    for (start, end) in mark_out(job, style, c, plan.courses.last() else [], edit rng) {
      length = choose_stone(job, style, end - start, edit rng)
      course.push(Piece { stone: add_stone(edit job, length, height, edit rng), start, end })
    }

    plan.courses.push(course)
  }

  plan
}

// Returns the same job in a finer unit.
pub fn magnified(job: Job, times: Int) -> Job {
  Job {
    ..job,
    length: job.length * times,
    thinnest_joint: job.thinnest_joint * times,
    thickest_joint: job.thickest_joint * times,
    stagger: job.stagger * times,
    kerf: job.kerf * times,
    shortest: job.shortest_cut() * times,
    lots: job.lots.map(lot => Lot { ..lot, length: lot.length * times }),
    openings: job.openings.map(opening => Opening {
      ..opening,
      from: opening.from * times,
      to: opening.to * times,
      bearing: opening.bearing.map(bearing => Length(bearing * times)),
    }),
  }
}

// Returns a job's text, as a mason might write it.
pub fn job_text(job: Job) -> Text {
  var text = "joint {job.thinnest_joint} {job.thickest_joint}\nlength {job.length}\n"
  for lot in job.lots {
    text.add("stone {lot.length} {lot.height}")
    text.add(if lot.count == 1 { "  # just one\n" } else { " {lot.count}\n" })
  }

  for opening in job.openings {
    text.add("opening {opening.from} {opening.to} {opening.first + 1} {opening.last + 1}")
    text.add(if opening.bearing is some(bearing) { " {bearing}\n" } else { "\n" })
  }

  text.add("courses {job.heights.map(height => "{height}").join(" ")}\n")
  if job.shortest is some(length) { text.add("shortest {length}\n") }
  text + "kerf {job.kerf}\nstagger {job.stagger}"
}

// The cuts in each course, from the bottom up.
pub fn Wall.cuts(self) -> List<Int> {
  @plan.courses.map(course => course.count(piece => is_sawn(@job, piece)))
}

fn is_sawn(job: Job, piece: Piece) -> Bool {
  piece.end - piece.start < job.lots[piece.stone.lot].length
}

fn pick(choices: [Int], edit rng: Rng) -> Int { choices[rng.below(choices.size)] }

fn choose_style(job: Job, edit rng: Rng) -> Style {
  (thinnest, thickest) = (Int(job.thinnest_joint), Int(job.thickest_joint))
  Style {
    sizes: List.filled_by(pick([1, 2, 3, 6, 15, 40], edit rng), _ => rng.between(150, 700)),
    joints: match rng.below(3) {
      0 => [thinnest]
      1 => [thickest]
      else => List.filled_by(thickest - thinnest + 1, extra => thinnest + extra)
    },
    cut_chance: [0.0, 0.2, 1.0][rng.below(3)],
  }
}

// Returns where each piece of a course starts and ends. A joint that's too near one below, or an
// opening, is moved until it's only just clear.
fn mark_out(job: Job, style: Style, c: Int, below: [Piece], edit rng: Rng) -> List<(Int, Int)> {
  var places = List<(Int, Int)>(), start = 0
  loop {
    joint = pick(style.joints, edit rng)
    var end = start + pick(style.sizes, edit rng), step = pick([-1, 1], edit rng)
    while not is_clear(job, c, below, end, end + joint) {
      if end == start + 1 { step = 1 }
      end += step
    }

    ahead = job.openings.filter(each => each.first <= c <= each.last and start < each.from)
    if ahead.min_by(each => each.from) is some(opening) and end + joint >= opening.from {
      places.push((start, Int(opening.from)))
      start = opening.to
      continue
    }

    if end + joint >= job.length { return places + [(start, Int(job.length))] }
    places.push((start, end))
    start = end + joint
  }
}

fn is_clear(job: Job, c: Int, below: [Piece], left: Int, right: Int) -> Bool {
  for opening in job.openings {
    if c == opening.last + 1 and opening.bearing is some(bearing) {
      if right > opening.from - bearing and left < opening.to + bearing { return false }
    }
  }

  if job.stagger == 0 { return true }
  for opening in job.openings.filter(each => c == each.first - 1 or c == each.last + 1) {
    for jamb in [opening.from, opening.to] {
      if left - jamb < job.stagger and jamb - right < job.stagger { return false }
    }
  }

  for i in 1..below.size {
    if left - below[i].start < job.stagger and below[i - 1].end - right < job.stagger {
      is_jamb =
        job.openings.any(each => each.first < c <= each.last + 1 and each.to == below[i].start)
      if not is_jamb { return false }
    }
  }

  true
}

// Returns the length of the stone that a piece comes from. Some only just leave room for the saw.
fn choose_stone(job: Job, style: Style, piece_length: Int, edit rng: Rng) -> Int {
  if style.sizes.has(piece_length) or not rng.chance(style.cut_chance) { return piece_length }
  least = piece_length + max(job.kerf, 1)
  if rng.chance(0.3) { return least }
  style.sizes.filter(size => size >= least).min() else least
}

// Adds a stone to the job. Now and then, stones of one size are split between lots.
fn add_stone(edit job: Job, length: Int, height: Int, edit rng: Rng) -> Stone {
  same_size = job.lots.find_last_where(lot => lot.length == length and lot.height == height)
  if same_size is some(lot) and rng.chance(0.9) {
    job.lots[lot].count += 1
    return Stone { lot, unit: job.lots[lot].count - 1 }
  }

  job.lots.push(Lot { length, height, count: 1 })
  Stone { lot: job.lots.size - 1, unit: 0 }
}
