import random
import ./job_file
import ./model
import ./planted { Wall }
import ./rules

// Lays the courses in the draft, and returns whether there was a way.
fn lay(job: Job, edit draft: Draft, request: Request) -> Bool {
  var rng = random.new(1), budget = Budget.new(1_000_000_000)
  :found(courses) = run(job, draft, request, edit rng, edit budget) else return false
  for i, course in request.courses { draft.lay(job, course, courses[i]) }
  true
}

test "finds a plan exactly when the model has one within the cuts allowed" (
  seed: u64,
  order: Order,
) {
  job = model.tiny_job(seed, has_openings: each(false, true))
  fewest = model.fewest_cuts(job)
  var draft = Draft.new(job)
  courses = draft.all_courses()
  if fewest is some(cuts) {
    expect not lay(job, edit draft, Request { courses, most_cuts: cuts - 1, order })
    expect lay(job, edit draft, Request { courses, most_cuts: cuts, order })
    expect rules.check(job, draft.to_plan(job))
    expect draft.to_plan(job).cut_count(job) == cuts
  } else {
    expect not lay(job, edit draft, Request { courses, most_cuts: none, order })
  }
}

test "any courses of a plan can be laid again between the others" (
  seed: u64,
  order: Order,
  is_lifted: [Bool; 4],
) {
  job = model.tiny_job(seed, has_openings: each(false, true))
  var draft = Draft.new(job)
  if not lay(job, edit draft, Request { courses: draft.all_courses(), most_cuts: none, order }) {
    return
  }

  courses = draft.all_courses().filter(course => is_lifted[course])
  most_cuts = courses.sum(course => draft.cuts_in(course))
  for course in courses { _ = draft.lift(job, course) }
  expect lay(job, edit draft, Request { courses, most_cuts, order })
  expect rules.check(job, draft.to_plan(job))
}

// Returns the draft of a planted wall, with every course laid.
fn draft_of(wall: Wall) -> Draft {
  var draft = Draft.new(wall.job)
  for course, pieces in wall.plan.courses {
    stones = pieces.map(piece => {
      length = wall.job.lots[piece.stone.lot].length
      kind = draft.piles[draft.pile_of[course]].kinds.find_where(kind => kind.length == length)
        else panic("every lot has a kind")
      Laid { kind, start: piece.start, end: piece.end }
    })

    draft.lay(wall.job, course, stones)
  }

  draft
}

// Lifts some courses, and returns those that are to be laid again. The others stay as they were,
// or else they're all lifted too, as they are when a band is searched.
fn open_up(job: Job, edit draft: Draft, edit rng: Rng) -> List<Size> {
  courses = draft.all_courses().filter(_ => rng.chance(0.7))
  for course in if rng.chance(0.5) { draft.all_courses() } else { courses } {
    _ = draft.lift(job, course)
  }

  courses
}

// Whether a row's newest stone is the one that `whole` has there, between the same joints.
fn Search.follows(self, whole: Draft, row: Size, course: Size) -> Bool {
  at = @rows[row].stones.size - 1
  (move, laid) = (@rows[row].stones[at].move, whole.courses[course][at])
  is_cut = laid.end - laid.start < whole.piles[whole.pile_of[course]].kinds[laid.kind].length
  gaps = Gaps {
    below: @joints_passed(@rows[row].below, whole.courses.get(course - 1) else [], laid.end),
    above: @joints_passed(@rows[row].above, whole.courses.get(course + 1) else [], laid.end),
  }

  is_flush = whole.outlines[course].stretches.any(stretch => stretch.high == laid.end)
  move.kind == laid.kind
    and move.is_cut == is_cut
    and move.room.low <= laid.end <= move.room.high
    and move.gaps == if is_flush { none } else { some(gaps) }
}

// How many of the joints that a neighbor has so far are to the left of a position.
fn Search.joints_passed(self, neighbor: Size?, stones: [Laid], position: Int) -> Size {
  row = neighbor else return 0
  @rows[row].joints.count(joint => stones[joint.after].end < position)
}

// Adds up to five more stones, and leaves no other moves to try for them.
fn Search.wander(edit self, edit choices: List<Choice>, edit rng: Rng, edit budget: Budget) {
  for _ in 0..5 {
    row = @next_row() else return
    move = @moves(row, edit rng, edit budget).last() else return
    checkpoint = @ruler.checkpoint()
    is_made = @make(row, move)
    choices.push(Choice { row, moves: [], checkpoint, is_made, before: proof_only(@stage()) })
    if not is_made { return }
  }
}

// A search of a real wall can't be run to its end, but it's only wrong to say `no_way` if it drops
// a plan on the way. So this cuts each wrong turn short, and sees that the planted plan is reached.
test "no shortcut drops a planted wall's plan" (seed: u64, order: Order) {
  wall = planted.wall(seed, has_openings: each(false, true))
  (job, whole) = (wall.job, draft_of(wall))
  var draft = copy whole, rng = random.new(seed), budget = Budget.new(1_000_000_000)
  courses = open_up(job, edit draft, edit rng)
  most_cuts = courses.sum(course => wall.cuts()[course])
  var search = Search.new(job, draft, Request { courses, most_cuts, order })
  expect search.estimate_rows(edit budget)

  var choices = List<Choice>()
  while search.next_row() is some(row) {
    search.add_choice(row, edit choices, edit rng, edit budget)
    depth = choices.size
    loop {
      expect search.advance(edit choices, edit budget) and choices.size == depth
      if search.follows(whole, row, courses[row]) { break }
      if rng.chance(0.05) { search.wander(edit choices, edit rng, edit budget) }
    }
  }

  for row, course in courses {
    for at, placed in search.rows[row].stones {
      span = search.ruler.span(placed.end)
      expect span.low <= whole.courses[course][at].end <= span.high
    }
  }
}

test "a search that's run to its end finds a way where a planted wall has one" (
  seed: u64,
  order: Order,
) {
  wall = planted.wall(seed, has_openings: each(false, true))
  var draft = draft_of(wall), rng = random.new(seed), budget = Budget.new(300_000)
  courses = open_up(wall.job, edit draft, edit rng)
  request = Request { courses, most_cuts: courses.sum(course => wall.cuts()[course]), order }
  outcome = run(wall.job, draft, request, edit rng, edit budget) catch _ { return }
  expect outcome is :found(_)
}

// Whether a course of 790 can be laid with so few cuts. A stone of 190 bridges a stagger of up
// to 90.
fn lays_with_laps(laps: Laps, stagger: Int, stones: Str, most_cuts: Int) -> Bool {
  job = job_file.parse("length 790\ncourses 9\njoint 10 10\nkerf 4\nstagger {stagger}\n{stones}")
  var draft = Draft.new(job)
  lay(job, edit draft, Request {
    courses: [0],
    most_cuts,
    order: :upward,
    settings: Settings { laps },
  })
}

test "laps keep a short stone to the ends of a course" {
  laps = each(Laps.all)
  expect lays_with_laps(laps, 90, "stone 190 9 4", 0)
  expect lays_with_laps(laps, 91, "stone 190 9 4", 0) == (laps is :unchecked)
  expect lays_with_laps(laps, 91, "stone 190 9 2\nstone 390 9", 0)
}

test "a short cut piece is only kept out if every piece has to leave a lap" {
  laps = each(Laps.all)
  expect lays_with_laps(laps, 150, "stone 300 9 3", 1) == (laps is not :every_piece)
}

test "joints are spread evenly" {
  job = job_file.parse("length 1630\ncourses 9\njoint 5 20\nstagger 0\nkerf 4\nstone 400 9 4")
  var draft = Draft.new(job)
  expect lay(job, edit draft, Request { courses: [0], most_cuts: 0, order: :upward })
  expect draft.courses[0].map(laid => laid.start) == [0, 410, 820, 1230]
}
