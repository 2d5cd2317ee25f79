// A search that lays some of a draft's courses, and leaves the others as they are. It's exhaustive
// with the default settings, but saving lintels or checking laps drops moves that may lead to a
// plan.
//
// It adds one stone at a time, and chooses three things for it: its size, whether it's cut, and
// which joints of the neighboring courses its own joint falls between. Exact positions are left to
// the ruler, and are only settled once all the courses are full.
//
// The proof that an exhaustive search misses nothing takes any sound layout as its goal. Every
// shortcut has to leave the goal's next stone among the moves, and going back has to reach that
// move in the end.
import random { Rng }
import ./budget { Budget }
import ./draft { Draft, Kind, Laid, Pile, have_distinct_sorted_lengths, total_worth }
import ./forecast { Forecast, can_lay }
import ./job { Job, Length }
import ./outline { Lintel, Outline, encloses, has_joint, stretch_at }
import ./outlook { are_disjoint_rightward, can_make, is_joint }
import ./plan { Piece, Plan }
import ./proofs/stock
import ./ruler { Checkpoint, Mark, Places, Ruler, State, origin }
import ./rules { cuts_in, total_cuts }
import ./span { Span, exactly }

part lintel_guess
part row
part settle
part proofs/slots
part proofs/stage
part proofs/moves
part proofs/making
part proofs/choices
part proofs/start

// Which course gets the next stone. Going upward finds a shortage of stones sooner, and going
// across finds a clash between joints sooner.
pub type Order = upward | across

// Which pieces have to be long enough to bridge a joint, if they lie between two. A shorter one may
// save a cut, but then one stone of each neighbor has to span it and both of its joints.
pub type Laps = unchecked | whole_stones | every_piece

// Ways to steer the search, for a caller that wants a plan and not a proof that there's none.
pub data Settings {
  saves_lintels: Bool = false,  // Whether to drop the moves that seem to take a lintel's stone.
  laps: Laps = :unchecked,
  is_thrifty: Bool = false,  // Whether to try shorter stones first, even if they take more cuts.
}

// No setting drops a plan. Thrift only changes the order of the moves.
pub spec fn Settings.are_exhaustive(self) -> Bool { not @saves_lintels and @laps is :unchecked }

pub data Request {
  courses: [Size],  // The unlaid courses to lay.
  most_cuts: Int?,  // The cuts allowed in all of those together, if there's a limit.
  order: Order,
  settings: Settings = Settings {},
}

// The plan is sound, and from course `first` up it has the request's outlines, within its cuts.
pub spec fn Request.is_met_in(self, job: Job, wall: [Outline], plan: Plan, first: Int) -> Bool {
  rules.is_sound(job, plan)
    and @settings.are_exhaustive()
    and 0 <= first <= job.heights.size - @courses.size
    and (every at, course in @courses {
      course == @courses[0] + at
        and wall.get(course) is some(shape)
        and shape.describes(job, first + at)
    })
    and if @most_cuts is some(most) {
      total_cuts(job, plan.courses[first..first + @courses.size]) <= most
    } else {
      true
    }
}

// `found` has the stones for each course of the request. `no_way` is a proof that there are none,
// if the settings are exhaustive.
pub type Outcome = found(List<List<Laid>>) | no_way

// One way to add a stone to a row.
data Move {
  kind: Size,
  is_cut: Bool,
  gaps: Gaps?,  // Where its joint goes. This is none for a stone that ends its stretch.
  room: Span,  // Where the job's openings allow its end, and any joint.
  reach: Int,  // The furthest that the next stone could start. At the end, it's the wall's cover.
  least_cuts: Int,  // The fewest cuts that the whole row can have after this move.
  waste: Int,  // The cover that the stone is sure not to use.
  rank: Int,  // Among moves that are otherwise as good, the lowest is tried first.
}

// The moves that are still to be tried at one point in the search, with the best last.
data Choice {
  row: Size,
  moves: List<Move>,
  checkpoint: Checkpoint,
  is_made: Bool = false,
  before: ProofOnly<Stage>,  // This is the search as it was when the moves were listed.
}

type Search {
  job: read Job,
  order: Order,
  settings: Settings,
  most_cuts: Int?,
  piles: List<Pile>,  // These are copies of the piles that the open rows draw on.
  rows: List<Row>,    // The open rows come first, and then their laid neighbors.
  open_count: Size,
  ruler: Ruler,
  unlaid: Unlaid = Unlaid {},
}

// Rough prices in steps, so that a step takes about the same time wherever it's spent.
const choice_steps = 20
const move_steps = 4

pub fn run(
  job: Job,
  draft: Draft,
  request: Request,
  edit rng: Rng,
  edit budget: Budget,
) -> Outcome {
  // With nothing laid, it only says `no_way` if no sound plan has a band like the one asked for.
  claim every plan: Plan, first: Int {
    if succeeds
        and draft.is_untouched(job)
        and request.is_met_in(job, draft.outlines, plan, first) {
      result is :found(_)
    }
  }

  var search = Search.new(job, draft, request)
  prove every plan: Plan, first: Int {
    if draft.is_untouched(job) and request.is_met_in(job, draft.outlines, plan, first) {
      any goal: Goal { search.stage().is_heading_for(goal) }
    }
  } by {
    heads_for_band(search.stage(), job, draft.outlines, request, plan, first)
  }

  budget.spend(search.size())
  search.unlaid = search.find_unlaid(draft, request.courses, edit rng, edit budget)
  if not search.estimate_rows(edit budget) { return :no_way }
  if not search.fill_rows(edit rng, edit budget) { return :no_way }
  :found(List.filled_by(search.open_count, row => search.settle(row, edit budget)))
}

fn Search.new(job: Job, draft: Draft, request: Request) -> Search {
  claim every row in result.rows { row.stones.is_empty() }
  claim if is_band(job, draft, request.courses) {
    result.stage().is_start_of(job, draft.outlines, request)
  }

  spec is_bare = is_band(job, draft, request.courses)
  var ruler = Ruler.new(), rows = List<Row>(), piles = List<Pile>()
  var row_of = Map<Int, Size>(), copied = Map<Size, Size>()
  for at, course in request.courses {
    invariant rows.size == at and are_listed(row_of, request.courses)
    invariant every row in rows { row.is_blank() and row.below is none and row.above is none }
    invariant every original, pile in copied {
      pile < piles.size and draft.piles.get(original) == piles[pile]
    }

    invariant if is_bare {
      are_set_up(job, draft.outlines, request.courses[..at], piles, rows)
    }

    pile = copied.get_or_insert(draft.pile_of[course], piles.size)
    if pile == piles.size { piles.push(draft.piles[draft.pile_of[course]]) }
    row_of[course] = rows.size
    rows.push(Row { pile, outline: draft.outlines[course] })
  }

  spec bare_ruler = ruler.state()

  // With no stagger, joints may line up, so no course has to know of its neighbors.
  if job.stagger > 0 {
    for at, course in request.courses {
      invariant rows.size >= request.courses.size and are_listed(row_of, request.courses)
      invariant if is_bare {
        are_set_up(job, draft.outlines, request.courses, piles, rows)
          and have_neighbors(job, request.courses.size, rows)
          and ruler.state() == bare_ruler
      }

      for neighbor in [course - 1, course + 1] {
        if not row_of.has(neighbor) and draft.courses.get(neighbor) is some(stones) {
          row_of[neighbor] = rows.size
          rows.push(Row.laid(draft.outlines[neighbor], stones, edit ruler))
        }
      }

      rows[at].below = row_of.get(course - 1)
      rows[at].above = row_of.get(course + 1)
    }
  }

  Search {
    job,
    order: request.order,
    settings: request.settings,
    most_cuts: request.most_cuts,
    piles,
    rows,
    open_count: request.courses.size,
    ruler,
  }
}

// The steps that it took to set the search up.
fn Search.size(self) -> Int {
  @piles.sum(pile => pile.kinds.size) + @rows.sum(row => choice_steps + row.joints.size)
}

// Gives each row a first lower bound on its cuts. Returns false if one of them can't be laid.
fn Search.estimate_rows(edit self, edit budget: Budget) -> Bool {
  proved require every row in @rows { row.stones.is_empty() }
  claim every goal: Goal {
    if succeeds and (old self).stage().is_heading_for(goal) {
      result and @stage().is_heading_for(goal)
    }
  }

  // The first row is left out, since its first move works out the same thing.
  for row in 1..@open_count {
    invariant @open_count == old @open_count and every each in @rows { each.stones.is_empty() }
    invariant every goal: Goal {
      if (old self).stage().is_heading_for(goal) { @stage().is_heading_for(goal) }
    }

    spec before = @stage()
    estimate = @forecast(row, edit budget).cuts_needed(0, exactly(0))
    prove every goal: Goal {
      if before.is_heading_for(goal) {
        estimate is some(cuts) and cuts <= cuts_in(@job, goal.course(row))
      }
    } by {
      outline.ends_are_filled(before.rows[row].outline.stretches, goal.course(row))
    }

    @rows[row].first_estimate = estimate else return false
    prove every goal: Goal, places: Places {
      if before.follows(goal, places) { @stage().follows(goal, places) }
    } by {
      estimate_is_safe(before, @stage(), goal, places, row)
    }
  }

  true
}

// Adds stones until every open row is full. Returns false if there's no way to.
fn Search.fill_rows(edit self, edit rng: Rng, edit budget: Budget) -> Bool {
  claim every goal: Goal {
    if succeeds and (old self).stage().is_heading_for(goal) { result }
  }

  var choices = List<Choice>()
  while @next_row() is some(row) {
    // The search can always go back through its choices, and one of them still leads to each goal
    // that it has turned away from.
    invariant @stage().is_reached_by(choices) and are_made(choices)
    invariant every goal: Goal {
      if (old self).stage().is_heading_for(goal) {
        @stage().is_heading_for(goal) or lead_to(choices, goal)
      }
    }

    @add_choice(row, edit choices, edit rng, edit budget)
    if not @advance(edit choices, edit budget) { return false }
  }

  true
}

// Adds the choice of a row's next stone, with none of its moves made yet.
fn Search.add_choice(
  edit self,
  row: Size,
  edit choices: List<Choice>,
  edit rng: Rng,
  edit budget: Budget,
) {
  proved require @stage().is_reached_by(choices), are_made(choices), @stage().has_room(row)
  claim if succeeds { @stage().is_reached_by(choices) }
  claim every goal: Goal {
    if succeeds and ((old self).stage().is_heading_for(goal) or lead_to(old choices, goal)) {
      lead_to(choices, goal)
    }
  }

  moves = @moves(row, edit rng, edit budget)
  choices.push(Choice { row, moves, checkpoint: @ruler.checkpoint(), before: proof_only(@stage()) })
}

// Returns the row to add a stone to, or none if all are full.
fn Search.next_row(self) -> Size? {
  claim if result is some(row) { @stage().has_room(row) }

  open_rows = @rows[..@open_count]
  if @order is :upward { return open_rows.find_where(row => not row.is_full()) }

  if open_rows.all(row => row.is_full()) { return none }
  open_rows.find_min_by(row => (row.is_full(), row.reach()))
}

// The most cuts that this row may have, given those that the other rows are sure to need.
fn Search.cuts_allowed(self, row: Size) -> Int {
  claim every goal: Goal {
    if @stage().is_heading_for(goal) and row < @open_count {
      cuts_in(@job, goal.course(row)) <= result
    }
  } by {
    cuts_are_allowed(@stage(), goal, row)
  }

  most_cuts = @most_cuts else return Int.max_value()
  most_cuts - (@rows[..@open_count].sum(each => each.least_cuts()) - @rows[row].least_cuts())
}

fn Search.forecast(self, row: Size, edit budget: Budget) -> Forecast {
  claim every goal: Goal {
    if succeeds
        and @stage().is_heading_for(goal)
        and row < @open_count
        and @rows[row].stones.is_empty() {
      result.foresees(@job, @rows[row].outline.stretches, goal.course(row))
    }
  }

  kinds = @piles[@rows[row].pile].kinds
  lengths = kinds.filter(kind => kind.free > 0).map(kind => kind.length)
  wall = Span { low: 0, high: @job.length }
  slots = @slots(row, wall, wall)
  budget.spend(kinds.size + move_steps * slots.size + @open_count)
  spans = merged(slots)
  prove every goal: Goal {
    if @stage().is_heading_for(goal) and row < @open_count and @rows[row].stones.is_empty() {
      can_lay(@job, @rows[row].outline.stretches, lengths, spans, goal.course(row))
    }
  } by {
    course_can_be_laid(self, goal, row, lengths, slots, spans)
  }

  Forecast.new(@job, @rows[row].outline.stretches, lengths, spans, @cuts_allowed(row), edit budget)
}

// Lists every move in this row that might lead to a plan, with the most promising last.
fn Search.moves(edit self, at: Size, edit rng: Rng, edit budget: Budget) -> List<Move> {
  claim @stage().is_like((old self).stage()) and @stage().marks == (old self).stage().marks
  claim every goal: Goal {
    if succeeds and (old self).stage().is_heading_for(goal) and (old self).stage().has_room(at) {
      @stage().is_heading_for(goal) and @stage().offers_next(goal, at, result)
    }
  }

  if @rows[at].stones.is_empty() { @rows[at].forecast = @forecast(at, edit budget) }
  proof same_goals((old self).stage(), @stage())
  var moves = @list_moves(at, edit rng, edit budget)
  @favor_lintels(at, edit moves, edit budget)
  moves
}

// Like `moves`, for a row whose forecast is up to date.
fn Search.list_moves(self, at: Size, edit rng: Rng, edit budget: Budget) -> List<Move> {
  claim every goal: Goal {
    if succeeds
        and @stage().is_heading_for(goal)
        and @stage().has_room(at)
        and @rows[at].foresees(@job, goal.course(at)) {
      @stage().offers_next(goal, at, result)
    }
  }

  row = @rows[at]
  pile = @piles[row.pile]
  prove every goal: Goal {
    if @stage().is_heading_for(goal) and @stage().has_room(at) { pile.kinds.size > 0 }
  } by {
    stone_is_free(@stage(), goal, at, row.stones.size)
  }

  longest = pile.kinds.last() else return []
  start = @ruler.span(row.next_start())
  range = start.plus(Span { low: 1, high: longest.length })
  stretch = row.outline.stretches[row.stretch()]
  slots = @slots(at, stretch, range)
  cuts_allowed = @cuts_allowed(at)

  var moves = List<Move>()
  moves.reserve(pile.kinds.size)
  for index, kind in pile.kinds {
    invariant @stage().lists_steps(at, slots, cuts_allowed, moves, (index, 0, 0))

    if kind.free == 0 { continue }
    for sawing, is_cut in [false, true] {
      invariant @stage().lists_steps(at, slots, cuts_allowed, moves, (index, sawing, 0))

      lengths = @piece_lengths(kind.length, is_cut)
      if lengths.is_empty() { continue }

      ends = start.plus(lengths)
      for position in 0..slots.size + 1 {
        invariant @stage().lists_steps(at, slots, cuts_allowed, moves, (index, sawing, position))

        slot = slots.get(position)  // The last, which is none, stands for the stretch's end.
        (reach, cuts_after) = @landing(row, stretch, ends, slot) else continue
        least_cuts = max(row.least_cuts(), row.cuts + Int(is_cut) + cuts_after)
        covered_to = if slot is none { stretch.high + @job.thickest_joint } else { reach }
        waste = @job.cover(kind.length) - (covered_to - row.reach())
        if least_cuts > cuts_allowed or waste > pile.spare { continue }

        // Plentiful sizes tend to come first, which keeps the pile varied for the later courses.
        rank = if is_cut { rng.below(waste + kind.length) } else { rng.below(1 << 40) / kind.free }
        (gaps, room) = (slot?.gaps, slot?.room else exactly(stretch.high))
        moves.push(Move { kind: index, is_cut, gaps, room, reach, least_cuts, waste, rank })
      }
    }
  }

  budget.spend(
    choice_steps + @open_count + pile.kinds.size * (1 + slots.size) + move_steps * moves.size
  )
  prove every goal: Goal, places: Places {
    if @stage().follows(goal, places)
        and @stage().has_room(at)
        and row.foresees(@job, goal.course(at)) {
      @stage().offers_next(goal, at, moves)
    }
  } by {
    next_is_listed(self, goal, places, at, range, slots, cuts_allowed, moves)
  }

  moves.sort_by(move => (@merit(move), not move.is_cut, -move.rank))
  moves
}

// The moves with the most merit are tried first.
fn Search.merit(self, move: Move) -> (Int, Int) {
  (if @settings.is_thrifty { -move.kind } else { 0 }, -move.least_cuts)
}

fn Search.piece_lengths(self, stone_length: Int, is_cut: Bool) -> Span {
  if not is_cut { return exactly(stone_length) }
  Span { low: @job.shortest_cut(), high: @job.longest_cut(stone_length) }
}

// Says what follows a stone that ends somewhere in `ends`, with its joint in this slot: its
// reach, and the fewest cuts after it. Returns none if it can't end there.
fn Search.landing(self, row: Row, stretch: Span, ends: Span, slot: Slot?) -> (Int, Int)? {
  span = slot?.span else {
    if stretch.high < ends.low or stretch.high > ends.high { return none }
    next = row.outline.start_after(@job, row.stretch())
    if row.stretch() + 1 == row.outline.stretches.size { return (next, 0) }
    return (next, try row.forecast.cuts_needed(row.stretch() + 1, exactly(next)))
  }

  if ends.within(span).is_empty() { return none }
  next_starts = ends.within(span).plus(@job.joint_widths()).within(span)
  if next_starts.is_empty() { return none }
  (next_starts.high, try row.forecast.cuts_needed(row.stretch(), next_starts))
}

// Makes the next move that fits, going back to earlier choices as the later ones run out. Returns
// false if every move has been tried.
fn Search.advance(edit self, edit choices: List<Choice>, edit budget: Budget) -> Bool {
  proved require @stage().is_reached_by(choices)
  claim if succeeds and result { @stage().is_reached_by(choices) and are_made(choices) }

  // No goal is skipped: either its move has just been made, or it's still to come.
  claim every goal: Goal {
    if succeeds and lead_to(old choices, goal) {
      result and (@stage().is_heading_for(goal) or lead_to(choices, goal))
    }
  }

  while edit choices.last() is some(choice) {
    invariant @stage().is_reached_by(choices)
    invariant every goal: Goal {
      if lead_to(old choices, goal) { lead_to(choices, goal) }
    }

    @go_back(edit choice)
    if choice.moves.is_empty() {
      choices.pop()
      prove if choices.last() is some(last) { @stage().comes_after(last) }
    } else {
      @try_next(edit choice, edit budget)
      if choice.is_made { return true }
    }
  }

  false
}

// Puts everything back as it was before this choice.
fn Search.go_back(edit self, edit choice: Choice) {
  proved require @stage().comes_after(choice), choice.checkpoint.marks(choice.before.marks)
  claim @stage().resumes(choice.before, choice.row) and @stage().marks == choice.before.marks
  claim identical(choice, Choice { ..old choice, is_made: false })

  if choice.is_made {
    @take_back(choice.row)
    choice.is_made = false
  }

  @ruler.undo(choice.checkpoint)
}

// Tries the best move that's left in this choice.
fn Search.try_next(edit self, edit choice: Choice, edit budget: Budget) {
  proved require @stage().resumes(choice.before, choice.row), @stage().marks == choice.before.marks
  claim @stage().comes_after(choice)
  claim choice.row == old choice.row
    and choice.checkpoint == old choice.checkpoint
    and choice.before == old choice.before
  claim every goal: Goal {
    if (old choice).leads_to(goal) {
      choice.leads_to(goal) or (choice.is_made and @stage().is_heading_for(goal))
    }
  }

  move = choice.moves.pop() else panic("a spent choice is dropped")
  steps_before = @ruler.steps
  choice.is_made = @make(choice.row, move)
  proof move_is_tried_afresh(
    choice.before,
    (old self).stage(),
    @stage(),
    choice.row,
    move,
    choice.is_made,
  )
  budget.spend(move_steps + @ruler.steps - steps_before)
}

// Returns false if the move doesn't fit, and then only the ruler has changed.
fn Search.make(edit self, at: Size, move: Move) -> Bool {
  claim @stage().has_tried((old self).stage(), at, move, result)

  // A goal's next move always fits.
  claim every goal: Goal {
    if (old self).stage().is_heading_for(goal) and (old self).stage().is_next(goal, at, move) {
      result and @stage().is_heading_for(goal)
    }
  } by {
    next_is_made((old self).stage(), @stage(), goal, at, move, result)
  }

  proof ruler.extends_itself(@ruler.state())
  start = @rows[at].next_start()
  end = @ruler.add_mark(move.room)
  length = @piles[@rows[at].pile].kinds[move.kind].length
  if not @ruler.tie(start, end, @piece_lengths(length, move.is_cut)) { return false }

  next = @ruler.add_mark(if move.gaps is none { exactly(move.reach) } else { move.room })
  if move.gaps is some(gaps) {
    joint = Joint { left: end, right: next, after: @rows[at].stones.size }
    fits = @ruler.tie(joint.left, joint.right, @job.joint_widths())
      and @keep_clear(joint, @rows[at].below, gaps.below)
      and @keep_clear(joint, @rows[at].above, gaps.above)
      and (@settings.laps is :unchecked or @leave_lap(at, move, end))
    if not fits { return false }
    @rows[at].joints.push(joint)
  }

  edit row = @rows[at]
  row.stones.push(Placed { move, start, end, next })
  row.cuts += Int(move.is_cut)
  @piles[row.pile].kinds[move.kind].free -= 1
  @piles[row.pile].spare -= move.waste
  true
}

fn Search.take_back(edit self, at: Size) {
  claim every before: Stage {
    if (old self).stage().is_one_past(before, at) { @stage().resumes(before, at) }
  }

  edit row = @rows[at]
  placed = row.stones.pop() else panic("a move that was made left a stone")
  move = placed.move
  if move.gaps is not none { row.joints.pop() }
  row.cuts -= Int(move.is_cut)
  @piles[row.pile].kinds[move.kind].free += 1
  @piles[row.pile].spare += move.waste
}
