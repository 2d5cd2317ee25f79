// Keeps the long stones for the lintels that need them, by guessing how many would go without.
//
// A long stone saves cuts wherever it goes, so the search would spend it at once, and only miss it
// much later. This has to guess which openings will share a stone. So a search that has to miss
// nothing only uses it to order its moves, and the mason is never told of it. The shortage that he
// is told of is proved, in src/lintel_shortage.stet.
part of search

// The lintels that draw on the search's piles, and weren't laid when it began.
data Unlaid {
  lintels: List<Lintel> = [],  // These run from the longest to the shortest.
  row_of: List<Size?> = [],    // Each course's row, if it's open.
}

// How many lintels seem to have no stone. It's one more if a stone of `scarce` or longer is taken.
data GuessedShortage { lintels: Int = 0, scarce: Int? = none }

fn GuessedShortage.without(self, stone_length: Int) -> Int {
  @lintels + Int(@scarce is some(length) and stone_length >= length)
}

// The lintels have to run from the longest to the shortest. `counts` picks those to count.
fn guess_shortage(lintels: [Lintel], kinds: [Kind], counts: fn(Lintel) -> Bool) -> GuessedShortage {
  var shortage = GuessedShortage {}, lacking = 0, uncounted = kinds.size
  for lintel in lintels {
    if not counts(lintel) { continue }

    // This lintel and the longer ones compete for the stones that are long enough for it.
    length = lintel.length()
    lacking += 1
    while uncounted > 0 and kinds[uncounted - 1].length >= length {
      uncounted -= 1
      lacking -= kinds[uncounted].free
    }

    if lacking >= shortage.lintels {
      shortage = GuessedShortage { lintels: lacking, scarce: length }
    }
  }

  shortage
}

fn longest_first(lintels: [Lintel]) -> List<Lintel> { lintels.sorted_by(each => -each.length()) }

fn Search.find_unlaid(
  self,
  draft: Draft,
  courses: [Size],
  edit rng: Rng,
  edit budget: Budget,
) -> Unlaid {
  if @job.openings.is_empty() { return Unlaid {} }

  var all = List<Lintel>()
  for pile in @piles {
    var lintels = List<Lintel>()
    for course, outline in draft.outlines {
      if outline.height != pile.height or draft.is_laid(course) { continue }
      if outline.has_lintels() { lintels.append(outline.lintels(course)) }
    }

    share_stones(edit lintels, pile.kinds, edit rng, edit budget)
    all.append(lintels)
  }

  if all.is_empty() { return Unlaid {} }

  var row_of: List<Size?> = List.filled(draft.courses.size, none)
  for row, course in courses { row_of[course] = row }
  Unlaid { lintels: longest_first(all), row_of }
}

// Joins neighboring lintels at random, for as long as there are too few stones for one each.
fn share_stones(edit lintels: List<Lintel>, kinds: [Kind], edit rng: Rng, edit budget: Budget) {
  longest = kinds.last_where(kind => kind.free > 0)?.length else return
  loop {
    budget.spend(move_steps * lintels.size)
    if guess_shortage(longest_first(lintels), kinds, _ => true).lintels == 0 { return }

    var joinable = List<Size>()
    for i in 1..lintels.size {
      (left, right) = (lintels[i - 1], lintels[i])
      is_beside = left.course == right.course and left.stretch_end == right.stretch_end
      if is_beside and right.span.high - left.span.low <= longest { joinable.push(i) }
    }

    at = rng.choice(joinable) else return
    joined = lintels.remove(at)
    lintels[at - 1].span.high = joined.span.high
  }
}

// Guesses the shortage in a row's pile, once the row has been laid as far as `position`.
fn Search.shortage_after(self, at: Size, position: Int) -> GuessedShortage {
  pile = @piles[@rows[at].pile]
  (height, row_of) = (pile.height, @unlaid.row_of[..])
  guess_shortage(@unlaid.lintels, pile.kinds, lintel => {
    if lintel.height != height { return false }
    row = row_of[lintel.course] else return true
    (if row == at { position } else { @rows[row].reach() }) < lintel.span.high
  })
}

// Puts the moves that leave the fewest lintels without a stone last, where they're tried first.
fn Search.favor_lintels(self, at: Size, edit moves: List<Move>, edit budget: Budget) {
  claim if not @settings.saves_lintels {
    every move in old moves { moves.has(move) }
  }

  if @unlaid.lintels.is_empty() { return }

  // Moves in one room get past the same lintels, and there are only a few rooms within reach.
  var shortages = List<(Int, GuessedShortage)>()
  for move in moves {
    if not shortages.any(each => each.0 == move.room.low) {
      shortages.push((move.room.low, @shortage_after(at, move.room.low)))
    }
  }

  budget.spend(@unlaid.lintels.size * (1 + shortages.size) + move_steps * moves.size)
  kinds = @piles[@rows[at].pile].kinds
  if @settings.saves_lintels {
    short_already = @shortage_after(at, @rows[at].reach()).lintels
    moves.retain(move => lintels_short(shortages, kinds, move) <= short_already)
  }

  // Ending a stretch saves a joint, which might be in the way of a lintel's.
  moves.sort_by(move => (-lintels_short(shortages, kinds, move), @merit(move), move.gaps is none))
}

fn lintels_short(shortages: [(Int, GuessedShortage)], kinds: [Kind], move: Move) -> Int {
  found = shortages.first_where(each => each.0 == move.room.low) else panic("every room is listed")
  found.1.without(kinds[move.kind].length)
}
