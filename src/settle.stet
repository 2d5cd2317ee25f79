// Turns a full row's ranges into exact positions.
part of search

fn Search.settle(edit self, at: Size, edit budget: Budget) -> List<Laid> {
  stones = copy @rows[at].stones
  var laid = List<Laid>()
  for i, placed in stones {
    if placed.move.gaps is none {
      laid.append(@settle_stretch(at, stones[laid.size..i + 1], edit budget))
    }
  }

  laid
}

// Each joint in turn aims for an equal share of the mortar. In a stretch with a cut, they aim for
// the middle of their tolerance, and the cut piece takes up the rest. This is a first guess, which
// src/evening.stet improves once the wall is done.
fn Search.settle_stretch(edit self, at: Size, stones: [Placed], edit budget: Budget) -> List<Laid> {
  lengths = stones.map(placed => Int(@piles[@rows[at].pile].kinds[placed.move.kind].length))
  flush = @ruler.span(stones[stones.size - 1].end).high
  var laid = List<Laid>(), cuts_left = stones.count(placed => placed.move.is_cut)
  var stone_left = lengths.sum(), end = 0
  for i, placed in stones {
    joint = if cuts_left > 0 {
      middle(@job.joint_widths())
    } else {
      (flush - end - stone_left) / (stones.size - i)
    }

    steps_before = @ruler.steps
    start = @ruler.pin(placed.start, end + joint)
    end = @ruler.pin(placed.end, middle(@ruler.span(placed.end)))
    budget.spend(@ruler.steps - steps_before)

    laid.push(Laid { kind: placed.move.kind, start, end })
    cuts_left -= Int(placed.move.is_cut)
    stone_left -= lengths[i]
  }

  laid
}

fn middle(span: Span) -> Int { (span.low + span.high) / 2 }
