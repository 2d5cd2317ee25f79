// The terms for the ruler's claims: that it loses no solution, and that `undo` puts it back
// exactly.
part of ruler

// A position for every mark.
pub spec data Places { positions: List<Int> }

pub spec fn Places.of(self, mark: Int) -> Int { @positions.get(mark) else 0 }

// All that a ruler knows.
pub spec type State { pub readonly spans: List<Span>, links: List<Link>, trail: List<(Mark, Span)> }

pub spec fn Ruler.state(self) -> State {
  State { spans: @points.map(point => point.span), links: @links, trail: @trail }
}

spec fn Link.holds(self, places: Places) -> Bool { places.of(@to) - places.of(@from) >= @distance }

// These places are a solution.
pub spec fn State.allows(self, places: Places) -> Bool {
  (every mark, span in @spans { span.has(places.of(mark)) }) and every link in @links {
    link.from < @spans.size and link.to < @spans.size and link.holds(places)
  }
}

// A mark's span when the trail had this size.
spec fn State.span_before(self, mark: Int, trail_size: Int) -> Span? {
  decreases @trail.size - trail_size

  if trail_size < 0 or trail_size >= @trail.size { return @spans.get(mark) }
  if @trail[trail_size].0 == mark {
    @trail[trail_size].1
  } else {
    @span_before(mark, trail_size + 1)
  }
}

// The ruler has only been added to since `earlier`, and its trail leads back there.
pub spec fn State.extends(self, earlier: State) -> Bool {
  opaque

  earlier.links.is_prefix_of(@links)
    and earlier.trail.is_prefix_of(@trail)
    and earlier.spans.size <= @spans.size
    and every mark, span in earlier.spans { @span_before(mark, earlier.trail.size) == span }
}

// It can go back to wherever `before` could.
pub spec fn State.keeps_history(self, before: State) -> Bool {
  every earlier: State {
    if before.extends(earlier) { @extends(earlier) }
  }
}

pub spec fn Checkpoint.marks(self, state: State) -> Bool {
  @point_count == state.spans.size
    and @link_count == state.links.size
    and @trail_size == state.trail.size
}

pub proof fn extends_itself(state: State) { claim state.extends(state) }

pub proof fn history_is_kept(before: State, after: State) {
  require after.extends(before)
  claim after.keeps_history(before)

  prove every earlier: State {
    if before.extends(earlier) { after.extends(earlier) }
  }
}

// Only spans have changed since `before`.
spec fn State.has_same_parts(self, before: State) -> Bool {
  @spans.size == before.spans.size and @links == before.links and @keeps_history(before)
}

// And no solution has been lost.
spec fn State.narrows(self, before: State) -> Bool {
  @has_same_parts(before) and every places: Places {
    if before.allows(places) { @allows(places) }
  }
}

spec fn leads_from(links: [Link], next: Size?, mark: Int) -> Bool {
  if next is some(at) { at < links.size and links[at].from == mark } else { true }
}

spec fn are_chained(points: [Point], links: [Link]) -> Bool {
  (every mark, point in points { leads_from(links, point.first_out, mark) })
    and every at, link in links {
      if link.next_out is some(next) { next < at and links[next].from == link.from }
    }
}

// How far a solution is above a mark's lower bound.
spec fn slack(points: [Point], places: Places, mark: Int) -> Int {
  places.of(mark) - (points.get(mark)?.span.low else 0)
}

// Every mark that's waiting in the queue has been raised since `before`. Each was pushed up by a
// chain of links from `source`, so a solution leaves it at least the slack that `source` had.
// That's why `source` itself can only be raised if there's no solution.
spec fn Ruler.was_pushed_from(self, source: Mark, before: [Point], places: Places) -> Bool {
  @state().allows(places)
    and (every mark in 0..@points.size {
      slack(@points, places, mark) <= slack(before, places, mark)
        and slack(@points, places, mark)
          >= min(slack(before, places, mark), slack(before, places, source))
    })
    and every entry in @queue.items() {
      entry.0 < @points.size and slack(@points, places, entry.0) < slack(before, places, entry.0)
    }
}
