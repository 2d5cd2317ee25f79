// Marks along the wall whose positions aren't settled yet, and the distances allowed between them.
//
// The search never tries joint widths or cut lengths one by one. It only says how far apart two
// edges may be, and the ruler keeps the range that's left for each. Every position in a mark's
// range is part of some solution, so the marks can be pinned in any order without backtracking.
import ./span { Span, exactly }

part proofs/ruler

pub type Mark = Size

// The wall's left end.
pub const origin: Mark = 0

// `to` is at least `distance` to the right of `from`. Links that share an end are chained together,
// newest first.
data Link { from: Mark, to: Mark, distance: Int, next_out: Size?, next_in: Size? }

data Point { span: Span, first_out: Size? = none, first_in: Size? = none }

pub type Checkpoint { point_count: Size, link_count: Size, trail_size: Size }

pub type Ruler {
  points: List<Point> = [Point { span: Span { low: 0, high: 0 } }],
  links: List<Link> = [],
  trail: List<(Mark, Span)> = [],       // The spans that were narrowed, as they were before.
  queue: Deque<(Mark, Int)> = Deque(),  // Bounds that have moved, and have yet to be passed on.
  pub readonly steps: Int = 0,          // The work done so far.
}
  // A mark's outward chain has only links from that mark.
  claim are_chained(@points, @links)

pub fn Ruler.new() -> Ruler {
  claim result.state().spans.size == 1
  claim every places: Places {
    if places.of(origin) == 0 { result.state().allows(places) }
  }

  Ruler {}
}

pub fn Ruler.span(self, mark: Mark) -> Span { @points[mark].span }

pub fn Ruler.add_mark(edit self, span: Span) -> Mark {
  require not span.is_empty()
  claim result == (old self).state().spans.size and @state().spans.size == result + 1
  claim @state().keeps_history((old self).state())
  claim every places: Places {
    if (old self).state().allows(places) and span.has(places.of(result)) { @state().allows(places) }
  }

  @points.push(Point { span })
  proof history_is_kept((old self).state(), @state())
  @points.size - 1
}

pub fn Ruler.checkpoint(self) -> Checkpoint {
  claim result.marks(@state())

  Checkpoint { point_count: @points.size, link_count: @links.size, trail_size: @trail.size }
}

// Forgets the marks and distances that were added since the checkpoint.
pub fn Ruler.undo(edit self, checkpoint: Checkpoint) {
  claim every earlier: State {
    if (old self).state().extends(earlier) and checkpoint.marks(earlier) { @state() == earlier }
  }

  for at, (mark, span) in reverse @trail[checkpoint.trail_size..] {
    invariant every each, point in @points {
      (old self).state().span_before(each, checkpoint.trail_size + at) == point.span
    }

    @points[mark].span = span
  }

  for at, link in reverse @links[checkpoint.link_count..] {
    invariant are_chained(@points, @links[..checkpoint.link_count + at])
      and @points.size == (old @points).size

    @points[link.from].first_out = link.next_out
    @points[link.to].first_in = link.next_in
  }

  @trail.truncate(checkpoint.trail_size)
  @links.truncate(checkpoint.link_count)
  @points.truncate(checkpoint.point_count)
}

// Keeps `to` at least `distance` to the right of `from`. Returns false if that leaves no solution,
// and the ruler then has to be undone to a checkpoint before it's used again.
pub fn Ruler.separate(edit self, from: Mark, to: Mark, distance: Int) -> Bool {
  claim @state().keeps_history((old self).state())
    and @state().spans.size == (old self).state().spans.size

  // No solution that keeps the distance is lost.
  claim every places: Places {
    if (old self).state().allows(places) and places.of(to) - places.of(from) >= distance {
      result and @state().allows(places)
    }
  }

  next_out = replace(edit @points[from].first_out, @links.size)
  next_in = replace(edit @points[to].first_in, @links.size)
  link = Link { from, to, distance, next_out, next_in }
  @links.push(link)

  @queue.clear()
  proof history_is_kept((old self).state(), @state())
  if not @push_right(link) { return false }
  @push_left(link)
  true
}

// Like `separate`, with a greatest distance as well.
pub fn Ruler.tie(edit self, from: Mark, to: Mark, distances: Span) -> Bool {
  claim @state().keeps_history((old self).state())
    and @state().spans.size == (old self).state().spans.size
  claim every places: Places {
    if (old self).state().allows(places) and distances.has(places.of(to) - places.of(from)) {
      result and @state().allows(places)
    }
  }

  @separate(from, to, distances.low) and @separate(to, from, -distances.high)
}

// Settles a mark as near to `wanted` as it can be, and returns its position. This is final: no
// earlier checkpoint can be used after it.
pub fn Ruler.pin(edit self, mark: Mark, wanted: Int) -> Int {
  position = wanted.clamp(@span(mark).low, @span(mark).high)
  if not @tie(origin, mark, exactly(position)) { panic("a mark's whole span should be usable") }
  @trail.clear()  // On a long wall, it would otherwise grow with the square of the stones.
  position
}

// Raises lower bounds until the new link and all the others hold. The lower bounds are then a
// solution, unless one has passed its upper bound.
fn Ruler.push_right(edit self, added: Link) -> Bool {
  proved require @links.has(added), @queue.size == 0
  claim @state().has_same_parts((old self).state())
  claim every places: Places {
    if (old self).state().allows(places) { result and @state().allows(places) }
  }

  if not @raise(added) { return false }
  while @queue.pop_front() is some((mark, low)) {
    invariant @state().has_same_parts((old self).state())
    invariant every places: Places {
      if (old self).state().allows(places) { @was_pushed_from(added.from, old @points, places) }
    }

    if low != @span(mark).low { continue }  // It has moved again, and is further down the queue.

    // A push that comes back to where it began would go round forever.
    if mark == added.from { return false }

    var next = @points[mark].first_out
    while next is some(at) {
      invariant @state().has_same_parts((old self).state())
      invariant leads_from(@links, next, mark)
      invariant every places: Places {
        if (old self).state().allows(places) {
          @was_pushed_from(added.from, old @points, places)
            and slack(@points, places, mark) >= slack(old @points, places, added.from)
        }
      }

      link = @links[at]
      if not @raise(link) { return false }
      next = link.next_out
    }
  }

  true
}

fn Ruler.raise(edit self, link: Link) -> Bool {
  proved require @links.has(link)
  claim @state().has_same_parts((old self).state())
  claim every places: Places {
    if (old self).state().allows(places) { result and @state().allows(places) }
  }

  @steps += 1
  span = @span(link.to)
  low = @span(link.from).low + link.distance
  if low <= span.low { return true }
  if low > span.high { return false }

  @trail.push((link.to, span))
  @points[link.to].span.low = low
  @queue.push_back((link.to, low))
  proof history_is_kept((old self).state(), @state())
  true
}

// Lowers upper bounds in the same way. This can't fail, since `push_right` has found a solution.
fn Ruler.push_left(edit self, added: Link) {
  proved require @links.has(added)
  claim @state().narrows((old self).state())

  @lower(added)
  while @queue.pop_front() is some((mark, high)) {
    invariant @state().narrows((old self).state())

    if high != @span(mark).high { continue }

    var next = @points[mark].first_in
    while next is some(at) {
      link = @links[at]
      @lower(link)
      next = link.next_in
    }
  }
}

fn Ruler.lower(edit self, link: Link) {
  proved require @links.has(link)
  claim @state().narrows((old self).state())

  @steps += 1
  span = @span(link.from)
  high = @span(link.to).high - link.distance
  if high >= span.high { return }

  @trail.push((link.from, span))
  @points[link.from].span.high = high
  @queue.push_back((link.from, high))
  proof history_is_kept((old self).state(), @state())
}
