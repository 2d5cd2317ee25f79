data Demand { from: u8 where it < 3, to: u8 where it < 3, distance: Int where -4 <= it <= 4 }

const room = Span { low: 0, high: 5 }

// Every way to place three marks in the room that meets the demands.
fn solutions(demands: [Demand]) -> List<[Int; 3]> {
  List
    .filled_by(216, n => [n % 6, n / 6 % 6, n / 36])
    .filter(places => demands.all(each => places[each.to] - places[each.from] >= each.distance))
}

test "the spans are exactly the positions that some solution uses" (demands: List<Demand>) {
  var ruler = Ruler.new(), kept = List<Demand>()
  marks = [ruler.add_mark(room), ruler.add_mark(room), ruler.add_mark(room)]
  for demand in demands.first_items(12) {
    checkpoint = ruler.checkpoint()
    is_possible = ruler.separate(marks[demand.from], marks[demand.to], demand.distance)
    expect is_possible == not solutions(kept + [demand]).is_empty()
    if is_possible { kept.push(demand) } else { ruler.undo(checkpoint) }

    for i, mark in marks {
      used = solutions(kept).map(places => places[i])
      expect used.min() == ruler.span(mark).low and used.max() == ruler.span(mark).high
    }
  }

  pinned = [ruler.pin(marks[0], 2), ruler.pin(marks[1], 9), ruler.pin(marks[2], -9)]
  expect solutions(kept).has(pinned)
}

test "a contradiction is found at once, however long the wall is" {
  var ruler = Ruler.new()
  wall = Span { low: 0, high: 1_000_000_000 }
  (a, b) = (ruler.add_mark(wall), ruler.add_mark(wall))
  expect ruler.tie(a, b, exactly(400))
  expect not ruler.separate(a, b, 401)
  expect ruler.steps < 20
}
