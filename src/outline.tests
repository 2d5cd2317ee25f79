import ./job { Opening }

fn house(stagger: Int) -> Job {
  window = Opening { from: 2000, to: 2600, first: 1, last: 1 }
  door = Opening { from: 400, to: 1300, first: 0, last: 1, bearing: 150 }
  Job {
    length: 3000,
    heights: [200, 200, 150, 200],
    thinnest_joint: 8,
    thickest_joint: 12,
    stagger,
    kerf: 4,
    lots: [],
    openings: [window, door],
  }
}

fn ends(spans: [Span]) -> List<(Int, Int)> { spans.map(span => (span.low, span.high)) }

fn rooms(job: Job, c: Size) -> List<(Int, Int)> { ends(Outline.new(job, c).rooms) }

test "a course's stretches run from the wall's ends to the jambs" {
  outline = Outline.new(house(100), 1)
  expect ends(outline.stretches) == [(0, 400), (1300, 2000), (2600, 3000)]
  expect outline.cover(house(100)) == 412 + 712 + 412
  expect ends(Outline.new(house(100), 2).stretches) == [(0, 3000)]
}

test "joints are kept from the corners under and over an opening, and out of a lintel" {
  expect rooms(house(100), 0) == [(0, 1900), (2100, 2500), (2700, max_number)]
  expect rooms(house(100), each(1, 3)) == [(0, max_number)]
  expect rooms(house(100), 2) == [(0, 250), (1450, 1900), (2100, 2500), (2700, max_number)]
}

test "a lintel reaches as far as its bearing or the stagger, whichever is more" {
  expect ends(Outline.new(house(100), 2).lintel_spans) == [(250, 1450)]
  expect ends(Outline.new(house(300), 2).lintel_spans) == [(100, 1600)]
  expect rooms(house(0), 2) == [(0, 250), (1450, max_number)]
  expect rooms(house(300), 2) == [(0, 100), (1600, 1700), (2300, 2300), (2900, max_number)]
}

test "a lintel also covers the next corner, if there's no room for a joint before it" {
  expect ends(Outline.new(house(347), 2).lintel_spans) == [(53, 2947)]
}

test "a lintel knows where its stretch ends, whether it's listed or looked up" {
  var job = house(100)
  expect Outline.new(job, 2).lintels(2).map(lintel => lintel.stretch_end) == [3000]

  job.openings[0].last = 2
  outline = Outline.new(job, 2)
  lintel = Lintel { course: 2, height: 150, span: Span { low: 250, high: 1450 }, stretch_end: 2000 }
  expect outline.lintels(2) == [lintel] and outline.lintel_over(job, job.openings[1]) == lintel
}
