import ./job { Opening }
import ./job_file

fn sample_job() -> Job {
  job_file.parse(
    "length 810\ncourses 200 100 200\njoint 8 12\nstagger 0\nkerf 4\n"
      + "stone 400 200\nstone 500 50\nstone 300 200 2\nstone 400 200 2"
  )
}

fn two_long_stones() -> List<Laid> {
  [Laid { kind: 1, start: 0, end: 400 }, Laid { kind: 1, start: 410, end: 810 }]
}

test "stones are piled by height, and those of one size are counted together" {
  draft = Draft.new(sample_job())
  kinds: List<Kind> = [Kind { length: 300, free: 2 }, Kind { length: 400, free: 3 }]
  expect draft.pile_of == [0, 1, 0]
  expect draft.piles == [
    Pile { height: 200, kinds, spare: 2 * 312 + 3 * 412 - 2 * 822 },
    Pile { height: 100, kinds: [], spare: -822 },
  ]
}

test "laying a course takes its stones, and lifting it puts them back" {
  job = sample_job()
  var draft = Draft.new(job)
  draft.lay(job, 2, two_long_stones())
  expect draft.piles[0].kinds[1].free == 1 and draft.piles[0].spare == 2 * 312 + 412 - 822
  expect draft.cuts_in(2) == 0
  expect draft.lift(job, 2) == two_long_stones()
  expect draft == Draft.new(job)
}

test "a course needs no stone for its openings, and no joint at their jambs" {
  job = Job { ..sample_job(), openings: [Opening { from: 300, to: 410, first: 2, last: 2 }] }
  var draft = Draft.new(job)
  expect draft.piles[0].spare == 2 * 312 + 3 * 412 - 822 - 312 - 412
  draft.lay(job, 2, [Laid { kind: 0, start: 0, end: 300 }, Laid { kind: 1, start: 410, end: 810 }])
  expect draft.piles[0].spare == 312 + 2 * 412 - 822
  _ = draft.lift(job, 2)
  expect draft == Draft.new(job)
}

test "stones of one size come from each of their lots in turn" {
  job = sample_job()
  var draft = Draft.new(job)
  draft.lay(job, 0, two_long_stones())
  expect draft.to_plan(job).courses[0].map(piece => piece.stone)
    == [Stone { lot: 0, unit: 0 }, Stone { lot: 3, unit: 0 }]
}
