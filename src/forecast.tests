import ./job_file

// The cuts from each stretch's start, in stones of 400, or of 1,500 that could span an opening.
fn cuts_from(stretches: [Span], most_cuts: Int) -> List<Int?> {
  job = job_file.parse("length 3000\ncourses 9\njoint 10 10\nstagger 0\nkerf 4")
  var budget = Budget.new(100_000)
  slots = [Span { low: 1, high: 2999 }]
  forecast = Forecast.new(job, stretches, [400, 1500], slots, most_cuts, edit budget)
  List.filled_by(stretches.size, at => forecast.cuts_needed(at, exactly(stretches[at].low)))
}

test "the cuts of a course's stretches add up" {
  stretches = [
    Span { low: 0, high: 500 },
    Span { low: 690, high: 1500 },
    Span { low: 2500, high: 3000 },
  ]
  expect cuts_from(stretches, 9) == [2, 1, 1]
  expect cuts_from(stretches, 1) == [none, 1, 1]
  expect cuts_from(stretches, 0) == [none, none, none]
}
