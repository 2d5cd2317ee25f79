import ./job_file

// Returns the lengths that are left of the job's stones. Each course needs a cover of 4010.
fn plain_lengths(lines: Str) -> List<Int>? {
  job = job_file.parse("length 4000\ncourses 200 200\njoint 10 10\nstagger 100\nkerf 4\n{lines}")
  plain = try without_extras(job, Draft.new(job))
  plain.lots.map(lot => Int(lot.length))
}

test "half blocks are extra, however many, if the whole blocks are enough" {
  halves = "stone 190 200 {each(1, 5000)}"
  expect plain_lengths("stone 391 200 20\n{halves}") == some([391])
  expect plain_lengths("stone 391 200 20") is none
  expect plain_lengths("stone 390 200 20\n{halves}") is none
}

test "a few long stones are extra, unless they could be lintels" {
  stones = "stone 440 200 10\nstone 290 200 15\nstone 1199 200\nstone 1200 200"
  expect plain_lengths(stones) == some([440, 290])
  expect plain_lengths("{stones}\nopening 500 1400 1 1 150") == some([440, 290, 1200])
}

test "a pile of odd stones has no extras" {
  expect plain_lengths(List.filled_by(40, i => "stone {300 + i} 200").join("\n")) is none
}
