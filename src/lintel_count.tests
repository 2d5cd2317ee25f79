import ./job_file

// Every course is 200 high.
fn shortage_in(lines: Str) -> Shortage? {
  rules = "length 9000\ncourses 200 200 200 200\njoint 8 12\nstagger 100\nkerf 4\n"
  find_shortage(job_file.parse(rules + lines))
}

fn short(length: Int, needed: Int, on_hand: Int) -> Shortage {
  Shortage { height: 200, length, needed, on_hand }
}

// Each takes a lintel of 1200, or together they take one of 2700.
const two_windows = "opening 500 1400 1 1 150\nopening 2000 2900 1 1 150\n"

test "two openings take one lintel, if a stone reaches over both" {
  expect shortage_in("{two_windows}stone 2700 200") is none
  expect shortage_in("{two_windows}stone 2699 200") == short(1200, 2, 1)
  expect shortage_in("{two_windows}stone 2700 200\nopening 7000 7900 1 1 150") == short(1200, 2, 1)
}

test "a lintel may pass over steel, but not through an opening in its own course" {
  expect shortage_in("{two_windows}stone 2700 200\nopening 1600 1800 1 1") is none
  expect shortage_in("{two_windows}stone 2700 200\nopening 1600 1800 2 2") == short(1200, 2, 1)
}
