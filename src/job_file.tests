import ./planted

const settings = "length 900\ncourses 200 100\njoint 8 12\nstagger 75\nkerf 4\n"

// Returns the line and the message that a job is refused with.
fn refusal(text: Str) -> (Int?, Text)? {
  _ = parse(text) catch mistake { return (mistake.line_number, mistake.message) }
  none
}

test "reads every part of a job" {
  text = "\u{feff}# A wall\r\nstone 400 200 3 # new\r\n\r\n{settings}shortest 50\n\tstone  250 100"
  expect parse(text) == Job {
    length: 900,
    heights: [200, 100],
    thinnest_joint: 8,
    thickest_joint: 12,
    stagger: 75,
    kerf: 4,
    shortest: 50,
    lots: [Lot { length: 400, height: 200, count: 3 }, Lot { length: 250, height: 100, count: 1 }],
  }
}

test "a job reads back from its text" (seed: u64) {
  job = planted.wall(seed).job
  expect parse(planted.job_text(job)) == job
}

test "the stones and the shortest piece may be left out" {
  expect parse(settings).lots.is_empty()
  expect parse(settings).shortest is none and parse(settings).shortest_cut() == 1
  expect parse("{settings}shortest 1").shortest == 1
}

test "every other setting is required" {
  missing = each(0..5)
  var lines = settings.lines()
  keyword = lines.remove(missing).cut(' ').0
  expect refusal(lines.join("\n")) is some((none, message))
    and message.starts_with("the job needs a line '{keyword} ")
}

test "a mistake is reported with its line" {
  expect refusal("\nwall 5")
    == (2, "'wall' isn't one of length, courses, joint, stagger, kerf, shortest, stone")
  expect refusal("joint 8") == (1, "expected 'joint THINNEST THICKEST'")
  expect refusal("courses") == (1, "expected 'courses HEIGHT...'")
  expect refusal("stone 1 2 3 4") == (1, "expected 'stone LENGTH HEIGHT [COUNT]'")
  expect refusal("{settings}kerf 3") == (6, "'kerf' was already given on line 5")
  expect refusal(settings.replace("8 12", "12 8")) == (3, "the thinnest joint has to come first")
}

test "a number has to be whole and in range" {
  word = each("0", "-1", "2.5", "40mm", "1000000001", "99999999999999999999")
  expect refusal("stone 400 {word}") == (1, "'{word}' isn't a whole number from 1 to 1,000,000,000")
  expect refusal("kerf -1") == (1, "'-1' isn't a whole number from 0 to 1,000,000,000")
}
