import ./planted

const settings = "length 900\ncourses 200 100\njoint 8 12\nstagger 75\nkerf 4\n"

// Returns the line and the message that a job is refused with.
fn refusal(text: Str) -> (Int?, Text)? {
  _ = parse(text) catch mistake { return (mistake.line_number, mistake.message) }
  none
}

test "reads every part of a job" {
  text = "\u{feff}# A wall\r\nstone 400 200 3 # new\r\n\r\n{settings}shortest 50\n\tstone  250 100"
  expect parse(text) == Job {
    length: 900,
    heights: [200, 100],
    thinnest_joint: 8,
    thickest_joint: 12,
    stagger: 75,
    kerf: 4,
    shortest: 50,
    lots: [Lot { length: 400, height: 200, count: 3 }, Lot { length: 250, height: 100, count: 1 }],
  }
}

test "a job reads back from its text" (seed: u64) {
  job = planted.wall(seed, has_openings: each(false, true)).job
  expect parse(planted.job_text(job)) == job
}

test "the stones and the shortest piece may be left out" {
  expect parse(settings).lots.is_empty()
  expect parse(settings).shortest is none and parse(settings).shortest_cut() == 1
  expect parse("{settings}shortest 1").shortest == 1
}

test "every other setting is required" {
  missing = each(0..5)
  var lines = settings.lines()
  keyword = lines.remove(missing).cut(' ').0
  expect refusal(lines.join("\n")) is some((none, message))
    and message.starts_with("the job needs a line '{keyword} ")
}

test "a mistake is reported with its line" {
  expect refusal("\nwall 5")
    == (2, "'wall' isn't one of length, courses, joint, stagger, kerf, shortest, stone, opening")
  expect refusal("joint 8") == (1, "expected 'joint THINNEST THICKEST'")
  expect refusal("courses") == (1, "expected 'courses HEIGHT...'")
  expect refusal("stone 1 2 3 4") == (1, "expected 'stone LENGTH HEIGHT [COUNT]'")
  expect refusal("{settings}kerf 3") == (6, "'kerf' was already given on line 5")
  expect refusal(settings.replace("8 12", "12 8")) == (3, "the thinnest joint has to come first")
}

test "a number has to be whole and in range" {
  word = each("0", "-1", "2.5", "40mm", "1000000001", "99999999999999999999")
  expect refusal("stone 400 {word}") == (1, "'{word}' isn't a whole number from 1 to 1,000,000,000")
  expect refusal("kerf -1") == (1, "'-1' isn't a whole number from 0 to 1,000,000,000")
}

// Its openings are on lines 6 and 7.
fn house_refusal(one: Str, other: Str = "2900 2950 1 1") -> (Int?, Text)? {
  wall = "length 3000\ncourses 9 9 9 9 9\njoint 8 12\nstagger 75\nkerf 4\n"
  refusal("{wall}opening {one}\nopening {other}")
}

test "an opening has to be inside the wall" {
  expect house_refusal("1 2999 3 5") is none
  expect house_refusal("400 500 1") == (6, "expected 'opening FROM TO FIRST LAST [BEARING]'")
  expect house_refusal(each("0 500 1 1", "400 500 0 1", "400 500 1 1 0"))
    == (6, "'0' isn't a whole number from 1 to 1,000,000,000")
  expect house_refusal("400 400 1 1") == (6, "the opening's FROM has to be less than its TO")
  expect house_refusal("400 3000 3 3")
    == (6, "the opening has to end before the wall does, at 3000")
  expect house_refusal("400 500 2 1") == (6, "the opening's FIRST course is above its LAST")
  expect house_refusal("400 500 2 6") == (6, "the opening goes above the top course, which is 5")
}

test "openings can't overlap or touch, even at a corner" {
  window = "1000 2000 3 3"
  expect house_refusal(window, each("500 999 3 3", "2001 2500 2 4", "900 2100 1 1", "1 9 5 5"))
    is none
  touching = each(window, "1200 1300 1 5", "500 1000 3 3", "1200 1300 4 5", "2000 2500 1 2")
  expect house_refusal(window, touching) == (7, "the opening overlaps or touches the one on line 6")
}

test "a bearing needs a course above, and may only just reach the wall's ends" {
  expect house_refusal("400 2600 4 4 400") is none
  expect house_refusal("400 500 4 5 100") == (6, "the opening has a bearing, but no course over it")
  expect house_refusal(each("399 2600 4 4 400", "400 2601 4 4 400"))
    == (6, "the bearing runs past the wall's end")
}

test "a bearing may only just reach an opening in its own course or the one below" {
  window = "1000 2000 2 3 150"
  expect house_refusal(
    window,
    each("2150 2500 1 5", "500 850 4 4", "2010 2500 1 2", "2010 2500 5 5"),
  ) is none
  near = each("2149 2500 1 3", "500 851 4 4")
  expect house_refusal(window, near) == (6, "the bearing runs into the opening on line 7")
  expect house_refusal(near, window) == (7, "the bearing runs into the opening on line 6")
}
