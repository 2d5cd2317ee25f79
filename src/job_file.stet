// Reads a job from its text. Each line is a keyword and some numbers, and # starts a comment.
import ./job { Count, Job, Length, Lot, Opening, max_number }

pub data Mistake { line_number: Int?, message: Text }

pub fn Mistake.describe(self) -> Text {
  if @line_number is some(number) { "line {number}: {@message}" } else { @message }
}

table Keyword | form: Str                              | fewest: Int | most: Int? | least_value: Int {
  length      | "length LENGTH"                        | 1           | 1          | 1
  courses     | "courses HEIGHT..."                    | 1           | none       | 1
  joint       | "joint THINNEST THICKEST"              | 2           | 2          | 0
  stagger     | "stagger DISTANCE"                     | 1           | 1          | 0
  kerf        | "kerf WIDTH"                           | 1           | 1          | 0
  shortest    | "shortest LENGTH"                      | 1           | 1          | 1
  stone       | "stone LENGTH HEIGHT [COUNT]"          | 2           | 3          | 1
  opening     | "opening FROM TO FIRST LAST [BEARING]" | 4           | 5          | 1
}

data Line { number: Int, keyword: Keyword, values: List<Int> }

fn parse_line(number: Int, words: [Str]) -> Line {
  keyword = Keyword.from_name(words[0]) else {
    known = Keyword.all.map(each => each.name).join(", ")
    fail Mistake { line_number: number, message: "'{words[0]}' isn't one of {known}" }
  }

  given = words.size - 1
  if given < keyword.fewest or (keyword.most is some(most) and given > most) {
    fail Mistake { line_number: number, message: "expected '{keyword.form}'" }
  }

  var values = List<Int>()
  for word in words[1..] {
    if word.to_int() is some(value) and keyword.least_value <= value <= max_number {
      values.push(value)
    } else {
      range = "from {keyword.least_value} to {max_number.with_commas()}"
      fail Mistake { line_number: number, message: "'{word}' isn't a whole number {range}" }
    }
  }

  Line { number, keyword, values }
}

fn required(settings: Map<Keyword, Line>, keyword: Keyword) -> Line {
  settings.get(keyword)
    else fail Mistake { line_number: none, message: "the job needs a line '{keyword.form}'" }
}

fn Line.mistake(self, message: Str) -> Mistake { Mistake { line_number: @number, message } }

fn parse_opening(line: Line, length: Int, courses: Int) -> Opening {
  (from, to, first, last) = (line.values[0], line.values[1], line.values[2], line.values[3])
  if from >= to {
    fail line.mistake("the opening's FROM has to be less than its TO")
  }

  if to >= length {
    fail line.mistake("the opening has to end before the wall does, at {length}")
  }

  if first > last {
    fail line.mistake("the opening's FIRST course is above its LAST")
  }

  if last > courses {
    fail line.mistake("the opening goes above the top course, which is {courses}")
  }

  bearing = line.values.get(4).map(value => Length(value))
  Opening { from, to, first: first - 1, last: last - 1, bearing }
}

fn overlap_or_touch(one: Opening, other: Opening) -> Bool {
  one.from <= other.to
    and other.from <= one.to
    and one.first <= other.last + 1
    and other.first <= one.last + 1
}

fn parse_openings(lines: [Line], length: Int, courses: Int) -> List<Opening> {
  var openings = List<Opening>()
  for line in lines {
    opening = parse_opening(line, length, courses)
    if openings.find_where(earlier => overlap_or_touch(earlier, opening)) is some(at) {
      fail line.mistake("the opening overlaps or touches the one on line {lines[at].number}")
    }

    openings.push(opening)
  }

  for at, opening in openings {
    line = lines[at]
    bearing_span = opening.bearing_span_in(opening.last + 1) else continue
    if opening.last + 1 == courses {
      fail line.mistake("the opening has a bearing, but no course over it")
    }

    if bearing_span.low < 0 or bearing_span.high > length {
      fail line.mistake("the bearing runs past the wall's end")
    }

    for other_at, other in openings {
      is_level = other.crosses(opening.last) or other.crosses(opening.last + 1)
      if other_at != at
          and is_level
          and other.from < bearing_span.high
          and bearing_span.low < other.to {
        fail line.mistake("the bearing runs into the opening on line {lines[other_at].number}")
      }
    }
  }

  openings
}

pub fn parse(text: Str) -> Job {
  var settings = Map<Keyword, Line>(), lots = List<Lot>(), opening_lines = List<Line>()
  for index, raw in text.trim_prefix("\u{feff}").lines() {
    words = raw.cut('#').0.words().list()
    if words.is_empty() { continue }

    line = parse_line(index + 1, words)
    if line.keyword is :stone {
      count = Count(line.values.get(2) else 1)
      lots.push(Lot { length: line.values[0], height: line.values[1], count })
    } else if line.keyword is :opening {
      opening_lines.push(line)
    } else if settings.get(line.keyword) is some(earlier) {
      message = "'{line.keyword.name}' was already given on line {earlier.number}"
      fail Mistake { line_number: line.number, message }
    } else {
      settings[line.keyword] = line
    }
  }

  length = required(settings, :length).values[0]
  heights = required(settings, :courses).values.map(height => Length(height))
  joint = required(settings, :joint)
  if joint.values[0] > joint.values[1] {
    fail Mistake { line_number: joint.number, message: "the thinnest joint has to come first" }
  }

  Job {
    length,
    heights,
    thinnest_joint: joint.values[0],
    thickest_joint: joint.values[1],
    stagger: required(settings, :stagger).values[0],
    kerf: required(settings, :kerf).values[0],
    shortest: settings.get(:shortest).map(line => Length(line.values[0])),
    lots,
    openings: parse_openings(opening_lines, length, heights.size),
  }
}
