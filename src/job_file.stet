// Reads a job from its text. Each line is a keyword and some numbers, and # starts a comment.
import ./job { Count, Job, Length, Lot, max_number }

pub data Mistake { line_number: Int?, message: Text }

pub fn Mistake.describe(self) -> Text {
  if @line_number is some(number) { "line {number}: {@message}" } else { @message }
}

table Keyword | form: Str                     | fewest: Int | most: Int? | least_value: Int {
  length      | "length LENGTH"               | 1           | 1          | 1
  courses     | "courses HEIGHT..."           | 1           | none       | 1
  joint       | "joint THINNEST THICKEST"     | 2           | 2          | 0
  stagger     | "stagger DISTANCE"            | 1           | 1          | 0
  kerf        | "kerf WIDTH"                  | 1           | 1          | 0
  shortest    | "shortest LENGTH"             | 1           | 1          | 1
  stone       | "stone LENGTH HEIGHT [COUNT]" | 2           | 3          | 1
}

data Line { number: Int, keyword: Keyword, values: List<Int> }

fn parse_line(number: Int, words: [Str]) -> Line {
  keyword = Keyword.from_name(words[0]) else {
    known = Keyword.all.map(each => each.name).join(", ")
    fail Mistake { line_number: number, message: "'{words[0]}' isn't one of {known}" }
  }

  given = words.size - 1
  if given < keyword.fewest or (keyword.most is some(most) and given > most) {
    fail Mistake { line_number: number, message: "expected '{keyword.form}'" }
  }

  var values = List<Int>()
  for word in words[1..] {
    if word.to_int() is some(value) and keyword.least_value <= value <= max_number {
      values.push(value)
    } else {
      range = "from {keyword.least_value} to {max_number.with_commas()}"
      fail Mistake { line_number: number, message: "'{word}' isn't a whole number {range}" }
    }
  }

  Line { number, keyword, values }
}

fn required(settings: Map<Keyword, Line>, keyword: Keyword) -> Line {
  settings.get(keyword)
    else fail Mistake { line_number: none, message: "the job needs a line '{keyword.form}'" }
}

pub fn parse(text: Str) -> Job {
  var settings = Map<Keyword, Line>(), lots = List<Lot>()
  for index, raw in text.trim_prefix("\u{feff}").lines() {
    words = raw.cut('#').0.words().list()
    if words.is_empty() { continue }

    line = parse_line(index + 1, words)
    if line.keyword is :stone {
      count = Count(line.values.get(2) else 1)
      lots.push(Lot { length: line.values[0], height: line.values[1], count })
    } else if settings.get(line.keyword) is some(earlier) {
      message = "'{line.keyword.name}' was already given on line {earlier.number}"
      fail Mistake { line_number: line.number, message }
    } else {
      settings[line.keyword] = line
    }
  }

  length = required(settings, :length).values[0]
  heights = required(settings, :courses).values.map(height => Length(height))
  joint = required(settings, :joint)
  if joint.values[0] > joint.values[1] {
    fail Mistake { line_number: joint.number, message: "the thinnest joint has to come first" }
  }

  Job {
    length,
    heights,
    thinnest_joint: joint.values[0],
    thickest_joint: joint.values[1],
    stagger: required(settings, :stagger).values[0],
    kerf: required(settings, :kerf).values[0],
    shortest: settings.get(:shortest).map(line => Length(line.values[0])),
    lots,
  }
}
