// Reads a printed report as the mason would, with only the job at hand, and checks every number in
// it. It calls nothing of the report's.
import ./job { Job }
import ./plan { Piece, Plan, Stone }
import ./rules

// A report's tables, with each row split into words.
data Table { title: Str, columns: List<Str>, rows: List<List<Str>> }

fn read_table(text: Str) -> Table {
  lines = text.lines()
  words = lines[1..].map(line => line.words().list())
  Table {
    title: lines[0],
    columns: words.first() else [],
    rows: words.slice(1, words.size) else [],
  }
}

fn number(word: Str) -> Int { word.to_int() else panic("a cell isn't a number") }

// Returns the plan that the course tables show, which is checked against the rules and against the
// rest of the report.
pub fn checked_plan(job: Job, report: Str) -> Plan {
  sections = report.split_text("\n\n").list()
  expect sections.size == job.heights.size + 3

  plan = Plan {
    courses: List.filled_by(
      job.heights.size,
      c => read_course(job, c, read_table(sections[c + 1])),
    ),
  }

  expect rules.check(job, plan)
  cuts = check_cutting_list(job, plan, read_table(sections[sections.size - 2]))
  expect sections[0].words().get(2) == "{cuts}"
  check_warnings(job, plan, sections[0])
  check_leftovers(job, plan, read_table(sections[sections.size - 1]))
  plan
}

fn read_course(job: Job, course: Int, table: Table) -> List<Piece> {
  expect table.title == "Course {course + 1}, height {job.heights[course]}"
  expect table.columns == ["stone", "from", "to", "length", "joint"]

  var pieces = List<Piece>(), gaps = List<(Int, Int)>()
  for i, row in table.rows {
    (start, end, length) = (number(row[1]), number(row[2]), number(row[3]))
    expect start + length == end
    if table.rows.get(i + 1) is some(next) {
      is_flush = row[0] == "opening" or next[0] == "opening"
      expect (row[4] == "-") == is_flush
      expect end + (if is_flush { 0 } else { number(row[4]) }) == number(next[1])
    } else {
      expect row[4] == "-"
    }

    if row[0] == "opening" {
      expect row.size == 5
      gaps.push((start, end))
      continue
    }

    (lot, some(unit)) = row[0].cut('-') else panic("a stone's label has no dash")
    stone = Stone { lot: number(lot) - 1, unit: number(unit) - 1 }
    var remarks = List<Str>()
    if length != job.lots[stone.lot].length { remarks.push("cut") }
    carried = job.openings.filter(each => each.last == course - 1 and start < each.from < end)
    if carried.any(each => each.bearing is not none) { remarks.push("lintel") }
    expect row[5..] == remarks
    pieces.push(Piece { stone, start, end })
  }

  openings = job.openings.filter(each => each.first <= course <= each.last)
  expect gaps == openings.map(each => (Int(each.from), Int(each.to))).sorted()
  pieces
}

// Every stone that's laid short is listed once, and its parts add up. Returns how many there are.
fn check_cutting_list(job: Job, plan: Plan, table: Table) -> Int {
  var count = 0
  for course, pieces in plan.courses {
    for piece in pieces {
      lot = job.lots[piece.stone.lot]
      if piece.end - piece.start == lot.length { continue }

      row = table.rows[count]
      expect row.size == 6 and row[0] == "{piece.stone.lot + 1}-{piece.stone.unit + 1}"
      expect number(row[1]) == lot.height and number(row[2]) == lot.length
      expect piece.start + number(row[3]) == piece.end
      expect number(row[4]) >= 0 and number(row[3]) + job.kerf + number(row[4]) == lot.length
      expect number(row[5]) == course + 1
      count += 1
    }
  }

  expect table.rows.size == count
  expect_heading(table, "Cutting list", "stone height length cut to offcut course")
  count
}

// The verdict is followed by a warning for each sliver and the least `shortest` that forbids them
// in their courses, and by nothing else.
fn check_warnings(job: Job, plan: Plan, heading: Str) {
  var expected = List<Text>(), advised = 0
  for course, pieces in plan.courses {
    half = F64(job.heights[course]) / 2.0
    for piece in pieces {
      length = piece.end - piece.start
      is_whole = length == job.lots[piece.stone.lot].length
      if job.shortest is not none or is_whole or F64(length) >= half { continue }

      name = "{piece.stone.lot + 1}-{piece.stone.unit + 1}"
      expected.push("Warning: stone {name} is cut to only {length}, in course {course + 1}.")
      while F64(advised) < half { advised += 1 }
    }
  }

  if advised > 0 {
    expected.push("To forbid such slivers, add the line 'shortest {advised}'.")
  }

  verdict_lines = if heading.starts_with("Best found") { 2 } else { 1 }
  expect heading.lines()[verdict_lines..].join("\n") == expected.join("\n")
}

// Every stone of the job is either in the wall or left over.
fn check_leftovers(job: Job, plan: Plan, table: Table) {
  var seen = List.filled(job.lots.size, 0), previous = 0
  for row in table.rows {
    at = number(row[0]) - 1
    expect row.size == 4 and at >= previous and number(row[3]) > 0
    expect number(row[1]) == job.lots[at].height and number(row[2]) == job.lots[at].length
    seen[at] = number(row[3])
    previous = at + 1
  }

  for piece in plan.courses.flat_map(course => course) { seen[piece.stone.lot] += 1 }
  expect seen == job.lots.map(lot => Int(lot.count))
  expect_heading(table, "Stones left over", "lot height length count")
}

fn expect_heading(table: Table, title: Str, columns: Str) {
  if table.rows.is_empty() {
    expect table.title == "{title}: none" and table.columns.is_empty()
  } else {
    expect table.title == title and table.columns.join(" ") == columns
  }
}
