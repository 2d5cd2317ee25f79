// Writes a verdict out for the mason.
import unicode
import ./job { Job }
import ./obstacle { Obstacle }
import ./plan { Piece, Plan, Stone }
import ./planner { Verdict }
import ./proofs/stock
import ./rules

pub fn write(job: Job, verdict: Verdict) -> Text {
  // Only a sound plan is ever written out.
  proved require if verdict is :proven_minimum(plan) | :best_found(plan, _) {
    rules.is_sound(job, plan)
  }

  // A report only sounds certain if its verdict is.
  claim result.starts_with("Proven minimum") == (verdict is :proven_minimum(_))
  claim result.starts_with("Impossible") == (verdict is :impossible(_))
  claim result.starts_with("Gave up") == (verdict is :gave_up)

  // It begins with the plan's own cuts, and the verdict's own bound.
  claim if verdict is :proven_minimum(plan) {
    result.starts_with("Proven minimum: {cuts(plan.cut_count(job))}.")
  }

  claim if verdict is :best_found(plan, fewest) {
    result.starts_with(
      "Best found: {cuts(plan.cut_count(job))}, which isn't a proven minimum.\n"
        + "Any plan needs at least {cuts(fewest)}."
    )
  }

  match verdict {
    :proven_minimum(plan) => "Proven minimum: {cuts(plan.cut_count(job))}.\n{details(job, plan)}"
    :best_found(plan, fewest) => {
      "Best found: {cuts(plan.cut_count(job))}, which isn't a proven minimum.\n"
        + "Any plan needs at least {cuts(fewest)}. A higher --effort may close the gap.\n"
        + details(job, plan)
    }
    :impossible(reason) => "Impossible: {explain(reason)}.\n{assumption(reason)}"
    :gave_up => "Gave up: no plan was found, but there may be one. Try a higher --effort.\n"
  }
}

fn cuts(count: Int) -> Text { count.with_noun("cut", "cuts") }

fn there_are_only(count: Int) -> Text {
  if count == 1 { "there is only 1" } else { "there are only {count}" }
}

fn explain(reason: Obstacle) -> Text {
  match reason {
    :no_lintel(opening, height, needed) => {
      "the opening from {opening.from} to {opening.to} needs a lintel of height {height}, "
        + "at least {needed} long"
    }
    :too_few_lintels(short) => {
      "the wall takes at least {short.needed} lintels of height {short.height}, "
        + "each at least {short.length} long, and {there_are_only(short.on_hand)}"
    }
    :too_little_stone(height, shortfall) => {
      "the stones of height {height} fall short of their courses by {shortfall}, "
        + "even with the thickest joints"
    }
    :too_few_stones(height, needed, on_hand) => {
      "the courses of height {height} take at least {needed} stones, and {there_are_only(on_hand)}"
    }
    :cannot_bridge(one, other) => {
      "to stagger their joints, course {one.course + 1} needs a stone at least {one.needed} long "
        + "or course {other.course + 1} one at least {other.needed} long, "
        + "and their longest are {one.longest} and {other.longest}"
    }
    :no_layout(first, last) => {
      courses = if first == last {
        "course {first + 1}"
      } else {
        "courses {first + 1} to {last + 1}"
      }

      "every way to lay {courses} breaks a rule or runs out of stones"
    }
  }
}

const one_piece_each = "Each stone gives one piece: offcuts aren't reused.\n"

// The line, if any, that follows the reason.
table assumption(reason: Obstacle) -> Str {
  :too_few_stones(_, _, _) or :too_few_lintels(_) => one_piece_each
  :no_layout(_, _)                                => one_piece_each
  :too_little_stone(_, _) or :cannot_bridge(_, _) => ""
  :no_lintel(_, _, _)                             => ""
}

fn details(job: Job, plan: Plan) -> Text {
  proved require rules.is_sound(job, plan)

  var sections = List<Text>()
  for at, course in plan.courses { sections.push(course_table(job, at, course)) }
  sections.push(cutting_list(job, plan))
  sections.push(leftovers(job, plan))
  warnings(job, plan) + "\n" + sections.join("\n")
}

// "2-7" is the seventh stone from the job's second `stone` line.
fn label(stone: Stone) -> Text { "{stone.lot + 1}-{stone.unit + 1}" }

// Returns a title and a table, whose first row names the columns.
fn section(title: Str, rows: [List<Text>]) -> Text {
  if rows.size == 1 { return "{title}: none\n" }

  alignments = List.filled_by(rows[0].size, i => if i == 0 { unicode.Align.left } else { :right })
  lines = unicode.format_table(rows, alignments).lines().map(line => "  {line}\n")
  "{title}\n" + lines.join("")
}

fn course_table(job: Job, at: Int, course: [Piece]) -> Text {
  bearing_spans = job.openings.filter_map(opening => opening.bearing_span_in(at))
  var rows: List<List<Text>> = [["stone", "from", "to", "length", "joint"]]
  for i, piece in course {
    var row = table_row(label(piece.stone), piece.start, piece.end), opening: List<Text>? = none
    if course.get(i + 1) is some(next) {
      if job.has_opening(at, piece.end, next.start) {
        opening = table_row("opening", piece.end, next.start)
      } else {
        row[4] = "{next.start - piece.end}"
      }
    }

    is_lintel = bearing_spans.any(span => piece.start <= span.low and span.high <= piece.end)
    if remark(piece.is_cut(job), is_lintel) is some(words) { row.push(words) }
    rows.push(row)
    if opening is some(gap) { rows.push(gap) }
  }

  section("Course {at + 1}, height {job.heights[at]}", rows)
}

// Returns a row with no joint.
fn table_row(name: Str, from: Int, to: Int) -> List<Text> {
  [name, "{from}", "{to}", "{to - from}", "-"]
}

table remark(is_cut: Bool, is_lintel: Bool) -> Str? {
  false | false => none
  true  | false => "cut"
  false | true  => "lintel"
  true  | true  => "cut lintel"
}

// A line of the cutting list.
data Cut { stone: Stone, cut_to: Int, offcut: Int, course: Size }

spec fn Cut.makes(self, piece: Piece) -> Bool {
  @stone == piece.stone and @cut_to == piece.end - piece.start
}

// The cut makes a piece that's laid short in its course, and its parts add up to the stone.
spec fn Cut.is_needed(self, job: Job, plan: Plan) -> Bool {
  lot = job.lots.get(@stone.lot) else return false
  course = plan.courses.get(@course) else return false
  0 < @cut_to < lot.length
    and @offcut >= 0
    and @cut_to + job.kerf + @offcut == lot.length
    and any piece in course { @makes(piece) }
}

fn list_cuts(job: Job, plan: Plan) -> List<Cut> {
  proved require rules.is_sound(job, plan)
  claim result.size == rules.total_cuts(job, plan.courses)
  claim every cut in result { cut.is_needed(job, plan) }

  // No piece is left out.
  claim every course in plan.courses {
    every piece in course {
      if rules.is_sawn(job, piece) {
        any cut in result { cut.makes(piece) }
      }
    }
  }

  var list = List<Cut>()
  for course, pieces in plan.courses {
    invariant list.size == rules.total_cuts(job, plan.courses[..course])
    invariant every cut in list { cut.is_needed(job, plan) }
    invariant every laid in plan.courses[..course] {
      every piece in laid {
        if rules.is_sawn(job, piece) {
          any cut in list { cut.makes(piece) }
        }
      }
    }

    list.append(pieces.filter(piece => piece.is_cut(job)).map(piece => {
      offcut = job.lots[piece.stone.lot].length - piece.length() - job.kerf
      Cut { stone: piece.stone, cut_to: piece.length(), offcut, course }
    }))
  }

  list
}

fn cutting_list(job: Job, plan: Plan) -> Text {
  proved require rules.is_sound(job, plan)

  var rows: List<List<Text>> = [["stone", "height", "length", "cut to", "offcut", "course"]]
  for cut in list_cuts(job, plan) {
    lot = job.lots[cut.stone.lot]
    numbers = [lot.height, lot.length, cut.cut_to, cut.offcut, cut.course + 1]
    rows.push([label(cut.stone)] + numbers.map(number => "{number}"))
  }

  section("Cutting list", rows)
}

spec fn is_sliver(job: Job, height: Int, piece: Piece) -> Bool {
  rules.is_sawn(job, piece) and 2 * (piece.end - piece.start) < height
}

// Returns the cuts that the mason is warned of.
fn list_slivers(job: Job, plan: Plan) -> List<Cut> {
  proved require rules.is_sound(job, plan)

  // Unless the job has a `shortest` line, they're every sliver, and nothing else.
  claim if job.shortest is not none { result.is_empty() }
  claim every cut in result {
    any piece in plan.course(cut.course) {
      cut.makes(piece) and is_sliver(job, job.heights[cut.course], piece)
    }
  }

  claim every c, course in plan.courses {
    every piece in course {
      if job.shortest is none and is_sliver(job, job.heights[c], piece) {
        any cut in result { cut.makes(piece) }
      }
    }
  }

  if job.shortest is not none { return [] }
  list_cuts(job, plan).filter(cut => 2 * cut.cut_to < job.lots[cut.stone.lot].height)
}

fn warnings(job: Job, plan: Plan) -> Text {
  proved require rules.is_sound(job, plan)

  slivers = list_slivers(job, plan)
  tallest = slivers.map(cut => job.heights[cut.course]).max() else return ""
  lines = slivers.map(cut => {
    "Warning: stone {label(cut.stone)} is cut to only {cut.cut_to}, in course {cut.course + 1}.\n"
  })

  lines.join("") + "To forbid such slivers, add the line 'shortest {tallest.ceil_div(2)}'.\n"
}

// Returns how many stones are left in each lot.
fn count_leftovers(job: Job, plan: Plan) -> List<Int> {
  proved require rules.is_sound(job, plan)
  claim result.size == job.lots.size

  // Every stone is either in the wall or left over.
  claim every at, left in result {
    left >= 0
      and left + stock.all_pieces(plan).count(piece => piece.stone.lot == at) == job.lots[at].count
  }

  var left = job.lots.map(lot => Int(lot.count))
  pieces = plan.courses.flat_map(course => course)
  for done, piece in pieces {
    invariant every at, count in left {
      count + pieces[..done].count(each => each.stone.lot == at) == job.lots[at].count
    }

    left[piece.stone.lot] -= 1
  }

  prove every at, count in left { count >= 0 } by { stock.lot_is_not_overdrawn(job, plan, at) }
  left
}

fn leftovers(job: Job, plan: Plan) -> Text {
  proved require rules.is_sound(job, plan)

  left = count_leftovers(job, plan)
  var rows: List<List<Text>> = [["lot", "height", "length", "count"]]
  for at, lot in job.lots {
    if left[at] > 0 {
      rows.push([at + 1, lot.height, lot.length, left[at]].map(n => "{n}"))
    }
  }

  section("Stones left over", rows)
}
