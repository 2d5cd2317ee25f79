// Writes a verdict out for the mason.
import unicode
import ./job { Job }
import ./obstacle { Obstacle }
import ./plan { Piece, Plan, Stone }
import ./planner { Verdict }

pub fn write(job: Job, verdict: Verdict) -> Text {
  match verdict {
    :proven_minimum(plan) => "Proven minimum: {cuts(plan.cut_count(job))}.\n{details(job, plan)}"
    :best_found(plan, fewest) => {
      "Best found: {cuts(plan.cut_count(job))}, which isn't a proven minimum.\n"
        + "Any plan needs at least {cuts(fewest)}. A higher --effort may close the gap.\n"
        + details(job, plan)
    }
    :impossible(reason) => "Impossible: {explain(reason)}.\n"
    :gave_up => "Gave up: no plan was found, but there may be one. Try a higher --effort.\n"
  }
}

fn cuts(count: Int) -> Text { count.with_noun("cut", "cuts") }

fn explain(reason: Obstacle) -> Text {
  match reason {
    :too_little_stone(height, shortfall) => {
      "the stones of height {height} fall short of their courses by {shortfall}, "
        + "even with the thickest joints"
    }
    :too_few_stones(height, needed, on_hand) => {
      "the courses of height {height} take at least {needed} stones, and there are only {on_hand}"
    }
    :cannot_bridge(course, neighbor, needed, longest) => {
      "course {course + 1} needs a stone {needed} long to bridge a joint of course {neighbor + 1}, "
        + "and its longest is {longest}"
    }
    :no_layout(first, last) => {
      courses = if first == last {
        "course {first + 1}"
      } else {
        "courses {first + 1} to {last + 1}"
      }

      "every way to lay {courses} breaks a rule or runs out of stones"
    }
  }
}

fn details(job: Job, plan: Plan) -> Text {
  var sections = List<Text>()
  for at, course in plan.courses { sections.push(course_table(job, at, course)) }
  sections.push(cutting_list(job, plan))
  sections.push(leftovers(job, plan))
  "\n" + sections.join("\n")
}

// "2-7" is the seventh stone from the job's second `stone` line.
fn label(stone: Stone) -> Text { "{stone.lot + 1}-{stone.unit + 1}" }

// Returns a title and a table, whose first row names the columns.
fn section(title: Str, rows: [List<Text>]) -> Text {
  if rows.size == 1 { return "{title}: none\n" }

  alignments = List.filled_by(rows[0].size, i => if i == 0 { unicode.Align.left } else { :right })
  lines = unicode.format_table(rows, alignments).lines().map(line => "  {line}\n")
  "{title}\n" + lines.join("")
}

fn course_table(job: Job, at: Int, course: [Piece]) -> Text {
  var rows: List<List<Text>> = [["stone", "from", "to", "length", "joint"]]
  for i, piece in course {
    joint = if course.get(i + 1) is some(next) { "{next.start - piece.end}" } else { "-" }
    var row: List<Text> = [
      label(piece.stone),
      "{piece.start}",
      "{piece.end}",
      "{piece.length()}",
      joint,
    ]
    if piece.is_cut(job) { row.push("cut") }
    rows.push(row)
  }

  section("Course {at + 1}, height {job.heights[at]}", rows)
}

fn cutting_list(job: Job, plan: Plan) -> Text {
  var rows: List<List<Text>> = [["stone", "height", "length", "cut to", "offcut", "course"]]
  for at, course in plan.courses {
    for piece in course.filter(piece => piece.is_cut(job)) {
      lot = job.lots[piece.stone.lot]
      offcut = lot.length - piece.length() - job.kerf
      numbers = [lot.height, lot.length, piece.length(), offcut, at + 1]
      rows.push([label(piece.stone)] + numbers.map(number => "{number}"))
    }
  }

  section("Cutting list", rows)
}

fn leftovers(job: Job, plan: Plan) -> Text {
  var left = job.lots.map(lot => Int(lot.count))
  for course in plan.courses {
    for piece in course { left[piece.stone.lot] -= 1 }
  }

  var rows: List<List<Text>> = [["lot", "height", "length", "count"]]
  for at, lot in job.lots {
    if left[at] > 0 {
      rows.push([at + 1, lot.height, lot.length, left[at]].map(n => "{n}"))
    }
  }

  section("Stones left over", rows)
}
