// Whole sessions, checks and deletions on generated files, compared with the plain model.
import server/scenarios { CommandResult, read_file, run_command, write_file }
import ../main { checked, shown, will_type, with_tool }
import ../model { Line, Shape, WrittenLine }

// What the maintainer does while the editor is open.
type Edit = replace_all(List<Line>) | add(Line) | add_unknown | leave
type Edits = List<Edit> where 1 <= it.size <= 4

const unknown = WrittenLine { text: "os=1, os=2", words: ["os=1", "os=2"] }

fn as_text(lines: [WrittenLine]) -> Text { lines.map(line => "{line.text}\n").join("") }

// The editor has the axes and five more lines above the rules.
fn first_line(shape: [Int]) -> Int { shape.size + 6 }

fn rejections(shape: [Int], lines: [WrittenLine]) -> Text {
  var text = "Rejected rules: {lines.count(line => line == unknown)}\n"
  for at, line in lines {
    if line != unknown { continue }
    text.add("  line {first_line(shape) + at}: {unknown.text}\n")
    text.add("    the axis \"os\" has no value \"2\"\n")
  }

  text
}

// The output has one report for each round, and nothing else.
fn expect_reports(output: Str, shape: [Int], rounds: [List<WrittenLine>]) {
  var rest = output
  for lines in rounds {
    if lines.has(unknown) {
      rest = rest.strip_prefix(rejections(shape, lines)) else panic("wrong rejections in {rest}")
    } else {
      (before, some(after)) = rest.cut_text("Remaining jobs") else panic("no report in {rest}")
      (totals, some(next)) = after.cut('\n') else panic("the last line is unfinished")
      report = "{before}Remaining jobs{totals}"
      model.expect_report(report.lines(), shape, lines, first_line(shape))
      rest = next
    }
  }

  expect rest == ""
}

// Makes each edit in turn, gives the last answer, and checks every report and then the file.
fn expect_model_session(shape: [Int], at_first: [Line], edits: [Edit], accepts: Bool) {
  head = "# CI\n{model.axis_lines(shape).join("\n")}\n\n[exclude]\n"
  before = model.write_out(shape, at_first)
  write_file("matrix", head + as_text(before))

  var rounds: List<List<WrittenLine>> = [before]
  for at, change in edits {
    lines = match change {
      :replace_all(typed) => model.write_out(shape, typed)
      :add(line) => rounds[at] + model.write_out(shape, [line])
      :add_unknown => rounds[at] + [unknown]
      :leave => rounds[at]
    }

    if change is not :leave { write_file("typed{at + 1}", as_text(lines)) }
    rounds.push(lines)
  }

  answers = "e\n".repeat(edits.size - 1) + if accepts { "a\n" } else { "q\n" }
  ran = run_command("matrix", input: answers)
  expect_reports(ran.stdout, shape, rounds[1..])

  // Each time, the editor had the last edit at the line numbers that the reports give.
  for at, lines in rounds[..edits.size] {
    below_header = shown(at + 1).lines()[first_line(shape) - 1..]
    expect below_header.first_items(lines.size).map(line => "{line}\n").join("") == as_text(lines)
    expect below_header[lines.size..].all(line => line.starts_with("#|"))
  }

  is_saved = accepts and not rounds[edits.size].has(unknown)
  after = if is_saved { rounds[edits.size] } else { before }
  expect ran.exit_code == if is_saved { 0 } else { 1 }
  expect read_file("matrix") == head + as_text(after)
  expect run_command("--jobs matrix")
    == CommandResult { stdout: model.remaining_jobs(shape, after).map(job => "{job}\n").join("") }
}

test "a whole session agrees with a plain model" (
  shape: Shape,
  at_first: List<Line>,
  edits: Edits,
  accepts: Bool,
) with scenarios {
  with_tool(() => expect_model_session(shape, at_first, edits, accepts))
}

test "a list of over a thousand lines is reported and saved in full" with scenarios {
  with_tool(
    () => expect_model_session([3, 2, 2, 1, 2], [], [:replace_all(model.many_lines(1100))], true)
  )
}

fn expect_model_check(shape: [Int], lines: [WrittenLine]) {
  ran = checked("{model.axis_lines(shape).join("\n")}\n[exclude]\n{as_text(lines)}")
  model.expect_findings(ran.stdout.lines(), shape, lines, shape.size + 2)
  expect ran.exit_code == if model.unmarked_rules_matter(shape, lines) { 0 } else { 1 }
}

test "--check passes exactly when every unmarked rule matters" (shape: Shape, lines: List<Line>)
    with scenarios {
  with_tool(() => expect_model_check(shape, model.write_out(shape, lines)))
}

// Types the lines, and then deletes, edits again and accepts.
fn expect_model_deletion(shape: [Int], lines: [WrittenLine]) {
  head = "{model.axis_lines(shape).join("\n")}\n[exclude]\n"
  write_file("matrix", head)
  will_type([as_text(lines)])
  ran = run_command("matrix", input: "d\ne\na\n")

  left = model.without_needless(shape, lines)
  expect_reports(ran.stdout, shape, if left == lines { [lines, left] } else { [lines, left, left] })
  still_dead = model.dead_count(shape, lines.filter(line => line.is_marked))
  expect shown(2).contains("here.\n{as_text(left)}#| Dead rules: {still_dead}\n")
  expect ran.exit_code == 0 and read_file("matrix") == head + as_text(left)

  expect model.remaining_jobs(shape, left) == model.remaining_jobs(shape, lines)
  expect model.unmarked_rules_matter(shape, left)
  expect left.filter(line => line.is_marked) == lines.filter(line => line.is_marked)
  expect run_command("matrix --check").exit_code == 0
}

test "a deletion leaves the same jobs, and only rules that are marked or matter" (
  shape: Shape,
  lines: List<Line>,
) with scenarios {
  with_tool(() => expect_model_deletion(shape, model.write_out(shape, lines)))
}

test "a deletion agrees with the model when the rules overlap heavily" (pairs: model.Pairs)
    with scenarios {
  shape = model.binary_shape
  with_tool(() => expect_model_deletion(shape, model.write_out(shape, model.paired_lines(pairs))))
}

test "a deletion agrees with the model when some overlapping rules are marked" (
  pairs: model.CommentedPairs,
) with scenarios {
  shape = model.binary_shape
  lines = model.write_out(shape, model.commented_lines(pairs))
  with_tool(() => expect_model_deletion(shape, lines))
}
