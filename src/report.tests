import ./matrix { Axis }
import ./model { Line, Shape, WrittenLine }

fn sample_axes() -> List<Axis> {
  ["os: linux, macos", "node: 18, 20, 22", "arch: x64, arm64"].map(line => syntax.parse_axis(line))
}

fn report_on(lines: [Text], first_line: Int, axes: [Axis]) -> List<Text> {
  listing = Listing { lines, first_line }
  matrix = Matrix.new(axes)
  rules = rule_list.read(matrix.axes, lines) catch rejected { return rejections(listing, rejected) }
  report = review(matrix, listing, rules)
  report.removed_jobs + report.findings.lines
}

test "the report has the removed jobs, the dead rules and the covered ones" {
  lines: List<Text> = [
    "# old",
    "os=macos, node=18, arch=x64  # slow",
    "node=18, node=20",
    "node=18, os=macos",
  ]
  expect report_on(lines, 10, sample_axes()) == [
    "Removed jobs: 2",
    "  os=macos, node=18, arch=x64",
    "  os=macos, node=18, arch=arm64",
    "Dead rules: 1",
    "  line 12: node=18, node=20",
    "Covered rules: 1",
    "  line 11: os=macos, node=18, arch=x64",
    "    covered by line 13: node=18, os=macos",
    "Redundant rules: 0",
    "Remaining jobs: 10 of 12",
  ]
}

test "a redundant rule is listed with the lines that stay and share a job with it" {
  lines: List<Text> = [
    "os=macos, arch=x64",
    "os=linux, node=18",
    "",
    "os=macos,node=20  # old",
    "node=20, arch=arm64",
  ]
  expect report_on(lines, 10, sample_axes()).last_items(4) == [
    "Redundant rules: 1",
    "  line 13: os=macos,node=20",
    "    also removed by lines 10, 14",
    "Remaining jobs: 5 of 12",
  ]
}

test "each rejected rule is explained" {
  expect report_on(["cpu=arm", "os=linux", "node=16", "linux"], 1, sample_axes()) == [
    "Rejected rules: 3",
    "  line 1: cpu=arm",
    `    there's no axis "cpu"`,
    "  line 3: node=16",
    `    the axis "node" has no value "16"`,
    "  line 4: linux",
    "    expected AXIS=VALUE, with commas between conditions",
  ]
}

test "a rule can't send escape sequences to the terminal" {
  expect report_on(["os=\u{1b}[2J"], 1, sample_axes()).all(line => not line.contains("\u{1b}"))
}

// What can stand between a rule's words, and how it's shown.
table Gap  | text: Str  | shown: Str {
  nothing  | ""         | ""
  space    | " "        | " "
  tab      | "\t"       | " "
  tabs     | "\t \t"    | "   "
  cr       | "\r"       | "\u{fffd}"
  escape   | "\u{1b}"   | "\u{fffd}"
  backward | "\u{202e}" | "\u{fffd}"
}

// Some gaps get a rule rejected. With none, there's a dead, a covered and a redundant one.
fn gapped_rules(gaps: [Str]) -> List<Text> {
  [
    "node=18,{gaps[0]}node{gaps[1]}=20",
    "arch{gaps[2]}=x64",
    "arch={gaps[0]}arm64",
    "arch=x64{gaps[1]},os=linux",
    "os{gaps[2]}={gaps[1]}macos",
  ]
}

test "wherever a rule is quoted, a tab is a space and other control characters are U+FFFD" (
  gaps: [Gap; 3],
) {
  typed = gapped_rules(gaps.map(gap => gap.text))
  shown = gapped_rules(gaps.map(gap => gap.shown))
  quotes = report_on(typed, 0, sample_axes()).filter_map(line => line.cut_text("line ").1)
  expect not quotes.is_empty()
  for quote in quotes {
    (number, some(rule)) = quote.cut_text(": ") else continue
    expect rule == shown[number.to_int() else panic("it's a line's number")]
  }
}

test "a rejection's reason shows a tab as a space, and other control characters as U+FFFD" {
  gap = each(Gap.all)
  expect report_on(["o{gap.text}s2=linux", "os=be{gap.text}os"], 1, sample_axes()) == [
    "Rejected rules: 2",
    "  line 1: o{gap.shown}s2=linux",
    "    there's no axis \"o{gap.shown}s2\"",
    "  line 2: os=be{gap.shown}os",
    "    the axis \"os\" has no value \"be{gap.shown}os\"",
  ]
}

fn expect_model_report(shape: [Int], lines: [WrittenLine]) {
  axes = model.axes(shape).map(((name, values)) => Axis { name, values })
  report = report_on(lines.map(line => line.text), 7, axes)
  model.expect_report(report, shape, lines, 7)
}

test "the report agrees with a plain model" (shape: Shape, lines: List<Line>) {
  expect_model_report(shape, model.write_out(shape, lines))
}

test "the report agrees with the model on rules that overlap heavily" (pairs: model.Pairs) {
  shape = model.binary_shape
  expect_model_report(shape, model.write_out(shape, model.paired_lines(pairs)))
}

test "the report agrees with the model when some overlapping rules are marked" (
  pairs: model.CommentedPairs,
) {
  shape = model.binary_shape
  expect_model_report(shape, model.write_out(shape, model.commented_lines(pairs)))
}

// A file with such an axis is refused, but a Matrix can have one, and `review` takes any Matrix.
test "the report agrees with the model when an axis has no values" (
  shape: Shape,
  lines: List<Line>,
) {
  expect_model_report(shape.first_items(4) + [0], model.write_out(shape.first_items(4), lines))
}

test "the report agrees with the model on long lists" {
  shape = [3, 2, 3, 2, 3]
  expect_model_report(shape, model.write_out(shape, model.many_lines(each(10, 50, 300))))
}
