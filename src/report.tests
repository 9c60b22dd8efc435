import ./matrix { Axis }

fn axes() -> List<Axis> {
  ["os: linux, macos", "node: 18, 20, 22", "arch: x64, arm64"].map(line => syntax.parse_axis(line))
}

fn report_on(lines: [Text], first_line: Int) -> List<Text> {
  listing = Listing { lines, first_line }
  matrix = Matrix.new(axes())
  list = rule_list.read(matrix.axes, lines) catch rejected { return rejections(listing, rejected) }
  report = review(matrix, listing, list)
  report.removed_jobs + report.findings
}

test "the report has the removed jobs, the dead rules and the covered ones" {
  lines: List<Text> = [
    "# old",
    "os=macos, node=18, arch=x64  # slow",
    "node=18, node=20",
    "node=18, os=macos",
  ]
  expect report_on(lines, 10) == [
    "Removed jobs: 2",
    "  os=macos, node=18, arch=x64",
    "  os=macos, node=18, arch=arm64",
    "Dead rules: 1",
    "  line 12: node=18, node=20",
    "Covered rules: 1",
    "  line 11: os=macos, node=18, arch=x64",
    "    covered by line 13: node=18, os=macos",
    "Remaining jobs: 10 of 12",
  ]
}

test "each rejected rule is explained" {
  expect report_on(["cpu=arm", "os=linux", "node=16", "linux"], 1) == [
    "Rejected rules: 3",
    "  line 1: cpu=arm",
    `    there's no axis "cpu"`,
    "  line 3: node=16",
    `    the axis "node" has no value "16"`,
    "  line 4: linux",
    "    expected AXIS=VALUE, with commas between conditions",
  ]
}

test "a rule can't send escape sequences to the terminal" {
  expect report_on(["os=\u{1b}[2J"], 1).all(line => not line.contains("\u{1b}"))
}

// The model below works on the words themselves, and follows SPEC.md.
table Word | text: Str {
  linux    | "os=linux"
  macos    | "os=macos"
  v18      | "node=18"
  v20      | "node=20"
  v22      | "node=22"
  x64      | "arch=x64"
  arm64    | "arch=arm64"
}

type Words = List<Word> where 1 <= it.size <= 3

fn written(words: [Word]) -> Text { words.map(word => word.text).join(", ") }

fn is_within(fewer: [Word], more: [Word]) -> Bool { fewer.all(word => more.has(word)) }

fn model_jobs() -> List<List<Word>> {
  var jobs = List<List<Word>>()
  for os in [Word.linux, Word.macos] {
    for node in [Word.v18, Word.v20, Word.v22] {
      for arch in [Word.x64, Word.arm64] { jobs.push([os, node, arch]) }
    }
  }

  jobs
}

test "the report agrees with a plain model" (rules: List<Words>) {
  jobs = model_jobs()
  removed = jobs.filter(job => rules.any(rule => is_within(rule, job)))
  var dead = List<Text>(), covered = List<Text>()
  for at, rule in rules {
    cited = "  line {at + 1}: {written(rule)}"
    if not jobs.any(job => is_within(rule, job)) {
      dead.push(cited)
    } else if rules[..at].any(other => is_within(other, rule))
        or rules.any(other => is_within(other, rule) and not is_within(rule, other)) {
      covered.push(cited)
    }
  }

  var expected: List<Text> = ["Removed jobs: {removed.size}"]
  for job in removed { expected.push("  {written(job)}") }
  expected.push("Dead rules: {dead.size}")
  expected.append(dead)
  expected.push("Covered rules: {covered.size}")
  expected.append(covered)
  expected.push("Remaining jobs: {12 - removed.size} of 12")

  // Several rules may cover one, and the spec doesn't say which to name.
  report = report_on(rules.map(rule => written(rule)), 1)
  expect report.filter(line => not line.starts_with("    covered by")) == expected
}
