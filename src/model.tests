// A plain model of the report, which follows SPEC.md and NOTES.md and works on the words
// themselves. It calls none of the program's code.

type ValueCount = Int where 1 <= it <= 3

// How many values each axis has.
pub type Shape = List<ValueCount> where 1 <= it.size <= 5

// The axes share their values, and some names begin with others, so that a mix-up shows.
const names: List<Text> = ["os", "os2", "node", "c#", "cpu arch"]
const values: List<Text> = ["1", "10", "x=y"]

pub data Pick { axis: u8, value: u8 }
type Picks = List<Pick> where 1 <= it.size <= 6

// Random rules seldom cover each other, so `narrower` adds a condition to the rule before it.
// `again` repeats that rule, in reverse order.
pub type Line =
  | rule(Picks)
  | narrower(Pick)
  | explained(Pick)
  | commented(Picks, Comment)
  | again(Comment)
  | comment
  | lone_mark
  | blank

// What may follow a rule on its line.
pub table Comment | text: Str           | is_mark: Bool {
  keep            | "  # keep"          | true
  tight           | "\t#keep "          | true
  reason          | " # keep: os=1 # x" | true
  nothing         | ""                  | false
  capital         | " # Keep"           | false
  longer          | " # keep this"      | false
}

// Each condition is a word such as "os=1". A comment or a blank line has none.
pub data WrittenLine { text: Text, words: List<Text>, is_marked: Bool = false }

// Each axis's name and values.
pub fn axes(shape: [Int]) -> List<(Text, List<Text>)> {
  List.filled_by(shape.size, at => (names[at], copy values[..shape[at]]))
}

pub fn axis_lines(shape: [Int]) -> List<Text> {
  axes(shape).map(((name, listed)) => "{name}: {listed.join(", ")}")
}

fn word_for(shape: [Int], pick: Pick) -> Text {
  axis = Int(pick.axis) % shape.size
  "{names[axis]}={values[Int(pick.value) % shape[axis]]}"
}

pub fn write_out(shape: [Int], lines: [Line]) -> List<WrittenLine> {
  var written = List<WrittenLine>(), previous = List<Text>()
  for line in lines {
    words: List<Text> = match line {
      :rule(picks) | :commented(picks, _) => picks.map(pick => word_for(shape, pick))
      :narrower(pick) => previous + [word_for(shape, pick)]
      :explained(pick) => [word_for(shape, pick)]
      :again(_) => previous.reversed()
      :comment | :lone_mark | :blank => []
    }

    text = match line {
      :rule(_) | :narrower(_) | :blank => words.join(", ")
      :explained(_) => "  {words.join(", ")}  # not os=10"
      :commented(_, comment) | :again(comment) => words.join(", ") + comment.text
      :comment => "# os=1"
      :lone_mark => "# keep"
    }

    if not words.is_empty() { previous = words }
    is_marked = line is :commented(_, comment) | :again(comment) and comment.is_mark
    written.push(WrittenLine { text, words, is_marked })
  }

  written
}

// Two conditions each, on axes with two values, so that rules overlap and are often redundant.
pub type Pairs = List<(Pick, Pick)>
pub const binary_shape: List<Int> = [2, 2, 2, 2]

pub fn paired_lines(pairs: [(Pick, Pick)]) -> List<Line> {
  pairs.map(((first, second)) => Line.rule([first, second]))
}

pub type CommentedPairs = List<(Pick, Pick, Comment)>

pub fn commented_lines(pairs: [(Pick, Pick, Comment)]) -> List<Line> {
  pairs.map(((first, second, comment)) => Line.commented([first, second], comment))
}

// Generated lists are short, so this makes a long one.
pub fn many_lines(count: Size) -> List<Line> {
  List.filled_by(count, at => {
    picks =
      List.filled_by(3 + at % 4, i => Pick { axis: u8.wrap(at + i), value: u8.wrap(at * i / 7) })
    match at % 7 {
      1 => Line.narrower(picks[1])
      3 => Line.comment
      5 => Line.blank
      else => Line.rule(picks)
    }
  })
}

fn all_jobs(shape: [Int]) -> List<List<Text>> {
  count = shape.last() else return [[]]
  name = names[shape.size - 1]
  all_jobs(shape[..shape.size - 1])
    .flat_map(job => values[..count].map(value => job + ["{name}={value}"]))
}

fn is_within(fewer: [Text], more: [Text]) -> Bool { fewer.all(word => more.has(word)) }

fn is_removed(job: [Text], lines: [WrittenLine]) -> Bool {
  lines.any(line => not line.words.is_empty() and is_within(line.words, job))
}

pub fn remaining_jobs(shape: [Int], lines: [WrittenLine]) -> List<Text> {
  all_jobs(shape).filter(job => not is_removed(job, lines)).map(job => job.join(", "))
}

data NumberedRule { number: Int, words: List<Text>, is_marked: Bool }

fn NumberedRule.cited(self) -> Text { "line {@number}: {@words.join(", ")}" }

fn NumberedRule.covers(self, other: NumberedRule) -> Bool {
  if other.is_marked or not is_within(@words, other.words) { return false }
  @is_marked or @number < other.number or not is_within(other.words, @words)
}

fn NumberedRule.matches(self, job: [Text]) -> Bool { is_within(@words, job) }

// Each rule is in one of these lists, which are in line order.
data Sorted {
  dead: List<NumberedRule>,
  covered: List<NumberedRule>,
  redundant: List<NumberedRule>,
  staying: List<NumberedRule>,
}

fn sort_rules(shape: [Int], lines: [WrittenLine], first_line: Int) -> Sorted {
  jobs = all_jobs(shape)
  rules = List
    .filled_by(lines.size, at => NumberedRule {
      number: first_line + at,
      words: lines[at].words,
      is_marked: lines[at].is_marked,
    })
    .filter(rule => not rule.words.is_empty())
  var dead = List<NumberedRule>(), covered = List<NumberedRule>(), rest = List<NumberedRule>()
  for rule in rules {
    if not jobs.any(job => is_within(rule.words, job)) {
      dead.push(rule)
    } else if rules.any(other => other.covers(rule)) {
      covered.push(rule)
    } else {
      rest.push(rule)
    }
  }

  var staying = copy rest
  for rule in reverse rest {
    if rule.is_marked { continue }
    others = staying.filter(other => other != rule)
    if jobs.all(job => not rule.matches(job) or others.any(other => other.matches(job))) {
      staying = others
    }
  }

  Sorted { dead, covered, redundant: rest.filter(rule => not staying.has(rule)), staying }
}

pub fn dead_count(shape: [Int], lines: [WrittenLine]) -> Int {
  sort_rules(shape, lines, 0).dead.size
}

pub fn without_needless(shape: [Int], lines: [WrittenLine]) -> List<WrittenLine> {
  staying = sort_rules(shape, lines, 0).staying
  var left = List<WrittenLine>()
  for at, line in lines {
    if line.words.is_empty() or line.is_marked or staying.any(rule => rule.number == at) {
      left.push(line)
    }
  }

  left
}

// Goes by the jobs alone, and not by what the report would call each rule.
pub fn unmarked_rules_matter(shape: [Int], lines: [WrittenLine]) -> Bool {
  remaining = remaining_jobs(shape, lines)
  for at, line in lines {
    if line.words.is_empty() or line.is_marked { continue }
    if remaining_jobs(shape, lines[..at] + lines[at + 1..]) == remaining { return false }
  }

  true
}

pub fn expect_report(report: [Str], shape: [Int], lines: [WrittenLine], first_line: Int) {
  removed = all_jobs(shape).filter(job => is_removed(job, lines))
  var expected: List<Text> = ["Removed jobs: {removed.size}"]
  for job in removed { expected.push("  {job.join(", ")}") }
  expect report.first_items(expected.size).join("\n") == expected.join("\n")
  expect_findings(report[expected.size..], shape, lines, first_line)
}

pub fn expect_findings(report: [Str], shape: [Int], lines: [WrittenLine], first_line: Int) {
  jobs = all_jobs(shape)
  Sorted { dead, covered, redundant, staying } = sort_rules(shape, lines, first_line)
  var expected: List<Text> = ["Dead rules: {dead.size}"]
  for rule in dead { expected.push("  {rule.cited()}") }
  expected.push("Covered rules: {covered.size}")
  for rule in covered {
    expected.push("  {rule.cited()}")

    // Several rules may cover this one, and the spec doesn't say which to name.
    allowed = (redundant + staying)
      .filter(other => other.covers(rule))
      .map(other => "    covered by {other.cited()}")
    named = report.get(expected.size) else ""
    expected.push(allowed.first_where(line => line == named) else allowed[0])
  }

  expected.push("Redundant rules: {redundant.size}")
  for rule in redundant {
    sharers = staying.filter(other => jobs.any(job => rule.matches(job) and other.matches(job)))
    noun = if sharers.size == 1 { "line" } else { "lines" }
    expected.push("  {rule.cited()}")
    expected.push("    also removed by {noun} {sharers.map(other => "{other.number}").join(", ")}")
  }

  expected.push("Remaining jobs: {remaining_jobs(shape, lines).size} of {jobs.size}")
  expect report.join("\n") == expected.join("\n")
}
