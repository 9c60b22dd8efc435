// The words that the maintainer reads about a list of exclusions.
import printf
import ./exclusions { Selection }
import ./matrix { Matrix }
import ./needless
import ./rule_list { Fault, Rejected, RuleList }
import ./syntax
import ./verdicts/judge { judge }
import ./verdicts/verdict { Verdict }

// Lines of exclusions, and the number that the first has wherever the maintainer sees them.
pub data Listing { lines: [Text], first_line: Int }

// A line's number, and the rule that's written there.
spec fn citation(listing: Listing, place: Int) -> [u8] {
  written = syntax.without_comment(listing.lines.get(place) else "")
  "line ".bytes
    + signed_decimal(listing.first_line + place)
    + ": "
    + printf.replace_control_chars(written.replace("\t", " ")).bytes
}

fn Listing.cite(self, place: Size) -> Text {
  claim result == citation(self, place)

  "line {@first_line + place}: {printable(syntax.without_comment(@lines[place]))}"
}

fn printable(text: Str) -> Text { printf.replace_control_chars(text.replace("\t", " ")) }

pub fn rejections(listing: Listing, rejected: Rejected) -> List<Text> {
  var lines: List<Text> = ["Rejected rules: {rejected.problems.size}"]
  for problem in rejected.problems {
    lines.push("  {listing.cite(problem.place)}")
    lines.push("    {printable(explain(problem.fault))}")
  }

  lines
}

fn explain(fault: Fault) -> Text {
  match fault {
    :malformed => "expected AXIS=VALUE, with commas between conditions"
    :unknown_axis(name) => "there's no axis \"{name}\""
    :unknown_value(axis, value) => "the axis \"{axis.name}\" has no value \"{value}\""
  }
}

// The report from "Dead rules" on, and the positions of the lines that it calls needless.
pub data Findings { lines: List<Text>, needless: List<Size> = [] }

// The lines that it names can all go at once, and there are none exactly when every unmarked rule
// matters.
spec fn names_the_needless(findings: Findings, matrix: Matrix, lines: [Text]) -> Bool {
  needless.can_go(matrix.axes, lines, findings.needless)
    and findings.needless.is_empty() == needless.unmarked_rules_matter(matrix.axes, lines)
}

// The findings are apart from the jobs, since they're also shown when the editor reopens.
pub data Report { removed_jobs: List<Text>, findings: Findings }

pub fn review(matrix: Matrix, listing: Listing, list: RuleList) -> Report {
  // The report has all that `select_jobs` and `judge` find, and nothing else.
  spec jobs = exclusions.select_jobs(matrix, list.rules)
  claim result.removed_jobs
    == ["Removed jobs: {jobs.removed.size}".bytes]
      + jobs.removed.map(job => "  ".bytes + syntax.written_job(matrix.axes, job))
  claim result.findings == findings_on(matrix, listing, list, jobs)
  claim if rule_list.is_read_from(list, matrix.axes, listing.lines) {
    names_the_needless(result.findings, matrix, listing.lines)
  }

  selection = exclusions.select_jobs(matrix, list.rules)
  var removed_jobs: List<Text> = ["Removed jobs: {selection.removed.size}"]
  for job in selection.removed { removed_jobs.push("  {syntax.job_line(matrix.axes, job)}") }

  Report { removed_jobs, findings: findings_on(matrix, listing, list, selection) }
}

pub fn findings_on(matrix: Matrix, listing: Listing, list: RuleList, jobs: Selection) -> Findings {
  proved require exclusions.are_removed(matrix, list.rules, jobs.removed)
  spec judged = judge(matrix, list.rules, list.marks, jobs.removed)
  claim result.lines
    == dead_section(listing, list, judged)
      + covered_section(listing, list, judged)
      + redundant_section(listing, list, judged)
      + ["Remaining jobs: {jobs.remaining.size} of {matrix.jobs.size}".bytes]
  claim result.needless == needless.places(list, judged)
  claim if rule_list.is_read_from(list, matrix.axes, listing.lines) {
    names_the_needless(result, matrix, listing.lines)
  } by {
    needless.the_places_can_go(matrix, listing.lines, list, judged, result.needless)
    needless.none_go_if_all_matter(matrix.axes, listing.lines, result.needless)
  }

  verdicts = judge(matrix, list.rules, list.marks, jobs.removed)
  var lines = dead_rules(listing, list, verdicts)
    + covered_rules(listing, list, verdicts)
    + redundant_rules(listing, list, verdicts)
  lines.push("Remaining jobs: {jobs.remaining.size} of {matrix.jobs.size}")
  Findings { lines, needless: needless.places(list, verdicts) }
}

spec fn rule_citation(listing: Listing, list: RuleList, rule: Int) -> [u8] {
  citation(listing, list.places.get(rule) else -1)
}

spec fn dead_entries(listing: Listing, list: RuleList, verdicts: [Verdict]) -> List<List<u8>> {
  last = verdicts.last() else return []
  at = verdicts.size - 1
  earlier = dead_entries(listing, list, verdicts[..at])
  if last is :dead { earlier + ["  ".bytes + rule_citation(listing, list, at)] } else { earlier }
}

spec fn dead_section(listing: Listing, list: RuleList, verdicts: [Verdict]) -> List<List<u8>> {
  count = verdicts.count(verdict => verdict is :dead)
  ["Dead rules: ".bytes + signed_decimal(count)] + dead_entries(listing, list, verdicts)
}

fn dead_rules(listing: Listing, list: RuleList, verdicts: [Verdict]) -> List<Text> {
  claim result == dead_section(listing, list, verdicts)

  var lines: List<Text> = ["Dead rules: {verdicts.count(verdict => verdict is :dead)}"]
  spec heading = lines
  for at, verdict in verdicts {
    invariant lines == heading + dead_entries(listing, list, verdicts[..at])

    if verdict is :dead { lines.push("  {listing.cite(list.places[at])}") }
  }

  lines
}

spec fn covered_entries(listing: Listing, list: RuleList, verdicts: [Verdict]) -> List<List<u8>> {
  last = verdicts.last() else return []
  at = verdicts.size - 1
  earlier = covered_entries(listing, list, verdicts[..at])
  :covered(broad) = last else return earlier
  earlier
    + ["  ".bytes + rule_citation(listing, list, at)]
    + ["    covered by ".bytes + rule_citation(listing, list, broad)]
}

spec fn covered_section(listing: Listing, list: RuleList, verdicts: [Verdict]) -> List<List<u8>> {
  count = verdicts.count(verdict => verdict is :covered(_))
  ["Covered rules: ".bytes + signed_decimal(count)] + covered_entries(listing, list, verdicts)
}

fn covered_rules(listing: Listing, list: RuleList, verdicts: [Verdict]) -> List<Text> {
  claim result == covered_section(listing, list, verdicts)

  var lines: List<Text> = ["Covered rules: {verdicts.count(verdict => verdict is :covered(_))}"]
  spec heading = lines
  for at, verdict in verdicts {
    invariant lines == heading + covered_entries(listing, list, verdicts[..at])

    :covered(broad) = verdict else continue
    lines.push("  {listing.cite(list.places[at])}")
    lines.push("    covered by {listing.cite(list.places[broad])}")
  }

  lines
}

spec fn line_numbers(listing: Listing, list: RuleList, rules: [Int]) -> [u8] {
  numbers = rules.map(rule => signed_decimal(listing.first_line + (list.places.get(rule) else -1)))
  (if rules.size == 1 { "line " } else { "lines " }).bytes + numbers.join(", ")
}

fn name_lines(listing: Listing, list: RuleList, rules: [Size]) -> Text {
  claim result == line_numbers(listing, list, rules)

  numbers = rules.map(rule => "{listing.first_line + list.places[rule]}").join(", ")
  if rules.size == 1 { "line {numbers}" } else { "lines {numbers}" }
}

spec fn redundant_entries(listing: Listing, list: RuleList, verdicts: [Verdict]) -> List<List<u8>> {
  last = verdicts.last() else return []
  at = verdicts.size - 1
  earlier = redundant_entries(listing, list, verdicts[..at])
  :redundant(sharers) = last else return earlier
  earlier
    + ["  ".bytes + rule_citation(listing, list, at)]
    + ["    also removed by ".bytes + line_numbers(listing, list, sharers)]
}

spec fn redundant_section(listing: Listing, list: RuleList, verdicts: [Verdict]) -> List<List<u8>> {
  count = verdicts.count(verdict => verdict is :redundant(_))
  ["Redundant rules: ".bytes + signed_decimal(count)] + redundant_entries(listing, list, verdicts)
}

fn redundant_rules(listing: Listing, list: RuleList, verdicts: [Verdict]) -> List<Text> {
  claim result == redundant_section(listing, list, verdicts)

  var lines: List<Text> = ["Redundant rules: {verdicts.count(verdict => verdict is :redundant(_))}"]
  spec heading = lines
  for at, verdict in verdicts {
    invariant lines == heading + redundant_entries(listing, list, verdicts[..at])

    :redundant(sharers) = verdict else continue
    lines.push("  {listing.cite(list.places[at])}")
    lines.push("    also removed by {name_lines(listing, list, sharers)}")
  }

  lines
}
