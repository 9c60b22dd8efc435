// The words that the maintainer reads about a list of exclusions.
import printf
import ./exclusions { Rule, Selection }
import ./matrix { Matrix }
import ./needless
import ./rule_list { Fault, Rejected }
import ./syntax
import ./verdicts/judge { judge }
import ./verdicts/verdict { Verdict }

// Lines of exclusions, and the number that the first has wherever the maintainer sees them.
pub data Listing { lines: [Text], first_line: Int }

// A line's number, and the rule that's written there.
spec fn citation(listing: Listing, place: Int) -> [u8] {
  written = syntax.without_comment(listing.lines.get(place) else "")
  "line ".bytes
    + signed_decimal(listing.first_line + place)
    + ": "
    + printf.replace_control_chars(written.replace("\t", " ")).bytes
}

fn Listing.cite(self, place: Size) -> Text {
  claim result == citation(self, place)

  "line {@first_line + place}: {printable(syntax.without_comment(@lines[place]))}"
}

fn printable(text: Str) -> Text { printf.replace_control_chars(text.replace("\t", " ")) }

pub fn rejections(listing: Listing, rejected: Rejected) -> List<Text> {
  var lines: List<Text> = ["Rejected rules: {rejected.problems.size}"]
  for problem in rejected.problems {
    lines.push("  {listing.cite(problem.place)}")
    lines.push("    {printable(explain(problem.fault))}")
  }

  lines
}

fn explain(fault: Fault) -> Text {
  match fault {
    :malformed => "expected AXIS=VALUE, with commas between conditions"
    :unknown_axis(name) => "there's no axis \"{name}\""
    :unknown_value(axis, value) => "the axis \"{axis.name}\" has no value \"{value}\""
  }
}

// The report from "Dead rules" on, and the positions of the lines that it calls needless.
pub data Findings { lines: List<Text>, needless: List<Size> }

// The lines that it names can all go at once, and there are none exactly when every unmarked rule
// matters.
spec fn names_the_needless(findings: Findings, matrix: Matrix, lines: [Text]) -> Bool {
  needless.can_go(matrix.axes, lines, findings.needless)
    and findings.needless.is_empty() == needless.unmarked_rules_matter(matrix.axes, lines)
}

// The findings are apart from the jobs, since they're also shown when the editor reopens.
pub data Report { removed_jobs: List<Text>, findings: Findings }

pub fn review(matrix: Matrix, listing: Listing, rules: [Rule]) -> Report {
  // The report has all that `select_jobs` and `judge` find, and nothing else.
  spec jobs = exclusions.select_jobs(matrix, rules)
  claim result.removed_jobs
    == ["Removed jobs: {jobs.removed.size}".bytes]
      + jobs.removed.map(job => "  ".bytes + syntax.written_job(matrix.axes, job))
  claim result.findings == findings_on(matrix, listing, rules, jobs)
  claim if rule_list.are_read_from(rules, matrix.axes, listing.lines) {
    names_the_needless(result.findings, matrix, listing.lines)
  }

  selection = exclusions.select_jobs(matrix, rules)
  var removed_jobs: List<Text> = ["Removed jobs: {selection.removed.size}"]
  for job in selection.removed { removed_jobs.push("  {syntax.job_line(matrix.axes, job)}") }

  Report { removed_jobs, findings: findings_on(matrix, listing, rules, selection) }
}

pub fn findings_on(matrix: Matrix, listing: Listing, rules: [Rule], jobs: Selection) -> Findings {
  proved require exclusions.are_removed(matrix, rules, jobs.removed)
  spec judged = judge(matrix, rules, jobs.removed)
  claim result.lines
    == dead_section(listing, rules, judged)
      + covered_section(listing, rules, judged)
      + redundant_section(listing, rules, judged)
      + ["Remaining jobs: {jobs.remaining.size} of {matrix.jobs.size}".bytes]
  claim result.needless == needless.places(rules, judged)
  claim if rule_list.are_read_from(rules, matrix.axes, listing.lines) {
    names_the_needless(result, matrix, listing.lines)
  } by {
    needless.the_places_can_go(matrix, listing.lines, rules, judged, result.needless)
    needless.none_go_if_all_matter(matrix.axes, listing.lines, result.needless)
  }

  verdicts = judge(matrix, rules, jobs.removed)
  var lines = dead_rules(listing, rules, verdicts)
    + covered_rules(listing, rules, verdicts)
    + redundant_rules(listing, rules, verdicts)
  lines.push("Remaining jobs: {jobs.remaining.size} of {matrix.jobs.size}")
  Findings { lines, needless: needless.places(rules, verdicts) }
}

spec fn rule_citation(listing: Listing, rules: [Rule], at: Int) -> [u8] {
  citation(listing, rules.get(at)?.place else -1)
}

spec fn dead_entries(listing: Listing, rules: [Rule], verdicts: [Verdict]) -> List<List<u8>> {
  last = verdicts.last() else return []
  at = verdicts.size - 1
  earlier = dead_entries(listing, rules, verdicts[..at])
  if last is :dead { earlier + ["  ".bytes + rule_citation(listing, rules, at)] } else { earlier }
}

spec fn dead_section(listing: Listing, rules: [Rule], verdicts: [Verdict]) -> List<List<u8>> {
  count = verdicts.count(verdict => verdict is :dead)
  ["Dead rules: ".bytes + signed_decimal(count)] + dead_entries(listing, rules, verdicts)
}

fn dead_rules(listing: Listing, rules: [Rule], verdicts: [Verdict]) -> List<Text> {
  claim result == dead_section(listing, rules, verdicts)

  var lines: List<Text> = ["Dead rules: {verdicts.count(verdict => verdict is :dead)}"]
  spec heading = lines
  for at, verdict in verdicts {
    invariant lines == heading + dead_entries(listing, rules, verdicts[..at])

    if verdict is :dead { lines.push("  {listing.cite(rules[at].place)}") }
  }

  lines
}

spec fn covered_entries(listing: Listing, rules: [Rule], verdicts: [Verdict]) -> List<List<u8>> {
  last = verdicts.last() else return []
  at = verdicts.size - 1
  earlier = covered_entries(listing, rules, verdicts[..at])
  :covered(broad) = last else return earlier
  earlier
    + ["  ".bytes + rule_citation(listing, rules, at)]
    + ["    covered by ".bytes + rule_citation(listing, rules, broad)]
}

spec fn covered_section(listing: Listing, rules: [Rule], verdicts: [Verdict]) -> List<List<u8>> {
  count = verdicts.count(verdict => verdict is :covered(_))
  ["Covered rules: ".bytes + signed_decimal(count)] + covered_entries(listing, rules, verdicts)
}

fn covered_rules(listing: Listing, rules: [Rule], verdicts: [Verdict]) -> List<Text> {
  claim result == covered_section(listing, rules, verdicts)

  var lines: List<Text> = ["Covered rules: {verdicts.count(verdict => verdict is :covered(_))}"]
  spec heading = lines
  for at, verdict in verdicts {
    invariant lines == heading + covered_entries(listing, rules, verdicts[..at])

    :covered(broad) = verdict else continue
    lines.push("  {listing.cite(rules[at].place)}")
    lines.push("    covered by {listing.cite(rules[broad].place)}")
  }

  lines
}

spec fn line_numbers(listing: Listing, rules: [Rule], sharers: [Int]) -> [u8] {
  numbers = sharers.map(at => signed_decimal(listing.first_line + (rules.get(at)?.place else -1)))
  (if sharers.size == 1 { "line " } else { "lines " }).bytes + numbers.join(", ")
}

fn name_lines(listing: Listing, rules: [Rule], sharers: [Size]) -> Text {
  claim result == line_numbers(listing, rules, sharers)

  numbers = sharers.map(at => "{listing.first_line + rules[at].place}").join(", ")
  if sharers.size == 1 { "line {numbers}" } else { "lines {numbers}" }
}

spec fn redundant_entries(listing: Listing, rules: [Rule], verdicts: [Verdict]) -> List<List<u8>> {
  last = verdicts.last() else return []
  at = verdicts.size - 1
  earlier = redundant_entries(listing, rules, verdicts[..at])
  :redundant(sharers) = last else return earlier
  earlier
    + ["  ".bytes + rule_citation(listing, rules, at)]
    + ["    also removed by ".bytes + line_numbers(listing, rules, sharers)]
}

spec fn redundant_section(listing: Listing, rules: [Rule], verdicts: [Verdict]) -> List<List<u8>> {
  count = verdicts.count(verdict => verdict is :redundant(_))
  ["Redundant rules: ".bytes + signed_decimal(count)] + redundant_entries(listing, rules, verdicts)
}

fn redundant_rules(listing: Listing, rules: [Rule], verdicts: [Verdict]) -> List<Text> {
  claim result == redundant_section(listing, rules, verdicts)

  var lines: List<Text> = ["Redundant rules: {verdicts.count(verdict => verdict is :redundant(_))}"]
  spec heading = lines
  for at, verdict in verdicts {
    invariant lines == heading + redundant_entries(listing, rules, verdicts[..at])

    :redundant(sharers) = verdict else continue
    lines.push("  {listing.cite(rules[at].place)}")
    lines.push("    also removed by {name_lines(listing, rules, sharers)}")
  }

  lines
}
