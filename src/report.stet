// The words that the maintainer reads about a list of exclusions.
import printf
import ./exclusions { Verdict }
import ./matrix { Matrix }
import ./rule_list { Fault, Rejected, RuleList }
import ./syntax

// Lines of exclusions, and the number that the first has wherever the maintainer sees them.
pub data Listing { lines: [Text], first_line: Int }

fn Listing.cite(self, place: Size) -> Text {
  "line {@first_line + place}: {printable(syntax.without_comment(@lines[place]))}"
}

fn printable(text: Str) -> Text { printf.replace_control_chars(text) }

pub fn rejections(listing: Listing, rejected: Rejected) -> List<Text> {
  var lines: List<Text> = ["Rejected rules: {rejected.problems.size}"]
  for problem in rejected.problems {
    lines.push("  {listing.cite(problem.place)}")
    lines.push("    {printable(explain(problem.fault))}")
  }

  lines
}

fn explain(fault: Fault) -> Text {
  match fault {
    :malformed => "expected AXIS=VALUE, with commas between conditions"
    :unknown_axis(name) => "there's no axis \"{name}\""
    :unknown_value(axis, value) => "the axis \"{axis.name}\" has no value \"{value}\""
  }
}

// The findings are apart from the jobs, since they're also shown when the editor reopens.
pub data Report { removed_jobs: List<Text>, findings: List<Text> }

pub fn review(matrix: Matrix, listing: Listing, list: RuleList) -> Report {
  selection = exclusions.select_jobs(matrix, list.rules)
  var removed_jobs: List<Text> = ["Removed jobs: {selection.removed.size}"]
  for job in selection.removed { removed_jobs.push("  {syntax.job_line(matrix.axes, job)}") }

  verdicts = exclusions.judge(matrix, list.rules)
  var findings = dead_rules(listing, list, verdicts) + covered_rules(listing, list, verdicts)
  findings.push("Remaining jobs: {selection.remaining.size} of {matrix.jobs.size}")
  Report { removed_jobs, findings }
}

fn dead_rules(listing: Listing, list: RuleList, verdicts: [Verdict]) -> List<Text> {
  var lines: List<Text> = ["Dead rules: {verdicts.count(verdict => verdict is :dead)}"]
  for at, verdict in verdicts {
    if verdict is :dead { lines.push("  {listing.cite(list.places[at])}") }
  }

  lines
}

fn covered_rules(listing: Listing, list: RuleList, verdicts: [Verdict]) -> List<Text> {
  var lines: List<Text> = ["Covered rules: {verdicts.count(verdict => verdict is :covered(_))}"]
  for at, verdict in verdicts {
    :covered(broad) = verdict else continue
    lines.push("  {listing.cite(list.places[at])}")
    lines.push("    covered by {listing.cite(list.places[broad])}")
  }

  lines
}
