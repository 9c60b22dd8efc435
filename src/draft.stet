// The text that the editor opens: the axes, the exclusions, and what the last report found.
import ./matrix { Axis }
import ./syntax

// Marks the lines that this program adds, so that the maintainer's own comments can be kept.
const marker = "#|"

const instructions: List<Text> = [
  "",
  "Write one rule on each line, as AXIS=VALUE, AXIS=VALUE. It removes the jobs",
  "that meet all of its conditions. Your own # comments are saved, but lines",
  "that begin with {marker} aren't, so the axes can't be changed here.",
]

fn header(axes: [Axis]) -> List<Text> {
  var lines: List<Text> = ["The matrix's axes:"]
  for axis in axes { lines.push("  {syntax.axis_line(axis)}") }
  lines + instructions
}

pub fn first_exclusion_line(axes: [Axis]) -> Int { header(axes).size + 1 }

// The findings go last, so that they don't move the lines whose numbers they give.
pub fn compose(axes: [Axis], exclusions: [Text], findings: [Text]) -> Text {
  var text = ""
  for line in header(axes) { text.add(marked(line)) }
  for line in exclusions { text.add("{line}\n") }
  for line in findings { text.add(marked(line)) }
  text
}

fn marked(line: Str) -> Text {
  whole = "{marker} {line}"
  "{whole.trim_end()}\n"
}

pub fn exclusions_in(edited: Str) -> List<Text> {
  // Only the program's own lines are dropped.
  claim result == edited.lines().filter(line => not line.starts_with(marker))

  edited.lines().filter(line => not line.starts_with(marker)).map(line => copy line)
}
