// The text that the editor opens: the axes, the exclusions, and what the last report found.
import ./matrix { Axis }
import ./syntax

// Begins each line that this program adds. It's made longer until none of the maintainer's own
// comments could be taken for one of those.
fn marker_for(exclusions: [Text]) -> Text {
  claim result.starts_with("#|") and every line in exclusions { not line.starts_with(result) }

  var marker = "#|"
  while exclusions.any(line => line.starts_with(marker)) { marker.add("|") }
  marker
}

fn instructions(marker: Str) -> List<Text> {
  [
    "",
    "Write one rule on each line, as AXIS=VALUE, AXIS=VALUE. It removes the jobs",
    "that meet all of its conditions. Your own # comments are saved, but lines",
    "that begin with {marker} aren't, so the axes can't be changed here.",
  ]
}

fn header(axes: [Axis], marker: Str) -> List<Text> {
  var lines: List<Text> = ["The matrix's axes:"]
  for axis in axes { lines.push("  {syntax.axis_line(axis)}") }
  lines + instructions(marker)
}

// The header has as many lines whatever the marker is.
pub fn first_exclusion_line(axes: [Axis]) -> Int { header(axes, "").size + 1 }

// The feedback is the last findings or rejections. It goes last, so that it doesn't move the lines
// whose numbers it gives.
pub fn compose(axes: [Axis], exclusions: [Text], feedback: [Text]) -> Text {
  marker = marker_for(exclusions)
  var text = ""
  for line in header(axes, marker) { text.add(own_line(marker, line)) }
  for line in exclusions { text.add(ended(line)) }
  for line in feedback { text.add(own_line(marker, line)) }
  text
}

// A CR of the line's own would be read back as part of a plain LF's line ending.
fn ended(line: Str) -> Text {
  if line.ends_with("\r") { "{line}\r\n" } else { "{line}\n" }
}

// One of the program's own lines, which isn't saved.
fn own_line(marker: Str, line: Str) -> Text {
  whole = "{marker} {line}"
  "{whole.trim_end()}\n"
}

// `shown` has the exclusions that the text was composed from.
pub fn exclusions_in(edited: Str, shown: [Text]) -> List<Text> {
  // Only the program's own lines are dropped.
  claim result == edited.lines().filter(line => not line.starts_with(marker_for(shown)))

  // A line that the maintainer left alone is never among them.
  claim every line in edited.lines() {
    result.has(line) or (line.starts_with("#|") and not shown.has(line))
  }

  marker = marker_for(shown)
  edited.lines().filter(line => not line.starts_with(marker)).map(line => copy line)
}
