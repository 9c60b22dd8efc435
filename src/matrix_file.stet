// A matrix file: the axes, then the line [exclude], then the exclusions.
import ./matrix { Axis }
import ./syntax

const divider = "[exclude]"

// The exclusions are kept as lines and not as rules, so that a file with a bad rule can be opened
// and mended, and so that comments survive.
pub type MatrixFile {
  pub readonly axes: List<Axis>,
  pub readonly exclusions: List<Text>,
  original: Text,
  head: Text,  // All that comes before the exclusions, byte for byte.
  line_ending: Text,
}

pub type FormatError = bad_axis(Int, syntax.AxisError) | repeated_axis(Int, Text) | no_axes

pub fn FormatError.message(self) -> Text {
  match self {
    :bad_axis(line_number, error) => "line {line_number}: {error.message()}"
    :repeated_axis(line_number, name) => "line {line_number}: there's already an axis \"{name}\""
    :no_axes => "there are no axes"
  }
}

pub fn parse(text: Str) -> MatrixFile {
  (head, rest) = split_after_divider(text)
  line_ending = if head.contains("\r\n") { "\r\n" } else { "\n" }

  var finished_head = copy head
  if not head.ends_with("\n") { finished_head.add(line_ending) }
  if rest is none { finished_head.add("{line_ending}{divider}{line_ending}") }

  MatrixFile {
    axes: parse_axes(head),
    exclusions: (rest else "").lines().map(line => copy line),
    original: text,
    head: finished_head,
    line_ending,
  }
}

// The second part is none if there's no divider.
fn split_after_divider(text: Str) -> (Str, Str?) {
  var rest = text
  while not rest.is_empty() {
    (line, after) = rest.cut('\n')
    rest = after else ""
    if syntax.without_comment(line) == divider { return (text[..text.size - rest.size], rest) }
  }

  (text, none)
}

fn parse_axes(head: Str) -> List<Axis> {
  var axes = List<Axis>()
  for at, line in head.lines() {
    content = syntax.without_comment(line)
    if content.is_empty() or content == divider { continue }
    axis = syntax.parse_axis(line) catch error { fail FormatError.bad_axis(at + 1, error) }
    if axes.any(earlier => earlier.name == axis.name) {
      fail FormatError.repeated_axis(at + 1, axis.name)
    }

    axes.push(axis)
  }

  if axes.is_empty() { fail FormatError.no_axes }
  axes
}

pub fn MatrixFile.first_exclusion_line(self) -> Int { @head.count("\n") + 1 }

// Returns the file's new contents.
pub fn MatrixFile.with_exclusions(self, lines: [Text]) -> Text {
  if lines == @exclusions { return @original }

  var text = copy @head
  for line in lines { text.add("{line}{@line_ending}") }
  text
}
