// How an axis, a rule and a job are each written on one line.
import ./matrix { Axis }

// A comment begins at a # that starts the line or follows a space, so that c# can be a value.
pub fn without_comment(line: Str) -> Str {
  for at, byte in line.bytes {
    if byte == '#' and (at == 0 or line[at - 1].is_space()) { return line[..at].trim() }
  }

  line.trim()
}

pub type AxisError = malformed | bad_name | empty_value | repeated_value(Text) | unprintable

pub fn AxisError.message(self) -> Text {
  match self {
    :malformed => `expected an axis, as in "os: linux, macos", or the line [exclude]`
    :bad_name => "an axis needs a name, which can't have a comma or an equals sign"
    :empty_value => "a value is missing beside a comma"
    :repeated_value(value) => "the value \"{value}\" is listed twice"
    :unprintable => "a name or a value has a control character"
  }
}

// Reads a line such as "os: linux, macos".
pub fn parse_axis(line: Str) -> Axis {
  (label, some(listed)) = without_comment(line).cut(':') else fail AxisError.malformed
  name = label.trim()
  if name.is_empty() or name.has(',') or name.has('=') { fail AxisError.bad_name }
  if not is_printable(name) { fail AxisError.unprintable }

  var values = Set<Text>()
  for value in items_of(listed) {
    if value.is_empty() { fail AxisError.empty_value }
    if not is_printable(value) { fail AxisError.unprintable }
    if values.has(value) { fail AxisError.repeated_value(value) }
    values.add(value)
  }

  Axis { name, values: values.keys() }
}

fn is_printable(text: Str) -> Bool { not text.chars.any(char => char.is_unsafe_to_print()) }

// The trimmed parts between commas. A blank text has none.
fn items_of(text: Str) -> List<Text> {
  var items = List<Text>()
  if text.is_blank() { return items }
  for item in text.split(',') { items.push(item.trim()) }
  items
}

pub fn axis_line(axis: Axis) -> Text { "{axis.name}: {axis.values.join(", ")}" }

// A condition as it's written. It has no value if the equals sign is missing.
pub data Term { axis: Text, value: Text? }

// Reads a line such as "os=windows, arch=arm64". A blank line or a comment has no terms.
pub fn terms_of(line: Str) -> List<Term> {
  items_of(without_comment(line)).map(item => term_of(item))
}

fn term_of(item: Str) -> Term {
  (axis, some(value)) = item.cut('=') else return Term { axis: item, value: none }
  Term { axis: axis.trim(), value: value.trim() }
}

// A job is written as the rule that matches it alone.
pub fn job_line(axes: [Axis], job: [Int]) -> Text {
  require job.size == axes.size

  var line = ""
  for at, axis in axes {
    if at > 0 { line.add(", ") }
    line.add("{axis.name}={axis.values[job[at]]}")
  }

  line
}
