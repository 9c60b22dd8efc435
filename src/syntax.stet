// How an axis, a rule and a job are each written on one line.
import ./matrix { Axis, has_distinct_values }

// A comment begins at a # that starts the line or follows a space, so that c# can be a value.
spec fn begins_comment(line: [u8], at: Int) -> Bool {
  0 <= at < line.size and line[at] == '#' and (at == 0 or line[at - 1].is_space())
}

// It's the line's size if there's no comment.
fn comment_start(line: Str) -> Size {
  for at, byte in line.bytes {
    if byte == '#' and (at == 0 or line[at - 1].is_space()) { return at }
  }

  line.size
}

pub fn without_comment(line: Str) -> Str {
  claim any end in 0..=line.size {
    result == line.bytes[..end].trim()
      and (end == line.size or begins_comment(line, end))
      and every at in 0..end { not begins_comment(line, at) }
  }

  line[..comment_start(line)].trim()
}

fn has_comment(line: Str) -> Bool { comment_start(line) < line.size }

// Whether the line's comment is `keep` or begins with `keep:`, which marks any rule on that line.
pub fn has_mark(line: Str) -> Bool {
  claim result == any start in 0..line.size {
    begins_comment(line, start)
      and (every at in 0..start { not begins_comment(line, at) })
      and (line.bytes[start + 1..].trim() == "keep"
        or line.bytes[start + 1..].trim().starts_with("keep:"))
  }

  start = comment_start(line)
  if start == line.size { return false }
  comment = line[start + 1..].trim()
  comment == "keep" or comment.starts_with("keep:")
}

pub type AxisError =
  | malformed
  | bad_name
  | no_values(name: Text, has_comment: Bool)
  | in_brackets(name: Text)
  | empty_value
  | repeated_value(Text)
  | unprintable

pub fn AxisError.message(self) -> Text {
  match self {
    :malformed => `expected an axis, as in "os: linux, macos", or the line [exclude]`
    :bad_name => "an axis needs a name, which can't have a comma or an equals sign"
    :no_values(name, is_commented) => {
      hint = if is_commented { " (a # after a space begins a comment)" } else { "" }
      "the axis \"{name}\" has no values{hint}"
    }
    :in_brackets(name) => "the axis \"{name}\" has its values in brackets (leave out the [ and ])"
    :empty_value => "a value is missing beside a comma"
    :repeated_value(value) => "the value \"{value}\" is listed twice"
    :unprintable => "a name or a value has a control character"
  }
}

// The axis has the name before the line's first colon, and all of the values after it.
pub spec fn declares(line: Str, axis: Axis) -> Bool {
  without_comment(line).cut(':') is (label, some(listed))
    and axis.name == label.trim()
    and are_items(listed, axis.values)
}

// They look like what splitting YAML's [a, b] at its commas would leave.
pub spec fn are_in_brackets(values: [Text]) -> Bool {
  values.size > 0 and values[0].starts_with("[") and values[values.size - 1].ends_with("]")
}

// Reads a line such as "os: linux, macos".
pub fn parse_axis(line: Str) -> Axis {
  claim if succeeds { declares(line, result) and has_distinct_values(result) }
  claim if succeeds {
    not result.values.is_empty() and not are_in_brackets(result.values)
  }

  (label, some(listed)) = without_comment(line).cut(':') else fail AxisError.malformed
  name = label.trim()
  if name.is_empty() or name.has(',') or name.has('=') { fail AxisError.bad_name }
  if not is_printable(name) { fail AxisError.unprintable }

  values = items_of(listed)
  if values.is_empty() { fail AxisError.no_values(name, has_comment(line)) }
  if values[0].starts_with("[") and values[values.size - 1].ends_with("]") {
    fail AxisError.in_brackets(name)
  }

  var seen = Set<Text>()
  for value in values {
    if value.is_empty() { fail AxisError.empty_value }
    if not is_printable(value) { fail AxisError.unprintable }
    if seen.has(value) { fail AxisError.repeated_value(value) }
    seen.add(value)
  }

  Axis { name, values }
}

fn is_printable(text: Str) -> Bool { not text.chars.any(char => char.is_unsafe_to_print()) }

// The items are the trimmed parts between commas. A blank text has none.
spec fn are_items(text: Str, items: [Text]) -> Bool {
  parts = if text.is_blank() { [] } else { text.parts(',') }
  items.size == parts.size and every at, part in parts { items[at] == part.trim() }
}

fn items_of(text: Str) -> List<Text> {
  claim are_items(text, result)

  var items = List<Text>()
  if text.is_blank() { return items }
  for item in text.split(',') { items.push(item.trim()) }
  items
}

pub fn axis_line(axis: Axis) -> Text { "{axis.name}: {axis.values.join(", ")}" }

// A condition as it's written. It has no value if the equals sign is missing.
pub data Term { axis: Text, value: Text? }

// The term has what's on either side of the part's first equals sign.
spec fn is_term(part: [u8], term: Term) -> Bool {
  (axis, value) = part.trim().cut('=')
  term.axis == axis.trim()
    and if value is some(written) {
      term.value is some(found) and found == written.trim()
    } else {
      term.value is none
    }
}

// Reads a line such as "os=windows, arch=arm64". A blank line or a comment has no terms.
pub fn terms_of(line: Str) -> List<Term> {
  spec content = without_comment(line)
  claim result.size == if content.is_blank() { 0 } else { content.parts(',').size }
  claim every at, term in result { is_term(content.parts(',')[at], term) }

  items_of(without_comment(line)).map(item => term_of(item))
}

fn term_of(item: Str) -> Term {
  (axis, some(value)) = item.cut('=') else return Term { axis: item, value: none }
  Term { axis: axis.trim(), value: value.trim() }
}

spec fn written_term(axis: Axis, value: Int) -> [u8] {
  axis.name.bytes + "=" + (axis.values.get(value) else "").bytes
}

// A job is written as the rule that matches it alone.
pub spec fn written_job(axes: [Axis], job: [Int]) -> [u8] {
  range_list(0, min(axes.size, job.size)).map(at => written_term(axes[at], job[at])).join(", ")
}

pub fn job_line(axes: [Axis], job: [Int]) -> Text {
  require job.size == axes.size
  claim result == written_job(axes, job)

  var line = ""
  for at, axis in axes {
    invariant line == range_list(0, at).map(done => written_term(axes[done], job[done])).join(", ")

    if at > 0 { line.add(", ") }
    line.add("{axis.name}={axis.values[job[at]]}")
  }

  line
}
