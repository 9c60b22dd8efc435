// A matrix file: the axes, then the line [exclude], then the exclusions.
import ./matrix { Axis, Job, is_job, is_unambiguous, job_count }
import ./syntax

const divider = "[exclude]"
const max_jobs = 2_000_000

// The exclusions are kept as lines and not as rules, so that a file with a bad rule can be opened
// and mended, and so that comments survive.
pub type MatrixFile {
  pub readonly axes: List<Axis>,
  pub readonly exclusions: List<Text>,
  original: Text,
  head: Text,  // All that comes before the exclusions, byte for byte.
  line_ending: Text,
}
  claim is_unambiguous(@axes)
  claim every axis in @axes { not syntax.are_in_brackets(axis.values) }
  claim any job: Job { is_job(@axes, job) }  // Only its rules can leave a file with no jobs.
  claim job_count(@axes) <= 2_000_000
  claim @line_ending == "\n" or @line_ending == "\r\n"

pub type FormatError =
  | bad_axis(Int, syntax.AxisError)
  | repeated_axis(Int, Text)
  | no_axes
  | too_many_jobs

pub fn FormatError.message(self) -> Text {
  match self {
    :bad_axis(line_number, error) => "line {line_number}: {error.message()}"
    :repeated_axis(line_number, name) => "line {line_number}: there's already an axis \"{name}\""
    :no_axes => "there are no axes"
    :too_many_jobs => "the matrix has more than {max_jobs} jobs"
  }
}

// The position of the first divider, or the number of lines if there's none.
spec fn divider_position(lines: [Str]) -> Int {
  lines.find_where(line => syntax.without_comment(line) == divider) else lines.size
}

// Each line that isn't blank or a comment gives one axis, in order.
spec fn declare_all(lines: [Str], axes: [Axis]) -> Bool {
  written = lines.filter(line => not syntax.without_comment(line).is_empty())
  axes.size == written.size and every at, line in written { syntax.declares(line, axes[at]) }
}

// The head is the text as far as the end of the divider's line, byte for byte. If the text runs out
// first, all of it is kept, and only what's missing is added.
spec fn is_head(head: [u8], text: Str, ending: [u8]) -> Bool {
  above = divider_position(text.lines())
  finished = if text.ends_with("\n") { text.bytes } else { text.bytes + ending }
  if above == text.lines().size {
    head == finished + ending + divider + ending
  } else if text.bytes.count_of('\n') > above {
    text.starts_with(head) and head.ends_with("\n") and head.count_of('\n') == above + 1
  } else {
    head == finished
  }
}

proof fn each_line_feed_ends_a_line(text: [u8]) {
  claim text.count_of('\n') <= text.line_list().size
}

pub fn parse(text: Str) -> MatrixFile {
  // The axes are all that's above the divider, and the exclusions are all that's below it.
  spec all = text.lines()
  spec above = divider_position(all)
  claim if succeeds { declare_all(all[..above], result.axes) }
  claim if succeeds { result.exclusions == all[min(above + 1, all.size)..] }
  claim if succeeds {
    result.original == text and is_head(result.head, text, result.line_ending)
  }

  // The text is split just once, since each call of `lines` drops a leading byte order mark.
  lines = text.lines()
  divider_at = lines.find_where(line => is_divider(line)) else lines.size
  has_divider = divider_at < lines.size

  proof each_line_feed_ends_a_line(text)
  var head = copy first_lines(text, divider_at + 1)
  line_ending = if head.contains("\r\n") { "\r\n" } else { "\n" }
  if not head.ends_with("\n") { head.add(line_ending) }
  if not has_divider { head.add("{line_ending}{divider}{line_ending}") }

  MatrixFile {
    axes: parse_axes(lines[..divider_at]),
    exclusions: if has_divider { lines[divider_at + 1..].map(line => copy line) } else { [] },
    original: text,
    head,
    line_ending,
  }
}

fn is_divider(line: Str) -> Bool { syntax.without_comment(line) == divider }

// Keeps their line endings. It's the whole text if that has fewer lines.
fn first_lines(text: Str, count: Size) -> Str {
  require count > 0
  claim if text.bytes.count_of('\n') >= count {
    text.starts_with(result) and result.ends_with("\n") and result.bytes.count_of('\n') == count
  } else {
    result == text
  }

  var seen = 0
  for at, byte in text.bytes {
    if byte != '\n' { continue }
    seen += 1
    if seen == count { return text[..at + 1] }
  }

  text
}

fn parse_axes(lines: [Str]) -> List<Axis> {
  claim if succeeds { declare_all(lines, result) and is_unambiguous(result) }
  claim if succeeds {
    any job: Job { is_job(result, job) }
  }

  claim if succeeds {
    every axis in result { not syntax.are_in_brackets(axis.values) }
  }

  claim if succeeds { job_count(result) <= 2_000_000 }

  var axes = List<Axis>(), names = Set<Text>()
  for at, line in lines {
    invariant declare_all(lines[..at], axes) and is_unambiguous(axes)
    invariant every axis in axes { names.has(axis.name) }

    if syntax.without_comment(line).is_empty() { continue }
    axis = syntax.parse_axis(line) catch error { fail FormatError.bad_axis(at + 1, error) }
    if not names.add(axis.name) { fail FormatError.repeated_axis(at + 1, axis.name) }
    axes.push(axis)
  }

  if axes.is_empty() { fail FormatError.no_axes }
  if has_too_many_jobs(axes) { fail FormatError.too_many_jobs }
  proof matrix.there_is_a_job(axes)
  axes
}

fn has_too_many_jobs(axes: [Axis]) -> Bool {
  require axes.all(axis => not axis.values.is_empty())
  claim result == (job_count(axes) > max_jobs)

  // Counting stops just above the limit, since the whole product may not fit in any number.
  var count = 1
  for at, axis in axes {
    invariant count >= 1 and count == min(job_count(axes[..at]), max_jobs + 1)

    count = Int(min(i128(count) * i128(axis.values.size), max_jobs + 1))
  }

  count > max_jobs
}

pub fn MatrixFile.first_exclusion_line(self) -> Int { @head.count("\n") + 1 }

// Returns the file's new contents.
pub fn MatrixFile.with_exclusions(self, lines: [Text]) -> Text {
  claim result
    == if lines == @exclusions {
      @original.bytes
    } else {
      @head.bytes + lines.flat_map(line => line.bytes + @line_ending.bytes)
    }

  if lines == @exclusions { return @original }

  var text = copy @head
  for line in lines { text.add("{line}{@line_ending}") }
  text
}
