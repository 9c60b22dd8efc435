test "the axes come before the divider, and the exclusions after it" {
  file = parse("# CI\nos: linux, macos\n\n[exclude]  # see the wiki\n# why\nos=beos\n")
  expect file.axes == [Axis { name: "os", values: ["linux", "macos"] }]
  expect file.exclusions == ["# why", "os=beos"]
  expect file.first_exclusion_line() == 5
}

test "new exclusions leave the rest of the file as it was" {
  head = each("# CI\n os :a,b # two\n\n[exclude] # x\n", "\u{feff}os: a\n[exclude]\n")
  expect parse("{head}os=a\n").with_exclusions(["", "os=b # why"]) == "{head}\nos=b # why\n"
}

test "a file with CR LF keeps it" {
  file = parse("os: a, b\r\n[exclude]\r\nos=a\r\n")
  expect file.exclusions == ["os=a"]
  expect file.with_exclusions(["os=b"]) == "os: a, b\r\n[exclude]\r\nos=b\r\n"
}

test "a missing divider or last line ending is added" {
  expect parse(each("os: a", "os: a\n", "os: a\n\n[exclude]")).with_exclusions(["os=a"])
    == "os: a\n\n[exclude]\nos=a\n"
}

test "bad axes are refused" {
  expect parse(each("", "# nothing\n", "[exclude]\nos=a\n")) fails :no_axes
  expect parse("os: a\n\nos: b\n") fails :repeated_axis(3, "os")
  expect parse("os: a\nos=a\n") fails :bad_axis(2, :malformed)
}

// The parts of an axis's line. A # begins a comment only in an Ending.
table Name | text: Str {
  os       | "os"
  gpu      | "gpu"
  sharp    | "c#"
}

table Values | text: Str       | count: Int | is_in_brackets: Bool {
  missing    | ""              | 0          | false
  one        | " none"         | 1          | false
  hash       | "#"             | 1          | false
  colors     | "#fff,#000"     | 2          | false
  opened     | " [old], new"   | 2          | false
  closed     | "a[x], b[y]"    | 2          | false
  inner      | " a, [b], c"    | 3          | false
  bracket    | "["             | 1          | false
  list       | " [a, b]"       | 2          | true
  single     | "[ 20 ]"        | 1          | true
  empty_list | " []"           | 1          | true
  two_lists  | " [a], [b]"     | 2          | true
  bad_list   | " [a, , b, b,]" | 5          | true
}

table Ending | text: Str     | is_comment: Bool {
  bare       | ""            | false
  spaces     | " \t "        | false
  colors     | " #fff, #000" | true
  tab_hash   | "\t#"         | true
  link       | " # [1]"      | true
}

data AxisLine { name: Name, values: Values, ending: Ending }
type AxisLines = List<AxisLine> where 1 <= it.size <= 4

fn first_fault(lines: [AxisLine]) -> Text? {
  for at, line in lines {
    if line.values.count == 0 {
      hint = if line.ending.is_comment { " (a # after a space begins a comment)" } else { "" }
      return "line {at + 1}: the axis \"{line.name.text}\" has no values{hint}"
    }

    if line.values.is_in_brackets {
      return "line {at + 1}: the axis \"{line.name.text}\" has its values in brackets"
        + " (leave out the [ and ])"
    }

    if lines[..at].any(earlier => earlier.name == line.name) {
      return "line {at + 1}: there's already an axis \"{line.name.text}\""
    }
  }

  none
}

test "a file has a plain list of values on every axis, or else its first bad line is named" (
  lines: AxisLines,
  has_cr_lf: Bool,
) {
  text = lines
    .map(line => "{line.name.text}:{line.values.text}{line.ending.text}")
    .join(if has_cr_lf { "\r\n" } else { "\n" })
  file = parse(text) catch error {
    expect first_fault(lines) == error.message()
    return
  }

  expect first_fault(lines) is none
  expect file.axes.map(axis => axis.values.size) == lines.map(line => line.values.count)
}

type ValueCount = Int where 1 <= it <= 200

fn axes_of(value_counts: [Int]) -> Text {
  List
    .filled_by(value_counts.size, at => {
      "a{at}: {List.filled_by(value_counts[at], value => "{value}").join(", ")}\n"
    })
    .join("")
}

fn expect_limit(value_counts: [Int]) {
  var jobs = 1.0
  for count in value_counts { jobs *= F64(count) }
  _ = parse(axes_of(value_counts)) catch error {
    expect jobs > 2_000_000.0 and error.message() == "the matrix has more than 2000000 jobs"
    return
  }

  expect jobs <= 2_000_000.0
}

test "a file is refused exactly when it has more than 2,000,000 jobs" (
  first: ValueCount,
  rest: List<ValueCount>,
) {
  expect_limit([first] + rest)
}

test "the limit on jobs is exact at 2,000,000, and holds where the product doesn't fit in 64 bits" {
  expect_limit([125, 128, 125, 1])
  expect_limit([1, 3, 666_667])
  expect_limit(List.filled(each(20, 21, 63, 64, 65), 2))
}

test "whatever a damaged file gives, saving it keeps its axes" (position: u16, new_byte: u8?) {
  var bytes = copy "# CI\nos: é, b # two\r\narch: x\n[exclude]\nos=b, arch=x\n".bytes
  at = Int(position) % bytes.size
  if new_byte is some(byte) { bytes[at] = byte } else { bytes.truncate(at) }
  file = parse(bytes.utf8_lossy()) catch _ { return }

  saved = parse(file.with_exclusions(["arch=x", "# why"]))
  expect saved.axes == file.axes
  expect saved.exclusions == ["arch=x", "# why"]
}

// Joining two files can leave a byte order mark in the middle, where it's part of an axis's name.
test "only the file's own byte order mark is dropped" {
  saved = parse("\u{feff}# CI\n\u{feff}os: a, b\n").with_exclusions(["\u{feff}os=a"])
  expect parse(saved).axes == [Axis { name: "\u{feff}os", values: ["a", "b"] }]
  expect parse(saved).exclusions == ["\u{feff}os=a"]
  expect parse("\u{feff}[exclude]\nos: a\n") fails :no_axes
}

// What a file's lines are made of, including all that could be mistaken for a line's edge.
table Piece       | text: Str {
  os              | "os: a, b"
  arch            | "arch: x"
  rule            | "os=a"
  divider         | "[exclude]"
  comment         | " # why"
  space           | " "
  byte_order_mark | "\u{feff}"
  cr              | "\r"
}

fn written(pieces: [Piece]) -> Text { pieces.map(piece => piece.text).join("") }

type ShortLine = List<Piece> where it.size <= 2

test "a saved file reads back with the same axes, and the rules that were saved" (
  around: List<ShortLine>,
  typed: List<ShortLine>,
  has_cr_lf: Bool,
) {
  lines = typed.map(line => written(line))
  for line in around {
    for text in [
      "{written(line)}\nnode: 20",
      "node: 20\n{written(line)}",
      "node: 20\n{written(line)}\n[exclude]\n{written(line)}\n",
    ] {
      file = parse(if has_cr_lf { text.replace("\n", "\r\n") } else { text }) catch _ { continue }
      saved = parse(file.with_exclusions(lines))
      expect saved.axes == file.axes
      expect saved.exclusions.map(each => syntax.terms_of(each))
        == lines.map(each => syntax.terms_of(each))
    }
  }
}
