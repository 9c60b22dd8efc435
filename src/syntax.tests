test "a comment starts a line or follows a space" {
  expect without_comment("# os=linux") == ""
  expect without_comment("  os=linux\t# no runners") == "os=linux"
  expect without_comment("language=c# # slow") == "language=c#"
}

test "a comment that's keep, or begins with keep:, is a mark" {
  comment = each("# keep", "#keep", "#\t keep \r", "# keep:", "#keep:slow", "# keep: see #12")
  expect has_mark("{each("os=macos  ", "os=macos\t", "language=c# ")}{comment}")
}

test "a comment that only looks like keep isn't a mark, and nor is a value" {
  comment = each("#", "# Keep", "# keeper", "# keep this", "# keep :", "## keep", "# old # keep")
  expect not has_mark("os=macos  {comment}")
  expect not has_mark(each("", "keep", "os=macos#keep", "color=#keep", "color=#keep: # old"))
}

test "an axis has a name, and values between commas" {
  expect parse_axis(" os : linux,macos ,  Windows 11  # desktop")
    == Axis { name: "os", values: ["linux", "macos", "Windows 11"] }
  expect parse_axis("image: node:20, -std=c11")
    == Axis { name: "image", values: ["node:20", "-std=c11"] }
}

test "an axis needs a value" {
  expect parse_axis(each("gpu:", " gpu : \t")) fails :no_values("gpu", false)
  expect parse_axis("color: #fff, #000") fails :no_values("color", true)
}

test "an axis that rules couldn't refer to plainly is refused" {
  expect parse_axis("os=linux") fails :malformed
  expect parse_axis(each(": a", "a,b: c", "a=b: c")) fails :bad_name
  expect parse_axis(each("os: a,", "os: a,,b", "os: ,")) fails :empty_value
  expect parse_axis("os: a, b, a") fails :repeated_value("a")
  expect parse_axis(each("os: a\tb", "o\u{1b}s: a")) fails :unprintable
}

test "a rule's terms are between commas" {
  expect terms_of(each("", "  ", "# os=linux")).is_empty()
  expect terms_of("os = Windows 11,flag=-std=c11  # why")
    == [Term { axis: "os", value: "Windows 11" }, Term { axis: "flag", value: "-std=c11" }]
  expect terms_of("linux,") == [Term { axis: "linux", value: none }, Term { axis: "", value: none }]
}

test "a job names each axis" {
  axes = [parse_axis("os: linux, macos"), parse_axis("node: 20, 22")]
  expect job_line(axes, [1, 0]) == "os=macos, node=20"
}

// The characters that mean something to the syntax, and one that doesn't.
table Piece | text: Str {
  letter    | "é"
  space     | " "
  comma     | ","
  colon     | ":"
  equals    | "="
  hash      | "#"
}

test "each value of an axis that's accepted can be named in a rule" (
  name: List<Piece>,
  values: List<Piece>,
) {
  line = "{name.map(piece => piece.text).join("")}x:{values.map(piece => piece.text).join("")}"
  axis = parse_axis(line) catch _ { return }
  for at, value in axis.values {
    expect terms_of(job_line([axis], [at])) == [Term { axis: axis.name, value }]
  }
}
