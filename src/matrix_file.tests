test "the axes come before the divider, and the exclusions after it" {
  file = parse("# CI\nos: linux, macos\n\n[exclude]  # see the wiki\n# why\nos=beos\n")
  expect file.axes == [Axis { name: "os", values: ["linux", "macos"] }]
  expect file.exclusions == ["# why", "os=beos"]
  expect file.first_exclusion_line() == 5
}

test "new exclusions leave the rest of the file as it was" {
  head = each("# CI\n os :a,b # two\n\n[exclude] # x\n", "\u{feff}os: a\n[exclude]\n")
  expect parse("{head}os=a\n").with_exclusions(["", "os=b # why"]) == "{head}\nos=b # why\n"
}

test "a file with CR LF keeps it" {
  file = parse("os: a, b\r\n[exclude]\r\nos=a\r\n")
  expect file.exclusions == ["os=a"]
  expect file.with_exclusions(["os=b"]) == "os: a, b\r\n[exclude]\r\nos=b\r\n"
}

test "a missing divider or last line ending is added" {
  expect parse(each("os: a", "os: a\n", "os: a\n\n[exclude]")).with_exclusions(["os=a"])
    == "os: a\n\n[exclude]\nos=a\n"
}

test "bad axes are refused" {
  expect parse(each("", "# nothing\n", "[exclude]\nos=a\n")) fails :no_axes
  expect parse("os: a\n\nos: b\n") fails :repeated_axis(3, "os")
  expect parse("os: a\nos=a\n") fails :bad_axis(2, :malformed)
}

test "whatever a damaged file gives, saving it keeps its axes" (position: u16, new_byte: u8?) {
  var bytes = copy "# CI\nos: é, b # two\r\narch: x\n[exclude]\nos=b, arch=x\n".bytes
  at = Int(position) % bytes.size
  if new_byte is some(byte) { bytes[at] = byte } else { bytes.truncate(at) }
  file = parse(bytes.utf8_lossy()) catch _ { return }

  saved = parse(file.with_exclusions(["arch=x", "# why"]))
  expect saved.axes == file.axes
  expect saved.exclusions == ["arch=x", "# why"]
}
