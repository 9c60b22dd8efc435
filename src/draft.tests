const axes: List<Axis> = [
  Axis { name: "os", values: ["linux", "macos"] },
  Axis { name: "node", values: ["20", "22"] },
]

test "the axes are above the exclusions, and the findings below" {
  text = compose(axes, ["os=macos"], ["Dead rules: 0"])
  expect text.starts_with("#| The matrix's axes:\n#|   os: linux, macos\n#|   node: 20, 22\n#|\n")
  expect text.ends_with("\nos=macos\n#| Dead rules: 0\n")
  expect text.lines()[first_exclusion_line(axes) - 1] == "os=macos"
}

test "the maintainer's lines come back as they were" {
  exclusions: List<Text> = ["", "# why", "  os = macos  # slow ", "not a rule", ""]
  expect exclusions_in(compose(axes, exclusions, ["Dead rules: 0"])) == exclusions
}

test "a rule counts wherever it's typed" {
  expect exclusions_in("os=linux\r\n{compose(axes, [], ["Dead rules: 0"])}node=20")
    == ["os=linux", "node=20"]
}
