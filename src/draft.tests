const axes: List<Axis> = [
  Axis { name: "os", values: ["linux", "macos"] },
  Axis { name: "node", values: ["20", "22"] },
]

test "the axes are above the exclusions, and the findings below" {
  text = compose(axes, ["os=macos"], ["Dead rules: 0"])
  expect text.starts_with("#| The matrix's axes:\n#|   os: linux, macos\n#|   node: 20, 22\n#|\n")
  expect text.ends_with("\nos=macos\n#| Dead rules: 0\n")
  expect text.lines()[first_exclusion_line(axes) - 1] == "os=macos"
}

test "the maintainer's lines come back as they were" {
  exclusions: List<Text> = ["", "# why", "  os = macos  # slow ", "not a rule", ""]
  expect exclusions_in(compose(axes, exclusions, ["Dead rules: 0"]), exclusions) == exclusions
}

test "a rule counts wherever it's typed" {
  expect exclusions_in("os=linux\r\n{compose(axes, [], ["Dead rules: 0"])}node=20", [])
    == ["os=linux", "node=20"]
}

test "the marker is longer if one of the maintainer's comments begins with it" {
  shown: List<Text> = ["#| mine"]
  text = compose(axes, shown, ["Dead rules: 0"])
  expect text.contains("\n#|| that begin with #|| aren't")
  expect text.ends_with("\n#| mine\n#|| Dead rules: 0\n")
  expect text.lines()[first_exclusion_line(axes) - 1] == "#| mine"
  expect exclusions_in("{text}#| new\n", shown) == ["#| mine", "#| new"]
}
