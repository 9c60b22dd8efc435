const os = Axis { name: "os", values: ["linux", "macos"] }
const node = Axis { name: "node", values: ["20", "22"] }

test "each rule remembers its line" {
  rules = read([os, node], ["# old", "node=20, os=macos", "", "os=linux"])
  expect rules.map(rule => rule.place) == [1, 3]
  expect rules[0].conditions == [Condition { axis: 1, value: 0 }, Condition { axis: 0, value: 1 }]
  expect rules[1].conditions == [Condition { axis: 0, value: 0 }]
}

test "a rule is marked only by the comment on its own line" {
  rules = read([os, node], ["# keep", "os=macos", "node=20  # keep", "  # keep", "node=22  # old"])
  expect rules.map(rule => rule.is_marked) == [false, true, false]
}

fn problems_in(lines: [Text]) -> List<Problem> {
  _ = read([os, node], lines) catch rejected { return rejected.problems }
  []
}

test "every bad line is rejected, with its reason" {
  expect problems_in(["cpu=arm", "os=linux", "os=linux, node=18", "linux"]) == [
    Problem { place: 0, fault: :unknown_axis("cpu") },
    Problem { place: 2, fault: :unknown_value(node, "18") },
    Problem { place: 3, fault: :malformed },
  ]
}

test "a mark doesn't excuse an unknown value" {
  expect problems_in(["node=18  # keep"])
    == [Problem { place: 0, fault: :unknown_value(node, "18") }]
}

test "a value has to be spelled as its own axis has it" {
  value = each("20", "Linux", "", "linux node=20")
  expect problems_in(["os={value}"]) == [Problem { place: 0, fault: :unknown_value(os, value) }]
}

// A rule with no conditions would remove every job.
test "a stray comma isn't a rule" {
  expect problems_in([each(",", "os=linux,")]) == [Problem { place: 0, fault: :malformed }]
}

test "a long rule keeps all of its conditions" {
  axes = List.filled_by(each(5, 300), at => Axis { name: "a{at}", values: ["x", "y"] })
  line = axes.map(axis => "{axis.name}=y").join(", ")
  expect read(axes, [line]).map(rule => rule.conditions)
    == [List.filled_by(axes.size, axis => Condition { axis, value: 1 })]
}
