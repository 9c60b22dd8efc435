import ./matrix { Axis }

pub const linux = Condition { axis: 0, value: 0 }
pub const windows = Condition { axis: 0, value: 1 }
pub const x64 = Condition { axis: 1, value: 0 }
pub const arm64 = Condition { axis: 1, value: 1 }

pub fn two_by_two() -> Matrix {
  Matrix.new([
    Axis { name: "os", values: ["linux", "windows"] },
    Axis { name: "arch", values: ["x64", "arm64"] },
  ])
}

// `marked` has the positions of the rules that are marked to keep.
pub fn rules_with(conditions: [List<Condition>], marked: [Int] = []) -> List<Rule> {
  List.filled_by(conditions.size, place => Rule {
    conditions: conditions[place],
    is_marked: marked.has(place),
    place,
  })
}

test "with no rules, every job remains" {
  expect select_jobs(two_by_two(), []) == Selection { remaining: two_by_two().jobs, removed: [] }
}

test "a rule removes the jobs that meet all of its conditions" {
  expect select_jobs(two_by_two(), rules_with([[windows, arm64]]))
    == Selection { remaining: [[0, 0], [0, 1], [1, 0]], removed: [[1, 1]] }
}

test "a job that two rules match is removed once" {
  expect select_jobs(two_by_two(), rules_with([[linux], [x64]]))
    == Selection { remaining: [[1, 1]], removed: [[0, 0], [0, 1], [1, 0]] }
}
