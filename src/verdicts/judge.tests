import ../exclusions { Condition, arm64, linux, select_jobs, two_by_two, windows, x64 }
import ../matrix { Axis }

fn verdicts(matrix: Matrix, rules: [Rule], marked: [Int] = []) -> List<Verdict> {
  judge(
    matrix,
    rules,
    List.filled_by(rules.size, at => marked.has(at)),
    select_jobs(matrix, rules).removed,
  )
}

test "a rule that asks for two values of one axis is dead, and not also covered" {
  expect verdicts(two_by_two(), [[linux], [linux, windows]]) == [:kept, :dead]
}

test "a rule that repeats a condition isn't dead, but one for a value that isn't there is" {
  absent = each(Condition { axis: 0, value: 2 }, Condition { axis: 2, value: 0 })
  expect verdicts(two_by_two(), [[linux, x64, linux], [absent]]) == [:kept, :dead]
}

test "every rule is dead if an axis has no values" {
  empty = Matrix.new([Axis { name: "os", values: ["linux"] }, Axis { name: "gpu", values: [] }])
  expect verdicts(empty, [[linux], [linux]]) == [:dead, :dead]
}

test "a broader rule covers a narrower one, whichever comes first" {
  expect verdicts(two_by_two(), [[windows], [arm64, windows]]) == [:kept, :covered(0)]
  expect verdicts(two_by_two(), [[arm64, windows], [windows]]) == [:covered(1), :kept]
}

test "of rules with the same conditions, the first is kept" {
  expect verdicts(two_by_two(), [[linux, x64], [x64, linux], [x64, x64, linux]])
    == [:kept, :covered(0), :covered(0)]
}

test "the rule that's named as a cover isn't covered itself" {
  expect verdicts(two_by_two(), [[linux, x64], [linux, x64], [x64]])
    == [:covered(2), :covered(2), :kept]
}

test "a rule that only several others make redundant together isn't covered" {
  expect verdicts(two_by_two(), [[linux], [linux, x64], [linux, arm64]])[0] == :kept
}

test "a rule that two others make needless together is redundant, wherever it stands" {
  expect verdicts(two_by_two(), [[x64], [arm64], [linux]]) == [:kept, :kept, :redundant([0, 1])]
  expect verdicts(two_by_two(), [[linux], [x64], [arm64]]) == [:redundant([1, 2]), :kept, :kept]
}

test "of rules that make each other redundant, the later ones go" {
  expect verdicts(two_by_two(), [[x64], [linux], [arm64], [windows]])
    == [:kept, :redundant([0, 2]), :kept, :redundant([0, 2])]
}

test "a covered rule makes no other redundant, but may name one that is" {
  expect verdicts(two_by_two(), [[linux, x64], [linux, arm64], [linux]])
    == [:covered(2), :covered(2), :kept]
  expect verdicts(two_by_two(), [[linux, x64], [linux], [x64], [arm64]])
    == [:covered(1), :redundant([2, 3]), :kept, :kept]
}

test "a marked rule is neither covered nor redundant" {
  expect verdicts(two_by_two(), [[linux], [linux, x64]], marked: [1]) == [:kept, :kept]
  expect verdicts(two_by_two(), [[x64], [arm64], [linux]], marked: [2]) == [:kept, :kept, :kept]
}

test "of rules with the same conditions, the first marked one covers all the unmarked ones" {
  expect verdicts(two_by_two(), [[linux], [linux], [linux], [linux]], marked: [1, 2])
    == [:covered(1), :kept, :kept, :covered(1)]
}

test "marked rules can make the rule that's broader than them redundant" {
  expect verdicts(two_by_two(), [[linux, x64], [linux], [linux, arm64]], marked: [0, 2])
    == [:kept, :redundant([0, 2]), :kept]
}

test "a marked rule that matches no job is dead, and shares a job with none" {
  expect verdicts(two_by_two(), [[x64], [arm64], [linux], [x64, arm64]], marked: [3])
    == [:kept, :kept, :redundant([0, 1]), :dead]
}
