import ../exclusions { Condition, arm64, linux, rules_with, select_jobs, two_by_two, windows, x64 }
import ../matrix { Axis }

fn verdicts(matrix: Matrix, conditions: [List<Condition>], marked: [Int] = []) -> List<Verdict> {
  rules = rules_with(conditions, marked)
  judge(matrix, rules, select_jobs(matrix, rules).removed)
}

test "a rule that asks for two values of one axis is dead, and not also covered" {
  expect verdicts(two_by_two(), [[linux], [linux, windows]]) == [:stays, :dead]
}

test "a rule that repeats a condition isn't dead, but one for a value that isn't there is" {
  absent = each(Condition { axis: 0, value: 2 }, Condition { axis: 2, value: 0 })
  expect verdicts(two_by_two(), [[linux, x64, linux], [absent]]) == [:stays, :dead]
}

// A file with such an axis is refused, but a Matrix can have one, and `judge` takes any Matrix.
test "every rule is dead if an axis has no values" {
  empty = Matrix.new([Axis { name: "os", values: ["linux"] }, Axis { name: "gpu", values: [] }])
  expect verdicts(empty, [[linux], [linux]]) == [:dead, :dead]
}

test "a broader rule covers a narrower one, whichever comes first" {
  expect verdicts(two_by_two(), [[windows], [arm64, windows]]) == [:stays, :covered(0)]
  expect verdicts(two_by_two(), [[arm64, windows], [windows]]) == [:covered(1), :stays]
}

test "of rules with the same conditions, the first stays" {
  expect verdicts(two_by_two(), [[linux, x64], [x64, linux], [x64, x64, linux]])
    == [:stays, :covered(0), :covered(0)]
}

test "the rule that's named as a cover isn't covered itself" {
  expect verdicts(two_by_two(), [[linux, x64], [linux, x64], [x64]])
    == [:covered(2), :covered(2), :stays]
}

test "a rule that only several others make redundant together isn't covered" {
  expect verdicts(two_by_two(), [[linux], [linux, x64], [linux, arm64]])[0] == :stays
}

test "a rule that two others make needless together is redundant, wherever it stands" {
  expect verdicts(two_by_two(), [[x64], [arm64], [linux]]) == [:stays, :stays, :redundant([0, 1])]
  expect verdicts(two_by_two(), [[linux], [x64], [arm64]]) == [:redundant([1, 2]), :stays, :stays]
}

test "of rules that make each other redundant, the later ones go" {
  expect verdicts(two_by_two(), [[x64], [linux], [arm64], [windows]])
    == [:stays, :redundant([0, 2]), :stays, :redundant([0, 2])]
}

test "a covered rule makes no other redundant, but may name one that is" {
  expect verdicts(two_by_two(), [[linux, x64], [linux, arm64], [linux]])
    == [:covered(2), :covered(2), :stays]
  expect verdicts(two_by_two(), [[linux, x64], [linux], [x64], [arm64]])
    == [:covered(1), :redundant([2, 3]), :stays, :stays]
}

test "a marked rule is neither covered nor redundant" {
  expect verdicts(two_by_two(), [[linux], [linux, x64]], marked: [1]) == [:stays, :stays]
  expect verdicts(two_by_two(), [[x64], [arm64], [linux]], marked: [2]) == [:stays, :stays, :stays]
}

test "of rules with the same conditions, the first marked one covers all the unmarked ones" {
  expect verdicts(two_by_two(), [[linux], [linux], [linux], [linux]], marked: [1, 2])
    == [:covered(1), :stays, :stays, :covered(1)]
}

test "marked rules can make the rule that's broader than them redundant" {
  expect verdicts(two_by_two(), [[linux, x64], [linux], [linux, arm64]], marked: [0, 2])
    == [:stays, :redundant([0, 2]), :stays]
}

test "a marked rule that matches no job is dead, and shares a job with none" {
  expect verdicts(two_by_two(), [[x64], [arm64], [linux], [x64, arm64]], marked: [3])
    == [:stays, :stays, :redundant([0, 1]), :dead]
}
