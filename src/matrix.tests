fn axis_with(value_count: Size) -> Axis {
  Axis { name: "axis", values: List.filled_by(value_count, at => "v{at}") }
}

test "the last axis changes fastest" {
  expected: List<Job> = [[0, 0], [0, 1], [0, 2], [1, 0], [1, 1], [1, 2]]
  expect Matrix.new([axis_with(2), axis_with(3)]).jobs == expected
}

test "there are as many jobs as the product of the axes' sizes" {
  a = each(0..4)
  b = each(0..4)
  c = each(0..4)
  expect Matrix.new([axis_with(a), axis_with(b), axis_with(c)]).jobs.size == a * b * c
}
