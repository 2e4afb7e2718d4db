import /tests/frames { line, solid }

const nan = 0.0 / 0.0

test "a line may run a little way off the picture" {
  expect check([line([(-10.0, -10.0), (20.0, 14.0)], 1.0)], solid(10, 4)) succeeds
}

test "a letter needs strokes, and a stroke needs points" {
  expect check([], solid(4, 4)) fails :no_strokes
  expect check([line([(1.0, 1.0)], 1.0), line([], 1.0)], solid(4, 4)) fails :empty_stroke(1)
}

test "a point that's far away or isn't a number is refused" {
  bad = each(-10.5, 20.5, nan, F64.infinity())
  point = each((bad, 1.0), (1.0, bad))
  expect check([line([(1.0, 1.0), point], 1.0)], solid(10, 4)) fails :bad_point(0)
}

test "a reach has to be positive and finite" {
  reach = each(0.0, -1.0, nan, F64.infinity())
  expect check([line([(1.0, 1.0)], reach)], solid(4, 4)) fails :bad_reach(0)
}
