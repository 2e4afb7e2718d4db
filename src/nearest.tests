fn filled_in(known: [Int?]) -> List<Int> { wider_of_nearest(known, 0, (a, b) => max(a, b)) }

test "a gap takes the wider of its two neighbors, and what's known is kept" {
  expect filled_in([none, 3, none, none, 7, 2, none, 1, none]) == [3, 3, 7, 7, 7, 2, 2, 1, 1]
  expect filled_in([none, none]) == [0, 0]
}
