test "a shape keeps the ink that it's given" {
  shape = Shape(3, 2, [0, 1, 2, 3, 4, 255])
  expect shape.width == 3 and shape.height == 2 and shape.ink == [0, 1, 2, 3, 4, 255]
}

test "a shape's size has to be possible" {
  (width, height) = each((0, 1), (1, 0), (-1, -1), (65_537, 65_536), (Int.max_value(), 2))
  expect Shape(width, height, [0]) fails :bad_size
}

test "a shape's ink has to fill it" {
  expect Shape(2, 2, List.filled(each(0, 3, 5), u8(0))) fails :wrong_ink_size
}
