test "first_in finds just the members in its range, while some of them are removed" (
  pattern: [Bool; 7],
  first: u8,
  end: u8,
) {
  ink = List.filled_by(255, i => if pattern[i % 7] { u8(i + 1) } else { 0 })
  var pixels = PixelSet.of_ink(ink), found = List<Int>()
  var index = pixels.first_in(first, end)
  while index != end {
    found.push(index)
    if index % 3 == 0 { expect pixels.remove(index) and not pixels.remove(index) }
    index = pixels.first_in(index + 1, end)
  }

  expect found == List.filled_by(255, i => i).filter(i => ink[i] != 0 and first <= i < end)
  for i in 0..255 {
    expect pixels.has(i) == (ink[i] != 0 and not (found.has(i) and i % 3 == 0))
  }
}

test "a set is empty once its last member is removed, in any order" {
  var set = PixelSet.of_ink(List.filled_by(200, i => u8(Int(i % 70 == 5))))
  for member in each([5, 75, 145], [145, 75, 5], [75, 5, 145]) {
    expect not set.is_empty()
    _ = set.remove(member)
  }

  expect set.is_empty()
}

test "a set counts what's added to it, even after it was found to be empty" (indexes: List<u8>) {
  var set = PixelSet.empty(256)
  expect set.is_empty()
  for index in indexes { set.add(index) }
  expect set.count() == Set.of(indexes).size and set.is_empty() == indexes.is_empty()
  for index in 0..256 { expect set.has(index) == indexes.has(u8(index)) }
}
