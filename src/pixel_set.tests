test "remove_where offers just the members in its range, and removes just those accepted" (
  pattern: [Bool; 7],
  first: u8,
  end: u8,
) {
  ink = List.filled_by(255, i => if pattern[i % 7] { u8(i + 1) } else { 0 })
  var pixels = PixelSet.of_ink(ink), offered = List<Int>()
  pixels.remove_where(first, end, index => {
    offered.push(index)
    index % 3 == 0
  })

  expect offered == List.filled_by(255, i => i).filter(i => ink[i] != 0 and first <= i < end)
  for i in 0..255 {
    expect pixels.has(i) == (ink[i] != 0 and not (offered.has(i) and i % 3 == 0))
  }
}
