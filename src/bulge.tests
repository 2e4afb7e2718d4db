import ./stroke { Point }

// Strides that are two pixels apart, and far from the stroke's tips and junctions.
fn strides_of(rooms: [F64]) -> List<Stride> {
  List.filled_by(rooms.size, i => {
    (along, room) = (2.0 * F64(i), rooms[i])
    Stride { middle: Point { x: along, y: 0.0 }, along, room, depth: room + 2.0, reach: room }
  })
}

fn without_bulges(take strides: List<Stride>) -> List<F64> {
  trim(edit strides)
  strides.map(stride => stride.reach)
}

test "a jagged edge doesn't make a hairline take its reach at a crossing from a thick stretch" {
  (hairline, crossing, jagged) = (1.25, 4.25, 1.75)
  rooms = List.filled(2, hairline) + [crossing, jagged] + List.filled(12, 6.25)
  expect without_bulges(strides_of(rooms))[2] == hairline
  expect without_bulges(strides_of(rooms.reversed()))[13] == hairline
}

test "a stride is steady unless the stroke narrows by more than a quarter and half a pixel" {
  // The stride in the middle looks 10 pixels each way, and allows a room of 4.
  (near, far) = each((1, 0), (11, 12))
  expect steady_with_dip(near, 4.0) == 4.0
  expect steady_with_dip(near, 3.75) is none
  expect steady_with_dip(far, 0.0) == 6.0
}

fn steady_with_dip(at: Int, room: F64) -> F64? {
  steady_room(strides_of(List.filled_by(13, i => if i == at { room } else { 6.0 })), 6)
}

// These are from a bar that's 6 pixels wide. Its first look to the side runs along a stem's edge.
test "a line that starts at the edge of a later stroke takes no reach from that edge" {
  var strides = strides_of([8.25] + List.filled(8, 50.25) + List.filled(8, 2.75))
  strides[0].depth = 3.75
  expect without_bulges(strides).all(reach => reach == 2.75)
}
