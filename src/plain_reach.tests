// A plain version of which stroke reaches a pixel first, for strokes whose reach is given.

import ./stroke { Point, Stroke }

// It works in whole quarters of a pixel, so it has no rounding.
fn is_within_reach(a: Point, b: Point, reach: F64, x: Int, y: Int) -> Bool {
  (ax, ay, bx, by) = (quarters(a.x), quarters(a.y), quarters(b.x), quarters(b.y))
  (px, py, limit) = (4 * x + 2, 4 * y + 2, quarters(reach).pow(2))
  if (px - ax).pow(2) + (py - ay).pow(2) <= limit { return true }
  if (px - bx).pow(2) + (py - by).pow(2) <= limit { return true }
  is_past_a = (px - ax) * (bx - ax) + (py - ay) * (by - ay) > 0
  is_before_b = (px - bx) * (ax - bx) + (py - by) * (ay - by) > 0
  twice_area = ax * (by - py) + bx * (py - ay) + px * (ay - by)
  is_past_a and is_before_b and twice_area.pow(2) <= limit * ((bx - ax).pow(2) + (by - ay).pow(2))
}

fn quarters(n: F64) -> Int { (n * 4.0).to_int() else panic("not a number") }

// Returns the first stroke that reaches a pixel, and how far the pencil has gone in that stroke
// when it first does, which it finds by bisection.
pub fn first_reach(strokes: [Stroke], x: Int, y: Int) -> (Int, F64)? {
  for index, stroke in strokes {
    reach = stroke.reach else panic("these tests give each reach")
    var traveled = 0.0
    for i, b in stroke.points {
      a = stroke.points[max(i - 1, 0)]
      length = (b.x - a.x).hypot(b.y - a.y)
      if is_within_reach(a, b, reach, x, y) {
        return (index, traveled + distance_to_touch(a, b, length, reach, x, y))
      }

      traveled += length
    }
  }

  none
}

fn distance_to_touch(a: Point, b: Point, length: F64, reach: F64, x: Int, y: Int) -> F64 {
  if length == 0.0 { return 0.0 }
  (px, py) = (F64(x) + 0.5 - a.x, F64(y) + 0.5 - a.y)
  (ux, uy) = ((b.x - a.x) / length, (b.y - a.y) / length)
  var low = 0.0, high = (px * ux + py * uy).clamp(0.0, length)
  for _ in 0..24 {
    middle = (low + high) / 2.0
    if (px - ux * middle).hypot(py - uy * middle) <= reach { high = middle } else { low = middle }
  }

  high
}
