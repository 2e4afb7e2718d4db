// The word "lit" in joined-up writing, with a loop, a crossbar and a dot. A real lesson would get
// its shape from a font or a scan, and its center lines from the teacher's tablet.

import letters { Point, Shape, Stroke }

const width = 76
const height = 44

pub fn strokes() -> List<Stroke> {
  word = curve([
    (3, 39),
    (12, 30),
    (21, 16),
    (23, 6),
    (18, 3),
    (13, 10),
    (12, 25),
    (15, 38),
    (22, 40),
    (30, 32),
    (36, 21),
    (36, 21),
    (35, 32),
    (37, 40),
    (44, 39),
    (52, 27),
    (58, 7),
    (58, 7),
    (56, 24),
    (56, 36),
    (61, 41),
    (72, 33),
  ])

  [word, curve([(47, 16), (58, 15), (70, 14)]), curve([(37, 12)])]
}

// Inks the strokes as a pointed pen would, with thick downstrokes and thin upstrokes.
pub fn shape() -> Shape {
  var ink = List.filled(width * height, u8(0))
  for stroke in strokes() {
    for i, point in stroke.points {
      before = stroke.points[max(i - 1, 0)]
      step = before.distance_to(point)
      downward = if step == 0.0 { 0.5 } else { max(point.y - before.y, 0.0) / step }
      radius = 1.1 + 1.2 * downward
      for index, edit amount in ink {
        middle = Point { x: F64(index % width) + 0.5, y: F64(index / width) + 0.5 }
        cover = 255.0 * (radius + 0.5 - middle.distance_to(point))
        amount = max(amount, u8(cover.to_int_clamped(0, 255)))
      }
    }
  }

  Shape(width, height, ink)
}

// A smooth line through some knots (a Catmull-Rom spline). A repeated knot makes a sharp turn.
fn curve(knots: [(Int, Int)]) -> Stroke {
  last = knots.size - 1
  var points = List<Point>()
  for i in 0..last {
    (a, b, c, d) = (knots[max(i - 1, 0)], knots[i], knots[i + 1], knots[min(i + 2, last)])
    if b == c { continue }
    for step in 0..24 {
      t = F64(step) / 24.0
      points.push(Point { x: blend(a.0, b.0, c.0, d.0, t), y: blend(a.1, b.1, c.1, d.1, t) })
    }
  }

  points.push(Point { x: F64(knots[last].0), y: F64(knots[last].1) })
  Stroke { points }
}

fn blend(a: Int, b: Int, c: Int, d: Int, t: F64) -> F64 {
  cubic = F64(3 * (b - c) + d - a)
  F64(b) + 0.5 * t * (F64(c - a) + t * (F64(2 * a - 5 * b + 4 * c - d) + t * cubic))
}
