import ./shape { Shape }
import ./stroke { Point, Stroke }

pub fn solid(width: Int, height: Int) -> Shape {
  Shape(width, height, List.filled(width * height, u8(255)))
}

pub fn line(points: [(F64, F64)], reach: F64) -> Stroke {
  Stroke { points: points.map(((x, y)) => Point { x, y }), reach }
}
