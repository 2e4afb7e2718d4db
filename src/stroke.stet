// The teacher's center lines.

import ./problem { Problem }
import ./shape { Shape }

// A position in pixels, from the picture's top left corner. The middle of the first pixel is at
// (0.5, 0.5).
pub data Point { x: F64, y: F64 }

pub fn Point.distance_to(self, other: Point) -> F64 {
  (dx, dy) = (other.x - @x, other.y - @y)
  (dx * dx + dy * dy).sqrt()
}

// Returns the point that's a fraction of the way to another.
pub fn Point.toward(self, other: Point, fraction: F64) -> Point {
  Point { x: @x + (other.x - @x) * fraction, y: @y + (other.y - @y) * fraction }
}

// Returns how far along a line a round tip is when it first covers this point, from 0 to 1.
//
// The decision has no division or root in it, so on a grid of halves or quarters, a pixel that's
// exactly at the limit of reach is never lost to rounding.
pub fn Point.first_touch(self, from: Point, to: Point, reach: F64) -> F64? {
  (x, y) = (@x - from.x, @y - from.y)
  if x * x + y * y <= reach * reach { return 0.0 }

  // `along` and `across` are the point's offsets, each multiplied by the line's length.
  (dx, dy) = (to.x - from.x, to.y - from.y)
  (along, across) = (x * dx + y * dy, x * dy - y * dx)
  length_squared = dx * dx + dy * dy
  lead_squared = reach * reach * length_squared - across * across
  if along <= 0.0 or lead_squared < 0.0 { return none }
  if along > length_squared and (x - dx) * (x - dx) + (y - dy) * (y - dy) > reach * reach {
    return none
  }

  (along - lead_squared.sqrt()) / length_squared
}

// What the pencil draws between two lifts: straight lines through the points, or a dot if there's
// only one. `reach` is how far its ink extends from that line, in pixels. If it's left out, it's
// measured from the shape, and follows the stroke as it swells and thins.
pub data Stroke { points: List<Point>, reach: F64? = none }

pub fn check(strokes: [Stroke], shape: Shape) fails Problem {
  claim succeeds == are_well_formed(strokes, shape)

  if strokes.is_empty() { fail :no_strokes }
  for index, stroke in strokes {
    if stroke.points.is_empty() { fail :empty_stroke(index) }
    if not stroke.points.all(point => is_near(point, shape)) { fail :bad_point(index) }
    if stroke.reach is some(reach) and not (reach > 0.0 and reach.is_finite()) {
      fail :bad_reach(index)
    }
  }
}

// A line may run off a tightly cropped picture. But one that's a whole picture away is in the wrong
// units, and the child would watch a blank page while the pencil drew out of sight.
fn is_near(point: Point, shape: Shape) -> Bool {
  (width, height) = (F64(shape.width), F64(shape.height))
  margin = max(width, height)
  -margin <= point.x <= width + margin and -margin <= point.y <= height + margin
}

pub spec fn are_well_formed(strokes: [Stroke], shape: Shape) -> Bool {
  strokes.size > 0 and every stroke in strokes {
    stroke.points.size > 0
      and (every point in stroke.points { is_near(point, shape) })
      and 0.0 < (stroke.reach else 1.0) < F64.infinity()
  }
}
