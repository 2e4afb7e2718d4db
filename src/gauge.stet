// Looks out from a point of a letter, to find how much room there is before its ink ends.

import ./shape { Shape }
import ./stroke { Point }

pub type Gauge { shape: read Shape, threshold: u8 }

// A soft edge is taken to be where the ink is half as dark as it gets.
pub fn Gauge.new(shape: Shape) -> Gauge {
  var darkest: u8 = 1
  for ink in shape.ink { darkest = max(darkest, ink) }
  Gauge { shape, threshold: darkest - darkest / 2 }
}

// With a look every 15 degrees, one is within 1% of the shortest way to a straight edge.
pub fn Gauge.room_around(self, at: Point, start: F64 = 0.0, limit: F64 = F64.infinity()) -> F64 {
  var least = limit
  for degrees in 0..180 by 15 {
    angle = F64(degrees).to_radians()
    least = min(least, @room(at, angle.cos(), angle.sin(), least, start))
  }

  least
}

// Looks both ways along a unit vector, half a pixel at a time, until it finds paper or the limit.
// It takes the ink to go at least as far as `start`.
pub fn Gauge.room(
  self,
  at: Point,
  dx: F64,
  dy: F64,
  limit: F64 = F64.infinity(),
  start: F64 = 0.0,
) -> F64 {
  var distance = (2.0 * start).floor() / 2.0
  while distance < limit
      and @is_ink(at.x + dx * distance, at.y + dy * distance)
      and @is_ink(at.x - dx * distance, at.y - dy * distance) {
    distance += 0.5
  }

  max(distance - 0.25, 0.0)
}

// Looks one way along a unit vector, and returns whether the ink runs on from `start` past `limit`.
pub fn Gauge.runs_on(self, at: Point, dx: F64, dy: F64, start: F64, limit: F64) -> Bool {
  var distance = start
  while @is_ink(at.x + dx * distance, at.y + dy * distance) {
    if distance > limit { return true }
    distance += 0.5
  }

  false
}

// Bare paper doesn't even have ink that's too faint to measure.
pub fn Gauge.is_bare(self, at: Point) -> Bool { @ink_at(at.x, at.y) == 0 }

fn Gauge.is_ink(self, x: F64, y: F64) -> Bool { @ink_at(x, y) >= @threshold }

fn Gauge.ink_at(self, x: F64, y: F64) -> u8 {
  (width, height) = (@shape.width, @shape.height)
  if not (0.0 <= x < F64(width) and 0.0 <= y < F64(height)) { return 0 }
  @shape.ink[y.to_int_clamped(0, height) * width + x.to_int_clamped(0, width)]
}
