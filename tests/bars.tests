// Straight strokes whose true ink is known, and a judge of how cleanly they cross. This shares no
// geometry with the package.

import letters { Point, Stroke, Timeline }
import random
import ./frames { due }

// Its half-width starts at `radius`, and has grown evenly by `swell` at its end. Its ends are
// round, unless they're cut off flat where its line stops, or taper to points as a brush leaves
// them.
pub data Bar {
  from: Point,
  to: Point,
  radius: F64,
  swell: F64 = 0.0,
  is_flat: Bool = false,
  is_tapered: Bool = false,
}

pub fn bar(from: (F64, F64), to: (F64, F64), radius: F64) -> Bar {
  Bar { from: Point { x: from.0, y: from.1 }, to: Point { x: to.0, y: to.1 }, radius }
}

// A bar through the middle of a square picture, but a little off its grid. It starts `back` pixels
// before the middle, and ends `forth` pixels after it.
pub fn through(
  degrees: F64,
  radius: F64,
  back: F64 = 44.0,
  forth: F64 = 44.0,
  side: Int = 100,
) -> Bar {
  (x, y) = (F64(side) / 2.0 + 0.2, F64(side) / 2.0 - 0.1)
  (dx, dy) = (degrees.to_radians().cos(), degrees.to_radians().sin())
  bar((x - back * dx, y - back * dy), (x + forth * dx, y + forth * dy), radius)
}

pub fn Bar.stroke(self) -> Stroke { Stroke { points: [@from, @to] } }

// How far a point is outside the bar's ink. It's negative inside.
pub fn Bar.outside(self, x: F64, y: F64) -> F64 {
  (px, py) = (x - @from.x, y - @from.y)
  (dx, dy) = (@to.x - @from.x, @to.y - @from.y)
  along = (px * dx + py * dy) / (dx * dx + dy * dy)
  t = along.clamp(0.0, 1.0)
  radius = if @is_tapered { @radius * 4.0 * t * (1.0 - t) } else { @radius + @swell * t }
  if not @is_flat { return (px - dx * t).hypot(py - dy * t) - radius }
  max((px - dx * along).hypot(py - dy * along) - radius, max(-along, along - 1.0) * dx.hypot(dy))
}

// The same, for the ink of several bars, or of none.
pub fn outside_all(bars: [Bar], x: F64, y: F64) -> F64 {
  var least = F64.infinity()
  for one in bars { least = min(least, one.outside(x, y)) }
  least
}

// Each pixel should go to the first bar whose ink it is. Returns the farthest that any sprouts from
// the bars that are written by then, and the deepest notch that any leaves in an earlier one.
pub fn flaws(timeline: Timeline, bars: [Bar]) -> (F64, F64) {
  var sprout = 0.0, notch = 0.0
  for dab in timeline.dabs {
    (column, row) = (dab.index % timeline.shape.width, dab.index / timeline.shape.width)
    (x, y) = (F64(column) + 0.5, F64(row) + 0.5)
    (stroke, _) = due(timeline, column, row) else panic("it's ink")
    sprout = max(sprout, outside_all(bars[..=stroke], x, y))
    notch = max(notch, -outside_all(bars[..stroke], x, y))
  }

  (sprout, notch)
}

pub fn between(edit rng: random.Rng, low: F64, high: F64) -> F64 {
  low + (high - low) * rng.float()
}
