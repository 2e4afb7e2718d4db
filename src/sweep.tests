import random
import /tests/frames { line, solid }
import ./helpers { route_of, random_letter }
import ./piece { Piece }
import ./plain_reach { first_reach }
import ./route { Pace }
import ./shape { Corner }

// Returns each pixel's moment, or 0 if it wasn't reached.
fn swept(shape: Shape, route: Route) -> List<Tick> {
  var untimed = PixelSet.of_ink(shape.ink), moments = List.filled(shape.ink.size, Tick(0))
  time_reached(shape, route, edit untimed, edit moments)
  for i, moment in moments { expect untimed.has(i) == (shape.ink[i] != 0 and moment == 0) }
  moments
}

test "a pixel is due when the front of the tip gets to it" {
  route = route_of([line([(0.5, 0.5), (3.5, 0.5)], 1.0)], Pace {})
  expect swept(solid(6, 2), route) == [400, 400, 410, 420, 430, 0, 400, 410, 420, 430, 0, 0]
}

test "a pixel that's exactly at the limit of a slanted stroke's reach is reached" {
  route = route_of([line([(0.5, 0.5), (12.5, 16.5)], 5.0)], Pace {})
  expect swept(solid(20, 20), route)[5 * 20 + 10] == 500
}

test "a huge reach takes the whole picture at once" {
  route = route_of([line([(0.0, 0.0), (2.0, 2.0)], F64.max_value())], Pace {})
  expect swept(solid(2, 2), route) == [400, 400, 400, 400]
}

test "each pixel goes to the first stroke, and the first pass of it, that reaches it" (seed: u64) {
  (shape, strokes) = random_letter(seed)
  route = route_of(strokes, Pace { pixels_per_second: 100.0 })
  for index, moment in swept(shape, route) {
    expected = first_reach(strokes, index % shape.width, index / shape.width)
    if shape.ink[index] != 0 and expected is some((stroke, traveled)) {
      leg = route.legs[stroke]
      expect leg.down <= moment <= leg.up

      // A moment is rounded up to a whole millisecond.
      expect -0.001 < F64(moment - leg.down) - traveled * 10.0 < 1.001
    } else {
      expect moment == 0
    }
  }
}

// The claims count only the pixels that a sweep looks at, so this checks that it looks far enough.
// Each reach is the distance to some pixel's middle, which rounding may put on either side.
test "a sweep looks at every pixel that a segment touches" (seed: u64) {
  var rng = random.new(seed)
  shape = solid(24, 20)
  for _ in 0..20 {
    from = Point { x: 72.0 * rng.float() - 24.0, y: 68.0 * rng.float() - 24.0 }
    to = Point { x: from.x + random_offset(edit rng), y: from.y + random_offset(edit rng) }
    limit = middle_of(rng.below(shape.width), rng.below(shape.height))
    reach = [from.distance_to(limit), (to.y - limit.y).abs(), 3.0 * rng.float()][rng.below(3)]
    piece = Piece { from, to, reach }

    // A millionth of a tiny segment is less than these floats can tell apart.
    slack = max(1e-6, 1e-12 / from.distance_to(to))
    (top, bottom) = rows_near(shape, piece)
    for y in 0..shape.height {
      (first, end) = columns_near(shape, piece, y)
      for x in 0..shape.width {
        if middle_of(x, y).first_touch(from, to, reach) is some(fraction) {
          expect top <= y < bottom and first <= x < end
          expect -slack <= fraction <= 1.0 + slack
        }
      }
    }
  }
}

// Many segments are nearly level or upright, and some have no length.
fn random_offset(edit rng: random.Rng) -> F64 {
  [0.0, 1e-6, 0.1, 2.0, 40.0, 40.0][rng.below(6)] * (2.0 * rng.float() - 1.0)
}

fn middle_of(x: Int, y: Int) -> Point { Point { x: F64(x) + 0.5, y: F64(y) + 0.5 } }

test "a moment is rounded up, so that ink is never ahead of the pencil" {
  route = route_of([line([(0.0, 0.5), (3.0, 0.5)], 0.25)], Pace {})
  expect swept(solid(3, 1), route) == [403, 413, 423]
}

// Tenths aren't exact, so a pixel that's at the limit on paper may round to either side of it.
test "a piece reaches the same pixels at the same moments, wherever its origin is" (seed: u64) {
  var rng = random.new(seed)
  tenths = List.filled_by(4, _ => F64(rng.below(60)) / 10.0)
  from = Point { x: tenths[0], y: tenths[1] }
  to = each(from, Point { ..from, x: tenths[2] }, Point { x: tenths[2], y: tenths[3] })
  piece = Piece { from, to, reach: F64(1 + rng.below(20)) / 10.0 }
  origin = Corner { x: u32(rng.below(300)), y: u32(rng.below(40)) }
  wide = solid(origin.x + 6, origin.y + 6)
  moved = swept(wide, Route([[Piece { ..piece, origin }]], Pace {}))
  for i, moment in swept(solid(6, 6), Route([[piece]], Pace {})) {
    expect moved[(origin.y + i / 6) * wide.width + origin.x + i % 6] == moment
  }
}
