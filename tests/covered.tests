// Letters where other strokes hide how wide a stroke is.

import letters { Stroke, Timeline }
import random
import ./frames { due, filled, frame, from_line, line }

test "a stem grows no horns from a crossbar that tapers at both ends" {
  shape = filled(100, 100, (x, y) => {
    40.0 < x < 60.0 or (y - 50.0).abs() <= 12.0 * (1.0 - ((x - 50.0) / 40.0).powi(2))
  })

  strokes = [line([(50.0, 0.0), (50.0, 100.0)]), line([(10.0, 50.0), (90.0, 50.0)])]
  pixels = frame(Timeline(shape, strokes), 1799)
  expect pixels.count(pixel => 42.0 < pixel.x < 58.0 and not pixel.is_shown) == 0
  expect pixels.count(pixel => not 38.0 < pixel.x < 62.0 and pixel.is_shown) == 0
}

test "an asterisk's strokes keep their width" {
  (scale, times) = each((1.0, [1599, 2809]), (4.0, [3999, 7636]))
  strokes = [(50.0, 10.0, 50.0, 90.0), (19.0, 24.0, 81.0, 76.0), (81.0, 24.0, 19.0, 76.0)].map(
    ((x, y, to_x, to_y)) => line([(scale * x, scale * y), (scale * to_x, scale * to_y)])
  )

  (side, radius) = (try (100.0 * scale).to_int(), 8.0 * scale)
  shape = filled(side, side, (x, y) => strokes.any(stroke => from_line(stroke, x, y) <= radius))
  last = each(0, 1)
  for pixel in frame(Timeline(shape, strokes), times[last]) {
    distance = try strokes[..last + 1].map(stroke => from_line(stroke, pixel.x, pixel.y)).min()
    expect if pixel.is_shown { distance <= radius + 2.0 } else { distance > radius - 2.0 }
  }
}

test "a hairline that ends inside a later stem stays a hairline" {
  hairline = line([(10.0, 90.0), (54.0, 46.0)])
  shape = filled(80, 110, (x, y) => 42.0 < x < 58.0 or from_line(hairline, x, y) <= 1.0)
  for pixel in frame(Timeline(shape, [hairline, line([(50.0, 0.0), (50.0, 110.0)])]), 1422) {
    distance = from_line(hairline, pixel.x, pixel.y)
    expect if pixel.is_shown { distance <= 3.0 } else { pixel.x > 42.0 and distance > 0.5 }
  }
}

test "a thin stem takes nothing from a stubby bar" {
  shape = filled(8, 12, (x, y) => 3.0 < x < 5.0 or 3.0 < y < 10.0)
  strokes = [line([(4.0, 0.0), (4.0, 12.0)]), line([(0.0, 6.5), (8.0, 6.5)])]
  pixels = frame(Timeline(shape, strokes), 949)
  expect pixels.count(pixel => pixel.is_shown) == 24
  expect pixels.all(pixel => pixel.is_shown == (3.0 < pixel.x < 5.0))
}

// A straight stroke with round ends, or one that tapers to a point at both, as a brush leaves it.
data Mark { stroke: Stroke, radius: F64, is_tapered: Bool = false }

// How far a point is outside the mark's ink. It's negative inside.
fn Mark.outside(self, x: F64, y: F64) -> F64 {
  (from, to, distance) = (@stroke.points[0], @stroke.points[1], from_line(@stroke, x, y))
  if not @is_tapered { return distance - @radius }
  (dx, dy) = (to.x - from.x, to.y - from.y)
  t = (((x - from.x) * dx + (y - from.y) * dy) / (dx * dx + dy * dy)).clamp(0.0, 1.0)
  distance - @radius * 4.0 * t * (1.0 - t)
}

// A line through the middle of a picture that's 120 pixels square.
fn through(degrees: F64, back: F64, forth: F64) -> Stroke {
  (dx, dy) = (degrees.to_radians().cos(), degrees.to_radians().sin())
  line([(60.2 - back * dx, 59.9 - back * dy), (60.2 + forth * dx, 59.9 + forth * dy)])
}

fn between(edit rng: random.Rng, low: F64, high: F64) -> F64 { low + (high - low) * rng.float() }

// In any order, each pixel goes to the first mark whose ink it is, to within 2 pixels.
fn expect_own_widths(edit rng: random.Rng, take marks: List<Mark>) {
  rng.shuffle(edit marks)
  shape = filled(120, 120, (x, y) => marks.any(mark => mark.outside(x, y) <= 0.0))
  timeline = Timeline(shape, marks.map(mark => mark.stroke))
  for dab in timeline.dabs {
    (column, row) = (dab.index % 120, dab.index / 120)
    (x, y) = (F64(column) + 0.5, F64(row) + 0.5)
    (stroke, _) = due(timeline, column, row) else panic("it's ink")
    expect marks[..=stroke].any(mark => mark.outside(x, y) <= 2.0)
    expect marks[..stroke].all(mark => mark.outside(x, y) >= -2.0)
  }
}

test "three or four strokes that cross in one place keep their own widths" (seed: u64) {
  set_time_limit(120s)
  var rng = random.new(seed)
  (count, heading) = (3 + rng.below(2), between(edit rng, 0.0, 360.0))
  (least, most) = each((1.0, 10.0), (9.0, 9.0))
  marks = List.filled_by(count, i => {
    degrees = heading + 180.0 * F64(i) / F64(count) + between(edit rng, -10.0, 10.0)
    Mark { stroke: through(degrees, 50.0, 50.0), radius: between(edit rng, least, most) }
  })

  expect_own_widths(edit rng, marks)
}

test "a stroke that ends inside a thicker one keeps its own width, at any angle" (seed: u64) {
  set_time_limit(120s)
  var rng = random.new(seed)
  (heading, radius) = (between(edit rng, 0.0, 360.0), between(edit rng, 4.0, 12.0))
  (turn, past) = (between(edit rng, 20.0, 160.0), between(edit rng, -radius, radius))
  thin = Mark { stroke: through(heading + turn, 56.0, past), radius: between(edit rng, 0.75, 3.0) }
  expect_own_widths(edit rng, [thin, Mark { stroke: through(heading, 46.0, 46.0), radius }])
}

test "a tapered stroke keeps its own width, where a stem crosses it or ends in it" (seed: u64) {
  set_time_limit(120s)
  var rng = random.new(seed)
  (heading, turn) = (between(edit rng, 0.0, 360.0), between(edit rng, 60.0, 120.0))
  stem = Mark {
    stroke: through(heading, 48.0, each(48.0, 0.0)),
    radius: between(edit rng, 1.0, 10.0),
  }

  arms = List.filled_by(2, _ => between(edit rng, 40.0, 55.0))
  bar = through(heading + turn, arms[0], arms[1])
  expect_own_widths(edit rng, [
    stem,
    Mark { stroke: bar, radius: between(edit rng, 3.0, 14.0), is_tapered: true },
  ])
}

// The stroke is 4 pixels wide on one side of a stem, and 12 on the other.
test "a stroke that comes clear on both sides takes the wider, whatever reach the other was given" {
  shape = filled(100, 100, (x, y) => {
    40.0 < x < 60.0 or (y - 50.0).abs() < if x < 50.0 { 2.0 } else { 6.0 }
  })

  (start, end) = each((0.0, 100.0), (100.0, 0.0))
  stem = line([(50.0, 0.0), (50.0, 100.0)], each(none, 10.0, 1e300))
  timeline = Timeline(shape, [line([(start, 50.0), (end, 50.0)]), stem])
  for y in 0..100 {
    expect due(timeline, 50, y)?.0 == if 44 <= y < 56 { 0 } else { 1 }
  }
}

test "a hairline stays one inside a stem whose reach was given, or that's its own later pass" {
  points = [(54.0, 46.0), (10.0, 90.0), (50.0, 110.0), (50.0, 0.0)]
  (hairline, link) = (line(points[0..2]), line(points[1..3]))
  shape = filled(80, 110, (x, y) => {
    42.0 < x < 58.0 or from_line(hairline, x, y) <= 1.0 or from_line(link, x, y) <= 1.0
  })

  strokes: List<Stroke> = each([hairline, link, line(points[2..], 8.0)], [line(points)])
  for pixel in frame(Timeline(shape, strokes), 1000) {
    expect not pixel.is_shown or from_line(hairline, pixel.x, pixel.y) <= 3.0
  }
}
