// Letters where other strokes hide how wide a stroke is.

import letters { Stroke, Timeline }
import random
import ./bars { Bar, bar, between, flaws, outside_all, through }
import ./frames { due, filled, frame, line }

test "a stem grows no horns from a crossbar that tapers at both ends" {
  shape = filled(100, 100, (x, y) => {
    40.0 < x < 60.0 or (y - 50.0).abs() <= 12.0 * (1.0 - ((x - 50.0) / 40.0).powi(2))
  })

  strokes = [line([(50.0, 0.0), (50.0, 100.0)]), line([(10.0, 50.0), (90.0, 50.0)])]
  pixels = frame(Timeline(shape, strokes), 1799)
  expect pixels.count(pixel => 42.0 < pixel.x < 58.0 and not pixel.is_shown) == 0
  expect pixels.count(pixel => not 38.0 < pixel.x < 62.0 and pixel.is_shown) == 0
}

test "an asterisk's strokes keep their width" {
  (scale, times) = each((1.0, [1599, 2809]), (4.0, [3999, 7636]))
  bars = [(50.0, 10.0, 50.0, 90.0), (19.0, 24.0, 81.0, 76.0), (81.0, 24.0, 19.0, 76.0)].map(
    ((x, y, to_x, to_y)) => bar((scale * x, scale * y), (scale * to_x, scale * to_y), 8.0 * scale)
  )

  size = try (100.0 * scale).to_int()
  shape = filled(size, size, (x, y) => outside_all(bars, x, y) <= 0.0)
  last = each(0, 1)
  for pixel in frame(Timeline(shape, bars.map(one => one.stroke())), times[last]) {
    outside = outside_all(bars[..=last], pixel.x, pixel.y)
    expect if pixel.is_shown { outside <= 2.0 } else { outside > -2.0 }
  }
}

test "a hairline that ends inside a later stem stays a hairline" {
  hairline = bar((10.0, 90.0), (54.0, 46.0), 1.0)
  shape = filled(80, 110, (x, y) => 42.0 < x < 58.0 or hairline.outside(x, y) <= 0.0)
  strokes = [hairline.stroke(), line([(50.0, 0.0), (50.0, 110.0)])]
  for pixel in frame(Timeline(shape, strokes), 1422) {
    outside = hairline.outside(pixel.x, pixel.y)
    expect if pixel.is_shown { outside <= 2.0 } else { pixel.x > 42.0 and outside > -0.5 }
  }
}

test "a thin stem takes nothing from a stubby bar" {
  shape = filled(8, 12, (x, y) => 3.0 < x < 5.0 or 3.0 < y < 10.0)
  strokes = [line([(4.0, 0.0), (4.0, 12.0)]), line([(0.0, 6.5), (8.0, 6.5)])]
  pixels = frame(Timeline(shape, strokes), 949)
  expect pixels.count(pixel => pixel.is_shown) == 24
  expect pixels.all(pixel => pixel.is_shown == (3.0 < pixel.x < 5.0))
}

// The random letters' pictures are this many pixels square.
const side = 120

// In any order, each pixel goes to the first bar whose ink it is, to within 2 pixels.
fn expect_own_widths(edit rng: random.Rng, take bars: List<Bar>) {
  rng.shuffle(edit bars)
  shape = filled(side, side, (x, y) => outside_all(bars, x, y) <= 0.0)
  (sprout, notch) = flaws(Timeline(shape, bars.map(one => one.stroke())), bars)
  expect sprout <= 2.0
  expect notch <= 2.0
}

test "three or four strokes that cross in one place keep their own widths" (seed: u64) {
  set_time_limit(120s)
  var rng = random.new(seed)
  (count, heading) = (3 + rng.below(2), between(edit rng, 0.0, 360.0))
  (least, most) = each((1.0, 10.0), (9.0, 9.0))
  bars = List.filled_by(count, i => {
    degrees = heading + 180.0 * F64(i) / F64(count) + between(edit rng, -10.0, 10.0)
    through(degrees, between(edit rng, least, most), 50.0, 50.0, side)
  })

  expect_own_widths(edit rng, bars)
}

test "a stroke that ends inside a thicker one keeps its own width, at any angle" (seed: u64) {
  set_time_limit(120s)
  var rng = random.new(seed)
  (heading, radius) = (between(edit rng, 0.0, 360.0), between(edit rng, 4.0, 12.0))
  (turn, past) = (between(edit rng, 20.0, 160.0), between(edit rng, -radius, radius))
  thin = through(heading + turn, between(edit rng, 0.75, 3.0), 56.0, past, side)
  expect_own_widths(edit rng, [thin, through(heading, radius, 46.0, 46.0, side)])
}

test "a tapered stroke keeps its own width, where a stem crosses it or ends in it" (seed: u64) {
  set_time_limit(120s)
  var rng = random.new(seed)
  (heading, turn) = (between(edit rng, 0.0, 360.0), between(edit rng, 60.0, 120.0))
  stem = through(heading, between(edit rng, 1.0, 10.0), 48.0, each(48.0, 0.0), side)
  arms = List.filled_by(2, _ => between(edit rng, 40.0, 55.0))
  crossbar = through(heading + turn, between(edit rng, 3.0, 14.0), arms[0], arms[1], side)
  expect_own_widths(edit rng, [stem, Bar { ..crossbar, is_tapered: true }])
}

// The stroke is 4 pixels wide on one side of a stem, and 12 on the other.
test "a stroke that comes clear on both sides takes the wider, whatever reach the other was given" {
  shape = filled(100, 100, (x, y) => {
    40.0 < x < 60.0 or (y - 50.0).abs() < if x < 50.0 { 2.0 } else { 6.0 }
  })

  (start, end) = each((0.0, 100.0), (100.0, 0.0))
  stem = line([(50.0, 0.0), (50.0, 100.0)], each(none, 10.0, 1e300))
  timeline = Timeline(shape, [line([(start, 50.0), (end, 50.0)]), stem])
  for y in 0..100 {
    expect due(timeline, 50, y)?.0 == if 44 <= y < 56 { 0 } else { 1 }
  }
}

test "a hairline stays one inside a stem whose reach was given, or that's its own later pass" {
  points = [(54.0, 46.0), (10.0, 90.0), (50.0, 110.0), (50.0, 0.0)]
  (hairline, link) = (bar(points[0], points[1], 1.0), bar(points[1], points[2], 1.0))
  shape = filled(80, 110, (x, y) => {
    42.0 < x < 58.0 or hairline.outside(x, y) <= 0.0 or link.outside(x, y) <= 0.0
  })

  strokes: List<Stroke> =
    each([hairline.stroke(), link.stroke(), line(points[2..], 8.0)], [line(points)])
  for pixel in frame(Timeline(shape, strokes), 1000) {
    expect not pixel.is_shown or hairline.outside(pixel.x, pixel.y) <= 2.0
  }
}
