// Letters where other strokes hide how wide a stroke is.

import letters { Timeline }
import ./frames { filled, frame, from_line, line }

test "a stem grows no horns from a crossbar that tapers at both ends" {
  shape = filled(100, 100, (x, y) => {
    40.0 < x < 60.0 or (y - 50.0).abs() <= 12.0 * (1.0 - ((x - 50.0) / 40.0).powi(2))
  })

  strokes = [line([(50.0, 0.0), (50.0, 100.0)]), line([(10.0, 50.0), (90.0, 50.0)])]
  pixels = frame(Timeline(shape, strokes), 1799)
  expect pixels.count(pixel => 42.0 < pixel.x < 58.0 and not pixel.is_shown) == 0
  expect pixels.count(pixel => not 38.0 < pixel.x < 62.0 and pixel.is_shown) == 0
}

test "an asterisk's strokes keep their width" {
  (scale, times) = each((1.0, [1599, 2809]), (4.0, [3999, 7636]))
  strokes = [(50.0, 10.0, 50.0, 90.0), (19.0, 24.0, 81.0, 76.0), (81.0, 24.0, 19.0, 76.0)].map(
    ((x, y, to_x, to_y)) => line([(scale * x, scale * y), (scale * to_x, scale * to_y)])
  )

  (side, radius) = (try (100.0 * scale).to_int(), 8.0 * scale)
  shape = filled(side, side, (x, y) => strokes.any(stroke => from_line(stroke, x, y) <= radius))
  last = each(0, 1)
  for pixel in frame(Timeline(shape, strokes), times[last]) {
    distance = try strokes[..last + 1].map(stroke => from_line(stroke, pixel.x, pixel.y)).min()
    expect if pixel.is_shown { distance <= radius + 2.0 } else { distance > radius - 2.0 }
  }
}

test "a hairline that ends inside a later stem stays a hairline" {
  hairline = line([(10.0, 90.0), (54.0, 46.0)])
  shape = filled(80, 110, (x, y) => 42.0 < x < 58.0 or from_line(hairline, x, y) <= 1.0)
  for pixel in frame(Timeline(shape, [hairline, line([(50.0, 0.0), (50.0, 110.0)])]), 1422) {
    distance = from_line(hairline, pixel.x, pixel.y)
    expect if pixel.is_shown { distance <= 3.0 } else { pixel.x > 42.0 and distance > 0.5 }
  }
}

test "a thin stem takes nothing from a stubby bar" {
  shape = filled(8, 12, (x, y) => 3.0 < x < 5.0 or 3.0 < y < 10.0)
  strokes = [line([(4.0, 0.0), (4.0, 12.0)]), line([(0.0, 6.5), (8.0, 6.5)])]
  pixels = frame(Timeline(shape, strokes), 949)
  expect pixels.count(pixel => pixel.is_shown) == 24
  expect pixels.all(pixel => pixel.is_shown == (3.0 < pixel.x < 5.0))
}
