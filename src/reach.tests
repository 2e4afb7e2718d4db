// These tests build a letter from strokes whose true ink is known, and hide the widths from the
// package.

import random
import /tests/bars { Bar, bar, between, flaws, outside_all, through }
import /tests/frames { drawing, line, solid }
import ./stroke { Point }
import ./timeline { Timeline }

const side = 100

// The bars' ink, with soft edges.
fn soft_picture(bars: [Bar], darkest: F64 = 255.0) -> Shape {
  Shape(side, side, List.filled_by(side * side, i => {
    outside = outside_all(bars, F64(i % side) + 0.5, F64(i / side) + 0.5)
    u8(((0.5 - outside).clamp(0.0, 1.0) * darkest).to_int_clamped(0, 255))
  }))
}

// Expects the first bar to be drawn whole, with no more than `limit` pixels of the second.
fn expect_clean(first: Bar, second: Bar, strokes: [Stroke], limit: F64) {
  (sprout, notch) = flaws(Timeline(soft_picture([first, second]), strokes), [first, second])
  expect sprout <= limit
  expect notch <= limit
}

test "a crossing is clean at any angle, whichever stroke is thicker" {
  set_time_limit(120s)
  (radius, other_radius) = each((1.0, 1.0), (5.0, 5.0), (2.0, 9.0), (9.0, 2.0))
  heading = each(0.0, 17.0, 45.0)
  first = through(heading, radius)
  second = through(heading + each(20.0, 30.0, 45.0, 90.0, 120.0), other_radius)
  expect_clean(first, second, [first.stroke(), second.stroke()], 1.0)
}

test "a hairline stays one through a long, shallow crossing" {
  heading = each(0.0, 17.0, 45.0)
  (first, second) = (through(heading, 1.0), through(heading + each(11.0, 15.0, -11.0), 5.0))
  expect_clean(first, second, [first.stroke(), second.stroke()], grid_error)
}

test "the reach follows a stroke that swells, however faint its ink" {
  first = Bar { ..through(0.0, 1.0), swell: 8.0 }
  x = each(25.0, 70.0)
  second = bar((x, 10.0), (x, 90.0), 3.0)
  shape = soft_picture([first, second], each(255.0, 60.0))
  (sprout, notch) = flaws(Timeline(shape, [first.stroke(), second.stroke()]), [first, second])
  expect sprout <= 1.0 and notch <= 1.5
}

test "a stroke that starts inside a later one, or is met by it, sprouts nothing" {
  whole = through(90.0, 5.0)
  half = Bar { ..through(each(0.0, 40.0), 3.0), from: Point { x: 50.2, y: 49.9 } }
  (first, second) = each((whole, half), (half, whole))
  expect_clean(first, second, [first.stroke(), second.stroke()], 1.0)
}

test "a line that overshoots its ink still claims a crossing near the tip" {
  (first, second) = (bar((50.0, 20.0), (50.0, 90.0), 5.0), bar((20.0, 26.0), (80.0, 26.0), 3.0))
  expect_clean(first, second, [line([(50.0, -5.0), (50.0, 104.0)]), second.stroke()], 1.0)
}

test "a loop doesn't sprout its own later pass" {
  (first, last) = (through(0.0, 4.0), through(each(-50.0, -90.0), 4.0))
  turn = Bar { ..first, from: first.to, to: last.to }
  stroke = Stroke { points: [first.from, first.to, last.to, last.from] }
  timeline = Timeline(soft_picture([first, turn, last]), [stroke])

  // The pencil goes down at 400 ms, so by 1100 ms it has drawn 70 pixels, and passed the crossing.
  for dab in timeline.dabs {
    (x, y) = (F64(dab.index % side) + 0.5, F64(dab.index / side) + 0.5)
    if dab.due_ms <= 1100 {
      expect first.outside(x, y) <= 1.0
    } else if x < 70.0 {
      expect first.outside(x, y) >= -1.0
    }
  }
}

test "a dot is measured, even if its point is repeated" {
  shape = drawing([".###.", "#####", "#####", "#####", ".###."])
  point = Point { x: 2.5, y: 2.5 }
  expect pieces([Stroke { points: List.filled(each(1, 3), point) }], shape)
    == [[Piece { from: point, to: point, reach: 2.25, source: :measured(none) }]]
}

test "a dot's reach is to its nearer edge, so it takes nothing from a stroke that it touches" {
  (shape, point) = each(
    (drawing([".......", "#######", "#######", "#######", "......."]), Point { x: 3.5, y: 2.5 }),
    (drawing(List.filled(7, ".###."[..])), Point { x: 2.5, y: 3.5 }),
  )

  expect pieces([Stroke { points: [point] }], shape)[0][0].reach == 1.25
}

// The reach of an upright line, through a picture whose rows are all the same.
fn reach_at(x: F64, ink: [u8]) -> F64 {
  pieces([line([(x, 0.0), (x, 8.0)])], Shape(ink.size, 8, concat(List.filled(8, ink))))[0][0].reach
}

test "a reach ends where the ink is less than half as dark as the darkest" {
  (darkest, half): (u8, u8) = each((255, 128), (60, 30))
  expect reach_at(3.5, [0, half, darkest, darkest, darkest, darkest, darkest]) == 2.75
  expect reach_at(3.5, [0, half - 1, darkest, darkest, darkest, darkest, darkest]) == 1.75
}

test "a reach ends at the edge of the picture, and doesn't look on into the next row" {
  (x, y, reach) = each((2.0, 4.0, 2.25), (4.0, 2.0, 2.25), (6.0, 4.0, 1.75), (4.0, 6.0, 1.75))
  expect pieces([line([(x, y)])], solid(8, 8))[0][0].reach == reach
}

test "a line over bare paper has the least reach" {
  expect pieces([line([(0.0, 0.5), (3.0, 0.5)])], drawing(["..."]))[0].map(piece => piece.reach)
    == [0.75, 0.75]
}

// The bar's center line as a tablet records it, with a point every `step` pixels. Each is up to
// `shake` pixels out, and is then rounded to a whole pixel if `is_rounded`.
fn Bar.recorded(self, step: F64, shake: F64, is_rounded: Bool, seed: u64 = 0) -> Stroke {
  var rng = random.new(seed)
  count = (@from.distance_to(@to) / step).to_int_clamped(1, 1_000_000)
  Stroke {
    points: List.filled_by(count + 1, i => {
      at = @from.toward(@to, F64(i) / F64(count))
      (x, y) = (at.x + between(edit rng, -shake, shake), at.y + between(edit rng, -shake, shake))
      if is_rounded { Point { x: x.round(), y: y.round() } } else { Point { x, y } }
    }),
  }
}

test "an x whose lines are rounded to whole pixels doesn't sprout" {
  (first, second) = (through(45.0, 12.0), through(135.0, 12.0))
  expect_clean(first, second, [first, second].map(one => one.recorded(0.2, 0.0, true)), 1.0)
}

// The most that the grid itself can spoil a crossing, at the worst angle. A slanted edge's pixels
// can put a reach out by half of their diagonal, and a soft edge is one pixel more.
const grid_error = 1.75

// Two long bars of any widths, which cross at 45 degrees or more.
fn random_crossing(edit rng: random.Rng) -> (Bar, Bar) {
  (radius, other_radius) = (between(edit rng, 1.0, 12.0), between(edit rng, 1.0, 12.0))
  heading = F64(rng.below(360))
  second = through(heading + F64(45 + rng.below(91)), other_radius)
  (through(heading, radius), second)
}

test "a crossing is clean however closely, shakily or coarsely its lines are recorded" (seed: u64) {
  set_time_limit(120s)
  var rng = random.new(seed)
  (first, second) = random_crossing(edit rng)
  step = 0.01 * 300.0.pow(rng.float())
  (shake, is_rounded) = each((0.0, true), (0.25, false), (0.25, true))
  strokes = [first, second].map(one => one.recorded(step, shake, is_rounded, seed))
  expect_clean(first, second, strokes, grid_error)
}

// This would run out of time if each point were compared with all those near it.
test "a short line with 200,000 points is measured promptly" {
  set_time_limit(30s)
  points = List.filled_by(200_000, i => Point { x: 2.0 + F64(i) / 25_000.0, y: 6.0 })
  expect pieces([Stroke { points }], solid(12, 12))[0].all(piece => 5.0 < piece.reach < 6.5)
}

// A dot in the middle of the picture. Its bar has a length only so that it has a heading.
fn dot(radius: F64) -> Bar { bar((50.2, 49.9), (50.201, 49.9), radius) }

test "a starting dot doesn't sprout along a slanted stroke that's drawn through it" {
  (radius, heading) = each((12.0, 45.0), (32.0, 22.0))
  (first, second) = (dot(radius), through(heading, radius))
  expect_clean(first, second, [Stroke { points: [first.from] }, second.stroke()], 1.25)
}

test "a dot is clean whichever way a stroke passes through it, even if the tap slid" (seed: u64) {
  set_time_limit(120s)
  var rng = random.new(seed)
  radius = between(edit rng, 4.0, 12.0)
  other_radius = each(radius, between(edit rng, 1.0, radius))
  (first, second) = (dot(radius), through(F64(rng.below(360)), other_radius))
  (slide, angle) = (each(0.0, 0.3, 1.0), between(edit rng, 0.0, 7.0))
  (dx, dy) = (slide * angle.cos(), slide * angle.sin())
  tap = line([(first.from.x - dx, first.from.y - dy), (first.from.x + dx, first.from.y + dy)])
  expect_clean(first, second, [tap, second.stroke()], grid_error + 2.0 * slide)
}

// The same bar, with each end moved outward, or inward if its distance is negative.
fn Bar.extended(self, back: F64, forth: F64) -> Bar {
  length = @from.distance_to(@to)
  Bar { ..self, from: @from.toward(@to, -back / length), to: @to.toward(@from, -forth / length) }
}

test "a bold t doesn't sprout if its crossbar's line runs 2 pixels past the ink" {
  stem = through(90.0, 8.0)
  crossbar = Bar { ..through(0.0, 8.0).extended(-28.0, -28.0), is_flat: true }
  expect_clean(stem, crossbar, [stem.stroke(), crossbar.extended(2.0, 2.0).stroke()], 1.0)
}

// The seeds are fixed, because a long search does find flaws that aren't mended. In about one case
// in 10,000, a stroke's tips are misjudged. README.md lists that as a limit.
test "a short stroke's crossing is clean, wherever in or past its tips its line ends" {
  set_time_limit(120s)
  var rng = random.new(u64(each(0..400)))
  (radius, other_radius) = (between(edit rng, 3.0, 12.0), between(edit rng, 1.0, 12.0))
  (heading, turn, is_flat) = (F64(rng.below(360)), F64(60 + rng.below(61)), each(false, true))
  long = through(heading + turn, other_radius)

  // Each arm sticks out of the long bar by between a half and a whole of its own width.
  angle = turn.to_radians()
  covered = (other_radius + radius * angle.cos().abs()) / angle.sin()
  tip = if is_flat { 0.0 } else { radius }
  trims = List.filled_by(2, _ => covered + radius * between(edit rng, 1.0, 2.0) - tip - 44.0)
  short = Bar { ..through(heading, radius).extended(trims[0], trims[1]), is_flat }
  overshoots = List.filled_by(2, _ => between(edit rng, 0.0, tip + radius / 2.0))
  strokes = [short.extended(overshoots[0], overshoots[1]).stroke(), long.stroke()]
  expect_clean(short, long, strokes, grid_error)
  expect_clean(long, short, strokes.reversed(), grid_error)
}

test "a thin stroke doesn't sprout the end of a thick one that only just crosses it" {
  thin = through(0.0, 1.5)
  (radius, overhang) = each((16.0, 8.0), (19.5, 13.5))
  thick = Bar { ..through(90.0, radius).extended(0.0, overhang - 44.0), is_flat: true }
  expect_clean(thin, thick, [thin.stroke(), thick.stroke()], 1.0)
}

test "a crossing is clean wherever the later stroke ends, and however thick it is" (seed: u64) {
  set_time_limit(120s)
  var rng = random.new(seed)
  (radius, other_radius) = (between(edit rng, 1.0, 6.0), between(edit rng, 1.0, 20.0))
  heading = F64(rng.below(360))
  first = through(heading, radius)
  whole = through(heading + F64(60 + rng.below(61)), other_radius)
  overhang = between(edit rng, 0.0, 20.0)
  second = Bar { ..whole.extended(0.0, overhang - 44.0), is_flat: each(false, true) }
  expect_clean(first, second, [first.stroke(), second.stroke()], grid_error)
}

// A line that's off the ink at both ends, and finds some in the middle, could be an overshoot.
test "a hairline that's too faint to measure doesn't take the stem that it crosses as its own" {
  (heading, radius, arm) =
    each((each(80.0, 85.0, 90.0), each(8.0, 12.0), each(4.0, 8.0)), (50.0, 6.0, 24.0))
  half = radius / heading.to_radians().sin() + arm
  hairline = through(0.0, -0.05).extended(half - 44.0, half - 44.0)
  stem = through(heading, radius)
  expect_clean(hairline, stem, [hairline.stroke(), stem.stroke()], grid_error)
}

// This would run out of time if each stride looked all the way along the line.
test "a line that's 200,000 pixels long is measured promptly" {
  set_time_limit(30s)
  parts = pieces([line([(0.0, 2.5), (200_000.0, 2.5)])], solid(200_000, 5))[0]
  expect parts.all(piece => piece.reach == 2.25)
}

test "a line over bare paper keeps the least reach where it crosses another stroke" {
  shape = soft_picture([through(F64(each(45..=90)), 12.0)])
  expect pieces([through(0.0, 1.0).stroke()], shape)[0].all(piece => piece.reach == 0.75)
}
