// Every frame of some real letters, against what a pen would have written by then.

import ./copybook { Figure, Kind }
import ./pen { Ends, Flaws, Lesson, Pen }

// A reach is measured to a quarter of a pixel, and a soft edge is one pixel more.
const clean = 1.25

fn of_kind(kinds: [Kind]) -> List<Figure> { Figure.all.filter(figure => kinds.has(figure.kind)) }

fn expect_flaws_within(limit: F64, lesson: Lesson) {
  Flaws { sprout, notch } = lesson.flaws()
  expect sprout <= limit
  expect notch <= limit
  expect lesson.timeline.stray_count == 0
}

test "loops, retraced stems and junctions are clean in every frame" {
  set_time_limit(120s)
  pen = Pen { radius: each(1.0, 1.5, 2.5, 4.0, 8.0) }
  expect_flaws_within(clean, Lesson(each(Figure.all).paths(), pen))
}

test "a font's square and flat ends are clean in every frame" {
  set_time_limit(120s)
  (figure, ends) = each(
    (each(of_kind([:crossed])), Ends.square),
    (each(of_kind([:crossed, :cornered])), Ends.flat),
  )
  expect_flaws_within(clean, Lesson(figure.paths(), Pen { radius: each(1.0, 2.5, 4.0, 8.0), ends }))
}

// No round tip reaches a square corner, so where two strokes end together, nothing says whose it
// is.
test "where square ends meet, no more than a corner goes to the wrong stroke" {
  radius = each(1.0, 2.5, 4.0, 8.0)
  corner = radius * (2.0.sqrt() - 1.0)
  lesson = Lesson(each(of_kind([:cornered])).paths(), Pen { radius, ends: :square })
  expect_flaws_within(clean + corner, lesson)
}

// A reach ends at the nearer edge, so it leaves out a strip that's twice as wide as the line's
// error.
test "lines that are a little off the middle spoil no more than twice that distance" {
  set_time_limit(120s)
  radius = each(2.5, 7.5)
  wander = radius / 5.0
  lesson = Lesson(each(Figure.all).paths(), Pen { radius }, wander, each(0.0, 2.0, 4.0))
  expect_flaws_within(clean + 2.0 * wander, lesson)
}

test "the judge does see a reach that's too wide, or too narrow" {
  paths = Figure.t.paths()
  expect Lesson(paths, Pen { radius: 4.0 }, reach: 7.0).flaws().sprout > 2.5
  expect Lesson(paths, Pen { radius: 4.0 }, reach: 1.0).flaws().notch > 2.5
}
