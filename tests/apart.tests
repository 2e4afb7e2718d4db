// Bold letters whose flat ends are close to ink that they don't touch.

import letters { Alphabet, Letter, Shape, Stroke, Timeline, Writing }
import ./frames { due, filled, frame, line }

fn bold_i() -> Shape {
  filled(44, 100, (x, y) => 10.0 < x < 34.0 and (y < 20.0 or y > 26.0))
}

fn stem(reach: F64? = none) -> Stroke { line([(22.0, 26.0), (22.0, 100.0)], reach) }
fn dot() -> Stroke { line([(22.0, 10.0)]) }

fn capital_l(step: Int, reach: F64? = none) -> Letter {
  Letter {
    character: 'L',
    shape: filled(70, 100, (x, y) => x < 24.0 or y > 76.0),
    strokes: [line([(12.0, 0.0), (12.0, 88.0), (70.0, 88.0)], reach)],
    baseline: 100,
    step,
  }
}

fn small_l() -> Letter {
  strokes = [line([(12.0, 0.0), (12.0, 100.0)])]
  Letter { character: 'l', shape: filled(24, 100, (_, _) => true), strokes, baseline: 100 }
}

test "a bold i's dot waits for its own stroke" {
  timeline = Timeline(bold_i(), [stem(), dot()])
  pixels = frame(timeline, 1539)
  expect pixels.count(pixel => pixel.is_shown) == 1776
  expect pixels.all(pixel => pixel.is_shown == (pixel.y > 26.0))
  expect timeline.dabs.count(dab => due(timeline, dab.index % 44, dab.index / 44) == (1, 1540))
    == 480
  expect timeline.stray_count == 0 and timeline.duration() == 2090ms
}

test "a bold i's dot is stray if its stroke was forgotten" {
  timeline = Timeline(bold_i(), [stem()])
  expect timeline.stray_count == 480
  expect timeline.dabs.count(dab => dab.index / 44 < 20 and dab.due_ms == 1140) == 480
}

test "a given reach crosses bare paper, in a letter or a text" {
  expect due(Timeline(bold_i(), [stem(12.0), dot()]), 22, 14) == (0, 400)
  text = Writing(Alphabet([capital_l(76, 12.0), small_l()], 10), "Ll")
  expect due(text.timeline, 76, 88)?.0 == 0
}

test "a bold L's foot takes nothing from the next letter" {
  text = Writing(Alphabet([capital_l(76), small_l()], 10), "Ll")
  expect text.letters.map(letter => (letter.start.ms(), letter.end.ms()))
    == [(400, 1860), (2260, 3260)]
  expect frame(text.timeline, 2259).count(pixel => pixel.is_shown != (pixel.x < 76.0)) == 0
}

test "ink is a separate patch only if 2 pixels of paper part it, in a letter or a text" {
  (gap, stroke) = each((1, 0), (2, 1))
  shape = filled(44, 100, (x, y) => 10.0 < x < 34.0 and (y < 26.0 - F64(gap) or y > 26.0))
  expect due(Timeline(shape, [stem(), dot()]), 22, 20)?.0 == stroke
  text = Writing(Alphabet([capital_l(70 + gap), small_l()], 10), "Ll")
  expect due(text.timeline, 76, 88)?.0 == stroke
}

test "a line that comes within a pixel of a patch reaches it" {
  // The middles of the dot's last row are at 19.5.
  (top, stroke) = each((20.5, 0), (20.75, 1))
  timeline = Timeline(bold_i(), [line([(22.5, top), (22.5, 100.0)]), dot()])
  expect due(timeline, 22, 18)?.0 == stroke
}

test "a neighbor that's close to both a stem and its dot doesn't let the stem take the dot" {
  i = Letter { character: 'i', shape: bold_i(), strokes: [stem(), dot()], baseline: 100, step: 35 }
  (text, alone) = (Writing(Alphabet([i, small_l()], 10), "il"), Timeline(i.shape, i.strokes))
  for dab in alone.dabs {
    (x, y) = (dab.index % 44, dab.index / 44)
    expect due(text.timeline, x, y) == due(alone, x, y)
  }
}

test "joined letters have one line, which reaches all their patches and no others" {
  bar = Letter {
    character: '-',
    shape: filled(40, 20, (_, _) => true),
    strokes: [line([(0.0, 10.0), (40.0, 10.0)])],
    baseline: 20,
    step: 42,
  }

  // The l's line starts at its top, so it isn't joined.
  text = Writing(Alphabet([bar, small_l()], 10, is_joined_up: true), "--l")
  expect try due(text.timeline, 42, 90) < (0, text.letters[0].end.ms())
  expect frame(text.timeline, text.letters[1].end.ms())
    .all(pixel => pixel.is_shown == (pixel.x < 84.0))
}
