// Bold letters whose flat ends are close to ink that they don't touch.

import letters { Alphabet, Letter, Pace, Player, Shape, Stroke, Timeline, Writing }
import ./frames { due, filled, frame, line, solid, times }

fn bold_i() -> Shape {
  filled(44, 100, (x, y) => 10.0 < x < 34.0 and (y < 20.0 or y > 26.0))
}

fn stem(reach: F64? = none) -> Stroke { line([(22.0, 26.0), (22.0, 100.0)], reach) }
fn dot() -> Stroke { line([(22.0, 10.0)]) }

fn capital_l(step: Int, reach: F64? = none) -> Letter {
  Letter {
    character: 'L',
    shape: filled(70, 100, (x, y) => x < 24.0 or y > 76.0),
    strokes: [line([(12.0, 0.0), (12.0, 88.0), (70.0, 88.0)], reach)],
    baseline: 100,
    step,
  }
}

pub fn small_l() -> Letter {
  strokes = [line([(12.0, 0.0), (12.0, 100.0)])]
  Letter { character: 'l', shape: solid(24, 100), strokes, baseline: 100 }
}

// A level bar, which joins another that follows it. An l's line starts at its top, so it doesn't.
fn bar(character: Char, reach: F64? = none) -> Letter {
  strokes = [line([(0.0, 10.0), (40.0, 10.0)], reach)]
  Letter { character, shape: solid(40, 20), strokes, baseline: 20, step: 42 }
}

test "a bold i's dot waits for its own stroke" {
  timeline = Timeline(bold_i(), [stem(), dot()])
  pixels = frame(timeline, 1539)
  expect pixels.count(pixel => pixel.is_shown) == 1776
  expect pixels.all(pixel => pixel.is_shown == (pixel.y > 26.0))
  expect timeline.dabs.count(dab => due(timeline, dab.index % 44, dab.index / 44) == (1, 1540))
    == 480
  expect timeline.stray_count == 0 and timeline.duration() == 2090ms
}

test "a bold i's dot is stray if its stroke was forgotten" {
  timeline = Timeline(bold_i(), [stem()])
  expect timeline.stray_count == 480
  expect timeline.dabs.count(dab => dab.index / 44 < 20 and dab.due_ms == 1140) == 480
}

test "off-white paper counts as ink, so a forgotten dot isn't stray, and appears first" {
  timeline = Timeline(Shape(44, 100, bold_i().ink.map(ink => max(ink, 3))), [stem()])
  expect timeline.stray_count == 0 and due(timeline, 22, 10) == (0, 400)
}

test "a given reach crosses bare paper, in a letter or a text" {
  expect due(Timeline(bold_i(), [stem(12.0), dot()]), 22, 14) == (0, 400)
  text = Writing(Alphabet([capital_l(76, 12.0), small_l()], 10), "Ll")
  expect due(text.timeline, 76, 88)?.0 == 0
}

test "a bold L's foot takes nothing from the next letter" {
  text = Writing(Alphabet([capital_l(76), small_l()], 10), "Ll")
  expect times(text) == [(400, 1860), (2260, 3260)]
  expect frame(text.timeline, 2259).count(pixel => pixel.is_shown != (pixel.x < 76.0)) == 0
}

test "ink is a separate patch only if 2 pixels of paper part it, in a letter or a text" {
  (gap, stroke) = each((1, 0), (2, 1))
  shape = filled(44, 100, (x, y) => 10.0 < x < 34.0 and (y < 26.0 - F64(gap) or y > 26.0))
  expect due(Timeline(shape, [stem(), dot()]), 22, 20)?.0 == stroke
  text = Writing(Alphabet([capital_l(70 + gap), small_l()], 10), "Ll")
  expect due(text.timeline, 76, 88)?.0 == stroke
}

test "a line that comes within a pixel of a patch reaches it" {
  // The middles of the dot's last row are at 19.5.
  (top, stroke) = each((20.5, 0), (20.75, 1))
  timeline = Timeline(bold_i(), [line([(22.5, top), (22.5, 100.0)]), dot()])
  expect due(timeline, 22, 18)?.0 == stroke
}

test "a neighbor that's close to both a stem and its dot doesn't let the stem take the dot" {
  i = Letter { character: 'i', shape: bold_i(), strokes: [stem(), dot()], baseline: 100, step: 35 }
  (text, alone) = (Writing(Alphabet([i, small_l()], 10), "il"), Timeline(i.shape, i.strokes))
  for dab in alone.dabs {
    (x, y) = (dab.index % 44, dab.index / 44)
    expect due(text.timeline, x, y) == due(alone, x, y)
  }
}

test "joined letters have one line, which reaches all their patches and no others" {
  text = Writing(Alphabet([bar('-'), small_l()], 10, is_joined_up: true), "--l")
  expect try due(text.timeline, 42, 90) < (0, text.letters[0].end.ms())
  expect frame(text.timeline, text.letters[1].end.ms())
    .all(pixel => pixel.is_shown == (pixel.x < 84.0))
}

// Counts the pixels of the i's dot, in a text that starts with it, that have this stroke and
// moment.
fn dot_pixels_due(timeline: Timeline, stroke: Int, ms: Int) -> Int {
  List.filled_by(44 * 20, i => due(timeline, i % 44, i / 44)).count(each => each == (stroke, ms))
}

test "a bold i's dot waits for the end of its word, and appears whole" {
  i = Letter {
    character: 'i',
    shape: bold_i(),
    strokes: [stem(), dot()],
    baseline: 100,
    waiting: 1,
  }

  il = Writing(Alphabet([i, small_l()], 10), "il")
  expect times(il) == [(400, 1140), (1540, 2540)] and dot_pixels_due(il.timeline, 2, 2940) == 480
  expect il.timeline.stray_count == 0 and il.timeline.duration() == 3490ms

  var player = Player(il.timeline)
  player.seek(3490ms)
  player.seek(2939ms)
  expect player.erased().size == 480
}

test "in a text with a lag, a forgotten dot is stray, and appears as its own letter ends" {
  i = Letter { character: 'i', shape: bold_i(), strokes: [stem()], baseline: 100 }
  timeline = Writing(Alphabet([i, small_l()], 10), "il", Pace { lag: 100ms }).timeline
  expect due(timeline, 22, 26) == (0, 500) and dot_pixels_due(timeline, 0, 1140) == 480
  expect timeline.stray_count == 480 and timeline.duration() == 2940ms
}

test "the faintest specks make one patch of a stem and its dot, if they leave no gap of 2 pixels" {
  (rows, expected): (List<Int>, (Int, Int)) = each(([21, 23, 25], (0, 400)), ([22, 25], (1, 1540)))
  var ink = bold_i().ink
  for y in rows { ink[y * 44 + 22] = 1 }
  expect due(Timeline(Shape(44, 100, ink), [stem(), dot()]), 22, 18) == expected
}

test "in a joined stroke, just the part whose reach was given crosses bare paper" {
  alphabet = Alphabet([small_l(), bar('g', 10.0), bar('m')], 10, is_joined_up: true)
  (gml, mgl) = (Writing(alphabet, "gml"), Writing(alphabet, "mgl"))
  for text in [gml, mgl] {
    expect times(text) == [(400, 800), (820, 1220), (1620, 2620)]
    expect text.timeline.duration() == 3020ms
  }

  expect frame(gml.timeline, 1619).count(pixel => pixel.is_shown and pixel.x > 84.0) == 0
  expect frame(mgl.timeline, 1619).count(pixel => pixel.is_shown and pixel.x > 84.0) == 118
  expect due(mgl.timeline, 84, 90) == (0, 1146)
}
