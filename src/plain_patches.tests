// Checks which ink a stroke takes across bare paper, against a plain version of the patches.

import random
import /tests/frames { line }
import ./alphabet { Alphabet, Letter }
import ./helpers { random_mixed_letter }
import ./layout { Layout }
import ./order { Order }
import ./piece { Piece }
import ./reach
import ./shape { Shape }
import ./stroke { Point, Stroke }
import ./timeline { Timeline }
import ./writing { Writing }

// Numbers each ink pixel by the first pixel of its patch. Paper is none.
pub fn patches_of(shape: Shape) -> List<Int?> {
  var patches: List<Int?> = List.filled(shape.ink.size, none)
  for first in 0..shape.ink.size {
    var waiting: List<Int> = [first]
    while waiting.pop() is some(index) {
      if shape.ink[index] == 0 or patches[index] is not none { continue }
      patches[index] = first
      (x, y) = (index % shape.width, index / shape.width)
      for v in max(y - 2, 0)..min(y + 3, shape.height) {
        for u in max(x - 2, 0)..min(x + 3, shape.width) { waiting.push(v * shape.width + u) }
      }
    }
  }

  patches
}

// How far a pixel's middle is from a piece's line.
fn distance(piece: Piece, width: Int, index: Int) -> F64 {
  Piece { from, to, origin, .. } = piece
  x = F64(index % width - origin.x) + 0.5 - from.x
  y = F64(index / width - origin.y) + 0.5 - from.y
  (dx, dy) = (to.x - from.x, to.y - from.y)
  t = if from == to { 0.0 } else { ((x * dx + y * dy) / (dx * dx + dy * dy)).clamp(0.0, 1.0) }
  (x - t * dx).hypot(y - t * dy)
}

// For each pixel, how near a stroke's line comes to that pixel's patch.
pub fn gaps_to_patches(pieces: [Piece], shape: Shape) -> List<F64> {
  patches = patches_of(shape)
  var least = List.filled(shape.ink.size, F64.infinity())
  for index, found in patches {
    patch = found else continue
    for piece in pieces {
      least[patch] = min(least[patch], distance(piece, shape.width, index))
    }
  }

  patches.map(found => if found is some(patch) { least[patch] } else { F64.infinity() })
}

// What's exactly at a limit may round to either side of it.
const rounding = 1e-9

// Bold bars with flat ends, and a few specks, which often come close without touching. A bar's line
// may stop short of its end, or run on toward the next.
fn blocky_letter(edit rng: random.Rng) -> (Shape, List<Stroke>) {
  (width, height) = (12 + rng.below(20), 12 + rng.below(20))
  var ink = List.filled(width * height, u8(0)), strokes = List<Stroke>()
  for _ in 0..1 + rng.below(4) {
    (wide, high) = (3 + rng.below(10), 3 + rng.below(10))
    (left, top) = (rng.below(width - wide + 1), rng.below(height - high + 1))
    for y in top..top + high {
      for x in left..left + wide { ink[y * width + x] = 255 }
    }

    (x, y) = (F64(2 * left + wide) / 2.0, F64(2 * top + high) / 2.0)
    overshoot = F64(rng.below(13) - 4) / 4.0
    (dx, dy) = (F64(wide) / 2.0 + overshoot, F64(high) / 2.0 + overshoot)
    ends = if wide > high { [(x - dx, y), (x + dx, y)] } else { [(x, y - dy), (x, y + dy)] }
    strokes.push(line(ends))
  }

  for _ in 0..rng.below(6) { ink[rng.below(ink.size)] = u8(1 + rng.below(255)) }
  (Shape(width, height, ink), strokes)
}

// A stroke shows no ink from a patch that its line stays away from, unless that's stray, and so
// appears at one of `stray_moments`. And it does keep all the other ink that it reaches first.
// `is_excused` says which pixels a piece needn't keep.
fn expect_patches_kept(
  timeline: Timeline,
  strokes: [List<Piece>],
  is_given: fn(Int) -> Bool,
  stray_moments: [Duration],
  is_excused: fn(Piece, Int) -> Bool,
) {
  width = timeline.shape.width
  gaps = strokes.map(pieces => gaps_to_patches(pieces, timeline.shape))
  var far_count = 0
  for dab in timeline.dabs {
    timing = timeline.timing_at(dab.index % width, dab.index / width) else panic("it's ink")
    if not is_given(timing.stroke) and gaps[timing.stroke][dab.index] > 1.0 + rounding {
      expect stray_moments.has(timing.moment)
      far_count += 1
    }

    for earlier in 0..timing.stroke {
      if not is_given(earlier) and gaps[earlier][dab.index] > 1.0 - rounding { continue }
      for piece in strokes[earlier] {
        expect distance(piece, width, dab.index) > piece.reach - rounding
          or is_excused(piece, dab.index)
      }
    }
  }

  expect far_count <= timeline.stray_count
}

fn stroke_ends(timeline: Timeline) -> List<Duration> {
  List.filled_by(timeline.duration().ms(), ms => ms * 1ms).filter(now => {
    timeline.pencil_at(now).is_down and not timeline.pencil_at(now + 1ms).is_down
  })
}

test "a letter's measured strokes take ink from just the patches that they come near" (seed: u64) {
  set_time_limit(120s)
  var rng = random.new(seed)
  var (shape, strokes) = if each(true, false) {
    blocky_letter(edit rng)
  } else {
    random_mixed_letter(seed)
  }

  if rng.below(3) == 0 { strokes[0].reach = 5.0 }
  timeline = Timeline(shape, strokes)
  expect_patches_kept(
    timeline,
    reach.pieces(strokes, shape),
    stroke => strokes[stroke].reach is not none,
    [timeline.duration() - 400ms],
    (_, _) => false,
  )
}

test "so do a text's, whether its letters are apart, touch, overlap or join" (seed: u64) {
  set_time_limit(120s)
  var rng = random.new(seed)
  letters = ['a', 'b'].map(character => {
    (shape, strokes) = blocky_letter(edit rng)
    (baseline, step) = (shape.height - rng.below(8), shape.width + 3 - rng.below(14))
    Letter { character, shape, strokes, baseline, step, waiting: rng.below(strokes.size) }
  })

  (alphabet, text) = (Alphabet(letters, 1, is_joined_up: true), "abba")
  Writing { timeline, letters: written } = Writing(alphabet, text)
  layout = Layout(alphabet, text.char_list())
  expect_patches_kept(
    timeline,
    Order(layout.letters, true).strokes,
    _ => false,
    stroke_ends(timeline) + written.map(letter => letter.end),
    (piece, index) => is_own_ink(layout, piece, index),
  )
}

// A letter's own ink goes by the patches that the letter has alone, which the first test checks.
fn is_own_ink(layout: Layout, piece: Piece, index: Int) -> Bool {
  own = (layout.letters.first_where(letter => letter.corner == piece.origin)
    else panic("no letter")).glyph.shape
  (x, y) = (index % layout.width - piece.origin.x, index / layout.width - piece.origin.y)
  0 <= x < own.width and 0 <= y < own.height and own.ink[y * own.width + x] != 0
}
