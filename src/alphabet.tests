import /tests/frames { line }
import ./samples { i, l, p, t }

test "a letter's step is its width, and none of its strokes wait, unless it says otherwise" {
  plain = Letter { character: '𝓉', shape: t().shape, strokes: t().strokes, baseline: 20 }
  alphabet = Alphabet([l(), plain], 10)
  glyph = try alphabet.glyph('𝓉')
  expect glyph.step == 20 and glyph.waiting == 0 and not alphabet.is_joined_up
  expect alphabet.glyph('l')?.step == 5 and alphabet.glyph('t') is none
}

test "each number may be at either end of its range" {
  step = each(1, Int.max_value())
  letter = Letter { ..i(), baseline: each(0, 20), step, waiting: each(0, 1) }
  expect Alphabet([letter], step) succeeds
}

test "a number that's out of range is refused, and its letter is named" {
  expect Alphabet([l()], each(0, -1)) fails :bad_space_step
  expect Alphabet([p(), Letter { ..l(), baseline: each(-1, 21) }], 10) fails :bad_baseline('l')
  expect Alphabet([p(), Letter { ..l(), step: each(0, -1) }], 10) fails :bad_step('l')
  expect Alphabet([p(), Letter { ..i(), waiting: each(-1, 2, 3) }], 10) fails :bad_waiting('i')
}

test "a repeated character, or a letter for the space, is refused" {
  expect Alphabet([l(), p(), l()], 10) fails :repeated('l')
  expect Alphabet([Letter { ..l(), character: ' ' }], 10) fails :letter_for_space
}

test "malformed strokes are refused as they are in a letter's own lesson" {
  expect Alphabet([Letter { ..l(), strokes: [] }], 10) fails :bad_strokes('l', :no_strokes)
  far = Letter { ..l(), strokes: l().strokes + [line([(0.5, 41.0)])] }
  expect Alphabet([far], 10) fails :bad_strokes('l', :bad_point(1))
}

test "a problem's message names the letter" {
  problem: AlphabetProblem = each(
    :repeated('é'),
    :bad_strokes('é', :no_strokes),
    :bad_baseline('é'),
    :bad_step('é'),
    :bad_waiting('é'),
  )
  expect "{problem}".contains("'é'")
}
