// The messages that a caller gets, and which one it is when two things are wrong.

import letters { Alphabet, Letter, Pace, Timeline, Writing }
import ./apart { small_l }
import ./frames { line }

fn text_refusal(alphabet: Alphabet, text: Str, pace: Pace = Pace {}) -> Text? {
  _ = Writing(alphabet, text, pace) catch problem { return "{problem}" }
  none
}

fn lesson_refusal(letter: Letter, pace: Pace) -> Text? {
  _ = Timeline(letter.shape, letter.strokes, pace) catch problem { return "{problem}" }
  none
}

fn alphabet_refusal(letter: Letter) -> Text? {
  _ = Alphabet([letter], 10) catch problem { return "{problem}" }
  none
}

test "an alphabet may have no letters, and then it spells nothing" {
  empty = Alphabet([], 10)
  expect text_refusal(empty, "a") == "the alphabet has no 'a'"
  expect text_refusal(empty, " ") == "a text needs at least one letter"
}

test "a missing letter is reported before an impossible pace" {
  expect text_refusal(Alphabet([small_l()], 10), "lx", Pace { lag: -1ms })
    == "the alphabet has no 'x'"
}

test "a bad stroke is reported before an impossible pace" {
  letter = Letter { ..small_l(), strokes: small_l().strokes + [line([])] }
  expect lesson_refusal(letter, Pace { lag: -1ms }) == "stroke 1 has no points"
}

test "a bad stroke is reported before a bad baseline" {
  strokes = small_l().strokes + [line([(1.0, 1.0)], 0.0)]
  expect alphabet_refusal(Letter { ..small_l(), strokes, baseline: 101 })
    == "in 'l', stroke 1 needs a reach that's positive and finite"
}
