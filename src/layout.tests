import ./alphabet { Letter }
import ./samples { l, letters, m, n, p, t }

fn sample() -> Alphabet { Alphabet(letters(), 10) }

// Returns the picture's size, and each letter's corner.
fn places(alphabet: Alphabet, text: Str) -> ((Int, Int), List<(Int, Int)>) {
  layout = Layout(alphabet, text.char_list())
  (
    (layout.width, layout.height),
    layout.letters.map(letter => (Int(letter.corner.x), Int(letter.corner.y))),
  )
}

test "letters stand left to right, with their baselines level" {
  expect places(sample(), "lp") == ((6, 28), [(0, 0), (5, 8)])
  expect places(sample(), "pm") == ((25, 20), [(0, 0), (5, 11)])
  expect places(sample(), "p") == ((1, 20), [(0, 0)])
}

test "each space adds its step, except at the ends" {
  expect places(sample(), " il i ") == ((21, 20), [(0, 0), (5, 0), (20, 0)])
  expect places(sample(), "  l   l  ") == ((36, 20), [(0, 0), (35, 0)])
}

test "the picture holds a letter that's wider than those after it" {
  expect places(sample(), "tl") == ((20, 20), [(0, 0), (10, 0)])
}

test "the darker ink counts, whichever letter is first" {
  alphabet = Alphabet([Letter { ..m(), step: 15 }, n()], 10)
  (pale, dark) = (List.filled(15, u8(100)), List.filled(20, u8(255)))
  expect Layout(alphabet, ['n', 'm']).picture().ink == pale + dark
  expect Layout(alphabet, ['m', 'n']).picture().ink == dark + pale
}

test "a text needs letters, and only those of the alphabet" {
  expect places(sample(), each("", "  ")) fails TextProblem.no_letters
  expect places(sample(), "lxz") fails TextProblem.missing('x')
  expect places(sample(), "l\tl") fails TextProblem.missing('\t')
}

test "a huge step is refused only if a letter follows it" {
  step = each(1 << 32, Int.max_value())
  alphabet = Alphabet([Letter { ..l(), step }, p()], step)
  expect places(alphabet, each("ll", "p p", "l   l")) fails Problem.bad_size
  expect places(alphabet, "  pl   ") == ((6, 28), [(0, 8), (5, 0)])
  expect places(alphabet, "llx") fails TextProblem.missing('x')
}

test "a picture may have just 2^32 pixels" {
  widest = 1 << 32
  expect places(Alphabet([Letter { ..m(), step: widest - 20 }], 1), "mm").0 == (widest, 1)
  expect places(Alphabet([Letter { ..m(), step: widest - 19 }], 1), "mm") fails Problem.bad_size
  expect places(
    Alphabet([Letter { ..t(), step: widest / 20 - 19 }], 1),
    "tt",
  ) fails Problem.bad_size
}
