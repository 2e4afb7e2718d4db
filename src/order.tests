import /tests/frames { filled, line, solid }
import ./alphabet { Alphabet, Letter }
import ./layout { Layout }
import ./samples { letters, m, thin }

fn order_of(alphabet: Alphabet, text: Str) -> Order {
  Order(Layout(alphabet, text.char_list()).letters, alphabet.is_joined_up)
}

// For each letter, which of the text's strokes each of its own is in.
fn numbers(alphabet: Alphabet, text: Str) -> List<List<Int>> {
  parts = order_of(alphabet, text).parts.sorted_by(part => part.letter)
  parts.chunks_by(part => part.letter).map(own => own.map(part => Int(part.stroke)))
}

// An m with a second stroke that ends where the first does, and two dots there that wait.
fn busy_m() -> Letter {
  more = [thin([(9.5, 0.5), (19.5, 0.5)]), thin([(19.5, 0.5)]), thin([(19.5, 0.5)])]
  Letter { ..m(), character: 'M', strokes: m().strokes + more, waiting: 2 }
}

test "a word's waiting strokes follow its letters, and come before the next word" {
  alphabet = Alphabet(letters() + [busy_m()], 10)
  expect numbers(alphabet, " il i ") == [[0, 2], [1], [3, 4]]
  expect numbers(alphabet, "Mti  l") == [[0, 1, 4, 5], [2, 6], [3, 7], [8]]
}

test "letters join across at most 2 pixels, and only in a joined-up alphabet" {
  expect numbers(Alphabet([m()], 10, is_joined_up: true), "mmm") == [[0], [0], [0]]
  expect numbers(Alphabet([Letter { ..m(), step: 22 }], 10, is_joined_up: true), "mm") == [[0], [1]]
  expect numbers(Alphabet([m()], 10), "mm") == [[0], [1]]
}

test "a gap is measured in a straight line, between letters that stand on the writing line" {
  lower = Letter { ..m(), character: 'w', baseline: 0 }
  text = each("mw", "wm")
  (step, second) = each((21, 1), (20, 0))
  alphabet = Alphabet([Letter { ..m(), step }, Letter { ..lower, step }], 10, is_joined_up: true)
  expect numbers(alphabet, text) == [[0], [second]]
}

test "a waiting stroke never joins, and nor do two words, however close they are" {
  alphabet =
    Alphabet([Letter { ..m(), step: 19 }, Letter { ..busy_m(), step: 19 }], 1, is_joined_up: true)
  expect numbers(alphabet, "mMm") == [[0], [0, 1, 2, 3], [1]]
  expect numbers(alphabet, "m m") == [[0], [1]]
  expect numbers(alphabet, "M m") == [[0, 1, 2, 3], [4]]
}

test "a pair of letters joins everywhere in a text, or nowhere" {
  tenths = F64(each(1..10)) / 10.0
  letter = Letter { ..m(), strokes: [thin([(tenths, 0.5), (19.0 + tenths, 0.5)])] }
  count = order_of(Alphabet([letter], 10, is_joined_up: true), "m".repeat(1000)).strokes.size
  expect count == 1 or count == 1000
}

test "each part keeps its reach, and a link has the one that the first part ended with" {
  tapering = filled(20, 9, (x, y) => (y - 4.5).abs() <= 4.0 - (x / 6.0).floor())
  measured = Letter { ..m(), shape: tapering, strokes: [line([(0.5, 4.5), (19.5, 4.5)])] }
  wide = Letter {
    ..m(),
    character: 'w',
    shape: solid(20, 9),
    strokes: [line([(0.5, 4.5), (19.5, 4.5)], 7.0)],
  }

  alphabet = Alphabet([measured, wide], 10, is_joined_up: true)
  own = (try alphabet.glyph('m')).strokes[0].map(piece => piece.reach)
  last = try own.last()
  expect last < own[0]
  expect order_of(alphabet, "mw").strokes[0].map(piece => piece.reach) == own + [last, 7.0]
}
