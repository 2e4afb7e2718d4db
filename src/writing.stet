// Makes a lesson from an alphabet and a line of text.

import ./alphabet { Alphabet }
import ./follow
import ./layout { Layout, Placed, can_spell }
import ./order { Order }
import ./problem { Problem, TextProblem }
import ./route { Pace, Route, Span }
import ./timeline { Timeline }

// (x, y) is the top left corner of its picture. `start` is when its first stroke starts, and `end`
// is when its last stroke that doesn't wait ends.
pub data WrittenLetter { character: Char, x: Int, y: Int, start: Duration, end: Duration }

// `letters` is in the text's order, and leaves out spaces.
pub data Writing { timeline: Timeline, letters: List<WrittenLetter> }

pub fn Writing.new(alphabet: Alphabet, text: Str, pace: Pace = Pace {}) -> Writing
    fails TextProblem | Problem {
  spec characters = text.char_list()

  claim if can_spell(alphabet, characters) and pace.is_possible() {
    succeeds or fails Problem.bad_size or fails Problem.too_long
  } else {
    fails
  }

  claim if succeeds {
    any places: Layout {
      places.lays_out(alphabet, characters) and result.shows(places)
    }
  }

  claim if succeeds { result.timeline.lags_by(pace.lag) }

  layout = Layout(alphabet, text.char_list())
  order = Order(layout.letters, alphabet.is_joined_up)
  var route = Route(order.strokes, pace)

  // A picture can take gigabytes, so it's made only once the layout and the route are accepted.
  shape = layout.picture()
  order.put_up_fences(shape, edit route)

  spans = order.spans(route, layout.letters.size)
  letters = List.filled_by(layout.letters.size, i => written(layout.letters[i], spans[i]))
  draft = follow.text_draft(layout, shape, route, spans, Pace { ..pace, lag: 0s })
  Writing { timeline: Timeline.of(shape, route, pace.lag, draft), letters }
}

fn written(letter: Placed, spans: [Span]) -> WrittenLetter {
  (start, end) = (spans[0].down, spans[letter.glyph.first_waiting() - 1].up)
  Placed { character, corner, .. } = letter
  WrittenLetter {
    character,
    x: corner.x,
    y: corner.y,
    start: Duration.from_ms(start),
    end: Duration.from_ms(end),
  }
}

// It has the layout's picture, and reports each letter's character and corner.
spec fn Writing.shows(self, places: Layout) -> Bool {
  places.is_shown_by(@timeline.shape)
    and @letters.size == places.letters.size
    and every i, letter in @letters {
      Placed { character, corner, .. } = places.letters[i]
      letter.character == character and letter.x == corner.x and letter.y == corner.y
    }
}
