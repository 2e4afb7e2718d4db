// Makes a lesson from an alphabet and a line of text.

import ./alphabet { Alphabet, Glyph }
import ./draft { Draft }
import ./layout { Layout, Placed, can_spell }
import ./order { Order }
import ./pixel_set { PixelSet }
import ./problem { Problem, TextProblem }
import ./route { Pace, Route, Span, Tick }
import ./shape { Shape }
import ./sweep
import ./timeline { Timeline }

// (x, y) is the top left corner of its picture. `start` is when its first stroke starts, and `end`
// is when its last stroke that doesn't wait ends.
pub data WrittenLetter { character: Char, x: Int, y: Int, start: Duration, end: Duration }

// `letters` is in the text's order, and leaves out spaces.
pub data Writing { timeline: Timeline, letters: List<WrittenLetter> }

pub fn Writing.new(alphabet: Alphabet, text: Str, pace: Pace = Pace {}) -> Writing
    fails TextProblem | Problem {
  spec characters = text.char_list()

  claim if can_spell(alphabet, characters) and pace.is_possible() {
    succeeds or fails Problem.bad_size or fails Problem.too_long
  } else {
    fails
  }

  claim if succeeds {
    any places: Layout {
      places.lays_out(alphabet, characters) and result.shows(places)
    }
  }

  claim if succeeds { result.timeline.lags_by(pace.lag) }

  layout = Layout(alphabet, text.char_list())
  order = Order(layout.letters, alphabet.is_joined_up)
  var route = Route(order.strokes, pace)

  // A picture can take gigabytes, so it's made only once the layout and the route are accepted.
  shape = layout.picture()
  order.put_up_fences(shape, edit route)
  spans = order.spans(route, layout.letters.size)
  letters = List.filled_by(layout.letters.size, i => written(layout.letters[i], spans[i]))
  draft = text_draft(layout, shape, route, spans, Pace { ..pace, lag: 0s })
  Writing { timeline: Timeline.of(shape, route, pace.lag, draft), letters }
}

fn written(letter: Placed, spans: [Span]) -> WrittenLetter {
  (start, end) = (spans[0].down, spans[letter.glyph.first_waiting() - 1].up)
  Placed { character, corner, .. } = letter
  WrittenLetter {
    character,
    x: corner.x,
    y: corner.y,
    start: Duration.from_ms(start),
    end: Duration.from_ms(end),
  }
}

// `spans` says when the route draws each of each letter's own strokes.
fn text_draft(layout: Layout, shape: Shape, route: Route, spans: [List<Span>], pace: Pace) -> Draft
    fails Problem {
  proved require layout.is_shown_by(shape)
  proved require every own in spans {
    every span in own { route.is_down_in(span) }
  }

  claim if pace.is_possible() { succeeds or fails :too_long }
  claim if succeeds { result.times(shape, route) }

  var untimed = PixelSet.of_ink(shape.ink), moments = List.filled(shape.ink.size, Tick(0))
  var stray = PixelSet.empty(shape.ink.size)
  sweep.time_reached(shape, route, edit untimed, edit moments)

  // A pixel is timed only once, so of the letters that are darkest there, it follows the first.
  var solos = Map<Char, Solo>()
  for i, letter in layout.letters {
    invariant every index, ink in shape.ink {
      if untimed.holds(index) {
        ink != 0
          and sweep.first_in_route(shape, route, route.legs.size, index) is none
          and every earlier in 0..i { not is_darkest(layout.letters[earlier], shape, index) }
      } else {
        if ink == 0 { moments[index] == 0 } else { route.is_down(moments[index]) }
      }
    }

    if not solos.has(letter.character) { solos[letter.character] = Solo(letter.glyph, pace) }
    follow(letter, solos[letter.character], spans[i], shape, edit untimed, edit moments, edit stray)
  }

  Draft { moments, stray }
}

// Times each pixel in `untimed` where the letter is as dark as the picture, and removes it. Those
// that are stray in the letter are added to `stray`.
fn follow(
  letter: Placed,
  solo: Solo,
  spans: [Span],
  shape: Shape,
  edit untimed: PixelSet,
  edit moments: [Tick],
  edit stray: PixelSet,
) {
  require moments.size == shape.ink.size
  proved require letter.right() <= shape.width
  proved require every i, ink in shape.ink { ink != 0 or not untimed.holds(i) }

  claim is_timed_in(
    spans,
    old untimed,
    old moments,
    untimed,
    moments,
    i => is_darkest(letter, shape, i),
  )

  claim every i: Size {
    not stray.holds(i) or (old stray).holds(i) or (old untimed).holds(i)
  }

  own = letter.glyph.shape
  for y in 0..own.height {
    invariant is_timed_in(
      spans,
      old untimed,
      old moments,
      untimed,
      moments,
      i => i / shape.width < letter.corner.y + y and is_darkest(letter, shape, i),
    )

    start = (letter.corner.y + y) * shape.width + letter.corner.x
    end = start + own.width
    var index = untimed.first_in(start, end)
    while index < end {
      invariant index == end or start <= index < end and untimed.holds(index)
      invariant is_timed_in(
        spans,
        old untimed,
        old moments,
        untimed,
        moments,
        i => i < index and is_darkest(letter, shape, i),
      )

      own_index = y * own.width + index - start
      if own.ink[own_index] == shape.ink[index] {
        moments[index] = solo.moment_in_text(own_index, spans)
        if solo.draft.stray.has(own_index) { stray.add(index) }
        _ = untimed.remove(index)
      }

      index = untimed.first_in(index + 1, end)
    }
  }
}

// How a letter is revealed when it's alone, with no lag.
type Solo { route: Route, draft: Draft }

fn Solo.new(glyph: Glyph, pace: Pace) -> Solo fails Problem {
  route = Route(glyph.strokes, pace)
  Solo { draft: Draft.of_letter(glyph.shape, route), route }
}

// Returns when an ink pixel is due, if the letter's strokes are drawn in `spans`.
fn Solo.moment_in_text(self, index: Size, spans: [Span]) -> Tick {
  claim is_in_one(spans, result)

  if @draft.stray.has(index) { return spans[spans.size - 1].up }
  stroke = @route.stroke_at(Duration.from_ms(@draft.moments[index]))
  elapsed = @draft.moments[index] - @route.legs[stroke].down

  // A joined stroke may start between two ticks. Its start and `elapsed` are then both rounded up,
  // so their sum can be a tick past its end.
  Tick(min(Int(spans[stroke].down) + elapsed, Int(spans[stroke].up)))
}

// It has the layout's picture, and reports each letter's character and corner.
spec fn Writing.shows(self, places: Layout) -> Bool {
  places.is_shown_by(@timeline.shape)
    and @letters.size == places.letters.size
    and every i, letter in @letters {
      Placed { character, corner, .. } = places.letters[i]
      letter.character == character and letter.x == corner.x and letter.y == corner.y
    }
}

spec fn is_darkest(letter: Placed, shape: Shape, index: Int) -> Bool {
  shape.ink.get(index) == letter.ink_at(index % shape.width, index / shape.width)
}

spec fn is_in_one(spans: [Span], moment: Tick) -> Bool {
  any span in spans { span.down <= moment <= span.up }
}

// Each pixel that was untimed, and is chosen, is now timed in one of the spans. Every other pixel
// is as it was.
spec fn is_timed_in(
  spans: [Span],
  was_untimed: PixelSet,
  before: [Tick],
  untimed: PixelSet,
  moments: [Tick],
  is_chosen: fn(Int) -> Bool,
) -> Bool {
  moments.size == before.size and every i in 0..moments.size {
    if was_untimed.holds(i) and is_chosen(i) {
      is_in_one(spans, moments[i]) and not untimed.holds(i)
    } else {
      moments[i] == before[i] and untimed.holds(i) == was_untimed.holds(i)
    }
  }
}
