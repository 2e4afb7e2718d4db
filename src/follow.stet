// Times a text's ink. What its strokes reach is swept, as in one letter. Any other pixel follows
// the letter that's darkest there, and is due at the same point as when that letter is alone.

import ./alphabet { Glyph }
import ./draft { Draft }
import ./layout { Layout, Placed }
import ./pixel_set { PixelSet }
import ./problem { Problem }
import ./route { Pace, Route, Span, Tick }
import ./shape { Shape }
import ./sweep

// `spans` says when the route draws each of each letter's own strokes.
pub fn text_draft(
  layout: Layout,
  shape: Shape,
  route: Route,
  spans: [List<Span>],
  pace: Pace,
) -> Draft fails Problem {
  proved require layout.is_shown_by(shape)
  proved require every own in spans {
    every span in own { route.is_down_in(span) }
  }

  claim if pace.is_possible() { succeeds or fails :too_long }
  claim if succeeds { result.times(shape, route) }

  var page = Page(shape), solos = Map<Char, Solo>()
  sweep.time_reached(shape, route, edit page.untimed, edit page.draft.moments)

  // A pixel is timed only once, so of the letters that are darkest there, it follows the first.
  for i, letter in layout.letters {
    invariant every index, ink in shape.ink {
      if page.untimed.holds(index) {
        ink != 0
          and sweep.first_in_route(shape, route, route.legs.size, index) is none
          and every earlier in 0..i { not is_darkest(layout.letters[earlier], shape, index) }
      } else {
        if ink == 0 {
          page.draft.moments[index] == 0
        } else {
          route.is_down(page.draft.moments[index])
        }
      }
    }

    invariant every index, ink in shape.ink {
      if ink != 0 and sweep.first_in_route(shape, route, route.legs.size, index) is some(moment) {
        page.draft.moments[index] == moment and not page.draft.stray.holds(index)
      }
    }

    if not solos.has(letter.character) { solos[letter.character] = Solo(letter.glyph, pace) }
    page.follow(letter, solos[letter.character], spans[i])
  }

  take page.draft
}

// A text's draft as it's being filled in, and the ink that has no moment yet.
type Page { shape: read Shape, draft: Draft, untimed: PixelSet }

fn Page.new(shape: Shape) -> Page {
  size = shape.ink.size
  Page {
    shape,
    draft: Draft { moments: List.filled(size, Tick(0)), stray: PixelSet.empty(size) },
    untimed: PixelSet.of_ink(shape.ink),
  }
}

// Times each untimed pixel where the letter is as dark as the text's picture.
fn Page.follow(edit self, letter: Placed, solo: Solo, spans: [Span]) {
  require @draft.moments.size == @shape.ink.size
  proved require letter.right() <= @shape.width
  proved require every i, ink in @shape.ink { ink != 0 or not @untimed.holds(i) }

  claim @is_timed_in(spans, old self, i => is_darkest(letter, @shape, i))
  claim every i: Size {
    not @draft.stray.holds(i) or (old @draft.stray).holds(i) or (old @untimed).holds(i)
  }

  own = letter.glyph.shape
  for y in 0..own.height {
    invariant @is_timed_in(
      spans,
      old self,
      i => i / @shape.width < letter.corner.y + y and is_darkest(letter, @shape, i),
    )

    start = (letter.corner.y + y) * @shape.width + letter.corner.x
    end = start + own.width
    var index = @untimed.first_in(start, end)
    while index < end {
      invariant index == end or start <= index < end and @untimed.holds(index)
      invariant @is_timed_in(spans, old self, i => i < index and is_darkest(letter, @shape, i))

      own_index = y * own.width + index - start
      if own.ink[own_index] == @shape.ink[index] {
        if solo.draft.stray.has(own_index) {
          @draft.moments[index] = spans[spans.size - 1].up
          @draft.stray.add(index)
        } else {
          @draft.moments[index] = solo.moment_in_text(own_index, spans)
        }

        _ = @untimed.remove(index)
      }

      index = @untimed.first_in(index + 1, end)
    }
  }
}

// How a letter is revealed when it's alone, with no lag.
type Solo { route: Route, draft: Draft }

fn Solo.new(glyph: Glyph, pace: Pace) -> Solo fails Problem {
  route = Route(glyph.strokes, pace)
  Solo { draft: Draft.of_letter(glyph.shape, route), route }
}

// Returns when a pixel that isn't stray is due, if the letter's strokes are drawn in `spans`.
fn Solo.moment_in_text(self, index: Size, spans: [Span]) -> Tick {
  claim is_in_one(spans, result)

  stroke = @route.stroke_at(Duration.from_ms(@draft.moments[index]))
  elapsed = @draft.moments[index] - @route.legs[stroke].down

  // A joined stroke may start between two ticks. Its start and `elapsed` are then both rounded up,
  // so their sum can be a tick past its end.
  Tick(min(Int(spans[stroke].down) + elapsed, Int(spans[stroke].up)))
}

spec fn is_darkest(letter: Placed, shape: Shape, index: Int) -> Bool {
  shape.ink.get(index) == letter.ink_at(index % shape.width, index / shape.width)
}

spec fn is_in_one(spans: [Span], moment: Tick) -> Bool {
  any span in spans { span.down <= moment <= span.up }
}

// Each pixel that was untimed, and is chosen, is now timed in one of the spans. Every other pixel
// is as it was.
spec fn Page.is_timed_in(self, spans: [Span], before: Page, is_chosen: fn(Int) -> Bool) -> Bool {
  @draft.moments.size == before.draft.moments.size and every i, moment in @draft.moments {
    if before.untimed.holds(i) and is_chosen(i) {
      is_in_one(spans, moment) and not @untimed.holds(i)
    } else {
      moment == before.draft.moments[i] and @untimed.holds(i) == before.untimed.holds(i)
    }
  }
}
