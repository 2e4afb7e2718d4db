// The order that a text's strokes are written in, and where the pencil stays down between letters.

import ./fencing
import ./layout { Placed }
import ./patches { Patches }
import ./piece { Piece }
import ./route { Route, Span }
import ./shape { Shape }
import ./stroke { Point }

// The longest way across from one letter to the next, in pixels.
const longest_link = 2.0

// Where one of a letter's own strokes went: it's the pieces first..end of one of the text's
// strokes. If it has a link to the next letter, that's the piece at `end`.
pub data Part { letter: Size, stroke: Size, first: Size, end: Size, has_link: Bool = false }

fn Part.end_with_link(self) -> Size { @end + Int(@has_link) }

// Both lists are in the order that they're written.
pub type Order { pub readonly strokes: List<List<Piece>>, pub readonly parts: List<Part> }

pub fn Order.new(letters: [Placed], is_joined_up: Bool) -> Order {
  var order = Order { strokes: [], parts: [] }, word_start = 0
  for end in 1..=letters.size {
    if end == letters.size or letters[end].position > letters[end - 1].position + 1 {
      order.add_word(letters, word_start, end, is_joined_up)
      word_start = end
    }
  }

  order
}

// Keeps the measured strokes out of other letters' patches too. `picture` is the whole text's, and
// `route` was made from this order's strokes.
pub fn Order.put_up_fences(self, picture: Shape, edit route: Route) {
  claim route.is_only_fenced(old route)

  if not @parts.any(part => fencing.is_measured(@pieces_of(part))) { return }
  patches = Patches(picture)
  for parts in @parts.chunks_by(part => part.stroke) {
    for i, fence in fencing.fences(parts.map(part => @pieces_of(part)), patches) {
      route.set_fence(parts[i].stroke, parts[i].first, parts[i].end_with_link(), fence)
    }
  }
}

// A link goes with the part that it leaves.
fn Order.pieces_of(self, part: Part) -> [Piece] {
  @strokes[part.stroke][part.first..part.end_with_link()]
}

// For each of the text's letters, returns when the route draws each of its own strokes.
pub fn Order.spans(self, route: Route, letter_count: Size) -> List<List<Span>> {
  claim every own in result {
    every span in own { route.is_down_in(span) }
  }

  var spans = List.filled(letter_count, List<Span>())
  for part in @parts {
    spans[part.letter].push(route.legs[part.stroke].span(part.first, part.end))
  }

  spans
}

fn Order.add_word(edit self, letters: [Placed], first: Int, end: Int, is_joined_up: Bool) {
  for i in first..end {
    for own in 0..letters[i].glyph.first_waiting() {
      if is_joined_up
          and own == 0
          and i > first
          and link(letters[i - 1], letters[i]) is some(piece) {
        @strokes[@strokes.size - 1].push(piece)
        @parts[@parts.size - 1].has_link = true
      } else {
        @strokes.push([])
      }

      @draw(letters, i, own)
    }
  }

  for i in first..end {
    for own in letters[i].glyph.first_waiting()..letters[i].glyph.strokes.size {
      @strokes.push([])
      @draw(letters, i, own)
    }
  }
}

// Adds one of a letter's own strokes to the end of the latest stroke.
fn Order.draw(edit self, letters: [Placed], i: Int, own: Int) {
  stroke = @strokes.size - 1
  edit pieces = @strokes[stroke]
  first = pieces.size
  for piece in letters[i].glyph.strokes[own] {
    pieces.push(Piece { ..piece, origin: letters[i].corner })
  }

  @parts.push(Part { letter: i, stroke, first, end: pieces.size })
}

// Returns the way across from one letter to the next, if it's short enough. It's measured from the
// first one's corner, so that a pair of letters joins in the same way wherever it is in the text.
fn link(before: Placed, after: Placed) -> Piece? {
  stroke = before.glyph.strokes[before.glyph.first_waiting() - 1]
  (last, start) = (stroke[stroke.size - 1], after.glyph.strokes[0][0].from)
  (right, down) = (Int(after.corner.x) - before.corner.x, Int(after.corner.y) - before.corner.y)
  to = Point { x: start.x + F64(right), y: start.y + F64(down) }
  if last.to.distance_to(to) > longest_link { return none }
  Piece { ..last, from: last.to, to, origin: before.corner }
}
