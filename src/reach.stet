// Measures how far each stroke's ink extends from its center line.
//
// A reach that's too long is what makes a crossing sprout. And a crossing is just where it can't be
// measured, since a look to the side runs on down the other stroke. So there it's taken from the
// steady stretches before and after. That's all that the ink alone can show, and cover.stet then
// corrects it wherever the letter's lines meet.

import ./cover
import ./fencing
import ./gauge { Gauge }
import ./nearest { wider_of_nearest }
import ./piece { Piece, cut, follows, runs_through }
import ./shape { Shape }
import ./stride { Line, Stride, spacing }
import ./stroke { Stroke }

// Faint ink that goes on for longer than this is a hairline, and not just the edge of a stroke.
const soft_edge = 1.5

// Returns each of a letter's strokes as pieces, with the reach that was given or else measured.
pub fn pieces(strokes: [Stroke], shape: Shape) -> List<List<Piece>> {
  claim result.size == strokes.size
  claim every i, stroke in strokes { follows(result[i], stroke) }

  // If one stroke is measured they all are, since any of them may cover it.
  var all = if strokes.any(stroke => stroke.reach is none) {
    measured(strokes, shape)
  } else {
    List.filled(strokes.size, List<Piece>())
  }

  for i, stroke in strokes {
    if stroke.reach is some(given) { all[i] = cut(stroke.points, F64.infinity(), given) }
  }

  fencing.put_up(edit all, shape)
  all
}

fn measured(strokes: [Stroke], shape: Shape) -> List<List<Piece>> {
  claim result.size == strokes.size
  claim every i, stroke in strokes { runs_through(result[i], stroke.points) }

  // First, what the ink alone shows of each line.
  gauge = Gauge(shape)
  var lines = strokes.map(stroke => Line(stroke.points, gauge))
  for edit line in lines {
    trim(edit line.strides)
    cover.find_reaches_if_clear(edit line.strides, gauge)
  }

  // Then where those lines cover each other.
  overlaps = cover.overlaps_of(lines, shape)
  for number, edit line in lines {
    if is_dot(line) {
      for edit stride in line.strides { stride.reach = gauge.room_around(stride.middle) }
    }

    cover.correct(edit line.strides, number, overlaps)
  }

  var all = List<List<Piece>>()
  for line in take lines { all.push(line.into_pieces()) }
  all
}

// A line that's shorter than the room beside it was made by a tap that slid a little. Its reach is
// to the nearest edge in any direction.
fn is_dot(line: Line) -> Bool { line.strides.all(stride => stride.room > line.length) }

// Caps each stride's reach at the nearest steady rooms. It takes the wider of the one before and
// the one after, since the other may be at a tapered end. A short stroke may have none but those,
// so no cap is less than the stroke's waist.
fn trim(edit strides: [Stride]) {
  steady = List.filled_by(strides.size, i => steady_room(strides, i))
  least_cap = waist(strides)
  caps = wider_of_nearest(steady, 0.0, (before, after) => max(before, after))
  for i, edit stride in strides { stride.reach = min(stride.room, max(caps[i], least_cap)) }
}

// A stride is steady if the stroke doesn't get much narrower within that same distance of it. A
// quarter allows for a pen that swells, but not for the edge of a stroke that crosses at more than
// about 20 degrees. A junction is never steady, and nor is a tip, where that stretch is cut short.
// Returns the least room in the stretch.
fn steady_room(strides: [Stride], at: Size) -> F64? {
  Stride { along, room, is_at_junction, .. } = strides[at]
  if is_at_junction or strides[at].is_in_tip() { return none }
  window = room + 2.0 * spacing
  limit = 0.75 * room - 0.5  // The half is for an edge's jagged pixels.
  var least = room
  for other in reverse strides[..at] {
    if along - other.along > window or least < limit { break }
    least = min(least, other.room)
  }

  for other in strides[at..] {
    if other.along - along > window or least < limit { break }
    least = min(least, other.room)
  }

  if least < limit { none } else { least }
}

// The least room between a stroke's two tips. On a very short stroke, they may overlap.
fn waist(strides: [Stride]) -> F64 {
  (first, last) = (tip_size(strides), strides.size - 1 - tip_size(strides.reversed()))
  var least = F64.infinity()
  for i in min(first, last)..=max(first, last) { least = min(least, strides[i].room) }
  least
}

// Counts the strides at the start that are in the stroke's tip, or run on past it.
fn tip_size(strides: [Stride]) -> Size {
  // A look to the side says little at the very end, where it runs along a jagged edge.
  inside = strides.find_where(stride => stride.depth > 1.5) else return 0
  var at = inside
  while at + 1 < strides.size and tapers_from(strides[at], strides[at + 1]) { at += 1 }

  // What was passed over may be a hairline or a tiny arm, and the ink after it another stroke's. So
  // it's a tip only if that ink is close by, is longer than it's wide, and isn't itself tiny.
  (first, last, room) = (strides[0], strides[strides.size - 1], strides[at].room)
  overshoot = (strides[inside].along - first.along).abs() - strides[inside].depth
  length = first.depth + (last.along - first.along).abs() + last.depth
  longest_overshoot = if first.is_bare { room / 2.0 + spacing } else { soft_edge }
  is_tip = overshoot <= longest_overshoot and spacing < room <= length / 2.0 - spacing
  if is_tip { at } else { 0 }
}

// Whether one round tip could have made both a stride and the next one in.
fn tapers_from(outer: Stride, inner: Stride) -> Bool {
  (room, depth) = (outer.room + 0.75, outer.depth - 0.75)  // These allow for jagged pixels.
  outer.is_in_tip() and depth > 0.0 and inner.room <= (room * room + depth * depth) / (2.0 * depth)
}
