// Measures how far each stroke's ink extends from its center line.
//
// A reach that's too long is what makes a crossing sprout. And a crossing is just where it can't be
// measured, since a look to the side runs on down the other stroke. So it's found in steps:
//
// 1. stride.stet cuts each line into strides, and looks at how much room there is beside each.
// 2. bulge.stet trims that room where it bulges, by the steady stretches before and after.
// 3. cover.stet corrects it wherever the letter's lines cover each other.
// 4. fencing.stet keeps it out of the patches of ink that its line doesn't come near.

import ./bulge
import ./cover
import ./fencing
import ./gauge { Gauge }
import ./piece { Piece, cut, follows, runs_through }
import ./shape { Shape }
import ./stride { Line }
import ./stroke { Stroke }

// Returns each of a letter's strokes as pieces, with the reach that was given or else measured.
pub fn pieces(strokes: [Stroke], shape: Shape) -> List<List<Piece>> {
  claim result.size == strokes.size
  claim every i, stroke in strokes { follows(result[i], stroke) }

  // If one stroke is measured they all are, since any of them may cover it.
  var all = if strokes.any(stroke => stroke.reach is none) {
    measured(strokes, shape)
  } else {
    List.filled(strokes.size, List<Piece>())
  }

  for i, stroke in strokes {
    if stroke.reach is some(given) { all[i] = cut(stroke.points, F64.infinity(), given) }
  }

  fencing.put_up(edit all, shape)
  all
}

fn measured(strokes: [Stroke], shape: Shape) -> List<List<Piece>> {
  claim result.size == strokes.size
  claim every i, stroke in strokes { runs_through(result[i], stroke.points) }

  // First, what the ink alone shows of each line.
  gauge = Gauge(shape)
  var lines = strokes.map(stroke => Line(stroke.points, gauge))
  for edit line in lines {
    bulge.trim(edit line.strides)
    cover.find_reaches_if_clear(edit line.strides, gauge)
  }

  // Then how they cover each other. That goes by their trimmed reaches, even a dot's.
  overlaps = cover.overlaps_of(lines, shape)
  for number, edit line in lines {
    if is_dot(line) {
      for edit stride in line.strides { stride.reach = gauge.room_around(stride.middle) }
    }

    cover.correct(edit line.strides, number, overlaps)
  }

  var all = List<List<Piece>>()
  for line in take lines { all.push(line.into_pieces()) }
  all
}

// A line that's shorter than the room beside it was made by a tap that slid a little. Its reach is
// to the nearest edge in any direction.
fn is_dot(line: Line) -> Bool { line.strides.all(stride => stride.room > line.length) }
