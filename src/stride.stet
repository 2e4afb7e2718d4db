// A line that's being measured, as strides of about two pixels, and what's seen from each of them.
//
// A tablet's points can be much closer together than they are exact. So a tiny piece may point any
// way, and a resting pen adds length without getting anywhere. Strides show where the line goes.

import ./gauge { Gauge }
import ./piece { Piece, cut, has_same_line, runs_through }
import ./stroke { Point }

// The longest piece of a measured line, in pixels.
pub const spacing = 2.0

// Just over a pixel's diagonal, so that a pen that flickers between two pixels takes no stride.
const shortest_stride = 1.5

// Just over half a pixel's diagonal, so that a line reaches each pixel that it passes over.
const least_reach = 0.75

// The straight way across a line's pieces first..end, which share one reach. A room is what a look
// finds, whoever's ink that is. A reach is how much of it is judged to be the stroke's own.
pub data Stride {
  first: Size = 0,
  end: Size = 0,
  middle: Point,
  // How far along the line its middle is.
  along: F64,
  // A unit vector to one side, or zero if the line has no heading.
  side: (F64, F64) = (0.0, 0.0),
  // The distance to the nearer edge at the side.
  room: F64,
  // The distance to where the ink ends ahead or behind, if that's not much farther.
  depth: F64,
  // Whether the ink runs on at the other side, so that the nearer edge may be another stroke's too.
  is_at_junction: Bool = false,
  // Whether its middle is on bare paper.
  is_bare: Bool = false,
  // The reach so far. It starts as the room, and each step in reach.stet improves it.
  reach: F64,
  // The reach if it turns out to be clear of other strokes, or none if the ink shows that it isn't.
  reach_if_clear: F64? = none,
}

// Whether the ink ends sooner ahead or behind than it does at the side, by more than a margin.
pub fn Stride.is_in_tip(self, margin: F64 = 0.0) -> Bool { @depth + margin < @room }

pub data Line { pieces: List<Piece>, strides: List<Stride>, length: F64 }

pub fn Line.new(points: [Point], gauge: Gauge) -> Line {
  claim runs_through(result.pieces, points)

  pieces = cut(points, spacing, least_reach)
  ranges = stride_ranges(pieces)
  var strides = List<Stride>(), length = 0.0
  strides.reserve(ranges.size)
  for i, (first, end) in ranges {
    (from, to) = (pieces[first].from, pieces[end - 1].to)
    (middle, step) = (from.toward(to, 0.5), from.distance_to(to))

    // One stride is too short to give an exact heading, so its neighbors count too.
    behind = pieces[ranges[max(i - 1, 0)].0].from
    ahead = pieces[ranges[min(i + 1, ranges.size - 1)].1 - 1].to
    strides.push(Stride { ..look(gauge, middle, length + step / 2.0, behind, ahead), first, end })
    length += step
  }

  Line { pieces, strides, length }
}

// Returns the range of pieces that each stride goes across.
fn stride_ranges(pieces: [Piece]) -> List<(Size, Size)> {
  var ranges = List<(Size, Size)>(), first: Size = 0
  for i, piece in pieces {
    if pieces[first].from.distance_to(piece.to) >= shortest_stride or i == pieces.size - 1 {
      ranges.push((first, i + 1))
      first = i + 1
    }
  }

  ranges
}

// It's the nearer edge that counts, since a stroke that meets it from one side hides the other. A
// line that gets less than a pixel from `behind` to `ahead` has no heading, and is seen as a dot.
fn look(gauge: Gauge, middle: Point, along: F64, behind: Point, ahead: Point) -> Stride {
  (span, is_bare) = (behind.distance_to(ahead), gauge.is_bare(middle))
  if span < 1.0 {
    room = gauge.room_around(middle)
    return Stride { middle, along, room, depth: room, is_bare, reach: room }
  }

  (dx, dy) = ((ahead.x - behind.x) / span, (ahead.y - behind.y) / span)
  room = gauge.room(middle, -dy, dx)
  depth = gauge.room(middle, dx, dy, limit: room + spacing)

  // A line that's off the middle, by a third of the way to an edge, has twice as far to the other.
  limit = 2.0 * room + 2.0 * spacing
  is_at_junction =
    gauge.runs_on(middle, -dy, dx, room, limit) or gauge.runs_on(middle, dy, -dx, room, limit)
  Stride { middle, along, side: (-dy, dx), room, depth, is_at_junction, is_bare, reach: room }
}

// Returns the line's pieces, each with its stride's reach.
pub fn Line.into_pieces(take self) -> List<Piece> {
  claim has_same_line(result, (old self).pieces)

  var pieces = take @pieces
  for stride in @strides {
    for edit piece in pieces[stride.first..stride.end] {
      piece.reach = max(stride.reach, least_reach)
      piece.source = :measured(none)
    }
  }

  pieces
}
