// A stroke's line, cut into straight pieces.

import ./fence { Fence }
import ./shape { Corner }
import ./stroke { Point, Stroke }

// A straight part of a stroke, with one reach. Its ends are measured from `origin`, its letter's
// corner. Adding that to them would round them, and change which pixels are just within reach.
pub data Piece {
  from: Point,
  to: Point,
  reach: F64,
  origin: Corner = Corner {},
  source: Source = :given,
}

// Where a reach came from. One that was given is taken as given, even across bare paper. A measured
// one has a fence if there's ink that it has to leave out.
pub type Source = given | measured(Frozen<Fence>?)

pub fn Piece.is_measured(self) -> Bool { @source is not :given }

pub inline fn Piece.fence(self) -> read Frozen<Fence>? {
  if @source is :measured(some(fence)) { fence } else { none }
}

pub fn Piece.set_fence(edit self, fence: Frozen<Fence>?) {
  if @is_measured() { @source = :measured(fence) }
}

// Cuts a line at its points, and wherever else a piece would be too long. A dot is one piece with
// no length, and no other line has such a piece.
pub fn cut(points: [Point], longest: F64, reach: F64) -> List<Piece> {
  claim runs_through(result, points)
  claim every piece in result { piece.is_given(reach) }

  var pieces = List<Piece>(), from = points[0]
  for next in points {
    invariant is_chain(pieces, points[0], from)

    length = from.distance_to(next)
    if length == 0.0 { continue }
    count = (length / longest).ceil().to_int() else panic("points are checked to be near")
    start = from
    for i in 1..count {
      to = start.toward(next, F64(i) / F64(count))
      pieces.push(Piece { from, to, reach })
      from = to
    }

    pieces.push(Piece { from, to: next, reach })
    from = next
  }

  if pieces.is_empty() { [Piece { from, to: from, reach }] } else { pieces }
}

// The pieces are the stroke's line, and have its reach, with no fence, if it gave one.
pub spec fn follows(pieces: [Piece], stroke: Stroke) -> Bool {
  runs_through(pieces, stroke.points)
    and if stroke.reach is some(reach) {
      every piece in pieces { piece.is_given(reach) }
    }
}

spec fn Piece.is_given(self, reach: F64) -> Bool { identical(@reach, reach) and @source is :given }

// The pieces are as they were, apart from the fences of those that are measured.
pub spec fn is_only_fenced(pieces: [Piece], before: [Piece]) -> Bool {
  pieces.size == before.size and every i, piece in pieces {
    identical(piece, before[i])
      or before[i].is_measured()
        and piece.is_measured()
        and identical(piece, Piece { ..before[i], source: piece.source })
  }
}

// The pieces make one unbroken line, which starts at the first point and visits all the others.
pub spec fn runs_through(pieces: [Piece], points: [Point]) -> Bool {
  pieces.size > 0
    and points.size > 0
    and is_chain(pieces, points[0], pieces[pieces.size - 1].to)
    and (every piece in pieces { piece.origin == Corner {} })
    and every point in points {
      is_at(points[0], point) or any piece in pieces { is_at(piece.to, point) }
    }
}

// The pieces are in the same places, whatever their reaches.
pub spec fn has_same_line(pieces: [Piece], before: [Piece]) -> Bool {
  pieces.size == before.size and every i, piece in pieces {
    identical(piece, Piece { ..before[i], reach: piece.reach, source: piece.source })
  }
}

spec fn is_chain(pieces: [Piece], first: Point, last: Point) -> Bool {
  if pieces.is_empty() { return identical(first, last) }
  identical(pieces[0].from, first)
    and identical(pieces[pieces.size - 1].to, last)
    and every i in 1..pieces.size { identical(pieces[i - 1].to, pieces[i].from) }
}

spec fn is_at(a: Point, b: Point) -> Bool { identical(a, b) or a.distance_to(b) == 0.0 }
