// Runs the pencil's round tip along its route, and notes when it first touches each ink pixel.
//
// Segments are swept in order and a pixel is timed only once, so an earlier stroke, or an earlier
// pass of a loop, keeps all that it reached. A bit for each pixel that's still untimed lets a
// segment skip paper and older ink 64 pixels at a time.

import ./patches { Run }
import ./piece { Piece }
import ./pixel_set { PixelSet }
import ./route { Leg, Route, Segment, Tick }
import ./shape { Shape }
import ./stroke { Point }

// Sets the moment of each pixel in `untimed` that's within reach of the route, and removes it.
pub fn time_reached(shape: Shape, route: Route, edit untimed: PixelSet, edit moments: [Tick]) {
  require moments.size == shape.ink.size

  claim is_swept(
    old untimed,
    old moments,
    untimed,
    moments,
    i => first_in_route(shape, route, route.legs.size, i),
  )

  for leg in route.legs { sweep_leg(shape, leg, edit untimed, edit moments) }
}

fn sweep_leg(shape: Shape, leg: Leg, edit untimed: PixelSet, edit moments: [Tick]) {
  require moments.size == shape.ink.size

  claim is_swept(
    old untimed,
    old moments,
    untimed,
    moments,
    i => first_in_leg(shape, leg, leg.segments.size, i),
  )

  for segment in leg.segments { sweep(shape, leg, segment, edit untimed, edit moments) }
}

fn sweep(shape: Shape, leg: Leg, segment: Segment, edit untimed: PixelSet, edit moments: [Tick]) {
  require moments.size == shape.ink.size

  claim is_swept(old untimed, old moments, untimed, moments, i => touch(shape, leg, segment, i))

  // Otherwise a huge reach would have each segment of a long text search its whole picture.
  if untimed.is_empty() { return }

  (top, bottom) = rows_near(shape, segment.piece)
  for y in top..bottom {
    invariant is_swept(old untimed, old moments, untimed, moments, i => if i / shape.width < y {
      touch(shape, leg, segment, i)
    } else {
      none
    })

    sweep_row(shape, leg, segment, y, edit untimed, edit moments)
  }
}

inline fn sweep_row(
  shape: Shape,
  leg: Leg,
  segment: Segment,
  y: Size,
  edit untimed: PixelSet,
  edit moments: [Tick],
) {
  require moments.size == shape.ink.size, y < shape.height

  claim is_swept(old untimed, old moments, untimed, moments, i => if i / shape.width == y {
    touch_in_row(shape, leg, segment, i % shape.width, y)
  } else {
    none
  })

  piece = segment.piece
  (first, end) = columns_near(shape, piece, y)
  (row, fenced) = (y * shape.width, fenced_in_row(piece, y, first, end))
  var index = untimed.first_in(row + first, row + end)
  while index < row + end {
    invariant index == row + end or row + first <= index < row + end and untimed.holds(index)
    invariant is_swept(old untimed, old moments, untimed, moments, i => if row <= i < index {
      touch_in_row(shape, leg, segment, i - row, y)
    } else {
      none
    })

    if fenced.first_where(run => run.has(index - row - piece.origin.x)) is some(run) {
      index = untimed.first_in(row + min(run.end + piece.origin.x, end), row + end)
      continue
    }

    if moment_of_touch(leg, segment, index - row, y) is some(moment) {
      moments[index] = moment
      _ = untimed.remove(index)
    }

    index = untimed.first_in(index + 1, row + end)
  }
}

// Returns the runs in some of a row's columns that a piece can't take, measured from its origin.
inline fn fenced_in_row(piece: Piece, y: Size, first: Size, end: Size) -> [Run] {
  fence = piece.fence() else return []
  fence.runs_in(y - piece.origin.y, first - piece.origin.x, end - piece.origin.x)
}

inline fn moment_of_touch(leg: Leg, segment: Segment, x: Int, y: Int) -> Tick? {
  claim if result is some(moment) { leg.down <= moment <= leg.up }

  Piece { from, to, reach, origin, .. } = segment.piece
  middle = Point { x: middle_from(origin.x, x), y: middle_from(origin.y, y) }
  fraction = try middle.first_touch(from, to, reach)

  // Rounding up keeps the ink from running ahead of the pencil. The clamp keeps a rounding error
  // from moving a pixel into a lift.
  moment = (segment.start + (segment.end - segment.start) * fraction).ceil()
  Tick(moment.to_int_clamped(leg.down, leg.up))
}

// How far the middle of a row or a column is from an origin. This is exact.
fn middle_from(origin: u32, pixel: Int) -> F64 { F64(pixel) - F64(origin) + 0.5 }

// The ranges of rows, and of columns in a row, that a sweep looks at.
fn rows_near(shape: Shape, piece: Piece) -> (Size, Size) {
  Piece { from, to, reach, origin, .. } = piece
  pixels_between(min(from.y, to.y) - reach, max(from.y, to.y) + reach, origin.y, shape.height)
}

fn columns_near(shape: Shape, piece: Piece, y: Int) -> (Size, Size) {
  claim result.0 <= shape.width and result.1 <= shape.width

  (left, right) = row_bounds(piece, middle_from(piece.origin.y, y))
  pixels_between(left, right, piece.origin.x, shape.width)
}

// Returns a left and a right limit for what the piece reaches at the height y. They're tight for
// a short piece, and at most a reach too wide for a long one.
fn row_bounds(piece: Piece, y: F64) -> (F64, F64) {
  Piece { from, to, reach, .. } = piece
  gap = max(max(min(from.y, to.y) - y, y - max(from.y, to.y)), 0.0)
  half_chord = max(reach * reach - gap * gap, 0.0).sqrt()

  // Only the part of the piece that's within reach of the row counts.
  var a = from.x, b = to.x
  if (to.y - from.y).abs() > reach {
    a = from.toward(to, ((y - reach - from.y) / (to.y - from.y)).clamp(0.0, 1.0)).x
    b = from.toward(to, ((y + reach - from.y) / (to.y - from.y)).clamp(0.0, 1.0)).x
  }

  (min(a, b) - half_chord, max(a, b) + half_chord)
}

// Returns the range of pixels whose middles lie between two distances from an origin, cut to the
// picture. It errs on the wide side, so that only `first_touch` decides a close case.
fn pixels_between(low: F64, high: F64, origin: u32, size: Size) -> (Size, Size) {
  (shift, slack) = (F64(origin) + 0.5, 1.0 / 64.0)
  ((low + shift - slack).to_int_clamped(0, size), (high + shift + slack).to_int_clamped(0, size))
}

// When a segment's tip first covers a pixel, if it does and that's not fenced off. This is what
// "within reach" means in the claims. That it agrees with plain geometry is left to the tests.
pub spec fn touch(shape: Shape, leg: Leg, segment: Segment, index: Int) -> Tick? {
  opaque

  claim if result is some(moment) { leg.down <= moment <= leg.up }

  if not 0 <= index < shape.ink.size { return none }
  (x, y) = (index % shape.width, index / shape.width)
  (top, bottom) = rows_near(shape, segment.piece)
  if top <= y < bottom { touch_in_row(shape, leg, segment, x, y) } else { none }
}

spec fn touch_in_row(shape: Shape, leg: Leg, segment: Segment, x: Size, y: Size) -> Tick? {
  piece = segment.piece
  (first, end) = columns_near(shape, piece, y)
  is_fenced = any run in fenced_in_row(piece, y, first, end) { run.has(x - piece.origin.x) }
  if first <= x < end and not is_fenced { moment_of_touch(leg, segment, x, y) } else { none }
}

// The touch of the first segment to have one, among a leg's first `count`.
pub spec fn first_in_leg(shape: Shape, leg: Leg, count: Int, index: Int) -> Tick? {
  claim if result is some(moment) { leg.down <= moment <= leg.up }
  claim if count <= leg.segments.size {
    (result is none) == every j in 0..count { touch(shape, leg, leg.segments[j], index) is none }
  }

  claim if count <= leg.segments.size {
    every j in 0..count {
      if touch(shape, leg, leg.segments[j], index) is some(moment)
          and every i in 0..j { touch(shape, leg, leg.segments[i], index) is none } {
        result == moment
      }
    }
  }

  if not 0 < count <= leg.segments.size { return none }
  first_in_leg(shape, leg, count - 1, index) else touch(shape, leg, leg.segments[count - 1], index)
}

// The same, among all the segments of a route's first `count` legs.
pub spec fn first_in_route(shape: Shape, route: Route, count: Int, index: Int) -> Tick? {
  claim if result is some(moment) { route.is_down(moment) and moment <= route.legs[count - 1].up }
  claim every k, leg in route.legs {
    if k < count <= route.legs.size
        and first_in_leg(shape, leg, leg.segments.size, index) is not none {
      result is some(moment) and moment <= leg.up
    }
  }

  claim every leg in route.legs {
    if result is some(moment) and leg.down <= moment <= leg.up {
      first_in_leg(shape, leg, leg.segments.size, index) == moment
    }
  }

  if not 0 < count <= route.legs.size { return none }
  leg = route.legs[count - 1]
  first_in_route(shape, route, count - 1, index)
    else first_in_leg(shape, leg, leg.segments.size, index)
}

// Each pixel that was untimed, and that `touched` gives a moment, now has that moment and is timed.
// Every other pixel is as it was.
pub spec fn is_swept(
  was_untimed: PixelSet,
  before: [Tick],
  untimed: PixelSet,
  moments: [Tick],
  touched: fn(Int) -> Tick?,
) -> Bool {
  moments.size == before.size and every i in 0..moments.size {
    if was_untimed.holds(i) and touched(i) is some(moment) {
      moments[i] == moment and not untimed.holds(i)
    } else {
      moments[i] == before[i] and untimed.holds(i) == was_untimed.holds(i)
    }
  }
}
