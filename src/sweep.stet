// Runs the pencil's round tip along its route, and notes when it first touches each ink pixel.
//
// Segments are swept in order and a pixel is timed only once, so an earlier stroke, or an earlier
// pass of a loop, keeps all that it reached. A bit for each pixel that's still untimed lets a
// segment skip paper and older ink 64 pixels at a time.

import ./pixel_set { PixelSet }
import ./route { Leg, Route, Segment, Tick }
import ./shape { Shape }
import ./stroke { Point }

// Sets the moment of each pixel in `untimed` that's within reach of the route, and removes it.
pub fn time_reached(shape: Shape, route: Route, edit untimed: PixelSet, edit moments: [Tick]) {
  claim every i, moment in moments { moment == (old moments)[i] or route.is_down(moment) }

  for leg in route.legs {
    for segment in leg.segments { sweep(shape, leg, segment, edit untimed, edit moments) }
  }
}

fn sweep(shape: Shape, leg: Leg, segment: Segment, edit untimed: PixelSet, edit moments: [Tick]) {
  claim every i, moment in moments { moment == (old moments)[i] or leg.down <= moment <= leg.up }

  Segment { from, to, reach, .. } = segment
  (top, bottom) = pixels_between(min(from.y, to.y) - reach, max(from.y, to.y) + reach, shape.height)
  for y in top..bottom {
    (left, right) = row_bounds(segment, F64(y) + 0.5)
    (first, last) = pixels_between(left, right, shape.width)
    row = y * shape.width
    var index = untimed.first_in(row + first, row + last)
    while index < row + last {
      if moment_of_touch(leg, segment, index - row, y) is some(moment) {
        moments[index] = moment
        _ = untimed.remove(index)
      }

      index = untimed.first_in(index + 1, row + last)
    }
  }
}

inline fn moment_of_touch(leg: Leg, segment: Segment, x: Int, y: Int) -> Tick? {
  fraction = try first_touch(segment, Point { x: F64(x) + 0.5, y: F64(y) + 0.5 })

  // Rounding up keeps the ink from running ahead of the pencil. The clamp keeps a rounding error
  // from moving a pixel into a lift.
  moment = (segment.start + (segment.end - segment.start) * fraction).ceil()
  Tick(moment.to_int_clamped(leg.down, leg.up))
}

// Returns how far along the segment the tip is when it first covers the point, from 0 to 1.
//
// The decision has no division or root in it, so on a grid of halves or quarters, a pixel that's
// exactly at the limit of reach is never lost to rounding.
fn first_touch(segment: Segment, point: Point) -> F64? {
  Segment { from, to, reach, .. } = segment
  (x, y) = (point.x - from.x, point.y - from.y)
  if x * x + y * y <= reach * reach { return 0.0 }

  // `along` and `across` are the point's offsets, each multiplied by the segment's length.
  (dx, dy) = (to.x - from.x, to.y - from.y)
  (along, across) = (x * dx + y * dy, x * dy - y * dx)
  length_squared = dx * dx + dy * dy
  lead_squared = reach * reach * length_squared - across * across
  if along <= 0.0 or lead_squared < 0.0 { return none }
  if along > length_squared and (x - dx) * (x - dx) + (y - dy) * (y - dy) > reach * reach {
    return none
  }

  (along - lead_squared.sqrt()) / length_squared
}

// Returns a left and a right limit for what the segment reaches at the height y. They're tight for
// a short segment, and at most a reach too wide for a long one.
fn row_bounds(segment: Segment, y: F64) -> (F64, F64) {
  Segment { from, to, reach, .. } = segment
  gap = max(max(min(from.y, to.y) - y, y - max(from.y, to.y)), 0.0)
  half_chord = max(reach * reach - gap * gap, 0.0).sqrt()

  // Only the part of the segment that's within reach of the row counts.
  var a = from.x, b = to.x
  if (to.y - from.y).abs() > reach {
    a = from.toward(to, ((y - reach - from.y) / (to.y - from.y)).clamp(0.0, 1.0)).x
    b = from.toward(to, ((y + reach - from.y) / (to.y - from.y)).clamp(0.0, 1.0)).x
  }

  (min(a, b) - half_chord, max(a, b) + half_chord)
}

// Returns the range of pixels whose middles lie between two positions, cut to the picture. It errs
// on the wide side, so that only `first_touch` decides a close case.
fn pixels_between(low: F64, high: F64, size: Size) -> (Size, Size) {
  slack = 1.0 / 64.0
  ((low + 0.5 - slack).to_int_clamped(0, size), (high + 0.5 + slack).to_int_clamped(0, size))
}
