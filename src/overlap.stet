// Finds which places are in the ink of another stroke, or of another pass of the same one.
//
// Each pixel that will be asked about keeps just its first and last visits from the pen. So nothing
// is compared with everything else, however crowded the points are.

import ./shape { Shape }
import ./stroke { Point }

// A stroke's number, and a distance along it. These compare in the order that they're written.
pub type Progress = (Int, F64)

// When the pen first leaves a pixel behind, and when it last comes back.
data Visits { first_left: Progress = (Int.max_value(), 0.0), last_back: Progress = (-1, 0.0) }

// `pixels` is sorted, and `visits` has an item for each.
pub type Overlaps { shape: read Shape, pixels: List<Size>, visits: List<Visits> }

// Only places in these pixels, or outside the picture, can be asked about.
pub fn Overlaps.new(shape: Shape, take pixels: List<Size>) -> Overlaps {
  pixels.sort_by_int(pixel => pixel)
  pixels.dedup()
  Overlaps { shape, visits: List.filled(pixels.size, Visits {}), pixels }
}

// Notes the disc of ink that the pen leaves at one point of a stroke.
pub fn Overlaps.add_ink(edit self, center: Point, radius: F64, now: Progress) {
  // The pen is still on the same pass until it's well clear of the disc, even if its line bends.
  stay = 1.5 * radius + 4.0
  left = (now.0, now.1 + stay)
  back = (now.0, now.1 - stay)

  rim = radius + 1.0  // This allows for an edge's jagged pixels.
  (top, bottom) = pixels_within(rim, center.y, @shape.height)
  for y in top..bottom {
    (row, gap) = (y * @shape.width, F64(y) + 0.5 - center.y)
    (first, end) = pixels_within(max(rim * rim - gap * gap, 0.0).sqrt(), center.x, @shape.width)
    for i in @position_of(row + first)..@pixels.size {
      if @pixels[i] >= row + end { break }
      edit visits = @visits[i]
      if left < visits.first_left { visits.first_left = left }
      if back > visits.last_back { visits.last_back = back }
    }
  }
}

// Whether a place is in any ink but that of the pass that the pen is on `now`.
pub fn Overlaps.is_covered(self, place: Point, now: Progress) -> Bool {
  pixel = pixel_at(@shape, place) else return false
  visits = @visits[@position_of(pixel)]
  visits.first_left < now or now < visits.last_back
}

fn Overlaps.position_of(self, pixel: Int) -> Size {
  @pixels.partition_point(other => other < pixel)
}

pub fn pixel_at(shape: Shape, place: Point) -> Size? {
  (width, height) = (shape.width, shape.height)
  if not (0.0 <= place.x < F64(width) and 0.0 <= place.y < F64(height)) { return none }
  Size(place.y.to_int_clamped(0, height) * width + place.x.to_int_clamped(0, width))
}

// Returns the range of rows or columns whose middles are that near a position, cut to the picture.
fn pixels_within(distance: F64, position: F64, size: Size) -> (Size, Size) {
  (low, high) = (position - distance, position + distance)
  ((low + 0.5).to_int_clamped(0, size), (high + 0.5).to_int_clamped(0, size))
}
