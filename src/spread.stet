// Times the ink that's beyond every stroke's reach, such as serifs, corners and soft edges.
//
// Moments spread outward from the ink that was reached, a ring of pixels at a time. They spread
// only through ink, so a serif isn't given to a stroke that merely passes near it.

import ./pixel_set { PixelSet }
import ./route { Tick }
import ./shape { Shape }

// Sets the moment of each pixel in `untimed` that's connected to a timed one, and removes it. A
// pixel that has no moment has to be 0 in `moments`.
pub fn time_connected(shape: Shape, edit untimed: PixelSet, edit moments: [Tick]) {
  require moments.size == shape.ink.size

  claim every moment in moments { moment == 0 or (old moments).has(moment) }
  claim every i, moment in moments {
    (old untimed).holds(i) or moment == (old moments)[i] and not untimed.holds(i)
  }

  // So what's left in `untimed` is all the ink that still has no moment.
  claim none_is_lost(old untimed, untimed, moments, [])

  // Corners come last. A step across one is long enough to jump from a stroke's edge to the soft
  // edge of a later stroke that crosses it.
  spread(shape, :sides, edit untimed, edit moments)
  spread(shape, :sides_and_corners, edit untimed, edit moments)
}

type Steps = sides | sides_and_corners

inline fn spread(shape: Shape, steps: Steps, edit untimed: PixelSet, edit moments: [Tick]) {
  require moments.size == shape.ink.size

  claim every moment in moments { moment == 0 or (old moments).has(moment) }
  claim every i, moment in moments {
    (old untimed).holds(i) or moment == (old moments)[i] and not untimed.holds(i)
  }

  claim none_is_lost(old untimed, untimed, moments, [])

  var ring = List<u32>(), next_ring = List<u32>(), found = List<Tick>()
  var at = untimed.first_in(0, shape.ink.size)
  while at < shape.ink.size {
    invariant every pixel in ring { has_timed_neighbor(shape, moments, pixel) }
    invariant none_is_lost(old untimed, untimed, moments, ring)

    var is_connected = false
    each_around(shape, steps, at, near => if moments[near] != 0 { is_connected = true })
    if is_connected and untimed.remove(at) { ring.push(u32(at)) }
    at = untimed.first_in(at + 1, shape.ink.size)
  }

  while not ring.is_empty() {
    invariant every moment in moments { moment == 0 or (old moments).has(moment) }
    invariant every pixel in ring + next_ring { (old untimed).holds(pixel) }
    invariant next_ring.is_empty()
    invariant every pixel in ring { has_timed_neighbor(shape, moments, pixel) }
    invariant none_is_lost(old untimed, untimed, moments, ring)

    // The whole ring is read before any of it is written, or moments would run along it.
    found.clear()
    for index in ring {
      invariant every moment in found { moment != 0 and (old moments).has(moment) }

      found.push(latest_around(shape, moments, index))
    }

    for i, index in ring {
      invariant every moment in moments { moment == 0 or (old moments).has(moment) }
      invariant every pixel: Size {
        if untimed.holds(pixel) { (old untimed).holds(pixel) }
      }

      invariant every pixel in next_ring { (old untimed).holds(pixel) }
      invariant every pixel, moment in moments {
        (old untimed).holds(pixel) or moment == (old moments)[pixel]
      }

      invariant every pixel in next_ring { has_timed_neighbor(shape, moments, pixel) }
      invariant none_is_lost(old untimed, untimed, moments, ring[i..] + next_ring)

      moments[index] = found[i]
      prove every pixel in next_ring { has_timed_neighbor(shape, moments, pixel) }
      each_around(shape, steps, index, near => if untimed.remove(near) {
        prove are_neighbors(shape, near, index)
        prove has_timed_neighbor(shape, moments, near)
        next_ring.push(u32(near))
      })
    }

    swap(edit ring, edit next_ring)
    next_ring.clear()
  }
}

// Taking the latest moment keeps an edge from running ahead of the pencil. And in the corner of a
// crossing it chooses the later stroke, so that nothing sprouts.
fn latest_around(shape: Shape, moments: [Tick], index: Size) -> Tick {
  claim result == 0 or moments.has(result)
  claim if has_timed_neighbor(shape, moments, index) { result != 0 }

  var latest: Tick = 0
  each_around(shape, :sides_and_corners, index, near => { latest = max(latest, moments[near]) })
  latest
}

inline fn each_around(shape: Shape, steps: Steps, index: Size, visit: fn(Size)) {
  width = shape.width
  x = index % width
  (has_left, has_right) = (x > 0, x < width - 1)
  if has_left { visit(index - 1) }
  if has_right { visit(index + 1) }
  for near in [index - width, index + width] {
    if not 0 <= near < shape.ink.size { continue }
    visit(near)
    if steps is :sides_and_corners and has_left { visit(near - 1) }
    if steps is :sides_and_corners and has_right { visit(near + 1) }
  }
}

// Each pixel that has been removed from `untimed` has a moment, or is waiting for one.
spec fn none_is_lost(
  was_untimed: PixelSet,
  untimed: PixelSet,
  moments: [Tick],
  waiting: [u32],
) -> Bool {
  every i, moment in moments {
    if was_untimed.holds(i) and not untimed.holds(i) {
      moment != 0 or any pixel in waiting { pixel == i }
    }
  }
}

spec fn has_timed_neighbor(shape: Shape, moments: [Tick], index: Size) -> Bool {
  moments.size == shape.ink.size
    and index < moments.size
    and any near, moment in moments { moment != 0 and are_neighbors(shape, index, near) }
}

spec fn are_neighbors(shape: Shape, a: Int, b: Int) -> Bool {
  (across, down) = (a % shape.width - b % shape.width, a / shape.width - b / shape.width)
  a != b and -1 <= across <= 1 and -1 <= down <= 1
}
