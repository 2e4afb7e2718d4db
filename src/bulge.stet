// Trims a reach where the ink beside its line bulges, as it does at a crossing or a serif.
//
// This goes by the ink alone. It knows nothing of the letter's other lines.

import ./nearest { wider_of_nearest }
import ./stride { Stride, spacing }

// Faint ink that goes on for longer than this is a hairline, and not just the edge of a stroke.
const soft_edge = 1.5

// Caps each stride's reach at the nearest steady rooms. It takes the wider of the one before and
// the one after, since the other may be at a tapered end. A short stroke may have none but those,
// so no cap is less than the stroke's waist.
pub fn trim(edit strides: [Stride]) {
  steady = List.filled_by(strides.size, i => steady_room(strides, i))
  least_cap = waist(strides)
  caps = wider_of_nearest(steady, 0.0, (before, after) => max(before, after))
  for i, edit stride in strides { stride.reach = min(stride.room, max(caps[i], least_cap)) }
}

// A stride is steady if the stroke doesn't get much narrower within that same distance of it. A
// quarter allows for a pen that swells, but not for the edge of a stroke that crosses at more than
// about 20 degrees. A junction is never steady, and nor is a tip, where that stretch is cut short.
// Returns the least room in the stretch.
fn steady_room(strides: [Stride], at: Size) -> F64? {
  Stride { along, room, is_at_junction, .. } = strides[at]
  if is_at_junction or strides[at].is_in_tip() { return none }
  window = room + 2.0 * spacing
  limit = 0.75 * room - 0.5  // The half is for an edge's jagged pixels.
  var least = room
  for other in reverse strides[..at] {
    if along - other.along > window or least < limit { break }
    least = min(least, other.room)
  }

  for other in strides[at..] {
    if other.along - along > window or least < limit { break }
    least = min(least, other.room)
  }

  if least < limit { none } else { least }
}

// The least room between a stroke's two tips. On a very short stroke, they may overlap.
fn waist(strides: [Stride]) -> F64 {
  (first, last) = (tip_size(strides, :start), strides.size - 1 - tip_size(strides, :finish))
  var least = F64.infinity()
  for i in min(first, last)..=max(first, last) { least = min(least, strides[i].room) }
  least
}

type End = start | finish

fn nth_from(end: End, strides: [Stride], n: Size) -> read Stride {
  if end is :start { strides[n] } else { strides[strides.size - 1 - n] }
}

// Counts the strides at one end that are in the stroke's tip, or run on past it.
fn tip_size(strides: [Stride], end: End) -> Size {
  // A look to the side says little at the very end, where it runs along a jagged edge.
  var count: Size = 0
  while count < strides.size and nth_from(end, strides, count).depth <= 1.5 { count += 1 }
  if count == strides.size { return 0 }

  inside = nth_from(end, strides, count)
  while count + 1 < strides.size
      and tapers_from(nth_from(end, strides, count), nth_from(end, strides, count + 1)) {
    count += 1
  }

  // What was passed over may be a hairline or a tiny arm, and the ink after it another stroke's. So
  // it's a tip only if that ink is close by, is longer than it's wide, and isn't itself tiny.
  (first, last) = (nth_from(end, strides, 0), nth_from(end, strides, strides.size - 1))
  room = nth_from(end, strides, count).room
  overshoot = (inside.along - first.along).abs() - inside.depth
  length = first.depth + (last.along - first.along).abs() + last.depth
  longest_overshoot = if first.is_bare { room / 2.0 + spacing } else { soft_edge }
  is_tip = overshoot <= longest_overshoot and spacing < room <= length / 2.0 - spacing
  if is_tip { count } else { 0 }
}

// Whether one round tip could have made both a stride and the next one in.
fn tapers_from(outer: Stride, inner: Stride) -> Bool {
  (room, depth) = (outer.room + 0.75, outer.depth - 0.75)  // These allow for jagged pixels.
  outer.is_in_tip() and depth > 0.0 and inner.room <= (room * room + depth * depth) / (2.0 * depth)
}
