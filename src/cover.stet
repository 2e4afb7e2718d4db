// The rule for a stroke's width where other strokes cover it, or other passes of its own.
//
// There it's as wide as it is where it comes clear of them, or the wider of the two if it comes
// clear on both sides. The ink alone can't say where that is, so this looks at the other lines.

import ./gauge { Gauge }
import ./nearest { wider_of_nearest }
import ./overlap { Overlaps, Progress, pixel_at }
import ./shape { Shape }
import ./stride { Line, Stride }
import ./stroke { Point }

// How much more than the widest disc the room at the side may be, in a stroke's own ink. Where an
// edge slants, a look to the side is longer than the shortest way to it, by 1 / cos of the slant.
// So this allows for a stroke that tapers by up to about 25 degrees on each side.
const taper_allowance = 1.1

// A short, thin arm's ink may end up to this much sooner ahead than at the side, and not be a tip.
const tip_margin = 1.0

// The strides' bulges have to have been trimmed.
pub fn find_reaches_if_clear(edit strides: [Stride], gauge: Gauge) {
  for edit stride in strides { stride.reach_if_clear = reach_if_clear(stride, gauge) }
}

// Trimming makes a tapered stroke too narrow, but the widest disc that fits in the ink doesn't. If
// the room at the side is much more than that, the look ran on down some other ink.
fn reach_if_clear(stride: Stride, gauge: Gauge) -> F64? {
  Stride { middle, room, reach, is_bare, .. } = stride
  if is_bare { return none }
  if room - 0.5 <= reach { return reach }  // The halves are for an edge's jagged pixels.
  disc = max(gauge.room_around(middle, reach, room), reach)
  if room - 0.5 <= taper_allowance * disc { max(disc - 0.5, reach) } else { none }
}

// Finds which of the strides' middles and edges are in other ink.
pub fn overlaps_of(lines: [Line], shape: Shape) -> Overlaps {
  from shape

  var pixels = List<Size>()
  for line in lines {
    for stride in line.strides {
      [left, right] = edges(stride)
      for place in [stride.middle, left, right] {
        if pixel_at(shape, place) is some(pixel) { pixels.push(pixel) }
      }
    }
  }

  var overlaps = Overlaps(shape, pixels)
  for stroke, line in lines { add_stroke(edit overlaps, stroke, line) }
  overlaps
}

// The last ink that a look to each side passed before it stopped.
fn edges(stride: Stride) -> [Point; 2] {
  distance = max(stride.room - 0.25, 0.0)
  (Point { x, y }, dx, dy) = (stride.middle, stride.side.0 * distance, stride.side.1 * distance)
  [Point { x: x + dx, y: y + dy }, Point { x: x - dx, y: y - dy }]
}

// Discs that are the root of their radius apart still make an edge that's smooth to within a
// fraction of a pixel. So a wide stroke needs few of them.
fn add_stroke(edit overlaps: Overlaps, stroke: Int, line: Line) {
  Line { pieces, strides, .. } = line
  var latest = strides[0]
  for i, stride in strides {
    radius = disc_radius(stride)
    now = (stroke, stride.along)
    if radius == 0.0 { continue }
    if i == 0 { overlaps.add_ink(pieces[0].from, radius, now) }
    if i == strides.size - 1 { overlaps.add_ink(pieces[pieces.size - 1].to, radius, now) }
    if i == 0 or radius > disc_radius(latest) + 0.5 or stride.along - latest.along > radius.sqrt() {
      overlaps.add_ink(stride.middle, radius, now)
      latest = stride
    }
  }
}

// A stroke covers others for a little more than its reach. That errs on the narrow side, and a look
// along the rest of its ink would seem to be clear.
fn disc_radius(stride: Stride) -> F64 {
  min(stride.room, (stride.reach_if_clear else stride.reach) + 0.5)
}

// Whether a stride's middle is in other ink, and how many of its two edges are.
data Cover { has_middle: Bool, edge_count: Int }

fn Cover.is_total(self) -> Bool { @edge_count == 2 }

fn cover_of(stride: Stride, now: Progress, overlaps: Overlaps) -> Cover {
  Cover {
    has_middle: overlaps.is_covered(stride.middle, now),
    edge_count: edges(stride).count(edge => overlaps.is_covered(edge, now)),
  }
}

// Applies the rule to the strides of the stroke with that number, if anything covers it.
pub fn correct(edit strides: [Stride], stroke: Int, overlaps: Overlaps) {
  covers = strides.map(stride => cover_of(stride, (stroke, stride.along), overlaps))
  if covers.all(cover => cover.edge_count == 0) { return }

  nearest = wider_of_nearest(clearings(strides, covers), Clearing {}, wider)
  for i, edit stride in strides {
    by_rule = min(stride.room, nearest[i].reach)

    // A stroke that comes clear only at its tips, or not at all, may be wider than they are. So may
    // one that still has an edge of its own here.
    may_be_wider = not (nearest[i].is_past_tip and covers[i].is_total())
    stride.reach = if may_be_wider { max(by_rule, stride.reach) } else { by_rule }
  }
}

// A place where a stroke is clear of the others, and its reach there.
data Clearing { reach: F64 = 0.0, is_past_tip: Bool = false }

fn wider(a: Clearing, b: Clearing) -> Clearing {
  Clearing { reach: max(a.reach, b.reach), is_past_tip: a.is_past_tip or b.is_past_tip }
}

// A stroke is clear where it has an edge of its own. But the others' ink is known only roughly, and
// deep inside it a look may slip past that. So the line has to come out too, in the same stretch.
fn clearings(strides: [Stride], covers: [Cover]) -> List<Clearing?> {
  var clear: List<Clearing?> = List.filled_by(strides.size, i => {
    if covers[i].is_total() { return none }
    Clearing {
      reach: try strides[i].reach_if_clear,
      is_past_tip: not strides[i].is_in_tip(tip_margin),
    }
  })

  var first = 0
  for end in 0..=clear.size {
    if end < clear.size and clear[end] is not none { continue }
    if covers[first..end].all(cover => cover.has_middle) {
      for i in first..end { clear[i] = none }
    }

    first = end + 1
  }

  clear
}
