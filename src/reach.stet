// Measures how far each stroke's ink extends from its center line.
//
// A reach that's too long is what makes a crossing sprout. And a crossing is just where it can't be
// measured, since a look to the side runs on down the other stroke. So there it's taken from the
// steady stretches before and after. That's all that the ink alone can show, and cover.stet then
// corrects it wherever the letter's lines meet.

import ./cover { Section }
import ./fencing
import ./gauge { Gauge }
import ./nearest { wider_of_nearest }
import ./piece { Piece, cut, follows, runs_through }
import ./shape { Shape }
import ./stroke { Point, Stroke }

// The longest piece of a measured line, in pixels.
const spacing = 2.0

// Just over a pixel's diagonal, so that a pen that flickers between two pixels takes no stride.
const shortest_stride = 1.5

// Faint ink that goes on for longer than this is a hairline, and not just the edge of a stroke.
const soft_edge = 1.5

// Just over half a pixel's diagonal, so that a line reaches each pixel that it passes over.
const least_reach = 0.75

pub fn pieces(strokes: [Stroke], shape: Shape) -> List<List<Piece>> {
  claim result.size == strokes.size
  claim every i, stroke in strokes { follows(result[i], stroke) }

  gauge = Gauge(shape)

  // A stroke whose reach is given is measured too, since its ink may cover the others.
  is_any_measured = strokes.any(stroke => stroke.reach is none)
  reaches = if is_any_measured {
    cover.reaches(strokes.map(stroke => sections(stroke.points, gauge)), shape)
  } else {
    []
  }

  var lines = List.filled_by(strokes.size, i => match strokes[i].reach {
    some(reach) => cut(strokes[i].points, F64.infinity(), reach)
    none => measured(strokes[i].points, reaches[i])
  })

  fencing.put_up(edit lines, shape)
  lines
}

// What's seen at some distance along a stroke.
data Reading {
  along: F64,
  // The distance to the nearer edge at the side.
  room: F64,
  // The distance to where the ink ends ahead or behind, if that's not much farther.
  depth: F64,
  // Whether the ink runs on at the other side, so that the nearer edge may be another stroke's too.
  is_joined: Bool,
  // Whether the line is on bare paper here, without even ink that's too faint to measure.
  is_bare: Bool,
  // A unit vector to one side, or zero if the line has no heading.
  side: (F64, F64) = (0.0, 0.0),
}

// There's a reach for each of the line's strides.
fn measured(points: [Point], reaches: [F64]) -> List<Piece> {
  claim runs_through(result, points)

  var parts = cut(points, spacing, least_reach)
  strides = strides_of(parts)
  for i, reach in reaches {
    for at in strides[i].first..strides[i].end {
      parts[at].reach = max(reach, least_reach)
      parts[at].is_measured = true
    }
  }

  parts
}

// The straight way across the pieces first..end, which share one reading.
data Stride { from: Point, to: Point, first: Size, end: Size }

fn Stride.middle(self) -> Point { @from.toward(@to, 0.5) }
fn Stride.length(self) -> F64 { @from.distance_to(@to) }

// A tablet's points can be much closer together than they are exact. So a tiny piece may point any
// way, and a resting pen adds length without getting anywhere. Strides show where the line goes.
fn strides_of(parts: [Piece]) -> List<Stride> {
  var strides = List<Stride>(), first: Size = 0
  for i, piece in parts {
    from = parts[first].from
    if from.distance_to(piece.to) >= shortest_stride or i == parts.size - 1 {
      strides.push(Stride { from, to: piece.to, first, end: i + 1 })
      first = i + 1
    }
  }

  strides
}

// Caps each reading at the nearest steady ones. It takes the wider of the one before and the one
// after, since the other may be at a tapered end. A short stroke may have none but those, so no cap
// is less than the stroke's waist.
fn without_bulges(readings: [Reading]) -> List<F64> {
  steady = List.filled_by(readings.size, i => steady_room(readings, i))
  least_cap = waist(readings)
  caps = wider_of_nearest(steady, 0.0, (before, after) => max(before, after))
  List.filled_by(readings.size, i => min(readings[i].room, max(caps[i], least_cap)))
}

// A reading is steady if the stroke doesn't get much narrower within that same distance of it. A
// quarter allows for a pen that swells, but not for the edge of a stroke that crosses at more than
// about 20 degrees. A join is never steady, and nor is a tip, where that stretch is cut short.
// Returns the least room in the stretch.
fn steady_room(readings: [Reading], at: Size) -> F64? {
  Reading { along, room, depth: _, is_joined, .. } = readings[at]
  if is_joined or readings[at].is_in_tip() { return none }
  window = room + 2.0 * spacing
  limit = 0.75 * room - 0.5  // The half is for an edge's jagged pixels.
  var least = room
  for other in reverse readings[..at] {
    if along - other.along > window or least < limit { break }
    least = min(least, other.room)
  }

  for other in readings[at..] {
    if other.along - along > window or least < limit { break }
    least = min(least, other.room)
  }

  if least < limit { none } else { least }
}

// The least room between a stroke's two tips. On a very short stroke, they may overlap.
fn waist(readings: [Reading]) -> F64 {
  (first, last) = (tip_size(readings), readings.size - 1 - tip_size(readings.reversed()))
  var least = F64.infinity()
  for i in min(first, last)..=max(first, last) { least = min(least, readings[i].room) }
  least
}

// Counts the readings at the start that are in the stroke's tip, or run on past it.
fn tip_size(readings: [Reading]) -> Size {
  // A look to the side says little at the very end, where it runs along a jagged edge.
  inside = readings.find_where(reading => reading.depth > 1.5) else return 0
  var at = inside
  while at + 1 < readings.size and readings[at].tapers_from(readings[at + 1]) { at += 1 }

  // What was passed over may be a hairline or a tiny arm, and the ink after it another stroke's. So
  // it's a tip only if that ink is close by, is longer than it's wide, and isn't itself tiny.
  (first, last, room) = (readings[0], readings[readings.size - 1], readings[at].room)
  overshoot = (readings[inside].along - first.along).abs() - readings[inside].depth
  length = first.depth + (last.along - first.along).abs() + last.depth
  longest_overshoot = if first.is_bare { room / 2.0 + spacing } else { soft_edge }
  is_tip = overshoot <= longest_overshoot and spacing < room <= length / 2.0 - spacing
  if is_tip { at } else { 0 }
}

fn Reading.is_in_tip(self) -> Bool { @depth < @room }

// Whether one round tip could have made both this reading and the next one in.
fn Reading.tapers_from(self, inner: Reading) -> Bool {
  (room, depth) = (@room + 0.75, @depth - 0.75)  // These allow for an edge's jagged pixels.
  @is_in_tip() and depth > 0.0 and inner.room <= (room * room + depth * depth) / (2.0 * depth)
}

// A line that's shorter than the room beside it is a dot, made by a tap that slid a little.
fn sections(points: [Point], gauge: Gauge) -> List<Section> {
  strides = strides_of(cut(points, spacing, least_reach))
  (readings, length) = (readings_along(gauge, strides), strides.sum(stride => stride.length()))
  (is_dot, capped) = (readings.all(reading => reading.room > length), without_bulges(readings))
  List.filled_by(strides.size, i => {
    (reading, middle) = (readings[i], strides[i].middle())
    full_reach = full_reach_at(gauge, middle, reading, capped[i])
    Section {
      from: strides[i].from,
      to: strides[i].to,
      along: reading.along,
      room: reading.room,
      edges: [reading.edge(middle, 1.0), reading.edge(middle, -1.0)],
      reach: if is_dot { gauge.room_around(middle) } else { capped[i] },
      // A reach errs on the narrow side, and a look along the rest would seem to be clear.
      radius: min(reading.room, (full_reach else capped[i]) + 0.5),
      full_reach,
      // The 1 keeps a short, thin arm from being one.
      is_at_tip: reading.depth + 1.0 < reading.room,
    }
  })
}

// The last ink that a look to one side passed before it stopped.
fn Reading.edge(self, at: Point, sign: F64) -> Point {
  distance = sign * max(@room - 0.25, 0.0)
  Point { x: at.x + @side.0 * distance, y: at.y + @side.1 * distance }
}

// A cap makes a tapered stroke too narrow, but the widest disc that fits in the ink doesn't. If the
// room at the side is much more than that, the look ran on down some other ink, and this is none.
fn full_reach_at(gauge: Gauge, at: Point, reading: Reading, capped: F64) -> F64? {
  if reading.is_bare { return none }
  if reading.room - 0.5 <= capped { return capped }  // The halves are for an edge's jagged pixels.
  disc = max(gauge.room_around(at, capped, reading.room), capped)
  if reading.room - 0.5 <= 1.1 * disc { max(disc - 0.5, capped) } else { none }
}

fn readings_along(gauge: Gauge, strides: [Stride]) -> List<Reading> {
  var readings = List<Reading>(), traveled = 0.0
  for i, stride in strides {
    // One stride is too short to give an exact heading, so its neighbors count too.
    (behind, ahead) = (strides[max(i - 1, 0)].from, strides[min(i + 1, strides.size - 1)].to)
    readings.push(
      reading_at(gauge, traveled + stride.length() / 2.0, stride.middle(), behind, ahead)
    )
    traveled += stride.length()
  }

  readings
}

// It's the nearer edge that counts, since a stroke that joins from one side hides the other. A line
// that gets less than a pixel from `behind` to `ahead` has no heading, and is measured as a dot.
fn reading_at(gauge: Gauge, along: F64, at: Point, behind: Point, ahead: Point) -> Reading {
  (span, is_bare) = (behind.distance_to(ahead), gauge.is_bare(at))
  if span < 1.0 {
    room = gauge.room_around(at)
    return Reading { along, room, depth: room, is_joined: false, is_bare }
  }

  (dx, dy) = ((ahead.x - behind.x) / span, (ahead.y - behind.y) / span)
  room = gauge.room(at, -dy, dx)

  // A line that's off the middle, by a third of the way to an edge, has twice as far to the other.
  limit = 2.0 * room + 2.0 * spacing
  is_joined = gauge.runs_on(at, -dy, dx, room, limit) or gauge.runs_on(at, dy, -dx, room, limit)
  depth = gauge.room(at, dx, dy, limit: room + spacing)
  Reading { along, room, depth, is_joined, is_bare, side: (-dy, dx) }
}
