// The pencil's timetable: where it is at each moment, and whether it's on the paper.

import ./fence { Fence }
import ./piece { Piece, is_only_fenced }
import ./problem { Problem }
import ./stroke { Point }

// Moments are kept as milliseconds since the lesson began.
pub type Tick = u32

pub data Pace {
  pixels_per_second: F64 = 100.0,
  // How long the pencil is in the air before each stroke, and after the last.
  lift: Duration = 400ms,
  // The least time that the pencil stays down, so that a dot can be seen being made.
  dot: Duration = 150ms,
  // How long the ink trails the pencil. What's still to come as a stroke ends appears then.
  lag: Duration = 0s,
}

// While the pencil is lifted, `stroke` is the one that it's about to draw, or else the last.
pub data Pencil { at: Point, is_down: Bool, stroke: Int }

// A piece with its times. The pencil begins it at `start` and finishes it at `end`, which are in
// ticks, with their fractions.
pub data Segment { piece: Piece, start: F64, end: F64 }

// One stroke's part of the route. The pencil is on the paper from `down` to `up`, including both.
pub data Leg { down: Tick, up: Tick, segments: List<Segment> }
  where down <= up and not segments.is_empty()

// No two legs share a tick, so a pixel's moment also says which stroke it belongs to.
pub type Route { pub readonly legs: List<Leg>, pub readonly end: Tick }
  claim not @legs.is_empty()
  claim every leg in @legs { 0 < leg.down <= leg.up < @end }
  claim every later in 0..@legs.size {
    every earlier in 0..later { @legs[earlier].up < @legs[later].down }
  }

// Each stroke has to have at least one piece.
pub fn Route.new(strokes: [List<Piece>], pace: Pace) -> Route fails Problem {
  require not strokes.is_empty()

  claim if pace.is_possible() { succeeds or fails :too_long } else { fails :bad_pace }
  claim if succeeds { result.legs.size == strokes.size }
  claim if succeeds {
    every i, leg in result.legs { identical(pieces_of(leg.segments), strokes[i]) }
  }

  speed = pace.pixels_per_second
  lift = pace.lift.ms()
  if not (speed > 0.0 and speed.is_finite()) or lift < 1 or pace.dot < 0s or pace.lag < 0s {
    fail :bad_pace
  }

  timetable(strokes, speed, lift, pace.dot.ms())
}

// It isn't given the lag, so a lag can't move the pencil. `lift` and `dot` are in ticks.
fn timetable(strokes: [List<Piece>], speed: F64, lift: Int, dot: Int) -> Route fails Problem {
  proved require not strokes.is_empty() and lift >= 1 and dot >= 0

  var legs = List<Leg>()
  var now = Tick.of(lift) else fail :too_long
  for stroke in strokes {
    segments = time_segments(stroke, now, speed)
    arrival = segments[segments.size - 1].end.ceil().to_int(0, Tick.max_value()) else fail :too_long
    up = Tick.of(max(arrival, now + dot)) else fail :too_long
    legs.push(Leg { down: now, up, segments })
    now = Tick.of(up + lift) else fail :too_long
  }

  Route { legs, end: now }
}

fn time_segments(pieces: [Piece], down: Tick, pixels_per_second: F64) -> List<Segment> {
  claim identical(pieces_of(result), pieces)

  var segments = List<Segment>(), start = F64(down), length = 0.0
  segments.reserve(pieces.size)
  for piece in pieces {
    length += piece.from.distance_to(piece.to)
    end = F64(down) + length * 1000.0 / pixels_per_second
    segments.push(Segment { piece, start, end })
    start = end
  }

  segments
}

// Sets the fence of a stroke's segments first..end. A fence has no bearing on the pencil, so it can
// be put up after the route is timed.
pub fn Route.set_fence(edit self, stroke: Size, first: Size, end: Size, fence: Frozen<Fence>?) {
  claim @is_only_fenced(old self)

  for edit segment in @legs[stroke].segments[first..end] { segment.piece.set_fence(fence) }
}

// The ticks from `down` to `up`, including both.
pub data Span { down: Tick, up: Tick } where down <= up

// Returns when the segments first..end are drawn. The last of a leg lasts until the pencil lifts.
pub fn Leg.span(self, first: Size, end: Size) -> Span {
  claim @down <= result.down and result.up <= @up

  down = @tick_of(@segments[first].start)
  Span { down, up: if end == @segments.size { @up } else { @tick_of(@segments[end - 1].end) } }
}

fn Leg.tick_of(self, moment: F64) -> Tick {
  Tick(moment.ceil().to_int(@down, @up) else panic("a leg's segments are drawn while it's down"))
}

// Returns the stroke that's being drawn, or else the next, or else the last.
pub fn Route.stroke_at(self, moment: Duration) -> Int {
  claim 0 <= result < @legs.size
  claim every i, leg in @legs {
    if leg.spans(moment) { result == i }
  }

  min(@legs.partition_point(leg => Duration.from_ms(leg.up) < moment), @legs.size - 1)
}

pub fn Route.pencil_at(self, moment: Duration) -> Pencil {
  claim result.stroke == @stroke_at(moment)
  claim result.is_down == any leg in @legs { leg.spans(moment) }

  stroke = @stroke_at(moment)
  leg = @legs[stroke]
  now = F64(moment.micros()) / 1000.0
  (down, up) = (Duration.from_ms(leg.down), Duration.from_ms(leg.up))
  if moment >= down or stroke == 0 {
    return Pencil { at: leg.point_at(now), is_down: down <= moment <= up, stroke }
  }

  // Between strokes, it glides from the end of one to the start of the next.
  before = @legs[stroke - 1]
  fraction = (now - F64(before.up)) / F64(leg.down - before.up)
  Pencil { at: before.point_at(now).toward(leg.point_at(now), fraction), is_down: false, stroke }
}

// Before the stroke this is its first point, and after it, its last.
fn Leg.point_at(self, now: F64) -> Point {
  segment = @segments[min(@segments.partition_point(each => each.end <= now), @segments.size - 1)]
  (at, origin) = (segment.point_at(now), segment.piece.origin)
  Point { x: at.x + F64(origin.x), y: at.y + F64(origin.y) }
}

fn Segment.point_at(self, now: F64) -> Point {
  if now >= @end { return @piece.to }
  if now <= @start { return @piece.from }
  @piece.from.toward(@piece.to, (now - @start) / (@end - @start))
}

pub spec fn Pace.is_possible(self) -> Bool {
  0.0 < @pixels_per_second < F64.infinity() and @lift >= 1ms and @dot >= 0s and @lag >= 0s
}

pub spec fn Route.is_down(self, tick: Int) -> Bool {
  any leg in @legs { leg.down <= tick <= leg.up }
}

pub spec fn Route.is_down_in(self, span: Span) -> Bool {
  any leg in @legs { leg.down <= span.down and span.up <= leg.up }
}

// It has the same strokes, apart from the fences of their measured pieces.
pub spec fn Route.is_only_fenced(self, before: Route) -> Bool {
  @legs.size == before.legs.size and every i, leg in @legs {
    is_only_fenced(pieces_of(leg.segments), pieces_of(before.legs[i].segments))
  }
}

pub spec fn Leg.spans(self, moment: Duration) -> Bool { @down * 1ms <= moment <= @up * 1ms }

pub spec fn pieces_of(segments: [Segment]) -> [Piece] { segments.map(segment => segment.piece) }
