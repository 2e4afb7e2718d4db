// Writes letters with a pen whose true ink is known, and judges a timeline against that pen. It
// shares no geometry with the package.

import letters { Point, Shape, Stroke, Timeline }

pub const side = 100

// A round end is the pen's own. A square one sticks out as far, and a flat one stops with the line.
// Those two are for straight strokes, as in a font's capitals.
pub type Ends = round | square | flat

pub data Pen { radius: F64, ends: Ends = :round }

// A smooth path through some knots (a Catmull-Rom spline). A repeated knot makes a sharp turn.
pub fn curve(knots: [(Int, Int)]) -> List<Point> {
  at = knots.map(((x, y)) => Point { x: F64(x) + 0.2, y: F64(y) - 0.1 })
  var path: List<Point> = [at[0]]
  for i in 0..at.size - 1 {
    (a, b, c, d) = (at[max(i - 1, 0)], at[i], at[i + 1], at[min(i + 2, at.size - 1)])
    steps = ((c.x - b.x).hypot(c.y - b.y) / 3.0).ceil().to_int_clamped(0, side)
    for step in 1..=steps {
      t = F64(step) / F64(steps)
      path.push(Point { x: blend(a.x, b.x, c.x, d.x, t), y: blend(a.y, b.y, c.y, d.y, t) })
    }
  }

  path
}

fn blend(a: F64, b: F64, c: F64, d: F64, t: F64) -> F64 {
  b + 0.5 * t * (c - a + t * (2.0 * a - 5.0 * b + 4.0 * c - d + t * (3.0 * (b - c) + d - a)))
}

// A straight step of the pen, and when the lesson's pencil starts and ends it, in milliseconds.
data Mark { from: Point, to: Point, pen: Pen, start: F64, end: F64 }

// The pencil's tip is round, so at a square or flat end, the ink that a frame may show is a little
// more than what it must show.
type Extent = may_show | must_show

// How far a pixel's middle is outside the ink that the mark has made by `now`. It's negative
// inside.
fn Mark.outside(self, index: Int, now: F64, extent: Extent) -> F64 {
  if now < @start { return F64.infinity() }
  (dx, dy) = (@to.x - @from.x, @to.y - @from.y)
  (px, py) = (F64(index % side) + 0.5 - @from.x, F64(index / side) + 0.5 - @from.y)
  length = (dx * dx + dy * dy).sqrt()
  (along, across) = ((px * dx + py * dy) / length, (px * dy - py * dx) / length)
  drawn = length * min((now - @start) / (@end - @start), 1.0)
  beyond = along - along.clamp(0.0, drawn)
  from_round = (beyond * beyond + across * across).sqrt() - @pen.radius
  if @pen.ends is :round { return from_round }

  cap = if @pen.ends is :square { @pen.radius } else { 0.0 }
  front = if now >= @end or extent is :may_show { drawn + cap } else { drawn }
  from_box = max(across.abs() - @pen.radius, max(-cap - along, along - front))
  if extent is :may_show { min(from_box, from_round) } else { from_box }
}

pub type Lesson { marks: List<Mark>, wander: F64, pub readonly timeline: Timeline }

// The teacher's lines wander from the middles of the strokes, by `wander` pixels, in a direction
// that starts at the angle `phase` and slowly turns.
pub fn Lesson.new(
  paths: [List<Point>],
  pen: Pen,
  wander: F64 = 0.0,
  phase: F64 = 0.0,
  reach: F64? = none,
) -> Lesson {
  var marks = List<Mark>(), strokes = List<Stroke>(), now = 0.0
  for path in paths {
    line = List.filled_by(path.size, i => {
      angle = phase + F64(i) / 10.0
      Point { x: path[i].x + wander * angle.cos(), y: path[i].y + wander * angle.sin() }
    })

    // At the usual pace, a lift takes 400 ms, and a pixel takes 10.
    now = now.ceil() + 400.0
    for i in 1..path.size {
      start = now
      now += 10.0 * (line[i].x - line[i - 1].x).hypot(line[i].y - line[i - 1].y)
      marks.push(Mark { from: path[i - 1], to: path[i], pen, start, end: now })
    }

    strokes.push(Stroke { points: line, reach })
  }

  ink = List.filled_by(side * side, i => {
    u8(((0.5 - outside(marks, i, now, :must_show)) * 255.0).to_int_clamped(0, 255))
  })

  Lesson { marks, wander, timeline: Timeline(Shape(side, side, ink), strokes) }
}

fn outside(marks: [Mark], index: Int, now: F64, extent: Extent) -> F64 {
  var least = F64.infinity()
  for mark in marks { least = min(least, mark.outside(index, now, extent)) }
  least
}

// In pixels, the farthest that any frame's ink sprouts from what the pen has written so far, and
// the deepest notch that any frame has in it.
pub data Flaws { sprout: F64, notch: F64 }

pub fn Lesson.flaws(self) -> Flaws {
  slack = 10.0 * @wander  // A line that wanders also puts the pencil that far ahead or behind.
  var sprout = 0.0, notch = 0.0
  for dab in @timeline.dabs {
    sprout = max(sprout, outside(@marks, dab.index, F64(dab.due_ms) + slack, :may_show))
    notch = max(notch, -outside(@marks, dab.index, F64(dab.due_ms - 1) - slack, :must_show))
  }

  Flaws { sprout, notch }
}
