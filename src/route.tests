import /tests/frames { line }
import ./helpers { route_of }
import ./shape { Corner }

// An L that's drawn from 400 to 1100 ms, and then a dot from 1500 to 1650 ms.
fn sample() -> Route {
  corner = line([(0.0, 0.0), (0.0, 40.0), (0.0, 40.0), (30.0, 40.0)], 1.0)
  route_of([corner, line([(10.0, 0.0)], 1.0)], Pace {})
}

fn pencil(moment: Duration) -> (F64, F64, Bool, Int) {
  Pencil { at, is_down, stroke } = sample().pencil_at(moment)
  (at.x, at.y, is_down, stroke)
}

test "the pencil draws at a steady speed, and glides between strokes" {
  expect pencil(-1s) == (0.0, 0.0, false, 0)
  expect pencil(399ms) == (0.0, 0.0, false, 0)
  expect pencil(400ms) == (0.0, 0.0, true, 0)
  expect pencil(600ms) == (0.0, 20.0, true, 0)
  expect pencil(800ms) == (0.0, 40.0, true, 0)
  expect pencil(950ms) == (15.0, 40.0, true, 0)
  expect pencil(1100ms) == (30.0, 40.0, true, 0)
  expect pencil(1300ms) == (20.0, 20.0, false, 1)
  expect pencil(1500ms) == (10.0, 0.0, true, 1)
  expect pencil(1650ms) == (10.0, 0.0, true, 1)
  expect pencil(1651ms) == (10.0, 0.0, false, 1)
  expect pencil(1h) == (10.0, 0.0, false, 1)
}

test "the lesson ends with a lift" { expect sample().end == 2050 }

test "the pencil never jumps" {
  route = sample()
  for ms in 0..2100 {
    step = route.pencil_at(ms * 1ms).at.distance_to(route.pencil_at((ms + 1) * 1ms).at)
    expect step < 0.12
  }
}

test "an impossible pace is refused" {
  pace = each(
    Pace { pixels_per_second: 0.0 },
    Pace { pixels_per_second: -1.0 },
    Pace { pixels_per_second: 0.0 / 0.0 },
    Pace { pixels_per_second: F64.infinity() },
    Pace { lift: 999us },
    Pace { dot: -1us },
    Pace { lag: -1us },
  )

  expect route_of([line([(0.0, 0.0)], 1.0)], pace) fails :bad_pace
}

test "a lesson that's too long for its clock is refused" {
  pace = each(
    Pace { pixels_per_second: 1e-9 },
    Pace { pixels_per_second: 1e-320 },
    Pace { lift: 600h },
    Pace { lift: 1200h },
    Pace { dot: 1200h },
  )

  expect route_of([line([(0.0, 0.0), (9.0, 0.0)], 1.0)], pace) fails :too_long
}

test "the pencil is down from the first microsecond of a stroke to its last" {
  expect not pencil(399_999us).2 and pencil(400ms).2
  expect pencil(1100ms).2 and not pencil(1_100_001us).2
}

test "a lesson may last to the last millisecond of its clock" {
  dot = [line([(0.0, 0.0)], 1.0)]
  longest = Tick.max_value() * 1ms - 800ms
  expect route_of(dot, Pace { dot: longest }).end == Tick.max_value()
  expect route_of(dot, Pace { dot: longest + 1ms }) fails :too_long
}

test "the pencil is where each piece's origin puts it" {
  piece = Piece { from: Point { x: 0.0, y: 1.0 }, to: Point { x: 20.0, y: 1.0 }, reach: 1.0 }
  route = Route([[piece], [Piece { ..piece, origin: Corner { x: 30, y: 8 } }]], Pace {})
  expect route.pencil_at(800ms).at == Point { x: 25.0, y: 5.0 }
  expect route.pencil_at(1100ms).at == Point { x: 40.0, y: 9.0 }
  expect route.pencil_at(1h).at == Point { x: 50.0, y: 9.0 }
}
