// Times the package on a looped stroke with a crossbar. Each argument is a picture's side in
// pixels.

import letters { Pace, Player, Point, Shape, Stroke, Timeline }
import math { tau }

fn main() {
  for argument in Env.args() {
    side = argument.to_int() else panic("each argument has to be a number")
    measure(side)
  }
}

fn measure(side: Int) {
  size = F64(side)
  figure_eight = List.filled_by(401, i => {
    angle = tau * F64(i) / 400.0
    Point { x: size * (0.5 + 0.3 * (2.0 * angle).sin()), y: size * (0.5 - 0.4 * angle.cos()) }
  })

  crossbar = List.filled_by(101, i => Point { x: size * (0.1 + 0.008 * F64(i)), y: size * 0.3 })
  strokes = [Stroke { points: figure_eight }, Stroke { points: crossbar }]
  shape = inked(side, figure_eight + crossbar, size * 0.04)

  start = Clock.monotonic()
  timeline = Timeline(shape, strokes, Pace { pixels_per_second: size })
  built = Clock.monotonic()
  var player = Player(timeline), frames = 0
  while not player.is_finished() {
    player.advance(16_667us)
    frames += 1
  }

  played = Clock.monotonic()
  Console.print("{side} x {side}, {player.timeline.dabs.size} ink pixels: timed in {built - start}")
  Console.print("  {frames} frames played in {played - built}")
}

// Stamps a soft-edged disc at each point.
fn inked(side: Int, points: [Point], radius: F64) -> Shape {
  var ink = List.filled(side * side, u8(0))
  margin = radius + 1.0
  for point in points {
    for y in (point.y - margin).to_int_clamped(0, side)..(point.y + margin).to_int_clamped(
      0,
      side,
    ) {
      for x in (point.x - margin).to_int_clamped(0, side)..(point.x + margin).to_int_clamped(
        0,
        side,
      ) {
        distance = point.distance_to(Point { x: F64(x) + 0.5, y: F64(y) + 0.5 })
        cover = u8((255.0 * (radius + 0.5 - distance)).to_int_clamped(0, 255))
        ink[y * side + x] = max(ink[y * side + x], cover)
      }
    }
  }

  Shape(side, side, ink)
}
