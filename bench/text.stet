// Times a text of plus signs, each 100 pixels square. Each argument is a number of letters.

import letters { Alphabet, Letter, Point, Shape, Stroke, Writing }

fn main() {
  ink = List.filled_by(100 * 100, i => if 44 <= i % 100 < 56 or 44 <= i / 100 < 56 {
    u8(255)
  } else {
    0
  })

  across = Stroke { points: List.filled_by(101, i => Point { x: F64(i), y: 50.0 }) }
  down = Stroke { points: List.filled_by(101, i => Point { x: 50.0, y: F64(i) }) }
  plus = Letter {
    character: '+',
    shape: Shape(100, 100, ink),
    strokes: [across, down],
    baseline: 100,
    waiting: 1,
  }

  alphabet = Alphabet([plus], 50, is_joined_up: true)
  for argument in Env.args() {
    count = argument.to_int() else panic("each argument has to be a number")
    start = Clock.monotonic()
    timeline = Writing(alphabet, "+".repeat(count)).timeline
    Console.print(
      "{count} letters, {timeline.dabs.size} ink pixels: timed in {Clock.monotonic() - start}"
    )
  }
}
