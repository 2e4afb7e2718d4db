// Makes letters from formulas, and reads back their frames as a child would see them. These
// helpers use only the package's public names, so the tests in src/ and in tests/ all share them.

import letters { Player, Point, Shape, Stroke, Timeline, Writing }

// A pixel has that amount of ink if its middle is in the shape.
pub fn filled(width: Int, height: Int, has_ink: fn(F64, F64) -> Bool, amount: u8 = 255) -> Shape {
  Shape(width, height, List.filled_by(width * height, i => {
    if has_ink(F64(i % width) + 0.5, F64(i / width) + 0.5) { amount } else { 0 }
  }))
}

pub fn solid(width: Int, height: Int, amount: u8 = 255) -> Shape {
  Shape(width, height, List.filled(width * height, amount))
}

// In a drawing, a dot is paper and anything else is solid ink.
pub fn drawing(rows: [Str]) -> Shape {
  Shape(rows[0].size, rows.size, rows.join("").bytes.map(cell => if cell == '.' { 0 } else { 255 }))
}

pub fn line(points: [(F64, F64)], reach: F64? = none) -> Stroke {
  Stroke { points: points.map(((x, y)) => Point { x, y }), reach }
}

// An ink pixel's middle, and whether a frame shows it.
pub data Pixel { x: F64, y: F64, is_shown: Bool }

pub fn frame(timeline: Timeline, ms: Int) -> List<Pixel> {
  var player = Player(timeline)
  player.seek(ms * 1ms)
  timeline.dabs.map(dab => Pixel {
    x: F64(dab.index % timeline.shape.width) + 0.5,
    y: F64(dab.index / timeline.shape.width) + 0.5,
    is_shown: player.picture[dab.index] != 0,
  })
}

// Returns a pixel's stroke and its moment in milliseconds.
pub fn due(timeline: Timeline, x: Int, y: Int) -> (Int, Int)? {
  timeline.timing_at(x, y).map(timing => (timing.stroke, timing.moment.ms()))
}

// Returns each letter's start and end, in milliseconds.
pub fn times(text: Writing) -> List<(Int, Int)> {
  text.letters.map(letter => (letter.start.ms(), letter.end.ms()))
}
