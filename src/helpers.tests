import random
import /tests/frames { line, solid }
import ./reach
import ./route { Pace, Route }
import ./shape { Shape }
import ./stroke { Stroke }

// For strokes whose reach is given, which don't depend on the shape.
pub fn route_of(strokes: [Stroke], pace: Pace) -> Route {
  Route(reach.pieces(strokes, solid(1, 1)), pace)
}

// A picture of noise and some scribbles, some of which run off it. Their numbers are whole
// quarters, so that many pixels are exactly at the limit of a stroke's reach.
pub fn random_letter(seed: u64) -> (Shape, List<Stroke>) {
  var rng = random.new(seed)
  (width, height) = (3 + rng.below(80), 3 + rng.below(16))
  density = 1 + rng.below(4)
  ink = List.filled_by(width * height, _ => {
    if rng.below(4) < density { u8(1 + rng.below(255)) } else { 0 }
  })

  strokes = List.filled_by(1 + rng.below(4), _ => {
    step = 1 << rng.below(3)
    points = List.filled_by(1 + rng.below(5), _ => {
      (random_position(edit rng, width, step), random_position(edit rng, height, step))
    })

    line(points, F64(1 + rng.below(20)) / 4.0)
  })

  (Shape(width, height, ink), strokes)
}

// The same, with every other stroke's reach left to be measured.
pub fn random_mixed_letter(seed: u64) -> (Shape, List<Stroke>) {
  (shape, strokes) = random_letter(seed)
  (
    shape,
    List.filled_by(strokes.size, i => Stroke {
      ..strokes[i],
      reach: if i % 2 == 0 { none } else { strokes[i].reach },
    }),
  )
}

fn random_position(edit rng: random.Rng, size: Int, quarters_per_step: Int) -> F64 {
  F64(rng.below(4 * (size + 5) / quarters_per_step) * quarters_per_step) / 4.0 - 2.5
}
