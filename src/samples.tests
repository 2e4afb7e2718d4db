// A small alphabet whose moments can be worked out by hand.

import /tests/frames { filled, line, solid }
import ./alphabet { Letter }
import ./stroke { Stroke }

pub fn thin(points: [(F64, F64)]) -> Stroke { line(points, 0.75) }

pub fn l() -> Letter {
  strokes = [thin([(0.5, 0.0), (0.5, 20.0)])]
  Letter { character: 'l', shape: solid(1, 20), strokes, baseline: 20, step: 5 }
}

pub fn p() -> Letter { Letter { ..l(), character: 'p', baseline: 12 } }

pub fn i() -> Letter {
  shape = filled(1, 20, (_, y) => y < 1.0 or y > 4.0)
  strokes = [thin([(0.5, 4.0), (0.5, 20.0)]), thin([(0.5, 0.5)])]
  Letter { character: 'i', shape, strokes, baseline: 20, step: 5, waiting: 1 }
}

pub fn t() -> Letter {
  shape = filled(20, 20, (x, y) => x == 2.5 or y == 5.5)
  strokes = [thin([(2.5, 0.0), (2.5, 20.0)]), thin([(0.0, 5.5), (20.0, 5.5)])]
  Letter { character: 't', shape, strokes, baseline: 20, step: 10, waiting: 1 }
}

// Its arm is out of reach, and it has a stray speck.
pub fn r() -> Letter {
  shape = filled(5, 20, (x, y) => x == 0.5 or y == 10.5 or (x, y) == (4.5, 0.5))
  Letter { ..l(), character: 'r', shape }
}

pub fn m() -> Letter {
  strokes = [thin([(0.5, 0.5), (19.5, 0.5)])]
  Letter { character: 'm', shape: solid(20, 1), strokes, baseline: 1, step: 21 }
}

pub fn n() -> Letter {
  Letter { ..m(), character: 'n', shape: solid(20, 1, 100), step: 15 }
}

pub fn letters() -> List<Letter> { [l(), p(), i(), t(), r(), m(), n()] }
