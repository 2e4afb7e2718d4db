// A small alphabet whose moments can be worked out by hand.

import /tests/frames { line }
import ./alphabet { Letter }
import ./shape { Shape }
import ./stroke { Stroke }

pub fn inked(width: Int, height: Int, amount: u8, has_ink: fn(Int, Int) -> Bool) -> Shape {
  Shape(width, height, List.filled_by(width * height, i => if has_ink(i % width, i / width) {
    amount
  } else {
    0
  }))
}

pub fn thin(points: [(F64, F64)]) -> Stroke { line(points, 0.75) }

pub fn l() -> Letter {
  strokes = [thin([(0.5, 0.0), (0.5, 20.0)])]
  Letter {
    character: 'l',
    shape: inked(1, 20, 255, (_, _) => true),
    strokes,
    baseline: 20,
    step: 5,
  }
}

pub fn p() -> Letter { Letter { ..l(), character: 'p', baseline: 12 } }

pub fn i() -> Letter {
  shape = inked(1, 20, 255, (_, y) => y == 0 or y >= 4)
  strokes = [thin([(0.5, 4.0), (0.5, 20.0)]), thin([(0.5, 0.5)])]
  Letter { character: 'i', shape, strokes, baseline: 20, step: 5, waiting: 1 }
}

pub fn t() -> Letter {
  shape = inked(20, 20, 255, (x, y) => x == 2 or y == 5)
  strokes = [thin([(2.5, 0.0), (2.5, 20.0)]), thin([(0.0, 5.5), (20.0, 5.5)])]
  Letter { character: 't', shape, strokes, baseline: 20, step: 10, waiting: 1 }
}

// Its arm is out of reach, and it has a stray speck.
pub fn r() -> Letter {
  shape = inked(5, 20, 255, (x, y) => x == 0 or y == 10 or (x, y) == (4, 0))
  Letter { ..l(), character: 'r', shape }
}

pub fn m() -> Letter {
  strokes = [thin([(0.5, 0.5), (19.5, 0.5)])]
  Letter {
    character: 'm',
    shape: inked(20, 1, 255, (_, _) => true),
    strokes,
    baseline: 1,
    step: 21,
  }
}

pub fn n() -> Letter {
  Letter { ..m(), character: 'n', shape: inked(20, 1, 100, (_, _) => true), step: 15 }
}

pub fn letters() -> List<Letter> { [l(), p(), i(), t(), r(), m(), n()] }
