// The middles of some letters' and digits' strokes, as a child is taught to write them.

import letters { Point }
import ./pen { curve }

// A retraced letter goes back over its stem. The last two kinds have only straight strokes, and in
// a cornered one, a stroke's end lies at the edge of another.
pub type Kind = looped | retraced | crossed | cornered

pub table Figure | kind: Kind {
  e              | :looped
  l              | :looped
  eight          | :looped
  a              | :retraced
  b              | :retraced
  d              | :retraced
  n              | :retraced
  t              | :crossed
  x              | :crossed
  capital_h      | :crossed
  capital_k      | :crossed
  capital_a      | :cornered
  capital_t      | :cornered
  four           | :cornered
}

pub fn Figure.paths(self) -> List<List<Point>> {
  match self {
    :e => [
      curve([
        (10, 80),
        (40, 66),
        (66, 44),
        (68, 24),
        (50, 16),
        (32, 32),
        (30, 60),
        (46, 84),
        (70, 84),
        (90, 68),
      ]),
    ]
    :l => [
      curve([
        (14, 88),
        (42, 66),
        (64, 32),
        (64, 12),
        (50, 10),
        (38, 30),
        (38, 64),
        (52, 88),
        (80, 80),
      ]),
    ]
    :eight => [
      curve([
        (70, 22),
        (50, 10),
        (30, 24),
        (50, 48),
        (72, 72),
        (50, 90),
        (28, 72),
        (50, 48),
        (70, 22),
      ]),
    ]
    :a => [
      curve([
        (72, 28),
        (50, 18),
        (24, 34),
        (20, 64),
        (40, 82),
        (64, 64),
        (72, 22),
        (72, 22),
        (72, 60),
        (76, 82),
        (90, 78),
      ]),
    ]
    :d => [
      curve([
        (66, 54),
        (46, 46),
        (26, 58),
        (26, 82),
        (46, 90),
        (64, 72),
        (68, 40),
        (68, 10),
        (68, 10),
        (68, 50),
        (68, 90),
      ]),
    ]
    :n => [
      curve([
        (26, 16),
        (26, 50),
        (26, 86),
        (26, 86),
        (27, 56),
        (36, 30),
        (56, 18),
        (74, 32),
        (76, 60),
        (76, 86),
      ]),
    ]
    :b => [
      curve([
        (30, 10),
        (30, 50),
        (30, 90),
        (30, 90),
        (31, 70),
        (42, 50),
        (62, 48),
        (74, 68),
        (60, 88),
        (34, 86),
      ]),
    ]
    :t => [bar(46, 12, 46, 88), bar(22, 36, 74, 36)]
    :x => [bar(24, 18, 76, 82), bar(76, 18, 24, 82)]
    :capital_a => [bar(50, 14, 18, 86), bar(50, 14, 82, 86), bar(29, 62, 71, 62)]
    :capital_h => [bar(24, 14, 24, 86), bar(76, 14, 76, 86), bar(24, 50, 76, 50)]
    :capital_k => [bar(26, 14, 26, 86), bar(74, 16, 28, 54), bar(42, 44, 76, 84)]
    :capital_t => [bar(50, 16, 50, 86), bar(16, 16, 84, 16)]
    :four => [bar(62, 14, 18, 66), bar(18, 66, 84, 66), bar(62, 14, 62, 88)]
  }
}

fn bar(x: Int, y: Int, to_x: Int, to_y: Int) -> List<Point> {
  [Point { x: F64(x) + 0.2, y: F64(y) - 0.1 }, Point { x: F64(to_x) + 0.2, y: F64(to_y) - 0.1 }]
}
