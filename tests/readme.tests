// The README's examples, through the package's public names.

import letters { Alphabet, Letter, Player, Timeline, Writing }
import ./frames { drawing, line }

test "the README's plus sign is painted down, and then across" {
  shape = drawing(["..#..", "..#..", "#####", "..#..", "..#.."])
  var player =
    Player(Timeline(shape, [line([(2.5, 0.0), (2.5, 5.0)]), line([(0.0, 2.5), (5.0, 2.5)])]))
  var painted = List<(Int, Int, Int)>()
  while not player.is_finished() {
    player.advance(20ms)
    for dab in player.painted() {
      painted.push((player.now.ms(), dab.index % 5, dab.index / 5))
    }
  }

  expect painted == [
    (400, 2, 0),
    (420, 2, 1),
    (420, 2, 2),
    (440, 2, 3),
    (440, 2, 4),
    (960, 0, 2),
    (960, 1, 2),
    (980, 3, 2),
    (1000, 4, 2),
  ]
}

fn letter(character: Char, rows: [Str], lines: [List<(F64, F64)>]) -> Letter {
  (shape, strokes) = (drawing(rows), lines.map(points => line(points)))
  Letter { character, shape, strokes, baseline: 5, step: 2, waiting: strokes.size - 1 }
}

test "the README's word is written a stroke at a time, with its dot and crossbar last" {
  l = letter('l', ["#", "#", "#", "#", "#"], [[(0.5, 0.0), (0.5, 5.0)]])
  i = letter('i', ["#", ".", "#", "#", "#"], [[(0.5, 2.0), (0.5, 5.0)], [(0.5, 0.5)]])
  t = letter(
    't',
    [".#.", "###", ".#.", ".#.", ".#."],
    [[(1.5, 0.0), (1.5, 5.0)], [(0.0, 1.5), (3.0, 1.5)]],
  )
  var player = Player(Writing(Alphabet([l, i, t], space_step: 3), "lit").timeline)
  var rows = List.filled(5, List<Text>())
  for _ in 0..5 {
    player.advance(550ms)
    for y, edit row in rows {
      row.push(
        player.picture[7 * y..7 * y + 7].map(ink => if ink == 0 { "." } else { "#" }).join("")
      )
    }
  }

  expect rows.map(row => row.join("   ")) == [
    "#......   #......   #....#.   #.#..#.   #.#..#.",
    "#......   #......   #....#.   #....#.   #...###",
    "#......   #.#....   #.#..#.   #.#..#.   #.#..#.",
    "#......   #.#....   #.#..#.   #.#..#.   #.#..#.",
    "#......   #.#....   #.#..#.   #.#..#.   #.#..#.",
  ]
}
