// The README's word, through the package's public names.

import letters { Alphabet, Letter, Player, Writing }
import ./frames { drawing, line }

fn letter(character: Char, rows: [Str], lines: [List<(F64, F64)>]) -> Letter {
  (shape, strokes) = (drawing(rows), lines.map(points => line(points)))
  Letter { character, shape, strokes, baseline: 5, step: 2, waiting: strokes.size - 1 }
}

test "the README's word is written a stroke at a time, with its dot and crossbar last" {
  l = letter('l', ["#", "#", "#", "#", "#"], [[(0.5, 0.0), (0.5, 5.0)]])
  i = letter('i', ["#", ".", "#", "#", "#"], [[(0.5, 2.0), (0.5, 5.0)], [(0.5, 0.5)]])
  t = letter(
    't',
    [".#.", "###", ".#.", ".#.", ".#."],
    [[(1.5, 0.0), (1.5, 5.0)], [(0.0, 1.5), (3.0, 1.5)]],
  )
  var player = Player(Writing(Alphabet([l, i, t], space_step: 3), "lit").timeline)
  var rows = List.filled(5, List<Text>())
  for _ in 0..5 {
    player.advance(550ms)
    for y, edit row in rows {
      row.push(
        player.picture[7 * y..7 * y + 7].map(ink => if ink == 0 { "." } else { "#" }).join("")
      )
    }
  }

  expect rows.map(row => row.join("   ")) == [
    "#......   #......   #....#.   #.#..#.   #.#..#.",
    "#......   #......   #....#.   #....#.   #...###",
    "#......   #.#....   #.#..#.   #.#..#.   #.#..#.",
    "#......   #.#....   #.#..#.   #.#..#.   #.#..#.",
    "#......   #.#....   #.#..#.   #.#..#.   #.#..#.",
  ]
}
