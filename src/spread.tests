import random

// Spreads over a drawing, in which a digit is a moment, # is untimed ink and a dot is paper.
fn spread(rows: [Str]) -> List<Text> {
  (width, cells) = (rows[0].size, rows.join("").into_bytes())
  shape = Shape(width, rows.size, cells.map(cell => u8(Int(cell != '.'))))
  var untimed = PixelSet.of_ink(cells.map(cell => u8(Int(cell == '#'))))
  var moments = cells.map(cell => Tick(cell.to_digit(10) else 0))
  time_joined(shape, edit untimed, edit moments)
  drawn = List.filled_by(cells.size, i => {
    if untimed.has(i) { "#" } else if moments[i] == 0 { "." } else { "{moments[i]}" }
  })

  List.filled_by(rows.size, y => drawn[y * width..(y + 1) * width].join(""))
}

test "a serif goes with the stroke that it's joined to, and not with a nearer one" {
  expect spread(["1.....", "1.....", "1.....", "1.####", "1....7"])
    == ["1.....", "1.....", "1.....", "1.7777", "1....7"]
}

test "a hairline that's joined only at its corners is followed" {
  expect spread(["3..", ".#.", "..#"]) == ["3..", ".3.", "..3"]
}

test "an edge follows its stroke, and doesn't run ahead" {
  expect spread(["#####", "12345"]) == ["23455", "12345"]
}

test "the corner of a crossing waits for the later stroke" {
  expect spread(["1#..", "1###", "1999"]) == ["11..", "1999", "1999"]
}

test "nothing spreads around the side of the picture, or to a speck" {
  expect spread(["..5", "#.."]) == ["..5", "#.."]
}

// The plain version, which looks at every pair of pixels in each round.
fn spread_slowly(rows: [Str]) -> List<Text> {
  var grid = rows.map(row => copy row.bytes)
  loop {
    before = copy grid
    for y, row in before {
      for x, cell in row {
        if cell != '#' { continue }
        for v, other_row in before {
          for u, other in other_row {
            if (u - x).abs() <= 1 and (v - y).abs() <= 1 and other.is_digit() {
              grid[y][x] = max(grid[y][x], other)  // '#' is less than any digit.
            }
          }
        }
      }
    }

    if grid == before { return grid.map(row => row.utf8_lossy()) }
  }
}

test "spreading agrees with a plain version" (seed: u64) {
  var rng = random.new(seed)
  (width, height) = (1 + rng.below(12), 1 + rng.below(12))
  cells = "..........####################149"
  rows = List.filled_by(height, _ => {
    List.filled_by(width, _ => cells[rng.below(cells.size)]).utf8_lossy()
  })

  drawing = rows.map(row => row[..])
  expect spread(drawing) == spread_slowly(drawing)
}
