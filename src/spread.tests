import random

// Spreads over a drawing, in which a digit is a moment, # is untimed ink and a dot is paper.
fn after_spreading(rows: [Str]) -> List<Text> {
  (width, cells) = (rows[0].size, rows.join("").into_bytes())
  shape = Shape(width, rows.size, cells.map(cell => u8(Int(cell != '.'))))
  var untimed = PixelSet.of_ink(cells.map(cell => u8(Int(cell == '#'))))
  var moments = cells.map(cell => Tick(cell.to_digit(10) else 0))
  time_connected(shape, edit untimed, edit moments)
  drawn = List.filled_by(cells.size, i => {
    if untimed.has(i) { "#" } else if moments[i] == 0 { "." } else { "{moments[i]}" }
  })

  List.filled_by(rows.size, y => drawn[y * width..(y + 1) * width].join(""))
}

test "a serif goes with the stroke that it's connected to, and not with a nearer one" {
  expect after_spreading(["1.....", "1.....", "1.....", "1.####", "1....7"])
    == ["1.....", "1.....", "1.....", "1.7777", "1....7"]
}

test "a hairline that's connected only at its corners is followed" {
  expect after_spreading(["3..", ".#.", "..#"]) == ["3..", ".3.", "..3"]
}

test "an edge follows its stroke, and doesn't run ahead" {
  expect after_spreading(["#####", "12345"]) == ["23455", "12345"]
}

test "the corner of a crossing waits for the later stroke" {
  expect after_spreading(["1#..", "1###", "1999"]) == ["11..", "1999", "1999"]
}

test "nothing spreads around the side of the picture, or to a speck" {
  expect after_spreading(["..5", "#.."]) == ["..5", "#.."]
}

test "a soft edge that touches an earlier stroke only by a corner stays with its own" {
  expect after_spreading(["1...", ".##9"]) == ["1...", ".999"]
}

// The plain version, which looks at every pair of pixels in each round. `limit` is the square of
// the longest step.
fn spread_slowly(rows: [Text], limit: Int) -> List<Text> {
  var grid = rows.map(row => copy row.bytes)
  loop {
    before = copy grid
    for y, row in before {
      for x, cell in row {
        if cell != '#' { continue }
        var latest: u8 = '0', is_connected = false
        for v, other_row in before {
          for u, other in other_row {
            distance = (u - x) * (u - x) + (v - y) * (v - y)
            if other.is_digit() and distance <= 2 { latest = max(latest, other) }
            if other.is_digit() and distance <= limit { is_connected = true }
          }
        }

        if is_connected { grid[y][x] = latest }
      }
    }

    if grid == before { return grid.map(row => row.utf8_lossy()) }
  }
}

test "spreading agrees with a plain version" (seed: u64) {
  var rng = random.new(seed)
  (width, height) = (1 + rng.below(12), 1 + rng.below(12))
  cells = "..........####################149"
  rows = List.filled_by(height, _ => {
    List.filled_by(width, _ => cells[rng.below(cells.size)]).utf8_lossy()
  })

  expect after_spreading(rows.map(row => row[..])) == spread_slowly(spread_slowly(rows, 1), 2)
}
