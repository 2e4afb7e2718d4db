// Letters that are only a few pixels across, where one pixel in the wrong place is a whole arm.

import letters { Point, Shape, Stroke, Timeline }

// A cross, with the widths of its two bars and the lengths of its four arms.
data Cross { stem: Int, bar: Int, up: Int, down: Int, left: Int, right: Int }

fn Cross.has_in_stem(self, x: Int) -> Bool { @left <= x < @left + @stem }

// The stem is written first. Returns how many pixels go to the wrong stroke.
fn Cross.mistakes(self) -> Int {
  (width, height) = (@left + @stem + @right, @up + @bar + @down)
  ink = List.filled_by(width * height, i => {
    if @has_in_stem(i % width) or @up <= i / width < @up + @bar { u8(255) } else { 0 }
  })

  (x, y) = (F64(@left) + F64(@stem) / 2.0, F64(@up) + F64(@bar) / 2.0)
  stem = Stroke { points: [Point { x, y: 0.0 }, Point { x, y: F64(height) }] }
  bar = Stroke { points: [Point { x: 0.0, y }, Point { x: F64(width), y }] }
  timeline = Timeline(Shape(width, height, ink), [stem, bar])
  timeline.dabs.count(dab => {
    (column, row) = (dab.index % width, dab.index / width)
    (timeline.timing_at(column, row)?.stroke == 0) != @has_in_stem(column)
  })
}

test "the README's plus sign is written one bar at a time" {
  expect Cross { stem: 1, bar: 1, up: 2, down: 2, left: 2, right: 2 }.mistakes() == 0
}

test "every pixel of every small cross goes to the right stroke" {
  set_time_limit(120s)
  (stem, bar, up, down) = (each(1..=4), each(1..=4), each(1..=6), each(1..=6))
  for left in 1..=6 {
    for right in 1..=6 {
      expect Cross { stem, bar, up, down, left, right }.mistakes() == 0
    }
  }
}

// A bar with both arms under 3 pixels may be measured as a dot, which README.md gives as a limit.
test "so does every pixel of a thin stem that sticks out of a stubby bar" {
  set_time_limit(120s)
  (stem, bar, up, down) = (each(1..=4), each(5..=12), each(2..=6), each(2..=6))
  for left in 1..=6 {
    for right in 3..=6 {
      expect Cross { stem, bar, up, down, left, right }.mistakes() == 0
    }
  }
}
