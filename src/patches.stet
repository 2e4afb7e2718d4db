// Sorts a picture's ink into patches, which are parted by 2 or more pixels of bare paper.
//
// It keeps runs of ink and not pixels, so it's small beside the picture.

import graph { UnionFind }
import ./pixel_set { PixelSet }
import ./shape { Shape, Side }

// The farthest that two pixels can be, across or down, with under 2 pixels of paper between them.
const longest_step = 2

// The columns first..end of the row y.
pub data Run { y: Int, first: Int, end: Int }

pub fn Run.has(self, column: Int) -> Bool { @first <= column < @end }

// `runs` is all the ink, in the picture's order.
pub type Patches {
  width: Side,
  height: Side,
  pub readonly runs: List<Run>,
  // For each run, a number that it shares with just the others in its patch.
  pub readonly numbers: List<Size>,
  // For each 64 pixels up to the last ink, the first run that ends after they start.
  block_starts: List<Size>,
}

pub fn Patches.new(shape: Shape) -> Patches {
  Shape { width, height, ink } = shape
  inked = PixelSet.of_ink(ink)
  var runs = List<Run>(), block_starts = List<Size>(), at = inked.first_in(0, ink.size)
  while at < ink.size {
    (y, first) = (at / width, at % width)
    length = ink[at..(y + 1) * width].find_or_end(0)
    block_starts.grow_to((at + length).ceil_div(64), runs.size)
    runs.push(Run { y, first, end: first + length })
    at = inked.first_in(at + length, ink.size)
  }

  var patches = Patches { width, height, runs, numbers: [], block_starts }, sets = UnionFind()
  for i, run in patches.runs {
    (left, right) = (run.first - longest_step, run.end + longest_step)
    patches.each_in(left, run.y - longest_step, right, run.y, near => _ = sets.union(i, near))

    // In its own row, only the run just before it needs a look.
    if i > 0 and patches.runs[i - 1].y == run.y and patches.runs[i - 1].end > left {
      _ = sets.union(i, i - 1)
    }
  }

  patches.numbers = sets.labels(patches.runs.size)
  patches
}

// Visits the position in `runs` of each one that has a pixel in the columns left..right and the
// rows top..bottom. Those may go past the picture.
pub inline fn Patches.each_in(self, left: Int, top: Int, right: Int, bottom: Int, visit: fn(Size)) {
  for y in max(top, 0)..min(bottom, @height) {
    start = @block_starts.get((y * @width + left.clamp(0, @width)) / 64) else return
    for i in start..@runs.size {
      run = @runs[i]
      if run.y > y or run.y == y and run.first >= right { break }
      if run.y == y and run.end > left { visit(i) }
    }
  }
}
