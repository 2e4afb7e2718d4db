import random
import /tests/frames { drawing }
import ./plain_patches { patches_of }

fn count_in(rows: [Str]) -> Int { Set.of(Patches(drawing(rows)).numbers).size }

test "one pixel of paper doesn't part two patches, and two do" {
  expect count_in(["#.#"]) == 1 and count_in(["#..#"]) == 2
  expect count_in(["#", ".", "#"]) == 1 and count_in(["#", ".", ".", "#"]) == 2
  expect count_in(["..#", "...", "#.."]) == 1 and count_in(["...#", "#..."]) == 2
  expect count_in(["..."]) == 0
}

test "a patch doesn't go around the side of the picture" {
  expect count_in(["....#", "#...."]) == 2
}

fn speckled(edit rng: random.Rng) -> Shape {
  (width, height, rarity) = (1 + rng.below(90), 1 + rng.below(12), 1 + rng.below(20))
  Shape(width, height, List.filled_by(width * height, _ => u8(Int(rng.below(rarity) == 0))))
}

test "the patches agree with a plain version" (seed: u64) {
  var rng = random.new(seed)
  shape = speckled(edit rng)
  patches = Patches(shape)

  // The plain version numbers a patch by its first pixel.
  var firsts = Map<Size, Int>(), found: List<Int?> = List.filled(shape.ink.size, none)
  for i, run in patches.runs {
    for x in run.first..run.end {
      index = run.y * shape.width + x
      found[index] = firsts.get_or_insert(patches.numbers[i], index)
    }
  }

  expect found == patches_of(shape)
}

test "a search finds just the runs in its box, even if that goes past the picture" (seed: u64) {
  var rng = random.new(seed)
  shape = speckled(edit rng)
  patches = Patches(shape)
  (left, top) = (rng.below(shape.width + 10) - 5, rng.below(shape.height + 10) - 5)
  (right, bottom) = (left + 1 + rng.below(80), top + rng.below(10))
  var found = List<Run>()
  patches.each_in(left, top, right, bottom, i => found.push(patches.runs[i]))
  expect found
    == patches.runs.filter(run => top <= run.y < bottom and run.first < right and left < run.end)
}
