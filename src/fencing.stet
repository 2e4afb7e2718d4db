// Keeps a measured stroke out of the patches of ink that its line doesn't come near.
//
// The pencil's tip is round, so at a flat end it sticks out by half the stroke's width. That can be
// enough to cross the paper to an i's dot, or to the next letter.

import ./fence { Fence }
import ./patches { Patches, Run }
import ./piece { Piece, is_only_fenced }
import ./shape { Corner, Shape }
import ./stroke { Point }

// How near a line has to come to the middle of one of a patch's pixels.
const near = 1.0

// How far a group of pieces that share one search may go from its start, in pixels.
const longest_stretch = 32.0

// Fences the strokes of a letter that's on its own.
pub fn put_up(edit strokes: [List<Piece>], shape: Shape) {
  claim every i, stroke in strokes { is_only_fenced(stroke, (old strokes)[i]) }

  if not strokes.any(stroke => is_measured(stroke)) { return }
  patches = Patches(shape)
  for edit stroke in strokes {
    fence = fences([stroke[..]], patches)[0]
    for edit piece in stroke { piece.set_fence(fence) }
  }
}

// Returns a fence for each letter's part of a stroke. A joined stroke has one line, so each of its
// parts may take ink from any patch that the whole comes near.
pub fn fences(parts: [[Piece]], patches: Patches) -> List<Frozen<Fence>?> {
  visited = if parts.any(is_measured) { visited_patches(parts, patches) } else { Set() }
  parts.map(part => if is_measured(part) { fence_for(part, patches, visited) } else { none })
}

// A letter's part of a stroke is all measured, or all given.
pub fn is_measured(part: [Piece]) -> Bool { part[0].is_measured() }

// Returns the numbers of the patches that a stroke's line comes near.
fn visited_patches(parts: [[Piece]], patches: Patches) -> Set<Size> {
  var visited = Set<Size>()
  for part in parts {
    for stretch in stretches(part) {
      each_run_around(stretch, near, patches, i => {
        number = patches.numbers[i]
        if not visited.has(number) and stretch.any(piece => comes_near(piece, patches.runs[i])) {
          visited.add(number)
        }
      })
    }
  }

  visited
}

fn comes_near(piece: Piece, run: Run) -> Bool {
  Piece { from, to, origin, .. } = piece
  own = from_corner(run, origin)
  first = (min(from.x, to.x) - near - 1.0).to_int_clamped(own.first, own.end)
  end = (max(from.x, to.x) + near + 1.0).to_int_clamped(own.first, own.end)
  for x in first..end {
    middle = Point { x: F64(x) + 0.5, y: F64(own.y) + 0.5 }
    if middle.first_touch(from, to, near) is not none { return true }
  }

  false
}

// What the part's fence had stays in it. So in a text, a stem is still kept from its own dot, even
// if the next letter is close to them both.
fn fence_for(part: [Piece], patches: Patches, visited: Set<Size>) -> Frozen<Fence>? {
  var far = Set<Size>()
  for stretch in stretches(part) {
    var reach = 0.0
    for piece in stretch { reach = max(reach, piece.reach) }
    each_run_around(stretch, reach, patches, i => if not visited.has(patches.numbers[i]) {
      far.add(i)
    })
  }

  (origin, fence) = (part[0].origin, part[0].fence())
  if far.is_empty() { return fence }
  var runs = far.map(i => from_corner(patches.runs[i], origin))
  if fence is some(before) { runs.extend(before.runs) }
  Frozen.of(Fence(runs))
}

fn from_corner(run: Run, corner: Corner) -> Run {
  Run { y: run.y - corner.y, first: run.first - corner.x, end: run.end - corner.x }
}

// Groups a part's pieces that are close together, since searching around each of them would be
// slow.
fn stretches(pieces: [Piece]) -> List<[Piece]> {
  var groups = List<[Piece]>(), first = 0
  for i in 1..=pieces.size {
    if i == pieces.size or pieces[first].from.distance_to(pieces[i].to) > longest_stretch {
      groups.push(pieces[first..i])
      first = i
    }
  }

  groups
}

// Visits each run in a box that has all that's within `margin` of a stretch.
inline fn each_run_around(stretch: [Piece], margin: F64, patches: Patches, visit: fn(Size)) {
  var low = stretch[0].from, high = stretch[0].from
  for piece in stretch {
    low = Point { x: min(low.x, piece.to.x), y: min(low.y, piece.to.y) }
    high = Point { x: max(high.x, piece.to.x), y: max(high.y, piece.to.y) }
  }

  Corner { x, y } = stretch[0].origin
  (left, top) = (x + whole(low.x - margin), y + whole(low.y - margin))
  patches.each_in(left, top, x + whole(high.x + margin) + 1, y + whole(high.y + margin) + 1, visit)
}

fn whole(position: F64) -> Int {
  position.floor().to_int() else panic("points are near the picture, and so are measured reaches")
}
