// Keeps a measured stroke out of the patches of ink that its line doesn't come near.
//
// The pencil's tip is round, so at a flat end it sticks out by half the stroke's width. That can be
// enough to cross the paper to an i's dot, or to the next letter.

import ./fence { Fence }
import ./patches { Patches, Run }
import ./piece { Piece }
import ./shape { Corner, Shape }
import ./stroke { Point }

// How near a line has to come to the middle of one of a patch's pixels.
const near = 1.0

// Adds the picture's far patches to each piece that has a fence. What a fence had stays in it. So
// in a text, a stem is still kept from its own dot, even if the next letter is close to them both.
pub fn put_up(edit strokes: [List<Piece>], shape: Shape) {
  claim every i, stroke in strokes { is_only_fenced(stroke, (old strokes)[i]) }

  if not strokes.any(stroke => is_measured(stroke)) { return }
  patches = Patches(shape)
  for edit stroke in strokes {
    if is_measured(stroke) { fence_in(edit stroke, patches) }
  }
}

fn is_measured(stroke: [Piece]) -> Bool { stroke.any(piece => piece.fence is not none) }

// A joined stroke has one line, but each letter's part of it has a fence of its own.
fn fence_in(edit stroke: [Piece], patches: Patches) {
  claim is_only_fenced(stroke, old stroke)

  visited = visited_patches(stroke, patches)
  fences = stroke.chunks_by(piece => piece.origin).map(part => fence_for(part, patches, visited))
  var part = 0
  for i in 0..stroke.size {
    if i > 0 and stroke[i].origin != stroke[i - 1].origin { part += 1 }
    if stroke[i].fence is none { continue }
    stroke[i].fence = fences[part] else panic("a part's reach is all measured, or all given")
  }
}

// Returns the numbers of the patches that a stroke's line comes near.
fn visited_patches(stroke: [Piece], patches: Patches) -> Set<Size> {
  var visited = Set<Size>()
  for stretch in stretches(stroke) {
    each_run_around(stretch, near, patches, i => {
      number = patches.numbers[i]
      if not visited.has(number) and stretch.any(piece => comes_near(piece, patches.runs[i])) {
        visited.add(number)
      }
    })
  }

  visited
}

fn comes_near(piece: Piece, run: Run) -> Bool {
  Piece { from, to, origin, .. } = piece
  own = from_corner(run, origin)
  first = (min(from.x, to.x) - near - 1.0).to_int_clamped(own.first, own.end)
  end = (max(from.x, to.x) + near + 1.0).to_int_clamped(own.first, own.end)
  for x in first..end {
    middle = Point { x: F64(x) + 0.5, y: F64(own.y) + 0.5 }
    if middle.first_touch(from, to, near) is not none { return true }
  }

  false
}

fn fence_for(part: [Piece], patches: Patches, visited: Set<Size>) -> Frozen<Fence>? {
  before = try part[0].fence
  var far = Set<Size>()
  for stretch in stretches(part) {
    var reach = 0.0
    for piece in stretch { reach = max(reach, piece.reach) }
    each_run_around(stretch, reach, patches, i => if not visited.has(patches.numbers[i]) {
      far.add(i)
    })
  }

  if far.is_empty() { return before }
  added = far.map(i => from_corner(patches.runs[i], part[0].origin))
  Frozen.of(before.extended(added))
}

fn from_corner(run: Run, corner: Corner) -> Run {
  Run { y: run.y - corner.y, first: run.first - corner.x, end: run.end - corner.x }
}

// Groups the pieces that are close together, since searching around each of them would be slow.
fn stretches(pieces: [Piece]) -> List<[Piece]> {
  var groups = List<[Piece]>(), first = 0
  for i in 1..=pieces.size {
    if i == pieces.size or not is_close(pieces[first], pieces[i]) {
      groups.push(pieces[first..i])
      first = i
    }
  }

  groups
}

fn is_close(piece: Piece, later: Piece) -> Bool {
  piece.origin == later.origin and piece.from.distance_to(later.to) <= 32.0
}

// Visits each run in a box that has all that's within `margin` of a stretch.
inline fn each_run_around(stretch: [Piece], margin: F64, patches: Patches, visit: fn(Size)) {
  var low = stretch[0].from, high = stretch[0].from
  for piece in stretch {
    low = Point { x: min(low.x, piece.to.x), y: min(low.y, piece.to.y) }
    high = Point { x: max(high.x, piece.to.x), y: max(high.y, piece.to.y) }
  }

  Corner { x, y } = stretch[0].origin
  (left, top) = (x + whole(low.x - margin), y + whole(low.y - margin))
  patches.each_in(left, top, x + whole(high.x + margin) + 1, y + whole(high.y + margin) + 1, visit)
}

fn whole(position: F64) -> Int {
  position.floor().to_int() else panic("points are near the picture, and so are measured reaches")
}

// The pieces are as they were, apart from what's in their fences. None has gained or lost one.
pub spec fn is_only_fenced(pieces: [Piece], before: [Piece]) -> Bool {
  pieces.size == before.size and every i, piece in pieces {
    identical(piece, Piece { ..before[i], fence: piece.fence })
      and (piece.fence is none) == (before[i].fence is none)
  }
}
