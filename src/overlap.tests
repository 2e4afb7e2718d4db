import random
import /tests/frames { solid }

data Disc { center: Point, radius: F64, now: Progress }

fn random_point(edit rng: random.Rng) -> Point {
  Point { x: 30.0 * rng.float() - 5.0, y: 20.0 * rng.float() - 5.0 }
}

fn random_progress(edit rng: random.Rng) -> Progress { (rng.below(2), 40.0 * rng.float()) }

test "a place is covered if it's in the disc of another stroke, or of a far part of its own" (
  seed: u64,
) {
  var rng = random.new(seed)
  shape = solid(20, 10)
  places = List.filled_by(60, _ => random_point(edit rng))
  discs = List.filled_by(rng.below(8), _ => Disc {
    center: random_point(edit rng),
    radius: 6.0 * rng.float(),
    now: random_progress(edit rng),
  })

  var overlaps = Overlaps(shape, places.filter_map(place => pixel_at(shape, place)))
  for disc in discs { overlaps.add_ink(disc.center, disc.radius, disc.now) }
  for place in places {
    now = random_progress(edit rng)
    middle = Point { x: place.x.floor() + 0.5, y: place.y.floor() + 0.5 }
    is_inside = 0.0 < middle.x < 20.0 and 0.0 < middle.y < 10.0
    is_covered = discs.any(disc => {
      is_same_pass = disc.now.0 == now.0 and (disc.now.1 - now.1).abs() <= 1.5 * disc.radius + 4.0
      not is_same_pass and middle.distance_to(disc.center) <= disc.radius + 1.0
    })

    expect overlaps.is_covered(place, now) == (is_inside and is_covered)
  }
}
