// Fills in a width where a stroke's own can't be seen, from the nearest places where it can.

// For each place, returns what's known there, or else the wider of the nearest that are known
// before it and after it. `unknown` stands in for a side that has none.
pub inline fn wider_of_nearest<T: Plain>(known: [T?], unknown: T, wider: fn(T, T) -> T) -> List<T> {
  var nearest = List.filled(known.size, unknown), before = unknown, after = unknown
  for i, here in known {
    before = here else before
    nearest[i] = before
  }

  for i, here in reverse known {
    after = here else after
    nearest[i] = wider(nearest[i], after)
  }

  nearest
}
