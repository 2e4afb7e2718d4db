// A set of pixel indexes, with a bit for each.

pub type PixelSet {
  words: List<u64>,
  // How many words at the start have been found to be 0.
  cleared: Size = 0,
}
  claim @cleared <= @words.size and every i in 0..@cleared { @words[i] == 0 }

// Has room for that many pixels, and holds none of them.
pub fn PixelSet.empty(size: Size) -> PixelSet {
  claim every i: Size { not result.holds(i) }

  PixelSet { words: List.filled(size.ceil_div(64), u64(0)) }
}

// Returns the pixels that have any ink.
pub fn PixelSet.of_ink(ink: [u8]) -> PixelSet {
  claim every i in 0..ink.size { result.holds(i) == (ink[i] != 0) }

  var words = List<u64>()
  words.reserve(ink.size.ceil_div(64))
  for at in 0..ink.size.ceil_div(64) {
    words.push(inked_bits(ink[64 * at..min(64 * at + 64, ink.size)]))
  }

  PixelSet { words }
}

inline fn inked_bits(chunk: [u8]) -> u64 {
  require chunk.size <= 64

  claim every bit in 0..64 {
    has_bit(result, bit) == (bit < chunk.size and chunk[bit] != 0)
  }

  var word: u64 = 0
  for bit, amount in chunk { word |= u64(Int(amount != 0)) << bit }

  word
}

pub fn PixelSet.has(self, index: Size) -> Bool {
  claim result == @holds(index)

  (@words[index >> 6] >> (index & 63)) & 1 == 1
}

pub fn PixelSet.count(self) -> Size { @words.sum(word => word.count_ones()) }

pub fn PixelSet.add(edit self, index: Size) {
  claim every i: Size { @holds(i) == (i == index or (old self).holds(i)) }

  @cleared = min(@cleared, index >> 6)
  @words[index >> 6] |= u64(1) << (index & 63)
}

// Returns whether it was a member.
pub fn PixelSet.remove(edit self, index: Size) -> Bool {
  claim result == (old self).holds(index)
  claim every i: Size { @holds(i) == (i != index and (old self).holds(i)) }

  if not @has(index) { return false }
  @words[index >> 6] ^= u64(1) << (index & 63)
  true
}

// Each call carries on from where the last one stopped, so it's cheap to ask often.
pub fn PixelSet.is_empty(edit self) -> Bool {
  claim identical(@words, old @words)
  claim if result {
    every i: Size { not @holds(i) }
  }

  while @cleared < @words.size and @words[@cleared] == 0 { @cleared += 1 }
  @cleared == @words.size
}

// Returns the first member in from..end, or `end` if there's none.
pub inline fn PixelSet.first_in(self, from: Size, end: Size) -> Size {
  claim result == end or from <= result < end and @holds(result)
  claim every i in from..result { not @holds(i) }

  var at = from
  while at < end {
    invariant from <= at and every i in from..at { not @holds(i) }

    bits = @words[at >> 6] >> (at & 63)
    if bits != 0 { return min(at + bits.trailing_zeros(), end) }
    at += 64 - (at & 63)
  }

  end
}

pub spec fn PixelSet.holds(self, index: Int) -> Bool {
  0 <= index < 64 * @words.size and has_bit(@words[index / 64], index % 64)
}
