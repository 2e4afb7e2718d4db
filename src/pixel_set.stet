// A set of pixel indexes, with a bit for each.

pub type PixelSet { words: List<u64> }

// Returns the pixels that have any ink.
pub fn PixelSet.of_ink(ink: [u8]) -> PixelSet {
  var words = List<u64>()
  words.reserve(ink.size.ceil_div(64))
  for chunk in ink.chunks(64) {
    var word: u64 = 0
    for bit, amount in chunk { word |= u64(Int(amount != 0)) << bit }
    words.push(word)
  }

  PixelSet { words }
}

pub fn PixelSet.has(self, index: Size) -> Bool { (@words[index >> 6] >> (index & 63)) & 1 == 1 }

// Returns whether it was a member.
pub fn PixelSet.remove(edit self, index: Size) -> Bool {
  if not @has(index) { return false }
  @words[index >> 6] ^= u64(1) << (index & 63)
  true
}

// Calls `matches` once for each member in first..end, in order, and removes those that it accepts.
pub inline fn PixelSet.remove_where(edit self, first: Size, end: Size, matches: fn(Size) -> Bool) {
  if first >= end { return }
  (first_word, last_word) = (first >> 6, (end - 1) >> 6)
  for at in first_word..=last_word {
    var bits = @words[at], removed: u64 = 0
    if at == first_word { bits &= u64.max_value() <<% (first & 63) }
    if at == last_word { bits &= u64.max_value() >> (63 - ((end - 1) & 63)) }
    while bits != 0 {
      bit = bits.trailing_zeros()
      if matches(at * 64 + bit) { removed |= u64(1) << bit }
      bits &= bits - 1
    }

    @words[at] ^= removed
  }
}
