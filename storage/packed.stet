// An array of small numbers, packed into 64-bit words with no bits wasted.
//
// Entry i takes `width` bits from bit i * width on, lowest bit first, so it may straddle two words.

// Every array has as many entries as sixteen bits can tell apart.
pub const entry_count = 1 << 16

pub type Width = Int where 1 <= it <= 16
pub type Offset = Int where 0 <= it < entry_count

// For each width from 1 up, how many whole entries fit in a word, and a word with a 1 in each of
// those.
const per_word: List<Int> = List.filled_by(16, i => 64 / (i + 1))

const ones: List<u64> = List.filled_by(16, i => {
  List.filled_by(per_word[i], k => u64(1) << (k * (i + 1))).sum()
})

pub type Packed { pub readonly width: Width, words: List<u64> }
  where words.size == width * (entry_count / 64)

pub fn Packed.zeros(width: Width) -> Packed {
  Packed { width, words: List.filled(width * (entry_count / 64), u64(0)) }
}

pub fn Packed.filled_by(width: Width, value_at: fn(Offset) -> u16) -> Packed {
  Packed.from_quads(width, at => quad_of(width, k => value_at(at + k)))
}

// Returns an array of another width, whose entries are this one's after `convert`.
pub fn Packed.repacked(self, width: Width, convert: fn(u16) -> u16) -> Packed {
  mask = low_bits(@width)
  Packed.from_quads(width, at => {
    quad = @bits_from(at, 4 * @width)
    quad_of(width, k => convert(u16((quad >> (k * @width)) & mask)))
  })
}

// A quad is four entries side by side. One always fits in a word, so bulk work moves entries a quad
// at a time.
inline fn quad_of(width: Width, value: fn(Int) -> u16) -> u64 {
  (a, b, c, d) = (u64(value(0)), u64(value(1)), u64(value(2)), u64(value(3)))
  if (a | b | c | d) > low_bits(width) { panic("a value is too wide for its array") }
  a | (b <<% width) | ((c | (d <<% width)) <<% (2 * width))
}

inline fn Packed.from_quads(width: Width, quad_at: fn(Offset) -> u64) -> Packed {
  var words = List<u64>(), pending = u64(0), pending_bits = 0
  words.reserve_exact(width * (entry_count / 64))
  for at in 0..entry_count by 4 {
    quad = quad_at(at)
    pending |= quad <<% pending_bits
    pending_bits += 4 * width
    if pending_bits >= 64 {
      words.push(pending)
      pending_bits -= 64
      pending = if pending_bits == 0 { 0 } else { quad >> (4 * width - pending_bits) }
    }
  }

  Packed { width, words }
}

pub inline fn Packed.get(self, at: Offset) -> u16 { u16(@bits_from(at, @width) & low_bits(@width)) }

// Stores a value, and returns the one that was there.
pub inline fn Packed.swap(edit self, at: Offset, value: u16) -> u16 {
  require u64(value) <= low_bits(@width)
  tested claim result == (old self).get(at) and @get(at) == value
  tested claim every other in max(at - 64, 0)..min(at + 65, entry_count) {
    other == at or @get(other) == (old self).get(other)
  }

  previous = @get(at)
  @flip(at, @width, previous ^ value)
  previous
}

// Stores a value in the entries from start up to end, a word at a time.
pub inline fn Packed.fill(edit self, start: Offset, end: Size, value: u16) {
  require start < end <= entry_count, u64(value) <= low_bits(@width)

  for at in start..end by per_word[@width - 1] {
    bit_count = min(end - at, per_word[@width - 1]) * @width
    current = @bits_from(at, bit_count)
    @flip(at, bit_count, (current ^ @repeated(value)) & (u64.max_value() >> (64 - bit_count)))
  }
}

// Calls visit with the entries from start up to end, as runs of a value and a length. A word's
// worth of equal entries is one run, and any others come singly, which is faster than finding where
// each short run ends.
pub inline fn Packed.each_run(self, start: Offset, end: Size, visit: fn(u16, u32)) {
  require start < end <= entry_count

  mask = low_bits(@width)
  for at in start..end by per_word[@width - 1] {
    length = min(end - at, per_word[@width - 1])
    var bits = @bits_from(at, length * @width)
    first = u16(bits & mask)
    if (bits ^ @repeated(first)).trailing_zeros() >= length * @width {
      visit(first, u32(length))
      continue
    }

    for _ in 0..length {
      visit(u16(bits & mask), 1)
      bits >>= @width
    }
  }
}

pub fn Packed.byte_size(self) -> Size { 8 * @words.size }

// Returns a word that has `bit_count` bits from an entry on. Any bits above those are junk.
inline fn Packed.bits_from(self, at: Offset, bit_count: Int) -> u64 {
  (word, shift) = locate(at, @width)
  bits = @words[word] >> shift

  // Few single entries straddle, so this branch is faster than always reading two words.
  if shift + bit_count > 64 { bits | (@words[word + 1] <<% (64 - shift)) } else { bits }
}

// Inverts the bits that are set in `flips`, among the `bit_count` from an entry on.
inline fn Packed.flip(edit self, at: Offset, bit_count: Int, flips: u64) {
  (word, shift) = locate(at, @width)
  @words[word] ^= flips <<% shift
  if shift + bit_count > 64 { @words[word + 1] ^= flips >> (64 - shift) }
}

// Returns a word with a value in each of its whole entries.
inline fn Packed.repeated(self, value: u16) -> u64 { u64(value) * ones[@width - 1] }

// Returns the word in which an entry starts, and its first bit there.
inline fn locate(at: Offset, width: Width) -> (Int, Int) {
  bit = at * width
  (bit >> 6, bit & 63)
}

inline fn low_bits(width: Width) -> u64 { (u64(1) << width) - 1 }
