// An array of small numbers, packed into 64-bit words with no bits wasted.
//
// Entry i takes `width` bits from bit i * width on, lowest bit first, so it may straddle two words.

// Every array has as many entries as sixteen bits can tell apart.
pub const entry_count = 1 << 16

pub type Width = Int where 1 <= it <= 16
pub type Offset = Int where 0 <= it < entry_count

pub type Packed { pub readonly width: Width, words: List<u64> }
  where words.size == width * (entry_count / 64)

pub fn Packed.zeros(width: Width) -> Packed {
  Packed { width, words: List.filled(width * (entry_count / 64), u64(0)) }
}

pub fn Packed.filled_by(width: Width, value_at: fn(Offset) -> u16) -> Packed {
  Packed.from_quads(width, at => quad_of(width, k => value_at(at + k)))
}

// Returns an array of another width, whose entries are this one's after `convert`.
pub fn Packed.repacked(self, width: Width, convert: fn(u16) -> u16) -> Packed {
  mask = low_bits(@width)
  Packed.from_quads(width, at => {
    quad = @bits_from(at, 4)
    quad_of(width, k => convert(u16((quad >> (k * @width)) & mask)))
  })
}

// A quad is four entries side by side. One always fits in a word, so bulk work moves entries a quad
// at a time.
inline fn quad_of(width: Width, value: fn(Int) -> u16) -> u64 {
  (a, b, c, d) = (u64(value(0)), u64(value(1)), u64(value(2)), u64(value(3)))
  if (a | b | c | d) > low_bits(width) { panic("a value is too wide for its array") }
  a | (b <<% width) | ((c | (d <<% width)) <<% (2 * width))
}

inline fn Packed.from_quads(width: Width, quad_at: fn(Offset) -> u64) -> Packed {
  var words = List<u64>(), pending = u64(0), pending_bits = 0
  words.reserve_exact(width * (entry_count / 64))
  for at in 0..entry_count by 4 {
    quad = quad_at(at)
    pending |= quad <<% pending_bits
    pending_bits += 4 * width
    if pending_bits >= 64 {
      words.push(pending)
      pending_bits -= 64
      pending = if pending_bits == 0 { 0 } else { quad >> (4 * width - pending_bits) }
    }
  }

  Packed { width, words }
}

pub inline fn Packed.get(self, at: Offset) -> u16 { u16(@bits_from(at, 1) & low_bits(@width)) }

// Stores a value, and returns the one that was there.
pub inline fn Packed.swap(edit self, at: Offset, value: u16) -> u16 {
  require u64(value) <= low_bits(@width)
  tested claim result == (old self).get(at) and @get(at) == value
  tested claim every other in max(at - 64, 0)..min(at + 65, entry_count) {
    other == at or @get(other) == (old self).get(other)
  }

  (word, shift) = locate(at, @width)
  previous = @get(at)
  flips = u64(previous ^ value)
  @words[word] ^= flips <<% shift
  if shift + @width > 64 { @words[word + 1] ^= flips >> (64 - shift) }
  previous
}

pub fn Packed.byte_size(self) -> Size { 8 * @words.size }

// Returns a word whose low bits are `count` entries. The bits above those may be anything.
inline fn Packed.bits_from(self, at: Offset, count: Int) -> u64 {
  (word, shift) = locate(at, @width)
  bits = @words[word] >> shift

  // Few single entries straddle, so this branch is faster than always reading two words.
  if shift + count * @width > 64 { bits | (@words[word + 1] <<% (64 - shift)) } else { bits }
}

// Returns the word in which an entry starts, and its first bit there.
inline fn locate(at: Offset, width: Width) -> (Int, Int) {
  bit = at * width
  (bit >> 6, bit & 63)
}

inline fn low_bits(width: Width) -> u64 { (u64(1) << width) - 1 }
