// What the proofs of packing know about bits. None of this is compiled.
//
// Bytes are read as one row of bits, lowest first. A field is the number in a few of those bits.

spec fn byte_at(bytes: [u8], at: Int) -> u8 {
  if 0 <= at < bytes.size { bytes[at] } else { 0 }
}

pub spec fn bit(bytes: [u8], position: Int) -> Bool {
  has_bit(byte_at(bytes, position / 8), position % 8)
}

pub spec fn mask(size: Int) -> u64 {
  require 0 <= size <= 32

  (u64(1) <<% size) -% 1
}

// The number in some of a word's bits.
pub spec fn part(word: u64, start: Int, size: Int) -> u16 {
  require 0 <= start < 64, 0 <= size <= 16

  u16.wrap((word >> start) & mask(size))
}

pub spec fn field(bytes: [u8], position: Int, size: Int) -> u16 {
  opaque

  require 0 <= position, 0 <= size <= 16

  at = position / 8
  word = u64(byte_at(bytes, at))
    | (u64(byte_at(bytes, at + 1)) <<% 8)
    | (u64(byte_at(bytes, at + 2)) <<% 16)
  part(word, position % 8, size)
}

// The first few fields, when they all have one width.
pub spec fn fields(bytes: [u8], width: Int, count: Int) -> List<u16> {
  opaque

  require 0 <= width <= 16, count >= 0
  claim result.size == count
  claim every at in 0..count { result[at] == field(bytes, at * width, width) }

  range_list(0, count).map(at => field(bytes, at * width, width))
}

// Whether some bits of a row, from a position on, are the lowest of a word.
pub spec fn holds(bytes: [u8], position: Int, word: u64, size: Int) -> Bool {
  every at in position..position + size { bit(bytes, at) == has_bit(word, at - position) }
}

pub proof fn same_bits(a: u16, b: u16) {
  require every k in 0..16 { has_bit(a, k) == has_bit(b, k) }
  claim a == b by bits
}

pub proof fn field_has_bits(bytes: [u8], position: Int, size: Int) {
  require 0 <= position, 0 <= size <= 16
  claim every k in 0..16 {
    has_bit(field(bytes, position, size), k) == (k < size and bit(bytes, position + k))
  }
}

pub proof fn field_is_part(bytes: [u8], position: Int, word: u64, start: Int, size: Int) {
  require 0 <= position, 0 <= start < 64, 0 <= size <= 16
  require every k in 0..size { bit(bytes, position + k) == has_bit(word, start + k) }
  claim field(bytes, position, size) == part(word, start, size)

  same_bits(field(bytes, position, size), part(word, start, size))
}

pub proof fn same_field(a: [u8], a_position: Int, b: [u8], b_position: Int, size: Int) {
  require 0 <= a_position, 0 <= b_position, 0 <= size <= 16
  require every k in 0..size { bit(a, a_position + k) == bit(b, b_position + k) }
  claim field(a, a_position, size) == field(b, b_position, size)

  field_has_bits(a, a_position, size)
  field_has_bits(b, b_position, size)
  same_bits(field(a, a_position, size), field(b, b_position, size))
}

proof fn byte_has_bits(word: u64) {
  claim every k in 0..64 { has_bit(word, k) == has_bit(byte_of(word, k / 8), k % 8) } by bits
}

pub proof fn load64_holds(bytes: [u8], at: Int) {
  require 0 <= at, at + 8 <= bytes.size
  claim holds(bytes, 8 * at, bytes.load_le64(at), 64)

  loaded_word_has_bytes(bytes, at)
  byte_has_bits(bytes.load_le64(at))
}

pub proof fn load32_holds(bytes: [u8], at: Int) {
  require 0 <= at, at + 4 <= bytes.size
  claim holds(bytes, 8 * at, bytes.load_le32(at), 32)
  prove every k in 0..4 { byte_of(bytes.load_le32(at), k) == bytes[at + k] }

  byte_has_bits(bytes.load_le32(at))
}

// Whether two rows have the same bits, apart from those in a range.
pub spec fn same_outside(a: [u8], b: [u8], from: Int, to: Int) -> Bool {
  a.size == b.size and every at in 0..8 * a.size { from <= at < to or bit(a, at) == bit(b, at) }
}

pub proof fn store32_holds(before: [u8], after: [u8], at: Int, word: u32) {
  require 0 <= at, at + 4 <= after.size, before.size == after.size, after.load_le32(at) == word
  require every k in 0..after.size { at <= k < at + 4 or after[k] == before[k] }
  claim holds(after, 8 * at, word, 32) and same_outside(before, after, 8 * at, 8 * at + 32)

  load32_holds(after, at)
}

// Bytes that are the same have the same fields.
pub proof fn same_fields(a: [u8], a_start: Int, b: [u8], b_start: Int, width: Int, count: Int) {
  require 0 <= a_start, 0 <= b_start, 0 <= width <= 16, 0 <= count
  require every at in 0..(count * width + 7) / 8 {
    byte_at(a, a_start + at) == byte_at(b, b_start + at)
  }

  claim every n in 0..count {
    field(a, 8 * a_start + n * width, width) == field(b, 8 * b_start + n * width, width)
  } by {
    same_field(a, 8 * a_start + n * width, b, 8 * b_start + n * width, width)
  }
}

pub proof fn part_of_shifted(word: u64, shift: Int, start: Int, size: Int) {
  require 0 <= shift, 0 <= start, shift + start < 64, 0 <= size <= 16
  claim part(word >> shift, start, size) == part(word, shift + start, size) by bits
}

// A word that's held from the start of a field on has the next few fields.
pub proof fn held_fields(bytes: [u8], first: Int, word: u64, width: Int, count: Int) {
  require 0 <= first, 0 <= width <= 16, count * width <= 64
  require holds(bytes, first * width, word, count * width)
  claim every n in first..first + count {
    field(bytes, n * width, width) == part(word, (n - first) * width, width)
  } by {
    field_is_part(bytes, n * width, word, (n - first) * width, width)
  }
}

pub proof fn and_has_bits(a: u32, b: u32) {
  claim every k in 0..32 { has_bit(a & b, k) == (has_bit(a, k) and has_bit(b, k)) } by bits
}

pub proof fn lowest_bit_clears(word: u32) {
  require word != 0

  spec lowest = word.trailing_zeros()
  claim lowest < 32 and has_bit(word, lowest) by bits
  claim every k in 0..32 {
    has_bit(word & (word -% 1), k) == (has_bit(word, k) and k != lowest)
  } by bits
}
