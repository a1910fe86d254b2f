// An array of small numbers, packed with no bits wasted.
//
// Entry i takes `width` bits from bit i * width on, lowest bit first. A word can be loaded from any
// byte, so an entry is always inside one, and reading or writing it takes no branch.

import ./blocks { Block, NarrowWidth, block_size, low_bits }

// Every array has as many entries as sixteen bits can tell apart.
pub const entry_count = 1 << 16

pub type Width = Int where 1 <= it <= 16
pub type Offset = Int where 0 <= it < entry_count

// These bytes follow the last entry, so that a whole word can be loaded there too.
const padding = 8

// For each width from 1 up, how many entries fit in a word wherever they start in its first byte,
// and a word with a 1 in each of those.
const per_word: List<Int> = List.filled_by(16, i => 57 / (i + 1))

const ones: List<u64> = List.filled_by(16, i => {
  List.filled_by(per_word[i], k => u64(1) << (k * (i + 1))).sum()
})

pub type Packed { pub readonly width: Width, bytes: List<u8> }
  where bytes.size == width * (entry_count / 8) + padding

pub fn Packed.zeros(width: Width) -> Packed {
  Packed { width, bytes: List.filled(width * (entry_count / 8) + padding, u8(0)) }
}

pub fn Packed.filled_by(width: Width, value_at: fn(Offset) -> u16) -> Packed {
  Packed.from_quads(width, at => quad_of(width, k => value_at(at + k)))
}

// Builds an array of up to eight bits from its blocks, which `fill` is asked for in order.
pub fn Packed.from_blocks(width: NarrowWidth, fill: fn(Offset, edit Block)) -> Packed {
  var packed = Packed.zeros(width), block: Block = [0; block_size]
  for start in 0..entry_count by block_size {
    fill(start, edit block)
    blocks.pack(edit block, width, edit packed.bytes[start / 8 * width..])
  }

  packed
}

// Unpacks a block of entries, from an array of up to eight bits.
pub fn Packed.unpack(self, start: Offset, edit block: Block) {
  require start % block_size == 0

  blocks.unpack(@bytes[start / 8 * @width..], @width, edit block)
}

// Returns an array of another width, in which each entry is replaced with its item in a table.
pub fn Packed.repacked(self, width: Width, table: [u16]) -> Packed {
  if max(width, @width) > 8 {
    mask = low_bits(@width)
    return Packed.from_quads(width, at => {
      quad = @bits_from(at)
      quad_of(width, k => table[Int((quad >> (k * @width)) & mask)])
    })
  }

  var narrow_table = [u8(0); 256], changes_entries = false
  for entry, value in table.first_items(1 << @width) {
    narrow_table[entry] = u8(value)
    if value != entry { changes_entries = true }
  }

  Packed.from_blocks(width, (start, edit block) => {
    @unpack(start, edit block)
    if changes_entries { blocks.convert(edit block, @width, narrow_table) }
  })
}

// A quad is four entries side by side. One always fits in a word, so bulk work moves entries a quad
// at a time.
inline fn quad_of(width: Width, value: fn(Int) -> u16) -> u64 {
  (a, b, c, d) = (u64(value(0)), u64(value(1)), u64(value(2)), u64(value(3)))
  if (a | b | c | d) > low_bits(width) { panic("a value is too wide for its array") }
  a | (b <<% width) | ((c | (d <<% width)) <<% (2 * width))
}

inline fn Packed.from_quads(width: Width, quad_at: fn(Offset) -> u64) -> Packed {
  var packed = Packed.zeros(width)
  for group in 0..entry_count / 8 {
    (low, high) = (quad_at(8 * group), quad_at(8 * group + 4))
    packed.bytes.store_le64(group * width, low)

    // With an odd width, the two quads share a byte.
    rest = if width % 2 == 0 { high } else { (low >> (4 * width - 4)) | (high << 4) }
    packed.bytes.store_le64(group * width + width / 2, rest)
  }

  packed
}

pub inline fn Packed.get(self, at: Offset) -> u16 {
  (byte, shift) = locate(at, @width)
  u16(u64(@bytes.load_le32(byte) >> shift) & low_bits(@width))
}

// Stores a value, and returns the one that was there.
pub inline fn Packed.swap(edit self, at: Offset, value: u16) -> u16 {
  require u64(value) <= low_bits(@width)
  tested claim result == (old self).get(at) and @get(at) == value
  tested claim every other in max(at - 64, 0)..min(at + 65, entry_count) {
    other == at or @get(other) == (old self).get(other)
  }

  (byte, shift) = locate(at, @width)
  word = @bytes.load_le32(byte)
  previous = u16(u64(word >> shift) & low_bits(@width))
  @bytes.store_le32(byte, word ^ (u32(previous ^ value) << shift))
  previous
}

// Stores a value in the entries from start up to end, a word at a time.
pub inline fn Packed.fill(edit self, start: Offset, end: Size, value: u16) {
  require start < end <= entry_count, u64(value) <= low_bits(@width)

  for at in start..end by per_word[@width - 1] {
    bit_count = min(end - at, per_word[@width - 1]) * @width
    current = @bits_from(at)
    @flip(at, (current ^ @repeated(value)) & (u64.max_value() >> (64 - bit_count)))
  }
}

// Calls visit with the entries from start up to end, as runs of a value and a length. A word's
// worth of equal entries is one run, and any others come singly, which is faster than finding where
// each short run ends.
pub inline fn Packed.each_run(self, start: Offset, end: Size, visit: fn(u16, u32)) {
  require start < end <= entry_count

  mask = low_bits(@width)
  for at in start..end by per_word[@width - 1] {
    length = min(end - at, per_word[@width - 1])
    var bits = @bits_from(at)
    first = u16(bits & mask)
    if (bits ^ @repeated(first)).trailing_zeros() >= length * @width {
      visit(first, u32(length))
      continue
    }

    for _ in 0..length {
      visit(u16(bits & mask), 1)
      bits >>= @width
    }
  }
}

pub fn Packed.byte_size(self) -> Size { @bytes.size }

// Returns a word that has at least 57 bits from an entry on.
inline fn Packed.bits_from(self, at: Offset) -> u64 {
  (byte, shift) = locate(at, @width)
  @bytes.load_le64(byte) >> shift
}

// Inverts the bits that are set in `flips`, among the 57 from an entry on.
inline fn Packed.flip(edit self, at: Offset, flips: u64) {
  (byte, shift) = locate(at, @width)
  @bytes.store_le64(byte, @bytes.load_le64(byte) ^ (flips << shift))
}

// Returns a word with a value in each of its whole entries.
inline fn Packed.repeated(self, value: u16) -> u64 { u64(value) * ones[@width - 1] }

// Returns the byte in which an entry starts, and its first bit there.
inline fn locate(at: Offset, width: Width) -> (Int, Int) {
  bit = at * width
  (bit >> 3, bit & 7)
}
