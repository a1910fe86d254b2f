// Lemmas about where a packed array keeps its entries.
part of packed

proof fn entry_is_in_word(bytes: [u8], width: Width, at: Offset) {
  require bytes.size == width * (entry_count / 8) + padding
  claim entries_of(bytes, width)[at]
    == bits.part(bytes.load_le32(at * width / 8), at * width % 8, width)

  bits.load32_holds(bytes, at * width / 8)
}

proof fn flip_sets_bits(word: u32, shift: Int, width: Width, value: u16) {
  require 0 <= shift < 8, value <= bits.mask(width)

  spec flipped = word ^ (u32(bits.part(word, shift, width) ^ value) <<% shift)
  claim every k in 0..32 {
    has_bit(flipped, k)
      == if shift <= k < shift + width { has_bit(value, k - shift) } else { has_bit(word, k) }
  } by bits
}

proof fn one_entry_changes(before: [u8], after: [u8], width: Width, at: Offset, value: u16) {
  require before.size == width * (entry_count / 8) + padding, value <= bits.mask(width)
  require holds(after, at * width, value, width)
  require bits.same_outside(before, after, at * width, at * width + width)
  claim entries_of(after, width) == entries_of(before, width).with_item_at(at, value)

  bits.field_is_part(after, at * width, value, 0, width)
  prove bits.part(value, 0, width) == value by bits
  prove every other in 0..entry_count {
    if other != at {
      field(after, other * width, width) == field(before, other * width, width)
    }
  } by {
    bits.same_field(after, other * width, before, other * width, width)
  }
}

proof fn entries_fit(bytes: [u8], width: Width) {
  claim every at in 0..entry_count { entries_of(bytes, width)[at] <= bits.mask(width) }
}

proof fn packed_blocks_join(bytes: [u8], block: Block, width: NarrowWidth, count: Size) {
  require count % 8 == 0, bytes.size == count / 8 * width

  spec joined = bytes + block[..block_size / 8 * width]
  claim bits.fields(joined, width, count + block_size)
    == bits.fields(bytes, width, count) + bits.fields(block, width, block_size)

  bits.same_fields(bytes, 0, joined, 0, width, count)
  bits.same_fields(block, 0, joined, bytes.size, width, block_size)
}

// Whether a word has nothing above its four entries.
spec fn is_quad(word: u64, width: Width) -> Bool { (word >> (2 * width)) >> (2 * width) == 0 }

proof fn quad_is_in_word(bytes: [u8], width: Width, at: Offset) {
  require bytes.size == width * (entry_count / 8) + padding, at % 4 == 0

  spec word = bytes.load_le64(at * width / 8)
  spec shift = at * width % 8
  claim every k in 0..4 {
    bits.part(word >> shift, k * width, width) == entries_of(bytes, width)[at + k]
  } by {
    bits.load64_holds(bytes, at * width / 8)
    bits.field_is_part(bytes, (at + k) * width, word, shift + k * width, width)
    bits.part_of_shifted(word, shift, k * width, width)
  }
}

proof fn quads_pack(
  before: [u8],
  halfway: [u8],
  after: [u8],
  width: Width,
  group: Size,
  low: u64,
  high: u64,
) {
  spec start = group * width
  spec rest = if width % 2 == 0 { high } else { (low >> (4 * width - 4)) | (high <<% 4) }

  require group < entry_count / 8,
    is_quad(low, width),
    before.size == width * (entry_count / 8) + padding
  require halfway.size == before.size, after.size == before.size
  require halfway.load_le64(start) == low, every at in 0..start { halfway[at] == before[at] }
  require after.load_le64(start + width / 2) == rest,
    every at in 0..start + width / 2 { after[at] == halfway[at] }

  claim every at in 0..8 * group {
    entries_of(after, width)[at] == entries_of(before, width)[at]
  }

  claim every at in 8 * group..8 * group + 8 {
    entries_of(after, width)[at]
      == bits.part(if at % 8 < 4 { low } else { high }, at % 4 * width, width)
  }

  bits.same_fields(before, 0, after, 0, width, 8 * group)
  bits.load64_holds(halfway, start)
  bits.load64_holds(after, start + width / 2)
  bits.held_fields(after, 8 * group, low, width, 4)
  bits.held_fields(after, 8 * group + 4, high, width, 4)
}

proof fn same_bytes_make_same_tiles(bytes: [u8], width: Width, tile: Size) {
  spec start = 4 * tile * width

  require bytes.size == width * (entry_count / 8) + padding, tile < entry_count / tile_size - 1
  require bytes[start..start + 4 * width] == bytes[start + 4 * width..start + 8 * width]

  claim every at in tile * tile_size..(tile + 1) * tile_size {
    entries_of(bytes, width)[at] == entries_of(bytes, width)[at + tile_size]
  }

  bits.same_fields(bytes, start, bytes, start + 4 * width, width, tile_size)
}

proof fn both_fit(a: u64, b: u64, width: Width) {
  claim if a < 1 << width and b < 1 << width { (a | b) < 1 << width } by bits
}
