// Lemmas about where a packed array keeps its entries.
part of packed

proof fn zeros_have_no_bits(bytes: [u8], width: Width) {
  require every byte in bytes { byte == 0 }
  claim every entry in entries_of(bytes, width) { entry == 0 }

  prove every at in 0..entry_count { field(bytes, at * width, width) == 0 } by {
    zero_has_no_bits()
    bits.field_has_bits(bytes, at * width, width)
    bits.same_bits(field(bytes, at * width, width), 0)
  }
}

proof fn entry_is_in_word(bytes: [u8], width: Width, at: Offset) {
  require bytes.size == width * (entry_count / 8) + padding
  claim entries_of(bytes, width)[at]
    == bits.part(bytes.load_le32(at * width / 8), at * width % 8, width)

  bits.load32_holds(bytes, at * width / 8)
  bits.field_is_part(bytes, at * width, bytes.load_le32(at * width / 8), at * width % 8, width)
}

proof fn flip_sets_bits(word: u32, shift: Int, width: Width, value: u16) {
  require 0 <= shift < 8, value <= bits.mask(width)

  spec flipped = word ^ (u32(bits.part(word, shift, width) ^ value) <<% shift)
  claim every k in 0..32 {
    has_bit(flipped, k)
      == if shift <= k < shift + width { has_bit(value, k - shift) } else { has_bit(word, k) }
  } by bits
}

proof fn one_entry_changes(before: [u8], after: [u8], width: Width, at: Offset, value: u16) {
  require before.size == width * (entry_count / 8) + padding, value <= bits.mask(width)
  require holds(after, at * width, value, width)
  require bits.same_outside(before, after, at * width, at * width + width)
  claim entries_of(after, width) == entries_of(before, width).with_item_at(at, value)

  bits.field_is_part(after, at * width, value, 0, width)
  prove bits.part(value, 0, width) == value by bits
  prove every other in 0..entry_count {
    if other != at {
      field(after, other * width, width) == field(before, other * width, width)
    }
  } by {
    prove other * width + width <= at * width or at * width + width <= other * width
    bits.same_field(after, other * width, before, other * width, width)
  }
}
