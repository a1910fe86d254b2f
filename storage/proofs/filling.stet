// Lemmas about filling a strip a word at a time.
part of packed

spec fn bit_in(words: [u32], at: Int) -> Bool {
  0 <= at < 32 * words.size and has_bit(words[at / 32], at % 32)
}

// Whether a word has just some bits of a value that's repeated without end, from a position on.
spec fn repeats(word: u64, size: Int, value: u16, width: Width, from: Int) -> Bool {
  every k in 0..64 {
    has_bit(word, k) == (k < size and has_bit(value, (from + k) % width))
  }
}

proof fn one_more_copy(word: u64, size: Int, value: u16, width: Width, from: Size, copies: Int) {
  require 0 <= size < 32, value <= bits.mask(width), from + size == copies * width
  require repeats(word, size, value, width, from)
  claim repeats(word | (u64(value) <<% size), size + width, value, width, from)

  appending_has_bits(word, size, value, width)
}

proof fn appending_has_bits(word: u64, size: Int, value: u16, width: Width) {
  require 0 <= size < 32, value <= bits.mask(width)
  claim every k in 0..64 {
    has_bit(word | (u64(value) <<% size), k)
      == (has_bit(word, k) or (size <= k < size + width and has_bit(value, k - size)))
  } by bits
}

proof fn carry_clears_run(lanes: u64) {
  require 0 < lanes < 1 << 32

  spec start = lanes.trailing_zeros()
  spec carried = lanes +% (u64(1) <<% start)
  spec end = carried.trailing_zeros()
  claim start < end <= 32 and lanes & carried < 1 << 32 by bits
  claim every lane in 0..32 {
    has_bit(lanes, lane) == (has_bit(lanes & carried, lane) or start <= lane < end)
  } by bits

  claim every lane in 0..32 { not (has_bit(lanes & carried, lane) and lane < end) } by bits
}

proof fn lanes_of_range(start: Size, end: Size, width: Width) {
  claim every at in 0..32 * width {
    at / width < 32 and (start * width <= at < end * width) == (start <= at / width < end)
  }
}

spec fn word_of(bytes: [u8], width: Width, tile: Int, word: Int) -> u32 {
  opaque
  at = 4 * (tile * width + word)
  if 0 <= at <= bytes.size - 4 { bytes.load_le32(at) } else { 0 }
}

proof fn one_word_changes(before: [u8], after: [u8], width: Width, tile: Size, word: Size) {
  spec byte = 4 * (tile * width + word)

  require word < width, byte + 4 <= after.size, after.size == before.size
  require every at in 0..after.size { byte <= at < byte + 4 or after[at] == before[at] }

  claim word_of(before, width, tile, word) == before.load_le32(byte)
  claim word_of(after, width, tile, word) == after.load_le32(byte)
  claim every t in 0..entry_count / tile_size {
    every w in 0..width {
      (t == tile and w == word) or word_of(after, width, t, w) == word_of(before, width, t, w)
    }
  }
}

spec fn blend(word: u32, mask: u32, filled: u32) -> u32 { (word & ~mask) | (mask & filled) }

// Whether a fill has done the first few words all along a strip, and the next one up to a tile.
spec fn is_filled_to(
  before: [u8],
  after: [u8],
  width: Width,
  strip: Strip,
  masks: [u32; 16],
  filled: [u32; 16],
  word: Int,
  tile: Int,
) -> Bool {
  every t in 0..entry_count / tile_size {
    every w in 0..width {
      was = word_of(before, width, t, w)
      is_done =
        strip.first <= t < strip.first + strip.tiles and (w < word or (w == word and t < tile))
      word_of(after, width, t, w) == if is_done { blend(was, masks[w], filled[w]) } else { was }
    }
  }
}

proof fn empty_mask_keeps_words(filled: u32) {
  claim every word: u32 { blend(word, 0, filled) == word }
}

proof fn blend_has_bits(word: u32, mask: u32, filled: u32) {
  claim every k in 0..32 {
    has_bit(blend(word, mask, filled), k)
      == has_bit(if has_bit(mask, k) { filled } else { word }, k)
  } by bits
}

proof fn bit_is_in_tile(bytes: [u8], width: Width, tile: Size, at: Size) {
  require bytes.size == width * (entry_count / 8) + padding,
    tile < entry_count / tile_size,
    at < 32 * width
  claim bit(bytes, 32 * tile * width + at) == has_bit(word_of(bytes, width, tile, at / 32), at % 32)

  bits.load32_holds(bytes, 4 * (tile * width + at / 32))
}

proof fn words_fill_strip(
  before: [u8],
  after: [u8],
  width: Width,
  strip: Strip,
  masks: [u32; 16],
  filled: [u32; 16],
  value: u16,
) {
  require before.size == width * (entry_count / 8) + padding,
    after.size == before.size,
    value <= bits.mask(width)
  require every at in 0..32 * width { bit_in(masks, at) == has_bit(strip.lanes, at / width) }
  require every at in 0..32 * width { bit_in(filled, at) == has_bit(value, at % width) }
  require is_filled_to(before, after, width, strip, masks, filled, width, strip.first)
  claim every at in 0..entry_count {
    entries_of(after, width)[at]
      == if strip.covers(at) { value } else { entries_of(before, width)[at] }
  } by {
    (tile, lane) = (at / tile_size, at % tile_size)
    prove every k in 0..width {
      bit(after, at * width + k)
        == if strip.covers(at) { has_bit(value, k) } else { bit(before, at * width + k) }
    } by {
      inner = lane * width + k
      prove 0 <= inner < 32 * width and inner / width == lane and inner % width == k

      bit_is_in_tile(after, width, tile, inner)

      // The mask chooses, bit by bit, between the old word and the filled one.
      blend_has_bits(
        word_of(before, width, tile, inner / 32),
        masks[inner / 32],
        filled[inner / 32],
      )
    }

    if strip.covers(at) {
      bits.field_is_part(after, at * width, value, 0, width)
      prove bits.part(value, 0, width) == value by bits
    } else {
      bits.same_field(after, at * width, before, at * width, width)
    }
  }
}
