// Why a layer's runs can be counted without writing them, and why each form reads back.
part of layers

// Returns how many runs there are from a voxel on.
spec fn runs_left(layer: [u16], at: Int) -> Int {
  decreases layer.size - at
  require 0 <= at < layer.size

  if at == layer.size - 1 { return 1 }
  Int(layer[at + 1] != layer[at]) + runs_left(layer, at + 1)
}

proof fn runs_have_size(layer: [u16], at: Int) {
  decreases layer.size - at
  require 0 <= at < layer.size
  claim runs_from(layer, at).size == 4 * runs_left(layer, at)

  if at + 1 < layer.size { runs_have_size(layer, at + 1) }
}

// Whether some bytes have the run that starts at a voxel, and then the rest of the layer's.
spec fn is_run_at(bytes: [u8], at: Int, layer: [u16], start: Int) -> Bool {
  require 0 <= start < layer.size

  end = run_end(layer, start)
  0 <= at <= bytes.size - 4
    and bytes.load_le16(at) == layer[start]
    and bytes.load_le16(at + 2) == end - start
    and appears_at(bytes, runs_from(layer, end), at + 4)
    and runs_from(layer, start).size == 4 + runs_from(layer, end).size
}

proof fn first_run_reads_back(bytes: [u8], at: Int, layer: [u16], start: Int) {
  require 0 <= start < layer.size, layer.size == layer_size
  require appears_at(bytes, runs_from(layer, start), at)
  claim is_run_at(bytes, at, layer, start)
}

// Whether a word has just a few of a layer's packed bits, from a position on.
spec fn is_pending(word: u64, count: Int, layer: [u16], width: Width, position: Int) -> Bool {
  every k in 0..64 {
    has_bit(word, k) == (k < count and packed_bit(layer, width, position + k))
  }
}

proof fn one_more_index(word: u64, count: Int, layer: [u16], width: Width, at: Int) {
  require 0 <= count < 32, 0 <= at < layer.size, layer[at] < 1 << width
  require is_pending(word, count, layer, width, at * width - count)
  claim is_pending(
    word | (u64(layer[at]) <<% count),
    count + width,
    layer,
    width,
    at * width - count,
  )

  joined_word_has_bits(word, count, layer[at], width)
}

proof fn joined_word_has_bits(word: u64, count: Int, index: u16, width: Width) {
  require 0 <= count < 32, index < 1 << width
  claim every k in 0..64 {
    has_bit(word | (u64(index) <<% count), k)
      == (has_bit(word, k) or (count <= k < count + width and has_bit(index, k - count)))
  } by bits
}

proof fn index_has_bits(layer: [u16], width: Width, at: Int) {
  require 0 <= at < layer.size
  claim every position in at * width..at * width + width {
    packed_bit(layer, width, position) == has_bit(layer[at], position - at * width)
  }
}

proof fn one_more_word(word: u64, count: Int, layer: [u16], width: Width, at: Int) {
  require 32 <= count < 64, 0 <= at, at + 4 <= 128 * width
  require is_pending(word, count, layer, width, 8 * at)

  spec packed = packed_form(layer, width)
  claim packed[..at + 4] == packed[..at] + four_bytes(u32.wrap(word))
  claim is_pending(word >> 32, count - 32, layer, width, 8 * at + 32)

  word_has_bytes(word)
  prove every n in 0..4 { packed[at + n] == four_bytes(u32.wrap(word))[n] } by {
    bits.same_bits(packed[at + n], u8.wrap(u32.wrap(word) >> (8 * n)))
  }
}

proof fn word_has_bytes(word: u64) {
  claim every n in 0..4 {
    every k in 0..8 {
      has_bit(u8.wrap(u32.wrap(word) >> (8 * n)), k) == has_bit(word, 8 * n + k)
    }
  } by bits

  claim every k in 0..64 { has_bit(word >> 32, k) == (k < 32 and has_bit(word, k + 32)) } by bits
}

proof fn index_reads_back(bytes: [u8], layer: [u16], width: Width, at: Int) {
  require fits(layer, width), 0 <= at < layer_size, appears_at(bytes, packed_form(layer, width), 0)
  claim bits.field(bytes, at * width, width) == layer[at]

  index_has_bits(layer, width, at)
  bits.field_is_part(bytes, at * width, layer[at], 0, width)
}

proof fn index_is_in_word(bytes: [u8], bit: Int, width: Width) {
  require 0 <= bit, bit / 8 + 4 <= bytes.size
  claim bits.field(bytes, bit, width) == bits.part(bytes.load_le32(bit / 8), bit % 8, width)

  bits.load32_holds(bytes, bit / 8)
  bits.field_is_part(bytes, bit, bytes.load_le32(bit / 8), bit % 8, width)
}
