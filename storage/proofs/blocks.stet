// Lemmas about packing and unpacking one group of eight entries, and about tallies.
part of blocks

proof fn spread_has_parts(word: u64, width: NarrowWidth) {
  claim every k in 0..8 {
    byte_of(spread(word, width), k) == bits.part(word, k * width, width)
  }
}

proof fn wanted_has_lanes(word: u64, lanes: u32, quarter: Int) {
  require 0 <= quarter < 4
  claim every k in 0..8 {
    byte_of(word & (spread(u64(lanes) >> (8 * quarter), 1) *% 0xff), k)
      == if has_bit(lanes, 8 * quarter + k) { byte_of(word, k) } else { 0 }
  } by bits
}

spec fn is_unpacked(word: u64, packed: [u8], width: NarrowWidth, lanes: u32, group: Int) -> Bool {
  require 0 <= group

  every at in 8 * group..8 * group + 8 {
    byte_of(word, at - 8 * group) == unpacked(packed, width, lanes, at)
  }
}

proof fn group_unpacks(packed: [u8], width: NarrowWidth, lanes: u32, group: Size) {
  require group * width + 8 <= packed.size

  spec word = packed.load_le64(group * width)
  spec wanted = spread(u64(lanes) >> (8 * (group % 4)), 1) *% 0xff
  claim is_unpacked(spread(word, width) & wanted, packed, width, lanes, group)

  bits.load64_holds(packed, group * width)
  spread_has_parts(word, width)
  wanted_has_lanes(spread(word, width), lanes, group % 4)
  prove every at in 8 * group..8 * group + 8 {
    field(packed, at * width, width) == bits.part(word, (at - 8 * group) * width, width)
  } by {
    bits.field_is_part(packed, at * width, word, (at - 8 * group) * width, width)
  }
}

// Whether each of a word's bytes fits in a width.
spec fn fits(word: u64, width: NarrowWidth) -> Bool {
  word & ~(bits.mask(width) *% 0x0101_0101_0101_0101) == 0
}

proof fn squeeze_has_bytes(word: u64, width: NarrowWidth) {
  require fits(word, width)
  claim every k in 0..8 {
    bits.part(squeeze(word, width), k * width, width) == byte_of(word, k)
  }
}

proof fn group_packs(entries: Block, before: Block, after: Block, width: NarrowWidth, group: Int) {
  require 0 <= group < group_count, fits(entries.load_le64(8 * group), width)
  require after.load_le64(group * width) == squeeze(entries.load_le64(8 * group), width)
  require every at in 0..group * width { after[at] == before[at] }
  require every at in 0..8 * group { field(before, at * width, width) == entries[at] }
  claim every at in 0..8 * group + 8 { field(after, at * width, width) == entries[at] }

  word = entries.load_le64(8 * group)
  bits.same_fields(before, 0, after, 0, width, 8 * group)
  bits.load64_holds(after, group * width)
  squeeze_has_bytes(word, width)
  loaded_word_has_bytes(entries, 8 * group)
  prove every at in 8 * group..8 * group + 8 { field(after, at * width, width) == entries[at] } by {
    bits.field_is_part(after, at * width, squeeze(word, width), (at - 8 * group) * width, width)
  }
}

spec fn has_shares_below(shares: [Share], entries: [u8], end: Int) -> Bool {
  every share in shares { share.count > 0 and entries.has(share.value) }
    and every at in 0..shares.size { shares[at].value >= at }
    and every value: u8 {
      total(shares, value) == if value < end { entries.count_of(value) } else { 0 }
    }
}

proof fn small_bytes_fit(block: Block, at: Size, width: NarrowWidth) {
  require at + 8 <= block_size, every k in at..at + 8 { block[k] < 1 << width }
  claim fits(block.load_le64(at), width)
}
