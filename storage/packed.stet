// An array of small numbers, packed with no bits wasted.
//
// Entry i takes `width` bits from bit i * width on, lowest bit first. A word can be loaded from any
// byte, so an entry is always inside one, and reading or writing it takes no branch. At a width
// of 0, every entry is 0 and there's only the padding.

part proofs/filling, proofs/packed

import ./bits { bit, field, holds }
import ./blocks { Block, NarrowWidth, bits_between, block_size, low_bits, tile_size }

// Every array has as many entries as sixteen bits can tell apart.
pub const entry_count = 1 << 16

pub type Width = Int where 0 <= it <= 16
pub type Offset = Int where 0 <= it < entry_count

// These bytes follow the last entry, so that a whole word can be loaded there too.
const padding = 8

// Some tiles in a row, from tile number `first`, and a bit for each entry that's meant in them all.
pub data Strip {
  first: Int where 0 <= it < entry_count / tile_size,
  tiles: Int where 1 <= it <= block_size / tile_size,
  lanes: u32,
}

pub fn Strip.entry_count(self) -> Int { @tiles * @lanes.count_ones() }

pub spec fn Strip.start(self) -> Int { @first * tile_size }

pub spec fn Strip.end(self) -> Int { (@first + @tiles) * tile_size }

pub spec fn Strip.covers(self, at: Int) -> Bool {
  @start() <= at < @end() and has_bit(@lanes, at % tile_size)
}

pub spec fn is_covered(strips: [Strip], at: Int) -> Bool {
  any strip in strips { strip.covers(at) }
}

// Whether no strip overlaps another, or goes past an offset.
pub spec fn are_in_order(strips: [Strip], end: Int) -> Bool {
  every j in 0..strips.size {
    strips[j].end() <= end and every i in 0..j { strips[i].end() <= strips[j].start() }
  }
}

pub type Packed { pub readonly width: Width, bytes: List<u8> }
  where bytes.size == width * (entry_count / 8) + padding

// The entries as a plain list, which the claims are about.
pub spec fn Packed.entries(self) -> List<u16> { entries_of(@bytes, @width) }

spec fn entries_of(bytes: [u8], width: Width) -> List<u16> {
  bits.fields(bytes, width, entry_count)
}

pub fn Packed.zeros(width: Width) -> Packed {
  claim result.width == width
  claim every entry in result.entries() { entry == 0 }

  Packed { width, bytes: List.filled(width * (entry_count / 8) + padding, u8(0)) }
}

// Builds an array of up to eight bits from its blocks, which it's given in order.
pub type Packer { pub readonly width: NarrowWidth, bytes: List<u8>, count: Size }
  claim @count % 8 == 0 and @bytes.size == @count / 8 * @width

pub spec fn Packer.entries(self) -> List<u16> { bits.fields(@bytes, @width, @count) }

pub fn Packer.new(width: NarrowWidth) -> Packer {
  claim result.width == width and result.entries() == []

  var bytes = List<u8>()
  bytes.reserve_exact(width * (entry_count / 8) + padding)
  Packer { width, bytes, count: 0 }
}

// This uses the block as scratch space.
pub fn Packer.add(edit self, edit block: Block) {
  proved require @count < entry_count and every entry in block { entry < 1 << @width }
  claim never panics
  claim @width == old @width
  claim @entries() == (old self).entries() + (old block).map(entry => u16(entry))

  blocks.pack(edit block, @width)
  @bytes.extend(block[..block_size / 8 * @width])
  @count += block_size
  proof packed_blocks_join(old @bytes, block, @width, old @count)
}

pub fn Packer.finish(take self) -> Packed {
  require @count == entry_count
  claim result.width == old @width and result.entries() == (old self).entries()

  @bytes.grow_by(padding, 0)
  Packed { width: @width, bytes: take @bytes }
}

// Unpacks a block of entries, from an array of up to eight bits.
fn Packed.unpack(self, start: Offset, edit block: Block) {
  require start % block_size == 0
  proved require @width <= 8
  claim never panics
  claim every at in 0..block_size { block[at] == @entries()[start + at] }

  blocks.unpack(@bytes[start / 8 * @width..], @width, u32.max_value(), edit block)
}

// Whether this is an entry's item in a table. Nothing is promised for an entry past the table's
// end.
pub spec fn is_item<T: Exact>(item: T, table: [T], entry: u16) -> Bool {
  entry >= table.size or identical(item, table[entry])
}

// For each entry in a block, stores its item in a table.
pub fn Packed.look_up(self, start: Offset, table: [u32], edit items: [u32; block_size]) {
  require start % block_size == 0, table.size <= 1 << @width
  proved require every entry in @entries() { entry < table.size }
  claim never panics
  claim every at in 0..block_size { is_item(items[at], table, @entries()[start + at]) }

  if @width > 8 {
    for at in 0..block_size by 4 {
      quad = @quad_at(start + at)
      for k in 0..4 { items[at + k] = table[entry_of(quad, k, @width)] }
    }

    return
  }

  var block: Block = [0; block_size], full_table = [u32(0); 256]
  full_table[..table.size].copy_from(table)
  @unpack(start, edit block)
  blocks.look_up(block, full_table, edit items)
}

// Returns an array of another width, in which each entry is replaced with its item in a table.
pub fn Packed.repacked(self, width: Width, table: [u16]) -> Packed {
  proved require every entry in @entries() { entry < table.size }
  proved require every item in table { item < 1 << width }
  claim terminates
  claim never panics
  claim result.width == width
  claim every at in 0..entry_count { is_item(result.entries()[at], table, @entries()[at]) }

  // Going to or from 0 bits usually leaves every entry 0, and then there's nothing to read.
  if width == 0 or (@width == 0 and table[0] == 0) { return Packed.zeros(width) }
  if max(width, @width) > 8 { return @repacked_by_quads(width, table) }

  var narrow_table = [u8(0); 256], changes_entries = false
  for entry, value in table.first_items(1 << @width) {
    invariant every done in 0..entry {
      narrow_table[done] == table[done] and (changes_entries or table[done] == done)
    }

    narrow_table[entry] = u8(value)
    if value != entry { changes_entries = true }
  }

  var packer = Packer.new(width), block: Block = [0; block_size]
  proof entries_fit(@bytes, @width)
  for start in 0..entry_count by block_size {
    invariant packer.width == width and packer.entries().size == start
    invariant every at in 0..start { is_item(packer.entries()[at], table, @entries()[at]) }

    @unpack(start, edit block)
    if changes_entries { blocks.convert(edit block, @width, narrow_table) }
    prove every at in 0..block_size { is_item(u16(block[at]), table, @entries()[start + at]) }
    packer.add(edit block)
  }

  packer.finish()
}

fn Packed.repacked_by_quads(self, width: Width, table: [u16]) -> Packed {
  proved require every entry in @entries() { entry < table.size }
  proved require every item in table { item < 1 << width }
  claim never panics
  claim result.width == width
  claim every at in 0..entry_count { result.entries()[at] == table[@entries()[at]] }

  var packed = Packed.zeros(width)
  for group in 0..entry_count / 8 {
    invariant every at in 0..8 * group { packed.entries()[at] == table[@entries()[at]] }

    low = @converted_quad(8 * group, width, table)
    high = @converted_quad(8 * group + 4, width, table)
    packed.put_quads(group, low, high)
  }

  packed
}

inline fn Packed.converted_quad(self, at: Offset, width: Width, table: [u16]) -> u64 {
  proved require at % 4 == 0 and every entry in @entries() { entry < table.size }
  proved require every item in table { item < 1 << width }
  claim never panics
  claim is_quad(result, width)
  claim every n in at..at + 4 {
    bits.part(result, n % 4 * width, width) == table[@entries()[n]]
  }

  quad = @quad_at(at)
  quad_of(width, [
    table[entry_of(quad, 0, @width)],
    table[entry_of(quad, 1, @width)],
    table[entry_of(quad, 2, @width)],
    table[entry_of(quad, 3, @width)],
  ])
}

// Builds an array from the low and the high byte of each entry.
pub fn Packed.from_bytes(width: Width, low: [u8], high: [u8]) -> Packed {
  require low.size == entry_count, high.size == entry_count
  proved require every at in 0..entry_count { 256 * Int(high[at]) + low[at] < 1 << width }
  claim never panics
  claim result.width == width
  claim every at in 0..entry_count { result.entries()[at] == 256 * Int(high[at]) + low[at] }

  var packed = Packed.zeros(width)
  for group in 0..entry_count / 8 {
    // Storing a group never spoils those before it.
    invariant every at in 0..8 * group { packed.entries()[at] == 256 * Int(high[at]) + low[at] }

    first = joined_quad(8 * group, width, low, high)
    second = joined_quad(8 * group + 4, width, low, high)
    packed.put_quads(group, first, second)
  }

  packed
}

inline fn joined_quad(at: Offset, width: Width, low: [u8], high: [u8]) -> u64 {
  proved require at % 4 == 0 and low.size == entry_count and high.size == entry_count
  proved require every n in at..at + 4 { 256 * Int(high[n]) + low[n] < 1 << width }
  claim never panics
  claim is_quad(result, width)
  claim every n in at..at + 4 {
    bits.part(result, n % 4 * width, width) == 256 * Int(high[n]) + low[n]
  }

  var values = [u16(0); 4]
  for k in 0..4 { values[k] = 256 * u16(high[at + k]) + low[at + k] }
  quad_of(width, values)
}

// A quad is four entries side by side. One always fits in a word, so bulk work moves entries a quad
// at a time if they're too wide for the vector code.
inline fn quad_of(width: Width, values: [u16; 4]) -> u64 {
  claim is_quad(result, width)
  claim every k in 0..4 { bits.part(result, k * width, width) == values[k] }

  (a, b, c, d) = (u64(values[0]), u64(values[1]), u64(values[2]), u64(values[3]))
  proof both_fit(a | b | c, d, width)

  if (a | b | c | d) > low_bits(width) { panic("a value is too wide for its array") }
  a | (b <<% width) | ((c | (d <<% width)) <<% (2 * width))
}

inline fn entry_of(quad: u64, k: Int, width: Width) -> u16 {
  require 0 <= k < 4
  claim result == bits.part(quad, k * width, width)

  u16((quad >> (k * width)) & low_bits(width))
}

// Stores a group of eight entries. That may spoil the next few, so groups have to come in order.
inline fn Packed.put_quads(edit self, group: Size, low: u64, high: u64) {
  proved require group < entry_count / 8 and is_quad(low, @width) and is_quad(high, @width)
  claim never panics
  claim @width == old @width
  claim every at in 0..8 * group { @entries()[at] == (old self).entries()[at] }
  claim every at in 8 * group..8 * group + 8 {
    @entries()[at] == bits.part(if at % 8 < 4 { low } else { high }, at % 4 * @width, @width)
  }

  @bytes.store_le64(group * @width, low)
  spec halfway = @bytes

  // With an odd width, the two quads share a byte.
  rest = if @width % 2 == 0 { high } else { (low >> (4 * @width - 4)) | (high << 4) }
  @bytes.store_le64(group * @width + @width / 2, rest)
  proof quads_pack(old @bytes, halfway, @bytes, @width, group, low, high)
}

pub inline fn Packed.get(self, at: Offset) -> u16 {
  claim result == @entries()[at]

  (byte, shift) = locate(at, @width)
  proof entry_is_in_word(@bytes, @width, at)
  u16(u64(@bytes.load_le32(byte) >> shift) & low_bits(@width))
}

// Stores a value, and returns the one that was there.
pub inline fn Packed.swap(edit self, at: Offset, value: u16) -> u16 {
  require u64(value) <= low_bits(@width)
  claim result == (old self).entries()[at] and @width == old @width

  // No other entry changes, whichever bytes it shares with this one.
  claim @entries() == (old self).entries().with_item_at(at, value)

  (byte, shift) = locate(at, @width)
  word = @bytes.load_le32(byte)
  previous = u16(u64(word >> shift) & low_bits(@width))
  proof entry_is_in_word(@bytes, @width, at)
  @bytes.store_le32(byte, word ^ (u32(previous ^ value) << shift))
  proof {
    flip_sets_bits(word, shift, @width, value)
    bits.store32_holds(old @bytes, @bytes, byte, word ^ (u32(previous ^ value) <<% shift))
    bits.load32_holds(old @bytes, byte)
    one_entry_changes(old @bytes, @bytes, @width, at, value)
  }

  previous
}

// Stores a value in the strips' entries. A tile is `width` words of 32 bits, and each of those
// takes the same change all along a strip.
pub fn Packed.fill(edit self, strips: [Strip], value: u16) {
  require u64(value) <= low_bits(@width)
  proved require are_in_order(strips, entry_count)
  claim never panics
  claim @width == old @width
  claim every at in 0..entry_count {
    @entries()[at] == if is_covered(strips, at) { value } else { (old self).entries()[at] }
  }

  filled = tile_of(value, @width)
  for done, strip in strips {
    invariant every at in 0..entry_count {
      @entries()[at]
        == if is_covered(strips[..done], at) { value } else { (old self).entries()[at] }
    }

    masks = tile_mask(strip.lanes, @width)
    spec before = @bytes
    for word in 0..@width {
      // The words before this one are done, all along the strip.
      invariant @width == old @width
        and is_filled_to(before, @bytes, @width, strip, masks, filled, word, strip.first)

      // Skipping a word is the same as blending nothing into it.
      proof empty_mask_keeps_words(filled[word])
      if masks[word] == 0 { continue }
      (kept, added) = (~masks[word], masks[word] & filled[word])
      for tile in strip.first..strip.first + strip.tiles {
        invariant @width == old @width
          and is_filled_to(before, @bytes, @width, strip, masks, filled, word, tile)

        byte = 4 * (tile * @width + word)
        spec earlier = @bytes
        @bytes.store_le32(byte, (@bytes.load_le32(byte) & kept) | added)
        proof one_word_changes(earlier, @bytes, @width, tile, word)
      }
    }

    proof words_fill_strip(before, @bytes, @width, strip, masks, filled, value)
  }
}

// Returns the words of a tile whose entries all have one value.
fn tile_of(value: u16, width: Width) -> [u32; 16] {
  proved require value <= bits.mask(width)
  claim every at in 0..32 * width { bit_in(result, at) == has_bit(value, at % width) }

  var words = [u32(0); 16], pending: u64 = 0, pending_bits = 0
  spec var copies = 0
  for word in 0..width {
    invariant every at in 0..32 * word { bit_in(words, at) == has_bit(value, at % width) }
    invariant 0 <= pending_bits < 32 and 32 * word + pending_bits == copies * width
    invariant repeats(pending, pending_bits, value, width, 32 * word)

    while pending_bits < 32 {
      invariant repeats(pending, pending_bits, value, width, 32 * word)

      proof one_more_copy(pending, pending_bits, value, width, 32 * word, copies)
      pending |= u64(value) << pending_bits
      pending_bits += width
      spec copies += 1
    }

    words[word] = u32.wrap(pending)
    pending >>= 32
    pending_bits -= 32
  }

  words
}

// Returns the words of a tile in which some entries have all their bits set.
inline fn tile_mask(lanes: u32, width: Width) -> [u32; 16] {
  claim every at in 0..32 * width { bit_in(result, at) == has_bit(lanes, at / width) }

  var words = [u32(0); 16], rest = u64(lanes)
  while rest != 0 {
    invariant rest < 1 << 32 and every lane in 0..32 {
      if has_bit(rest, lane) { has_bit(lanes, lane) }
    }

    invariant every at in 0..32 * width {
      bit_in(words, at) == (has_bit(lanes, at / width) and not has_bit(rest, at / width))
    }

    // Adding its lowest bit to a run of set bits carries to the end of that run.
    carried = rest + (u64(1) << rest.trailing_zeros())
    proof carry_clears_run(rest)
    (start, end) = (rest.trailing_zeros() * width, carried.trailing_zeros() * width)
    for word in start / 32..(end + 31) / 32 {
      words[word] |= bits_between(start - 32 * word, end - 32 * word)
    }

    proof lanes_of_range(rest.trailing_zeros(), carried.trailing_zeros(), width)
    rest &= carried
  }

  words
}

// Unpacks a strip's tiles, from an array of up to eight bits. Entries outside its lanes become 0.
pub inline fn Packed.unpack_strip(self, strip: Strip, edit entries: [u8]) {
  proved require entries.size == strip.tiles * tile_size and strip.end() <= entry_count
  proved require @width <= 8
  claim never panics
  claim every at in 0..entries.size {
    entries[at]
      == if has_bit(strip.lanes, at % tile_size) { @entries()[strip.start() + at] } else { 0 }
  }

  blocks.unpack(@bytes[4 * strip.first * @width..], @width, strip.lanes, edit entries)
}

pub inline fn Packed.is_same_as_next(self, tile: Int) -> Bool {
  proved require 0 <= tile < entry_count / tile_size - 1
  claim if result {
    every at in tile * tile_size..(tile + 1) * tile_size {
      @entries()[at] == @entries()[at + tile_size]
    }
  } by {
    same_bytes_make_same_tiles(@bytes, @width, tile)
  }

  @tile_bytes(tile) == @tile_bytes(tile + 1)
}

inline fn Packed.tile_bytes(self, tile: Int) -> [u8] { @bytes.chunk(tile, 4 * @width) }

pub fn Packed.byte_size(self) -> Size { @bytes.size }

// Returns a word that starts with a quad. Any bits above that are junk.
inline fn Packed.quad_at(self, at: Offset) -> u64 {
  proved require at % 4 == 0
  claim every k in 0..4 { bits.part(result, k * @width, @width) == @entries()[at + k] }

  (byte, shift) = locate(at, @width)
  proof quad_is_in_word(@bytes, @width, at)
  @bytes.load_le64(byte) >> shift
}

// Returns the byte in which an entry starts, and its first bit there.
inline fn locate(at: Offset, width: Width) -> (Int, Int) {
  bit = at * width
  (bit >> 3, bit & 7)
}
