// Vector code for entries of up to eight bits, which bulk work unpacks to a byte each.
//
// A group is eight entries side by side. It takes exactly `width` bytes, so it starts on a byte and
// fits in a word. A tile is four groups, which unpack to one vector.

part proofs/blocks

import ./bits { field }

pub const tile_size = 32
pub const block_size = 4096
const group_count = block_size / 8

// This many vector passes over a block cost about as much as a scalar one.
const max_passes = 24

pub type NarrowWidth = Int where 0 <= it <= 8
pub type Block = [u8; block_size]

// Unpacks tiles from the start of `packed`, until `entries` is full. In each tile, the entries
// whose bits aren't set in `lanes` come out as 0.
pub simd fn unpack(packed: [u8], width: NarrowWidth, lanes: u32, edit entries: [u8]) {
  require entries.size % tile_size == 0, packed.size >= entries.size / 8 * width + 8
  claim never panics
  claim every at in 0..entries.size { entries[at] == unpacked(packed, width, lanes, at) }

  // A whole block is part of a pass over the array, so the bytes after it are wanted next.
  prefetch_distance = if entries.size == block_size { 2048 } else { 0 }
  var wanted = [u64(0); 4]
  for k in 0..4 { wanted[k] = spread(u64(lanes) >> (8 * k), 1) * 0xff }
  for tile in 0..entries.size / tile_size {
    // The tiles before this one are unpacked.
    invariant every at in 0..tile * tile_size { entries[at] == unpacked(packed, width, lanes, at) }

    packed.prefetch(4 * tile * width + prefetch_distance)
    var row = [u64(0); 4]
    for k in 0..4 { row[k] = packed.load_le64((4 * tile + k) * width) }
    for k in 0..4 {
      invariant every done in 0..k {
        is_unpacked(row[done], packed, width, lanes, 4 * tile + done)
      }

      invariant every later in k..4 { row[later] == packed.load_le64((4 * tile + later) * width) }

      prove wanted[k] == spread(u64(lanes) >> (8 * ((4 * tile + k) % 4)), 1) *% 0xff
      proof group_unpacks(packed, width, lanes, 4 * tile + k)
      row[k] = spread(row[k], width) & wanted[k]
    }

    for k in 0..4 {
      invariant every at in 0..tile * tile_size + 8 * k {
        entries[at] == unpacked(packed, width, lanes, at)
      }

      entries.store_le64(tile * tile_size + 8 * k, row[k])
      proof loaded_word_has_bytes(entries, tile * tile_size + 8 * k)
    }
  }
}

pub spec fn unpacked(packed: [u8], width: NarrowWidth, lanes: u32, at: Int) -> u16 {
  require 0 <= at

  if has_bit(lanes, at % tile_size) { field(packed, at * width, width) } else { 0 }
}

// Packs a block's entries into its first bytes.
pub simd fn pack(edit block: Block, width: NarrowWidth) {
  proved require every entry in block { entry < 1 << width }
  claim never panics
  claim every at in 0..block_size { field(block, at * width, width) == (old block)[at] }

  var seen: u64 = 0
  for group in 0..group_count {
    invariant every at in 8 * group..block_size { block[at] == (old block)[at] }
    invariant every done in 0..group {
      block.load_le64(8 * done) == squeeze((old block).load_le64(8 * done), width)
    }

    bytes = block.load_le64(8 * group)
    proof small_bytes_fit(block, 8 * group, width)
    seen |= bytes
    block.store_le64(8 * group, squeeze(bytes, width))
  }

  if seen & ~(low_bits(width) * 0x0101_0101_0101_0101) != 0 {
    panic("a value is too wide for its array")
  }

  spec squeezed = block
  for group in 0..group_count {
    // A store never reaches a group that has yet to move.
    invariant every at in 8 * group..block_size { block[at] == squeezed[at] }

    // Nor does it spoil one that has moved.
    invariant every at in 0..8 * group { field(block, at * width, width) == (old block)[at] }

    spec before = block
    block.store_le64(group * width, block.load_le64(8 * group))
    proof group_packs(old block, before, block, width, group)
  }
}

// Replaces each entry with its item in a table. A short table is read by shuffles, 32 at a time.
pub simd fn convert(edit block: Block, width: NarrowWidth, table: [u8; 256]) {
  proved require every entry in block { entry <= bits.mask(width) }
  claim every at in 0..block_size { block[at] == table[(old block)[at]] }

  match width {
    0..=4 => convert_by_first<16>(edit block, table)
    5 => convert_by_first<32>(edit block, table)
    6 => convert_by_first<64>(edit block, table)
    else => for edit entry in block { entry = table[entry] }
  }
}

// Unpacked entries are below `n` already. The mask only lets the compiler see that.
inline fn convert_by_first<n>(edit block: Block, table: [u8; 256]) {
  proved require n is 16 | 32 | 64, every entry in block { entry < n }
  claim every at in 0..block_size { block[at] == table[(old block)[at]] }

  var short = [u8(0); n]
  for k in 0..n { short[k] = table[k] }
  for at in 0..block_size { block[at] = short[block[at] & u8(n - 1)] }
}

// Stores each entry's item in a table. A stretch that needs only the first 32 reads them by
// shuffles.
pub simd fn look_up(block: Block, table: [u32; 256], edit items: [u32; block_size]) {
  claim every at in 0..block_size { items[at] == table[block[at]] }

  var short = [u32(0); 32]
  for k in 0..32 { short[k] = table[k] }
  for start in 0..block_size by 256 {
    var seen: u8 = 0
    for k in 0..256 {
      invariant every at in start..start + k { block[at] <= seen }

      seen |= block[start + k]
    }

    if seen >= 32 {
      for at in start..start + 256 { items[at] = table[block[at]] }
      continue
    }

    for at in start..start + 256 by 16 {
      invariant every done in 0..at { items[done] == table[block[done]] }

      var row = [u32(0); 16]
      for k in 0..16 { row[k] = block[at + k] }
      for k in 0..16 { row[k] = short[row[k] & 31] }
      for k in 0..16 { items[at + k] = row[k] }
    }
  }
}

// A value that some entries have, and how many of them do.
pub data Share { value: u8, count: u16 }

// Returns how many entries have a value, going by some shares.
pub spec fn total(shares: [Share], value: Int) -> Int {
  shares.sum(share => if share.value == value { Int(share.count) } else { 0 })
}

// Stores a share for each value among the entries, and returns how many it stored.
pub inline fn tally(entries: [u8], edit shares: [Share; 256]) -> Size {
  require entries.size <= block_size, entries.size % tile_size == 0
  claim never panics
  claim result <= 256
    and every share in shares[..result] { share.count > 0 and entries.has(share.value) }
  claim every at in 0..result { shares[at].value >= at }
  claim every value: u16 {
    total(shares[..result], value) == if value < 256 { entries.count_of(u8(value)) } else { 0 }
  }

  // There are usually few values, and a vector pass for each is faster than one scalar pass.
  var value: u8 = 0, uncounted = entries.size, found: Size = 0
  for _ in 0..max_passes {
    invariant found <= value and has_shares_below(shares[..found], entries, value)
    invariant uncounted == entries.count(entry => entry >= value)

    (count, gap) = count_and_gap(entries, value)
    add_share(edit shares, edit found, value, u16(count))
    uncounted -= count
    if uncounted == 0 { return found }
    value += gap + 1
  }

  var counts = [u16(0); 256]
  for at, entry in entries {
    invariant every other: u8 { counts[other] == entries[..at].count_of(other) }

    counts[entry] += 1
  }

  for rest in Int(value)..256 {
    invariant found <= rest and has_shares_below(shares[..found], entries, rest)

    add_share(edit shares, edit found, u8(rest), counts[rest])
  }

  found
}

inline fn add_share(edit shares: [Share; 256], edit found: Size, value: u8, count: u16) {
  proved require found < 256
  claim found == old found + Int(count > 0)
  claim shares[..found]
    == (old shares)[..old found] + if count > 0 { [Share { value, count }] } else { [] }

  if count == 0 { return }
  shares[found] = Share { value, count }
  found += 1
}

// Returns how many entries have a value, and how many values are skipped before the next one up.
simd fn count_and_gap(entries: [u8], value: u8) -> (u32, u8) {
  require entries.size <= block_size
  proved require entries.size % tile_size == 0
  claim result.0 == entries.count_of(value)
  claim every entry in entries { entry <= value or entry > Int(value) + result.1 }

  // A lane counts to 128 at most. Subtracting wraps the values that are done around to the top.
  var counts = [u8(0); tile_size], gaps = [u8(255); tile_size]
  next = value +% 1
  for tile in 0..entries.size / tile_size {
    invariant counts.sum() == entries[..tile * tile_size].count_of(value)
    invariant every lane in 0..tile_size { counts[lane] <= tile }
    invariant every at in 0..tile * tile_size { gaps[at % tile_size] <= entries[at] -% next }

    for k in 0..tile_size {
      invariant counts.sum() == entries[..tile * tile_size + k].count_of(value)
      invariant every lane in 0..tile_size { counts[lane] <= tile + Int(lane < k) }
      invariant every at in 0..tile * tile_size + k { gaps[at % tile_size] <= entries[at] -% next }

      entry = entries[tile * tile_size + k]
      counts[k] = counts[k] +% u8(entry == value)
      gaps[k] = min(gaps[k], entry -% next)
    }
  }

  var count: u32 = 0, gap: u8 = 255
  for k in 0..tile_size { count += counts[k] }
  for k in 0..tile_size { gap = min(gap, gaps[k]) }
  (count, gap)
}

// Gives each entry of a group a byte of its own, by halving the group three times.
inline fn spread(group: u64, width: NarrowWidth) -> u64 {
  fours = split(group, 4 * width, 32, 1)
  twos = split(fours, 2 * width, 16, 0x0000_0001_0000_0001)
  split(twos, width, 8, 0x0001_0001_0001_0001)
}

inline fn squeeze(bytes: u64, width: NarrowWidth) -> u64 {
  twos = join(bytes, width, 8, 0x0001_0001_0001_0001)
  fours = join(twos, 2 * width, 16, 0x0000_0001_0000_0001)
  join(fours, 4 * width, 32, 1)
}

// At each bit of `starts` are two fields of `size` bits. This moves the second to `gap` bits on.
inline fn split(word: u64, size: Int, gap: Int, starts: u64) -> u64 {
  firsts = low_bits(size) * starts
  (word & firsts) | (((word >> size) & firsts) <<% gap)
}

inline fn join(word: u64, size: Int, gap: Int, starts: u64) -> u64 {
  firsts = low_bits(size) * starts
  (word & firsts) | (((word >> gap) & firsts) <<% size)
}

pub inline fn low_bits(count: Int) -> u64 { (u64(1) << count) - 1 }

// Returns the bits from start up to end, leaving out any that aren't among the lowest 32.
pub inline fn bits_between(start: Int, end: Int) -> u32 {
  claim every k in 0..32 { has_bit(result, k) == (start <= k < end) } by bits

  u32(low_bits(end.clamp(0, 32)) & ~low_bits(start.clamp(0, 32)))
}
