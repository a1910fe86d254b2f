// Vector code for entries of up to eight bits, which bulk work unpacks to a byte each.
//
// A group is eight entries side by side. It takes exactly `width` bytes, so it starts on a byte and
// fits in a word.

pub const block_size = 4096
const group_count = block_size / 8

pub type NarrowWidth = Int where 1 <= it <= 8
pub type Block = [u8; block_size]

// Unpacks the entries at the start of `packed`.
pub simd fn unpack(packed: [u8], width: NarrowWidth, edit block: Block) {
  require packed.size >= group_count * width + 8

  for at in 0..group_count by 4 {
    var row = [u64(0); 4]
    for k in 0..4 { row[k] = packed.load_le64((at + k) * width) }
    for k in 0..4 { row[k] = spread(row[k], width) }
    for k in 0..4 { block.store_le64(8 * (at + k), row[k]) }
  }
}

// Packs entries into the start of `packed`, and zeroes up to seven bytes after them. It uses the
// block as scratch space.
pub simd fn pack(edit block: Block, width: NarrowWidth, edit packed: [u8]) {
  require packed.size >= group_count * width + 8

  var seen: u64 = 0
  for group in 0..group_count {
    bytes = block.load_le64(8 * group)
    seen |= bytes
    block.store_le64(8 * group, squeeze(bytes, width))
  }

  if seen & ~(low_bits(width) * 0x0101_0101_0101_0101) != 0 {
    panic("a value is too wide for its array")
  }

  for group in 0..group_count { packed.store_le64(group * width, block.load_le64(8 * group)) }
}

// Replaces each entry with its item in a table. A short table is read by shuffles, 32 at a time.
pub simd fn convert(edit block: Block, width: NarrowWidth, table: [u8; 256]) {
  match width {
    1..=4 => convert_by_first<16>(edit block, table)
    5 => convert_by_first<32>(edit block, table)
    6 => convert_by_first<64>(edit block, table)
    else => for edit entry in block { entry = table[entry] }
  }
}

// Unpacked entries are below `n` already. The mask only lets the compiler see that.
inline fn convert_by_first<n>(edit block: Block, table: [u8; 256]) {
  var short = [u8(0); n]
  for k in 0..n { short[k] = table[k] }
  for at in 0..block_size { block[at] = short[block[at] & u8(n - 1)] }
}

// Gives each entry of a group a byte of its own, by halving the group three times.
inline fn spread(group: u64, width: NarrowWidth) -> u64 {
  fours = split(group, 4 * width, 32, 1)
  twos = split(fours, 2 * width, 16, 0x0000_0001_0000_0001)
  split(twos, width, 8, 0x0001_0001_0001_0001)
}

inline fn squeeze(bytes: u64, width: NarrowWidth) -> u64 {
  twos = join(bytes, width, 8, 0x0001_0001_0001_0001)
  fours = join(twos, 2 * width, 16, 0x0000_0001_0000_0001)
  join(fours, 4 * width, 32, 1)
}

// At each bit of `starts` are two fields of `size` bits. This moves the second to `gap` bits on.
inline fn split(word: u64, size: Int, gap: Int, starts: u64) -> u64 {
  firsts = low_bits(size) * starts
  (word & firsts) | (((word >> size) & firsts) <<% gap)
}

inline fn join(word: u64, size: Int, gap: Int, starts: u64) -> u64 {
  firsts = low_bits(size) * starts
  (word & firsts) | (((word >> gap) & firsts) <<% size)
}

pub inline fn low_bits(count: Int) -> u64 { (u64(1) << count) - 1 }
