// The two forms that a layer of indices can take in a save.

part proofs/layers

import ../storage/bits
import ../storage/blocks { low_bits }
import ../storage/layout { size_x, size_z }

pub const layer_size = size_x * size_z

// A save of one material has no layers, so their indices take at least a bit.
pub type Width = Int where 1 <= it <= 16

const runs_tag: u8 = 0
const packed_tag: u8 = 1
const run_size = 4  // The bytes in an index and a length.

// Whether these are a layer's indices, and none is too wide.
pub spec fn fits(layer: [u16], width: Width) -> Bool {
  layer.size == 1024 and every index in layer { index < 1 << width }
}

// Returns a layer's bytes, as README.md gives them.
pub spec fn form(layer: [u16], width: Width) -> [u8] {
  opaque

  (runs, packed) = (runs_from(layer, 0), packed_form(layer, width))
  if runs.size <= packed.size { [u8(0)] + runs } else { [u8(1)] + packed }
}

spec fn runs_from(layer: [u16], start: Int) -> [u8] {
  decreases layer.size - start
  require 0 <= start <= layer.size

  if start == layer.size { return [] }
  end = run_end(layer, start)
  two_bytes(layer[start]) + two_bytes(u16((end - start) % 65_536)) + runs_from(layer, end)
}

// Returns where the run that has a voxel ends, going as far as it can.
spec fn run_end(layer: [u16], at: Int) -> Int {
  decreases layer.size - at
  require 0 <= at < layer.size
  claim at < result <= layer.size and every other in at..result { layer[other] == layer[at] }
  claim result == layer.size or layer[result] != layer[at]

  if at + 1 < layer.size and layer[at + 1] == layer[at] { run_end(layer, at + 1) } else { at + 1 }
}

spec fn packed_form(layer: [u16], width: Width) -> [u8] {
  opaque

  claim result.size == 128 * width
  claim every at in 0..result.size {
    every k in 0..8 {
      has_bit(result[at], k) == packed_bit(layer, width, 8 * at + k)
    }
  }

  range_list(0, 128 * width).map(at => packed_byte(layer, width, 8 * at, 8))
}

// Returns the number in a few of a layer's packed bits.
spec fn packed_byte(layer: [u16], width: Width, position: Int, count: Int) -> u8 {
  require 0 <= count <= 8
  claim every k in 0..8 {
    has_bit(result, k) == (k < count and packed_bit(layer, width, position + k))
  }

  if count == 0 { return 0 }
  with_bit(
    packed_byte(layer, width, position, count - 1),
    count - 1,
    packed_bit(layer, width, position + count - 1),
  )
}

spec fn with_bit(byte: u8, at: Int, is_set: Bool) -> u8 {
  require 0 <= at < 8
  claim every k in 0..8 {
    has_bit(result, k) == (has_bit(byte, k) or (k == at and is_set))
  } by bits

  if is_set { byte | (u8(1) <<% at) } else { byte }
}

spec fn packed_bit(layer: [u16], width: Width, position: Int) -> Bool {
  opaque

  position >= 0 and has_bit(layer.get(position / width) else 0, position % width)
}

pub spec fn two_bytes(n: u16) -> [u8] { [u8.wrap(n), u8.wrap(n >> 8)] }

pub spec fn four_bytes(n: u32) -> [u8] {
  [u8.wrap(n), u8.wrap(n >> 8), u8.wrap(n >> 16), u8.wrap(n >> 24)]
}

// Appends a layer in its shorter form, which is runs on a tie.
pub fn write(layer: [u16], width: Width, edit bytes: List<u8>) {
  require layer.size == layer_size
  proved require fits(layer, width)
  claim never panics
  claim bytes == old bytes + form(layer, width)

  proof runs_have_size(layer, 0)
  if run_size * run_count(layer) <= packed_size(width) {
    bytes.push(runs_tag)
    write_runs(layer, edit bytes)
  } else {
    bytes.push(packed_tag)
    write_packed(layer, width, edit bytes)
  }
}

// Reads the layer that starts at a byte, and returns where it ends, or none if it makes no sense.
// It may be in a form that `write` wouldn't have chosen.
pub fn read(bytes: [u8], start: Size, width: Width, edit layer: [u16]) -> Size? {
  require layer.size == layer_size
  claim never panics
  claim every saved: List<u16> {
    if fits(saved, width)
        and appears_at(bytes, form(saved, width), start)
        and start + form(saved, width).size + 4 <= bytes.size {
      result is some(end) and end == start + form(saved, width).size and layer == saved
    }
  }

  match try bytes.get(start) {
    layers.runs_tag => read_runs(bytes, start + 1, edit layer)
    layers.packed_tag => read_packed(bytes, start + 1, width, edit layer)
    else => none
  }
}

fn packed_size(width: Width) -> Size { layer_size / 8 * width }

simd fn run_count(layer: [u16]) -> Size {
  require layer.size == layer_size
  claim never panics
  claim result == runs_left(layer, 0) and result <= layer_size

  var count: u16 = 1
  for at in 1..layer_size { count += u16(layer[at] != layer[at - 1]) }
  count
}

fn write_runs(layer: [u16], edit bytes: List<u8>) {
  require layer.size == layer_size
  claim never panics
  claim bytes == old bytes + runs_from(layer, 0)

  var start = 0
  while start < layer_size {
    invariant bytes + runs_from(layer, start) == old bytes + runs_from(layer, 0)

    var end = start + 1
    while end < layer_size and layer[end] == layer[start] {
      invariant start < end <= run_end(layer, start)

      end += 1
    }

    bytes.put_le16(layer[start])
    bytes.put_le16(u16(end - start))
    start = end
  }
}

// A layer is a whole number of 32-bit words at any width, so no bits are left pending.
fn write_packed(layer: [u16], width: Width, edit bytes: List<u8>) {
  proved require fits(layer, width)
  claim never panics
  claim bytes == old bytes + packed_form(layer, width)

  var pending: u64 = 0, pending_bits = 0
  spec var words = 0
  for at, index in layer {
    invariant 0 <= pending_bits < 32
      and 32 * words + pending_bits == at * width
      and 0 <= words <= 32 * width
    invariant bytes == old bytes + packed_form(layer, width)[..4 * words]

    // The bits that are pending come straight after those that are written.
    invariant is_pending(pending, pending_bits, layer, width, 32 * words)

    proof one_more_index(pending, pending_bits, layer, width, at)
    pending |= u64(index) << pending_bits
    pending_bits += width
    if pending_bits >= 32 {
      proof one_more_word(pending, pending_bits, layer, width, 4 * words)
      spec words += 1
      bytes.put_le32(u32.wrap(pending))
      pending >>= 32
      pending_bits -= 32
    }
  }
}

fn read_runs(bytes: [u8], start: Size, edit layer: [u16]) -> Size? {
  require layer.size == layer_size
  claim never panics
  claim every saved: List<u16> {
    if saved.size == layer_size and appears_at(bytes, runs_from(saved, 0), start) {
      result is some(end) and end == start + runs_from(saved, 0).size and layer == saved
    }
  }

  var at = start, filled = 0
  while filled < layer_size {
    invariant every saved: List<u16> {
      if saved.size == layer_size and appears_at(bytes, runs_from(saved, 0), start) {
        appears_at(bytes, runs_from(saved, filled), at)
          and at + runs_from(saved, filled).size == start + runs_from(saved, 0).size
          and every done in 0..filled { layer[done] == saved[done] }
      }
    }

    prove every saved: List<u16> {
      if saved.size == layer_size and appears_at(bytes, runs_from(saved, 0), start) {
        is_run_at(bytes, at, saved, filled)
      }
    } by {
      first_run_reads_back(bytes, at, saved, filled)
    }

    index = try bytes.le16(at)
    length = try bytes.le16(at + 2)
    if length == 0 or length > layer_size - filled { return none }
    layer[filled..filled + length].fill(index)
    filled += length
    at += run_size
  }

  at
}

fn read_packed(bytes: [u8], start: Size, width: Width, edit layer: [u16]) -> Size? {
  require layer.size == layer_size
  claim never panics
  claim every saved: List<u16> {
    if fits(saved, width)
        and appears_at(bytes, packed_form(saved, width), start)
        and start + 128 * width + 4 <= bytes.size {
      result is some(after) and after == start + 128 * width and layer == saved
    }
  } by {
    prove every n in 0..layer_size { layer[n] == saved[n] } by {
      index_reads_back(bytes[start..start + 128 * width + 3], saved, width, n)
    }
  }

  // At least the checksum follows a layer, so there's room to load a word at its last byte.
  end = start + packed_size(width)
  packed = try bytes.slice(start, end + 3)
  for at in 0..layer_size {
    bit = at * width

    // An index is always inside the word that's loaded from its first byte.
    proof index_is_in_word(packed, bit, width)
    layer[at] = u16(u64(packed.load_le32(bit / 8) >> (bit % 8)) & low_bits(width))
  }

  end
}
