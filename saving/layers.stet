// The two forms that a layer of indices can take in a save.
import ../storage/blocks { low_bits }
import ../storage/layout { size_x, size_z }
import ../storage/packed { Width }

pub const layer_size = size_x * size_z

const runs_tag: u8 = 0
const packed_tag: u8 = 1
const run_size = 4  // The bytes in an index and a length.

// Appends a layer in its shorter form, which is runs on a tie.
pub fn write(layer: [u16], width: Width, edit bytes: List<u8>) {
  require layer.size == layer_size

  if run_size * run_count(layer) <= packed_size(width) {
    bytes.push(runs_tag)
    write_runs(layer, edit bytes)
  } else {
    bytes.push(packed_tag)
    write_packed(layer, width, edit bytes)
  }
}

// Reads the layer that starts at a byte, and returns where it ends, or none if it makes no sense.
// It may be in a form that `write` wouldn't have chosen.
pub fn read(bytes: [u8], start: Size, width: Width, edit layer: [u16]) -> Size? {
  require layer.size == layer_size

  match try bytes.get(start) {
    layers.runs_tag => read_runs(bytes, start + 1, edit layer)
    layers.packed_tag => read_packed(bytes, start + 1, width, edit layer)
    else => none
  }
}

fn packed_size(width: Width) -> Size { layer_size / 8 * width }

simd fn run_count(layer: [u16]) -> Size {
  require layer.size == layer_size

  var count: u16 = 1
  for at in 1..layer_size { count += u16(layer[at] != layer[at - 1]) }
  count
}

fn write_runs(layer: [u16], edit bytes: List<u8>) {
  require layer.size == layer_size

  var start = 0
  while start < layer_size {
    var end = start + 1
    while end < layer_size and layer[end] == layer[start] { end += 1 }
    bytes.put_le16(layer[start])
    bytes.put_le16(u16(end - start))
    start = end
  }
}

// A layer is a whole number of 32-bit words at any width, so no bits are left pending.
fn write_packed(layer: [u16], width: Width, edit bytes: List<u8>) {
  var pending: u64 = 0, pending_bits = 0
  for index in layer {
    pending |= u64(index) << pending_bits
    pending_bits += width
    if pending_bits >= 32 {
      bytes.put_le32(u32.wrap(pending))
      pending >>= 32
      pending_bits -= 32
    }
  }
}

fn read_runs(bytes: [u8], start: Size, edit layer: [u16]) -> Size? {
  require layer.size == layer_size

  var at = start, filled = 0
  while filled < layer_size {
    index = try bytes.le16(at)
    length = try bytes.le16(at + 2)
    if length == 0 or length > layer_size - filled { return none }
    layer[filled..filled + length].fill(index)
    filled += length
    at += run_size
  }

  at
}

fn read_packed(bytes: [u8], start: Size, width: Width, edit layer: [u16]) -> Size? {
  require layer.size == layer_size

  // At least the checksum follows a layer, so there's room to load a word at its last byte.
  end = start + packed_size(width)
  packed = try bytes.slice(start, end + 3)
  for at in 0..layer_size {
    bit = at * width
    layer[at] = u16(u64(packed.load_le32(bit / 8) >> (bit % 8)) & low_bits(width))
  }

  end
}
