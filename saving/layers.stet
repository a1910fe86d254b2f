// The two forms that a layer of indices can take in a save.
import ../storage/layout { size_x, size_z }
import ../storage/packed { Width }

pub const layer_size = size_x * size_z

const runs_tag: u8 = 0
const packed_tag: u8 = 1
const run_size = 4  // The bytes in an index and a length.

// Appends a layer in its shorter form, which is runs on a tie.
pub fn write(layer: [u16], width: Width, edit bytes: List<u8>) {
  require layer.size == layer_size

  if run_size * run_count(layer) <= packed_size(width) {
    bytes.push(runs_tag)
    write_runs(layer, edit bytes)
  } else {
    bytes.push(packed_tag)
    write_packed(layer, width, edit bytes)
  }
}

fn packed_size(width: Width) -> Size { layer_size / 8 * width }

simd fn run_count(layer: [u16]) -> Size {
  require layer.size == layer_size

  var count: u16 = 1
  for at in 1..layer_size { count += u16(layer[at] != layer[at - 1]) }
  count
}

fn write_runs(layer: [u16], edit bytes: List<u8>) {
  require layer.size == layer_size

  var start = 0
  while start < layer_size {
    var end = start + 1
    while end < layer_size and layer[end] == layer[start] { end += 1 }
    bytes.put_le16(layer[start])
    bytes.put_le16(u16(end - start))
    start = end
  }
}

// A layer is a whole number of 32-bit words at any width, so no bits are left pending.
fn write_packed(layer: [u16], width: Width, edit bytes: List<u8>) {
  var pending: u64 = 0, pending_bits = 0
  for index in layer {
    pending |= u64(index) << pending_bits
    pending_bits += width
    if pending_bits >= 32 {
      bytes.put_le32(u32.wrap(pending))
      pending >>= 32
      pending_bits -= 32
    }
  }
}
