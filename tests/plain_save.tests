// The plain version of saving, which follows README.md a bit at a time.
import terrain { Material }
import ./model { Model }

pub fn plain_save(model: Model) -> List<u8> {
  materials = model.tally().keys().sorted()
  var bytes = header(materials), index_of = Map<Material, Int>(), bits = 1
  if materials.size == 1 { return sealed(bytes) }
  for index, material in materials { index_of[material] = index }
  while 1 << bits < materials.size { bits += 1 }
  for y in 0..64 {
    layer = List.filled_by(1024, n => index_of[model.get(n % 32, y, n / 32)])
    as_runs = runs(layer.chunks_by(index => index).map(run => (run[0], Int(run.size))))
    as_packed = packed(layer, bits)
    bytes += if as_packed.size < as_runs.size { as_packed } else { as_runs }
  }

  sealed(bytes)
}

// Returns all that comes before the layers.
pub fn header(materials: [Material]) -> List<u8> {
  concat(["PVTC", [1], number(materials.size - 1, 2), materials.flat_map(id => number(id, 4))])
}

// Returns a layer of runs, each given as an index and a length.
pub fn runs(list: [(Int, Int)]) -> List<u8> {
  concat([[0], list.flat_map(((index, length)) => number(index, 2) + number(length, 2))])
}

pub fn packed(layer: [Int], bits: Int) -> List<u8> {
  var bytes = List.filled(128 * bits, u8(0))
  for bit in 0..1024 * bits {
    bytes[bit / 8] |= u8((layer[bit / bits] >> (bit % bits)) & 1) << (bit % 8)
  }

  concat([[1], bytes])
}

// Adds the right checksum.
pub fn sealed(bytes: [u8]) -> List<u8> {
  var sum: u32 = 0xffff_ffff
  for byte in bytes {
    sum ^= byte
    for _ in 0..8 { sum = (sum >> 1) ^ ((sum & 1) * 0xedb8_8320) }
  }

  concat([bytes, number(~sum, 4)])
}

fn number(n: Int, size: Size) -> List<u8> { List.filled_by(size, at => u8.wrap(n >> (8 * at))) }
