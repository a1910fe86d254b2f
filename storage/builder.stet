// Builds a chunk's palette and indices from its materials, which it's given a block at a time.
import masks
import ./blocks { Block, Share, block_size, tile_size }
import ./packed { Packed, Packer, entry_count }
import ./palette { Material, Palette }
import ./widths

// With more materials than this, hashing each voxel is faster than comparing it with all of them.
const max_compared = 32

// The width isn't known until the end, so until then each slot is kept as two bytes.
pub type Builder {
  palette: Palette,
  low_bytes: List<u8>,
  high_bytes: List<u8>,  // This is empty until a block is hashed, as they're all 0.
}

pub fn Builder.new() -> Builder {
  var low_bytes = List<u8>()
  low_bytes.reserve_exact(entry_count)
  Builder { palette: Palette.new(), low_bytes, high_bytes: [] }
}

pub fn Builder.add(edit self, materials: [Material; block_size]) {
  start = @low_bytes.size
  if @palette.live_count < max_compared and is_uniform(materials) {
    @low_bytes.grow_by(block_size, u8(@palette.acquire(materials[0], block_size)))
    return
  }

  @low_bytes.grow_by(block_size, 0)
  var tile = 0
  while @palette.live_count <= max_compared {
    unknown = find_slots(materials, tile, @palette.materials, edit @low_bytes[start..]) else {
      count_slots(@low_bytes[start..], edit @palette)
      return
    }

    // Its voxels are counted with the rest of the block's.
    _ = @palette.insert(materials[unknown], 0)
    tile = unknown / tile_size
  }

  @high_bytes.grow_to(entry_count, 0)
  for at, material in materials {
    [low, high] = @palette.acquire(material, 1).le_bytes()
    @low_bytes[start + at] = low
    @high_bytes[start + at] = high
  }
}

// Packs the indices, at the fewest bits that they need.
pub fn Builder.finish(take self) -> (Packed, Palette) {
  require @low_bytes.size == entry_count

  width = widths.needed(@palette.live_count)
  if width > 8 {
    wide = Packed.filled_by(width, at => (u16(@high_bytes[at]) << 8) | @low_bytes[at])
    return (wide, take @palette)
  }

  var packer = Packer.new(width), block: Block = [0; block_size]
  for start in 0..entry_count by block_size {
    block.copy_from(@low_bytes[start..start + block_size])
    packer.add(edit block)
  }

  (packer.finish(), take @palette)
}

inline fn count_slots(slots: [u8], edit palette: Palette) {
  var shares = [Share { value: 0, count: 0 }; 256]
  size = blocks.tally(slots, edit shares)
  for share in shares[..size] { palette.retain(share.value, share.count) }
}

simd fn is_uniform(materials: [Material; block_size]) -> Bool {
  for start in 0..block_size by 256 {
    var differences: u32 = 0
    for k in 0..256 { differences |= materials[start + k] ^ materials[0] }
    if differences != 0 { return false }
  }

  true
}

// Stores each material's position in `known`, from a tile on. It stops at a tile with a material
// that isn't there, and returns where that material is.
simd fn find_slots(
  materials: [Material; block_size],
  first_tile: Size,
  known: [Material],
  edit slots: [u8],
) -> Int? {
  require known.size <= max_compared, slots.size == block_size

  for tile in first_tile..block_size / tile_size {
    start = tile * tile_size
    var row = [Material(0); tile_size], found = [u32(max_compared); tile_size]
    for k in 0..tile_size { row[k] = materials[start + k] }
    for slot, material in known {
      for k in 0..tile_size {
        found[k] = if row[k] == material { u32(slot) } else { found[k] }
      }
    }

    var bytes = [u8(0); tile_size]
    for k in 0..tile_size { bytes[k] = u8.wrap(found[k]) }
    missing = masks.bitmask_x32(k => bytes[k] == max_compared)
    if missing != 0 { return start + missing.trailing_zeros() }
    for k in 0..tile_size { slots[start + k] = bytes[k] }
  }

  none
}
