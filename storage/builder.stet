// Builds a chunk's palette and indices from its materials, which it's given a block at a time.
import masks
import ./blocks { Block, Share, block_size, tile_size }
import ./contents
import ./packed { Packed, Packer, entry_count }
import ./palette { Material, Palette }
import ./widths

// With more materials than this, hashing each voxel is faster than comparing it with all of them.
const max_compared = 32

// The width isn't known until the end, so until then each slot is kept as two bytes.
pub type Builder {
  palette: Palette,
  low_bytes: List<u8>,
  high_bytes: List<u8>,  // This is empty until a block is hashed, as they're all 0.
  pub readonly voxels: ProofOnly<List<Material>>,  // The materials that it has been given.
}
  claim @low_bytes.size == @voxels.size and @high_bytes.size is 0 | packed.entry_count
  claim every at in @voxels.size..@high_bytes.size { @high_bytes[at] == 0 }
  claim @palette.is_tally_of(@voxels) and @palette.materials.size == @palette.live_count
  claim has_slots(@palette, @low_bytes, @high_bytes, @voxels, @voxels.size)

// Whether the first few voxels' slots are in the two lists.
spec fn has_slots(palette: Palette, low: [u8], high: [u8], voxels: [Material], count: Int) -> Bool {
  count <= low.size and count <= voxels.size and every at in 0..count {
    palette.slot_of(voxels[at]) is some(slot)
      and slot == Int(low[at]) + if at < high.size { 256 * Int(high[at]) } else { 0 }
  }
}

// Whether a palette has counted just some voxels, and has slots only for the materials in others.
spec fn is_counting(palette: Palette, counted: [Material], all: [Material]) -> Bool {
  palette.is_valid() and palette.materials.size == palette.live_count and every material: Material {
    palette.tally(material) == counted.count_of(material)
      and (palette.slot_of(material) is none or all.count_of(material) > 0)
  }
}

pub fn Builder.new() -> Builder {
  claim result.voxels == []

  var low_bytes = List<u8>()
  low_bytes.reserve_exact(entry_count)
  Builder { palette: Palette.new(), low_bytes, high_bytes: [], voxels: proof_only([]) }
}

pub fn Builder.add(edit self, materials: [Material; block_size]) {
  proved require @voxels.size + block_size <= entry_count
  claim never panics
  claim @voxels == old @voxels + materials

  start = @low_bytes.size
  @voxels = proof_only(@voxels + materials)
  prove every material: Material {
    @voxels.count_of(material) == (old @voxels).count_of(material) + materials.count_of(material)
  }

  if @palette.live_count < max_compared and is_uniform(materials) {
    prove every material: Material {
      materials.count_of(material) == if material == materials[0] { block_size } else { 0 }
    } by {
      contents.uniform_counts(materials, materials[0], material)
    }

    @low_bytes.grow_by(block_size, u8(@palette.acquire(materials[0], block_size)))
    return
  }

  @low_bytes.grow_by(block_size, 0)
  var tile = 0
  while @palette.live_count <= max_compared {
    decreases max_compared + 1 - @palette.live_count
    invariant 0 <= tile < block_size / tile_size and @low_bytes.size == @voxels.size
    invariant is_counting(@palette, old @voxels, @voxels)
    invariant has_slots(@palette, @low_bytes, @high_bytes, @voxels, start + tile * tile_size)

    proof @palette.full_has_no_dead()
    unknown = find_slots(materials, tile, @palette.materials, edit @low_bytes[start..]) else {
      prove every at in 0..block_size {
        @palette.slot_of(materials[at]) == u16(@low_bytes[start + at])
      } by {
        prove @voxels[start + at] == materials[at]
      }

      count_slots(@low_bytes[start..], edit @palette, proof_only(materials))
      return
    }

    prove has_slots(
      @palette,
      @low_bytes,
      @high_bytes,
      @voxels,
      start + unknown / tile_size * tile_size,
    )
    prove materials.count_of(materials[unknown]) > 0

    // Its voxels are counted with the rest of the block's.
    _ = @palette.insert(materials[unknown], 0)
    tile = unknown / tile_size
  }

  // A palette that grew bit by bit would leave gaps in the heap between one chunk and the next.
  // This room is freed in one piece, and the next builder uses it again.
  @palette.reserve_all()
  @high_bytes.grow_to(entry_count, 0)
  for at, material in materials {
    invariant @low_bytes.size == @voxels.size and @high_bytes.size == entry_count
    invariant every later in start + at..entry_count { @high_bytes[later] == 0 }
    invariant is_counting(@palette, @voxels[..start + at], @voxels)
    invariant has_slots(@palette, @low_bytes, @high_bytes, @voxels, start + at)

    prove @voxels[..start + at + 1] == @voxels[..start + at] + [material]
      and @voxels.count_of(material) > 0
    proof @palette.has_room(@voxels, material)
    [low, high] = @palette.acquire(material, 1).le_bytes()
    @low_bytes[start + at] = low
    @high_bytes[start + at] = high
  }
}

// Packs the indices, at the fewest bits that they need. The palette is a copy, since that has no
// spare room, which `byte_size` wouldn't count.
pub fn Builder.finish(take self) -> (Packed, Palette) {
  require @low_bytes.size == entry_count
  claim never panics
  claim result.1.is_tally_of(old @voxels) and result.1.has_slots(result.0.entries(), old @voxels)
  claim result.1.materials.size == result.1.live_count
    and result.0.width == widths.needed(result.1.live_count)

  width = widths.needed(@palette.live_count)
  if width > 8 {
    // Some voxel has slot 256, so the high bytes are in use.
    proof @palette.full_has_no_dead()
    prove @palette.is_live(256) and @voxels.has(@palette.materials[256])
    return (Packed.from_bytes(width, @low_bytes, @high_bytes), copy @palette)
  }

  var packer = Packer.new(width), block: Block = [0; block_size]
  for start in 0..entry_count by block_size {
    invariant packer.width == width and packer.entries().size == start
    invariant every at in 0..start { packer.entries()[at] == @low_bytes[at] }

    block.copy_from(@low_bytes[start..start + block_size])
    packer.add(edit block)
  }

  (packer.finish(), copy @palette)
}

inline fn count_slots(slots: [u8], edit palette: Palette, voxels: ProofOnly<List<Material>>) {
  proved require palette.is_valid() and slots.size == voxels.size
  proved require slots.size == block_size
    and every slot: u16 { palette.count_at(slot) <= entry_count }
  proved require every at in 0..slots.size { palette.slot_of(voxels[at]) == u16(slots[at]) }
  claim palette.is_valid() and palette.has_same_slots(old palette)
  claim every material: Material {
    palette.tally(material) == (old palette).tally(material) + voxels.count_of(material)
  } by {
    if palette.slot_of(material) is some(slot) {
      same_places_count_the_same(slots, slot, voxels, material)
    }
  }

  var shares = [Share { value: 0, count: 0 }; 256]
  size = blocks.tally(slots, edit shares)
  for done, share in shares[..size] {
    invariant every slot: u16 {
      palette.count_at(slot) == (old palette).count_at(slot) + blocks.total(shares[..done], slot)
    }

    palette.retain(share.value, share.count)
  }
}

simd fn is_uniform(materials: [Material; block_size]) -> Bool {
  claim result == every material in materials { material == materials[0] }

  for start in 0..block_size by 256 {
    var differences: u32 = 0
    for k in 0..256 { differences |= materials[start + k] ^ materials[0] }

    if differences != 0 { return false }
  }

  true
}

// Stores each material's position in `known`, from a tile on. It stops at a tile with a material
// that isn't there, and returns where that material is.
simd fn find_slots(
  materials: [Material; block_size],
  first_tile: Size,
  known: [Material],
  edit slots: [u8],
) -> Int? {
  require known.size <= max_compared, slots.size == block_size
  proved require first_tile < block_size / tile_size
  spec first = first_tile * tile_size
  claim if result is some(at) { first <= at < block_size and not known.has(materials[at]) }
  claim every at in 0..first { slots[at] == (old slots)[at] }
  claim every at in first..(result else block_size) / tile_size * tile_size {
    known.get(slots[at]) == materials[at]
  }

  for tile in first_tile..block_size / tile_size {
    invariant every at in first_tile * tile_size..tile * tile_size {
      known.get(slots[at]) == materials[at]
    }

    start = tile * tile_size
    var row = [Material(0); tile_size], found = [u32(max_compared); tile_size]
    for k in 0..tile_size { row[k] = materials[start + k] }
    for slot, material in known {
      invariant every k in 0..tile_size {
        if found[k] == max_compared {
          not known[..slot].has(row[k])
        } else {
          known.get(found[k]) == row[k]
        }
      }

      for k in 0..tile_size {
        found[k] = if row[k] == material { u32(slot) } else { found[k] }
      }
    }

    var bytes = [u8(0); tile_size]
    for k in 0..tile_size { bytes[k] = u8.wrap(found[k]) }
    missing = masks.bitmask_x32(k => bytes[k] == max_compared)
    if missing != 0 { return start + missing.trailing_zeros() }
    for k in 0..tile_size { slots[start + k] = bytes[k] }
  }

  none
}

proof fn same_places_count_the_same(
  slots: [u8],
  slot: u16,
  voxels: [Material],
  material: Material,
) {
  require slots.size == voxels.size,
    every at in 0..slots.size { (slots[at] == slot) == (voxels[at] == material) }
  claim voxels.count_of(material) == if slot < 256 { slots.count_of(u8(slot)) } else { 0 }
}
