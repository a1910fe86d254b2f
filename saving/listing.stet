// A chunk's voxels as a save lists them, with no trace of the edits that lie behind them.
import ../storage/blocks { block_size }
import ../storage/builder { Builder }
import ../storage/layout { scanned, tile_x }
import ../storage/packed { Packed, entry_count }
import ../storage/palette { Material, Palette }

pub data Listing {
  materials: List<Material>,  // Those that some voxel has, ascending.
  indices: List<u16>,  // Each voxel's place in that list, from the bottom with x changing fastest.
}

pub fn Listing.of(slots: Packed, palette: Palette) -> Listing {
  materials = ascending_materials(palette)

  // No voxel has a dead slot, so it doesn't matter what index one gets.
  index_of_slot =
    palette.materials.map(material => { u32(materials.partition_point(other => other < material)) })

  Listing { materials, indices: scan(slots, index_of_slot) }
}

// Whether the materials ascend, every index has one of them, and each of them has a voxel.
pub fn Listing.is_sound(self) -> Bool {
  for at in 1..@materials.size {
    if @materials[at - 1] >= @materials[at] { return false }
  }

  var is_used = List.filled(@materials.size, false)
  for index in @indices {
    if index >= is_used.size { return false }
    is_used[index] = true
  }

  not is_used.has(false)
}

// Gives a builder every voxel, just as generating does. Each is its index's item in `materials`.
pub fn build(materials: [Material], indices: [u16]) -> Builder {
  require indices.size == entry_count

  var building = Builder.new(), block = [Material(0); block_size]
  for start in 0..entry_count by block_size {
    for row in 0..block_size by tile_x {
      at = scanned(row)
      for k in 0..tile_x { block[at + k] = materials[indices[start + row + k]] }
    }

    building.add(block)
  }

  building
}

fn ascending_materials(palette: Palette) -> List<Material> {
  var materials = List<Material>()
  for slot, material in palette.materials {
    if palette.count(u16(slot)) > 0 { materials.push(material) }
  }

  materials.sort()
  materials
}

// Returns each voxel's index, in a listing's order. A tile's row is in that order already.
fn scan(slots: Packed, index_of_slot: [u32]) -> List<u16> {
  var indices = List.filled(entry_count, u16(0)), block = [u32(0); block_size]
  for start in 0..entry_count by block_size {
    slots.look_up(start, index_of_slot, edit block)
    for row in 0..block_size by tile_x {
      at = scanned(row)
      for k in 0..tile_x { indices[start + row + k] = u16(block[at + k]) }
    }
  }

  indices
}
