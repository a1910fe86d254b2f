// A chunk's voxels as a save lists them, with no trace of the edits that lie behind them.

part proofs/listing

import ../storage/blocks { block_size }
import ../storage/builder { Builder }
import ../storage/contents { stand_for, voxels_of }
import ../storage/layout { scan_index, scanned, tile_x }
import ../storage/packed { Packed, entry_count }
import ../storage/palette { Material, Palette }

// With one material there's nothing to tell apart, so a uniform chunk has no indices to list.
pub type Listing = uniform(Material) | mixed(Mixture)

pub data Mixture {
  materials: List<Material>,  // Those that some voxel has, ascending.

  // Each voxel's place in that list, from the bottom with x changing fastest.
  indices: List<u16>,
}

// Whether it's a listing that some chunk could have.
pub spec fn Listing.is_valid(self) -> Bool {
  match self {
    :uniform(_) => true
    :mixed(mixture) => mixture.is_valid()
  }
}

// Whether this is the listing of some voxels, which are in the order that a chunk stores them.
pub spec fn Listing.lists(self, voxels: [Material]) -> Bool {
  match self {
    :uniform(material) => voxels.size == entry_count and every voxel in voxels { voxel == material }
    :mixed(mixture) => mixture.lists(voxels)
  }
}

// Whether two or more materials ascend, every index has one of them, and each of them has a voxel.
pub spec fn Mixture.is_valid(self) -> Bool {
  @indices.size == entry_count
    and 2 <= @materials.size <= entry_count
    and is_ascending(@materials)
    and every index in @indices { index < @materials.size }
    and every index in 0..@materials.size { @indices.has(u16(index)) }
}

spec fn Mixture.lists(self, voxels: [Material]) -> Bool {
  @is_valid()
    and voxels.size == entry_count
    and every at in 0..entry_count { voxels[at] == @materials[@indices[scan_index(at)]] }
}

spec fn is_ascending(materials: [Material]) -> Bool { materials.strictly_sorted((a, b) => a < b) }

pub fn Listing.of(slots: Packed, palette: Palette) -> Listing {
  proved require stand_for(slots, palette, voxels_of(slots, palette))
  proved require palette.materials.size <= 1 << slots.width
  claim never panics
  claim result.lists(voxels_of(slots, palette))

  materials = ascending_materials(palette)
  if materials.size == 1 { return :uniform(materials[0]) }

  // No voxel has a dead slot, so it doesn't matter what index one gets.
  index_of_slot = palette.materials.map(material => index_of(material, materials))
  mixture = Mixture { materials, indices: scan(slots, index_of_slot) }
  proof every_material_is_used(mixture, voxels_of(slots, palette))
  :mixed(mixture)
}

// Tests `is_valid` at run time, for a mixture that was read from outside.
pub fn Mixture.check_is_valid(self) -> Bool {
  proved require @indices.size == entry_count and 2 <= @materials.size <= entry_count
  claim never panics
  claim result == @is_valid()

  for at in 1..@materials.size {
    invariant is_ascending(@materials[..at])

    if @materials[at - 1] >= @materials[at] { return false }
  }

  var is_used = List.filled(@materials.size, false)
  for place, index in @indices {
    invariant every other in 0..is_used.size { is_used[other] == @indices[..place].has(u16(other)) }

    if index >= is_used.size { return false }
    is_used[index] = true
  }

  not is_used.has(false)
}

// Gives a builder every voxel, just as generating does. Each is its index's item in `materials`.
pub fn build(materials: [Material], indices: [u16]) -> Builder {
  require indices.size == entry_count
  proved require every index in indices { index < materials.size }
  claim never panics
  claim result.voxels.size == entry_count
  claim every at in 0..entry_count { result.voxels[at] == materials[indices[scan_index(at)]] }

  var building = Builder.new(), block = [Material(0); block_size]
  for start in 0..entry_count by block_size {
    invariant building.voxels.size == start
    invariant every at in 0..start { building.voxels[at] == materials[indices[scan_index(at)]] }

    for row in 0..block_size by tile_x {
      invariant every at in 0..row { block[at] == materials[indices[scan_index(start + at)]] }

      place = start + scanned(row)
      proof layout.row_is_scanned_in_order(start, row)
      for k in 0..tile_x { block[row + k] = materials[indices[place + k]] }
    }

    building.add(block)
  }

  building
}

fn ascending_materials(palette: Palette) -> List<Material> {
  proved require palette.is_valid() and palette.is_settled()
  claim never panics
  claim is_ascending(result) and result.size <= entry_count
  claim every material: Material { result.has(material) == (palette.tally(material) > 0) }

  var materials = List<Material>()
  for slot, material in palette.materials {
    invariant materials.size <= slot and materials.all_distinct(other => other)
    invariant every other: Material {
      materials.has(other) == (palette.slot_of(other) is some(found) and found < slot)
    }

    if palette.count(u16(slot)) > 0 { materials.push(material) }
  }

  materials.sort()
  materials
}

// Returns a material's place in an ascending list, or any number if it isn't there.
fn index_of(material: Material, materials: [Material]) -> u32 {
  proved require is_ascending(materials) and materials.size <= entry_count
  claim never panics
  claim if materials.has(material) { materials.get(result) == material }

  u32(materials.partition_point(other => other < material))
}

// Returns each voxel's index, in a listing's order. A tile's row is in that order already.
fn scan(slots: Packed, index_of_slot: [u32]) -> List<u16> {
  proved require index_of_slot.size <= 1 << slots.width
  proved require every slot in slots.entries() {
    slot < index_of_slot.size and index_of_slot[slot] < entry_count
  }

  claim never panics
  claim is_scanned(result, slots, index_of_slot, entry_count)

  var indices = List.filled(entry_count, u16(0)), block = [u32(0); block_size]
  for start in 0..entry_count by block_size {
    slots.look_up(start, index_of_slot, edit block)
    for row in 0..block_size by tile_x {
      invariant is_scanned(indices, slots, index_of_slot, start + row)

      at = scanned(row)
      proof layout.row_is_scanned_in_order(start, row)
      for k in 0..tile_x { indices[start + row + k] = u16(block[at + k]) }
    }
  }

  indices
}

// Whether the first few voxels of a scan have their indices.
spec fn is_scanned(indices: [u16], slots: Packed, index_of_slot: [u32], count: Int) -> Bool {
  count <= entry_count and indices.size == entry_count and every place in 0..count {
    index_of_slot.get(slots.entries()[scan_index(place)]) == u32(indices[place])
  }
}
