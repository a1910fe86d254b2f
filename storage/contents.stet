// What a chunk's indices and palette stand for together, and the repacking that has to keep that.
import ./packed { Packed, Width, entry_count }
import ./palette { Material, Palette, Slot }

// Returns the material at each offset.
pub spec fn voxels_of(indices: Packed, palette: Palette) -> List<Material> {
  opaque

  claim result.size == entry_count
  claim every at in 0..entry_count {
    result[at] == (palette.materials.get(indices.entries()[at]) else 0)
  }

  indices.entries().map(slot => palette.materials.get(slot) else 0)
}

// Whether each index is its voxel's live slot, and the counts are a fresh tally of those voxels.
pub spec fn stand_for(indices: Packed, palette: Palette, voxels: [Material]) -> Bool {
  palette.has_slots(indices.entries(), voxels) and palette.is_tally_of(voxels)
}

// Whether all the voxels have one material, or all but a lone block do.
pub spec fn is_almost_uniform(voxels: [Material]) -> Bool {
  any ground: Material { voxels.count_of(ground) >= entry_count - 1 }
}

// Tests that at run time, from any live slot's count. `one_count_tells` shows that it's enough.
pub inline fn check_is_almost_uniform(palette: Palette, slot: Slot) -> Bool {
  if palette.live_count != 2 { return palette.live_count == 1 }
  count = palette.count(slot)
  count == 1 or count == entry_count - 1
}

pub proof fn stand_for_one_list(indices: Packed, palette: Palette, voxels: [Material]) {
  require stand_for(indices, palette, voxels)
  claim voxels_of(indices, palette) == voxels and palette.live_count > 0

  palette.live_slot_is_counted(indices.entries()[0])
}

// Whether a repack has kept every count and live voxel, and dropped the dead slots. An index of a
// dead slot is about to be overwritten, so it may become anything.
pub spec fn is_repacked(
  indices: Packed,
  palette: Palette,
  old_indices: Packed,
  old_palette: Palette,
) -> Bool {
  palette.is_valid()
    and palette.is_settled()
    and palette.materials.size == palette.live_count == old_palette.live_count
    and every material: Material { palette.tally(material) == old_palette.tally(material) }
    and every at in 0..entry_count {
      slot = old_indices.entries()[at]
      if old_palette.is_live(slot) {
        palette.slot_of(old_palette.materials[slot]) == indices.entries()[at]
      }
    }
}

pub fn repack(edit indices: Packed, edit palette: Palette, width: Width) {
  proved require palette.is_valid() and palette.is_settled()
  proved require every slot in indices.entries() { slot < palette.materials.size }
  proved require palette.live_count <= 1 << width
  claim never panics
  claim indices.width == width and is_repacked(indices, palette, old indices, old palette)

  renumbered = palette.compact()
  indices = indices.repacked(width, renumbered)
}

// Widens or narrows the indices, and returns the slot that a material has afterward.
pub fn refit(
  edit indices: Packed,
  edit palette: Palette,
  width: Width,
  material: Material,
) -> Slot {
  proved require palette.is_valid() and palette.is_settled()
  proved require every slot in indices.entries() { slot < palette.materials.size }
  proved require palette.tally(material) > 0 and palette.live_count <= 1 << width
  claim never panics
  claim indices.width == width
  claim is_repacked(indices, palette, old indices, old palette)
    and palette.slot_of(material) == result

  repack(edit indices, edit palette, width)
  palette.find(material) else panic("repacking keeps every live material")
}

pub proof fn uniform_counts(voxels: [Material], only: Material, material: Material) {
  require every voxel in voxels { voxel == only }
  claim voxels.count_of(material) == if material == only { voxels.size } else { 0 }
}

pub proof fn one_voxel_counts(voxels: [Material], at: Size, material: Material) {
  require at < voxels.size

  spec edited = voxels.with_item_at(at, material)
  claim every other: Material {
    edited.count_of(other)
      == voxels.count_of(other) - Int(other == voxels[at]) + Int(other == material)
  }

  claim every voxel in edited { edited.count_of(voxel) > 0 }
}

// The number of materials, and the count of any one, show whether more than one voxel differs.
pub proof fn one_count_tells(palette: Palette, voxels: [Material], material: Material) {
  require palette.is_tally_of(voxels), voxels.size == entry_count, voxels.count_of(material) > 0

  spec (materials, count) = (palette.live_count, voxels.count_of(material))
  claim is_almost_uniform(voxels)
    == (materials == 1 or (materials == 2 and (count == 1 or count == entry_count - 1)))

  kinds = palette.counts().keys()
  prove every other: Material { kinds.has(other) == (voxels.count_of(other) > 0) }
  if materials <= 2 {
    (first, last) = (kinds[0], kinds[kinds.size - 1])
    two_make_up_all(voxels, first, last)
  } else {
    three_fit(voxels, kinds[0], kinds[1], kinds[2])
    prove every ground: Material { voxels.count_of(ground) < entry_count - 1 } by {
      // Whichever is the ground, the other materials take two voxels from it.
      three_fit(voxels, ground, kinds[0], kinds[1])
    }
  }
}

proof fn two_make_up_all(voxels: [Material], a: Material, b: Material) {
  require every voxel in voxels { voxel == a or voxel == b }
  claim voxels.count_of(a) + (if a == b { 0 } else { voxels.count_of(b) }) == voxels.size
}

proof fn three_fit(voxels: [Material], a: Material, b: Material, c: Material) {
  claim if a != b and b != c and a != c {
    voxels.count_of(a) + voxels.count_of(b) + voxels.count_of(c) <= voxels.size
  }
}
