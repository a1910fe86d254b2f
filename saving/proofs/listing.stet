// Why a chunk's voxels have just one listing.
part of listing

proof fn every_material_is_used(listed: Listing, voxels: [Material]) {
  require listed.indices.size == entry_count, voxels.size == entry_count
  require is_ascending(listed.materials), listed.materials.size <= entry_count
  require listed.materials.size != 1
  require every material in listed.materials { voxels.has(material) }
  require every place in 0..entry_count {
    listed.materials.get(listed.indices[place]) == voxels[scan_index(place)]
  }

  claim listed.lists(voxels)

  prove every at in 0..entry_count {
    listed.materials.get(listed.indices[scan_index(at)]) == voxels[at]
  }
}

proof fn Listing.gives_voxels(self, voxels: [Material]) {
  require @lists(voxels)
  claim every place in 0..@indices.size { voxels[scan_index(place)] == @materials[@indices[place]] }
  claim every material in @materials { voxels.has(material) }
}

pub proof fn only_one_lists(a: Listing, b: Listing, voxels: [Material]) {
  require a.lists(voxels), b.lists(voxels)
  claim a == b

  a.gives_voxels(voxels)
  b.gives_voxels(voxels)
  same_members_sorted(a.materials, b.materials, (x, y) => x < y)
}
