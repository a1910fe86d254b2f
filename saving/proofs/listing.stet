// Why a chunk's voxels have just one listing.
part of listing

proof fn every_material_is_used(listed: Mixture, voxels: [Material]) {
  require listed.indices.size == entry_count, voxels.size == entry_count
  require is_ascending(listed.materials), 2 <= listed.materials.size <= entry_count
  require every material in listed.materials { voxels.has(material) }
  require every place in 0..entry_count {
    listed.materials.get(listed.indices[place]) == voxels[scan_index(place)]
  }

  claim listed.lists(voxels)

  prove every at in 0..entry_count {
    listed.materials.get(listed.indices[scan_index(at)]) == voxels[at]
  }
}

proof fn Mixture.gives_voxels(self, voxels: [Material]) {
  require @lists(voxels)
  claim every place in 0..@indices.size { voxels[scan_index(place)] == @materials[@indices[place]] }
  claim every material in @materials { voxels.has(material) }
  claim voxels.has(@materials[0]) and voxels.has(@materials[1]) and @materials[0] != @materials[1]
}

pub proof fn only_one_lists(a: Listing, b: Listing, voxels: [Material]) {
  require a.lists(voxels), b.lists(voxels)
  claim a == b

  if a is :mixed(mixture) { mixture.gives_voxels(voxels) }
  if b is :mixed(mixture) { mixture.gives_voxels(voxels) }
  if a is :mixed(first) and b is :mixed(second) {
    same_members_sorted(first.materials, second.materials, (x, y) => x < y)
  }
}
