// Where each part of a listing is among its bytes.
part of format

proof fn list_reads_back(materials: [Material]) {
  claim list_form(materials).size == 4 * materials.size
  claim every at in 0..4 * materials.size {
    list_form(materials)[at] == four_bytes(materials[at / 4])[at % 4]
  }

  if materials.size > 0 { list_reads_back(materials[..materials.size - 1]) }
}

// Whether some indices' layers from a height up are at a place in some bytes, with a checksum to
// come.
spec fn has_layers(bytes: [u8], at: Int, indices: [u16], width: Width, y: Int) -> Bool {
  require 0 <= y <= 64

  indices.size == entry_count
    and every index in indices { index < 1 << width }
    and appears_at(bytes, layers_from(indices, width, y), at)
    and at + layers_from(indices, width, y).size + 4 <= bytes.size
}

// Whether some bytes begin with the header and the list for some materials.
spec fn has_head(bytes: [u8], materials: [Material]) -> Bool {
  7 + 4 * materials.size <= bytes.size
    and bytes[..4] == letters
    and bytes[4] == 1
    and bytes.load_le16(5) == materials.size - 1
    and every index in 0..materials.size { bytes.load_le32(7 + 4 * index) == materials[index] }
}

proof fn head_reads_back(bytes: [u8], materials: [Material]) {
  require 1 <= materials.size <= entry_count, appears_at(bytes, head_form(materials), 0)
  claim has_head(bytes, materials) and head_form(materials).size == 7 + 4 * materials.size

  list_reads_back(materials)
}

proof fn listing_reads_back(bytes: [u8], saved: Listing) {
  require encodes(bytes, saved)
  claim if saved is :uniform(material) { has_head(bytes, [material]) }
  claim if saved is :mixed(mixture) {
    count = mixture.materials.size
    has_head(bytes, mixture.materials)
      and has_layers(bytes, 7 + 4 * count, mixture.indices, widths.needed(count), 0)
  }

  match saved {
    :uniform(material) => head_reads_back(bytes, [material])
    :mixed(mixture) => head_reads_back(bytes, mixture.materials)
  }
}

pub proof fn only_one_save(a: [u8], b: [u8], voxels: [Material]) {
  require is_save_of(a, voxels), is_save_of(b, voxels)
  claim a == b

  prove every first: Listing {
    every second: Listing {
      if first.lists(voxels) and second.lists(voxels) { first == second }
    }
  } by {
    listing.only_one_lists(first, second, voxels)
  }
}
