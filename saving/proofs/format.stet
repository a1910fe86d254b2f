// Where each part of a listing is among its bytes.
part of format

proof fn list_reads_back(materials: [Material]) {
  claim list_form(materials).size == 4 * materials.size
  claim every at in 0..4 * materials.size {
    list_form(materials)[at] == four_bytes(materials[at / 4])[at % 4]
  }

  if materials.size > 0 { list_reads_back(materials[..materials.size - 1]) }
}

// Whether a listing's layers from a height up are at a place in some bytes, with a checksum to
// come.
spec fn has_layers(bytes: [u8], at: Int, saved: Listing, width: Width, y: Int) -> Bool {
  require saved.indices.size == entry_count, 0 <= y <= 64

  rest = layers_from(saved.indices, width, y)
  appears_at(bytes, rest, at) and at + rest.size + 4 <= bytes.size
}

proof fn header_reads_back(bytes: [u8], saved: Listing) {
  require encodes(bytes, saved)

  spec count = saved.materials.size
  claim 7 + 4 * count <= bytes.size and bytes[..4] == letters and bytes[4] == 1
  claim bytes.load_le16(5) == count - 1
  claim every index in 0..count { bytes.load_le32(7 + 4 * index) == saved.materials[index] } by {
    prove appears_at(bytes, four_bytes(saved.materials[index]), 7 + 4 * index)
  }

  claim if count > 1 {
    has_layers(bytes, 7 + 4 * count, saved, widths.needed(count), 0)
  }

  list_reads_back(saved.materials)
}

pub proof fn only_one_save(a: [u8], b: [u8], voxels: [Material]) {
  require is_save_of(a, voxels), is_save_of(b, voxels)
  claim a == b

  prove every first: Listing {
    every second: Listing {
      if first.lists(voxels) and second.lists(voxels) { first == second }
    }
  } by {
    listing.only_one_lists(first, second, voxels)
  }
}
