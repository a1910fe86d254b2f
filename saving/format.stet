// The bytes of a save, whose form README.md gives.

part proofs/format

import crc
import ../storage/layout { size_y }
import ../storage/packed { entry_count }
import ../storage/palette { Material }
import ../storage/widths
import ./layers { Width, four_bytes, layer_size, two_bytes }
import ./listing { Listing, Mixture }

const letters: [u8; 4] = ['P', 'V', 'T', 'C']
const version: u8 = 1
const header_size = 7  // The letters, the version and the number of materials.

pub type LoadError = not_a_save | unknown_version(u8) | damaged

pub LoadError is Shown {
  fn text(self) -> LogLine {
    match self {
      :not_a_save => "not a saved chunk"
      :unknown_version(number) => "a saved chunk of unknown version {number}"
      :damaged => "a damaged saved chunk"
    }
  }
}

// Whether these are the bytes of some voxels, which are in the order that a chunk stores them.
pub spec fn is_save_of(bytes: [u8], voxels: [Material]) -> Bool {
  any listed: Listing { listed.lists(voxels) and encodes(bytes, listed) }
}

// Whether these are a listing's bytes, as README.md gives them.
pub spec fn encodes(bytes: [u8], listed: Listing) -> Bool {
  listed.is_valid() and bytes == form(listed)
}

spec fn form(listed: Listing) -> [u8] {
  opaque

  require listed.is_valid()

  body = match listed {
    :uniform(material) => head_form([material])
    :mixed(mixture) => head_form(mixture.materials)
      + layers_from(mixture.indices, widths.needed(mixture.materials.size), 0)
  }

  body + four_bytes(crc.crc32_of(0, body))
}

spec fn head_form(materials: [Material]) -> [u8] {
  require 1 <= materials.size <= entry_count

  "PVTC".bytes + [u8(1)] + two_bytes(u16(materials.size - 1)) + list_form(materials)
}

spec fn list_form(materials: [Material]) -> [u8] {
  last = materials.last() else return []
  list_form(materials[..materials.size - 1]) + four_bytes(last)
}

spec fn layers_from(indices: [u16], width: Width, y: Int) -> [u8] {
  decreases 64 - y
  require indices.size == entry_count, 0 <= y <= 64

  if y == 64 { return [] }
  layers.form(layer_at(indices, y), width) + layers_from(indices, width, y + 1)
}

spec fn layer_at(indices: [u16], y: Int) -> [u16] {
  require indices.size == entry_count, 0 <= y < 64

  indices[y * 1024..(y + 1) * 1024]
}

// Returns the first reason that applies, for bytes that aren't a save of any voxels.
pub spec fn refusal(bytes: [u8]) -> LoadError {
  if bytes.size < 4 or bytes[..4] != "PVTC".bytes { return :not_a_save }
  if bytes.size > 4 and bytes[4] != 1 { :unknown_version(bytes[4]) } else { :damaged }
}

pub fn encode(listed: Listing) -> List<u8> {
  proved require listed.is_valid()
  claim never panics
  claim encodes(result, listed)

  var bytes = match listed {
    :uniform(material) => encode_head([material], room_for_layers: 0)
    :mixed(mixture) => encode_mixture(mixture)
  }

  bytes.put_le32(crc.crc32(0, bytes))
  bytes.shrink_to_fit()
  bytes
}

// Returns all that comes before the layers, with room for them and the checksum. A list that grew
// bit by bit would leave gaps in the heap between the chunks that are loaded.
fn encode_head(materials: [Material], room_for_layers: u32) -> List<u8> {
  proved require 1 <= materials.size <= entry_count
  claim never panics
  claim result == head_form(materials)

  var bytes = List<u8>()
  bytes.reserve_exact(header_size + 4 * materials.size + room_for_layers + 4)
  bytes.extend(letters)
  bytes.push(version)
  bytes.put_le16(u16(materials.size - 1))
  spec header = bytes
  for done, material in materials {
    invariant bytes == header + list_form(materials[..done])

    bytes.put_le32(material)
  }

  bytes
}

// Returns all that comes before the checksum.
fn encode_mixture(mixture: Mixture) -> List<u8> {
  proved require mixture.is_valid()
  claim never panics
  claim result
    == head_form(mixture.materials)
      + layers_from(mixture.indices, widths.needed(mixture.materials.size), 0)

  width = widths.needed(mixture.materials.size)
  longest_layer = 1 + layer_size / 8 * width
  var bytes = encode_head(mixture.materials, room_for_layers: u32(size_y * longest_layer))
  spec body = bytes + layers_from(mixture.indices, width, 0)
  for y in 0..size_y {
    // What has been written and the layers that are still to come always make up the whole.
    invariant bytes + layers_from(mixture.indices, width, y) == body

    layers.write(mixture.indices.chunk(y, layer_size), width, edit bytes)
  }

  bytes
}

// This hashes no material, so it takes no longer if they were chosen to collide.
pub fn decode(bytes: [u8]) -> Listing fails LoadError {
  claim never panics
  claim if fails reason { reason == refusal(bytes) }
  claim if succeeds { encodes(bytes, result) }
  claim every saved: Listing {
    if encodes(bytes, saved) { succeeds and result == saved }
  }

  if not bytes.starts_with(letters) { fail :not_a_save }
  if bytes.get(letters.size) is some(number) and number != version { fail :unknown_version(number) }
  listed = read(bytes) else fail :damaged

  // Encoding it again checks the checksum, where the bytes end, and the form of every layer and
  // run, by the very rules that saving follows.
  if encode(listed) != bytes { fail :damaged }
  listed
}

// Returns the listing that some bytes give, if it's valid. They may not be just what `encode` would
// write for it.
fn read(bytes: [u8]) -> Listing? {
  claim never panics
  claim if result is some(listed) { listed.is_valid() }
  claim every saved: Listing {
    if encodes(bytes, saved) { result is some(listed) and listed == saved }
  } by {
    listing_reads_back(bytes, saved)
  }

  count = Int(try bytes.le16(header_size - 2)) + 1
  start: Size = header_size + 4 * count
  if start > bytes.size { return none }
  if count == 1 { return :uniform(bytes.load_le32(header_size)) }
  mixture = Mixture {
    materials: List.filled_by(count, index => bytes.load_le32(header_size + 4 * index)),
    indices: try read_layers(bytes, start, widths.needed(count)),
  }

  if mixture.check_is_valid() { :mixed(mixture) } else { none }
}

fn read_layers(bytes: [u8], start: Size, width: Width) -> List<u16>? {
  claim never panics
  claim if result is some(indices) { indices.size == entry_count }
  claim every saved: List<u16> {
    if has_layers(bytes, start, saved, width, 0) { result is some(indices) and indices == saved }
  }

  var at = start, indices = List.filled(entry_count, u16(0))
  for y in 0..size_y {
    invariant every saved: List<u16> {
      if has_layers(bytes, start, saved, width, 0) {
        has_layers(bytes, at, saved, width, y)
          and every done in 0..y * layer_size { indices[done] == saved[done] }
      }
    }

    at = try layers.read(bytes, at, width, edit indices[y * layer_size..(y + 1) * layer_size])
  }

  indices
}
