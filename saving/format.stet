// The bytes of a save, whose form README.md gives.
import crc
import ../storage/layout { size_y }
import ../storage/packed { entry_count }
import ../storage/widths
import ./layers { layer_size }
import ./listing { Listing }

const letters: [u8; 4] = ['P', 'V', 'T', 'C']
const version: u8 = 1
const header_size = 7  // The letters, the version and the number of materials.

pub type LoadError = not_a_save | unknown_version(u8) | damaged

pub LoadError is Shown {
  fn text(self) -> LogLine {
    match self {
      :not_a_save => "not a saved chunk"
      :unknown_version(number) => "a saved chunk of unknown version {number}"
      :damaged => "a damaged saved chunk"
    }
  }
}

pub fn encode(listed: Listing) -> List<u8> {
  proved require listed.is_valid()

  var bytes = List<u8>()
  bytes.extend(letters)
  bytes.push(version)
  bytes.put_le16(u16(listed.materials.size - 1))
  for material in listed.materials { bytes.put_le32(material) }
  if listed.materials.size > 1 {
    width = widths.needed(listed.materials.size)
    for y in 0..size_y {
      layers.write(listed.indices.chunk(y, layer_size), width, edit bytes)
    }
  }

  bytes.put_le32(crc.crc32(0, bytes))
  bytes
}

// This hashes no material, so it takes no longer if they were chosen to collide.
pub fn decode(bytes: [u8]) -> Listing fails LoadError {
  if not bytes.starts_with(letters) { fail :not_a_save }
  if bytes.get(letters.size) is some(number) and number != version { fail :unknown_version(number) }
  listed = read(bytes) else fail :damaged

  // Encoding it again checks the checksum, where the bytes end, and the form of every layer and
  // run, by the very rules that saving follows.
  if not listed.is_sound() or encode(listed) != bytes { fail :damaged }
  listed
}

// Returns what some bytes say, and checks only as much as it takes to read them.
fn read(bytes: [u8]) -> Listing? {
  count = Int(try bytes.le16(header_size - 2)) + 1
  var at: Size = header_size + 4 * count
  if at > bytes.size { return none }
  materials = List.filled_by(count, index => bytes.load_le32(header_size + 4 * index))
  var indices = List.filled(entry_count, u16(0))
  if count > 1 {
    width = widths.needed(count)
    for y in 0..size_y {
      at = try layers.read(bytes, at, width, edit indices[y * layer_size..(y + 1) * layer_size])
    }
  }

  Listing { materials, indices }
}
