// The bytes of a save, whose form README.md gives.
import crc
import ../storage/layout { size_y }
import ../storage/widths
import ./layers { layer_size }
import ./listing { Listing }

const letters: [u8; 4] = ['P', 'V', 'T', 'C']
const version: u8 = 1

pub fn encode(listed: Listing) -> List<u8> {
  var bytes = List<u8>()
  bytes.extend(letters)
  bytes.push(version)
  bytes.put_le16(u16(listed.materials.size - 1))
  for material in listed.materials { bytes.put_le32(material) }
  if listed.materials.size > 1 {
    width = widths.needed(listed.materials.size)
    for y in 0..size_y {
      layers.write(listed.indices.chunk(y, layer_size), width, edit bytes)
    }
  }

  bytes.put_le32(crc.crc32(0, bytes))
  bytes
}
