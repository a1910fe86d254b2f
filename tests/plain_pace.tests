// The plain version of when a chunk repacks, which follows README.md.
import terrain { volume }

pub data Pace { bits: Int = 0, repacks: Int = 0, credit: Int = 61_440, wait: Int = 0 }

// Follows an edit that wrote some voxels, in a chunk that had `before` materials and now has these
// counts.
pub fn Pace.follow(edit self, before: Int, counts: [Size], voxels: Int) {
  (after, differing) = (counts.size, volume - (counts.max() else panic("a chunk has a material")))
  @credit = min(@credit + voxels, 61_440)
  @wait = if before == 1 and differing == 1 { 4096 } else { @wait - voxels }
  if differing > 1 { @wait = 0 }
  is_mined = before > 1 and after == 1
  least = Int(@wait > 0 and (@bits == 1 or is_mined))
  var bits = @bits
  while 1 << bits < after { bits += 1 }
  if @credit >= 4096 {
    while bits > least and (after == 1 or 4 * after <= 1 << bits) { bits -= 1 }
  }

  if bits < @bits { @credit -= 4096 }
  if bits != @bits { @repacks += 1 }
  @bits = bits
}
