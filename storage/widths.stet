// Decides how many bits a chunk's indices take.
import ./packed { Width, entry_count }

// A chunk has at least one material, and at most one for each voxel.
pub type MaterialCount = Int where 1 <= it <= entry_count

// Returns the fewest bits that can tell this many materials apart.
pub fn needed(materials: MaterialCount) -> Width {
  claim materials <= 1 << result
  claim result == 1 or materials > 1 << (result - 1)

  max(u64(materials - 1).bit_width(), 1)
}
