// Decides how many bits a chunk's indices take.
import ./packed { Width, entry_count }

// A chunk has at least one material, and at most one for each voxel.
pub type MaterialCount = Int where 1 <= it <= entry_count

// Returns the fewest bits that can tell this many materials apart.
pub fn needed(materials: MaterialCount) -> Width {
  claim materials <= 1 << result
  claim result == 0 or materials > 1 << (result - 1)

  u64(materials - 1).bit_width()
}

// Whether a chunk can keep its width, which it can while its palette is over a quarter full. With
// one material it needs no bits, but may be told to keep one.
pub inline fn suits(width: Width, materials: MaterialCount, keeps_bit: Bool) -> Bool {
  if materials == 1 { return width <= Int(keeps_bit) }
  (1 << width) / 4 < materials <= 1 << width
}

// Returns the width for a chunk that an edit has left with this many materials. With two or more,
// narrowing stops where the palette is half full, so that it takes many new ones to widen it again.
pub fn after_edit(width: Width, materials: MaterialCount, keeps_bit: Bool) -> Width {
  // Every material fits, and at most one bit is spare.
  claim materials <= 1 << result
  claim result <= needed(materials) + 1

  // Widening leaves none spare, and narrowing leaves room for as many materials again.
  claim if result > width { result == needed(materials) }
  claim if result < width and materials > 1 { 2 * materials <= 1 << result }

  // The width only changes when it has to.
  claim (result == width) == suits(width, materials, keeps_bit)
  claim (result > width) == (materials > 1 << width)

  // A chunk of one material is as small as it's allowed to be.
  claim if materials == 1 { result == min(width, Int(keeps_bit)) }

  if suits(width, materials, keeps_bit) { return width }
  if materials == 1 { return Int(keeps_bit) }
  if materials > 1 << width { needed(materials) } else { needed(2 * materials) }
}
