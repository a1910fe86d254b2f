// Where each voxel is kept among a chunk's indices.
//
// A tile of 32 entries is eight voxels along x and four up. Tiles run along z, then along x, and
// then up. So a cache line holds a small box of voxels and not a few long rows, and a voxel's
// neighbours or the next step of a ray are usually in the same line.
import ./blocks { bits_between, tile_size }
import ./packed { Offset, Strip }

// A chunk has 2^16 voxels, so sixteen bits are enough even if each has a material of its own.
pub const size_x = 32
pub const size_y = 64
pub const size_z = 32

pub type X = Int where 0 <= it < size_x
pub type Y = Int where 0 <= it < size_y
pub type Z = Int where 0 <= it < size_z

const tile_x = 8

// This is also the height of a block of indices, which is one layer of tiles.
pub const tile_y = 4

pub inline fn offset(x: X, y: Y, z: Z) -> Offset {
  // No two positions share an entry, since each can be worked out from its offset.
  claim position(result) == (x, y, z)

  // Each product has a second copy of the coordinate, and the mask keeps a part of each copy.
  ((x * 0x81) & 0x0c07) | ((y * 0x408) & 0xf018) | (z * tile_size)
}

spec fn position(at: Offset) -> (Int, Int, Int) {
  (
    at / 1024 % 4 * tile_x + at % tile_x,
    at / 4096 * tile_y + at / tile_x % tile_y,
    at / tile_size % size_z,
  )
}

// Visits the positions in the block that starts at a height, from the bottom and with x changing
// fastest. Each comes with its offset in that block.
pub inline fn each_in_block<E>(bottom: Y, visit: fn(X, Y, Z, Offset) fails E) fails E {
  require bottom % tile_y == 0

  for y in 0..tile_y {
    for z in 0..size_z {
      for left in 0..size_x by tile_x {
        at = offset(left, y, z)
        for k in 0..tile_x { visit(left + k, bottom + y, z, at + k) }
      }
    }
  }
}

// Returns the entries of the box between two opposite corners, which are included.
pub fn strips(corner: (X, Y, Z), opposite: (X, Y, Z)) -> List<Strip> {
  (left, right) = (min(corner.0, opposite.0), max(corner.0, opposite.0))
  (bottom, top) = (min(corner.1, opposite.1), max(corner.1, opposite.1))
  (front, back) = (min(corner.2, opposite.2), max(corner.2, opposite.2))
  var found = List<Strip>()
  found.reserve_exact((top / tile_y - bottom / tile_y + 1) * (right / tile_x - left / tile_x + 1))
  for y in bottom / tile_y * tile_y..=top by tile_y {
    rows = bits_between((bottom - y) * tile_x, (top + 1 - y) * tile_x)
    for x in left / tile_x * tile_x..=right by tile_x {
      row = bits_between(left - x, min(right + 1 - x, tile_x))
      first = offset(x, y, front) / tile_size
      found.push(Strip { first, tiles: back + 1 - front, lanes: (row * 0x0101_0101) & rows })
    }
  }

  found
}
