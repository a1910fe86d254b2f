// Where each voxel is kept among a chunk's indices.
//
// A tile of 32 entries is eight voxels along x and four up. Tiles run along z, then along x, and
// then up. So a cache line holds a small box of voxels and not a few long rows, and a voxel's
// neighbours or the next step of a ray are usually in the same line.
import ./bits
import ./blocks { bits_between, tile_size }
import ./packed { Offset, Strip, are_in_order, entry_count, is_covered }

// A chunk has 2^16 voxels, so sixteen bits are enough even if each has a material of its own.
pub const size_x = 32
pub const size_y = 64
pub const size_z = 32

pub type X = Int where 0 <= it < size_x
pub type Y = Int where 0 <= it < size_y
pub type Z = Int where 0 <= it < size_z

pub const tile_x = 8

// This is also the height of a block of indices, which is one layer of tiles.
pub const tile_y = 4

pub inline fn offset(x: X, y: Y, z: Z) -> Offset {
  // No two positions share an entry, since each can be worked out from its offset.
  claim position(result) == (x, y, z)
  claim result == index(x, y, z)

  // Each product has a second copy of the coordinate, and the mask keeps a part of each copy.
  ((x * 0x81) & 0x0c07) | ((y * 0x408) & 0xf018) | (z * tile_size)
}

// The same as `offset`, in plain arithmetic.
pub spec fn index(x: X, y: Y, z: Z) -> Int {
  opaque

  claim 0 <= result < entry_count

  y / tile_y * 4096 + x / tile_x * 1024 + z * tile_size + y % tile_y * tile_x + x % tile_x
}

pub spec fn position(at: Offset) -> (Int, Int, Int) {
  opaque

  claim 0 <= result.0 < size_x and 0 <= result.1 < size_y and 0 <= result.2 < size_z

  (
    at / 1024 % 4 * tile_x + at % tile_x,
    at / 4096 * tile_y + at / tile_x % tile_y,
    at / tile_size % size_z,
  )
}

// Returns the offset of a voxel, given its place in a scan from the bottom with x changing fastest.
// That swaps two fields of the number, so it also turns an offset back into a place.
pub inline fn scanned(place: Offset) -> Offset {
  claim result == scan_index(place)

  offset(place % size_x, place / (size_x * size_z), place / size_x % size_z)
}

// The same as `scanned`, in plain arithmetic.
pub spec fn scan_index(place: Offset) -> Int {
  opaque

  claim 0 <= result < entry_count

  index(place % 32, place / 1024, place / 32 % 32)
}

// Visits the positions in the block that starts at a height, from the bottom and with x changing
// fastest. Each comes with its offset in that block.
pub inline fn each_in_block<E>(bottom: Y, visit: fn(X, Y, Z, Offset) fails E) fails E {
  require bottom % tile_y == 0

  for y in 0..tile_y {
    for z in 0..size_z {
      for left in 0..size_x by tile_x {
        at = offset(left, y, z)
        for k in 0..tile_x {
          proof row_is_in_order(bottom, left, y, z, k)
          visit(left + k, bottom + y, z, at + k)
        }
      }
    }
  }
}

// Whether a position is in the box between two opposite corners, which are included.
pub spec fn is_in_box(at: (Int, Int, Int), a: (X, Y, Z), b: (X, Y, Z)) -> Bool {
  (a.0 <= at.0 <= b.0 or b.0 <= at.0 <= a.0)
    and (a.1 <= at.1 <= b.1 or b.1 <= at.1 <= a.1)
    and (a.2 <= at.2 <= b.2 or b.2 <= at.2 <= a.2)
}

// Returns how many voxels are in a box.
pub spec fn box_size(a: (X, Y, Z), b: (X, Y, Z)) -> Int {
  range_list(0, entry_count).count(at => 0 <= at < entry_count and is_in_box(position(at), a, b))
}

// Returns the entries of the box between two opposite corners, which are included.
pub fn strips(corner: (X, Y, Z), opposite: (X, Y, Z)) -> List<Strip> {
  claim never panics
  claim are_in_order(result, entry_count)
  claim every at in 0..entry_count {
    is_covered(result, at) == is_in_box(position(at), corner, opposite)
  }

  (left, right) = (min(corner.0, opposite.0), max(corner.0, opposite.0))
  (bottom, top) = (min(corner.1, opposite.1), max(corner.1, opposite.1))
  (front, back) = (min(corner.2, opposite.2), max(corner.2, opposite.2))
  var found = List<Strip>()
  found.reserve_exact((top / tile_y - bottom / tile_y + 1) * (right / tile_x - left / tile_x + 1))
  for y in bottom / tile_y * tile_y..=top by tile_y {
    // The strips so far are the part of the box that's below this layer of tiles.
    invariant has_box_before(found, corner, opposite, 0, y)

    rows = bits_between((bottom - y) * tile_x, (top + 1 - y) * tile_x)

    for x in left / tile_x * tile_x..=right by tile_x {
      invariant has_box_before(found, corner, opposite, x, y)

      row = bits_between(left - x, min(right + 1 - x, tile_x))
      first = offset(x, y, front) / tile_size
      proof rows_have_lanes(row, rows)
      found.push(Strip { first, tiles: back + 1 - front, lanes: (row * 0x0101_0101) & rows })
      proof one_more_strip(found[..found.size - 1], found[found.size - 1], corner, opposite, x, y)
    }

    prove has_box_before(found, corner, opposite, right / tile_x * tile_x + tile_x, y)
  }

  found
}

// Whether some strips have just the part of a box that comes before a column of tiles.
spec fn has_box_before(strips: [Strip], a: (X, Y, Z), b: (X, Y, Z), x: Int, y: Int) -> Bool {
  are_in_order(strips, y * 1024 + x * 128) and every at in 0..entry_count {
    p = position(at)
    is_covered(strips, at) == (is_in_box(p, a, b) and (p.1 < y or (p.1 < y + tile_y and p.0 < x)))
  }
}

proof fn rows_have_lanes(row: u32, rows: u32) {
  require every k in 8..32 { not has_bit(row, k) }

  spec copies = row *% 0x0101_0101
  claim every k in 0..32 {
    has_bit(copies & rows, k) == (has_bit(row, k % 8) and has_bit(rows, k))
  }

  prove row < 256 by bits
  byte_repeats(u8(row))
  bits.and_has_bits(copies, rows)
}

proof fn byte_repeats(row: u8) {
  claim every k in 0..32 { has_bit(u32(row) *% 0x0101_0101, k) == has_bit(row, k % 8) } by bits
}

proof fn one_more_strip(strips: [Strip], strip: Strip, a: (X, Y, Z), b: (X, Y, Z), x: X, y: Y) {
  spec start = y * 1024 + x * 128

  require x % tile_x == 0, y % tile_y == 0, has_box_before(strips, a, b, x, y)
  require strip.first == start / tile_size + min(a.2, b.2),
    strip.tiles == max(a.2, b.2) + 1 - min(a.2, b.2)
  require every k in 0..32 {
    has_bit(strip.lanes, k) == is_in_box((x + k % 8, y + k / 8, a.2), a, b)
  }

  claim has_box_before(strips + [strip], a, b, x + tile_x, y)
}

proof fn row_is_in_order(bottom: Y, left: X, y: Y, z: Z, k: Size) {
  require bottom % tile_y == 0, y < tile_y, left % tile_x == 0, k < tile_x
  claim index(left, y, z) + k < 4096
  claim index(left + k, bottom + y, z) == bottom * size_x * size_z + index(left, y, z) + k
}

pub proof fn row_is_scanned_in_order(start: Offset, row: Offset) {
  require start % 4096 == 0, row < 4096, row % tile_x == 0
  claim scan_index(row) + tile_x <= 4096
  claim every place in start + row..start + row + tile_x {
    scan_index(place) == scan_index(row) + place - row
  }
}
