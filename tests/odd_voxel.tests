// A lone ore in solid stone. Bulk code takes shortcuts wherever voxels look alike, and noisy chunks
// never show whether one of those overlooks a single voxel.
import terrain { Chunk, Material }

const stone: Material = 1
const ore: Material = 0x8000_0001

// Between them, these are the first and the last voxel of a tile, of a stretch of eight tiles and
// of a block, and one that's in the middle of them all.
fn any_spot() -> (Int, Int, Int) {
  each(
    (0, 60, 0),
    (1, 60, 0),
    (7, 63, 0),
    (0, 60, 8),
    (7, 63, 7),
    (13, 61, 18),
    (24, 60, 24),
    (31, 63, 31),
  )
}

// The bottom layer has this many other materials, so the ore's slot comes after theirs.
fn stone_with_ore(spot: (Int, Int, Int), others: Int) -> Chunk {
  Chunk.generate((x, y, z) => {
    if (x, y, z) == spot { return ore }
    if y == 0 and 0 < 32 * z + x <= others { u32(100 + 32 * z + x) } else { stone }
  })
}

test "generating keeps a lone ore" {
  (x, y, z) = any_spot()
  others = each(0, 29, 30, 31, 300)
  chunk = stone_with_ore((x, y, z), others)
  expect chunk.get(x, y, z) == ore and chunk.count(ore) == 1
  expect chunk.count(stone) == terrain.volume - others - 1
}

// The ore's slot is 1, 31, 32 or 301, and each kind is looked up in a different way.
test "visiting finds a lone ore" {
  spot = any_spot()
  var found = List<(Int, Int, Int, Material)>()
  stone_with_ore(spot, each(0, 30, 31, 300)).each((x, y, z, material) => {
    if y > 0 and material != stone { found.push((x, y, z, material)) }
  })

  expect found == [(spot.0, spot.1, spot.2, ore)]
}

test "a fill buries a lone ore, whether the box is large or tiny" {
  (x, y, z) = any_spot()
  others = each(0, 300)
  (corner, opposite, voxels) =
    each(((0, 60, 0), (31, 63, 31), 4096), ((x, y, z / 16 * 16), (x, y, z / 16 * 16 + 15), 16))
  var chunk = stone_with_ore((x, y, z), others)
  chunk.fill_box(corner, opposite, 0)
  expect chunk.get(x, y, z) == 0 and chunk.count(ore) == 0 and chunk.count(0) == voxels
  expect chunk.count(stone) == terrain.volume - others - voxels
}
