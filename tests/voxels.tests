// Reading and writing one voxel at a time.
import sim
import tasks
import terrain { Chunk, Material, X, Y, Z, volume }
import ./model { Model, expect_same, scattered, set_both }
import ./samples { readme_chunk }

test "a new chunk is all one material, at 0 bits a voxel" {
  material: Material = each(0, 7, u32.max_value())
  chunk = Chunk.new(material)
  expect_same(chunk, Model.new(material))
  expect chunk.bits_per_voxel() == 0 and chunk.count(1) == 0
}

test "a write returns what was there, and moves the counts" {
  var chunk = Chunk.new(5)
  expect chunk.set(31, 63, 31, 9) == 5
  expect chunk.set(31, 63, 31, 9) == 9
  expect chunk.get(31, 63, 31) == 9 and chunk.get(30, 63, 31) == 5
  expect chunk.counts() == Map.of_pairs([(u32(5), volume - 1), (u32(9), 1)])
}

test "replacing the last voxel of a material reuses its palette entry" {
  var chunk = Chunk.new(0)
  for material in 1..100 { chunk.set(3, 4, 5, u32(material)) }
  expect chunk.get(3, 4, 5) == 99 and chunk.material_count() == 2
  expect chunk.bits_per_voxel() == 1 and chunk.repack_count == 1  // Only the first widened it.
}

// Each write adds a material, until there's one for every voxel.
test "a chunk widens a bit at a time, all the way to sixteen" {
  set_time_limit(120s)
  var chunk = Chunk.new(0), model = Model.new(0), bits = 0
  for n in 1..volume {
    set_both(edit chunk, edit model, scattered(n), u32(n * 65_521))
    if n + 1 > 1 << bits {
      bits += 1
      expect_same(chunk, model)
    }

    expect chunk.bits_per_voxel() == bits
  }

  expect bits == 16 and chunk.material_count() == volume

  // Even a full palette takes new materials.
  for n in 0..100 { set_both(edit chunk, edit model, scattered(n), u32(n + 1)) }
  expect_same(chunk, model)
}

test "a position can be checked first" {
  expect X.of(31) == 31 and Y.of(63) == 63 and Z.of(0) == 0
  expect X.of(32) is none and Y.of(64) is none and Z.of(-1) is none
}

// Most of these would land on some other voxel if they weren't checked.
test "a position outside the chunk is refused" {
  sim.allow_panics(2)
  (x, y, z) = each((32, 0, 0), (-1, 1, 1), (0, 64, 0), (0, -1, 0), (0, 0, 32), (0, 1, -1))
  expect tasks.isolated(() => Chunk.new(0).get(x, y, z)) fails tasks.StopReport { .. }
  expect tasks.isolated(() => {
    var chunk = Chunk.new(0)
    chunk.set(x, y, z, 1)
  }) fails tasks.StopReport { .. }
}

test "a box with either corner outside the chunk is refused" {
  sim.allow_panics(1)
  outside = each((32, 0, 0), (-1, 1, 1), (0, 64, 0), (0, -1, 0), (0, 0, 32), (0, 1, -1))
  (corner, opposite) = each((outside, (3, 3, 3)), ((3, 3, 3), outside))
  expect tasks.isolated(() => {
    var chunk = Chunk.new(0)
    chunk.fill_box(corner, opposite, 1)
  }) fails tasks.StopReport { .. }
}

test "filling a copy of the mine leaves the mine as it was" {
  mine = readme_chunk()
  var flooded = copy mine
  flooded.fill_box((0, 0, 0), (31, 63, 31), 9)
  expect flooded.material_count() == 1 and flooded.byte_size() == 148
  expect flooded.bits_per_voxel() == 0 and flooded.repack_count == 2
  expect mine.get(6, 31, 4) == 50 and mine.count(1) == 40_919 and mine.count(9) == 0
  expect mine.bits_per_voxel() == 2 and mine.repack_count == 1
}
