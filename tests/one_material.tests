// Empty sky and solid rock, which take 0 bits a voxel.
import random
import terrain { Chunk, volume }
import ./model { Model, expect_only, expect_same, set_both }
import ./plain_pace { Pace }
import ./samples { readme_chunk, saved_sevens }

test "a new, loaded or generated chunk of one material has 0 bits" {
  bytes = saved_sevens()
  chunk = match each("new", "loaded", "generated") {
    "new" => Chunk.new(7)
    "loaded" => Chunk.load(bytes)
    else => Chunk.generate((_, _, _) => 7)
  }

  expect_only(chunk, 7, 0)
  expect chunk.count(0) == 0 and chunk.save() == bytes
  var visited = 0
  chunk.each((x, y, z, material) => {
    expect (x, y, z, material) == (visited % 32, visited / 1024, visited / 32 % 32, 7)
    visited += 1
  })

  expect visited == volume
}

test "writing the material that it has, or filling it all with another, doesn't repack" {
  var chunk = Chunk.new(7)
  expect chunk.set(3, 4, 5, 7) == 7
  chunk.fill_box((0, 0, 0), (9, 9, 9), 7)
  expect_only(chunk, 7, 0)
  chunk.fill_box((0, 0, 0), (31, 63, 31), 4_294_967_295)
  expect_only(chunk, 4_294_967_295, 0)
  expect chunk.count(7) == 0
  chunk.compact()
  expect_only(chunk, 4_294_967_295, 1)
}

test "putting a second material widens it to 1 bit" {
  var chunk = Chunk.new(7), model = Model.new(7)
  set_both(edit chunk, edit model, (31, 63, 31), 50)
  expect chunk.count(7) == 65_535 and chunk.bits_per_voxel() == 1 and chunk.repack_count == 1
  expect_same(chunk, model)
  set_both(edit chunk, edit model, (0, 0, 0), 8)
  expect chunk.bits_per_voxel() == 2 and chunk.repack_count == 2
  expect_same(chunk, model)
}

test "filling all but a layer with a second material widens it to 1 bit" {
  var chunk = Chunk.new(7), model = Model.new(7)
  chunk.fill_box((0, 0, 0), (31, 62, 31), 1)
  model.fill_box((0, 0, 0), (31, 62, 31), 1)
  expect chunk.count(1) == 64_512 and chunk.count(7) == 1024
  expect chunk.bits_per_voxel() == 1 and chunk.repack_count == 1
  expect_same(chunk, model)
}

test "filling README's chunk with air takes it from 2 bits to 0, in one repack" {
  var chunk = readme_chunk()
  expect chunk.bits_per_voxel() == 2 and chunk.repack_count == 1
  chunk.fill_box((0, 0, 0), (31, 63, 31), 0)
  expect_only(chunk, 0, 2)
}

test "digging out the last voxel of a boulder leaves 0 bits" {
  var chunk = Chunk.generate((x, y, z) => u32(4 <= x <= 6 and 4 <= y <= 6 and 4 <= z <= 6))
  for n in 0..26 {
    expect chunk.set(4 + n % 3, 4 + n / 9, 4 + n / 3 % 3, 0) == 1
  }

  expect chunk.bits_per_voxel() == 1 and chunk.repack_count == 0
  expect chunk.set(6, 6, 6, 0) == 1
  expect_only(chunk, 0, 1)
}

test "filling in a cave leaves 0 bits, though the cave was only just dug" {
  var chunk = Chunk.new(1)
  chunk.fill_box((4, 4, 4), each((4, 4, 4), (4, 4, 5), (20, 20, 20)), 0)
  chunk.fill_box((4, 4, 4), (20, 20, 20), 1)
  expect_only(chunk, 1, 2)
}

// The edits mostly clear a few voxels, so the chunk is often down to one material, and it runs out
// of narrowings.
test "going to and from 0 bits agrees with the plain versions" (seed: u16) {
  set_time_limit(120s)
  var rng = random.new(seed), chunk = Chunk.new(0), model = Model.new(0), pace = Pace {}
  spots = 1 + rng.below(6)
  for _ in 0..600 {
    before = chunk.material_count()
    material = u32(if rng.chance(0.7) { 0 } else { rng.below(7) })
    x = rng.below(spots)
    var voxels = 1
    if rng.chance(0.8) {
      set_both(edit chunk, edit model, (x, 0, 0), material)
    } else {
      far = if rng.chance(0.02) { (31, 3, 31) } else { (rng.below(spots), 0, 0) }
      chunk.fill_box((x, 0, 0), far, material)
      model.fill_box((x, 0, 0), far, material)
      voxels = ((far.0 - x).abs() + 1) * (far.1 + 1) * (far.2 + 1)
    }

    pace.follow(before, chunk.counts().values(), voxels)
    expect (chunk.bits_per_voxel(), chunk.repack_count) == (pace.bits, pace.repacks)
  }

  expect_same(chunk, model)
}
