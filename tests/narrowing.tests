// How a chunk narrows and compacts while it has narrowings to spare.
import terrain { Chunk, volume }
import ./model { Model, expect_same, scattered, set_both }
import ./samples { with_materials }

// The oldest materials go first, so every repack has to renumber the ones that are left.
test "a chunk narrows each time its palette is a quarter full, from sixteen bits to none" {
  set_time_limit(120s)
  var (chunk, model) = with_materials(volume)
  var bits = 16
  for n in 1..volume {
    set_both(edit chunk, edit model, scattered(n), 0)
    if (volume - n) * 4 == 1 << bits {
      bits = if volume - n == 1 { 0 } else { bits - 1 }
      expect_same(chunk, model)
    }

    expect chunk.bits_per_voxel() == bits
  }

  expect bits == 0 and chunk.repack_count == 31
}

test "placing and mining one block repacks once, when the palette was full" {
  bits = each(0..=15)
  var (chunk, model) = with_materials(1 << bits)
  before = chunk.repack_count
  for _ in 0..50 {
    set_both(edit chunk, edit model, scattered(0), 999_999)
    set_both(edit chunk, edit model, scattered(0), 0)
  }

  expect chunk.repack_count == before + 1 and chunk.bits_per_voxel() == bits + 1
  expect_same(chunk, model)
}

test "mining and placing one block narrows once, when the chunk was about to narrow" {
  bits = each(2..=12)
  quarter = (1 << bits) / 4
  var (chunk, model) = with_materials(1 << bits)
  for n in quarter + 1..1 << bits { set_both(edit chunk, edit model, scattered(n), 0) }
  before = chunk.repack_count
  for _ in 0..50 {
    set_both(edit chunk, edit model, scattered(quarter), 0)
    set_both(edit chunk, edit model, scattered(quarter), 999_999)
  }

  // From 2 bits, the first mining leaves one material, so it gets to 1 bit by way of 0.
  expect chunk.repack_count == before + (if bits == 2 { 2 } else { 1 })
  expect chunk.bits_per_voxel() == bits - 1
  expect_same(chunk, model)
}

test "compacting gives up the slack" {
  var (chunk, model) = with_materials(5)
  set_both(edit chunk, edit model, scattered(1), 0)
  expect chunk.bits_per_voxel() == 3
  chunk.compact()
  expect chunk.bits_per_voxel() == 2
  expect_same(chunk, model)
}

test "compacting at the same width drops dead entries, unless they're few" {
  dead = each(0, 32, 33)
  var (chunk, model) = with_materials(200)
  for n in 1..=dead { set_both(edit chunk, edit model, scattered(n), 0) }
  (bytes, repacks) = (chunk.byte_size(), chunk.repack_count)
  chunk.compact()
  expect chunk.bits_per_voxel() == 8 and chunk.repack_count == repacks + 1
  expect (chunk.byte_size() < bytes) == (dead > 32)

  // Those that are kept don't make it widen any sooner.
  for n in 200..256 + dead { set_both(edit chunk, edit model, scattered(n), u32(n)) }
  expect chunk.material_count() == 256 and chunk.bits_per_voxel() == 8
  expect_same(chunk, model)
}

test "a chunk's memory goes back to what it was when new" {
  var (chunk, _) = with_materials(1000)
  expect chunk.byte_size() > volume * 10 / 8
  for n in 1..1000 {
    (x, y, z) = scattered(n)
    chunk.set(x, y, z, 0)
  }

  expect chunk.byte_size() == Chunk.new(0).byte_size() and chunk.byte_size() <= 256
}
