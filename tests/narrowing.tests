import terrain { Chunk, volume }
import ./model { Model, expect_same, scattered, set_both }
import ./samples { with_materials }
import ./spending {
  after_spending, out_of_narrowings, place_and_mine, saved_narrowings, write_air,
  writes_to_next_narrowing,
}

// The oldest materials go first, so every repack has to renumber the ones that are left.
test "a chunk narrows each time its palette is a quarter full, from sixteen bits to none" {
  set_time_limit(120s)
  var (chunk, model) = with_materials(volume)
  var bits = 16
  for n in 1..volume {
    set_both(edit chunk, edit model, scattered(n), 0)
    if (volume - n) * 4 == 1 << bits {
      bits = if volume - n == 1 { 0 } else { bits - 1 }
      expect_same(chunk, model)
    }

    expect chunk.bits_per_voxel() == bits
  }

  expect bits == 0 and chunk.repack_count == 31
}

test "placing and mining one block repacks once, when the palette was full" {
  bits = each(0..=15)
  var (chunk, model) = with_materials(1 << bits)
  before = chunk.repack_count
  for _ in 0..50 {
    set_both(edit chunk, edit model, scattered(0), 999_999)
    set_both(edit chunk, edit model, scattered(0), 0)
  }

  expect chunk.repack_count == before + 1 and chunk.bits_per_voxel() == bits + 1
  expect_same(chunk, model)
}

test "mining and placing one block narrows once, when the chunk was about to narrow" {
  bits = each(2..=12)
  quarter = (1 << bits) / 4
  var (chunk, model) = with_materials(1 << bits)
  for n in quarter + 1..1 << bits { set_both(edit chunk, edit model, scattered(n), 0) }
  before = chunk.repack_count
  for _ in 0..50 {
    set_both(edit chunk, edit model, scattered(quarter), 0)
    set_both(edit chunk, edit model, scattered(quarter), 999_999)
  }

  // From 2 bits, the first mining leaves one material, so it gets to 1 bit by way of 0.
  expect chunk.repack_count == before + (if bits == 2 { 2 } else { 1 })
  expect chunk.bits_per_voxel() == bits - 1
  expect_same(chunk, model)
}

test "mining and placing a lone block repacks twice, and then no more" {
  var chunk = Chunk.generate((x, y, z) => u32((x, y, z) == (3, 4, 5)))
  for _ in 0..10_000 {
    expect chunk.set(3, 4, 5, 0) == 1
    expect chunk.set(3, 4, 5, 1) == 0
  }

  expect chunk.repack_count == 2 and chunk.bits_per_voxel() == 1
}

// These writes earn several narrowings, and none may be spent.
test "placing and mining a lone block repacks once, by any call and wherever it goes" {
  (places_by_fill, mines_by_fill, moves) = (each(false, true), each(false, true), each(false, true))
  var chunk = Chunk.new(0)
  for round in 0..10_000 {
    at = scattered(if moves { round } else { 0 })
    if places_by_fill { chunk.fill_box(at, at, 1) } else { chunk.set(at.0, at.1, at.2, 1) }
    if mines_by_fill { chunk.fill_box(at, at, 0) } else { chunk.set(at.0, at.1, at.2, 0) }
  }

  expect chunk.repack_count == 1 and chunk.bits_per_voxel() == 1
  expect_same(chunk, Model.new(0))
}

test "giving up the bit that's kept for a lone block costs a narrowing, unless it's compacted" {
  var chunk = Chunk.new(0)
  place_and_mine(edit chunk, 1)
  expect chunk.bits_per_voxel() == 1
  way = each("set", "fill", "compact")
  match way {
    "set" => write_air(edit chunk, 4095)
    "fill" => chunk.fill_box((0, 0, 0), (31, 3, 31), 0)
    else => chunk.compact()
  }

  expect chunk.bits_per_voxel() == 0 and chunk.repack_count == 2
  expect saved_narrowings(chunk) == if way == "compact" { 15 } else { 14 }
}

// Each round is two writes, so one more before them decides whether the block is there when the
// chunk can first pay for narrowing. That comes after some 2,000 rounds, or else within the first
// few.
test "placing and mining a lone block repacks twice at most, in a chunk that's waiting to narrow" {
  var chunk = out_of_narrowings(each(2, 8))
  three_rounds_short = writes_to_next_narrowing(8) - 3 * 2
  write_air(edit chunk, each(0, three_rounds_short) + each(0, 1))
  before = chunk.repack_count
  for _ in 0..10_000 { place_and_mine(edit chunk, 1) }
  expect chunk.repack_count <= before + 2 and chunk.bits_per_voxel() == 1
}

test "compacting gives up the slack" {
  var (chunk, model) = with_materials(5)
  set_both(edit chunk, edit model, scattered(1), 0)
  expect chunk.bits_per_voxel() == 3
  chunk.compact()
  expect chunk.bits_per_voxel() == 2
  expect_same(chunk, model)
}

test "compacting at the same width drops dead entries, unless they're few" {
  dead = each(0, 32, 33)
  var (chunk, model) = with_materials(200)
  for n in 1..=dead { set_both(edit chunk, edit model, scattered(n), 0) }
  (bytes, repacks) = (chunk.byte_size(), chunk.repack_count)
  chunk.compact()
  expect chunk.bits_per_voxel() == 8 and chunk.repack_count == repacks + 1
  expect (chunk.byte_size() < bytes) == (dead > 32)

  // Those that are kept don't make it widen any sooner.
  for n in 200..256 + dead { set_both(edit chunk, edit model, scattered(n), u32(n)) }
  expect chunk.material_count() == 256 and chunk.bits_per_voxel() == 8
  expect_same(chunk, model)
}

test "a chunk's memory goes back to what it was when new" {
  var (chunk, _) = with_materials(1000)
  expect chunk.byte_size() > volume * 10 / 8
  for n in 1..1000 {
    (x, y, z) = scattered(n)
    chunk.set(x, y, z, 0)
  }

  expect chunk.byte_size() == Chunk.new(0).byte_size() and chunk.byte_size() <= 256
}

test "placing and mining several blocks can't make repacking common" {
  blocks = each(2, 4, 30)
  var chunk = Chunk.new(0), writes = 0
  while writes < 40_000 {
    place_and_mine(edit chunk, blocks)
    writes += 2 * blocks
  }

  // Each narrowing here takes off a bit or more, and at most five widenings follow it. Two blocks
  // take a chunk from 0 bits to 2.
  narrowings = 15 + writes / 4096
  expect chunk.repack_count <= if blocks == 2 { 3 * narrowings + 2 } else { 6 * narrowings + 5 }
  expect_same(chunk, Model.new(0))
}

test "a chunk that has to wait narrows within 4,096 writes, or when it's compacted" {
  var chunk = after_spending(15)
  expect chunk.bits_per_voxel() == 0
  place_and_mine(edit chunk, 2)
  expect chunk.bits_per_voxel() == 2

  match each("set", "fill", "compact") {
    "set" => write_air(edit chunk, 4096)
    "fill" => chunk.fill_box((0, 0, 0), (31, 3, 31), 0)
    else => chunk.compact()
  }

  expect chunk.bits_per_voxel() == 0 and chunk.repack_count == 48
  expect_same(chunk, Model.new(0))
}

test "compacting neither uses up a saved narrowing nor gives one back" {
  spent = each(0, 1, 14, 15)
  has_slack = each(false, true)
  var chunk = after_spending(spent)
  if has_slack {
    chunk.set(0, 0, 0, 1)
    chunk.set(1, 0, 0, 2)
    chunk.set(1, 0, 0, 0)
    expect chunk.bits_per_voxel() == 2
  }

  chunk.compact()
  expect chunk.bits_per_voxel() == Int(has_slack)

  // Any block that's left is mined as they're counted, since mining it here would use one up.
  expect saved_narrowings(chunk) == 15 - spent
}

test "each 4,096 voxels written earn a narrowing, and no more than fifteen are saved" {
  (layers, earned) = each((2, 0), (4, 1), (8, 2), (56, 14), (64, 15))
  var chunk = after_spending(15)
  chunk.fill_box((0, 0, 0), (31, layers - 1, 31), 0)
  expect saved_narrowings(chunk) == earned
}

test "saving keeps a chunk's narrowings as they were, and a loaded chunk has fifteen" {
  spent = each(0, 1, 15)
  chunk = after_spending(spent)
  expect saved_narrowings(Chunk.load(chunk.save())) == 15
  expect saved_narrowings(chunk) == 15 - spent
}
