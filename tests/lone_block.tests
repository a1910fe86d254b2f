// A lone block is the only voxel that differs from the rest of its chunk, like a torch in the sky.
import random
import terrain { Chunk, Material }
import ./model { Model, expect_same, scattered }
import ./samples { readme_chunk }
import ./spending {
  out_of_narrowings, place_and_mine, saved_narrowings, write_air, writes_to_next_narrowing,
}

fn bits_and_repacks(chunk: Chunk) -> (Int, Int) { (chunk.bits_per_voxel(), chunk.repack_count) }

fn with_torch() -> Chunk {
  var chunk = Chunk.new(0)
  chunk.set(3, 4, 5, 50)
  chunk
}

test "a torch that's cracked, placed twice, mined twice or mined by a box repacks once" {
  way = each("cracked", "placed twice", "mined twice", "box")
  var chunk = Chunk.new(0)
  for _ in 0..each(15, 100_000) {
    chunk.set(3, 4, 5, 50)
    match way {
      "cracked" => chunk.set(3, 4, 5, 51)
      "placed twice" => chunk.set(3, 4, 5, 50)
      "mined twice" => chunk.set(3, 4, 5, 0)
      else => chunk.fill_box((2, 3, 4), (4, 5, 6), 0)
    }

    if way != "box" { chunk.set(3, 4, 5, 0) }
  }

  expect chunk.material_count() == 1 and bits_and_repacks(chunk) == (1, 1)
}

test "the bit goes with the 4,096th voxel written after the latest placing, or on compacting" {
  var chunk = with_torch()
  chunk.set(3, 4, 5, 0)
  if each(false, true) {
    write_air(edit chunk, 4094)
    chunk.set(9, 9, 9, 50)
    chunk.set(9, 9, 9, 0)
  }

  write_air(edit chunk, 4094)
  expect bits_and_repacks(chunk) == (1, 1)
  match each("set", "fill", "compact") {
    "set" => chunk.set(0, 0, 0, 0)
    "fill" => chunk.fill_box((9, 9, 9), (9, 9, 9), 0)
    else => chunk.compact()
  }

  expect bits_and_repacks(chunk) == (0, 2)
}

test "writes count while the block stands, and changing it isn't a new placing" {
  (writes, outcome) = each((4093, (1, 1)), (4094, (0, 2)))
  var chunk = with_torch()
  write_air(edit chunk, writes)
  chunk.set(3, 4, 5, each(50, 51))
  chunk.set(3, 4, 5, 0)
  expect bits_and_repacks(chunk) == outcome
}

test "a fill counts every voxel in its box" {
  (far, outcome) = each((15, (0, 2)), (14, (1, 1)))
  var chunk = with_torch()
  chunk.fill_box((0, 0, 0), (far, 15, 15), 0)
  expect chunk.material_count() == 1 and bits_and_repacks(chunk) == outcome
}

test "the wait ends when a second voxel differs" {
  var chunk = with_torch()
  if each(false, true) { chunk.fill_box((3, 4, 5), (3, 5, 5), 50) } else { chunk.set(3, 5, 5, 50) }
  chunk.set(3, 4, 5, 0)
  chunk.set(3, 5, 5, 0)
  expect bits_and_repacks(chunk) == (0, 2)
}

test "a torch uses up no narrowings, so a boulder that's dug out afterward leaves 0 bits" {
  var chunk = Chunk.new(0)
  for _ in 0..16 {
    for material in [u32(50), 51, 0] { chunk.set(3, 4, 5, material) }
  }

  chunk.fill_box((4, 4, 4), (6, 6, 6), 1)
  chunk.fill_box((4, 4, 4), (6, 6, 6), 0)
  expect bits_and_repacks(chunk) == (0, 2)
}

// Places a block, writes under 4,096 voxels in all that leave it alone, and ends with it mined.
fn tend_block(edit chunk: Chunk, edit rng: random.Rng) {
  at = (rng.below(32), rng.below(64), rng.below(32))
  write(edit chunk, at, 50, rng.chance(0.5))
  var left = [0, 3, 40, 4094][rng.below(4)]
  while left > 0 {
    if rng.chance(0.4) {
      write(edit chunk, at, [u32(0), 50, 51][rng.below(3)], rng.chance(0.5))
      left -= 1
    } else {
      (width, height) = (1 + rng.below(min(left, 32)), 1 + rng.below((left / 32).clamp(1, 64)))
      chunk.fill_box((0, 0, at.2), (width - 1, height - 1, at.2), 0)
      left -= width * height
    }
  }

  write(edit chunk, at, 0, rng.chance(0.5))
}

fn write(edit chunk: Chunk, at: (Int, Int, Int), material: u32, by_fill: Bool) {
  if by_fill { chunk.fill_box(at, at, material) } else { chunk.set(at.0, at.1, at.2, material) }
}

test "whatever is done to a lone block, the repacking stops, and 0 bits stay in reach" (seed: u16) {
  var rng = random.new(seed)
  blocks = each(0, 2, 8)
  var chunk = if blocks == 0 { Chunk.new(0) } else { out_of_narrowings(blocks) }
  before = chunk.repack_count
  for _ in 0..1 + rng.below(40) { tend_block(edit chunk, edit rng) }

  // A wide chunk may narrow for two materials, and then for one, before it settles at 1 bit.
  expect chunk.repack_count - before <= if blocks == 0 { 1 } else { 3 }
  write_air(edit chunk, 4096)
  expect chunk.bits_per_voxel() == 0
}

// The chunk earns its narrowing with the last write of the round, or with an idle one after it.
test "a wide chunk stops at 1 bit if mining narrows it, and otherwise goes straight to 0" {
  (idle_writes, bits) = each((0, 1), (1, 0))
  var chunk = out_of_narrowings(2)
  round_writes = 3  // The block is placed, cracked and mined.
  write_air(edit chunk, writes_to_next_narrowing(2) - round_writes - idle_writes)
  before = chunk.repack_count
  for material in [u32(50), 51] { chunk.set(3, 4, 5, material) }
  expect chunk.bits_per_voxel() == 2
  chunk.set(3, 4, 5, 0)
  write_air(edit chunk, idle_writes)
  expect bits_and_repacks(chunk) == (bits, before + 1)
  write_air(edit chunk, 4096)
  expect chunk.bits_per_voxel() == 0
}

test "compacting doesn't end the wait" {
  var chunk = with_torch()
  chunk.compact()
  chunk.set(3, 4, 5, 0)
  expect chunk.material_count() == 1 and bits_and_repacks(chunk) == (1, 2)
  write_air(edit chunk, 4094)
  expect chunk.material_count() == 1 and bits_and_repacks(chunk) == (1, 2)
  write_air(edit chunk, 1)
  expect bits_and_repacks(chunk) == (0, 3)
}

test "a copy is waiting as its original was, and a loaded chunk isn't" {
  original = with_torch()
  var copied = copy original, loaded = Chunk.load(original.save())
  copied.set(3, 4, 5, 0)
  loaded.set(3, 4, 5, 0)
  expect bits_and_repacks(copied) == (1, 1) and bits_and_repacks(loaded) == (0, 1)
}

test "a generated lone block starts no wait, even if it's changed" {
  var chunk = Chunk.generate((x, y, z) => if (x, y, z) == (3, 4, 5) { 50 } else { 0 })
  chunk.set(3, 4, 5, 51)
  expect bits_and_repacks(chunk) == (1, 0)
  chunk.set(3, 4, 5, 0)
  expect bits_and_repacks(chunk) == (0, 1)
}

// These writes earn several narrowings, and none may be spent.
test "placing and mining a lone block repacks once, by any call and wherever it goes" {
  (places_by_fill, mines_by_fill, moves) = (each(false, true), each(false, true), each(false, true))
  var chunk = Chunk.new(0)
  for round in 0..10_000 {
    at = scattered(if moves { round } else { 0 })
    if places_by_fill { chunk.fill_box(at, at, 1) } else { chunk.set(at.0, at.1, at.2, 1) }
    if mines_by_fill { chunk.fill_box(at, at, 0) } else { chunk.set(at.0, at.1, at.2, 0) }
  }

  expect chunk.repack_count == 1 and chunk.bits_per_voxel() == 1
  expect_same(chunk, Model.new(0))
}

test "mining and placing a lone block repacks twice, and then no more" {
  var chunk = Chunk.generate((x, y, z) => u32((x, y, z) == (3, 4, 5)))
  for _ in 0..10_000 {
    expect chunk.set(3, 4, 5, 0) == 1
    expect chunk.set(3, 4, 5, 1) == 0
  }

  expect chunk.repack_count == 2 and chunk.bits_per_voxel() == 1
}

// Each round is two writes, so one more before them decides whether the block is there when the
// chunk can first pay for narrowing. That comes after some 2,000 rounds, or else within the first
// few.
test "placing and mining a lone block repacks twice at most, in a chunk that's waiting to narrow" {
  var chunk = out_of_narrowings(each(2, 8))
  three_rounds_short = writes_to_next_narrowing(8) - 3 * 2
  write_air(edit chunk, each(0, three_rounds_short) + each(0, 1))
  before = chunk.repack_count
  for _ in 0..10_000 { place_and_mine(edit chunk, 1) }
  expect chunk.repack_count <= before + 2 and chunk.bits_per_voxel() == 1
}

test "giving up the bit that's kept for a lone block costs a narrowing, unless it's compacted" {
  var chunk = Chunk.new(0)
  place_and_mine(edit chunk, 1)
  expect chunk.bits_per_voxel() == 1
  way = each("set", "fill", "compact")
  match way {
    "set" => write_air(edit chunk, 4095)
    "fill" => chunk.fill_box((0, 0, 0), (31, 3, 31), 0)
    else => chunk.compact()
  }

  expect chunk.bits_per_voxel() == 0 and chunk.repack_count == 2
  expect saved_narrowings(chunk) == if way == "compact" { 15 } else { 14 }
}

test "mining a lone block leaves 1 bit, though there's been another write since it was placed" {
  var chunk = Chunk.new(0)
  chunk.set(3, 4, 5, 1)
  (x, material) = each((0, Material(0)), (3, 1), (3, 2))
  chunk.set(x, 4, 5, material)
  chunk.set(3, 4, 5, 0)
  expect chunk.bits_per_voxel() == 1 and chunk.repack_count == 1
  expect_same(chunk, Model.new(0))
}

test "a block that a translation leaves alone in its chunk starts no wait" {
  var chunk =
    Chunk.load_translated(readme_chunk().save(), saved => if saved == 0 { 1 } else { saved })
  expect chunk.material_count() == 2 and chunk.count(1) == 65_535
  expect chunk.bits_per_voxel() == 1 and chunk.repack_count == 0
  expect chunk.set(6, 31, 4, 1) == 50
  expect chunk.bits_per_voxel() == 0 and chunk.repack_count == 1
  expect chunk.save().size == 15 and chunk.save() == Chunk.new(1).save()
}
