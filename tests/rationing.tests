// A chunk pays for narrowing with the voxels that are written to it.
import terrain { Chunk }
import ./model { Model, expect_same }
import ./spending {
  after_spending, out_of_narrowings, place_and_mine, saved_narrowings, write_air,
  writes_to_next_narrowing,
}

test "placing and mining several blocks can't make repacking common" {
  blocks = each(2, 4, 30)
  var chunk = Chunk.new(0), writes = 0
  while writes < 40_000 {
    place_and_mine(edit chunk, blocks)
    writes += 2 * blocks
  }

  // Each narrowing here takes off a bit or more, and at most five widenings follow it. Two blocks
  // take a chunk from 0 bits to 2.
  narrowings = 15 + writes / 4096
  expect chunk.repack_count <= if blocks == 2 { 3 * narrowings + 2 } else { 6 * narrowings + 5 }
  expect_same(chunk, Model.new(0))
}

test "a chunk that has to wait narrows within 4,096 writes, or when it's compacted" {
  var chunk = after_spending(15)
  expect chunk.bits_per_voxel() == 0
  place_and_mine(edit chunk, 2)
  expect chunk.bits_per_voxel() == 2

  match each("set", "fill", "compact") {
    "set" => write_air(edit chunk, 4096)
    "fill" => chunk.fill_box((0, 0, 0), (31, 3, 31), 0)
    else => chunk.compact()
  }

  expect chunk.bits_per_voxel() == 0 and chunk.repack_count == 48
  expect_same(chunk, Model.new(0))
}

test "a chunk that's out of narrowings narrows with the very write that earns one" {
  (blocks, bits) = each((2, 2), (8, 4))
  var chunk = out_of_narrowings(blocks)
  write_air(edit chunk, writes_to_next_narrowing(blocks) - 1)
  expect chunk.bits_per_voxel() == bits
  write_air(edit chunk, 1)
  expect chunk.bits_per_voxel() == 0
}

test "each 4,096 voxels written earn a narrowing, and no more than fifteen are saved" {
  (layers, earned) = each((2, 0), (4, 1), (8, 2), (56, 14), (64, 15))
  var chunk = after_spending(15)
  chunk.fill_box((0, 0, 0), (31, layers - 1, 31), 0)
  expect saved_narrowings(chunk) == earned
}

test "compacting neither uses up a saved narrowing nor gives one back" {
  spent = each(0, 1, 14, 15)
  has_slack = each(false, true)
  var chunk = after_spending(spent)
  if has_slack {
    chunk.set(0, 0, 0, 1)
    chunk.set(1, 0, 0, 2)
    chunk.set(1, 0, 0, 0)
    expect chunk.bits_per_voxel() == 2
  }

  chunk.compact()
  expect chunk.bits_per_voxel() == Int(has_slack)

  // Any block that's left is mined as they're counted, since mining it here would use one up.
  expect saved_narrowings(chunk) == 15 - spent
}

test "saving keeps a chunk's narrowings as they were, and a loaded chunk has fifteen" {
  spent = each(0, 1, 15)
  chunk = after_spending(spent)
  expect saved_narrowings(Chunk.load(chunk.save())) == 15
  expect saved_narrowings(chunk) == 15 - spent
}
