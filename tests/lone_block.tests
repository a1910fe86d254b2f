// A lone block is the only voxel that differs from the rest of its chunk, like a torch in the sky.
import terrain { Chunk }

fn bits_and_repacks(chunk: Chunk) -> (Int, Int) { (chunk.bits_per_voxel(), chunk.repack_count) }

fn with_torch() -> Chunk {
  var chunk = Chunk.new(0)
  chunk.set(3, 4, 5, 50)
  chunk
}

fn write_air(edit chunk: Chunk, writes: Int) {
  for _ in 0..writes { chunk.set(0, 0, 0, 0) }
}

test "a torch that's cracked, placed twice, mined twice or mined by a box repacks once" {
  way = each("cracked", "placed twice", "mined twice", "box")
  var chunk = Chunk.new(0)
  for _ in 0..each(15, 100_000) {
    chunk.set(3, 4, 5, 50)
    match way {
      "cracked" => chunk.set(3, 4, 5, 51)
      "placed twice" => chunk.set(3, 4, 5, 50)
      "mined twice" => chunk.set(3, 4, 5, 0)
      else => chunk.fill_box((2, 3, 4), (4, 5, 6), 0)
    }

    if way != "box" { chunk.set(3, 4, 5, 0) }
  }

  expect chunk.material_count() == 1 and bits_and_repacks(chunk) == (1, 1)
}

test "the bit goes with the 4,096th voxel written after the latest placing, or on compacting" {
  var chunk = with_torch()
  chunk.set(3, 4, 5, 0)
  if each(false, true) {
    write_air(edit chunk, 4094)
    chunk.set(9, 9, 9, 50)
    chunk.set(9, 9, 9, 0)
  }

  write_air(edit chunk, 4094)
  expect bits_and_repacks(chunk) == (1, 1)
  match each("set", "fill", "compact") {
    "set" => chunk.set(0, 0, 0, 0)
    "fill" => chunk.fill_box((9, 9, 9), (9, 9, 9), 0)
    else => chunk.compact()
  }

  expect bits_and_repacks(chunk) == (0, 2)
}

test "writes count while the block stands, and changing it isn't a new placing" {
  (writes, outcome) = each((4093, (1, 1)), (4094, (0, 2)))
  var chunk = with_torch()
  write_air(edit chunk, writes)
  chunk.set(3, 4, 5, each(50, 51))
  chunk.set(3, 4, 5, 0)
  expect bits_and_repacks(chunk) == outcome
}

test "a fill counts every voxel in its box" {
  (far, outcome) = each((15, (0, 2)), (14, (1, 1)))
  var chunk = with_torch()
  chunk.fill_box((0, 0, 0), (far, 15, 15), 0)
  expect chunk.material_count() == 1 and bits_and_repacks(chunk) == outcome
}

test "the wait ends when a second voxel differs" {
  var chunk = with_torch()
  if each(false, true) { chunk.fill_box((3, 4, 5), (3, 5, 5), 50) } else { chunk.set(3, 5, 5, 50) }
  chunk.set(3, 4, 5, 0)
  chunk.set(3, 5, 5, 0)
  expect bits_and_repacks(chunk) == (0, 2)
}

test "a torch uses up no narrowings, so a boulder that's dug out afterward leaves 0 bits" {
  var chunk = Chunk.new(0)
  for _ in 0..16 {
    for material in [u32(50), 51, 0] { chunk.set(3, 4, 5, material) }
  }

  chunk.fill_box((4, 4, 4), (6, 6, 6), 1)
  chunk.fill_box((4, 4, 4), (6, 6, 6), 0)
  expect bits_and_repacks(chunk) == (0, 2)
}
