// Empty sky and solid rock, which take 0 bits a voxel.
import terrain { Chunk, Material, volume }
import ./model { Model, expect_same, set_both }
import ./plain_save { hex, readme_chunk }

fn expect_only(chunk: Chunk, material: Material, repacks: Int) {
  expect chunk.bits_per_voxel() == 0 and chunk.repack_count == repacks and chunk.byte_size() <= 256
  expect_same(chunk, Model.new(material))
}

test "a new, loaded or generated chunk of one material has 0 bits" {
  bytes = hex("50 56 54 43 01 00 00 07 00 00 00 be 7c 3f 14")
  chunk = match each("new", "loaded", "generated") {
    "new" => Chunk.new(7)
    "loaded" => Chunk.load(bytes)
    else => Chunk.generate((_, _, _) => 7)
  }

  expect_only(chunk, 7, 0)
  expect chunk.count(0) == 0 and chunk.save() == bytes
  var visited = 0
  chunk.each((x, y, z, material) => {
    expect (x, y, z, material) == (visited % 32, visited / 1024, visited / 32 % 32, 7)
    visited += 1
  })

  expect visited == volume
}

test "a translation that leaves one material gives 0 bits" {
  bytes = readme_chunk().save()
  expect bytes.size == 507 and bytes.ends_with(hex("67 4d 13 30"))
  expect_only(Chunk.load_translated(bytes, _ => 3), 3, 0)
}

test "writing the material that it has, or filling it all with another, doesn't repack" {
  var chunk = Chunk.new(7)
  expect chunk.set(3, 4, 5, 7) == 7
  chunk.fill_box((0, 0, 0), (9, 9, 9), 7)
  expect_only(chunk, 7, 0)
  chunk.fill_box((0, 0, 0), (31, 63, 31), 4_294_967_295)
  expect_only(chunk, 4_294_967_295, 0)
  expect chunk.count(7) == 0
  chunk.compact()
  expect_only(chunk, 4_294_967_295, 1)
}

test "putting a second material widens it to 1 bit" {
  var chunk = Chunk.new(7), model = Model.new(7)
  set_both(edit chunk, edit model, (31, 63, 31), 50)
  expect chunk.count(7) == 65_535 and chunk.bits_per_voxel() == 1 and chunk.repack_count == 1
  expect_same(chunk, model)
  set_both(edit chunk, edit model, (0, 0, 0), 8)
  expect chunk.bits_per_voxel() == 2 and chunk.repack_count == 2
  expect_same(chunk, model)
}

test "filling all but a layer with a second material widens it to 1 bit" {
  var chunk = Chunk.new(7), model = Model.new(7)
  chunk.fill_box((0, 0, 0), (31, 62, 31), 1)
  model.fill_box((0, 0, 0), (31, 62, 31), 1)
  expect chunk.count(1) == 64_512 and chunk.count(7) == 1024
  expect chunk.bits_per_voxel() == 1 and chunk.repack_count == 1
  expect_same(chunk, model)
}
