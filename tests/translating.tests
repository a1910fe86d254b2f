// Loading with today's identifiers, and with ones that a stranger chose to collide.
import terrain { Chunk, Material, volume }
import ../bench/saves/colliding
import ./model { Model, expect_only, expect_same }
import ./plain_save { plain_save }
import ./samples { hex, patchy, readme_chunk }

data Dropped { material: Material }

test "materials can swap, and each is asked for once, in ascending order" {
  var asked = List<Material>()
  chunk = Chunk.load_translated(readme_chunk().save(), saved => {
    asked.push(saved)
    if saved < 2 { 1 - saved } else { saved }
  })

  expect asked == [0, 1, 50]
  expect chunk.counts() == Map.of_pairs([(0, 40_919), (1, 24_616), (50, 1)])
}

test "materials that are given one identifier become one material" {
  var original = readme_chunk()
  chunk = Chunk.load_translated(original.save(), saved => if saved == 50 { 0 } else { saved })
  expect chunk.material_count() == 2 and chunk.count(0) == 24_617
  expect chunk.bits_per_voxel() == 1 and chunk.repack_count == 0
  original.set(6, 31, 4, 0)
  expect chunk.save() == original.save() and original.bits_per_voxel() == 2
}

test "a translation's failure stops the load" {
  var asked = List<Material>()
  expect Chunk.load_translated(readme_chunk().save(), material => {
    asked.push(material)
    if material == 1 { fail Dropped { material } }
    material
  }) fails Dropped { material: 1 }

  expect asked == [0, 1]
}

test "a translated chunk is like one generated with today's materials" {
  (original, model) = patchy(each(1, 3, 33, 257, volume), 5)
  kinds: Material = each(1, 2, 5, 300, 0xffff_ffff)
  var asked = List<Material>()
  chunk = Chunk.load_translated(original.save(), saved => {
    asked.push(saved)
    ~saved % kinds
  })

  generated = Chunk.generate((x, y, z) => ~model.get(x, y, z) % kinds)
  expect asked == model.tally().keys().sorted()
  expect_same(chunk, Model.of(generated))
  expect chunk.bits_per_voxel() == generated.bits_per_voxel() and chunk.repack_count == 0
  expect chunk.byte_size() == generated.byte_size()
}

// Time is simulated here, so it's test/saves.sh that holds these loads to their speed.
test "identifiers that collide can be translated or turned down" {
  bytes = plain_save(Model.from_list(colliding.identifiers(volume)))
  chunk = Chunk.load_translated(bytes, _ => 3)
  expect_same(chunk, Model.new(3))
  expect chunk.bits_per_voxel() == 0

  var asked = 0
  expect Chunk.load_translated(bytes, material => {
    asked += 1
    fail Dropped { material }
  }) fails Dropped { .. }

  expect asked == 1
}

test "identifiers that collide can be kept, and then buried and compacted" {
  ids = colliding.identifiers(volume).sorted()
  expect ids.starts_with([28_657, 75_024, 103_683])
  var model = Model.new(0)
  for n, id in ids { _ = model.set(n % 32, n / 1024, n / 32 % 32, id) }
  bytes = plain_save(model)
  var chunk = if each(false, true) {
    Chunk.load_translated(bytes, id => id)
  } else {
    Chunk.load(bytes)
  }

  expect (chunk.material_count(), chunk.bits_per_voxel(), chunk.repack_count) == (volume, 16, 0)
  expect chunk.get(0, 0, 0) == 28_657 and chunk.get(31, 63, 31) == 2_147_477_670
  expect bytes.size == 393_291 and chunk.save() == bytes

  chunk.fill_box((0, 0, 0), (7, 7, 7), 0)
  model.fill_box((0, 0, 0), (7, 7, 7), 0)
  chunk.compact()
  expect (chunk.material_count(), chunk.bits_per_voxel(), chunk.repack_count) == (65_025, 16, 1)
  expect chunk.count(0) == 512
  expect_same(chunk, model)
}

test "a translation that leaves one material gives 0 bits" {
  bytes = readme_chunk().save()
  expect bytes.size == 507 and bytes.ends_with(hex("67 4d 13 30"))
  expect_only(Chunk.load_translated(bytes, _ => 3), 3, 0)
}
