// Generating, visiting and filling, and series of all the edits.
import random
import terrain { Chunk, Material, X, Y, Z, volume }
import ./model { Model, expect_same, set_both }
import ./plain_save { plain_save }
import ./samples { striped }

test "a generated chunk has the fewest bits, and hasn't been repacked" {
  (materials, bits) = each(
    (1, 0),
    (2, 1),
    (3, 2),
    (8, 3),
    (9, 4),
    (32, 5),
    (33, 6),
    (256, 8),
    (257, 9),
    (32_768, 15),
    (volume, 16),
  )
  (chunk, model) = striped(materials)
  expect_same(chunk, model)
  expect chunk.bits_per_voxel() == bits and chunk.repack_count == 0
}

// Each four layers are uniform, or have a few materials or many, which may or may not be new.
test "generating and visiting agree with the plain model" (seed: u16) {
  set_time_limit(120s)
  var rng = random.new(seed), model = Model.new(0)
  most = [3, 12, 17, 40, 400][rng.below(5)]
  ranges = List.filled_by(
    16,
    _ => (rng.below(most), if rng.chance(0.3) { 1 } else { 1 + rng.below(most) }),
  )
  spacing = u32([1, 256, 1 << 22, 0xffff_ffff][rng.below(4)])
  chunk = Chunk.generate((x, y, z) => {
    (first, count) = ranges[y / 4]
    material = u32(first + rng.below(count)) *% spacing
    _ = model.set(x, y, z, material)
    material
  })

  expect_same(chunk, model)
  chunk.each((x, y, z, material) => { expect material == model.get(x, y, z) })
}

test "each visits every voxel once, in the order that generate asks for them" {
  (chunk, model) = striped(volume)
  var n = 0
  chunk.each((x, y, z, material) => {
    expect (x, y, z) == (n % 32, n / 1024, n / 32 % 32)
    expect material == model.get(x, y, z) and material == n * 3
    n += 1
  })

  expect n == volume
}

data Stop { y: Int }

test "a closure's failure stops generate and each" {
  expect Chunk.generate((_, y, _) => if y == 3 { fail Stop { y } } else { 0 }) fails Stop { y: 3 }
  expect Chunk.new(0).each((_, y, _, _) => if y > 4 { fail Stop { y } }) fails Stop { y: 5 }
}

test "a box includes both corners, in either order" {
  var chunk = Chunk.new(0)
  chunk.fill_box((4, 1, 9), (2, 5, 8), 7)
  expect chunk.count(7) == 3 * 5 * 2 and chunk.get(2, 1, 8) == 7 and chunk.get(4, 5, 9) == 7
}

test "filling a whole chunk takes it from sixteen bits to none, in one repack" {
  var (chunk, _) = striped(volume)
  material: Material = each(1, 3, 300)  // Only the first is new to the chunk.
  chunk.fill_box((0, 0, 0), (31, 63, 31), material)
  expect_same(chunk, Model.new(material))
  expect chunk.bits_per_voxel() == 0 and chunk.repack_count == 1 and chunk.byte_size() <= 256
}

test "a fill that buries a material reuses its palette entry" {
  var chunk = Chunk.new(0)
  chunk.set(5, 5, 5, 1)
  chunk.fill_box((4, 4, 4), (6, 6, 6), 2)
  expect chunk.count(1) == 0 and chunk.count(2) == 27
  expect chunk.bits_per_voxel() == 1 and chunk.repack_count == 1  // Only the `set` widened it.
}

type Few = u32 where it < 6

// `sprinkle` adds a run of new materials, so that a few steps reach the wider indices.
type Step =
  | set(X, Y, Z, Material)
  | set_near_origin(Few, Few)
  | sprinkle(Y, u8)
  | fill((X, Y, Z), (X, Y, Z), Few)
  | fill_layers(Y, Y, Few)
  | compact

type Steps = List<Step> where it.size <= 24

test "any series of edits agrees with the plain model" (start: Few, steps: Steps) {
  set_time_limit(120s)
  var (chunk, model) = striped([1, 2, 4, 7, 256, volume][start])
  for number, step in steps {
    match step {
      :set(x, y, z, material) => set_both(edit chunk, edit model, (x, y, z), material)
      :set_near_origin(x, material) => set_both(edit chunk, edit model, (x, 0, 0), material)
      :sprinkle(y, count) => for n in 0..Int(count) {
        set_both(edit chunk, edit model, (n % 32, y, n / 32), u32(1000 * number + n))
      }
      :fill(corner, opposite, material) => {
        chunk.fill_box(corner, opposite, material)
        model.fill_box(corner, opposite, material)
      }
      :fill_layers(from, to, material) => {
        chunk.fill_box((0, from, 0), (31, to, 31), material)
        model.fill_box((0, from, 0), (31, to, 31), material)
      }
      :compact => chunk.compact()
    }

    // These few steps can't use up a chunk's allowance of narrowings.
    expect (1 << chunk.bits_per_voxel()) / 4 < chunk.material_count() <= 1 << chunk.bits_per_voxel()
  }

  expect_same(chunk, model)
  expect chunk.save() == plain_save(model)
  expect_same(Chunk.load(chunk.save()), model)
}
