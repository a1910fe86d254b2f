// The bytes that saving writes.
import sim
import terrain { Chunk, Material, volume }
import ./model { expect_same, scattered, set_both }
import ./plain_save { header, plain_save, sealed }
import ./samples { hex, patchy, readme_chunk, saved_sevens }
import ./spending { after_spending, out_of_narrowings, place_and_mine }

test "a chunk of one material saves to 15 bytes, however wide it is" {
  chunk = out_of_narrowings(2, ground: 7)
  expect Chunk.new(7).save() == saved_sevens() and chunk.save() == saved_sevens()

  // It has widened twice in each of sixteen rounds, and narrowed in fifteen of them.
  expect chunk.bits_per_voxel() == 2 and chunk.repack_count == 2 * 16 + 15
}

test "README's chunk saves to 507 bytes" {
  bytes = readme_chunk().save()
  expect bytes.size == 507 and bytes.ends_with(hex("67 4d 13 30"))
}

test "a layer is runs on a tie, and packed with one run more" {
  var chunk = Chunk.generate((_, _, z) => u32(z % 2))
  tied = chunk.save()
  expect tied.size == 8275 and tied[15] == 0 and tied.ends_with(hex("27 ad 94 59"))
  chunk.set(0, 0, 0, 1)
  bytes = chunk.save()
  expect bytes[15..].starts_with(hex("01 01 00 00 00 ff ff ff ff"))
  expect bytes.size == 8275 and bytes.ends_with(hex("fe 02 ce f0"))
}

test "indices are packed with their low bits first" {
  narrow = Chunk.generate((x, _, _) => u32(10 * (x % 5))).save()
  expect narrow.size == 24_671 and narrow.ends_with(hex("f5 0f 9f 43"))
  expect narrow[27..].starts_with(hex("01 88 46"))
  wide = Chunk.generate((x, y, z) => u32(4_294_967_295 - (1024 * y + 32 * z + x))).save()
  expect wide.size == 393_291 and wide.ends_with(hex("ea 27 7e 75"))
}

test "saving agrees with the plain version, at both ends of every width" {
  bits = each(1..=16)
  (chunk, model) = patchy(each((1 << (bits - 1)) + 1, 1 << bits), bits)
  expect chunk.save() == plain_save(model)
}

test "spare bits and dead palette entries leave no trace in a save" {
  var (chunk, model) = patchy(each(2, 8, 256, 512), 1)
  (bytes, bits) = (chunk.save(), chunk.bits_per_voxel())
  original = copy model
  for n in 0..600 {
    set_both(edit chunk, edit model, scattered(n), u32(n + 1) *% 0x0101_0101)
  }

  for n in 0..600 {
    (x, y, z) = scattered(n)
    set_both(edit chunk, edit model, (x, y, z), original.get(x, y, z))
  }

  expect chunk.save() == bytes and chunk.bits_per_voxel() == bits + 1
  expect_same(chunk, model)
}

test "a material that's in a dead palette entry and a live one is listed once" {
  var chunk = Chunk.generate((x, _, _) => u32(x % 5))
  for x in 0..2 { chunk.set(x, 0, 0, u32(8 + x)) }
  for x in 0..2 { chunk.set(x, 0, 0, u32(x)) }
  chunk.set(0, 0, 0, 8)  // This takes the entry that 9 had.
  fresh = Chunk.generate((x, y, z) => if (x, y, z) == (0, 0, 0) { 8 } else { u32(x % 5) })
  expect chunk.save() == fresh.save()
}

// Time is simulated here, but listing the voxels in any form takes at least 8 KiB.
test "one material is saved and loaded without listing its voxels" (
  material: Material,
  today: Material,
) {
  (spent, blocks, bits) = each((0, 0, 0), (0, 1, 1), (15, 2, 2), (15, 300, 9))
  var chunk = after_spending(spent, material)
  place_and_mine(edit chunk, blocks)
  expect chunk.bits_per_voxel() == bits
  bytes = sealed(header([material]))
  var asked = 0
  expect sim.bytes_allocated(() => {
    expect chunk.save() == bytes and Chunk.load(bytes).count(material) == volume
    translated = Chunk.load_translated(bytes, _ => {
      asked += 1
      today
    })

    expect translated.count(today) == volume and asked == 1
    expect translated.bits_per_voxel() == 0 and translated.repack_count == 0
  }) < 2048
}
