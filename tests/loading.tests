// Loading saves, and refusing other bytes.
import random
import terrain { Chunk, LoadError, Material }
import ./model { Model, expect_same }
import ./plain_save { header, packed, plain_save, runs, sealed }
import ./samples { hex, patchy, readme_chunk, saved_sevens }

test "15 bytes load as a chunk of one material" {
  chunk = Chunk.load(saved_sevens())
  expect_same(chunk, Model.new(7))
  expect chunk.bits_per_voxel() == 0 and chunk.repack_count == 0
}

test "README's chunk loads back, and then widens like any other" {
  var chunk = Chunk.load(readme_chunk().save())
  expect_same(chunk, Model.of(readme_chunk()))
  expect chunk.counts() == Map.of_pairs([(0, 24_616), (1, 40_919), (50, 1)])
  expect chunk.bits_per_voxel() == 2 and chunk.repack_count == 0
  chunk.set(0, 0, 0, 8)
  expect chunk.bits_per_voxel() == 2 and chunk.repack_count == 0
  chunk.set(1, 0, 0, 9)
  expect chunk.bits_per_voxel() == 3 and chunk.repack_count == 1
}

test "tied and packed layers load back" {
  bits = each(1, 3, 16)
  chunk = Chunk.generate((x, y, z) => match bits {
    1 => u32(z % 2)
    3 => u32(10 * (x % 5))
    else => u32(4_294_967_295 - (1024 * y + 32 * z + x))
  })

  loaded = Chunk.load(chunk.save())
  expect_same(loaded, Model.of(chunk))
  expect loaded.bits_per_voxel() == bits
}

test "a loaded chunk is like a generated one, at both ends of every width" {
  bits = each(1..=16)
  (generated, model) = patchy(each((1 << (bits - 1)) + 1, 1 << bits), bits)
  chunk = Chunk.load(plain_save(model))
  expect_same(chunk, model)
  expect chunk.bits_per_voxel() == bits and chunk.repack_count == 0
  expect chunk.byte_size() == generated.byte_size()
  expect chunk.counts().keys() == generated.counts().keys()
}

fn expect_refused(bytes: [u8], reason: LoadError = :damaged) {
  expect Chunk.load(bytes) fails found and found == reason
  expect Chunk.load_translated(bytes, _ => panic("it mustn't be asked")) fails same
    and same == reason
}

test "a refusal gives the first reason that applies" {
  bytes = saved_sevens()
  for size in 0..4 { expect_refused(bytes[..size], :not_a_save) }
  for size in 4..15 { expect_refused(bytes[..size]) }
  expect_refused(concat([bytes, [0]]))
  expect_refused(concat([bytes[..14], [0x15]]))
  for version in [u8(0), 2, 255] {
    expect_refused(concat(["PVTC", [version], bytes[5..]]), :unknown_version(version))
    expect_refused(concat(["PVTC", [version]]), :unknown_version(version))
    expect_refused(concat(["PVTc", [version], bytes[5..]]), :not_a_save)
  }
}

test "a save with any bit flipped after its version, or cut short there, is damaged" {
  bytes = readme_chunk().save()
  for at in 5..bytes.size {
    expect_refused(bytes[..at])
    for bit in 0..8 {
      expect_refused(concat([bytes[..at], [bytes[at] ^ (u8(1) << bit)], bytes[at + 1..]]))
    }
  }
}

// Returns a save with the right checksum, whose other 63 layers are all index 0.
fn with_layer(materials: [Material], y: Size, layer: [u8]) -> List<u8> {
  plain = runs([(0, 1024)])
  sealed(concat([header(materials), plain.repeat(y), layer, plain.repeat(63 - y)]))
}

test "a list that saving wouldn't write is damaged, though the checksum is right" {
  layer = runs([(0, 1000), (1, 24)])
  expect Chunk.load(with_layer([4, 5], 0, layer)).count(5) == 24
  expect_refused(with_layer([4, 5, 6], 0, layer))
  expect_refused(with_layer([4, 5, 6], 0, runs([(2, 1024)])))
  expect_refused(with_layer([4, 5], 0, runs([(0, 1024)])))
  expect_refused(with_layer([4, 4], 0, layer))
  expect_refused(with_layer([5, 4], 0, layer))
}

test "layers that saving wouldn't write are damaged, though the checksum is right" {
  y = each(0, 31, 63)
  ids: List<Material> = [4, 5, 6]
  expect Chunk.load(with_layer(ids, y, runs([(1, 1000), (2, 24)]))).count(6) == 24
  expect Chunk.load(with_layer(ids, y, packed(List.filled_by(1024, n => n % 3), 2))).count(6) == 341

  // An index past the list.
  expect_refused(with_layer(ids, y, runs([(1, 1000), (2, 23), (3, 1)])))
  expect_refused(with_layer(ids, y, runs([(1, 1000), (2, 23), (65_535, 1)])))
  expect_refused(with_layer(ids, y, packed(List.filled_by(1024, n => n % 4), 2)))

  // A run that's empty, too long, too short or split in two.
  expect_refused(with_layer(ids, y, runs([(1, 1000), (0, 0), (2, 24)])))
  expect_refused(with_layer(ids, y, runs([(1, 1000), (2, 25)])))
  expect_refused(with_layer(ids, y, runs([(1, 1000), (2, 23)])))
  expect_refused(with_layer(ids, y, runs([(1, 600), (1, 400), (2, 24)])))

  // Each form where it's the longer, packed on a tie, and a form that doesn't exist.
  expect_refused(with_layer(ids, y, runs(List.filled_by(128, n => (n % 3, 8)))))
  expect_refused(with_layer(ids, y, packed(List.filled_by(1024, n => n / 400), 2)))
  expect_refused(with_layer(ids, y, packed(List.filled_by(1024, n => n / 16 % 3), 2)))
  expect_refused(with_layer(ids, y, concat([[2], runs([(1, 1000), (2, 24)])[1..]])))
}

test "spare bytes are damage, though the checksum is right" {
  for bytes in [saved_sevens(), readme_chunk().save()] {
    expect_refused(sealed(concat([bytes[..bytes.size - 4], [0]])))
    expect_refused(sealed(bytes))
  }

  expect_refused(with_layer([7], 0, runs([(0, 1024)])))
}

test "a changed save with the right checksum loads only if saving would write it" (seed: u16) {
  set_time_limit(120s)
  var rng = random.new(seed)
  var bytes = patchy([1, 2, 3, 7, 300][rng.below(5)], seed).0.save()
  bytes.truncate(bytes.size - 4)
  at = 5 + rng.below(if rng.chance(0.3) { min(bytes.size - 5, 30) } else { bytes.size - 5 })
  match rng.below(6) {
    0 => bytes.insert(at, u8(rng.below(3)))
    1 => _ = bytes.remove(at)
    2 => bytes.truncate(at)
    else => bytes[at] ^= u8(1) << rng.below(8)
  }

  chunk = Chunk.load(sealed(bytes)) catch :damaged { return }
  expect plain_save(Model.of(chunk)) == sealed(bytes)
}

test "a refusal can be shown as text" {
  (bytes, text) = each(
    ("", "not a saved chunk"),
    ("50 56 54 43 02", "a saved chunk of unknown version 2"),
    ("50 56 54 43 01", "a damaged saved chunk"),
  )
  expect Chunk.load(hex(bytes)) fails reason and "{reason}" == text
}
