#!/bin/sh
# Fails unless a game can rely on the claims of each call that makes, reads or edits a chunk.
. test/new_game.inc

ships edit_claims '7 9 9' '65536 65536 65536' '4 148' <<'END'
import game/terrain { Chunk, Material, X, Y, Z }

fn solid(material: Material) -> Chunk {
  claim never panics
  claim result.get(3, 4, 5) == material and result.bits_per_voxel() == 0

  Chunk.new(material)
}

fn layered() -> Chunk {
  claim never panics
  claim if result.material_count() == 4 { result.bits_per_voxel() == 2 }

  Chunk.generate((_, y, _) => u32(y % 4))
}

fn place(edit chunk: Chunk, x: X, y: Y, z: Z, material: Material) -> Material {
  claim terminates
  claim result == (old chunk).get(x, y, z) and chunk.get(x, y, z) == material
  claim chunk.repack_count <= old chunk.repack_count + 1

  chunk.set(x, y, z, material)
}

fn flood(edit chunk: Chunk, material: Material) {
  claim terminates
  claim chunk.get(3, 4, 5) == material

  chunk.fill_box((0, 0, 0), (31, 63, 31), material)
}

fn put_away(edit chunk: Chunk) -> Size {
  claim terminates
  claim chunk.voxels() == (old chunk).voxels()
  claim if chunk.material_count() == 1 { result <= 256 }

  chunk.compact()
  chunk.byte_size()
}

fn count_twice(chunk: Chunk, material: Material) -> (Size, Size) {
  claim never panics
  claim result.0 == result.1 == chunk.voxels().count_of(material)

  (chunk.count(material), chunk.counts().get(material) else 0)
}

fn visits(chunk: Chunk) -> u32 {
  claim never panics

  var count: u32 = 0
  chunk.each((_, _, _, _) => count = count +% 1)
  count
}

fn main() {
  var chunk = solid(7)
  mined = place(edit chunk, 3, 4, 5, 9)
  placed = chunk.get(3, 4, 5)
  flood(edit chunk, 9)
  Console.print("{mined} {placed} {chunk.get(0, 0, 0)}")

  (counted, listed) = count_twice(chunk, 9)
  Console.print("{counted} {listed} {visits(chunk)}")
  Console.print("{layered().material_count()} {put_away(edit chunk)}")
}
END
