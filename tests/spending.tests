// Edits that spend a chunk's saved narrowings or earn it more, for the tests of repacking.
import terrain { Chunk, Material }

// Places some blocks, each of a new material, and then mines them. In a chunk of one material, two
// or more spend a narrowing if it has one.
pub fn place_and_mine(edit chunk: Chunk, blocks: Int) {
  ground = chunk.get(31, 63, 31)
  for n in 0..blocks { chunk.set(n % 32, n / 32, 0, ground ^ u32(n + 1)) }
  for n in 0..blocks {
    expect chunk.set(n % 32, n / 32, 0, ground) == ground ^ u32(n + 1)
  }
}

// Makes writes that change nothing in a chunk of air.
pub fn write_air(edit chunk: Chunk, writes: Int) {
  for _ in 0..writes { chunk.set(0, 0, 0, 0) }
}

// Returns a chunk of one material at 0 bits, which has spent some of its fifteen narrowings.
pub fn after_spending(narrowings: Int, ground: Material = 0) -> Chunk {
  var chunk = Chunk.new(ground)
  for _ in 0..narrowings { place_and_mine(edit chunk, 2) }
  chunk
}

// Returns a chunk of one material that's stuck at the width that some blocks took it to.
pub fn out_of_narrowings(blocks: Int, ground: Material = 0) -> Chunk {
  var chunk = after_spending(15, ground)
  place_and_mine(edit chunk, blocks)
  chunk
}

// Returns how many more writes earn `out_of_narrowings(blocks)` a narrowing. Its first round earned
// nothing, as it could save no more. Then came 14 rounds of 4 writes, and 2 writes for each block.
pub fn writes_to_next_narrowing(blocks: Int) -> Int { 4096 - 14 * 4 - 2 * blocks }

// Counts a chunk's saved narrowings by spending them. These few writes can't earn another.
pub fn saved_narrowings(take chunk: Chunk) -> Int {
  for spent in 0..100 {
    place_and_mine(edit chunk, 2)
    if chunk.bits_per_voxel() > 0 { return spent }
  }

  panic("narrowing isn't rationed")
}
