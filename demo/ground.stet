// A small terrain generator, for the demo and the benchmark.
import terrain { Chunk, Material, size_x, size_y, size_z }

pub table Block | symbol: Str {
  air           | " "
  grass         | "\""
  dirt          | ":"
  stone         | "#"
  coal          | "c"
  iron          | "i"
  gold          | "g"
  ladder        | "H"
  torch         | "*"
  rail          | "="
}

pub fn Block.id(self) -> Material { u32(Int(self)) }

// Returns a chunk of the world, in which the surface runs through the chunks whose y is 0.
pub fn generate(chunk_x: Int, chunk_y: Int, chunk_z: Int) -> Chunk {
  Chunk.generate((x, y, z) => {
    block_at(chunk_x * size_x + x, chunk_y * size_y + y, chunk_z * size_z + z).id()
  })
}

fn block_at(x: Int, y: Int, z: Int) -> Block {
  depth = 52 + hill(x + z / 2, 40) / 4 + hill(x - z, 14) / 4 - y
  if depth < 0 { return :air }
  if depth == 0 { return :grass }
  if depth < 4 { return :dirt }

  // Ore comes in clumps of two voxels a side.
  match noise(x >> 1, y >> 1, z >> 1) {
    0..=9 => :coal
    10..=14 if depth > 8 => :iron
    15..=16 if depth > 64 => :gold
    else => :stone
  }
}

inline fn hill(along: Int, period: Int) -> Int { (along.floor_mod(period) - period / 2).abs() }

fn noise(x: Int, y: Int, z: Int) -> u8 {
  mixed = u64.wrap(x * 73_856_093 + y * 19_349_663 + z * 83_492_791) *% 0x9e37_79b9_7f4a_7c15
  u8(((mixed ^ (mixed >> 32)) *% 0x9e37_79b9_7f4a_7c15) >> 56)
}
