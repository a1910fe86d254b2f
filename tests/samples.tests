// Chunks and saves for the tests to start from.
import codec
import random
import terrain { Chunk, volume }
import ./model { Model, scattered, set_both }

// The chunk that README.md's first example ends with.
pub fn readme_chunk() -> Chunk {
  var chunk = Chunk.generate((_, y, _) => if y < 40 { 1 } else { 0 })
  chunk.fill_box((4, 30, 4), (5, 39, 5), 0)
  chunk.set(6, 31, 4, 50)
  chunk
}

// Returns a chunk with just this many materials, in no order, and its model. It has each of them
// once, and then runs whose lengths make some layers shorter packed and some not.
pub fn patchy(materials: Int, seed: Int) -> (Chunk, Model) {
  require 1 <= materials <= volume

  var rng = random.new(seed), model = Model.new(0), made = 0, kind = 0
  chunk = Chunk.generate((x, y, z) => {
    if made < materials {
      kind = made
    } else if rng.below(1 << (y % 12)) == 0 {
      kind = rng.below(materials)
    }

    made += 1
    material = u32(kind) *% 0x9e37_79b9
    _ = model.set(x, y, z, material)
    material
  })

  (chunk, model)
}

// Returns a chunk in which this many materials take turns, and its model.
pub fn striped(materials: Int) -> (Chunk, Model) {
  var model = Model.new(0), n = 0
  chunk = Chunk.generate((x, y, z) => {
    material = u32(n % materials * 3)
    n += 1
    _ = model.set(x, y, z, material)
    material
  })

  (chunk, model)
}

// Material 0 is the background, and each other has one voxel.
pub fn with_materials(count: Int) -> (Chunk, Model) {
  var chunk = Chunk.new(0), model = Model.new(0)
  for n in 1..count { set_both(edit chunk, edit model, scattered(n), u32(n)) }
  (chunk, model)
}

// The 15 bytes that README.md gives for a chunk that's all 7.
pub fn saved_sevens() -> List<u8> { hex("50 56 54 43 01 00 00 07 00 00 00 be 7c 3f 14") }

pub fn hex(text: Str) -> List<u8> { codec.from_hex(text.replace(" ", "")) else panic("not hex") }
