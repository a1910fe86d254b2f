// Digs a mine in one chunk, and shows how the chunk's width follows its materials.
import terrain { Chunk, size_x, size_y, size_z }
import ./ground { Block }

fn report(event: Str, chunk: Chunk) {
  Console.print(
    "{event.pad_end(24)} materials: {chunk.material_count()}, "
      + "bits a voxel: {chunk.bits_per_voxel()}, bytes: {chunk.byte_size().with_commas()}"
  )
}

// Draws the top of the chunk's front face.
fn draw(chunk: Chunk) {
  for y in reverse 40..60 {
    var line = ""
    for x in 0..size_x { line.add(Block.all[chunk.get(x, y, 0)].symbol.repeat(2)) }
    Console.print(line.trim_end())
  }
}

fn main() {
  var chunk = ground.generate(0, 0, 0)
  report("Generated", chunk)

  // A shaft with a ladder leads down to a tunnel, with a rail and some torches.
  chunk.fill_box((6, 42, 0), (7, 63, 0), Block.air.id())
  chunk.fill_box((6, 42, 0), (27, 44, 0), Block.air.id())
  chunk.fill_box((6, 42, 0), (6, 55, 0), Block.ladder.id())
  chunk.fill_box((8, 42, 0), (27, 42, 0), Block.rail.id())
  for x in 10..28 by 8 { chunk.set(x, 44, 0, Block.torch.id()) }
  draw(chunk)
  report("Dug a mine", chunk)

  chunk.fill_box((0, 8, 0), (size_x - 1, size_y - 1, size_z - 1), Block.air.id())
  report("Quarried to the depths", chunk)

  // Mining a voxel is putting air there, and `set` says what came out.
  var iron = 0
  for y in 0..8 {
    for z in 0..size_z {
      for x in 0..size_x {
        if chunk.set(x, y, z, Block.air.id()) == Block.iron.id() { iron += 1 }
      }
    }
  }

  report("Mined the last {iron} iron", chunk)
}
