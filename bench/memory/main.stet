// Holds fresh chunks and prints the bytes that they report, so that a script can compare that with
// its peak. It's given a way to make them, and the numbers of materials and of chunks.
import terrain { Chunk }

type Way = generated | loaded | each_saved
data BadArguments {}

fn main() {
  [way_name, materials_text, count_text] = Env.args() else fail BadArguments {}
  way = Way.from_name(way_name) else fail BadArguments {}
  materials = materials_text.to_int() else fail BadArguments {}
  count = count_text.to_int() else fail BadArguments {}
  bytes = striped(materials).save()
  chunks = List.filled_by(count, _ => match way {
    :generated => striped(materials)
    :loaded => Chunk.load(bytes)
    :each_saved => Chunk.load(striped(materials).save())
  })

  Console.print("{chunks.sum(chunk => chunk.byte_size())}")
}

fn striped(materials: Int) -> Chunk {
  Chunk.generate((x, y, z) => u32((x + 32 * z + 1024 * y) % materials))
}
