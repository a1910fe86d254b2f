// Holds 100,000 chunks of one material each, so that test/sky.sh can measure their memory. The
// argument says how they get that way.
import terrain { Chunk, Material, volume }

const chunk_count = 100_000

type Way = generated | filled | compacted
type Problem = no_such_way | changed

fn main() {
  way = Way.from_name(Env.args().first() else "generated") else fail Problem.no_such_way
  chunks = List.filled_by(chunk_count, number => all_of(u32(number), way))
  for number, chunk in chunks {
    if chunk.get(31, 63, 31) != number or chunk.count(u32(number)) != volume {
      fail Problem.changed
    }
  }

  Console.print("{chunks.sum(chunk => chunk.byte_size()).with_commas()} bytes")
}

fn all_of(material: Material, way: Way) -> Chunk {
  if way is :generated { return Chunk.generate((_, _, _) => material) }
  var chunk = Chunk.new(material)
  chunk.set(4, 4, 4, ~material)
  if way is :filled {
    chunk.set(4, 5, 4, ~material)  // A lone block would leave it a bit.
    chunk.fill_box((3, 3, 3), (5, 5, 5), material)
  } else {
    chunk.set(4, 4, 4, material)
    chunk.compact()
  }

  chunk
}
