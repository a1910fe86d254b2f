// Times a long spell of play in a world of 4,096 chunks: 200 million reads, 50 million edits,
// 100,000 box fills and 10,000 visits to a whole chunk.
//
// It logs the times, and prints a checksum of the answers. The argument `audit` adds one of the
// whole world, and `plain` plays on plain arrays, which have to give the same checksums.
import terrain { Chunk }
import ./game { Game }
import ./voxels { PlainChunk, Voxels }

fn main() {
  if Env.args().has("plain") { run<PlainChunk>() } else { run<Chunk>() }
}

fn run<V: Voxels>() {
  start = Clock.monotonic()
  var game = Game<V>.new()
  report("Generated", start, game)

  generated = Clock.monotonic()
  game.play(1_000_000)
  report("Played", generated, game)
  Console.print("Answers: {game.checksum.hex(16)}")

  if Env.args().has("audit") {
    game.audit()
    Console.print("World: {game.checksum.hex(16)}")
  }
}

fn report<V: Voxels>(what: LogLine, start: MonotonicTime, game: Game<V>) {
  ms = (Clock.monotonic() - start).ms()
  Log.line("{what} in {ms} ms, with {game.chunks.sum(chunk => chunk.bytes()) >> 10} KiB of chunks")
}
