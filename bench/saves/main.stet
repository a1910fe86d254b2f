// Times saving and loading a world of 4,096 chunks, and the largest saves. It fails if a chunk
// comes back changed, if empty sky is slow, or if identifiers that were chosen to collide stall
// loading or compacting.
import crc
import terrain { Chunk, Material, volume }
import ../play/land { Site }
import ./colliding

const chunk_count = 4096

// No one chunk may take this long to load or to compact.
const stall = 250ms

type Problem = changed | turned_down | slowed

fn main() {
  time_world("The game's world", List.filled_by(chunk_count, number => {
    site = Site.new(number, number >= 3072)
    Chunk.generate((x, y, z) => site.material_at(x, y, z))
  }))

  time_sky()
  widest = Chunk.generate((x, y, z) => u32(1024 * y + 32 * z + x) *% 0x9e37_79b9)
  time_world("65,536 materials", List.filled(20, widest))

  ordinary = time_vetting("ordinary", widest.save())
  hostile = relisted(widest.save(), colliding.identifiers(volume))
  chosen = time_vetting("colliding", hostile)

  // This catches a load that colliding identifiers stall for a second, as a search through all of
  // them for each one would. It can't tell whether they're hashed, which only takes a few times as
  // long, since it has to leave room for a busy machine.
  if chosen > ordinary * 10 + 1s { fail Problem.slowed }
  time_keeping(hostile)
}

fn time_world(title: Str, chunks: [Chunk]) {
  Console.print("{title}, {chunks.size.with_noun("chunk", "chunks")}")
  saves = timed("Saving", () => chunks.map(chunk => chunk.save()))
  loaded = timed("Loading", () => saves.map(bytes => Chunk.load(bytes)))
  halved =
    timed("Translating", () => saves.map(bytes => Chunk.load_translated(bytes, id => id / 2)))
  Console.print("  {saves.sum(bytes => bytes.size).with_commas()} bytes")
  for number, chunk in chunks {
    if loaded[number].counts() != chunk.counts() { fail Problem.changed }
    chunk.each((x, y, z, material) => {
      if loaded[number].get(x, y, z) != material { fail Problem.changed }
      if halved[number].get(x, y, z) != material / 2 { fail Problem.changed }
    })
  }
}

fn time_sky() {
  Console.print("Empty sky, 100,000 chunks")
  chunks = List.filled(100_000, Chunk.new(7))
  saves = timed_under(1s, "Saving", () => chunks.map(chunk => chunk.save()))
  loaded = timed_under(1s, "Loading", () => saves.map(bytes => Chunk.load(bytes)))
  translated =
    timed_under(1s, "Translating", () => saves.map(bytes => Chunk.load_translated(bytes, _ => 3)))
  if loaded.any(chunk => chunk.count(7) != volume) { fail Problem.changed }
  if translated.any(chunk => chunk.count(3) != volume) { fail Problem.changed }
}

// Loads a stranger's save in each of the ways that keep none of its identifiers.
fn time_vetting(kind: Str, bytes: [u8]) -> Duration {
  Console.print("A save of 65,536 {kind} identifiers")
  start = Clock.monotonic()
  merged = timed("Merging", () => Chunk.load_translated(bytes, _ => 3))
  if merged.count(3) != volume { fail Problem.changed }
  timed("Turning down", () => {
    _ = Chunk.load_translated(bytes, _ => fail Problem.turned_down) catch Problem.turned_down {}
  })

  timed("Refusing", () => {
    _ = Chunk.load(bytes[..bytes.size - 1]) catch :damaged {}
  })

  Clock.monotonic() - start
}

// Loads a stranger's save with its own identifiers, and compacts it after a small fill.
fn time_keeping(bytes: [u8]) {
  _ = timed_under(stall, "Translating", () => Chunk.load_translated(bytes, id => id))
  var chunk = timed_under(stall, "Loading", () => Chunk.load(bytes))
  if chunk.save() != bytes { fail Problem.changed }
  chunk.fill_box((0, 0, 0), (7, 7, 7), 0)
  _ = timed_under(stall, "Compacting", () => {
    var compacted = copy chunk
    compacted.compact()
    compacted
  })
}

// Returns a save with other materials in its list.
fn relisted(take bytes: List<u8>, materials: [Material]) -> List<u8> {
  for index, material in materials.sorted() { bytes.store_le32(7 + 4 * index, material) }
  bytes.truncate(bytes.size - 4)
  bytes.put_le32(crc.crc32(0, bytes))
  bytes
}

fn timed<T, E>(title: Str, work: fn() -> T fails E) -> T fails E {
  start = Clock.monotonic()
  outcome = work()
  ms = (Clock.monotonic() - start).float_seconds() * 1000.0
  Console.print("  {title.pad_end(14)}{ms.to_fixed(1).pad_start(8)} ms")
  outcome
}

// Fails if some work reaches a limit three times running, since once may be a busy machine.
fn timed_under<T, E>(limit: Duration, title: Str, work: fn() -> T fails E) -> T fails Problem | E {
  for _ in 0..3 {
    start = Clock.monotonic()
    outcome = timed(title, () => work())
    if Clock.monotonic() - start < limit { return outcome }
  }

  fail Problem.slowed
}
