// Times a world of generated chunks beside a plain array, and fails if the two ever disagree.
import terrain { Chunk, Material, X, Y, Z, size_x, size_y, size_z, volume }
import ../demo/ground

const chunk_count = 4096

// The world's materials all fit in a byte, so the plain version can be a quarter of its full size.
type World { chunks: List<Chunk>, plain: List<u8> }

type Spot { chunk: Int, x: X, y: Y, z: Z }
type Disagreement { during: Text }

Disagreement is Shown {
  fn text(self) -> LogLine { "the chunks gave a wrong answer during {@during}" }
}

fn main() {
  var world = generate_world()
  report_memory(world)
  time_fills("Filling, a fresh voxel", world.chunks)

  time_reads(world, "Reads, in order", 50_000_000, n => in_order(n))
  time_reads(world, "Reads, nearby", 50_000_000, n => nearby(n))
  time_reads(world, "Reads, anywhere", 50_000_000, n => anywhere(n))
  time_edits(edit world, "Edits, in order", 30_000_000, n => in_order(n))
  time_edits(edit world, "Edits, nearby", 30_000_000, n => nearby(n))
  time_edits(edit world, "Edits, anywhere", 30_000_000, n => anywhere(n))
  report_memory(world)
  audit(world)

  time_placing_and_mining("Place and mine 1 block", 1, 10_000_000)
  time_placing_and_mining("Place and mine 2 blocks", 2, 5_000_000)
  time_widest_chunks()
  time_fills("Filling, a noisy voxel", world.chunks)
  time("Compacting, a voxel", chunk_count * volume, () => {
    for edit chunk in world.chunks { chunk.compact() }
  })
}

fn generate_world() -> World {
  var chunks = List<Chunk>(), plain = List<u8>()
  time("Generating, a voxel", chunk_count * volume, () => {
    for n in 0..chunk_count {
      chunks.push(ground.generate(n % 32, 1 - n / 1024, n / 32 % 32))
    }
  })

  plain.reserve_exact(chunk_count * volume)
  time("Visiting, a voxel", chunk_count * volume, () => {
    for chunk in chunks { chunk.each((_, _, _, material) => plain.push(u8(material))) }
  })

  World { chunks, plain }
}

inline fn time_reads(world: World, title: Str, count: Int, spot_at: fn(Int) -> Spot) {
  var total = 0, plain_total = 0
  time(
    title,
    count,
    () => for n in 0..count {
      spot = spot_at(n)
      total += Int(world.chunks[spot.chunk].get(spot.x, spot.y, spot.z))
    },
  )

  time(
    "  plain",
    count,
    () => for n in 0..count { plain_total += Int(world.plain[spot_at(n).offset()]) },
  )

  if total != plain_total { fail Disagreement { during: title } }
}

inline fn time_edits(edit world: World, title: Str, count: Int, spot_at: fn(Int) -> Spot) {
  var total = 0, plain_total = 0
  time(
    title,
    count,
    () => for n in 0..count {
      spot = spot_at(n)
      total += Int(world.chunks[spot.chunk].set(spot.x, spot.y, spot.z, material_for(n)))
    },
  )

  time(
    "  plain",
    count,
    () => for n in 0..count {
      plain_total += Int(replace(edit world.plain[spot_at(n).offset()], material_for(n)))
    },
  )

  if total != plain_total { fail Disagreement { during: title } }
}

// Checks every voxel, and every chunk's counts against a fresh tally.
fn audit(world: World) {
  for number, chunk in world.chunks {
    var tally = [0; 256]
    chunk.each((x, y, z, material) => {
      expected = world.plain[Spot { chunk: number, x, y, z }.offset()]
      if material != expected { fail Disagreement { during: "the audit of voxels" } }
      tally[expected] += 1
    })

    for material, count in tally {
      if chunk.count(u32(material)) != count { fail Disagreement { during: "the audit of counts" } }
    }
  }
}

// Each block is of a new material, in a chunk that's otherwise empty.
fn time_placing_and_mining(title: Str, blocks: X, rounds: Int) {
  var chunk = Chunk.new(0)
  time(
    title,
    rounds * blocks * 2,
    () => for _ in 0..rounds {
      for x in 0..blocks { chunk.set(x, 0, 0, u32(x + 1)) }
      for x in 0..blocks { chunk.set(x, 0, 0, 0) }
    },
  )

  Console.print("  {chunk.repack_count.with_commas()} repacks")
}

// Gives every voxel a material of its own, and then takes them all away.
fn time_widest_chunks() {
  var chunk = Chunk.new(0)
  time(
    "To 16 bits and back",
    100 * 2 * volume,
    () => for _ in 0..100 {
      for n in 0..volume {
        spot = in_order(n)
        chunk.set(spot.x, spot.y, spot.z, u32(n))
      }

      for n in 0..volume {
        spot = in_order(n)
        if chunk.set(spot.x, spot.y, spot.z, 0) != n { fail Disagreement { during: "narrowing" } }
      }
    },
  )

  Console.print("  {chunk.repack_count.with_commas()} repacks")
}

// Hollows out a copy of each chunk.
fn time_fills(title: Str, originals: [Chunk]) {
  var chunks = copy originals
  time(title, chunk_count * 30 * 62 * 30, () => {
    for edit chunk in chunks { chunk.fill_box((1, 1, 1), (30, 62, 30), 0) }
  })

  if chunks.any(chunk => chunk.count(0) < 30 * 62 * 30) { fail Disagreement { during: title } }
}

inline fn time<E>(title: Str, count: Int, work: fn() fails E) fails E {
  start = Clock.monotonic()
  work()
  seconds = (Clock.monotonic() - start).float_seconds()
  each_ns = (seconds * 1e9 / F64(count)).to_fixed(2).pad_start(8)
  Console.print("{title.pad_end(24)}{each_ns} ns x {count.with_commas()} = {seconds.to_fixed(2)} s")
}

fn report_memory(world: World) {
  packed = world.chunks.sum(chunk => chunk.byte_size()) >> 20
  Console.print("Memory: {packed} MiB, against {(chunk_count * volume * 4) >> 20} MiB unpacked")
}

inline fn in_order(n: Int) -> Spot { spot_in(n / volume % chunk_count, n % volume) }

// A thousand random voxels in one chunk, and then in another, as around a player.
inline fn nearby(n: Int) -> Spot {
  spot_in(Int(scramble(n >> 10) % chunk_count), Int(scramble(n) % volume))
}

inline fn anywhere(n: Int) -> Spot {
  spot_in(Int((scramble(n) >> 16) % chunk_count), Int(scramble(n) % volume))
}

inline fn spot_in(chunk: Int, at: Int) -> Spot {
  Spot { chunk, x: at % size_x, y: at / (size_x * size_z) % size_y, z: at / size_x % size_z }
}

inline fn Spot.offset(self) -> Int { @chunk * volume + (@y * size_z + @z) * size_x + @x }

// Half of the edits mine, and most of the rest place a common block. A few place a rare one.
inline fn material_for(n: Int) -> u8 {
  bits = scramble(n) >> 32
  if bits % 1024 == 0 { u8.wrap(bits >> 10) } else { u8((bits & 1) * ((bits >> 10) & 7)) }
}

inline fn scramble(n: Int) -> u64 {
  mixed = u64(n) *% 0x9e37_79b9_7f4a_7c15
  again = (mixed ^ (mixed >> 32)) *% 0xd6e8_feb8_6659_fd93
  again ^ (again >> 32)
}
