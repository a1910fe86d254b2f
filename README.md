# terrain
Voxel chunks for a mining game, as a Stet package. A chunk is 32 × 64 × 32 voxels, where y is the height, and a material is any `u32`. Each chunk keeps a palette of its materials and packs an index for each voxel at up to sixteen bits, with none wasted between them. Empty sky or solid rock has nothing to tell apart, and needs 0 bits. So a chunk takes 148 bytes with one material, 8 KiB with two and 24 KiB with eight, where whole identifiers would take 256 KiB.

Add it to your program with `stet add PATH/TO/THIS/FOLDER game/terrain`.

```stet
import game/terrain { Chunk, Material }

const air: Material = 0
const stone: Material = 1
const torch: Material = 50

fn main() {
  var chunk = Chunk.generate((_, y, _) => if y < 40 { stone } else { air })
  chunk.fill_box((4, 30, 4), (5, 39, 5), air)  // Dig a shaft.
  mined = chunk.set(6, 31, 4, torch)           // A third material widens the chunk.
  Console.print("mined {mined}, placed {chunk.get(6, 31, 4)}")  // mined 1, placed 50
  Console.print("{chunk.count(stone)} stone, {chunk.bits_per_voxel()} bits")  // 40919 stone, 2 bits
}
```

| Call | What it does |
|-|-|
| `Chunk.new(material)` | Makes a chunk that's all one material. |
| `Chunk.generate((x, y, z) => material)` | Builds a chunk, and packs it once. |
| `get(x, y, z)` | Reads a voxel, in constant time. |
| `set(x, y, z, material)` | Writes a voxel and returns what was there, in constant time unless it repacks or grows the palette. |
| `fill_box(corner, opposite, material)` | Fills a box, with both corners included. |
| `each((x, y, z, material) => …)` | Visits every voxel, as for meshing. |
| `count(material)`, `counts()`, `material_count()` | Read the palette's counts, without a scan of the voxels. |
| `compact()` | Narrows to the fewest bits now, as for a chunk that the players have left. |
| `save()` | Returns the chunk as bytes, which depend only on its voxels. It can't fail, and changes nothing. |
| `Chunk.load(bytes)` | Loads a saved chunk, or fails with a `LoadError`. |
| `Chunk.load_translated(bytes, saved => material)` | Loads one with today's identifiers in place of the saved ones. |
| `bits_per_voxel()`, `byte_size()`, `repack_count` | Say what the chunk costs. |

A position outside the chunk panics. To check one from outside, use `X.of(n)`, `Y.of(n)` and `Z.of(n)`, which return none if it's out of range.

For a longer example, which digs a mine and draws it, run `stet build demo/main.stet -o tmp/demo && tmp/demo`.

## When it repacks
- **It widens** by a bit when a new material doesn't fit, and no dead palette entry is free. So a second material takes it from 0 bits to 1, but filling it whole with another doesn't.
- **It narrows** when its palette is down to a quarter full, to a width at which it's at most half full. When it's down to one material, it narrows to 0 bits, in one repack from any width.
- **A lone block makes it wait,** so that placing and mining one doesn't keep repacking. A lone block is the only voxel that differs from the rest of its chunk. After one is placed in a chunk of one material, edits don't narrow it from 1 bit to 0 until 4,096 more voxels have been written, counted as below. Each such placing starts the count again, and the wait ends if a second voxel comes to differ. So mining it sooner leaves 1 bit, and a block that comes back less often than that can repack twice each time. `compact()` doesn't wait. A wider chunk that narrows during the wait stops at 1 bit if that edit mined the block, and otherwise goes to 0.
- **Narrowing is rationed,** so that repacks stay rare compared with the voxels written. A chunk earns a narrowing for each 4,096 of those, and a fill counts every voxel in its box, so each large fill can pay for one. It starts with fifteen, and can save no more. One that has run out stays wide, even with a single material left, until later writes pay for it or you call `compact()`.

`compact()` only rewrites the indices if that narrows the chunk, or frees over 32 dead palette entries. So it's cheap to call on a chunk that has hardly changed.

A palette costs about 16 bytes a material, so a chunk with over 8,000 or so is larger than a plain array. Freshly generated or loaded chunks of two or more materials really take at most a tenth more than `byte_size()` reports, and usually about 3% more. Making and freeing other large values between one chunk and the next can leave gaps in the heap, which took that to 13% at worst.

**After edits, a chunk can take about twice what it reports.** One new material can double the room for its palette, and `byte_size()` doesn't count room that isn't in use. The worst that was measured was 7% more with up to 256 materials, 18% with about 1,000, 42% with about 4,000 and 90% with 65,536. Saving and loading a chunk makes it fresh again.

## Saving and loading
The package gives and takes bytes, and the game handles the files.

```stet
import game/terrain { Chunk, LoadError, Material }

data Unknown { material: Material }

// Torches were 50 in the last release, and are 64 now.
fn today(saved: Material) -> Material {
  match saved {
    0 | 1 => saved
    50 => 64
    else => fail Unknown { material: saved }
  }
}

fn main() {
  var chunk = Chunk.generate((_, y, _) => if y < 40 { 1 } else { 0 })
  chunk.set(6, 31, 4, 50)
  bytes = chunk.save()
  Console.print("{bytes.size} bytes, with {Chunk.load(bytes).get(6, 31, 4)}")  // 351 bytes, with 50

  loaded = Chunk.load_translated(bytes, saved => today(saved)) catch problem {
    match problem {
      Unknown { material } => Log.line("there's no material {material}")
      LoadError.not_a_save => Log.line("that isn't a chunk")
      LoadError.unknown_version(number) => Log.line("version {number} needs a newer game")
      LoadError.damaged => Log.line("that chunk is damaged")
    }

    return
  }

  Console.print("now {loaded.get(6, 31, 4)}")  // now 64
}
```

A loaded chunk is like one freshly generated with those voxels: it has the fewest bits, no repacks counted, and fifteen narrowings saved. Loading accepts exactly the bytes that saving could have written. Otherwise it fails with the first `LoadError` that applies:
- `:not_a_save`, if they don't begin with all four letters.
- `:unknown_version(number)`, if there's a fifth byte and it isn't 1.
- `:damaged` for anything else, even under a correct checksum.

**A translation** is asked once for each saved material, in ascending order, and never if the bytes are refused. If it fails, loading stops there and passes that failure on. Each voxel is translated once, so materials can swap. Those that are given the same identifier become one material.

### The bytes
Numbers are unsigned and little-endian.
1. The ASCII letters `PVTC`, and a version byte, 1.
2. The number of materials that the chunk has, less one, in 2 bytes.
3. Those materials, ascending, in 4 bytes each. Each is listed once, and only if some voxel has it. A voxel's index is its material's place in this list, from 0.
4. Unless there's only one material, the 64 layers, from the bottom. Within a layer, x changes fastest, and then z. Each takes the shorter of these forms, and runs on a tie:
   - Runs: a byte 0, then an index and a length, 2 bytes each, for each run of equal voxels. A run goes as far as it can within its layer.
   - Packed: a byte 1, then the 1,024 indices, with no gaps, at the fewest bits that the whole list needs. Low bits come first, in both indices and bytes.
5. The CRC-32, as in gzip, of everything before it, in 4 bytes.

So a chunk that's all 7 is `50 56 54 43 01 00 00 07 00 00 00 be 7c 3f 14`, in hex.

## Speed
`stet build bench/play/main.stet -o tmp/play && tmp/play` generates 4,096 chunks, and has 64 players make 200 million reads, 50 million edits, 100,000 box fills and 10,000 visits to a whole chunk. These times are from one core of a shared Intel Xeon with AVX-512, whose speed varies by 2x. They include the caller's own work.

| | Time |
|-|-:|
| Generating the world | 0.6 s |
| All of the play | 6 s |
| A read beside the last one, along a ray, or anywhere in the world | 9, 15 or 60 ns |
| An edit near a player, or anywhere, with its share of repacking | 30 or 160 ns |
| A fill of 3 to 16 voxels a side | 3 µs |
| Copying out a chunk with `each` | 35 µs |

The chunks take 93 MiB at first and 172 MiB after the play, against 1 GiB unpacked. The program peaks at about 190 MiB. bench/main.stet times each kind of call by itself.

bench/sky/main.stet holds 100,000 chunks of one material each. They report 14 MiB, and the program peaks at 32 MiB. Widening one of them and narrowing it again takes about 1 µs.

Reads and edits mostly wait for memory, so voxels are stored in small tiles that keep neighbours in one cache line. Bulk work uses vector code in chunks of up to 256 materials, and is slower in wider ones. A fill takes 70 ns or more however small it is, so use `set` for a voxel or two.

bench/saves/main.stet times saving and loading, on the same machine. A translation adds only its own time.

| | Bytes | Saving | Loading |
|-|-:|-:|-:|
| The same world of 4,096 chunks, as generated | 75 MiB, or 19 KiB a chunk | 0.4 s | 1 s |
| 100,000 chunks of empty sky | 15 a chunk | 0.01 s | 0.02 s |
| The largest save, of 65,536 materials | 393,291 | 4 ms | 4 ms |
| The same, with identifiers that were chosen to collide | 393,291 | 4 ms | 12 ms |

**No save can stall a load,** so `load` is safe for a stranger's. Identifiers are looked up by a hash with no secret key, but those that collide share a tree, which is never deeper than an identifier has bits. They still slow the calls that look materials up. These are the worst times that were measured, with identifiers chosen to collide and to make deep trees. `get`, `each`, `counts` and `save` aren't slowed, and nor is a load that's refused or that translates them to ordinary ones.

| | 256 ordinary | 256 chosen | 65,536 ordinary | 65,536 chosen |
|-|-:|-:|-:|-:|
| `set` | 16 ns | 60 ns | 50 ns | 220 ns |
| `count` | 10 ns | 50 ns | 16 ns | 60 ns |
| `fill_box`, of the whole chunk | 0.09 ms | 0.15 ms | 2 ms | 9 ms |
| `compact`, with a small fill before it | 0.08 ms | 0.15 ms | 2 ms | 9 ms |
| `generate` | 0.2 ms | 2.6 ms | 2 ms | 8 ms |
| `load` | 0.4 ms | 2.7 ms | 2 to 4 ms | 12 ms |

## What's proved, and what's tested
**These are proved,** for every chunk and at every width, through the vector code, the palette's hash table and any repacking. The claims are in terrain.stet, and those about series of calls or translations are in proved.stet.
- After any series of `set`, `fill_box` and `compact`, each voxel reads back as the material last put there. One that they didn't write is unchanged, and `set` returns what was there.
- `count`, `counts` and `material_count` match a fresh tally of the voxels.
- Any material can be put anywhere: for positions inside the chunk, `get`, `set`, `fill_box`, `compact`, `count` and `counts` never panic, short of 2^63 repacks. Nor do `generate` and `each`, apart from what your closure does.
- A new chunk is all one material. It has the fewest bits that its materials need, which is 0 for one, and so does a chunk after `generate` or `compact`.
- A chunk at 0 bits has one material, which all 65,536 voxels read back as, and reports 256 bytes at most.
- An edit repacks exactly when its materials don't fit, or when it's due to narrow, as above, and has a narrowing saved up. `compact` neither uses one up nor earns one.
- Widening leaves no bit to spare. Narrowing with two or more materials leaves one, so the palette is at most half full. With one material it leaves 0 bits, or 1 if it mined a lone block during the wait.
- Once `set` has placed a lone block in a chunk of one material at 0 or 1 bits, the chunk stays at 1 bit with no repack for the next 4,095 voxels written, if they only change that voxel or write the chunk's own material.
- However often `set` changes one voxel and changes it back, with no other edit or `compact` between, the chunk repacks at most twice.
- A chunk has at most one bit to spare, unless it has run out of narrowings. Even then, 4,096 writes in a row that change nothing get it there, and take a chunk of one material to 0 bits.
- `byte_size()` reports at most 8 KiB for each bit, 20 bytes for each palette entry that the width allows, and 136 more.
- `save` writes just the form given above, so chunks with the same voxels save to the same bytes. It never panics or hangs.
- A saved chunk loads back with every voxel as it was, or as translated. Its counts match a fresh tally, and it has the fewest bits, no repacks counted and fifteen narrowings saved. A translated load of it only fails with the translation's own failure, for one of its materials.
- No bytes make loading panic or run for ever. Whatever the identifiers are, a search of the palette looks at 33 entries at most, as storage/palette.stet shows.
- `load` refuses any bytes that saving couldn't have written, with the first reason that applies, and `load_translated` accepts none of those. This rule is checked on every call: loading encodes what it has read, and compares.

**In your game,** `stet prove` and `stet release` need no extra step, and your own claims can rely on those in terrain.stet. They prove again the part of the package that your game needs, which takes about a minute the first time. `must not panic` refuses the package's guards, but your function can `claim never panics` if it only makes, reads, saves or loads chunks. One that edits them can't, as the count of repacks could overflow after 2^63.

**Where the proofs stop.**
- `generate` is proved to keep each block of materials that it has gathered, and to count them rightly. Gathering them, by asking your closure once for each position, is only tested.
- `each` is proved to look up the right material for each position. Passing those to your closure, once each and in order, is only tested.
- The claims about `load_translated` are for a translation that looks each material up in a table, whatever that holds. That yours is asked once for each material, in order, and never for bytes that are refused, is only tested. So is the reason that a translated load gives for refusing bytes.
- That a game can be released is only tested. The scripts test/release_*.sh prove, release and run separate games: the examples above, one that makes every call, and ones with a claim on top of each call. slow/false_claim.sh checks that a game's false claim is all that's blamed. test/assumptions.sh fails if the package's own proofs come to assume that some of its code returns.
- Times are only measured. test/saves.sh fails if loading or compacting a chunk of colliding identifiers takes a quarter of a second, or if saving or loading 100,000 chunks of sky takes a second.
- That `byte_size()` counts all the bytes in use is only tested, and the memory that the allocator really uses is only measured. test/sky.sh fails if 100,000 chunks of one material take 100 MiB, and test/memory.sh if fresh chunks of any width take over a tenth more than they report. Both need GNU `time`.

**These are only tested,** too: that placing and mining several blocks in turn seldom repacks, that a lone block doesn't keep repacking when it's placed by `fill_box` or in a wider chunk, when `compact` drops dead entries, and that colliding identifiers don't slow a load that refuses or replaces them. The tests also check the proved rules against a plain array: at every width and alignment, from one material to 65,536 and back, with one odd voxel in solid stone, over generated series of edits, and across the benchmarks' whole worlds. They check saves against a plain writer at every width, and load damaged ones with and without a correct checksum.

**At run time,** a position or a corner outside the chunk is refused.
