# terrain
Voxel chunks for a mining game, as a Stet package. A chunk is 32 × 64 × 32 voxels, where y is the height, and a material is any `u32`. Each chunk keeps a palette of its materials and packs an index for each voxel at up to sixteen bits, with none wasted between them. Empty sky or solid rock has nothing to tell apart, and needs 0 bits. So a chunk takes 148 bytes with one material, 8 KiB with two and 24 KiB with eight, where whole identifiers would take 256 KiB.

Add it to your program with `stet add PATH/TO/THIS/FOLDER game/terrain`.

```stet
import game/terrain { Chunk, Material }

const air: Material = 0
const stone: Material = 1
const torch: Material = 50

fn main() {
  var chunk = Chunk.generate((_, y, _) => if y < 40 { stone } else { air })
  chunk.fill_box((4, 30, 4), (5, 39, 5), air)  // Dig a shaft.
  mined = chunk.set(6, 31, 4, torch)           // A third material widens the chunk.
  Console.print("mined {mined}, placed {chunk.get(6, 31, 4)}")  // mined 1, placed 50
  Console.print("{chunk.count(stone)} stone, {chunk.bits_per_voxel()} bits")  // 40919 stone, 2 bits
}
```

| Call | What it does |
|-|-|
| `Chunk.new(material)` | Makes a chunk that's all one material. |
| `Chunk.generate((x, y, z) => material)` | Builds a chunk, and packs it once. |
| `get(x, y, z)` | Reads a voxel, in constant time. |
| `set(x, y, z, material)` | Writes a voxel and returns what was there, in constant time unless it repacks or grows the palette. |
| `fill_box(corner, opposite, material)` | Fills a box, with both corners included. |
| `each((x, y, z, material) => …)` | Visits every voxel, as for meshing. |
| `count(material)`, `counts()`, `material_count()` | Read the palette's counts, without a scan of the voxels. |
| `compact()` | Narrows to the fewest bits now, as for a chunk that the players have left. |
| `save()` | Returns the chunk as bytes, which depend only on its voxels. It can't fail, and changes nothing. |
| `Chunk.load(bytes)` | Loads a saved chunk, or fails with a `LoadError`. |
| `Chunk.load_translated(bytes, saved => material)` | Loads one with today's identifiers in place of the saved ones. |
| `bits_per_voxel()`, `byte_size()`, `repack_count` | Say what the chunk costs. |

A position outside the chunk panics. To check one from outside, use `X.of(n)`, `Y.of(n)` and `Z.of(n)`, which return none if it's out of range.

For a longer example, which digs a mine and draws it, run `stet build demo/main.stet -o tmp/demo && tmp/demo`.

## When it repacks
- **It widens** by a bit when a new material doesn't fit, and no dead palette entry is free. So a second material takes it from 0 bits to 1, but filling it whole with another doesn't.
- **It narrows** when its palette is down to a quarter full, to a width at which it's at most half full. When it's down to one material, it narrows to 0 bits, in one repack from any width.
- **A lone block makes it wait,** so that placing and mining one doesn't keep repacking. A lone block is the only voxel that differs from the rest of its chunk. After one is placed in a chunk of one material, edits don't narrow it from 1 bit to 0 until 4,096 more voxels have been written, counted as below. Each such placing starts the count again, and the wait ends if a second voxel comes to differ. So mining it sooner leaves 1 bit, and a block that comes back less often than that can repack twice each time. `compact()` doesn't wait.
- **Narrowing is rationed,** so that repacks stay rare compared with the voxels written. A chunk earns a narrowing for each 4,096 of those, and a fill counts every voxel in its box, so each large fill can pay for one. It starts with fifteen, and can save no more. One that has run out stays wide, even with a single material left, until later writes pay for it or you call `compact()`.

`compact()` only rewrites the indices if that narrows the chunk, or frees over 32 dead palette entries. So it's cheap to call on a chunk that has hardly changed.

A palette costs about 16 bytes a material, so a chunk with over 8,000 or so is larger than a plain array. `byte_size()` leaves out the room that a palette has reserved to grow into, so with thousands of materials a chunk can take half as much again as it reports.

## Saving and loading
The package gives and takes bytes, and the game handles the files.

```stet
import game/terrain { Chunk, LoadError, Material }

data Unknown { material: Material }

// Torches were 50 in the last release, and are 64 now.
fn today(saved: Material) -> Material {
  match saved {
    0 | 1 => saved
    50 => 64
    else => fail Unknown { material: saved }
  }
}

fn main() {
  var chunk = Chunk.generate((_, y, _) => if y < 40 { 1 } else { 0 })
  chunk.set(6, 31, 4, 50)
  bytes = chunk.save()
  Console.print("{bytes.size} bytes, with {Chunk.load(bytes).get(6, 31, 4)}")  // 351 bytes, with 50

  loaded = Chunk.load_translated(bytes, saved => today(saved)) catch problem {
    match problem {
      Unknown { material } => Log.line("there's no material {material}")
      LoadError.not_a_save => Log.line("that isn't a chunk")
      LoadError.unknown_version(number) => Log.line("version {number} needs a newer game")
      LoadError.damaged => Log.line("that chunk is damaged")
    }

    return
  }

  Console.print("now {loaded.get(6, 31, 4)}")  // now 64
}
```

A loaded chunk is like one freshly generated with those voxels: it has the fewest bits, no repacks counted, and fifteen narrowings saved. Loading accepts exactly the bytes that saving could have written. Otherwise it fails with the first `LoadError` that applies:
- `:not_a_save`, if they don't begin with all four letters.
- `:unknown_version(number)`, if there's a fifth byte and it isn't 1.
- `:damaged` for anything else, even under a correct checksum.

**A translation** is asked once for each saved material, in ascending order, and never if the bytes are refused. If it fails, loading stops there and passes that failure on. Each voxel is translated once, so materials can swap. Those that are given the same identifier become one material.

### The bytes
Numbers are unsigned and little-endian.
1. The ASCII letters `PVTC`, and a version byte, 1.
2. The number of materials that the chunk has, less one, in 2 bytes.
3. Those materials, ascending, in 4 bytes each. Each is listed once, and only if some voxel has it. A voxel's index is its material's place in this list, from 0.
4. Unless there's only one material, the 64 layers, from the bottom. Within a layer, x changes fastest, and then z. Each takes the shorter of these forms, and runs on a tie:
   - Runs: a byte 0, then an index and a length, 2 bytes each, for each run of equal voxels. A run goes as far as it can within its layer.
   - Packed: a byte 1, then the 1,024 indices, with no gaps, at the fewest bits that the whole list needs. Low bits come first, in both indices and bytes.
5. The CRC-32, as in gzip, of everything before it, in 4 bytes.

So a chunk that's all 7 is `50 56 54 43 01 00 00 07 00 00 00 be 7c 3f 14`, in hex.

## Speed
`stet build bench/play/main.stet -o tmp/play && tmp/play` generates 4,096 chunks, and has 64 players make 200 million reads, 50 million edits, 100,000 box fills and 10,000 visits to a whole chunk. These times are from one core of a shared Intel Xeon with AVX-512, whose speed varies by 2x. They include the caller's own work.

| | Time |
|-|-:|
| Generating the world | 0.6 s |
| All of the play | 6 s |
| A read beside the last one, along a ray, or anywhere in the world | 9, 15 or 60 ns |
| An edit near a player, or anywhere, with its share of repacking | 30 or 160 ns |
| A fill of 3 to 16 voxels a side | 3 µs |
| Copying out a chunk with `each` | 35 µs |

The chunks take 93 MiB at first and 172 MiB after the play, against 1 GiB unpacked. The program peaks at about 190 MiB. bench/main.stet times each kind of call by itself.

bench/sky/main.stet holds 100,000 chunks of one material each. They report 14 MiB, and the program peaks at 32 MiB. Widening one of them and narrowing it again takes about 1 µs.

Reads and edits mostly wait for memory, so voxels are stored in small tiles that keep neighbours in one cache line. Bulk work uses vector code in chunks of up to 256 materials, and is slower in wider ones. A fill takes 70 ns or more however small it is, so use `set` for a voxel or two.

bench/saves/main.stet times saving and loading, on the same machine. A translation adds only its own time.

| | Bytes | Saving | Loading |
|-|-:|-:|-:|
| The same world of 4,096 chunks, as generated | 75 MiB, or 19 KiB a chunk | 0.5 s | 1.2 s |
| 4,096 chunks of empty sky | 15 a chunk | 0.3 s | 0.5 s |
| The largest save, of 65,536 materials | 393,291 | 4 ms | 4 ms |

**Vet a stranger's save with `load_translated`,** against your own list of materials. Identifiers are looked up by a hash with no secret key, so ones chosen to collide slow `set`, `fill_box`, `count`, `compact` and `generate`, though not `get` or `each`. With 65,536 of them, generating one chunk takes 13 s instead of 2 ms. `load` can be just as slow (8 s, when measured), and so can a translation that keeps them. A load that's refused, or that translates them to ordinary ones, isn't slowed: turning all 65,536 into one material takes under 1 ms.

## What's proved, and what's tested
**These are proved,** for every chunk and at every width, through the vector code, the palette's hash table and any repacking. The claims are in terrain.stet, and those about series of calls or translations are in proved.stet.
- After any series of `set`, `fill_box` and `compact`, each voxel reads back as the material last put there. One that they didn't write is unchanged, and `set` returns what was there.
- `count`, `counts` and `material_count` match a fresh tally of the voxels.
- Any material can be put anywhere: for positions inside the chunk, `get`, `set`, `fill_box`, `compact`, `count` and `counts` never panic, short of 2^63 repacks. Nor do `generate` and `each`, apart from what your closure does.
- A new chunk is all one material. It has the fewest bits that its materials need, which is 0 for one, and so does a chunk after `generate` or `compact`.
- A chunk at 0 bits has one material, which all 65,536 voxels read back as, and reports 256 bytes at most.
- An edit repacks exactly when its materials don't fit, or when it's due to narrow, as above, and has a narrowing saved up. `compact` neither uses one up nor earns one.
- Widening leaves no bit to spare. Narrowing with two or more materials leaves one, so the palette is at most half full. With one material it leaves 0 bits, or 1 if the last two writes placed and mined a lone block.
- However often `set` changes one voxel and changes it back, with no other edit or `compact` between, the chunk repacks at most twice.
- A chunk has at most one bit to spare, unless it has run out of narrowings. Even then, 4,096 writes in a row that change nothing get it there, and take a chunk of one material to 0 bits.
- `byte_size()` reports at most 8 KiB for each bit, 20 bytes for each palette entry that the width allows, and 136 more.
- `save` writes just the form given above, so chunks with the same voxels save to the same bytes. It never panics or hangs.
- A saved chunk loads back with every voxel as it was, or as translated. Its counts match a fresh tally, and it has the fewest bits, no repacks counted and fifteen narrowings saved. A translated load of it only fails with the translation's own failure, for one of its materials.
- No bytes make loading panic or run for ever. It can still take seconds, if a save's identifiers were chosen to collide.
- `load` refuses any bytes that saving couldn't have written, with the first reason that applies, and `load_translated` accepts none of those. This rule is checked on every call: loading encodes what it has read, and compares.

**Where the proofs stop.**
- `generate` is proved to keep each block of materials that it has gathered, and to count them rightly. Gathering them, by asking your closure once for each position, is only tested.
- `each` is proved to look up the right material for each position. Passing those to your closure, once each and in order, is only tested.
- The claims about `load_translated` are for a translation that looks each material up in a table, whatever that holds. That yours is asked once for each material, in order, and never for bytes that are refused, is only tested. So is the reason that a translated load gives for refusing bytes.
- The proofs take the ration of narrowings from the code. That one costs a full 4,096 voxels, and that a chunk can save no more than fifteen, is only tested.
- That `byte_size()` counts all the bytes in use is only tested. Constant time, and the memory that the allocator really uses, are only measured. test/sky.sh, which needs GNU `time`, fails if 100,000 chunks of one material take 100 MiB.

**These are only tested,** too: that placing and mining several blocks in turn seldom repacks, that one lone block doesn't keep repacking when it's moved about or written by `fill_box`, when `compact` drops dead entries, and that colliding identifiers don't slow a load that refuses or replaces them. The tests also check the proved rules against a plain array: at every width and alignment, from one material to 65,536 and back, with one odd voxel in solid stone, over generated series of edits, and across the benchmarks' whole worlds. They check saves against a plain writer at every width, and load damaged ones with and without a correct checksum.

**At run time,** a position or a corner outside the chunk is refused.
