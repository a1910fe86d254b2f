# terrain
This Stet package stores the terrain of a mining game in little memory, and reads and edits it quickly. A chunk is 32 × 64 × 32 voxels, where y is the height, and a material is any `u32`. Each chunk keeps a palette of its materials, and gives each voxel an index into it of 0 to 16 bits. So a chunk takes 148 bytes with one material, 8 KiB with two and 24 KiB with eight, where a plain array would take 256 KiB.

## Getting started
Add the package to your program with `stet add PATH/TO/THIS/FOLDER game/terrain`. Put this in src/main.stet, and `stet run` digs a mine, saves it and loads it back.

```stet
import game/terrain { Chunk, Material }

const air: Material = 0
const stone: Material = 1
const torch: Material = 50

fn main() {
  var chunk = Chunk.generate((_, y, _) => if y < 40 { stone } else { air })
  chunk.fill_box((4, 30, 4), (5, 39, 5), air)  // Dig a shaft.
  mined = chunk.set(6, 31, 4, torch)           // A third material widens the chunk.
  Console.print("mined {mined}, placed {chunk.get(6, 31, 4)}")  // mined 1, placed 50
  Console.print("{chunk.count(stone)} stone, {chunk.bits_per_voxel()} bits")  // 40919 stone, 2 bits

  bytes = chunk.save()  // Your game decides where to keep these.
  loaded = Chunk.load(bytes)
  Console.print("{bytes.size} bytes, with {loaded.get(6, 31, 4)}")  // 507 bytes, with 50
}
```

| Call | What it does |
|-|-|
| `Chunk.new(material)` | Makes a chunk that's all one material. |
| `Chunk.generate((x, y, z) => material)` | Builds a chunk, and packs it once. |
| `get(x, y, z)` | Reads a voxel, in constant time. |
| `set(x, y, z, material)` | Writes a voxel and returns what was there, in constant time unless it repacks or grows the palette. |
| `fill_box(corner, opposite, material)` | Fills a box, with both corners included. |
| `each((x, y, z, material) => …)` | Visits every voxel, as for meshing. |
| `count(material)`, `counts()`, `material_count()` | Read the palette's counts, without a scan of the voxels. |
| `compact()` | Narrows to the fewest bits now, as for a chunk that the players have left. |
| `save()` | Returns the chunk as bytes, which depend only on its voxels. It can't fail, and changes nothing. |
| `Chunk.load(bytes)` | Loads a saved chunk, or fails with a `LoadError`. |
| `Chunk.load_translated(bytes, saved => material)` | Loads one with today's identifiers in place of the saved ones. |
| `bits_per_voxel()`, `byte_size()`, `repack_count` | Say what the chunk costs. |

A position outside the chunk panics. To check one first, use `X.of(n)`, `Y.of(n)` and `Z.of(n)`, which return none if it's out of range.

A chunk widens and narrows by itself as you edit it. Call `compact()` when the players leave one, since it may otherwise stay wider than it needs to be.

For a longer example, run `stet build demo/main.stet -o tmp/demo && tmp/demo` in this folder.

## Loading old or damaged saves
Loading accepts exactly the bytes that saving could have written, so it's safe for a stranger's save. Otherwise it fails with the first `LoadError` that applies:
- It's `:not_a_save` if the bytes don't begin with `PVTC`.
- It's `:unknown_version(number)` if there's a fifth byte and it isn't 1.
- It's `:damaged` for anything else, even under a correct checksum.

If your identifiers have changed since a chunk was saved, load it with a translation.

```stet
import game/terrain { Chunk, LoadError, Material }

data Unknown { material: Material }

// Torches were 50 in the last release, and are 64 now.
fn today(saved: Material) -> Material {
  match saved {
    0 | 1 => saved
    50 => 64
    else => fail Unknown { material: saved }
  }
}

fn main() {
  var chunk = Chunk.generate((_, y, _) => if y < 40 { 1 } else { 0 })
  chunk.set(6, 31, 4, 50)
  bytes = chunk.save()

  loaded = Chunk.load_translated(bytes, saved => today(saved)) catch problem {
    match problem {
      Unknown { material } => Log.line("there's no material {material}")
      LoadError.not_a_save => Log.line("that isn't a chunk")
      LoadError.unknown_version(number) => Log.line("version {number} needs a newer game")
      LoadError.damaged => Log.line("that chunk is damaged")
    }

    return
  }

  Console.print("now {loaded.get(6, 31, 4)}")  // now 64
}
```

The translation is asked once for each saved material, in ascending order, and never if the bytes are refused. If it fails, loading stops and passes that failure on. Each voxel is translated once, so materials can swap, and those that are given the same identifier become one.

## Speed and known limits
On one core of a shared Xeon, a read takes 9 to 60 ns and an edit 30 to 160 ns. A world of 4,096 chunks is generated in 0.6 s, saved in 0.4 s and loaded in 1 s. [bench/README.md](bench/README.md) has more times, and says how to measure them.

- A fill takes 70 ns or more, so use `set` for a voxel or two. Bulk calls are slower in a chunk of over 256 materials.
- A palette costs about 16 bytes a material, so a chunk with over 8,000 or so is larger than a plain array.
- Freshly generated or loaded chunks of two or more materials take at most a tenth more memory than `byte_size()` reports. Making and freeing other large values between them can leave gaps in the heap, which took that to 13% at worst.
- After edits, a chunk can take about twice what it reports, since its palette keeps spare room. The worst that was measured was 7% more with up to 256 materials, 18% with 1,000, 42% with 4,000 and 90% with 65,536. Saving and loading it makes it fresh again.
- Identifiers that were chosen to collide slow the calls that look materials up, by 13 times at worst. The slowest load took 12 ms.
- `must not panic` refuses the package's guards. Your function can `claim never panics` if it only makes, reads, saves or loads chunks, but not if it edits them, as the count of repacks could overflow after 2^63.

## What's proved, and what's only tested
Your game's `stet prove` and `stet release` need no extra step, though the first run takes about a minute. Its own claims can rely on those in terrain.stet. The laws about several calls are in proved.stet.

These are proved, for every chunk and at every width:
- After any series of `set`, `fill_box` and `compact`, each voxel reads back as the material last put there. One that they didn't write is unchanged, and `set` returns what was there.
- `count`, `counts` and `material_count` match a fresh tally of the voxels.
- For positions inside the chunk, `get`, `set`, `fill_box`, `compact`, `count` and `counts` never panic, short of 2^63 repacks. Nor do `generate` and `each`, apart from what your closure does.
- A new chunk is all one material. It has the fewest bits that its materials need, and so does a chunk after `generate` or `compact`.
- A chunk at 0 bits has one material, and reports 256 bytes at most. Any chunk reports at most 8 KiB for each bit, 20 bytes for each palette entry that its width allows, and 136 more.
- An edit repacks exactly when the rules below say so, and earns and spends narrowings as they say. Widening leaves no bit to spare, and narrowing leaves one at most, with room for as many materials again if there are two or more.
- A chunk has at most one bit to spare, unless it has run out of narrowings. Even then, 4,096 writes in a row that change nothing get it there, and take a chunk of one material to 0 bits.
- However often `set` changes one voxel and changes it back, with no other edit or `compact` between, the chunk repacks at most twice.
- Once `set` has placed a lone block in a chunk of one material at 0 or 1 bits, the next 4,095 voxels written cause no repack, if they only change that voxel or write the chunk's own material.
- `save` writes just the form below, so chunks with the same voxels save to the same bytes. It never panics or hangs.
- A saved chunk loads back with every voxel as it was, or as translated by any table of materials. It has the fewest bits, no repacks counted and fifteen narrowings saved. Its translated load only fails if the table lacks one of its materials.
- No bytes make loading panic or run for ever, and a search of the palette looks at 33 entries at most.
- `load` refuses any bytes that saving couldn't have written, with the first reason that applies, and `load_translated` accepts none of them. This is checked on every call, by encoding what was read and comparing.

These are only tested:
- `generate` asks your closure once for each position and keeps its answer there, and `each` passes yours every voxel once, in order.
- Your translation is asked as described above, and a translated load gives the right reason for refusing bytes.
- Placing and mining several blocks in turn seldom repacks. Nor does a lone block keep repacking when it's placed by `fill_box` or in a wider chunk.
- `compact` drops dead palette entries when the rules below say so.
- Colliding identifiers don't stall a load or a `compact` for a quarter of a second, and 100,000 chunks of one material save or load in under a second. Other times are only measured.
- `byte_size()` counts all the bytes in use, fresh chunks stay within a tenth of it, and 100,000 chunks of one material take under 100 MiB.
- A game that adds the package proves and releases, as the examples here do, and a false claim of its own is all that gets blamed.

The tests also compare chunks with a plain array, and saves with a plain writer, at every width. `stet test --scripts` runs them all, apart from those in slow/, and needs GNU `time`.

## When a chunk repacks
**It widens** by a bit when a new material doesn't fit, and no dead palette entry is free. So a second material takes it from 0 bits to 1, but filling it whole with another doesn't.

**It narrows** when its palette is down to a quarter full, to a width at which it's at most half full. When it's down to one material, it narrows to 0 bits, in one repack from any width.

**Narrowing is rationed,** so that repacks stay rare. A chunk earns a narrowing for each 4,096 voxels written. A fill counts every voxel in its box, and a write counts even if it changes nothing. A chunk starts with fifteen narrowings, and can save no more. One that has run out stays wide, even with a single material left, until later writes pay or you call `compact()`.

**A lone block makes it wait,** so that placing and mining one doesn't keep repacking. A lone block is the only voxel that differs from the rest of its chunk. After one is placed in a chunk of one material, edits don't narrow it from 1 bit to 0 until 4,096 more voxels have been written, counted in the same way. Each such placing starts the count again, and the wait ends if a second voxel comes to differ. So mining the block sooner leaves 1 bit, and one that comes back less often can repack twice each time. A wider chunk that narrows during the wait stops at 1 bit if that edit mined the block, and otherwise goes to 0.

**`compact()` doesn't wait,** and neither spends a narrowing nor earns one. It only rewrites the indices if that narrows the chunk or frees over 32 dead palette entries, so it's cheap on a chunk that has hardly changed.

**A loaded chunk starts afresh,** as if it had been generated with those voxels. A copy carries on as its original would.

## The saved form
Numbers are unsigned and little-endian.
1. The ASCII letters `PVTC`, and a version byte, 1.
2. The number of materials that the chunk has, less one, in 2 bytes.
3. Those materials, ascending, in 4 bytes each. Each is listed once, and only if some voxel has it. A voxel's index is its material's place in this list, from 0.
4. Unless there's only one material, the 64 layers, from the bottom. Within a layer, x changes fastest, and then z. Each takes the shorter of these forms, and runs on a tie:
   - Runs: a byte 0, then an index and a length, 2 bytes each, for each run of equal voxels. A run goes as far as it can within its layer.
   - Packed: a byte 1, then the 1,024 indices, with no gaps, at the fewest bits that the whole list needs. Low bits come first, in both indices and bytes.
5. The CRC-32, as in gzip, of everything before it, in 4 bytes.

So a chunk that's all 7 is `50 56 54 43 01 00 00 07 00 00 00 be 7c 3f 14`, in hex.
