# terrain
Voxel chunks for a mining game, as a Stet package. A chunk is 32 × 64 × 32 voxels, where y is the height, and a material is any `u32`. Each chunk keeps a palette of its materials and packs an index for each voxel into 64-bit words, at one to sixteen bits. So it takes 8 KiB with two materials and 24 KiB with eight, where whole identifiers would take 256 KiB.

Add it to your program with `stet add PATH/TO/THIS/FOLDER game/terrain`.

```stet
import game/terrain { Chunk, Material }

const air: Material = 0
const stone: Material = 1
const torch: Material = 50

fn main() {
  var chunk = Chunk.generate((_, y, _) => if y < 40 { stone } else { air })
  chunk.fill_box((4, 30, 4), (5, 39, 5), air)  // Dig a shaft.
  mined = chunk.set(6, 31, 4, torch)           // A third material widens the chunk.
  Console.print("mined {mined}, placed {chunk.get(6, 31, 4)}")  // mined 1, placed 50
  Console.print("{chunk.count(stone)} stone, {chunk.bits_per_voxel()} bits")  // 40919 stone, 2 bits
}
```

| Call | What it does |
|-|-|
| `Chunk.new(material)` | Makes a chunk that's all one material. |
| `Chunk.generate((x, y, z) => material)` | Builds a chunk, and packs it once. |
| `get(x, y, z)` | Reads a voxel, in constant time. |
| `set(x, y, z, material)` | Writes a voxel and returns what was there, in constant time unless it repacks or grows the palette. |
| `fill_box(corner, opposite, material)` | Fills a box, with both corners included. |
| `each((x, y, z, material) => …)` | Visits every voxel, as for meshing or saving. |
| `count(material)`, `counts()`, `material_count()` | Read the palette's counts, without a scan of the voxels. |
| `compact()` | Narrows to the fewest bits now, as for a chunk that the players have left. |
| `bits_per_voxel()`, `byte_size()`, `repack_count` | Say what the chunk costs. |

A position outside the chunk panics. To check one from outside, use `X.of(n)`, `Y.of(n)` and `Z.of(n)`, which return none if it's out of range.

For a longer example, which digs a mine and draws it, run `stet build demo/main.stet -o tmp/demo && tmp/demo`.

## When it repacks
- **It widens** by a bit when a new material doesn't fit, and no dead palette entry is free.
- **It narrows** when its palette is down to a quarter full, to a width at which it's at most half full.
- **Narrowing is rationed,** so that no pattern of edits can make repacking common. A chunk earns a narrowing for each 4,096 voxels written. It starts with fifteen, and can save no more. One that has run out stays wide until later writes pay for it, or you call `compact()`.

A palette costs about 16 bytes a material, so a chunk with over 8,000 or so is larger than a plain array.

## Speed
`stet build bench/main.stet -o tmp/bench && tmp/bench` generates 4,096 chunks, in 64 MiB, and makes 150 million reads and 90 million edits. Those took about 6.5 s in all, on one core of an AMD EPYC.

| | In order | Nearby, in one chunk after another | Anywhere in the world |
|-|-:|-:|-:|
| Read | 2 ns | 13 ns | 34 ns |
| Edit, with its share of repacking | 12 ns | 47 ns | 74 ns |

A repack takes about 50 µs, and a fill under 2 ns a voxel. Materials are looked up by a hash with no secret key, so identifiers that an attacker chose could slow writes, though not reads.

## What's proved, and what's tested
These are proved, of the functions that decide where voxels go and when to repack:
- No two positions share an entry.
- The width that's chosen after an edit fits every material, with at most one bit to spare.
- Once a block has been placed and mined, and the width chosen after each, doing it again doesn't change that choice.
- Widening is never put off, and narrowing is allowed exactly when it's due and the chunk can pay for it.

The packing, the palette and the chunk that joins them up are **only tested**. That includes the three main rules: that each voxel reads back as it was written, that a write disturbs no other, and that the counts match a fresh tally. The tests compare with a plain array at every width and alignment, from one material to 65,536 and back, over generated series of edits, and across the benchmark's whole world.

At run time, every position is in range or is refused, and each write checks that its index fits the width and that no count goes below zero.
