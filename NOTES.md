# Notes

## Open questions
- SPEC.md doesn't say how large a material's identifier is. It's 32 bits here, since with 16 the widest indices would save nothing.
- Can a stranger choose the identifiers? SPEC.md doesn't say, and the palette assumes not: ones chosen to collide make a write take 160 µs, and `generate` 13 s. A hash with a secret key would stop that, but the game would have to supply the key, and lookups would be slower.
- May a chunk that nobody edits stay wide? One that has used up its narrowings does until `compact()`, and can hold a single material at 11 bits, in 108 KiB instead of 8. Always narrowing at once would let two blocks, placed and mined in turn, repack on every other write.
- Should a fill earn narrowings for voxels that it doesn't change? It does here, so placing two kinds of block in an empty chunk and clearing them with a fill of 4,096 voxels repacks twice each time, in about 35 µs. Counting only the changed voxels would stop that, but leave more chunks wide.

## Rules that must always hold
1. Every voxel reads back as the material last put there, through any amount of widening and narrowing.
2. A write never disturbs another voxel, even at a word boundary.
3. The palette's counts match a fresh tally of the chunk.
4. Any material can be put anywhere: a chunk never runs out of palette, and never needs more than sixteen bits a voxel.
5. Placing and mining one block, over and over, doesn't keep repacking the chunk.
6. A chunk gives its memory back as materials vanish, within 4,096 more writes or at `compact()`.

## Other rules
- A write that puts back the same material still counts toward the next narrowing.
- `compact()` always counts as a repack, even if it finds nothing to rewrite, and neither uses up a saved narrowing nor gives one back.
- `byte_size()` includes the few dead palette entries that `compact()` may leave.
- If the closure given to `generate` or `each` fails, the call stops there and passes the failure on.
