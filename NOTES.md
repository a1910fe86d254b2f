# Notes

## Open questions
- SPEC.md doesn't say how large a material's identifier is. It's 32 bits here, since with 16 the widest indices would save nothing.

## Rules that must always hold
1. Every voxel reads back as the material last put there, through any amount of widening and narrowing.
2. A write never disturbs another voxel, even at a word boundary.
3. The palette's counts match a fresh tally of the chunk.
4. Any material can be put anywhere: a chunk never runs out of palette, and never needs more than sixteen bits a voxel.
5. Placing and mining one block, over and over, doesn't keep repacking the chunk.
6. A chunk gives its memory back as materials vanish.

## Other rules
- A write that puts back the same material still counts toward the next narrowing.
- `compact()` always counts as a repack, even if it finds nothing to rewrite, and neither uses up a saved narrowing nor gives one back.
- `byte_size()` includes the few dead palette entries that `compact()` may leave.
- If the closure given to `generate` or `each` fails, the call stops there and passes the failure on.
