# Notes

## Open questions
- **Should mining a block that was just placed take a chunk back to 0 bits?** The ticket on empty sky says that digging down to one material does. But placing the block again would widen it again, without end, which breaks rule 5. So rule 5 wins for just that edit: the chunk keeps 1 bit until a write that doesn't place a lone block, or `compact()`. Narrowing the first time, and only keeping the bit after that, would raise README.md's limit of two repacks to three.

## Rules that must always hold
1. Every voxel reads back as the material last put there, through any amount of widening and narrowing.
2. A write never disturbs another voxel, even at a word boundary.
3. The palette's counts match a fresh tally of the chunk.
4. Any material can be put anywhere: a chunk never runs out of palette, and never needs more than sixteen bits a voxel.
5. Placing and mining one block, over and over, doesn't keep repacking the chunk.
6. A chunk gives its memory back as materials vanish, within 4,096 more writes or at `compact()`.
7. A saved chunk loads back with every voxel as it was, or as translated, and with counts that match a fresh tally.
8. Chunks with the same voxels save to the same bytes, whatever edits, widths and dead palette entries lie behind them.
9. No bytes can make loading panic or hang, and any that saving couldn't have written are refused.
10. Saved identifiers that were chosen to collide don't slow a load that's refused, or that translates them to ordinary ones.
11. A chunk at 0 bits has one material, which all 65,536 voxels read back as. It reports 256 bytes at most, and holds no room for indices.
12. Going to or from 0 bits changes no voxel but those written, and the counts still match a fresh tally.

## Other rules
- The game chooses the identifiers that go into a chunk, and vets a stranger's save by its translation. So the palette's hash has no secret key.
- A chunk that nobody edits may stay wide for good.
- For rule 5, a fill of one voxel places or mines a block just as `set` does, and the block may go somewhere else each time.
- A write that puts back the same material still counts toward the next narrowing.
- `compact()` always counts as a repack, even if it finds nothing to rewrite, and neither uses up a saved narrowing nor gives one back.
- `byte_size()` includes the few dead palette entries that `compact()` may leave.
- If the closure given to `generate` or `each` fails, the call stops there and passes the failure on.
