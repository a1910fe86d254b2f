# Notes

## Rules that must always hold
1. Every voxel reads back as the material last put there, through any amount of widening and narrowing.
2. A write never disturbs another voxel, even at a word boundary.
3. The palette's counts match a fresh tally of the chunk.
4. Any material can be put anywhere: a chunk never runs out of palette, and never needs more than sixteen bits a voxel.
5. Placing and mining one block, over and over, doesn't keep repacking the chunk. For a lone block, that holds whatever else is done to it, with fewer than 4,096 voxels written between placings. Changing one voxel to and fro repacks at most twice.
6. A chunk gives its memory back as materials vanish, within 4,096 more writes or at `compact()`. A chunk of one material reaches 0 bits within 4,096 writes that change nothing.
7. A saved chunk loads back with every voxel as it was, or as translated, and with counts that match a fresh tally.
8. Chunks with the same voxels save to the same bytes, whatever edits, widths and dead palette entries lie behind them.
9. No bytes can make loading panic or stall, and any that saving couldn't have written are refused.
10. Whatever the identifiers are, a load takes under a quarter of a second apart from its translation, and so does compacting. Ones that were chosen to collide don't slow a load that's refused, or that translates them to ordinary ones.
11. A chunk at 0 bits has one material, which all 65,536 voxels read back as. It reports 256 bytes at most, and holds no room for indices.
12. Going to or from 0 bits changes no voxel but those written, and the counts still match a fresh tally.
13. Saving 100,000 chunks of one material takes under a second, and so does loading them, translated or not.
14. Freshly generated or loaded chunks of two or more materials take at most a tenth more memory than they report.
15. A game that adds the package, and has no false claim of its own, isn't kept from release by the package's claims. It needs no extra step or option, and can rely on them in its own.

## Other rules
- A chunk that nobody edits may stay wide for good.
- For rule 5, a fill of one voxel places or mines a block just as `set` does, and the block may go somewhere else each time.
- A chunk of 2 or more bits that narrows during the wait for a lone block may repack three times before it settles.
- A write that puts back the same material still counts toward the next narrowing, and toward the wait for a lone block.
- Only placing a lone block in a chunk of one material starts that wait. One that was generated, loaded or left over from digging doesn't, and nor does changing its material.
- `compact()` always counts as a repack, even if it finds nothing to rewrite, and neither uses up a saved narrowing nor gives one back. It doesn't end the wait for a lone block that's still there.
- `byte_size()` includes the few dead palette entries that `compact()` may leave.
- If the closure given to `generate` or `each` fails, the call stops there and passes the failure on.
