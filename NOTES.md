# Notes

## Rules that must always hold
1. Every voxel reads back as the material last put there, through any amount of widening and narrowing, to and from 0 bits too.
2. A write never disturbs another voxel, even at a word boundary.
3. The palette's counts match a fresh tally of the chunk, whether it was made, edited, repacked or loaded.
4. Any material can be put anywhere: a chunk never runs out of palette, and never needs more than sixteen bits a voxel.
5. Placing and mining one block over and over doesn't keep repacking the chunk, whether that's by `set` or by a fill of one voxel, and in one place or a new one each time. For a lone block, that holds whatever else is done to it, with fewer than 4,096 voxels written between placings. Changing one voxel to and fro repacks at most twice.
6. A chunk gives its memory back as materials vanish, within 4,096 more writes or at `compact()`. A chunk of one material reaches 0 bits within 4,096 writes that change nothing.
7. A chunk at 0 bits has one material, which all 65,536 voxels read back as. It reports 256 bytes at most, and holds no room for indices.
8. Freshly generated or loaded chunks of two or more materials take at most a tenth more memory than they report.
9. A saved chunk loads back with every voxel as it was, or as translated.
10. Chunks with the same voxels save to the same bytes, whatever edits, widths and dead palette entries lie behind them.
11. No bytes can make loading panic, and any that saving couldn't have written are refused.
12. No bytes can stall a load. Whatever the identifiers are, it takes under a quarter of a second apart from its translation, and so does compacting. Ones that were chosen to collide don't slow a load that's refused, or that translates them to ordinary ones.
13. Saving 100,000 chunks of one material takes under a second, and so does loading them, translated or not.
14. A game that adds the package, and has no false claim of its own, isn't kept from release by the package's claims. It needs no extra step or option, and can rely on them in its own.

## Other rules
- A chunk of 2 or more bits that narrows during the wait for a lone block may repack three times before it settles.
- A lone block that was generated, loaded or left over from digging starts no wait, and nor does changing its material.
- `compact()` always counts as a repack, even if it finds nothing to rewrite. It doesn't end the wait for a lone block.
- `byte_size()` includes the few dead palette entries that `compact()` may leave.
- If the closure given to `generate` or `each` fails, the call stops there and passes the failure on.
