# Reviews

## 2027-01-06, at 1326dfb
**No bug found.**

### What was tried
All of it was from a separate program that added the package, and isn't committed.
- 3.6 million random sets, fills and compactions over 1,200 chunks, starting at the edges of the widths from 0 to 16. Widths and repack counts followed README.md's rules after every edit. Voxels, counts, visits, copies, loads and merging translations matched a plain array, at every 500th.
- 417 saves, covering every width, against a reader and writer made from README.md alone. Then 3,000 that were cut short, doubled, or altered under a correct checksum. Each loaded just if saving could have written it, or else gave the right reason.
- Translations that merge 65,536 materials, fail partway, or come with damaged bytes. Each was asked as README.md says.
- 65,536 identifiers in 33 patterns, such as shifts, strides and colours. None took over 10 ms to generate, count, save, load and fill.
- 100,000 chunks of one material that were new, generated, loaded, translated, dug out or filled from 9 bits. Each lot peaked below 34 MiB.
- Heights just outside a chunk at 0 bits, which are refused; README.md's two examples; the demo; and the benchmarks of play and saves.

### Gaps for the owner to decide
README.md or NOTES.md allows each of these, and no voxel is wrong in any. They could still hurt a game.

1. **A lone block that's placed and then mined leaves sky at 8 KiB.** After `Chunk.new(0)`, `set(3, 4, 5, 1)` and `set(3, 4, 5, 0)`, a chunk has one material, 1 bit and 8,352 bytes. 100,000 of them peak at 819 MiB, as before the ticket, which asks for 0 bits here. This is NOTES.md's open question. Two things bear on it:
   - "Straight after" only means that the chunk had no other write. The block may have stood for days, and a `compact()` between placing and mining makes no difference.
   - It can cost a waiting chunk a second narrowing. In a new chunk of 0, place a 1 and a 2 and mine both, 16 times over, which leaves it waiting at 2 bits. Write 0 to it 4,034 times, and then place and mine one block. The narrowing that it has just earned only takes it to 1 bit, and 0 takes 4,096 more writes. That's 8,132 writes and two repacks, where the ticket says one repack from any width.
2. **A chunk that's out of narrowings stays wide once the players leave.** In a new chunk of 0, fill the box from (4, 4, 4) to (6, 6, 6) with 1 and then with 0, 16 times over. It's all air, at 8,352 bytes, and 100,000 of them peak at 821 MiB. Placing and mining 1,099 materials in the waiting chunk above leaves it all air, at 11 bits and 111,512 bytes. The ticket allows the wait, so a game still has to call `compact()` to be sure of its memory.
3. **A stranger's save can stall `Chunk.load`.** A valid one of 393,291 bytes, with the 65,536 identifiers from bench/saves/colliding.stet, took 7.5 s to load, against a few milliseconds for ordinary ones. Eight such chunks would take a minute. Translating them all to one material took 0.6 ms, so README.md's advice works, but the shortest call is the unsafe one.
4. **`byte_size()` is low for a large palette.** 1,000 generated chunks of 32,769 materials report 750 MiB and peak at 1,122 MiB. With 1,025 materials, it's 105 and 120 MiB. That matters to a game that budgets its memory by that call.

## 2027-01-06, a second review, at a724067
**No bug found.** This one looked where the review above didn't, whose four gaps are still open.

### What was tried
All of it was outside the project, and isn't committed.
- **Other builds.** 340 chunks of 1 to 65,536 materials, with new materials turning up at the edges of blocks, and 13,600 edits at the edges of tiles. Voxels, counts, visits and loads matched a plain array. Saves, sizes and repack counts had the same checksum in seven builds: plain, development, release, `--min`, `--no-avx512`, JavaScript and Wasm. ARM wasn't tried.
- **Shipping.** `stet release` passes on the package. A game that adds it can prove all its claims with `stet prove deps`, rely on one in a claim of its own, and be released.
- **Copies and tasks.** Keeping a copy for undo, editing a chunk while visiting its copy, generating a chunk from itself, and 200 tasks that save one chunk and edit what they load.
- **One save inside another,** spelled out in its voxels, and a translation that itself loads a chunk.
- **Positions outside a chunk,** on each axis and out to the limits of `Int`, for `get`, `set` and either corner of a box, at 0, 2 and 16 bits. All 252 were refused.
- **Memory over time.** 100,000 chunks with a boulder each, held at once and then dug out, fell from 925 MiB to 38 MiB within 15 s. Taking 4,096 chunks to 256 materials and back, three times, peaked at 375 MiB, against 358 for once. A million different materials put in one voxel in turn caused one repack at most, and didn't pile up in the palette.
- **Identifiers that collide by accident.** A copy of the hash was searched over every stride up to 100,000, and every way to pack two bit fields, for 256, 4,096 and 65,536 materials. The worst averaged under 10 steps a lookup. With identifiers chosen to collide, `counts`, `save` and a refused load each took under 3 ms.

### More gaps for the owner to decide
README.md allows both of these, and no voxel is wrong in either.

5. **One extra write makes a lone block in the sky keep repacking.** In `Chunk.new(0)`, repeat `set(3, 4, 5, 50)`, `set(3, 4, 5, 0)` and `set(3, 4, 5, 0)`, as when a player's mining is sent twice. Fifteen rounds make 30 repacks, against 1 without the third write, and use up every saved narrowing. The sixteenth leaves all air at 8,352 bytes, as in gap 2. The same goes for a block that's placed twice, one that turns into a cracked material before it's mined, and a door two voxels high.
   - NOTES.md's rule 5 says that placing and mining one block doesn't keep repacking, but README.md only promises that for two writes in a row. Chunks of two or four materials repacked just once in each of these cases.
   - It costs little time, since the ration then takes over: a million rounds of those three writes made 1,495 repacks, in under 0.1 s.
6. **Empty sky is small, but slow to save and load.** The ticket's 100,000 chunks of one material took 5 to 6 s to save and 9 s to load, though their saves come to 1.5 MB. `Chunk.new` makes the same chunks in about 0.02 s. README.md's times for 4,096 chunks agree with that, and no ticket asks for better, but a player would notice it in a world of that size.
