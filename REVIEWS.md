# Reviews

## 2027-01-06, at 1326dfb
**No bug found.**

### What was tried
All of it was from a separate program that added the package, and isn't committed.
- 3.6 million random sets, fills and compactions over 1,200 chunks, starting at the edges of the widths from 0 to 16. Widths and repack counts followed README.md's rules after every edit. Voxels, counts, visits, copies, loads and merging translations matched a plain array, at every 500th.
- 417 saves, covering every width, against a reader and writer made from README.md alone. Then 3,000 that were cut short, doubled, or altered under a correct checksum. Each loaded just if saving could have written it, or else gave the right reason.
- Translations that merge 65,536 materials, fail partway, or come with damaged bytes. Each was asked as README.md says.
- 65,536 identifiers in 33 patterns, such as shifts, strides and colours. None took over 10 ms to generate, count, save, load and fill.
- 100,000 chunks of one material that were new, generated, loaded, translated, dug out or filled from 9 bits. Each lot peaked below 34 MiB.
- Heights just outside a chunk at 0 bits, which are refused; README.md's two examples; the demo; and the benchmarks of play and saves.

### Gaps for the owner to decide
README.md or NOTES.md allows each of these, and no voxel is wrong in any. They could still hurt a game.

1. **A lone block that's placed and then mined leaves sky at 8 KiB.** After `Chunk.new(0)`, `set(3, 4, 5, 1)` and `set(3, 4, 5, 0)`, a chunk has one material, 1 bit and 8,352 bytes. 100,000 of them peak at 819 MiB, as before the ticket, which asks for 0 bits here. This is NOTES.md's open question. Two things bear on it:
   - "Straight after" only means that the chunk had no other write. The block may have stood for days, and a `compact()` between placing and mining makes no difference.
   - It can cost a waiting chunk a second narrowing. In a new chunk of 0, place a 1 and a 2 and mine both, 16 times over, which leaves it waiting at 2 bits. Write 0 to it 4,034 times, and then place and mine one block. The narrowing that it has just earned only takes it to 1 bit, and 0 takes 4,096 more writes. That's 8,132 writes and two repacks, where the ticket says one repack from any width.
2. **A chunk that's out of narrowings stays wide once the players leave.** In a new chunk of 0, fill the box from (4, 4, 4) to (6, 6, 6) with 1 and then with 0, 16 times over. It's all air, at 8,352 bytes, and 100,000 of them peak at 821 MiB. Placing and mining 1,099 materials in the waiting chunk above leaves it all air, at 11 bits and 111,512 bytes. The ticket allows the wait, so a game still has to call `compact()` to be sure of its memory.
3. **A stranger's save can stall `Chunk.load`.** A valid one of 393,291 bytes, with the 65,536 identifiers from bench/saves/colliding.stet, took 7.5 s to load, against a few milliseconds for ordinary ones. Eight such chunks would take a minute. Translating them all to one material took 0.6 ms, so README.md's advice works, but the shortest call is the unsafe one.
4. **`byte_size()` is low for a large palette.** 1,000 generated chunks of 32,769 materials report 750 MiB and peak at 1,122 MiB. With 1,025 materials, it's 105 and 120 MiB. That matters to a game that budgets its memory by that call.
