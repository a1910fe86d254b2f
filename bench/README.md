# Benchmarks
Run these from the top of the package.

`stet build bench/play/main.stet -o tmp/play && tmp/play` generates 4,096 chunks, and has 64 players make 200 million reads, 50 million edits, 100,000 box fills and 10,000 visits to a whole chunk. These times are from one core of a shared Intel Xeon with AVX-512, whose speed varies by 2x. They include the caller's own work.

| | Time |
|-|-:|
| Generating the world | 0.6 s |
| All of the play | 6 s |
| A read beside the last one, along a ray, or anywhere in the world | 9, 15 or 60 ns |
| An edit near a player, or anywhere, with its share of repacking | 30 or 160 ns |
| A fill of 3 to 16 voxels a side | 3 µs |
| Copying out a chunk with `each` | 35 µs |

The chunks take 93 MiB at first and 172 MiB after the play, against 1 GiB unpacked. The program peaks at about 190 MiB. bench/main.stet times each kind of call by itself.

bench/sky/main.stet holds 100,000 chunks of one material each. They report 14 MiB, and the program peaks at 32 MiB. Widening one of them and narrowing it again takes about 1 µs.

Reads and edits mostly wait for memory, so voxels are stored in small tiles that keep neighbours in one cache line. Bulk work uses vector code in chunks of up to 256 materials, and is slower in wider ones. A fill takes 70 ns or more however small it is, so use `set` for a voxel or two.

bench/saves/main.stet times saving and loading, on the same machine. A translation adds only its own time.

| | Bytes | Saving | Loading |
|-|-:|-:|-:|
| The same world of 4,096 chunks, as generated | 75 MiB, or 19 KiB a chunk | 0.4 s | 1 s |
| 100,000 chunks of empty sky | 15 a chunk | 0.01 s | 0.02 s |
| The largest save, of 65,536 materials | 393,291 | 4 ms | 4 ms |
| The same, with identifiers that were chosen to collide | 393,291 | 4 ms | 12 ms |

Identifiers are looked up by a hash with no secret key, but those that collide share a tree, which is never deeper than an identifier has bits. These are the worst times that were measured, with identifiers chosen to collide and to make deep trees. `get`, `each`, `counts` and `save` aren't slowed, and nor is a load that's refused or that translates them to ordinary ones.

| | 256 ordinary | 256 chosen | 65,536 ordinary | 65,536 chosen |
|-|-:|-:|-:|-:|
| `set` | 16 ns | 60 ns | 50 ns | 220 ns |
| `count` | 10 ns | 50 ns | 16 ns | 60 ns |
| `fill_box`, of the whole chunk | 0.09 ms | 0.15 ms | 2 ms | 9 ms |
| `compact`, with a small fill before it | 0.08 ms | 0.15 ms | 2 ms | 9 ms |
| `generate` | 0.2 ms | 2.6 ms | 2 ms | 8 ms |
| `load` | 0.4 ms | 2.7 ms | 2 to 4 ms | 12 ms |
