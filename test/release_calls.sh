#!/bin/sh
# Fails unless a game with a claim of its own, and one that makes every call, prove and release.
. test/new_game.inc

placing_game material | ships true_claim 50

ships every_call '8 32760 3' '32768 of 8' '2 bits, 16556 bytes, 2 repacks' '50 51' <<'END'
import game/terrain { Chunk }

fn main() {
  var chunk = Chunk.generate((_, y, _) => if y < 32 { 1 } else { 0 })
  chunk.set(3, 4, 5, 50)
  chunk.fill_box((3, 4, 5), (4, 5, 6), chunk.get(3, 4, 5))
  chunk.compact()
  Console.print("{chunk.count(50)} {chunk.counts()[1]} {chunk.material_count()}")

  var high = 0
  Chunk.new(8).each((_, y, _, material) => high += Int(y >= 32 and material == 8))
  Console.print("{high} of 8")

  (bits, size) = (chunk.bits_per_voxel(), chunk.byte_size())
  Console.print("{bits} bits, {size} bytes, {chunk.repack_count} repacks")

  bytes = chunk.save()
  translated = Chunk.load_translated(bytes, saved => saved + 1)
  Console.print("{Chunk.load(bytes).get(3, 4, 5)} {translated.get(3, 4, 5)}")
}
END

# A game only proves what it reaches, so this one has to keep up with the package.
calls=$(sed -En 's/^pub (inline )?fn Chunk\.([a-z_0-9]+).*/\2/p' "$package/terrain.stet")
test -n "$calls"
for call in $calls; do
  grep -q "\.$call(" src/main.stet || { echo "the game never calls $call"; exit 1; }
done
