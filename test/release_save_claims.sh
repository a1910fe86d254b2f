#!/bin/sh
# Fails unless a game can rely on the claims of each call that saves or loads a chunk.
. test/new_game.inc

ships save_claims '9 4' <<'END'
import game/terrain { Chunk }

fn reloaded(chunk: Chunk) -> Chunk {
  claim never panics
  claim terminates
  claim succeeds and result.voxels() == chunk.voxels()

  Chunk.load(chunk.save())
}

fn halved(bytes: [u8]) -> Chunk {
  claim never panics
  claim terminates
  claim if succeeds { result.repack_count == 0 }

  Chunk.load_translated(bytes, saved => saved / 2)
}

fn main() {
  chunk = Chunk.new(9)
  Console.print("{reloaded(chunk).get(3, 4, 5)} {halved(chunk.save()).get(3, 4, 5)}")
}
END
