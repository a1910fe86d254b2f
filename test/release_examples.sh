#!/bin/sh
# Fails unless the smallest game and README.md's examples prove, release and print what they should.
. test/new_game.inc

readme_example() {
  awk -v wanted="$1" '/^```/ { on = /stet/ && ++seen == wanted; next } on' "$package/README.md"
}

ships one_voxel 7 <<'END'
import game/terrain { Chunk }

fn main() { Console.print("{Chunk.new(7).get(3, 4, 5)}") }
END

readme_example 1 | ships first_example 'mined 1, placed 50' '40919 stone, 2 bits' \
  '507 bytes, with 50'
readme_example 2 | ships second_example 'now 64'
