# Helpers for the scripts that make a separate game, which adds the package as README.md says.
#
# A game proves the package's claims again, for the code that it reaches, and takes less for granted
# than the package's own proofs do. So those can pass while no game can be released.
set -e
package=$PWD
games=$(mktemp -d)
trap 'rm -rf "$games"' EXIT

# A game's author has none of the proofs that this machine has found.
export STET_CACHE="$games/cache"

# Takes a name, and moves into a new program whose source is the standard input.
new_game() {
  echo "== $1"
  stet new "$games/$1" tool empty > /dev/null
  cd "$games/$1"
  stet add "$package" game/terrain > /dev/null
  cat > src/main.stet
}

# Like new_game, but also takes the lines that it has to print, once it's proved and released.
ships() {
  new_game "$1"
  stet prove
  stet release
  out/main > printed.txt
  shift
  printf '%s\n' "$@" | diff - printed.txt
}

# Prints a game that puts a material in a voxel, and claims that it reads back as the argument.
placing_game() {
  cat <<END
import game/terrain { Chunk, Material, X, Y, Z }

fn place(edit chunk: Chunk, x: X, y: Y, z: Z, material: Material) -> Material {
  claim result == $1

  chunk.set(x, y, z, material)
  chunk.get(x, y, z)
}

fn main() {
  var chunk = Chunk.new(0)
  Console.print("{place(edit chunk, 3, 4, 5, 50)}")
}
END
}
