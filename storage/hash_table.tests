import random
import ../bench/saves/colliding

// Returns the size and the height of the tree that hangs from a link.
fn Palette.measure(self, link: Link) -> (Int, Int) {
  slot = @follow(link) else return (0, 0)
  (left, right) = (@measure(:child(slot, 0)), @measure(:child(slot, 1)))
  (1 + left.0 + right.0, 1 + max(left.1, right.1))
}

fn Palette.fullest_bucket(self) -> Int {
  var most = 0
  for bucket in 0..@buckets.size { most = max(most, @measure(:root(bucket)).0) }
  most
}

// A game often keeps a block's kind in the high bits of its identifier, and its state in the low.
test "evenly spaced identifiers seldom share a bucket" {
  spacing = each(1, 10, 16, 100, 256, 1000, 4096, 10_000, 65_536)
  size = each(32, 1024, 65_536)
  var palette = Palette.new()
  for n in 0..size { _ = palette.acquire(u32(n * spacing), 1) }
  expect palette.fullest_bucket() <= 8
}

// If the hash changes, the tests of a stranger's save need new identifiers.
test "the identifiers that are meant to collide do" {
  var palette = Palette.new()
  for material in colliding.identifiers(65_536).last_items(2000) {
    _ = palette.acquire(material, 1)
  }

  expect palette.fullest_bucket() == 2000
}

// These agree in their low 20 bits, so their tree starts with one long branch.
test "a deep tree keeps its other materials as each one dies" (seed: u16) {
  var rng = random.new(seed), palette = Palette.new()
  bucket = palette.bucket_of(seed)
  var left =
    List.filled_by(4096, n => u32(n << 20) | seed).filter(id => palette.bucket_of(id) == bucket)
  rng.shuffle(edit left)
  left.truncate(min_buckets)
  for material in left { _ = palette.acquire(material, 1) }
  expect palette.measure(:root(bucket)).1 > 20
  while not left.is_empty() {
    material = left.swap_remove(rng.below(left.size))
    palette.release(palette.find(material) else panic("it's still live"))
    expect palette.find(material) is none and palette.fullest_bucket() == left.size
    expect left.all(id => palette.find(id) is some(slot) and palette.material(slot) == id)
  }
}
