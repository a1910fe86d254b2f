// The plain version of a chunk, which stores a whole identifier for each voxel.
import terrain { Chunk, Material, size_x, size_y, size_z, volume }

pub type Model { voxels: List<Material> }

pub fn Model.new(material: Material) -> Model { Model { voxels: List.filled(volume, material) } }

pub fn Model.from_list(take voxels: List<Material>) -> Model { Model { voxels } }

pub fn Model.of(chunk: Chunk) -> Model {
  var model = Model.new(0)
  chunk.each((x, y, z, material) => _ = model.set(x, y, z, material))
  model
}

pub fn Model.get(self, x: Int, y: Int, z: Int) -> Material {
  @voxels[(x * size_y + y) * size_z + z]
}

pub fn Model.set(edit self, x: Int, y: Int, z: Int, material: Material) -> Material {
  replace(edit @voxels[(x * size_y + y) * size_z + z], material)
}

pub fn Model.fill_box(edit self, a: (Int, Int, Int), b: (Int, Int, Int), material: Material) {
  for x in 0..size_x {
    for y in 0..size_y {
      if not (is_between(x, a.0, b.0) and is_between(y, a.1, b.1)) { continue }
      for z in 0..size_z {
        if is_between(z, a.2, b.2) { _ = @set(x, y, z, material) }
      }
    }
  }
}

fn is_between(n: Int, a: Int, b: Int) -> Bool { a <= n <= b or b <= n <= a }

pub fn Model.tally(self) -> Map<Material, Size> {
  var tally = Map<Material, Size>()
  for run in @voxels.chunks_by(material => material) { tally.get_or_insert(run[0], 0) += run.size }
  tally
}

// Makes the same write to a chunk and to its model.
pub fn set_both(edit chunk: Chunk, edit model: Model, at: (Int, Int, Int), material: Material) {
  (x, y, z) = at
  expect chunk.set(x, y, z, material) == model.set(x, y, z, material)
}

// Compares every voxel, and the palette's counts with a fresh tally.
pub fn expect_same(chunk: Chunk, model: Model) {
  for x in 0..size_x {
    for y in 0..size_y {
      for z in 0..size_z { expect chunk.get(x, y, z) == model.get(x, y, z) }
    }
  }

  tally = model.tally()
  expect chunk.counts() == tally and chunk.material_count() == tally.size
  expect tally.all((material, count) => chunk.count(material) == count)
}

// Expects a chunk to be all one material, at 0 bits.
pub fn expect_only(chunk: Chunk, material: Material, repacks: Int) {
  expect chunk.bits_per_voxel() == 0 and chunk.repack_count == repacks and chunk.byte_size() <= 256
  expect_same(chunk, Model.new(material))
}

// Gives each number below `volume` a position of its own, far from that of the number before.
pub fn scattered(number: Int) -> (Int, Int, Int) {
  n = number * 40_503 % volume
  (n % size_x, n / size_x % size_y, n / (size_x * size_y))
}
