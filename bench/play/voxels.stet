// What the game needs of a chunk, so that it can be played on the package's or on plain arrays.
import terrain { Chunk, Material, X, Y, Z, size_x, size_y, size_z, volume }
import ./land { Site }

pub trait Voxels: Owned {
  on_site(site: Site) -> Self
  look(self, x: X, y: Y, z: Z) -> Material
  put(edit self, x: X, y: Y, z: Z, material: Material) -> Material
  fill(edit self, low: (X, Y, Z), high: (X, Y, Z), material: Material)

  // Copies out every voxel, as a mesher does before it looks for faces.
  copy_to(self, edit voxels: [Material; volume])

  // Returns the counts, and puts the chunk to rest.
  leave(edit self) -> Map<Material, Size>
  bytes(self) -> Size
}

pub Chunk is Voxels {
  fn on_site(site: Site) -> Chunk {
    match site {
      :uniform(material) => Chunk.generate((_, _, _) => material)
      :ground(ground) => Chunk.generate((x, y, z) => ground.material_at(x, y, z))
      :town(town) => Chunk.generate((x, y, z) => town.material_at(x, y, z))
    }
  }

  inline fn look(self, x: X, y: Y, z: Z) -> Material { @get(x, y, z) }

  inline fn put(edit self, x: X, y: Y, z: Z, material: Material) -> Material {
    @set(x, y, z, material)
  }

  fn fill(edit self, low: (X, Y, Z), high: (X, Y, Z), material: Material) {
    @fill_box(low, high, material)
  }

  fn copy_to(self, edit voxels: [Material; volume]) {
    @each((x, y, z, material) => voxels[offset(x, y, z)] = material)
  }

  fn leave(edit self) -> Map<Material, Size> {
    counts = @counts()
    @compact()
    counts
  }

  fn bytes(self) -> Size { @byte_size() }
}

// The game's materials all fit in sixteen bits, so this can be half of its full size.
pub type PlainChunk { voxels: List<u16> }

pub PlainChunk is Voxels {
  fn on_site(site: Site) -> PlainChunk {
    var voxels = List.filled(volume, u16(0))
    for y in 0..size_y {
      for z in 0..size_z {
        for x in 0..size_x { voxels[offset(x, y, z)] = u16(site.material_at(x, y, z)) }
      }
    }

    PlainChunk { voxels }
  }

  fn look(self, x: X, y: Y, z: Z) -> Material { @voxels[offset(x, y, z)] }

  fn put(edit self, x: X, y: Y, z: Z, material: Material) -> Material {
    replace(edit @voxels[offset(x, y, z)], u16(material))
  }

  fn fill(edit self, low: (X, Y, Z), high: (X, Y, Z), material: Material) {
    for y in low.1..=high.1 {
      for z in low.2..=high.2 {
        for x in low.0..=high.0 { @voxels[offset(x, y, z)] = u16(material) }
      }
    }
  }

  fn copy_to(self, edit voxels: [Material; volume]) {
    for at, material in @voxels { voxels[at] = material }
  }

  fn leave(edit self) -> Map<Material, Size> {
    var counts = Map<Material, Size>()
    for run in @voxels.chunks_by(material => material) {
      counts.get_or_insert(run[0], 0) += run.size
    }

    counts
  }

  fn bytes(self) -> Size { 2 * volume }
}

inline fn offset(x: X, y: Y, z: Z) -> Int { (y * size_z + z) * size_x + x }
