// Chunks of voxel terrain that take only as much memory as their materials need.
//
// A chunk keeps a palette of the materials that it has, and stores each voxel as an index into it
// of one to sixteen bits. Reads take constant time, and so do writes, apart from the few that make
// the chunk repack its indices.

pub module

import ./storage/blocks { Block, block_size }
import ./storage/pacing { Pacer }
import ./storage/packed { Offset, Packed, Width }
import ./storage/palette { Palette, Slot }
import ./storage/widths

// A chunk has 2^16 voxels, so sixteen bits are enough even if each has a material of its own.
pub const size_x = 32
pub const size_y = 64
pub const size_z = 32
pub const volume = size_x * size_y * size_z

// The layers in each block of indices.
const block_height = block_size / (size_x * size_z)

// A position inside a chunk. Y is the height.
pub type X = Int where 0 <= it < size_x
pub type Y = Int where 0 <= it < size_y
pub type Z = Int where 0 <= it < size_z

// The game's identifier for a material. No value is special.
pub type Material = u32

pub type Chunk {
  indices: Packed,
  palette: Palette,
  pacer: Pacer = Pacer.new(),

  // How many times the indices have been rewritten.
  pub readonly repack_count: Int = 0,
}

// Returns a chunk that's all one material.
pub fn Chunk.new(material: Material) -> Chunk {
  var palette = Palette.new()
  _ = palette.acquire(material, volume)
  Chunk { indices: Packed.zeros(1), palette }
}

// Builds a chunk from the material at each position, at the fewest bits that they need. This packs
// once, so it's faster than setting each voxel. It asks in the order that `each` visits.
pub fn Chunk.generate<E>(material_at: fn(X, Y, Z) -> Material fails E) -> Chunk fails E {
  var palette = Palette.new()
  slots = List.filled_by(volume, at => {
    (x, y, z) = position(at)
    palette.acquire(material_at(x, y, z), 1)
  })

  Chunk { indices: Packed.filled_by(widths.needed(palette.live_count), at => slots[at]), palette }
}

pub inline fn Chunk.get(self, x: X, y: Y, z: Z) -> Material {
  @palette.material(@indices.get(offset(x, y, z)))
}

// Puts a material in a voxel, and returns the one that was there.
pub inline fn Chunk.set(edit self, x: X, y: Y, z: Z, material: Material) -> ignorable Material {
  at = offset(x, y, z)
  slot = @palette.find(material) else return @set_new_material(at, material)
  old_slot = @indices.swap(at, slot)
  previous = @palette.material(old_slot)
  @palette.retain(slot)
  @palette.release(old_slot)
  if @pacer.should_repack(@indices.width, @palette.live_count, 1) { _ = @refit(material) }
  previous
}

// Puts a material in every voxel of the box between two opposite corners, which are included. It
// repacks once at most, however many materials it buries.
pub fn Chunk.fill_box(edit self, corner: (X, Y, Z), opposite: (X, Y, Z), material: Material) {
  var voxels: u32 = 0
  each_row(corner, opposite, (start, end) => {
    @indices.each_run(start, end, (old_slot, length) => @palette.release(old_slot, length))
    voxels += u32(end - start)
  })

  slot = @admit(material, voxels)
  each_row(corner, opposite, (start, end) => @indices.fill(start, end, slot))
}

// Visits every voxel, a layer at a time from the bottom, with x changing fastest. It stops at the
// first call that fails.
pub fn Chunk.each<E>(self, visit: fn(X, Y, Z, Material) fails E) fails E {
  if @indices.width > 8 {
    each_position(size_y, (x, y, z) => visit(x, y, z, @get(x, y, z)))
    return
  }

  materials = @palette.first_materials()
  var block: Block = [0; block_size]
  for bottom in 0..size_y by block_height {
    @indices.unpack(offset(0, bottom, 0), edit block)
    each_position(
      block_height,
      (x, y, z) => visit(x, bottom + y, z, materials[block[offset(x, y, z)]]),
    )
  }
}

// Returns how many voxels have a material, in constant time.
pub fn Chunk.count(self, material: Material) -> Size {
  slot = @palette.find(material) else return 0
  @palette.count(slot)
}

// Returns each material in the chunk with its count, in no particular order.
pub fn Chunk.counts(self) -> Map<Material, Size> { @palette.counts() }

// Returns how many different materials the chunk has.
pub fn Chunk.material_count(self) -> Size { @palette.live_count }

pub fn Chunk.bits_per_voxel(self) -> Int { @indices.width }

// Returns the bytes in use by the indices and the palette. It leaves out the allocator's overhead,
// and any room that the palette has reserved to grow into.
pub fn Chunk.byte_size(self) -> Size { @indices.byte_size() + @palette.byte_size() }

// Narrows the chunk to the fewest bits that its materials need, and drops dead palette entries.
// That leaves no slack, so it's for a chunk that won't be edited for a while.
pub fn Chunk.compact(edit self) { @repack(widths.needed(@palette.live_count)) }

// The slower path of `set`, for a material that has no slot yet.
fn Chunk.set_new_material(edit self, at: Offset, material: Material) -> Material {
  old_slot = @indices.get(at)
  previous = @palette.material(old_slot)

  // Releasing comes first, so that the last voxel of a material can hand its slot to the new one.
  @palette.release(old_slot)
  slot = @admit(material, 1)
  _ = @indices.swap(at, slot)
  previous
}

// Counts voxels that are about to be given a material, and returns the index to store in them.
// Their old materials have to be released first. Any repacking is done here, before they're stored.
inline fn Chunk.admit(edit self, material: Material, voxels: u32) -> Slot {
  slot = @palette.acquire(material, voxels)
  if @pacer.should_repack(@indices.width, @palette.live_count, voxels) { return @refit(material) }
  slot
}

// Widens or narrows the chunk, and returns the slot that a material has afterward.
fn Chunk.refit(edit self, material: Material) -> Slot {
  @repack(widths.after_edit(@indices.width, @palette.live_count))
  @palette.find(material) else panic("repacking keeps every live material")
}

fn Chunk.repack(edit self, width: Width) {
  renumbered = @palette.compact()
  @indices = @indices.repacked(width, renumbered)
  @repack_count += 1
}

// Visits the lowest layers' positions, in the order that `each` promises.
inline fn each_position<E>(height: Int, visit: fn(X, Y, Z) fails E) fails E {
  for y in 0..height {
    for z in 0..size_z {
      for x in 0..size_x { visit(x, y, z) }
    }
  }
}

// Calls visit with the offsets at which each of a box's rows starts and ends.
inline fn each_row(corner: (X, Y, Z), opposite: (X, Y, Z), visit: fn(Offset, Size)) {
  (first_x, last_x) = (min(corner.0, opposite.0), max(corner.0, opposite.0))
  for y in min(corner.1, opposite.1)..=max(corner.1, opposite.1) {
    for z in min(corner.2, opposite.2)..=max(corner.2, opposite.2) {
      visit(offset(first_x, y, z), offset(last_x, y, z) + 1)
    }
  }
}

// Voxels are stored a layer at a time, with x changing fastest.
inline fn offset(x: X, y: Y, z: Z) -> Offset {
  // No two positions share an entry, since each can be worked out from its offset.
  claim position(result) == (x, y, z)

  (y * size_z + z) * size_x + x
}

inline fn position(at: Offset) -> (X, Y, Z) {
  (at % size_x, at / (size_x * size_z), at / size_x % size_z)
}
