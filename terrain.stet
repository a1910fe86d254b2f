// Chunks of voxel terrain that take only as much memory as their materials need.
//
// A chunk keeps a palette of the materials that it has, and stores each voxel as an index into it
// of one to sixteen bits. Reads take constant time, and so do writes, apart from the few that make
// the chunk repack its indices.

pub module

import ./storage/blocks { block_size }
import ./storage/builder { Builder }
import ./storage/burial
import ./storage/layout { each_in_block, offset, tile_y }
import ./storage/pacing { Pacer }
import ./storage/packed { Offset, Packed, Width }
import ./storage/palette { Palette, Slot }
import ./storage/widths

pub const size_x = layout.size_x  // 32
pub const size_y = layout.size_y  // 64
pub const size_z = layout.size_z  // 32
pub const volume = size_x * size_y * size_z

// A position inside a chunk, from 0 up to but not including its size. Y is the height.
pub type X = layout.X
pub type Y = layout.Y
pub type Z = layout.Z

// The game's identifier for a material. No value is special.
pub type Material = u32

// It isn't worth rewriting every index to free this many palette entries, of 12 bytes each.
const max_dead_after_compact = 32

pub type Chunk {
  indices: Packed,
  palette: Palette,
  pacer: Pacer = Pacer.new(),

  // How many times the chunk has widened, narrowed or been compacted.
  pub readonly repack_count: Int = 0,
}

// Returns a chunk that's all one material.
pub fn Chunk.new(material: Material) -> Chunk {
  var palette = Palette.new()
  _ = palette.acquire(material, volume)
  Chunk { indices: Packed.zeros(1), palette }
}

// Builds a chunk from the material at each position, at the fewest bits that they need. This packs
// once, so it's faster than setting each voxel. It asks in the order that `each` visits.
pub fn Chunk.generate<E>(material_at: fn(X, Y, Z) -> Material fails E) -> Chunk fails E {
  var builder = Builder.new(), materials = [Material(0); block_size]
  for bottom in 0..size_y by tile_y {
    each_in_block(bottom, (x, y, z, at) => materials[at] = material_at(x, y, z))
    builder.add(materials)
  }

  (indices, palette) = builder.finish()
  Chunk { indices, palette }
}

pub inline fn Chunk.get(self, x: X, y: Y, z: Z) -> Material {
  @palette.prefetch_materials()
  @palette.material(@indices.get(offset(x, y, z)))
}

// Puts a material in a voxel, and returns the one that was there.
pub inline fn Chunk.set(edit self, x: X, y: Y, z: Z, material: Material) -> ignorable Material {
  at = offset(x, y, z)
  @palette.prefetch_materials()
  @palette.prefetch_counts()
  slot = @palette.find(material) else return @set_new_material(at, material)
  old_slot = @indices.swap(at, slot)
  previous = @palette.material(old_slot)
  @palette.retain(slot)
  has_vanished = @palette.release(old_slot)
  if not has_vanished and @pacer.is_idle() { return previous }
  if @pacer.should_repack(@indices.width, @palette.live_count, 1) { _ = @refit(material) }
  previous
}

// Puts a material in every voxel of the box between two opposite corners, which are included. It
// repacks once at most, however many materials it buries.
pub fn Chunk.fill_box(edit self, corner: (X, Y, Z), opposite: (X, Y, Z), material: Material) {
  strips = layout.strips(corner, opposite)
  burial.release(edit @palette, @indices, strips)
  slot = @admit(material, u32(strips.sum(strip => strip.entry_count())))
  @indices.fill(strips, slot)
}

// Visits every voxel, a layer at a time from the bottom, with x changing fastest. It stops at the
// first call that fails.
pub fn Chunk.each<E>(self, visit: fn(X, Y, Z, Material) fails E) fails E {
  var materials = [Material(0); block_size]
  for bottom in 0..size_y by tile_y {
    @indices.look_up(offset(0, bottom, 0), @palette.materials, edit materials)
    each_in_block(bottom, (x, y, z, at) => visit(x, y, z, materials[at]))
  }
}

// Returns how many voxels have a material, in constant time.
pub fn Chunk.count(self, material: Material) -> Size {
  slot = @palette.find(material) else return 0
  @palette.count(slot)
}

// Returns each material in the chunk with its count, in no particular order.
pub fn Chunk.counts(self) -> Map<Material, Size> { @palette.counts() }

// Returns how many different materials the chunk has.
pub fn Chunk.material_count(self) -> Size { @palette.live_count }

pub fn Chunk.bits_per_voxel(self) -> Int { @indices.width }

// Returns the bytes in use by the indices and the palette. It leaves out the allocator's overhead,
// and any room that the palette has reserved to grow into.
pub fn Chunk.byte_size(self) -> Size { @indices.byte_size() + @palette.byte_size() }

// Narrows the chunk to the fewest bits that its materials need, and drops its dead palette entries,
// unless they're few and its width is right already. That leaves no slack, so it's for a chunk that
// won't be edited for a while.
pub fn Chunk.compact(edit self) {
  width = widths.needed(@palette.live_count)
  if width < @indices.width or @palette.dead_count() > max_dead_after_compact {
    @repack(width)
  } else {
    @repack_count += 1
  }
}

// The slower path of `set`, for a material that has no slot yet.
fn Chunk.set_new_material(edit self, at: Offset, material: Material) -> Material {
  old_slot = @indices.get(at)
  previous = @palette.material(old_slot)

  // Releasing comes first, so that the last voxel of a material can hand its slot to the new one.
  @palette.release(old_slot)
  slot = @admit(material, 1)
  _ = @indices.swap(at, slot)
  previous
}

// Counts voxels that are about to be given a material, and returns the index to store in them.
// Their old materials have to be released first. Any repacking is done here, before they're stored.
inline fn Chunk.admit(edit self, material: Material, voxels: u32) -> Slot {
  slot = @palette.acquire(material, voxels)
  if @pacer.should_repack(@indices.width, @palette.live_count, voxels) { return @refit(material) }
  slot
}

// Widens or narrows the chunk, and returns the slot that a material has afterward.
fn Chunk.refit(edit self, material: Material) -> Slot {
  @repack(widths.after_edit(@indices.width, @palette.live_count))
  @palette.find(material) else panic("repacking keeps every live material")
}

fn Chunk.repack(edit self, width: Width) {
  renumbered = @palette.compact()
  @indices = @indices.repacked(width, renumbered)
  @repack_count += 1
}
