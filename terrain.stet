// Chunks of voxel terrain that take only as much memory as their materials need.
//
// A chunk keeps a palette of the materials that it has, and stores each voxel as an index into it
// of up to sixteen bits, or of none if it has one material. Reads take constant time, and so do
// writes, apart from the few that make the chunk repack its indices.

pub module

import ./saving/format { is_save_of }
import ./saving/listing { Listing }
import ./storage/blocks { block_size }
import ./storage/builder { Builder }
import ./storage/burial
import ./storage/contents { refit, repack, stand_for, stand_for_one_list, voxels_of }
import ./storage/layout { each_in_block, is_in_box, offset, position, tile_y }
import ./storage/pacing { Change, Pacer }
import ./storage/packed { Offset, Packed }
import ./storage/palette { Palette, Slot }
import ./storage/promised
import ./storage/widths

pub const size_x = layout.size_x  // 32
pub const size_y = layout.size_y  // 64
pub const size_z = layout.size_z  // 32
pub const volume = size_x * size_y * size_z

// A position inside a chunk, from 0 up to but not including its size. Y is the height.
pub type X = layout.X
pub type Y = layout.Y
pub type Z = layout.Z

// The game's identifier for a material. No value is special.
pub type Material = u32

// Why bytes didn't load: `:not_a_save`, `:unknown_version(number)` or `:damaged`.
pub type LoadError = format.LoadError

// It isn't worth rewriting every index to free this many palette entries, of 12 bytes each.
const max_dead_after_compact = 32

pub type Chunk {
  indices: Packed,
  palette: Palette,
  pacer: Pacer = Pacer.new(),

  // How many times the chunk has widened, narrowed or been compacted.
  pub readonly repack_count: Int = 0,
}
  // Every voxel has a live palette entry, and the palette's counts match a fresh tally.
  claim stand_for(@indices, @palette, voxels_of(@indices, @palette))
  // Every palette entry has an index that fits the width.
  claim @palette.materials.size <= 1 << @indices.width
  // It's only wider than it should be while it can't pay for a narrowing, or by the one bit that it
  // keeps while it waits for a lone block.
  claim widths.suits(@indices.width, @palette.live_count, @pacer.wait > 0)
    or @pacer.credit < promised.narrowing_cost

// Returns each voxel's material once, in the order that they're stored.
pub spec fn Chunk.voxels(self) -> List<Material> { voxels_of(@indices, @palette) }

// Returns how many voxels' worth of writes it has saved up to pay for narrowing.
pub spec fn Chunk.credit(self) -> Int { @pacer.credit }

// Returns how many more voxels have to be written before it may narrow from 1 bit to 0.
pub spec fn Chunk.wait(self) -> Int { @pacer.wait }

// Whether it's all one material, apart from a lone block at most.
pub spec fn Chunk.is_almost_uniform(self) -> Bool {
  claim every material: Material {
    count = @voxels().count_of(material)
    if count > 0 {
      result == (@material_count() == 1 or (@material_count() == 2 and count is 1 | 65_535))
    }
  } by {
    if @voxels().count_of(material) > 0 { contents.one_count_tells(@palette, @voxels(), material) }
  }

  contents.is_almost_uniform(@voxels())
}

// Whether an edit that wrote some voxels has repacked just if it had to, and paid for narrowing.
// This is what checks the pacer, so it restates README.md and mustn't call the pacer's code.
pub spec fn Chunk.is_paced(self, earlier: Chunk, voxels: Int) -> Bool {
  (width, materials) = (earlier.indices.width, @palette.live_count)
  earned = min(earlier.pacer.credit + voxels, promised.max_credit)
  was_uniform = earlier.palette.live_count == 1
  waited = if was_uniform and materials > 1 {
    promised.lone_block_wait
  } else {
    max(earlier.pacer.wait - voxels, 0)
  }

  wait = if @is_almost_uniform() { waited } else { 0 }
  keeps_bit = wait > 0 and (width == 1 or not was_uniform)
  is_sparse = if materials == 1 { width > Int(keeps_bit) } else { 4 * materials <= 1 << width }
  narrows = is_sparse and earned >= promised.narrowing_cost
  repacks = materials > 1 << width or narrows
  @repack_count == earlier.repack_count + Int(repacks)
    and @pacer.credit == earned - (if narrows { promised.narrowing_cost } else { 0 })
    and @pacer.wait == wait
    and 1 <= materials <= volume
    and @indices.width
      == if repacks { widths.after_edit(width, materials, keeps_bit) } else { width }
}

// Whether it has the fewest bits, no repacks counted and fifteen narrowings saved.
pub spec fn Chunk.is_fresh(self) -> Bool {
  1 <= @palette.live_count <= volume
    and @indices.width == widths.needed(@palette.live_count)
    and @repack_count == 0
    and @pacer.credit == promised.max_credit
    and @pacer.wait == 0
}

// Returns a chunk that's all one material.
pub fn Chunk.new(material: Material) -> Chunk {
  claim never panics
  claim result.is_fresh() and result.bits_per_voxel() == 0
  claim every voxel in result.voxels() { voxel == material }
  claim every x: X {
    every y: Y {
      every z: Z { result.get(x, y, z) == material }
    }
  }

  var palette = Palette.new()
  _ = palette.acquire(material, volume)
  indices = Packed.zeros(0)
  spec voxels = voxels_of(indices, palette)
  prove every other: Material {
    voxels.count_of(other) == if other == material { volume } else { 0 }
  }

  Chunk { indices, palette }
}

// Builds a chunk from the material at each position, at the fewest bits that they need. This packs
// once, so it's faster than setting each voxel. It asks in the order that `each` visits.
pub fn Chunk.generate<E>(material_at: fn(X, Y, Z) -> Material fails E) -> Chunk fails E {
  claim if succeeds {
    result.is_fresh() and result.bits_per_voxel() == widths.needed(result.material_count())
  }

  var building = Builder.new(), materials = [Material(0); block_size]
  for bottom in 0..size_y by tile_y {
    invariant building.voxels.size == bottom * size_x * size_z

    each_in_block(bottom, (x, y, z, at) => materials[at] = material_at(x, y, z))
    building.add(materials)
  }

  spec voxels = building.voxels
  (indices, palette) = building.finish()
  proof stand_for_one_list(indices, palette, voxels)
  Chunk { indices, palette }
}

pub inline fn Chunk.get(self, x: X, y: Y, z: Z) -> Material {
  claim never panics
  claim result == @voxels()[offset(x, y, z)]

  @palette.prefetch_materials()
  @palette.material(@indices.get(offset(x, y, z)))
}

// Puts a material in a voxel, and returns the one that was there.
pub inline fn Chunk.set(edit self, x: X, y: Y, z: Z, material: Material) -> ignorable Material {
  claim never panics except [count_repack]
  claim terminates
  claim result == (old self).get(x, y, z)
  claim @voxels() == (old self).voxels().with_item_at(offset(x, y, z), material)
  claim @material_count()
    == (old self).material_count()
      + Int((old self).voxels().count_of(material) == 0)
      - Int(@voxels().count_of(result) == 0)

  // The shortcut below makes no difference to when it repacks.
  claim @is_paced(old self, 1)

  // The rules about repacking go by `repack_count`, so no repack may go uncounted.
  claim Packed.repacked.calls.size == @repack_count - old @repack_count

  at = offset(x, y, z)
  @palette.prefetch_materials()
  @palette.prefetch_counts()
  slot = @palette.find(material) else return @set_new_material(at, material)
  spec voxels = @voxels().with_item_at(at, material)
  proof contents.one_voxel_counts(@voxels(), at, material)
  old_slot = @indices.swap(at, slot)
  previous = @palette.material(old_slot)
  @palette.retain(slot)
  has_vanished = @palette.release(old_slot)
  proof stand_for_one_list(@indices, @palette, voxels)
  if not has_vanished and @pacer.is_idle() { return previous }
  change = Change { voxels_written: 1, materials_before: @palette.live_count + Int(has_vanished) }
  _ = repack_if_due(edit @indices, edit @palette, edit @pacer, edit @repack_count, change, slot)
  proof stand_for_one_list(@indices, @palette, voxels)
  previous
}

// Puts a material in every voxel of the box between two opposite corners, which are included. It
// repacks once at most, however many materials it buries.
pub fn Chunk.fill_box(edit self, corner: (X, Y, Z), opposite: (X, Y, Z), material: Material) {
  claim never panics except [count_repack]
  claim terminates
  claim @is_paced(old self, layout.box_size(corner, opposite))
  claim Packed.repacked.calls.size == @repack_count - old @repack_count
  claim every at in 0..volume {
    @voxels()[at]
      == if is_in_box(position(at), corner, opposite) { material } else { (old self).voxels()[at] }
  }

  materials_before = @palette.live_count
  strips = layout.strips(corner, opposite)
  proof burial.strips_add_up(strips, corner, opposite)
  spec voxels = burial.filled(@voxels(), strips, material)
  proof burial.buried_are_counted(@palette, @indices, strips, @voxels())
  burial.release(edit @palette, @indices, strips)
  proof burial.only_buried_are_lost(
    @palette,
    old @palette,
    @indices,
    strips,
    (old self).voxels(),
    material,
  )
  voxels_written = u32(strips.sum(strip => strip.entry_count()))
  proof @palette.has_room(voxels, material)
  var slot = @palette.acquire(material, voxels_written)
  prove @palette.is_tally_of(voxels)
  prove every at in 0..volume {
    packed.is_covered(strips, at) or @palette.slot_of(voxels[at]) == @indices.entries()[at]
  }

  change = Change { voxels_written, materials_before }
  slot = repack_if_due(edit @indices, edit @palette, edit @pacer, edit @repack_count, change, slot)
  prove slot < 1 << @indices.width
  @indices.fill(strips, slot)
  proof stand_for_one_list(@indices, @palette, voxels)
}

// Visits every voxel, a layer at a time from the bottom, with x changing fastest. It stops at the
// first call that fails.
pub fn Chunk.each<E>(self, visit: fn(X, Y, Z, Material) fails E) fails E {
  var materials = [Material(0); block_size]
  for bottom in 0..size_y by tile_y {
    @look_up(bottom, edit materials)
    each_in_block(bottom, (x, y, z, at) => {
      // Each position comes with the material that's there.
      prove materials[at] == @voxels()[layout.index(x, y, z)]

      visit(x, y, z, materials[at])
    })
  }
}

// Returns how many voxels have a material, in constant time.
pub fn Chunk.count(self, material: Material) -> Size {
  claim never panics
  claim terminates
  claim result == @voxels().count_of(material)

  slot = @palette.find(material) else return 0
  @palette.count(slot)
}

// Returns each material in the chunk with its count, in no particular order.
pub fn Chunk.counts(self) -> Map<Material, Size> {
  claim never panics
  claim every material: Material {
    result.has(material) == @voxels().has(material)
      and (result.get(material) else 0) == @voxels().count_of(material)
  }

  claim result.size == @material_count()

  @palette.counts()
}

// Returns how many different materials the chunk has.
pub fn Chunk.material_count(self) -> Size { @palette.live_count }

pub fn Chunk.bits_per_voxel(self) -> Int { @indices.width }

// Returns the bytes in use by the indices and the palette. It leaves out the allocator's overhead,
// and any room that edits have made the palette reserve. A fresh chunk has none of that.
pub fn Chunk.byte_size(self) -> Size {
  claim result <= 8192 * @bits_per_voxel() + 20 * (1 << @bits_per_voxel()) + 136

  @indices.byte_size() + @palette.byte_size()
}

// Narrows the chunk to the fewest bits that its materials need, and drops its dead palette entries,
// unless they're few and its width is right already. That leaves no slack, so it's for a chunk that
// won't be edited for a while.
pub fn Chunk.compact(edit self) {
  claim never panics except [count_repack]
  claim terminates
  claim @voxels() == (old self).voxels()
  claim @bits_per_voxel() == widths.needed(@material_count())
  claim @pacer == old @pacer and @repack_count == old @repack_count + 1

  width = widths.needed(@palette.live_count)
  if width < @indices.width or @palette.dead_count() > max_dead_after_compact {
    repack(edit @indices, edit @palette, width)
    proof stand_for_one_list(@indices, @palette, (old self).voxels())
  }

  count_repack(edit @repack_count)
}

// Returns the chunk as bytes, in the form that README.md gives. They depend only on its voxels.
pub fn Chunk.save(self) -> List<u8> {
  claim never panics
  claim terminates
  claim is_save_of(result, @voxels())

  format.encode(Listing.of(@indices, @palette))
}

// Returns the chunk that was saved to some bytes, as if it were freshly generated. It refuses any
// bytes that `save` couldn't have written.
pub fn Chunk.load(bytes: [u8]) -> Chunk fails LoadError {
  claim never panics
  claim terminates
  claim every voxels: List<Material> {
    if is_save_of(bytes, voxels) { succeeds and result.voxels() == voxels }
  }

  claim if succeeds { is_save_of(bytes, result.voxels()) and result.is_fresh() }
  claim if fails reason { reason == format.refusal(bytes) }

  Chunk.load_translated(bytes, material => material)
}

// Loads a chunk, with today's identifier in place of each saved one. Materials that are given the
// same one become one material. `translate` is asked once for each, in ascending order, until it
// fails. It's never asked if the bytes are refused.
pub fn Chunk.load_translated<E>(bytes: [u8], translate: fn(Material) -> Material fails E) -> Chunk
    fails LoadError | E {
  match format.decode(bytes) {
    :uniform(material) => Chunk.new(translate(material))
    :mixed(mixture) => {
      materials = mixture.materials.map(material => translate(material))
      Chunk.from_indices(materials, mixture.indices)
    }
  }
}

// Builds a chunk from a mixture's indices, and the material that each stands for.
fn Chunk.from_indices(materials: [Material], listed: [u16]) -> Chunk {
  proved require listed.size == volume
  proved require every index in listed { index < materials.size }
  claim never panics
  claim result.is_fresh()
  claim every at in 0..volume {
    result.voxels()[at] == materials[listed[layout.scan_index(at)]]
  }

  (indices, palette) = listing.build(materials, listed).finish()
  Chunk { indices, palette }
}

// Stores the materials in the block that starts at a height.
inline fn Chunk.look_up(self, bottom: Y, edit materials: [Material; block_size]) {
  proved require bottom % tile_y == 0
  claim every at in 0..block_size { materials[at] == @voxels()[bottom * size_x * size_z + at] }

  @indices.look_up(offset(0, bottom, 0), @palette.materials, edit materials)
}

// The slower path of `set`, for a material that has no slot yet.
fn Chunk.set_new_material(edit self, at: Offset, material: Material) -> Material {
  proved require @voxels().count_of(material) == 0
  claim never panics except [count_repack]
  claim terminates
  claim result == (old self).voxels()[at]
    and @voxels() == (old self).voxels().with_item_at(at, material)
  claim @palette.live_count == old @palette.live_count + 1 - Int(@voxels().count_of(result) == 0)
  claim @is_paced(old self, 1)
  claim Packed.repacked.calls.size == @repack_count - old @repack_count

  spec voxels = @voxels().with_item_at(at, material)
  proof contents.one_voxel_counts(@voxels(), at, material)
  change = Change { voxels_written: 1, materials_before: @palette.live_count }
  old_slot = @indices.get(at)
  previous = @palette.material(old_slot)

  // Releasing comes first, so that the last voxel of a material can hand its slot to the new one.
  // Any repacking comes before the index is stored, since it may not fit until then.
  @palette.release(old_slot)
  proof @palette.has_room(voxels, material)
  var slot = @palette.acquire(material, 1)
  prove @palette.is_tally_of(voxels)
  slot = repack_if_due(edit @indices, edit @palette, edit @pacer, edit @repack_count, change, slot)
  _ = @indices.swap(at, slot)
  proof stand_for_one_list(@indices, @palette, voxels)
  previous
}

// Repacks if the pacer says so, once the palette has counted an edit. It's given the slot of the
// material that was written, and returns that material's slot afterward. It can't be a method,
// since a chunk's claims don't hold partway through an edit.
inline fn repack_if_due(
  edit indices: Packed,
  edit palette: Palette,
  edit pacer: Pacer,
  edit repack_count: Int,
  change: Change,
  slot: Slot,
) -> Slot {
  is_almost_uniform = contents.check_is_almost_uniform(palette, slot)
  width = pacer.next_width(change, indices.width, palette.live_count, is_almost_uniform)
  if width == indices.width { return slot }
  new_slot = refit(edit indices, edit palette, width, palette.material(slot))
  count_repack(edit repack_count)
  new_slot
}

// This is all that can panic in an edit, and only after 2^63 repacks.
inline fn count_repack(edit repack_count: Int) { repack_count += 1 }
