// The rules in NOTES.md, as laws about the calls that a game makes. This file is only here for its
// proofs, so the package's users can't import it.
import ./saving/format { is_save_of }
import ./storage/contents
import ./storage/layout { is_in_box, offset, position }
import ./storage/promised
import ./storage/widths
import ./terrain { Chunk, Material, X, Y, Z, volume }

pub type Position = (X, Y, Z)
pub type Edit = set(Position, Material) | fill(Position, Position, Material) | compact

// Returns the material that some edits last put at a position.
spec fn last_put(edits: [Edit], at: Position, at_first: Material) -> Material {
  last = edits.last() else return at_first
  if last is :set(target, material) and target == at { return material }
  if last is :fill(a, b, material) and is_in_box(at, a, b) { return material }
  last_put(edits[..edits.size - 1], at, at_first)
}

// After any edits, each voxel has what was last put there, and one that they missed is unchanged.
pub fn read_after_edits(take chunk: Chunk, edits: [Edit], at: Position) -> Material {
  claim result == last_put(edits, at, (old chunk).get(at.0, at.1, at.2))

  spec index = offset(at.0, at.1, at.2)
  for done, change in edits {
    invariant chunk.voxels()[index] == last_put(edits[..done], at, (old chunk).voxels()[index])

    match change {
      :set((x, y, z), material) => _ = chunk.set(x, y, z, material)
      :fill(corner, opposite, material) => chunk.fill_box(corner, opposite, material)
      :compact => chunk.compact()
    }
  }

  chunk.get(at.0, at.1, at.2)
}

// A chunk's counts are of `voxels()`, and that has each position's material once and nothing else.
pub proof fn voxels_are_what_get_reads(chunk: Chunk, at: Int) {
  require 0 <= at < volume

  spec (x, y, z) = (position(at).0, position(at).1, position(at).2)
  claim chunk.voxels().size == volume and offset(x, y, z) == at
  claim chunk.voxels()[at] == chunk.get(x, y, z)
}

// However often a voxel is changed and changed back, the chunk repacks at most twice.
pub fn place_and_mine(edit chunk: Chunk, at: Position, block: Material, rounds: Size) {
  claim chunk.repack_count <= old chunk.repack_count + 2
  claim chunk.voxels() == (old chunk).voxels()

  (x, y, z) = at
  spec mined = chunk.material_count()
  spec ground = chunk.get(x, y, z)
  spec placed = mined
    + Int(chunk.voxels().count_of(block) == 0)
    - Int(ground != block and chunk.voxels().count_of(ground) == 1)
  for _ in 0..rounds {
    invariant chunk.voxels() == (old chunk).voxels() and chunk.material_count() == mined
    invariant chunk.repack_count
        + repacks_left(chunk.bits_per_voxel(), placed, mined, chunk.wait() > 1)
      <= old chunk.repack_count + 2

    proof repacking_makes_progress(chunk.bits_per_voxel(), placed, mined, chunk.wait() > 1)
    previous = chunk.set(x, y, z, block)
    prove chunk.material_count() == placed
    proof repacking_makes_progress(chunk.bits_per_voxel(), mined, placed, chunk.wait() > 1)
    chunk.set(x, y, z, previous)
    prove chunk.voxels() == (old chunk).voxels()
  }
}

// Returns the most repacks to come, in a chunk that goes to and fro between `next` and `now`
// materials.
spec fn repacks_left(width: Int, next: Int, now: Int, is_waiting: Bool) -> Int {
  require 0 <= width <= 16

  // A lone block that isn't being waited for can take the chunk to 0 bits and back, once.
  if (next, now) == (1, 2) and not is_waiting { return 2 }
  if (next, now) == (1, 1) { return Int(width > 0) }
  Int(not ((1 << width) / 4 < next <= 1 << width)) + Int(not ((1 << width) / 4 < now <= 1 << width))
}

proof fn repacking_makes_progress(width: Int, next: Int, now: Int, is_waiting: Bool) {
  require 0 <= width <= 16, -1 <= next - now <= 1, now >= 1

  spec places = (next, now) == (2, 1)
  spec keeps_bit = is_waiting and (width == 1 or now > 1)
  claim repacks_left(width, now, next, places) <= repacks_left(width, next, now, is_waiting)
  claim if 1 <= next <= volume and not widths.suits(width, next, keeps_bit) {
    repacks_left(widths.after_edit(width, next, keeps_bit), now, next, places)
      < repacks_left(width, next, now, is_waiting)
  }
}

// Whether an edit writes the ground's material everywhere but at one position.
spec fn keeps_ground(change: Edit, at: Position, ground: Material) -> Bool {
  match change {
    :set(target, material) => material == ground or target == at
    :fill(corner, opposite, material) => material == ground or corner == opposite == at
    :compact => false
  }
}

spec fn voxels_written(edits: [Edit]) -> Int {
  edits.sum(change => if change is :fill(a, b, _) { layout.box_size(a, b) } else { 1 })
}

// Once a lone block is placed, nothing that leaves it alone in its chunk repacks for 4,095 voxels:
// not changing it, mining it, putting it back or clearing around it. That ends at 1 bit, where
// placing the next one doesn't repack either.
pub fn tend_lone_block(edit chunk: Chunk, at: Position, block: Material, edits: [Edit]) {
  proved require chunk.material_count() == 1 and chunk.bits_per_voxel() <= 1
  proved require block != chunk.get(at.0, at.1, at.2)
  proved require voxels_written(edits) < promised.lone_block_wait
  proved require every change in edits { keeps_ground(change, at, chunk.get(at.0, at.1, at.2)) }
  claim chunk.bits_per_voxel() == 1
  claim chunk.repack_count == old chunk.repack_count + Int((old chunk).bits_per_voxel() == 0)

  spec (index, ground) = (offset(at.0, at.1, at.2), chunk.get(at.0, at.1, at.2))
  proof one_material_is_everywhere(chunk, ground)
  prove every other in 0..volume { position(other) != at or other == index } by {
    voxels_are_what_get_reads(chunk, other)
  }

  chunk.set(at.0, at.1, at.2, block)
  proof ground_makes_almost_uniform(chunk, index, ground)
  prove chunk.material_count() == 2
  for done, change in edits {
    invariant is_ground_but_at(chunk.voxels(), index, ground)
    invariant chunk.wait() >= promised.lone_block_wait - voxels_written(edits[..done])
    invariant chunk.bits_per_voxel() == 1
    invariant chunk.repack_count == old chunk.repack_count + Int((old chunk).bits_per_voxel() == 0)

    prove voxels_written(edits[..done + 1]) <= voxels_written(edits)
    match change {
      :set((x, y, z), material) => _ = chunk.set(x, y, z, material)
      :fill(corner, opposite, material) => chunk.fill_box(corner, opposite, material)
      :compact => chunk.compact()
    }

    proof ground_makes_almost_uniform(chunk, index, ground)
  }
}

spec fn is_ground_but_at(voxels: [Material], index: Int, ground: Material) -> Bool {
  every other in 0..voxels.size { other == index or voxels[other] == ground }
}

proof fn one_material_is_everywhere(chunk: Chunk, ground: Material) {
  require chunk.material_count() == 1, chunk.voxels().has(ground)
  claim every voxel in chunk.voxels() { voxel == ground }
}

proof fn ground_makes_almost_uniform(chunk: Chunk, index: Int, ground: Material) {
  require 0 <= index < volume, is_ground_but_at(chunk.voxels(), index, ground)
  claim chunk.is_almost_uniform() and chunk.material_count() <= 2
  claim chunk.voxels().count_of(ground) >= volume - 1

  contents.uniform_counts(chunk.voxels().with_item_at(index, ground), ground, ground)
}

// However a chunk was left, 4,096 writes that change nothing bring it to within a bit of what its
// materials need, and to 0 bits if it has just one.
pub fn wait_for_narrowing(edit chunk: Chunk, at: Position) {
  claim chunk.bits_per_voxel() <= widths.needed(chunk.material_count()) + 1
  claim if chunk.material_count() == 1 { chunk.bits_per_voxel() == 0 }

  (x, y, z) = at
  for writes in 0..promised.writes_to_settle {
    invariant widths.suits(chunk.bits_per_voxel(), chunk.material_count(), false)
      or chunk.credit() >= writes
    invariant chunk.wait() <= promised.lone_block_wait - writes

    chunk.set(x, y, z, chunk.get(x, y, z))
  }
}

// A chunk at 0 bits is tiny, and has one material, which every voxel reads back as.
pub proof fn no_bits_means_one_material(chunk: Chunk, x: X, y: Y, z: Z) {
  require chunk.bits_per_voxel() == 0
  claim chunk.material_count() == 1 and chunk.byte_size() <= 256
  claim chunk.get(x, y, z) == chunk.get(0, 0, 0) and chunk.count(chunk.get(0, 0, 0)) == volume
}

// A fill that leaves one material gives back all of a chunk's bits in one repack, if it can pay and
// any wait for a lone block is over.
pub fn fill_to_one_material(
  edit chunk: Chunk,
  corner: Position,
  opposite: Position,
  material: Material,
) {
  claim if chunk.material_count() == 1
      and (old chunk).credit() + layout.box_size(corner, opposite) >= promised.narrowing_cost
      and (old chunk).wait() <= layout.box_size(corner, opposite) {
    chunk.bits_per_voxel() == 0
      and chunk.repack_count == old chunk.repack_count + Int((old chunk).bits_per_voxel() > 0)
  }

  chunk.fill_box(corner, opposite, material)
}

// So does mining its last odd voxel.
pub fn dig_to_one_material(edit chunk: Chunk, at: Position, material: Material) {
  claim if chunk.material_count() == 1
      and (old chunk).credit() + 1 >= promised.narrowing_cost
      and (old chunk).wait() <= 1 {
    chunk.bits_per_voxel() == 0
      and chunk.repack_count == old chunk.repack_count + Int((old chunk).bits_per_voxel() > 0)
  }

  chunk.set(at.0, at.1, at.2, material)
}

// Any materials can be generated with no panic. The claim isn't on `generate` or `each` itself,
// since there it would demand the same of every caller's closure.
pub fn generate_any(materials: [Material]) -> Chunk {
  require materials.size == volume
  claim never panics

  Chunk.generate((x, y, z) => materials[offset(x, y, z)])
}

// Any chunk can be visited with no panic.
pub fn visit_any(chunk: Chunk) {
  claim never panics

  chunk.each((_, _, _, _) => {})
}

// A saved chunk loads back with every voxel as it was, and so with the same counts.
pub fn save_and_load(chunk: Chunk) -> Chunk {
  claim succeeds and result.voxels() == chunk.voxels()

  Chunk.load(chunk.save())
}

// Chunks with the same voxels save to the same bytes, whatever lies behind them.
pub fn save_both(a: Chunk, b: Chunk) -> Bool {
  proved require a.voxels() == b.voxels()
  claim result

  (first, second) = (a.save(), b.save())
  proof format.only_one_save(first, second, a.voxels())
  first == second
}

// Any bytes that load are just what saving writes for that chunk.
pub fn load_and_save(bytes: [u8]) -> List<u8> {
  claim if succeeds { result == bytes }

  chunk = Chunk.load(bytes)
  saved = chunk.save()
  proof format.only_one_save(saved, bytes, chunk.voxels())
  saved
}

pub data Dropped { material: Material }

// No bytes make a translated load panic or hang. A table stands for any translation, as claims on
// `load_translated` would bind every caller's closure.
pub fn translate_any(bytes: [u8], today: Map<Material, Material>) -> Chunk {
  claim never panics
  claim terminates
  claim if succeeds { result.is_fresh() }

  Chunk.load_translated(bytes, material => today.get(material) else fail Dropped { material })
}

// A translated load accepts no bytes that a plain one refuses.
pub fn translate_and_load(bytes: [u8], today: Map<Material, Material>) {
  claim succeeds

  _ = Chunk.load_translated(bytes, id => today.get(id) else fail Dropped { material: id }) catch _ {
    return
  }

  _ = Chunk.load(bytes)
}

// Each voxel is translated once, and a save only fails to load if one of its materials is dropped.
pub fn save_and_translate(chunk: Chunk, today: Map<Material, Material>) -> Chunk {
  claim if succeeds {
    every at in 0..volume { today.get(chunk.voxels()[at]) == result.voxels()[at] }
  } else {
    fails Dropped { material } and chunk.voxels().has(material) and not today.has(material)
  }

  bytes = chunk.save()
  Chunk.load_translated(bytes, material => today.get(material) else fail Dropped { material })
}
