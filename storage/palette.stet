// The materials in a chunk, each in a numbered slot with a count of the voxels that use it.
//
// A slot dies when its count reaches 0, and dead slots are reused before any new one is made. So
// every slot's number is below the most materials that there have been since it was compacted.
// hash_table.stet finds a material's slot.

part hash_table, proofs/palette, proofs/trees

pub type Material = u32
pub type Slot = u16

// A live entry's links are its children in the hash table. A dead one is in no tree, so it uses
// them for the chain of dead slots. A field for that, or a variant, would take an entry from 8
// bytes to 12.
type Entry { count: u32, links: [Slot; 2] }

inline fn Entry.next_dead(self) -> Slot { @links[0] }

inline fn Entry.set_next_dead(edit self, slot: Slot) { @links[0] = slot }

pub type Palette {
  // Reads need only these, so they share as few cache lines as they can.
  pub readonly materials: List<Material>,
  entries: List<Entry>,
  buckets: List<u32>,  // The hash table's, with one or more for each entry.
  first_dead: Slot,    // This means nothing while every slot is live.
  pub readonly live_count: u32,
  dead: ProofOnly<List<Slot>>,  // The last of these is reused first.
  trees: ProofOnly<Trees>,
} where materials.size == entries.size

// Returns the live slot that has a material.
pub spec fn Palette.slot_of(self, material: Material) -> Slot? { @trees.slots.get(material) }

pub spec fn Palette.is_live(self, slot: Slot) -> Bool {
  slot < @materials.size and @slot_of(@materials[slot]) == slot
}

pub spec fn Palette.count_at(self, slot: Slot) -> Int {
  if slot < @entries.size { @entries[slot].count } else { 0 }
}

// Returns how many voxels are counted for a material.
pub spec fn Palette.tally(self, material: Material) -> Int {
  if @slot_of(material) is some(slot) { @count_at(slot) } else { 0 }
}

// Every method keeps this, but it can't be a claim on the type, as the helpers see half-made edits.
pub spec fn Palette.is_valid(self) -> Bool {
  @live_count <= @materials.size <= 1 << 16
    and @buckets.size <= max(min_buckets, 2 * @entries.size)
    and every material: Material {
      if @slot_of(material) is some(slot) {
        slot < @materials.size and @materials[slot] == material
      }
    }
    and every slot: Slot { @is_live(slot) or @count_at(slot) == 0 }
    and @is_linked()
}

// Whether no slot is live with a count of 0, as one may be just after `insert`.
pub spec fn Palette.is_settled(self) -> Bool {
  every slot: Slot { @is_live(slot) == (@count_at(slot) > 0) }
}

// Whether its counts are a fresh tally of some voxels.
pub spec fn Palette.is_tally_of(self, voxels: [Material]) -> Bool {
  @is_valid()
    and @is_settled()
    and every material: Material { @tally(material) == voxels.count_of(material) }
}

// Whether these are the slots of some voxels.
pub spec fn Palette.has_slots(self, slots: [u16], voxels: [Material]) -> Bool {
  slots.size == voxels.size and every at in 0..voxels.size { @slot_of(voxels[at]) == slots[at] }
}

// Whether this is an earlier palette, with a slot given to a material that had none.
pub spec fn Palette.is_extension(self, earlier: Palette, material: Material, slot: Slot) -> Bool {
  not earlier.is_live(slot)
    and @live_count == earlier.live_count + 1
    and @materials.size == max(earlier.materials.size, @live_count)
    and every other in 0..earlier.materials.size {
      other == slot or @materials[other] == earlier.materials[other]
    }
    and every other: Material {
      @slot_of(other) == if other == material { some(slot) } else { earlier.slot_of(other) }
    }
}

// Whether this has an earlier palette's counts, apart from one slot's.
pub spec fn Palette.has_added(self, earlier: Palette, slot: Slot, voxels: Int) -> Bool {
  every other: Slot {
    @count_at(other) == earlier.count_at(other) + if other == slot { voxels } else { 0 }
  }
}

pub spec fn Palette.has_same_slots(self, earlier: Palette) -> Bool {
  @materials == earlier.materials
    and @live_count == earlier.live_count
    and every material: Material { @slot_of(material) == earlier.slot_of(material) }
}

pub fn Palette.new() -> Palette {
  claim result.is_valid() and result.materials == []

  Palette {
    materials: [],
    entries: [],
    buckets: List.filled(min_buckets, empty),
    first_dead: 0,
    live_count: 0,
    dead: proof_only([]),
    trees: proof_only(
      Trees { slots: SpecMap<Material, Slot>(), places: [], holders: SpecMap<Int, Slot>() }
    ),
  }
}

pub inline fn Palette.material(self, slot: Slot) -> Material { @materials[slot] }

// These start to fetch the first slots, so that their cache misses overlap with the index's. A list
// may start anywhere in a cache line, so each asks for two places.
pub inline fn Palette.prefetch_materials(self) {
  @materials.prefetch(0)
  @materials.prefetch(10)
}

pub inline fn Palette.prefetch_counts(self) {
  @entries.prefetch(0)
  @entries.prefetch(7)
}

pub fn Palette.count(self, slot: Slot) -> Size { @entries[slot].count }

pub fn Palette.dead_count(self) -> Size { @entries.size - @live_count }

// Returns the slot of a material that's in use.
pub inline fn Palette.find(self, material: Material) -> Slot? {
  proved require @is_valid()
  claim result == @slot_of(material)
  claim never panics

  @search(material).slot
}

// Counts more voxels of a material, and returns its slot, which it's given if it had none.
pub inline fn Palette.acquire(edit self, material: Material, voxels: u32) -> Slot {
  require voxels > 0
  proved require @is_valid()
  proved require @tally(material) + voxels <= u32.max_value()
  proved require @slot_of(material) is not none or @live_count < 1 << 16
  claim never panics
  claim @is_valid() and @slot_of(material) == result and @has_added(old self, result, voxels)
  claim if (old self).slot_of(material) is none {
    @is_extension(old self, material, result)
  } else {
    @has_same_slots(old self)
  }

  slot = @find(material) else return @insert(material, voxels)
  @retain(slot, voxels)
  slot
}

// Counts more voxels in a live slot.
pub inline fn Palette.retain(edit self, slot: Slot, voxels: u32 = 1) {
  proved require @is_valid() and @is_live(slot)
  proved require @count_at(slot) + voxels <= u32.max_value()
  claim never panics
  claim @is_valid() and @has_same_slots(old self) and @has_added(old self, slot, voxels)

  @entries[slot].count += voxels
}

// Counts fewer voxels in a slot, and returns whether it died.
pub inline fn Palette.release(edit self, slot: Slot, voxels: u32 = 1) -> ignorable Bool {
  require voxels > 0
  proved require @is_valid()
  proved require voxels <= @count_at(slot)
  claim never panics
  claim @is_valid() and (old self).is_live(slot) and @has_added(old self, slot, -Int(voxels))
  claim result == (@count_at(slot) == 0) and @live_count == old @live_count - Int(result)
  claim @materials == old @materials
  claim every material: Material {
    @slot_of(material)
      == if result and material == @materials[slot] { none } else { (old self).slot_of(material) }
  }

  @entries[slot].count -= voxels
  if @entries[slot].count > 0 { return false }
  @retire(slot)
  true
}

// Returns the count of each material that's in use.
pub fn Palette.counts(self) -> Map<Material, Size> {
  proved require @is_valid() and @is_settled()
  claim every material: Material {
    (result.get(material) else 0) == @tally(material)
      and result.has(material) == (@tally(material) > 0)
  }

  claim result.size == @live_count

  var counts = Map<Material, Size>()
  counts.reserve(@live_count)
  for slot, entry in @entries {
    invariant counts.size == @trees.places[..slot].count(place => place >= 0)
    invariant every material: Material {
      if @slot_of(material) is some(found) and found < slot {
        counts.has(material) and counts[material] == @count_at(found)
      } else {
        not counts.has(material)
      }
    }

    prove (entry.count > 0) == @is_live(u16(slot))
    if entry.count > 0 { counts[@materials[slot]] = entry.count }
  }

  counts
}

pub fn Palette.byte_size(self) -> Size {
  claim if @is_valid() { result <= 128 + 20 * @materials.size }

  12 * @entries.size + 4 * @buckets.size
}

// Makes room for the most materials that there can be, so that its lists never have to move.
pub fn Palette.reserve_all(edit self) {
  claim never panics
  claim identical(self, old self)

  @materials.reserve_exact((1 << 16) - @materials.size)
  @entries.reserve_exact((1 << 16) - @entries.size)
  @buckets.reserve_exact((1 << 16) - @buckets.size)
}

// Drops the dead slots, and returns the new number of each old slot. A dead one's is 0.
pub fn Palette.compact(edit self) -> List<Slot> {
  proved require @is_valid() and @is_settled()
  claim never panics
  claim every slot in result { slot < max(@live_count, 1) }
  claim @is_valid() and @is_settled() and @materials.size == @live_count == old @live_count
  claim every material: Material { @tally(material) == (old self).tally(material) }
  claim result.size == old @materials.size
  claim every material: Material {
    if (old self).slot_of(material) is some(slot) { @slot_of(material) == result[slot] }
  }

  previous = replace(edit self, Palette.new())
  @entries.reserve_exact(previous.live_count)
  @materials.reserve_exact(previous.live_count)
  var renumbered = List.filled(previous.entries.size, Slot(0))
  for slot, entry in previous.entries {
    invariant @materials.size
      == @live_count
      == previous.trees.places[..slot].count(place => place >= 0)
    invariant every material: Material {
      if previous.slot_of(material) is some(was) and was < slot {
        @slot_of(material) == renumbered[was] and @tally(material) == previous.tally(material)
      } else {
        @slot_of(material) is none
      }
    }

    if entry.count > 0 {
      renumbered[slot] = @insert(previous.materials[slot], entry.count)
    }
  }

  renumbered
}

// Gives a slot to a material that has none. If its count starts at 0, the caller has to add to it.
pub fn Palette.insert(edit self, material: Material, count: u32) -> Slot {
  proved require @is_valid() and @slot_of(material) is none
  proved require @live_count < 1 << 16
  claim never panics
  claim @is_valid()
    and @is_extension(old self, material, result)
    and @has_added(old self, result, count)

  entry = Entry { count, links: [0, 0] }
  var slot = @first_dead
  if @live_count == @entries.size {
    if @entries.size == @buckets.size { @double_buckets() }
    slot = u16(@entries.size)
    @entries.push(entry)
    @materials.push(material)
    @trees = proof_only(Trees { ..@trees, places: @trees.places + [-1] })
  } else {
    @first_dead = @entries[slot].next_dead()
    @dead = proof_only(@dead[..@dead.size - 1])
    @entries[slot] = entry
    @materials[slot] = material
  }

  @trees = proof_only(Trees { ..@trees, slots: @trees.slots.with_entry(material, slot) })
  @link(slot)
  @live_count += 1
  slot
}

// Moves a slot from the hash table to the chain of dead slots.
fn Palette.retire(edit self, slot: Slot) {
  proved require @is_valid() and @is_live(slot) and @count_at(slot) == 0
  claim never panics
  claim @is_valid() and @has_added(old self, slot, 0) and @live_count == old @live_count - 1
  claim @materials == old @materials
    and @trees.slots == (old @trees).slots.without(@materials[slot])

  @unlink(slot)
  @trees = proof_only(Trees { ..@trees, slots: @trees.slots.without(@materials[slot]) })
  @entries[slot].set_next_dead(@first_dead)
  @first_dead = slot
  @dead = proof_only(@dead + [slot])
  @live_count -= 1
}
