// The materials in a chunk, each in a numbered slot with a count of the voxels that use it.
//
// A slot dies when its count reaches 0, and dead slots are reused before any new one is made. So
// every slot's number is below the most materials that there have been since it was compacted.

part proofs/chains

import cost

pub type Material = u32
pub type Slot = u16

// A link is a slot's number, or this at the end of a chain.
const end: u32 = 0xffff_ffff

// With this many buckets, the few materials of a typical chunk seldom share one.
const min_buckets = 32

// No walk through the hash table may take more steps than this, whatever the identifiers are.
pub const max_walk = 33

// A live entry's `next` leads along its bucket's chain, and a dead one's to another dead entry.
type Entry { count: u32, next: u32 }

pub type Palette {
  // Reads need only these, so they share as few cache lines as they can.
  pub readonly materials: List<Material>,
  entries: List<Entry>,
  buckets: List<u32>,  // A hash table of the live entries, with a bucket or more for each entry.
  first_dead: Slot,    // This means nothing while every slot is live.
  pub readonly live_count: u32,
  chains: ProofOnly<Chains>,
} where materials.size == entries.size

// Returns the live slot that has a material.
pub spec fn Palette.slot_of(self, material: Material) -> Slot? { @chains.slots.get(material) }

pub spec fn Palette.is_live(self, slot: Slot) -> Bool {
  slot < @materials.size and @slot_of(@materials[slot]) == slot
}

pub spec fn Palette.count_at(self, slot: Slot) -> Int {
  if slot < @entries.size { @entries[slot].count } else { 0 }
}

// Returns how many voxels are counted for a material.
pub spec fn Palette.tally(self, material: Material) -> Int {
  if @slot_of(material) is some(slot) { @count_at(slot) } else { 0 }
}

// Every method keeps this, but it can't be a claim on the type, as the helpers see half-made edits.
pub spec fn Palette.is_valid(self) -> Bool {
  @live_count <= @materials.size <= 1 << 16
    and @buckets.size <= max(min_buckets, 2 * @entries.size)
    and every material: Material {
      if @slot_of(material) is some(slot) {
        slot < @materials.size and @materials[slot] == material
      }
    }
    and every slot: Slot { @is_live(slot) or @count_at(slot) == 0 }
    and @is_linked()
}

// Whether no slot is live with a count of 0, as one may be just after `insert`.
pub spec fn Palette.is_settled(self) -> Bool {
  every slot: Slot { @is_live(slot) == (@count_at(slot) > 0) }
}

// Whether its counts are a fresh tally of some voxels.
pub spec fn Palette.is_tally_of(self, voxels: [Material]) -> Bool {
  @is_valid()
    and @is_settled()
    and every material: Material { @tally(material) == voxels.count_of(material) }
}

// Whether these are the slots of some voxels.
pub spec fn Palette.has_slots(self, slots: [u16], voxels: [Material]) -> Bool {
  slots.size == voxels.size and every at in 0..voxels.size { @slot_of(voxels[at]) == slots[at] }
}

// Whether this is an earlier palette, with a slot given to a material that had none.
pub spec fn Palette.is_extension(self, earlier: Palette, material: Material, slot: Slot) -> Bool {
  not earlier.is_live(slot)
    and @live_count == earlier.live_count + 1
    and @materials.size == max(earlier.materials.size, @live_count)
    and every other in 0..earlier.materials.size {
      other == slot or @materials[other] == earlier.materials[other]
    }
    and every other: Material {
      @slot_of(other) == if other == material { some(slot) } else { earlier.slot_of(other) }
    }
}

// Whether this has an earlier palette's counts, apart from one slot's.
pub spec fn Palette.has_added(self, earlier: Palette, slot: Slot, voxels: Int) -> Bool {
  every other: Slot {
    @count_at(other) == earlier.count_at(other) + if other == slot { voxels } else { 0 }
  }
}

pub spec fn Palette.has_same_slots(self, earlier: Palette) -> Bool {
  @materials == earlier.materials
    and @live_count == earlier.live_count
    and every material: Material { @slot_of(material) == earlier.slot_of(material) }
}

pub fn Palette.new() -> Palette {
  claim result.is_valid() and result.materials == []

  Palette {
    materials: [],
    entries: [],
    buckets: List.filled(min_buckets, end),
    first_dead: 0,
    live_count: 0,
    chains: proof_only(
      Chains { slots: SpecMap<Material, Slot>(), homes: [], ranks: [], clock: 0, dead: [] }
    ),
  }
}

pub inline fn Palette.material(self, slot: Slot) -> Material { @materials[slot] }

// These start to fetch the first slots, so that their cache misses overlap with the index's. A list
// may start anywhere in a cache line, so each asks for two places.
pub inline fn Palette.prefetch_materials(self) {
  @materials.prefetch(0)
  @materials.prefetch(10)
}

pub inline fn Palette.prefetch_counts(self) {
  @entries.prefetch(0)
  @entries.prefetch(7)
}

pub fn Palette.count(self, slot: Slot) -> Size { @entries[slot].count }

pub fn Palette.dead_count(self) -> Size { @entries.size - @live_count }

// Returns the slot of a material that's in use.
pub inline fn Palette.find(self, material: Material) -> Slot? {
  proved require @is_valid()
  claim result == @slot_of(material)
  claim never panics
  claim cost.steps() <= max_walk

  var link = @buckets[@bucket_of(material)]
  spec home = home_of(material, @buckets.size)
  while link != end {
    decreases @chains.distance_left(link)
    invariant link == end or @chains.is_in(link, home)
    invariant if @slot_of(material) is some(slot) { @chains.leads_to(link, slot) }

    if @materials[link] == material { return u16(link) }
    link = @entries[link].next
  }

  none
}

// Counts more voxels of a material, and returns its slot, which it's given if it had none.
pub inline fn Palette.acquire(edit self, material: Material, voxels: u32) -> Slot {
  require voxels > 0
  proved require @is_valid()
  proved require @tally(material) + voxels <= u32.max_value()
  proved require @slot_of(material) is not none or @live_count < 1 << 16
  claim never panics
  claim @is_valid() and @slot_of(material) == result and @has_added(old self, result, voxels)
  claim if (old self).slot_of(material) is none {
    @is_extension(old self, material, result)
  } else {
    @has_same_slots(old self)
  }

  slot = @find(material) else return @insert(material, voxels)
  @retain(slot, voxels)
  slot
}

// Counts more voxels in a live slot.
pub inline fn Palette.retain(edit self, slot: Slot, voxels: u32 = 1) {
  proved require @is_valid() and @is_live(slot)
  proved require @count_at(slot) + voxels <= u32.max_value()
  claim never panics
  claim @is_valid() and @has_same_slots(old self) and @has_added(old self, slot, voxels)

  @entries[slot].count += voxels
}

// Counts fewer voxels in a slot, and returns whether it died.
pub inline fn Palette.release(edit self, slot: Slot, voxels: u32 = 1) -> ignorable Bool {
  require voxels > 0
  proved require @is_valid()
  proved require voxels <= @count_at(slot)
  claim never panics
  claim @is_valid() and (old self).is_live(slot) and @has_added(old self, slot, -Int(voxels))
  claim result == (@count_at(slot) == 0) and @live_count == old @live_count - Int(result)
  claim @materials == old @materials
  claim every material: Material {
    @slot_of(material)
      == if result and material == @materials[slot] { none } else { (old self).slot_of(material) }
  }

  @entries[slot].count -= voxels
  if @entries[slot].count > 0 { return false }
  @retire(slot)
  true
}

// Returns the count of each material that's in use.
pub fn Palette.counts(self) -> Map<Material, Size> {
  proved require @is_valid() and @is_settled()
  claim every material: Material {
    (result.get(material) else 0) == @tally(material)
      and result.has(material) == (@tally(material) > 0)
  }

  claim result.size == @live_count

  var counts = Map<Material, Size>()
  counts.reserve(@live_count)
  for slot, entry in @entries {
    invariant counts.size == @chains.homes[..slot].count(home => home >= 0)
    invariant every material: Material {
      if @slot_of(material) is some(found) and found < slot {
        counts.has(material) and counts[material] == @count_at(found)
      } else {
        not counts.has(material)
      }
    }

    prove (entry.count > 0) == @is_live(u16(slot))
    if entry.count > 0 { counts[@materials[slot]] = entry.count }
  }

  counts
}

pub fn Palette.byte_size(self) -> Size {
  claim if @is_valid() { result <= 128 + 20 * @materials.size }

  12 * @entries.size + 4 * @buckets.size
}

// Drops the dead slots, and returns the new number of each old slot. A dead one's is 0.
pub fn Palette.compact(edit self) -> List<Slot> {
  proved require @is_valid() and @is_settled()
  claim never panics
  claim every slot in result { slot < max(@live_count, 1) }
  claim @is_valid() and @is_settled() and @materials.size == @live_count == old @live_count
  claim every material: Material { @tally(material) == (old self).tally(material) }
  claim result.size == old @materials.size
  claim every material: Material {
    if (old self).slot_of(material) is some(slot) { @slot_of(material) == result[slot] }
  }

  previous = replace(edit self, Palette.new())
  @entries.reserve_exact(previous.live_count)
  @materials.reserve_exact(previous.live_count)
  var renumbered = List.filled(previous.entries.size, Slot(0))
  for slot, entry in previous.entries {
    invariant @materials.size
      == @live_count
      == previous.chains.homes[..slot].count(home => home >= 0)
    invariant every material: Material {
      if previous.slot_of(material) is some(was) and was < slot {
        @slot_of(material) == renumbered[was] and @tally(material) == previous.tally(material)
      } else {
        @slot_of(material) is none
      }
    }

    if entry.count > 0 {
      renumbered[slot] = @insert(previous.materials[slot], entry.count)
    }
  }

  renumbered
}

// Gives a slot to a material that has none. If its count starts at 0, the caller has to add to it.
pub fn Palette.insert(edit self, material: Material, count: u32) -> Slot {
  proved require @is_valid() and @slot_of(material) is none
  proved require @live_count < 1 << 16
  claim never panics
  claim @is_valid()
    and @is_extension(old self, material, result)
    and @has_added(old self, result, count)

  entry = Entry { count, next: end }
  var slot = @first_dead
  if @live_count == @entries.size {
    if @entries.size == @buckets.size { @double_buckets() }
    slot = u16(@entries.size)
    @entries.push(entry)
    @materials.push(material)
    @chains =
      proof_only(Chains { ..@chains, homes: @chains.homes + [-1], ranks: @chains.ranks + [0] })
  } else {
    @first_dead = u16(@entries[slot].next)
    @entries[slot] = entry
    @materials[slot] = material
    @chains = proof_only(Chains { ..@chains, dead: @chains.dead[..@chains.dead.size - 1] })
  }

  @link(slot)
  @live_count += 1
  @chains = proof_only(Chains { ..@chains, slots: @chains.slots.with_entry(material, slot) })
  slot
}

// Moves a slot from its bucket's chain to the chain of dead slots.
fn Palette.retire(edit self, slot: Slot) {
  proved require @is_valid() and @is_live(slot) and @count_at(slot) == 0
  claim never panics
  claim cost.steps() <= 3 * max_walk
  claim @is_valid() and @has_added(old self, slot, 0) and @live_count == old @live_count - 1
  claim @materials == old @materials
    and @chains.slots == (old @chains).slots.without(@materials[slot])

  @redirect(@bucket_of(@materials[slot]), slot, @entries[slot].next)
  @entries[slot].next = replace(edit @first_dead, slot)
  @live_count -= 1
  @chains = proof_only(
    Chains {
      ..@chains,
      slots: @chains.slots.without(@materials[slot]),
      homes: @chains.homes.with_item_at(slot, -1),
      dead: @chains.dead + [slot],
    }
  )
  proof unlinking_keeps_order(
    old @entries,
    old @buckets,
    old @chains,
    @entries,
    @buckets,
    @chains,
    slot,
  )
}

fn Palette.double_buckets(edit self) {
  require @live_count == @entries.size, @entries.size == @buckets.size
  proved require @is_valid()
  claim @is_valid() and @has_same_slots(old self) and @has_added(old self, 0, 0)
  claim @buckets.size == 2 * old @buckets.size

  prove every home in @chains.homes { home >= 0 }
  @buckets = List.filled(2 * @buckets.size, end)
  @chains = proof_only(Chains { ..@chains, homes: @chains.homes.map(_ => -1) })
  for slot in 0..@entries.size {
    invariant is_chained(@entries, @buckets, @chains) and @buckets.size == 2 * old @buckets.size
    invariant @has_same_slots(old self) and @has_added(old self, 0, 0) and @chains.dead == []
    invariant every other, home in @chains.homes {
      home == if other < slot { home_of(@materials[other], @buckets.size) } else { -1 }
    }

    @link(u16(slot))
  }

  prove every home in @chains.homes { home >= 0 }
}

// A slot goes at the end of its chain, so that a chunk's long-lived materials are found first.
fn Palette.link(edit self, slot: Slot) {
  proved require is_chained(@entries, @buckets, @chains)
    and slot < @entries.size
    and @chains.homes[slot] == -1
  claim cost.steps() <= max_walk
  claim is_chained(@entries, @buckets, @chains) and @buckets.size == old @buckets.size
  claim @materials == old @materials
    and @live_count == old @live_count
    and @first_dead == old @first_dead
  claim @chains == (old @chains).with_last(slot, home_of(@materials[slot], @buckets.size))
  claim every other, entry in @entries {
    entry.count == (old @entries)[other].count
      and (@chains.homes[other] >= 0 or entry.next == (old @entries)[other].next)
  }

  @entries[slot].next = end
  spec unlinked = @entries
  @redirect(@bucket_of(@materials[slot]), end, slot)
  spec home = home_of(@materials[slot], @buckets.size)
  proof linking_keeps_order(unlinked, old @buckets, @chains, @entries, @buckets, slot, home)
  @chains = proof_only(@chains.with_last(slot, home))
}

// Changes the link in a bucket's chain that leads to `from`.
fn Palette.redirect(edit self, bucket: Int, from: u32, to: u32) {
  proved require is_chained(@entries, @buckets, @chains) and 0 <= bucket < @buckets.size
  proved require from == end or @chains.is_in(from, bucket)
  claim never panics
  claim is_redirected(old @entries, old @buckets, @chains, @entries, @buckets, bucket, from, to)
  claim @materials == old @materials
    and @live_count == old @live_count
    and @first_dead == old @first_dead
    and @chains == old @chains

  var link = @buckets[bucket]
  if link == from {
    @buckets[bucket] = to
  } else {
    while @entries[link].next != from {
      decreases @chains.distance_left(link)
      invariant @chains.is_in(link, bucket)
        and (from == end or @chains.rank(link) < @chains.rank(from))

      link = @entries[link].next
    }

    @entries[link].next = to
  }
}

// Fibonacci hashing, which spreads consecutive identifiers evenly. Without the fold, those that
// differ only in their high half would cluster.
inline fn Palette.bucket_of(self, material: Material) -> Int {
  proved require @buckets.size > 0
  claim result == home_of(material, @buckets.size)

  folded = material ^ (material >> 16)
  Int((u64(folded) *% 0x9e37_79b9_7f4a_7c15).mul_high(u64(@buckets.size)))
}
