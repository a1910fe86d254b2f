// What a palette's links mean, and why changing them loses no slot.
//
// Each slot is ranked by when it was linked, so a chain is its bucket's slots in order of rank.
part of palette

spec data Chains {
  slots: SpecMap<Material, Slot>,
  homes: List<Int>,  // The bucket whose chain has each slot, or -1 if none does.
  ranks: List<Int>,
  clock: Int,        // No rank is above this.
  dead: List<Slot>,  // The last of these is reused first.
}

spec fn home_of(material: Material, buckets: Size) -> Int {
  opaque

  require buckets > 0
  claim 0 <= result < buckets

  Int((u64(material ^ (material >> 16)) *% 0x9e37_79b9_7f4a_7c15).mul_high(u64(buckets)))
}

spec fn Chains.is_in(self, link: Int, bucket: Int) -> Bool {
  0 <= link < @homes.size and @homes[link] == bucket
}

spec fn Chains.rank(self, slot: Int) -> Int {
  if 0 <= slot < @ranks.size { @ranks[slot] } else { 0 }
}

// This gets smaller with each step along a chain.
spec fn Chains.distance_left(self, link: u32) -> Int {
  if link == end { 0 } else { @clock + 1 - @rank(link) }
}

// Whether a link comes no later than a slot of the same chain.
spec fn Chains.leads_to(self, link: u32, slot: Int) -> Bool {
  link != end and @rank(link) <= @rank(slot)
}

// Whether a link is to a bucket's first slot above some rank, or is the end if there's none.
spec fn Chains.is_first(self, link: u32, bucket: Int, above: Int) -> Bool {
  (link == end or (@is_in(link, bucket) and @rank(link) > above)) and every slot in 0..@homes.size {
    if @homes[slot] == bucket and @rank(slot) > above { @leads_to(link, slot) }
  }
}

spec fn Chains.with_last(self, slot: Slot, home: Int) -> Chains {
  require slot < @homes.size, slot < @ranks.size

  Chains {
    ..self,
    homes: @homes.with_item_at(slot, home),
    ranks: @ranks.with_item_at(slot, @clock + 1),
    clock: @clock + 1,
  }
}

spec fn is_chained(entries: [Entry], buckets: [u32], chains: Chains) -> Bool {
  chains.homes.size == chains.ranks.size == entries.size
    and entries.size <= 1 << 16
    and buckets.size > 0
    and chains.clock >= 0
    and every bucket in 0..buckets.size { chains.is_first(buckets[bucket], bucket, 0) }
    and every slot in 0..entries.size {
      if chains.homes[slot] >= 0 {
        chains.homes[slot] < buckets.size
          and 0 < chains.rank(slot) <= chains.clock
          and chains.is_first(entries[slot].next, chains.homes[slot], chains.rank(slot))
      }
    }
    and every a in 0..entries.size {
      every b in 0..entries.size {
        if chains.homes[a] >= 0 and chains.homes[b] >= 0 and chains.rank(a) == chains.rank(b) {
          a == b
        }
      }
    }
}

// Whether each live slot is in its material's chain, and the dead ones are in a chain of their own.
spec fn Palette.is_linked(self) -> Bool {
  opaque
  dead = @chains.dead
  is_chained(@entries, @buckets, @chains)
    and every slot in 0..@entries.size {
      @chains.homes[slot]
        == if @is_live(u16(slot)) { home_of(@materials[slot], @buckets.size) } else { -1 }
    }
    and @live_count == @chains.homes.count(home => home >= 0)
    and dead.size == @entries.size - @live_count
    and every slot in dead { @chains.is_in(slot, -1) }
    and every j in 0..dead.size {
      every i in 0..j { dead[i] != dead[j] }
    }
    and every i in 0..dead.size {
      if i > 0 { @entries[dead[i]].next == dead[i - 1] } else { @entries[dead[i]].next < 1 << 16 }
    }
    and (dead.size == 0 or @first_dead == dead[dead.size - 1])
}

// Whether each link of one chain that led to `from` now leads to `to`, and nothing else changed.
spec fn is_redirected(
  entries: [Entry],
  buckets: [u32],
  chains: Chains,
  new_entries: [Entry],
  new_buckets: [u32],
  bucket: Int,
  from: u32,
  to: u32,
) -> Bool {
  new_entries.size == entries.size
    and new_buckets.size == buckets.size
    and every other in 0..buckets.size {
      new_buckets[other]
        == if other == bucket and buckets[other] == from { to } else { buckets[other] }
    }
    and every slot in 0..entries.size {
      new_entries[slot].count == entries[slot].count
        and new_entries[slot].next
          == if chains.is_in(slot, bucket) and entries[slot].next == from {
            to
          } else {
            entries[slot].next
          }
    }
}

proof fn linking_keeps_order(
  entries: [Entry],
  buckets: [u32],
  chains: Chains,
  new_entries: [Entry],
  new_buckets: [u32],
  slot: Slot,
  home: Int,
) {
  require is_chained(entries, buckets, chains),
    chains.is_in(slot, -1),
    entries[slot].next == end,
    0 <= home < buckets.size
  require is_redirected(entries, buckets, chains, new_entries, new_buckets, home, end, slot)
  claim is_chained(new_entries, new_buckets, chains.with_last(slot, home))
}

proof fn unlinking_keeps_order(
  entries: [Entry],
  buckets: [u32],
  chains: Chains,
  new_entries: [Entry],
  new_buckets: [u32],
  new_chains: Chains,
  slot: Slot,
) {
  require is_chained(entries, buckets, chains),
    slot < entries.size,
    chains.homes[slot] >= 0,
    new_entries.size == entries.size
  require new_chains.homes == chains.homes.with_item_at(slot, -1),
    new_chains.ranks == chains.ranks,
    new_chains.clock == chains.clock
  require is_redirected(
    entries,
    buckets,
    chains,
    new_entries.with_item_at(slot, entries[slot]),
    new_buckets,
    chains.homes[slot],
    slot,
    entries[slot].next,
  )
  claim is_chained(new_entries, new_buckets, new_chains)
}

pub proof fn Palette.full_has_no_dead(self) {
  require @is_valid(), @materials.size == @live_count
  claim every slot in 0..@materials.size { @slot_of(@materials[slot]) == u16(slot) }
}

pub proof fn Palette.live_slot_is_counted(self, slot: Slot) {
  require @is_valid(), @is_live(slot)
  claim @live_count > 0
}

// There's a slot to spare for any material of some voxels, if only their materials have slots.
pub proof fn Palette.has_room(self, voxels: [Material], material: Material) {
  require @is_valid(), voxels.count_of(material) > 0
  require every other: Material { @slot_of(other) is none or voxels.count_of(other) > 0 }
  claim @slot_of(material) is not none or @live_count < voxels.size

  live = range_list(0, @materials.size).filter(slot => @chains.homes[slot] >= 0)

  prove every slot in live { 0 <= slot < @materials.size and @is_live(u16(slot)) }
  pigeonhole(live, slot => @materials.get(slot) else 0, voxels)
}
