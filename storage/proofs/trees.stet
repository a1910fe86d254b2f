// What a palette's links mean, and why a search that follows them misses no slot.
//
// Each place where a slot could hang has a number, as in a binary heap. The buckets come first, and
// then the two children of each place in turn.
part of palette

spec data Trees {
  slots: SpecMap<Material, Slot>,
  places: List<Int>,            // Where each slot hangs, or -1 if it's in no tree.
  holders: SpecMap<Int, Slot>,  // The slot at each place that has one.
}

spec fn Trees.has(self, slot: Int) -> Bool { 0 <= slot < @places.size and @places[slot] >= 0 }

// A SpecMap's key has to fit in 64 bits. The package's own proofs would pass without that limit,
// but those of a game that adds it wouldn't.
spec fn Trees.with_slot(self, slot: Slot, place: Int) -> Trees {
  require slot < @places.size, 0 <= place <= Int.max_value()

  Trees {
    ..self,
    places: @places.with_item_at(slot, place),
    holders: @holders.with_entry(place, slot),
  }
}

spec fn Trees.without(self, slot: Slot) -> Trees {
  require slot < @places.size

  Trees { ..self, places: @places.with_item_at(slot, -1), holders: @holders.without(@places[slot]) }
}

spec fn home_of(material: Material, buckets: Size) -> Int {
  opaque

  require buckets > 0
  claim 0 <= result < buckets

  Int((u64(material ^ (material >> 16)) *% 0x9e37_79b9_7f4a_7c15).mul_high(u64(buckets)))
}

spec fn child_of(place: Int, side: Int, buckets: Size) -> Int { buckets + 2 * place + side }

spec fn parent_of(place: Int, buckets: Size) -> Int { (place - buckets) / 2 }

spec fn depth_of(place: Int, buckets: Size) -> Int {
  decreases max(place, 0)
  require buckets > 0
  claim result >= 0 and (result == 0) == (place < buckets)

  if place < buckets { 0 } else { 1 + depth_of(parent_of(place, buckets), buckets) }
}

// Whether a search for a material would come to a place, if it went far enough.
spec fn is_on_path(place: Int, material: Material, buckets: Size) -> Bool {
  decreases max(place, 0)
  require buckets > 0
  claim if result { place >= 0 and depth_of(place, buckets) <= 32 }

  if place < buckets { return place == home_of(material, buckets) }
  parent = parent_of(place, buckets)
  depth = depth_of(parent, buckets)
  depth < 32
    and is_on_path(parent, material, buckets)
    and place == child_of(parent, Int(has_bit(material, depth)), buckets)
}

spec fn Palette.place_of(self, link: Link) -> Int {
  match link {
    :root(bucket) => if bucket < @buckets.size { bucket } else { -1 }
    :child(parent, side) => if @trees.has(parent) {
      child_of(@trees.places[parent], side, @buckets.size)
    } else {
      -1
    }
  }
}

spec fn Palette.leads_toward(self, link: Link, material: Material) -> Bool {
  @buckets.size > 0 and is_on_path(@place_of(link), material, @buckets.size)
}

spec fn Palette.is_leaf(self, slot: Slot) -> Bool {
  @trees.has(slot) and slot < @entries.size and @child(slot, 0) is none and @child(slot, 1) is none
}

// Whether the links agree with the places, and each slot that has a place is on its material's
// path.
spec fn Palette.is_forest(self) -> Bool {
  (places, holders, buckets) = (@trees.places, @trees.holders, @buckets.size)
  places.size == @entries.size
    and places.size <= 1 << 16
    and 0 < buckets <= 1 << 17
    and every bucket in 0..buckets { Slot.of(@buckets[bucket]) == holders.get(bucket) }
    and every material: Material {
      if @slot_of(material) is some(slot) {
        slot < @materials.size and @materials[slot] == material
      }
    }
    and every place: Int {
      if holders.get(place) is some(slot) { @trees.has(slot) and places[slot] == place }
    }
    and every slot: Slot {
      if @trees.has(slot) {
        @is_live(slot)
          and holders.get(places[slot]) == slot
          and is_on_path(places[slot], @materials[slot], buckets)
          and (places[slot] < buckets or holders.has(parent_of(places[slot], buckets)))
          and @child(slot, 0) == holders.get(child_of(places[slot], 0, buckets))
          and @child(slot, 1) == holders.get(child_of(places[slot], 1, buckets))
      }
    }
}

// Whether this is an earlier palette, apart from the shape of its trees.
spec fn Palette.is_relinked(self, earlier: Palette) -> Bool {
  @materials == earlier.materials
    and @buckets.size == earlier.buckets.size
    and @live_count == earlier.live_count
    and @first_dead == earlier.first_dead
    and @dead == earlier.dead
    and every slot: Slot {
      if slot < @entries.size {
        @entries[slot].count == earlier.entries[slot].count
          and (@is_live(slot) or @entries[slot].next_dead() == earlier.entries[slot].next_dead())
      }
    }
}

proof fn place_is_small(place: Int, buckets: Size) {
  decreases max(place, 0)
  require 0 < buckets <= 1 << 17, depth_of(place, buckets) <= 32
  claim place + (1 << 17) < 1 << (18 + depth_of(place, buckets)) and place < 1 << 50

  if place >= buckets { place_is_small(parent_of(place, buckets), buckets) }
}

proof fn path_goes_on(place: Int, material: Material, buckets: Size) {
  require buckets > 0, is_on_path(place, material, buckets), depth_of(place, buckets) < 32

  spec next = child_of(place, Int(has_bit(material, depth_of(place, buckets))), buckets)
  claim is_on_path(next, material, buckets)
  claim depth_of(next, buckets) == depth_of(place, buckets) + 1
}

// Two materials can't share a path to its end, which is why no tree is deeper.
proof fn paths_part(place: Int, a: Material, b: Material, buckets: Size) {
  require buckets > 0, is_on_path(place, a, buckets), is_on_path(place, b, buckets), a != b
  claim depth_of(place, buckets) < 32

  paths_share_bits(place, a, b, buckets)
}

proof fn paths_share_bits(place: Int, a: Material, b: Material, buckets: Size) {
  decreases max(place, 0)
  require buckets > 0, is_on_path(place, a, buckets), is_on_path(place, b, buckets)
  claim every k in 0..depth_of(place, buckets) { has_bit(a, k) == has_bit(b, k) }

  if place >= buckets { paths_share_bits(parent_of(place, buckets), a, b, buckets) }
}

// A path has one place at each depth, and all of those above a slot have slots too.
proof fn Palette.path_has_no_gap(self, held: Int, place: Int, material: Material) {
  decreases max(held, 0)
  require @is_forest(), @trees.holders.has(held)
  require is_on_path(held, material, @buckets.size), is_on_path(place, material, @buckets.size)
  require depth_of(place, @buckets.size) <= depth_of(held, @buckets.size)

  spec is_level = depth_of(place, @buckets.size) == depth_of(held, @buckets.size)
  claim @trees.holders.has(place) and (place == held) == is_level

  if held >= @buckets.size {
    above = if is_level { parent_of(place, @buckets.size) } else { place }
    @path_has_no_gap(parent_of(held, @buckets.size), above, material)
  }
}

// Whether a search that has come this far hasn't gone past its material's slot.
spec fn Palette.is_still_ahead(self, material: Material, depth: Int) -> Bool {
  @buckets.size > 0
    and if @slot_of(material) is some(slot) and @trees.has(slot) {
      depth <= depth_of(@trees.places[slot], @buckets.size)
    }
}

proof fn Palette.search_misses_nothing(self, place: Int, material: Material) {
  require @is_forest(), is_on_path(place, material, @buckets.size)
  require @is_still_ahead(material, depth_of(place, @buckets.size))
  claim if @slot_of(material) is some(slot) and @trees.has(slot) {
    @trees.holders.get(place) is some(found)
      and (found == slot or @is_still_ahead(material, depth_of(place, @buckets.size) + 1))
  }

  if @slot_of(material) is some(slot) and @trees.has(slot) {
    @path_has_no_gap(@trees.places[slot], place, material)
  }
}
