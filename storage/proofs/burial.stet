// Lemmas about counting the entries in a strip's lanes.
part of burial

// Returns how many items have a value, of those in a range whose lanes are set.
spec fn among<T: Exact>(items: [T], lanes: u32, from: Int, to: Int, value: T) -> Int {
  decreases to - from
  claim result == 0 or any item in items { identical(item, value) }
  claim result >= 0
  claim if lanes == 0 { result == 0 }

  if to <= from or to <= 0 { return 0 }
  is_match =
    has_bit(lanes, (to - 1) % tile_size) and to <= items.size and identical(items[to - 1], value)
  among(items, lanes, from, to - 1, value) + Int(is_match)
}

// Returns how many of the first few offsets have their lanes set.
spec fn lane_count(lanes: u32, size: Int) -> Int {
  claim 0 <= result <= max(size, 0)

  if size <= 0 {
    0
  } else {
    lane_count(lanes, size - 1) + Int(has_bit(lanes, (size - 1) % tile_size))
  }
}

proof fn tile_has_ones(lanes: u32) { claim lane_count(lanes, 32) == lanes.count_ones() }

proof fn tiles_have_ones(lanes: u32, tiles: Size) {
  claim lane_count(lanes, tiles * tile_size) == tiles * lanes.count_ones()

  if tiles > 0 {
    start = (tiles - 1) * tile_size
    tiles_have_ones(lanes, tiles - 1)
    tile_has_ones(lanes)
    prove every size in 0..=tile_size {
      lane_count(lanes, start + size) == lane_count(lanes, start) + lane_count(lanes, size)
    }
  }
}

// Returns how many unpacked entries have a slot, leaving out some extra zeros.
spec fn kept(entries: [u8], extra_zeros: Int, slot: Slot) -> Int {
  if slot > 255 {
    0
  } else {
    entries.count_of(u8(slot)) - if slot == 0 { extra_zeros } else { 0 }
  }
}

proof fn unpacked_counts(unpacked: [u8], entries: [u16], lanes: u32, start: Size, slot: Slot) {
  require start % tile_size == 0, start + unpacked.size <= entries.size
  require every at in 0..unpacked.size {
    unpacked[at] == if has_bit(lanes, at % tile_size) { entries[start + at] } else { 0 }
  }

  claim kept(unpacked, unpacked.size - lane_count(lanes, unpacked.size), slot)
    == among(entries, lanes, start, start + unpacked.size, slot)

  if unpacked.size > 0 {
    unpacked_counts(unpacked[..unpacked.size - 1], entries, lanes, start, slot)
  }
}

proof fn one_more_strip(
  before: [u8],
  unpacked: [u8],
  extra_zeros: Int,
  entries: [u16],
  strips: [Strip],
  strip: Strip,
) {
  require unpacked.size == strip.tiles * tile_size, strip.end() <= entries.size
  require every at in 0..unpacked.size {
    unpacked[at]
      == if has_bit(strip.lanes, at % tile_size) { entries[strip.start() + at] } else { 0 }
  }

  spec more_zeros = unpacked.size - strip.entry_count()
  claim 0 <= more_zeros <= unpacked.size
    and before.count_of(0) + more_zeros <= (before + unpacked).count_of(0)
  claim every slot: Slot {
    kept(before + unpacked, extra_zeros + more_zeros, slot) - kept(before, extra_zeros, slot)
      == buried(entries, strips + [strip], slot) - buried(entries, strips, slot)
  } by {
    unpacked_counts(unpacked, entries, strip.lanes, strip.start(), slot)
  }

  tiles_have_ones(strip.lanes, strip.tiles)
  unpacked_counts(unpacked, entries, strip.lanes, strip.start(), 0)
}

proof fn first_strips_bury_less(entries: [u16], strips: [Strip], done: Size) {
  require done <= strips.size
  decreases strips.size
  claim every slot: Slot {
    buried(entries, strips[..done], slot) <= buried(entries, strips, slot)
  }

  if done < strips.size {
    first_strips_bury_less(entries, strips[..strips.size - 1], done)
  }
}

proof fn first_tiles_bury_less(entries: [u16], strips: [Strip], done: Size, tile: Size) {
  require done < strips.size, strips[done].start() <= tile * tile_size <= strips[done].end()

  spec strip = strips[done]
  claim every slot: Slot {
    buried(entries, strips[..done], slot)
        + among(entries, strip.lanes, strip.start(), tile * tile_size, slot)
      <= buried(entries, strips, slot)
  }
}

// Returns how many of a slot's voxels have been released, or are in the run that's about to be.
spec fn taken(earlier: Palette, palette: Palette, value: Slot, count: Int, slot: Slot) -> Int {
  earlier.count_at(slot) - palette.count_at(slot) + if slot == value { count } else { 0 }
}

// Returns how many entries have a slot, in some copies of a tile's lanes.
spec fn owed(entries: [u16], lanes: u32, tile: Int, copies: Int, slot: Slot) -> Int {
  opaque

  claim if lanes == 0 or copies == 0 { result == 0 }
  claim if copies >= 0 { result >= 0 }

  copies * among(entries, lanes, tile * tile_size, (tile + 1) * tile_size, slot)
}

proof fn one_more_copy(entries: [u16], strip: Strip, tile: Size, copies: Int) {
  require strip.first <= tile

  spec start = tile * tile_size
  claim every slot: Slot {
    owed(entries, strip.lanes, tile, copies + 1, slot)
        - owed(entries, strip.lanes, tile, copies, slot)
      == among(entries, strip.lanes, strip.start(), start + tile_size, slot)
        - among(entries, strip.lanes, strip.start(), start, slot)
  } by {
    among_splits(entries, strip.lanes, strip.start(), start, start + tile_size, slot)
  }
}

proof fn among_splits(entries: [u16], lanes: u32, from: Int, middle: Int, to: Int, slot: Slot) {
  require 0 <= from <= middle <= to
  decreases to - middle
  claim among(entries, lanes, from, to, slot)
    == among(entries, lanes, from, middle, slot) + among(entries, lanes, middle, to, slot)

  if middle < to { among_splits(entries, lanes, from, middle, to - 1, slot) }
}

proof fn same_tiles_owe_the_same(entries: [u16], lanes: u32, tile: Size, copies: Int) {
  spec start = tile * tile_size

  require start + 2 * tile_size <= entries.size
  require every at in start..start + tile_size { entries[at] == entries[at + tile_size] }

  claim every slot: Slot {
    owed(entries, lanes, tile, copies, slot) == owed(entries, lanes, tile + 1, copies, slot)
  } by {
    prove every size in 0..=tile_size {
      among(entries, lanes, start, start + size, slot)
        == among(entries, lanes, start + tile_size, start + tile_size + size, slot)
    }
  }
}

proof fn one_lane_fewer(entries: [u16], lanes: u32, tile: Size, copies: Int) {
  spec start = tile * tile_size
  spec lane = lanes.trailing_zeros()
  spec rest = lanes & (lanes -% 1)

  require lanes != 0, start + tile_size <= entries.size

  claim lane < tile_size
  claim every slot: Slot {
    owed(entries, lanes, tile, copies, slot)
      == owed(entries, rest, tile, copies, slot)
        + if entries[start + lane] == slot { copies } else { 0 }
  } by {
    prove every size in 0..=tile_size {
      among(entries, lanes, start, start + size, slot)
        == among(entries, rest, start, start + size, slot)
          + Int(lane < size and entries[start + lane] == slot)
    }
  }

  bits.lowest_bit_clears(lanes)
}

proof fn lanes_change_counts(
  before: [Material],
  after: [Material],
  lanes: u32,
  from: Size,
  to: Size,
  new: Material,
  value: Material,
) {
  require from % tile_size == 0, from <= to <= before.size, after.size == before.size
  require every at in from..to {
    after[at] == if has_bit(lanes, at % tile_size) { new } else { before[at] }
  }

  decreases to
  claim after[..to].count_of(value) - after[..from].count_of(value)
    == before[..to].count_of(value)
      - before[..from].count_of(value)
      - among(before, lanes, from, to, value)
      + if value == new { lane_count(lanes, to - from) } else { 0 }

  if from < to {
    lanes_change_counts(before, after, lanes, from, to - 1, new, value)
  }
}

proof fn strips_change_counts(
  before: [Material],
  after: [Material],
  strips: [Strip],
  end: Size,
  new: Material,
  value: Material,
) {
  require end <= before.size, after.size == before.size, are_in_order(strips, end)
  require every at in 0..end {
    after[at] == if is_covered(strips, at) { new } else { before[at] }
  }

  decreases strips.size
  claim after[..end].count_of(value)
    == before[..end].count_of(value)
      - buried(before, strips, value)
      + if value == new { strips.sum(strip => strip.entry_count()) } else { 0 }

  if strips.last() is some(last) {
    earlier = strips[..strips.size - 1]

    strips_change_counts(before, after, earlier, last.start(), new, value)
    lanes_change_counts(before, after, last.lanes, last.start(), last.end(), new, value)
    tiles_have_ones(last.lanes, last.tiles)
    prove after[last.end()..end] == before[last.end()..end]
  }
}

proof fn same_places_buried(
  slots: [u16],
  slot: Slot,
  voxels: [Material],
  material: Material,
  strips: [Strip],
) {
  require slots.size == voxels.size,
    every at in 0..slots.size { (slots[at] == slot) == (voxels[at] == material) }
  claim buried(slots, strips, slot) == buried(voxels, strips, material)

  if strips.last() is some(last) {
    same_places_buried(slots, slot, voxels, material, strips[..strips.size - 1])
  }
}

// A fill can't bury more of a slot's voxels than were counted.
pub proof fn buried_are_counted(
  palette: Palette,
  indices: Packed,
  strips: [Strip],
  voxels: [Material],
) {
  spec entries = indices.entries()

  require palette.is_tally_of(voxels),
    palette.has_slots(entries, voxels),
    are_in_order(strips, entry_count)

  claim every slot: Slot { buried(entries, strips, slot) <= palette.count_at(slot) } by {
    if palette.is_live(slot) {
      material = palette.materials[slot]
      other = material +% 1
      same_places_buried(entries, slot, voxels, material, strips)
      strips_change_counts(
        voxels,
        filled(voxels, strips, other),
        strips,
        entry_count,
        other,
        material,
      )
    }
  }
}

// After `release`, only the strips' voxels have yet to be counted, and the rest still have their
// slots.
pub proof fn only_buried_are_lost(
  palette: Palette,
  earlier: Palette,
  indices: Packed,
  strips: [Strip],
  voxels: [Material],
  new: Material,
) {
  spec entries = indices.entries()

  require earlier.is_tally_of(voxels), earlier.has_slots(entries, voxels)
  require is_drained(palette, earlier), are_in_order(strips, entry_count)
  require every slot: Slot {
    palette.count_at(slot) == earlier.count_at(slot) - buried(entries, strips, slot)
  }

  claim every material: Material {
    filled(voxels, strips, new).count_of(material)
      == palette.tally(material)
        + if material == new { strips.sum(strip => strip.entry_count()) } else { 0 }
  } by {
    strips_change_counts(voxels, filled(voxels, strips, new), strips, entry_count, new, material)
  }

  claim every at in 0..entry_count {
    is_covered(strips, at) or palette.slot_of(voxels[at]) == entries[at]
  } by {
    // Had the fill been of some other material, this voxel would be among those still counted.
    other = voxels[at] +% 1
    strips_change_counts(
      voxels,
      filled(voxels, strips, other),
      strips,
      entry_count,
      other,
      voxels[at],
    )
    prove is_covered(strips, at) or filled(voxels, strips, other).count_of(voxels[at]) > 0
  }

  prove every material: Material {
    palette.tally(material) == voxels.count_of(material) - buried(voxels, strips, material)
  } by {
    if earlier.slot_of(material) is some(slot) {
      same_places_buried(entries, slot, voxels, material, strips)
    }
  }
}

// The sizes of a box's strips add up to the size of the box.
pub proof fn strips_add_up(strips: [Strip], a: (X, Y, Z), b: (X, Y, Z)) {
  require are_in_order(strips, entry_count)
  require every at in 0..entry_count { is_covered(strips, at) == is_in_box(position(at), a, b) }
  claim strips.sum(strip => strip.entry_count()) == layout.box_size(a, b)
  claim 0 < layout.box_size(a, b) <= entry_count

  zeros = range_list(0, entry_count).map(_ => Material(0))
  marked = filled(zeros, strips, Material(1))
  strips_change_counts(zeros, marked, strips, entry_count, 1, 1)
  strips_change_counts(zeros, filled(zeros, strips, Material(0)), strips, entry_count, 0, 1)
  marks_count_the_box(marked, a, b)
  prove marked[layout.offset(a.0, a.1, a.2)] == 1
}

proof fn marks_count_the_box(marked: [Material], a: (X, Y, Z), b: (X, Y, Z)) {
  require marked.size <= entry_count
  require every at in 0..marked.size { (marked[at] == 1) == is_in_box(position(at), a, b) }
  claim marked.count_of(1) == range_list(0, marked.size)
    .count(at => 0 <= at < entry_count and is_in_box(position(at), a, b))

  if marked.size > 0 { marks_count_the_box(marked[..marked.size - 1], a, b) }
}
