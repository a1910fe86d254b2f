// Takes the voxels that a fill is about to bury out of a palette's counts.
part proofs/burial

import ./bits
import ./blocks { Block, Share, block_size, tile_size }
import ./layout { X, Y, Z, is_in_box, position }
import ./packed { Packed, Strip, are_in_order, entry_count, is_covered }
import ./palette { Material, Palette, Slot }

// Returns how many of the items in some strips have a value.
pub spec fn buried<T: Exact>(items: [T], strips: [Strip], value: T) -> Int {
  claim result >= 0
  claim result == 0 or any item in items { identical(item, value) }

  last = strips.last() else return 0
  buried(items, strips[..strips.size - 1], value)
    + among(items, last.lanes, last.start(), last.end(), value)
}

// Returns some items with a value in place of those in the strips.
pub spec fn filled<T: Exact>(items: [T], strips: [Strip], value: T) -> List<T> {
  opaque

  claim result.size == items.size
  claim every at in 0..items.size {
    identical(result[at], if is_covered(strips, at) { value } else { items[at] })
  }

  range_list(0, items.size).map(at => if is_covered(strips, at) { value } else { items[at] })
}

// Whether this is an earlier palette, less any slots that have died.
pub spec fn is_drained(palette: Palette, earlier: Palette) -> Bool {
  palette.is_valid()
    and palette.is_settled()
    and palette.materials == earlier.materials
    and every slot: Slot { palette.count_at(slot) <= earlier.count_at(slot) }
}

// Releases the slot of each entry in the strips.
pub inline fn release(edit palette: Palette, indices: Packed, strips: [Strip]) {
  proved require palette.is_valid() and palette.is_settled() and are_in_order(strips, entry_count)
  proved require every slot: Slot {
    buried(indices.entries(), strips, slot) <= palette.count_at(slot)
  }

  claim never panics
  claim is_drained(palette, old palette)
  claim every slot: Slot {
    palette.count_at(slot) == (old palette).count_at(slot) - buried(indices.entries(), strips, slot)
  }

  is_tiny = strips.sum(strip => strip.entry_count()) <= 16
  if indices.width > 8 or is_tiny { return release_runs(edit palette, indices, strips) }

  var block: Block = [0; block_size], done = 0
  spec entries = indices.entries()
  while done < strips.size {
    invariant every slot: Slot {
      palette.count_at(slot) == (old palette).count_at(slot) - buried(entries, strips[..done], slot)
    }

    // Unpack as many strips as fit. The entries outside their lanes make extra zeros.
    var size = 0, wanted = 0
    spec first = done
    while done < strips.size and size + strips[done].tiles * tile_size <= block_size {
      invariant every slot: Slot {
        kept(block[..size], size - wanted, slot)
          == buried(entries, strips[..done], slot) - buried(entries, strips[..first], slot)
      }

      strip = strips[done]
      end = size + strip.tiles * tile_size
      spec before = block[..size]
      indices.unpack_strip(strip, edit block[size..end])
      proof one_more_strip(before, block[size..end], size - wanted, entries, strips[..done], strip)
      size = end
      wanted += strip.entry_count()
      done += 1
    }

    proof first_strips_bury_less(entries, strips, done)
    release_block(edit palette, block[..size], u16(size - wanted))
  }
}

// Releases the slot of each unpacked entry, apart from some of the zeros.
inline fn release_block(edit palette: Palette, entries: [u8], extra_zeros: u16) {
  proved require palette.is_valid() and palette.is_settled() and extra_zeros <= entries.count_of(0)
  proved require entries.size <= block_size and entries.size % tile_size == 0
  proved require every slot: Slot { kept(entries, extra_zeros, slot) <= palette.count_at(slot) }
  claim never panics
  claim is_drained(palette, old palette)
  claim every slot: Slot {
    palette.count_at(slot) == (old palette).count_at(slot) - kept(entries, extra_zeros, slot)
  }

  var shares = [Share { value: 0, count: 0 }; 256]
  size = blocks.tally(entries, edit shares)
  for done, share in shares[..size] {
    invariant every slot: Slot {
      total = blocks.total(shares[..done], slot)
      palette.count_at(slot)
        == (old palette).count_at(slot)
          - if slot == 0 and done > 0 { max(total - extra_zeros, 0) } else { total }
    }

    extra = if share.value == 0 { extra_zeros } else { 0 }
    if share.count > extra { palette.release(share.value, share.count - extra) }
  }
}

// Reads the entries singly, and releases each run of one slot at once.
inline fn release_runs(edit palette: Palette, indices: Packed, strips: [Strip]) {
  proved require palette.is_valid() and palette.is_settled() and are_in_order(strips, entry_count)
  proved require every slot: Slot {
    buried(indices.entries(), strips, slot) <= palette.count_at(slot)
  }

  claim never panics
  claim is_drained(palette, old palette)
  claim every slot: Slot {
    palette.count_at(slot) == (old palette).count_at(slot) - buried(indices.entries(), strips, slot)
  }

  var value: Slot = 0, count: u32 = 0
  spec entries = indices.entries()
  for done, strip in strips {
    // Each entry of the earlier strips has been released, or is in the run that's about to be.
    invariant every slot: Slot {
      taken(old palette, palette, value, count, slot) == buried(entries, strips[..done], slot)
    }

    var copies: u32 = 0
    for tile in strip.first..strip.first + strip.tiles {
      invariant is_drained(palette, old palette)
        and (copies == 0 or tile < strip.first + strip.tiles)
        and copies <= tile
      invariant every slot: Slot {
        taken(old palette, palette, value, count, slot)
            + owed(entries, strip.lanes, tile, copies, slot)
          == buried(entries, strips[..done], slot)
            + among(entries, strip.lanes, strip.start(), tile * tile_size, slot)
      }

      // Of several equal tiles in a row, only the last is read.
      proof one_more_copy(entries, strip, tile, copies)
      copies += 1
      if tile + 1 < strip.first + strip.tiles and indices.is_same_as_next(tile) {
        proof same_tiles_owe_the_same(entries, strip.lanes, tile, copies)
        continue
      }

      proof first_tiles_bury_less(entries, strips, done, tile + 1)
      var rest = strip.lanes
      while rest != 0 {
        invariant is_drained(palette, old palette)
        invariant every slot: Slot {
          taken(old palette, palette, value, count, slot) + owed(entries, rest, tile, copies, slot)
            == buried(entries, strips[..done], slot)
              + among(entries, strip.lanes, strip.start(), (tile + 1) * tile_size, slot)
        }

        proof one_lane_fewer(entries, rest, tile, copies)
        entry = indices.get(tile * tile_size + rest.trailing_zeros())
        if entry != value and count > 0 { palette.release(value, replace(edit count, 0)) }
        value = entry
        prove taken(old palette, palette, value, count, value) + copies
          <= (old palette).count_at(value)
        count += copies
        rest &= rest - 1
      }

      copies = 0
    }
  }

  if count > 0 { palette.release(value, count) }
}
