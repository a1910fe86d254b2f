import ./packed { Width }
import ./samples { has, packed_by, sample, sample_lanes }

const plenty = 1_000_000

// Every slot is live, with more voxels than can be released.
fn full_palette(width: Width) -> Palette {
  var palette = Palette.new()
  for material in 0..1 << width { _ = palette.acquire(u32(material), plenty) }
  palette
}

// Returns how many voxels each slot loses, and gives them back.
fn released(packed: Packed, strips: [Strip], edit palette: Palette) -> Map<u16, Int> {
  release(edit palette, packed, strips)
  var lost = Map<u16, Int>()
  for slot in 0..palette.materials.size {
    voxels = plenty - palette.count(u16(slot))
    if voxels == 0 { continue }
    lost[u16(slot)] = voxels
    palette.retain(u16(slot), u32(voxels))
  }

  lost
}

// Thirteen strips don't fit in one block, and four are few enough to read singly. Short runs make
// more values than the vector passes count.
test "what is released adds up to the entries that the strips cover" {
  width = each(0..=16)
  run_size = each(1, 3, 100)
  packed = packed_by(width, at => sample(at / run_size, width))
  var palette = full_palette(width)
  for (skip, strip_count) in [(0, 13), (1, 13), (2, 13), (1, 4)] {
    strips = List.filled_by(strip_count, n => {
      Strip { first: n * 2023 / 12, tiles: 2 * n + 1, lanes: sample_lanes[3 * n + skip] }
    })

    var expected = Map<u16, Int>()
    for strip in strips {
      for at in 32 * strip.first..32 * (strip.first + strip.tiles) {
        if has(strip, at) { expected.increment(packed.get(at)) }
      }
    }

    expect released(packed, strips, edit palette) == expected
  }
}

// Equal tiles are counted without being read, so the comparison has to see each bit of them.
test "one odd bit among equal tiles is noticed" {
  width = each(1..=16)
  var packed = Packed.zeros(width), palette = full_palette(width)
  for lane in 0..32 {
    for value in [u16(1), u16(1) << (width - 1)] {
      _ = packed.swap(32 + lane, value)
      for lanes in [u32(1) << lane, u32.max_value()] {
        strip = Strip { first: 0, tiles: 3, lanes }
        found = released(packed, [strip], edit palette)
        expect found == Map.of_pairs([(u16(0), strip.entry_count() - 1), (value, 1)])
      }

      _ = packed.swap(32 + lane, 0)
    }
  }
}
