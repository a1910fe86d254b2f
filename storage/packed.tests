import ./samples { has, packed_by, sample, sample_lanes }

test "an entry straddles two words, worked by hand" {
  var packed = Packed.zeros(5)

  // Entry 12 has bits 60 to 64.
  expect packed.swap(12, 0b1_0110) == 0
  expect packed.bytes[..24].load_le64s(word => word) == [0x6000_0000_0000_0000, 1, 0]
  expect packed.swap(12, 0b0_1001) == 0b1_0110
  expect packed.bytes[..24].load_le64s(word => word) == [0x9000_0000_0000_0000, 0, 0]
}

test "an array of 0 bits has only its padding, however it was made" {
  packed = Packed.zeros(0)
  expect packed.byte_size() == padding and packed.get(0) == 0 and packed.get(entry_count - 1) == 0
  from = each(0, 1, 8, 16)
  expect packed_by(from, at => sample(at, from)).repacked(0, List.filled(1 << from, 0)) == packed
}

// The layout repeats every 64 entries, so this tries every alignment at each end of the array.
test "a write changes its own bits and no others" {
  width = each(0..=16)
  ones = u16((1 << width) - 1)
  (background, value) = each((u8(0), ones), (u8.max_value(), u16(0)))
  blank = List.filled(width * 8192 + padding, background)
  for start in [0, entry_count - 64] {
    for at in start..start + 64 {
      var packed = Packed { width, bytes: blank }, expected = copy blank
      for bit in at * width..(at + 1) * width { expected[bit / 8] ^= u8(1) << (bit % 8) }
      expect packed.swap(at, value) == ones - value
      expect packed.get(at) == value
      expect packed.bytes == expected
    }
  }
}

// The writes land close together, so that they share words.
test "it agrees with a plain list" (width: Width, writes: List<(u8, u16)>) {
  var packed = Packed.zeros(width), model = List.filled(256, u16(0))
  for (at, number) in writes {
    value = u16(Int(number) % (1 << width))
    expect packed.swap(at, value) == replace(edit model[at], value)
  }

  expect List.filled_by(256, at => packed.get(at)) == model
}

test "repacking to a wider or narrower array converts every entry" {
  from = each(0..=16)
  to = each(from % 16 + 1, min(17 - from, 16), 0)
  packed = packed_by(from, at => sample(at, from))
  repacked = packed.repacked(to, List.filled_by(1 << from, value => u16((value + 1) % (1 << to))))
  for at in 0..entry_count {
    expect packed.get(at) == sample(at, from)
    expect repacked.get(at) == (Int(sample(at, from)) + 1) % (1 << to)
  }
}

test "widening with a table that changes nothing keeps every entry" {
  from = each(0..=8)
  packed = packed_by(from, at => sample(at, from))
  widened = packed.repacked(from + 1, List.filled_by(1 << from, value => u16(value)))
  expect widened == packed_by(from + 1, at => sample(at, from))
}

test "a fill changes its own entries and no others, at every alignment" {
  width = each(0..=16)
  (first, tiles) = each((0, 1), (1, 3), (2045, 3), (2047, 1))
  noisy = packed_by(width, at => sample(at, width))
  for number, lanes in sample_lanes {
    strip = Strip { first, tiles, lanes }
    value = sample(number + 1, width)
    var packed = copy noisy
    packed.fill([strip], value)
    for at in max(32 * first - 65, 0)..min(32 * (first + tiles) + 65, entry_count) {
      expect packed.get(at) == if has(strip, at) { value } else { sample(at, width) }
    }
  }
}
