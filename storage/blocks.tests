// These reach the top value on either side of the switch from vector passes to the scalar one.
test "a tally counts the highest values, however many there are" {
  values = each(1, 2, max_passes - 1, max_passes, max_passes + 1, 255, 256)
  entries = List.filled_by(block_size, at => u8(255 - at % values))
  var found = List<u8>()
  tally(entries, (value, count) => found.grow_by(count, value))
  expect found == entries.sorted()
}
