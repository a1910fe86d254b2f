// These reach the top value on either side of the switch from vector passes to the scalar one.
test "a tally counts the highest values, however many there are" {
  values = each(1, 2, max_passes - 1, max_passes, max_passes + 1, 255, 256)
  entries = List.filled_by(block_size, at => u8(255 - at % values))
  var found = List<u8>(), shares = [Share { value: 0, count: 0 }; 256]
  size = tally(entries, edit shares)
  for share in shares[..size] { found.grow_by(share.count, share.value) }
  expect found == entries.sorted()
}

// Each stretch of 256 has one entry that the short table lacks, and it takes every place in turn.
test "looking up notices one high entry among low ones" {
  high: u8 = each(32, 64, 128)
  var table = [u32(0); 256], items = [u32(0); block_size]
  for k in 0..256 { table[k] = u32(1000 + k) }
  for round in 0..16 {
    var block: Block = [1; block_size]
    for stretch in 0..16 { block[256 * stretch + 16 * round + stretch] = high }
    look_up(block, table, edit items)
    expect every at in 0..block_size { items[at] == table[block[at]] }
  }
}
