test "a box's strips have each of its voxels once, and no others" (a: (X, Y, Z), b: (X, Y, Z)) {
  var found = List<Int>(), expected = List<Int>()
  for strip in strips(a, b) {
    for lane in 0..tile_size {
      if (strip.lanes >> lane) & 1 == 0 { continue }
      expect strip.tiles == (a.2 - b.2).abs() + 1
      found.push(strip.first * tile_size + lane)
    }
  }

  for y in min(a.1, b.1)..=max(a.1, b.1) {
    for x in min(a.0, b.0)..=max(a.0, b.0) { expected.push(offset(x, y, min(a.2, b.2))) }
  }

  expect found.sorted() == expected.sorted()
}
