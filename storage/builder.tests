test "a block with one odd voxel isn't uniform, wherever that is" {
  var materials = [Material(7); block_size]
  expect is_uniform(materials)
  for at in 0..block_size {
    materials[at] ^= u32(1) << (at % 31 + at / 2048)
    expect not is_uniform(materials)
    materials[at] = 7
  }
}
