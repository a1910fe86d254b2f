import random
import ../bench/saves/colliding

test "a dead slot is given to the next new material" {
  var palette = Palette.new()
  expect palette.acquire(70, 2) == 0 and palette.acquire(80, 1) == 1
  palette.release(0)
  expect palette.find(70) == 0 and palette.count(0) == 1
  palette.release(0)
  expect palette.find(70) is none and palette.live_count == 1
  expect palette.acquire(90, 1) == 0 and palette.material(0) == 90
  expect palette.acquire(70, 1) == 2
}

// There are enough materials to share buckets and to double the table, and few enough to recur.
test "it agrees with a plain list of voxels" (seed: u16) {
  var rng = random.new(seed), palette = Palette.new(), voxels = List<(Material, Slot)>()
  materials = if each(false, true) {
    colliding.identifiers(120)
  } else {
    List.filled_by(120, _ => u32.wrap(rng.next()))
  }

  var most_live = 0
  for step in 0..600 {
    if voxels.is_empty() or rng.chance(if step < 300 { 0.7 } else { 0.3 }) {
      material = materials[rng.below(materials.size)]
      voxels.push((material, palette.acquire(material, 1)))
    } else {
      palette.release(voxels.swap_remove(rng.below(voxels.size)).1)
    }

    most_live = max(most_live, palette.live_count)
    expect palette.entries.size == most_live
    if step % 20 != 0 { continue }

    var tally = Map<Material, Size>()
    for (material, slot) in voxels {
      tally.get_or_insert(material, 0) += 1
      expect palette.material(slot) == material and palette.find(material) == slot
    }

    expect palette.counts() == tally and palette.live_count == tally.size
    expect materials.all(material => (palette.find(material) is not none) == tally.has(material))
  }
}

test "compacting keeps the live materials, and says where they went" {
  var palette = Palette.new()
  for material in 0..100 {
    _ = palette.acquire(u32(material), if material % 40 == 9 { 3 } else { 1 })
  }

  for slot in 0..100 { palette.release(u16(slot)) }
  renumbered = palette.compact()
  expect [renumbered[9], renumbered[49], renumbered[89]] == [0, 1, 2]
  expect palette.find(49) == 1 and palette.count(1) == 2 and palette.find(50) is none
  expect palette.entries.size == 3 and palette.buckets.size == 32
}
