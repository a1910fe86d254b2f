// Which of a palette's slots are live and which are dead, and how many there can be of each.
part of palette

// Whether just the live slots are in the trees, and the dead ones are in a chain of their own.
spec fn Palette.is_linked(self) -> Bool {
  opaque
  dead = @dead
  @is_forest()
    and every slot in 0..@entries.size { (@trees.places[slot] >= 0) == @is_live(u16(slot)) }
    and @live_count == @trees.places.count(place => place >= 0)
    and dead.size == @entries.size - @live_count
    and every slot in dead { slot < @entries.size and not @trees.has(slot) }
    and every j in 0..dead.size {
      every i in 0..j { dead[i] != dead[j] }
    }
    and every i in 1..dead.size { @entries[dead[i]].next_dead() == dead[i - 1] }
    and (dead.size == 0 or @first_dead == dead[dead.size - 1])
}

pub proof fn Palette.full_has_no_dead(self) {
  require @is_valid(), @materials.size == @live_count
  claim every slot in 0..@materials.size { @slot_of(@materials[slot]) == u16(slot) }
}

pub proof fn Palette.live_slot_is_counted(self, slot: Slot) {
  require @is_valid(), @is_live(slot)
  claim @live_count > 0
}

// There's a slot to spare for any material of some voxels, if only their materials have slots.
pub proof fn Palette.has_room(self, voxels: [Material], material: Material) {
  require @is_valid(), voxels.count_of(material) > 0
  require every other: Material { @slot_of(other) is none or voxels.count_of(other) > 0 }
  claim @slot_of(material) is not none or @live_count < voxels.size

  live = range_list(0, @materials.size).filter(slot => @trees.places[slot] >= 0)

  prove every slot in live { 0 <= slot < @materials.size and @is_live(u16(slot)) }
  pigeonhole(live, slot => @materials.get(slot) else 0, voxels)
}
