// The materials in a chunk, each in a numbered slot with a count of the voxels that use it.
//
// A slot dies when its count reaches 0, and dead slots are reused before any new one is made. So
// every slot's number is below the most materials that there have been since it was compacted.

pub type Material = u32
pub type Slot = u16

// A link is a slot's number, or this at the end of a chain.
const end: u32 = 0xffff_ffff

// With this many buckets, the few materials of a typical chunk seldom share one.
const min_buckets = 32

// A live entry's `next` leads along its bucket's chain, and a dead one's to another dead entry.
type Entry { count: u32, next: u32 }

pub type Palette {
  // Reads need only these, so they share as few cache lines as they can.
  pub readonly materials: List<Material>,
  entries: List<Entry>,
  buckets: List<u32>,  // A hash table of the live entries, with a bucket or more for each entry.
  first_dead: u32,
  pub readonly live_count: u32,
} where materials.size == entries.size

pub fn Palette.new() -> Palette {
  Palette {
    materials: [],
    entries: [],
    buckets: List.filled(min_buckets, end),
    first_dead: end,
    live_count: 0,
  }
}

pub inline fn Palette.material(self, slot: Slot) -> Material { @materials[slot] }

// These start to fetch the first slots, so that their cache misses overlap with the index's. A list
// may start anywhere in a cache line, so each asks for two places.
pub inline fn Palette.prefetch_materials(self) {
  @materials.prefetch(0)
  @materials.prefetch(10)
}

pub inline fn Palette.prefetch_counts(self) {
  @entries.prefetch(0)
  @entries.prefetch(7)
}

pub fn Palette.count(self, slot: Slot) -> Size { @entries[slot].count }

pub fn Palette.dead_count(self) -> Size { @entries.size - @live_count }

// Returns the slot of a material that's in use.
pub inline fn Palette.find(self, material: Material) -> Slot? {
  var link = @buckets[@bucket_of(material)]
  while link != end {
    if @materials[link] == material { return u16(link) }
    link = @entries[link].next
  }

  none
}

// Counts more voxels of a material, and returns its slot, which it's given if it had none.
pub inline fn Palette.acquire(edit self, material: Material, voxels: u32) -> Slot {
  require voxels > 0

  slot = @find(material) else return @insert(material, voxels)
  @retain(slot, voxels)
  slot
}

// Counts more voxels in a live slot.
pub inline fn Palette.retain(edit self, slot: Slot, voxels: u32 = 1) {
  @entries[slot].count += voxels
}

// Counts fewer voxels in a slot, and returns whether it died.
pub inline fn Palette.release(edit self, slot: Slot, voxels: u32 = 1) -> ignorable Bool {
  require voxels > 0

  @entries[slot].count -= voxels
  if @entries[slot].count > 0 { return false }
  @retire(slot)
  true
}

// Returns the count of each material that's in use.
pub fn Palette.counts(self) -> Map<Material, Size> {
  var counts = Map<Material, Size>()
  counts.reserve(@live_count)
  for slot, entry in @entries {
    if entry.count > 0 { counts[@materials[slot]] = entry.count }
  }

  counts
}

pub fn Palette.byte_size(self) -> Size { 12 * @entries.size + 4 * @buckets.size }

// Drops the dead slots, and returns the new number of each old slot. A dead one's is 0.
pub fn Palette.compact(edit self) -> List<Slot> {
  previous = replace(edit self, Palette.new())
  @entries.reserve_exact(previous.live_count)
  @materials.reserve_exact(previous.live_count)
  List.filled_by(previous.entries.size, slot => {
    count = previous.entries[slot].count
    if count > 0 { @insert(previous.materials[slot], count) } else { 0 }
  })
}

// Gives a slot to a material that has none. If its count starts at 0, the caller has to add to it.
pub fn Palette.insert(edit self, material: Material, count: u32) -> Slot {
  entry = Entry { count, next: end }
  var slot = @first_dead
  if slot == end {
    if @entries.size == @buckets.size { @double_buckets() }
    slot = u32(@entries.size)
    @entries.push(entry)
    @materials.push(material)
  } else {
    @first_dead = @entries[slot].next
    @entries[slot] = entry
    @materials[slot] = material
  }

  @link(u16(slot))
  @live_count += 1
  u16(slot)
}

// Moves a slot from its bucket's chain to the chain of dead slots.
fn Palette.retire(edit self, slot: Slot) {
  @redirect(@bucket_of(@materials[slot]), slot, @entries[slot].next)
  @entries[slot].next = replace(edit @first_dead, slot)
  @live_count -= 1
}

fn Palette.double_buckets(edit self) {
  require @first_dead == end

  @buckets = List.filled(2 * @buckets.size, end)
  for slot in 0..@entries.size { @link(u16(slot)) }
}

// A slot goes at the end of its chain, so that a chunk's long-lived materials are found first.
fn Palette.link(edit self, slot: Slot) {
  @entries[slot].next = end
  @redirect(@bucket_of(@materials[slot]), end, slot)
}

// Changes the link in a bucket's chain that leads to `from`.
fn Palette.redirect(edit self, bucket: Int, from: u32, to: u32) {
  var link = @buckets[bucket]
  if link == from {
    @buckets[bucket] = to
  } else {
    while @entries[link].next != from { link = @entries[link].next }
    @entries[link].next = to
  }
}

// Fibonacci hashing, which spreads consecutive identifiers evenly. Without the fold, those that
// differ only in their high half would cluster.
inline fn Palette.bucket_of(self, material: Material) -> Int {
  folded = material ^ (material >> 16)
  Int((u64(folded) *% 0x9e37_79b9_7f4a_7c15).mul_high(u64(@buckets.size)))
}
