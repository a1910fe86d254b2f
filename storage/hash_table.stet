// Finds a material's slot in a palette, which calls `search`, `link`, `unlink` and
// `double_buckets`.
//
// Anyone can choose identifiers that share a bucket, so each bucket is a digital search tree: a
// search turns by the material's lowest bit, then by the next, and so on. That needs no balancing,
// and is never deeper than an identifier has bits.
//
// It's a part of the palette, and not a type of its own, so that a slot's children can sit beside
// its count. A list of their own would cost every chunk another allocation, even one of empty sky.
part of palette

// A bucket holds the slot at the root of its tree, or else this.
const empty: u32 = 0xffff_ffff

// With this many buckets, the few materials of a typical chunk seldom share one.
const min_buckets = 32

// No walk through the hash table may follow more links than this, whatever the identifiers are.
const max_walk = 32

type Side = Int where 0 <= it <= 1

// Where a slot can hang in the table: from a bucket, or from one side of another slot.
type Link = root(Size) | child(Slot, Side)

// Where a search ends: at the link to its material's slot, or else at the free link where that
// belongs.
type Found { link: Link, slot: Slot? }

fn Palette.double_buckets(edit self) {
  require @live_count == @entries.size, @entries.size == @buckets.size
  proved require @is_valid()
  claim @is_valid() and @has_same_slots(old self) and @has_added(old self, 0, 0)
  claim @buckets.size == 2 * old @buckets.size

  @buckets.fill(empty)
  @buckets.grow_by(@buckets.size, empty)
  @trees = proof_only(
    Trees { ..@trees, places: @trees.places.map(_ => -1), holders: SpecMap<Int, Slot>() }
  )
  for slot in 0..@entries.size {
    invariant @has_same_slots(old self) and @has_added(old self, 0, 0) and @dead == []
    invariant every other, place in @trees.places { (place >= 0) == (other < slot) }

    @link(u16(slot))
  }
}

// A slot goes in as a leaf, so that a chunk's long-lived materials are found first.
fn Palette.link(edit self, slot: Slot) {
  proved require @is_forest() and @is_live(slot) and not @trees.has(slot)
  claim never panics
  claim @is_forest() and @is_relinked(old self) and @trees.has(slot)
  claim @trees == (old @trees).with_slot(slot, @trees.places[slot])

  link = @search(@materials[slot]).link
  proof place_is_small(@place_of(link), @buckets.size)
  @trees = proof_only(@trees.with_slot(slot, @place_of(link)))
  @entries[slot].links = [slot, slot]
  @point(link, slot)
}

// Takes a slot out of its tree. A leaf from under it fills the gap, so that nothing else has to
// move.
inline fn Palette.unlink(edit self, slot: Slot) {
  proved require @is_forest() and @trees.has(slot)

  leaf = @leaf_under(slot)
  @unlink_leaf(leaf)
  if leaf != slot { @hand_over(slot, leaf) }
}

fn Palette.unlink_leaf(edit self, leaf: Slot) {
  proved require @is_forest() and @is_leaf(leaf)
  claim never panics
  claim @is_forest() and @is_relinked(old self) and @trees == (old @trees).without(leaf)

  @point(@search(@materials[leaf]).link, none)
  @trees = proof_only(@trees.without(leaf))
}

// Gives a slot's place in its tree to an heir, which was somewhere under it.
fn Palette.hand_over(edit self, slot: Slot, heir: Slot) {
  proved require @is_forest() and @trees.has(slot) and @is_live(heir) and not @trees.has(heir)
  proved require is_on_path(@trees.places[slot], @materials[heir], @buckets.size)
  claim never panics
  claim @is_forest() and @is_relinked(old self)
  claim @trees == (old @trees).without(slot).with_slot(heir, (old @trees).places[slot])

  link = @search(@materials[slot]).link
  @entries[heir].links = [@child(slot, 0) else heir, @child(slot, 1) else heir]
  @point(link, heir)
  @trees = proof_only(@trees.without(slot).with_slot(heir, @trees.places[slot]))
}

// This and `leaf_under` are the only walks, and each one's `decreases` starts at `max_walk` or
// less.
inline fn Palette.search(self, material: Material) -> Found {
  proved require @is_forest()
  claim never panics
  claim terminates
  claim @leads_toward(result.link, material)
  claim result.slot == @trees.holders.get(@place_of(result.link))
  claim result.slot
    == if @slot_of(material) is some(slot) and @trees.has(slot) { some(slot) } else { none }

  var link = Link.root(@bucket_of(material)), depth = 0
  while @follow(link) is some(slot) {
    decreases max_walk - depth
    invariant @leads_toward(link, material)
    invariant depth == depth_of(@place_of(link), @buckets.size) and 0 <= depth <= max_walk
    invariant @is_still_ahead(material, depth)

    if @materials[slot] == material { return Found { link, slot } }
    proof @search_misses_nothing(@place_of(link), material)
    proof paths_part(@place_of(link), material, @materials[slot], @buckets.size)
    proof path_goes_on(@place_of(link), material, @buckets.size)
    link = :child(slot, side_of(material, depth))
    depth += 1
  }

  // A path has no gaps, so the material can't be further on.
  proof @search_misses_nothing(@place_of(link), material)
  Found { link, slot: none }
}

// Returns a leaf of the tree under a slot, which is that slot if it has no children.
fn Palette.leaf_under(self, slot: Slot) -> Slot {
  proved require @is_forest() and @trees.has(slot)
  claim never panics
  claim terminates
  claim @is_leaf(result) and is_on_path(@trees.places[slot], @materials[result], @buckets.size)

  var leaf = slot
  while (@child(leaf, 0) else @child(leaf, 1)) is some(child) {
    decreases max_walk - depth_of(@trees.places[leaf], @buckets.size)
    invariant @trees.has(leaf)
    invariant every material: Material {
      if is_on_path(@trees.places[leaf], material, @buckets.size) {
        is_on_path(@trees.places[slot], material, @buckets.size)
      }
    }

    leaf = child
  }

  leaf
}

inline fn Palette.follow(self, link: Link) -> Slot? {
  match link {
    :root(bucket) => Slot.of(@buckets[bucket])
    :child(parent, side) => @child(parent, side)
  }
}

inline fn Palette.point(edit self, link: Link, to: Slot?) {
  match link {
    :root(bucket) => @buckets[bucket] = if to is some(slot) { slot } else { empty }
    :child(parent, side) => @entries[parent].links[side] = to else parent
  }
}

// An entry has its own slot in place of a missing child, since all 65,536 numbers are taken.
inline fn Palette.child(self, parent: Slot, side: Side) -> Slot? {
  proved require parent < @entries.size
  claim never panics

  child = @entries[parent].links[side]
  if child == parent { none } else { child }
}

inline fn side_of(material: Material, depth: Int) -> Side {
  require 0 <= depth < 32
  claim result == Int(has_bit(material, depth)) by bits

  (material >> depth) & 1
}

// Fibonacci hashing, which spreads consecutive identifiers evenly. Without the fold, those that
// differ only in their high half would cluster.
inline fn Palette.bucket_of(self, material: Material) -> Int {
  proved require @buckets.size > 0
  claim result == home_of(material, @buckets.size)

  folded = material ^ (material >> 16)
  Int((u64(folded) *% 0x9e37_79b9_7f4a_7c15).mul_high(u64(@buckets.size)))
}
