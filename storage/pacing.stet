// Decides when a chunk repacks.
//
// Slack alone isn't enough. At the narrowest widths it's only a material or two, so placing and
// mining two blocks would repack on every other write. So narrowing is paid for with credit that
// writes earn. A chunk can only widen by as much as it has narrowed, and sixteen bits more, so that
// limits widening too.
//
// At 0 bits there's no slack at all, so even one block would repack a chunk as often as it could
// pay. So once a lone block has been placed, the chunk waits a while before it gives up its last
// bit. A lone block is the only voxel that differs from the rest of its chunk.
import ./packed { Width, entry_count }
import ./widths { MaterialCount }

// The voxels that have to be written to pay for one narrowing.
pub const narrowing_cost = 4096

// A chunk starts with this, and can save no more. It pays for narrowing from sixteen bits to none.
pub const max_credit = 15 * narrowing_cost

// The voxels that have to be written after a lone block is placed, to go from 1 bit to 0.
pub const max_wait = 4096

pub type Pacer {
  pub readonly credit: Int where 0 <= it <= max_credit,

  // What's left of the wait for a lone block.
  pub readonly wait: Int where 0 <= it <= max_wait,
}

pub fn Pacer.new() -> Pacer { Pacer { credit: max_credit, wait: 0 } }

// Whether a write can only matter by changing the number of materials. It couldn't earn any credit,
// no narrowing is waiting, and there's no wait for a lone block to count down.
pub inline fn Pacer.is_idle(self) -> Bool { @credit == max_credit and @wait == 0 }

// Whether at most one voxel differs from the rest, given the count of any one of the materials.
inline fn is_almost_uniform(materials: MaterialCount, count: Size) -> Bool {
  materials == 1 or (materials == 2 and (count == 1 or count == entry_count - 1))
}

// Records an edit that wrote some voxels, in a chunk that had `earlier` materials before it, and
// returns the width that the chunk is to have now. `count` is that of the material it wrote.
pub inline fn Pacer.next_width(
  edit self,
  width: Width,
  earlier: MaterialCount,
  materials: MaterialCount,
  count: Size,
  voxels: u32,
) -> Width {
  spec waited = if (earlier, materials) == (1, 2) { max_wait } else { max(old @wait - voxels, 0) }
  spec wait = if is_almost_uniform(materials, count) { waited } else { 0 }
  spec keeps_bit = wait > 0 and (width == 1 or earlier > 1)
  spec is_overfull = materials > 1 << width
  spec is_sparse = if materials == 1 { width > Int(keeps_bit) } else { 4 * materials <= 1 << width }
  spec earned = min(old @credit + voxels, max_credit)

  // Widening never waits, since the new material would have no index.
  claim if is_overfull { result > width }

  // Narrowing happens exactly when it's due and can be paid for.
  claim if not is_overfull {
    (result != width) == (is_sparse and earned >= narrowing_cost)
  }

  claim @credit == if result < width { earned - narrowing_cost } else { earned }
  claim result == width or result == widths.after_edit(width, materials, keeps_bit)
  claim @wait == wait

  // A chunk that still has to repack is never idle, so its next write asks again.
  claim if @is_idle() and result == width { widths.suits(width, materials, false) }

  @credit = min(@credit + voxels, max_credit)
  if not is_almost_uniform(materials, count) {
    @wait = 0
  } else if materials > earlier {
    @wait = max_wait
  } else {
    @wait = max(@wait - voxels, 0)
  }

  // A wider chunk that's already down to one material has been waiting for credit. It goes straight
  // to 0 bits, since stopping at 1 would make it wait for a second narrowing.
  spares_bit = @wait > 0 and (width == 1 or earlier > 1)
  if widths.suits(width, materials, spares_bit) { return width }
  if materials <= 1 << width {
    if @credit < narrowing_cost { return width }
    @credit -= narrowing_cost
  }

  widths.after_edit(width, materials, spares_bit)
}
