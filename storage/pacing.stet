// Decides when a chunk repacks.
//
// Slack alone isn't enough. At the narrowest widths it's only a material or two, so placing and
// mining two blocks would repack on every other write. So narrowing is paid for with credit that
// writes earn. A chunk can only widen by as much as it has narrowed, and sixteen bits more, so that
// limits widening too.
//
// At 0 bits there's no slack at all, so even one block would repack a chunk as often as it could
// pay. So once a lone block has been placed, the chunk waits a while before it gives up its last
// bit. A lone block is the only voxel that differs from the rest of its chunk.
//
// The package's claims hold the numbers below to those in promised.stet.
import ./packed { Width }
import ./widths { MaterialCount }

// The voxels that have to be written to pay for one narrowing.
const narrowing_cost = 4096

// A chunk starts with this, and can save no more. It pays for narrowing from sixteen bits to none.
const max_credit = 15 * narrowing_cost

// The voxels that have to be written after a lone block is placed, to go from 1 bit to 0.
const max_wait = 4096

// What an edit did, which its chunk no longer shows.
pub data Change { voxels_written: u32, materials_before: Size }

pub type Pacer {
  pub readonly credit: Int where 0 <= it <= max_credit,

  // What's left of the wait for a lone block.
  pub readonly wait: Int where 0 <= it <= max_wait,
}

pub fn Pacer.new() -> Pacer { Pacer { credit: max_credit, wait: 0 } }

// Whether a write can only matter by changing the number of materials. It couldn't earn any credit,
// no narrowing is waiting, and there's no wait for a lone block to count down.
pub inline fn Pacer.is_idle(self) -> Bool { @credit == max_credit and @wait == 0 }

// Records an edit that has left a chunk with this many materials, and returns the width that the
// chunk is to have now.
pub inline fn Pacer.next_width(
  edit self,
  change: Change,
  width: Width,
  materials: MaterialCount,
  is_almost_uniform: Bool,
) -> Width {
  // These lines are what checks the body, so they work everything out for themselves.
  spec voxels = change.voxels_written
  spec before = change.materials_before
  spec waited = if (before, materials) == (1, 2) { max_wait } else { max(old @wait - voxels, 0) }
  spec wait = if is_almost_uniform { waited } else { 0 }
  spec keeps_bit = wait > 0 and (width == 1 or before > 1)
  spec is_overfull = materials > 1 << width
  spec is_sparse = if materials == 1 { width > Int(keeps_bit) } else { 4 * materials <= 1 << width }
  spec earned = min(old @credit + voxels, max_credit)
  proved require before > 0 and (materials <= 2 or not is_almost_uniform)

  // Widening never waits, since the new material would have no index.
  claim if is_overfull { result > width }

  // Narrowing happens exactly when it's due and can be paid for.
  claim if not is_overfull {
    (result != width) == (is_sparse and earned >= narrowing_cost)
  }

  claim @credit == if result < width { earned - narrowing_cost } else { earned }
  claim result == width or result == widths.after_edit(width, materials, keeps_bit)
  claim @wait == wait

  // A chunk that still has to repack is never idle, so its next write asks again.
  claim if @is_idle() and result == width { widths.suits(width, materials, false) }

  @credit = min(@credit + change.voxels_written, max_credit)
  if not is_almost_uniform {
    @wait = 0
  } else if materials > change.materials_before {
    @wait = max_wait
  } else {
    @wait = max(@wait - change.voxels_written, 0)
  }

  if widths.suits(width, materials, @keeps_bit(change, width)) { return width }
  if materials <= 1 << width {
    if @credit < narrowing_cost { return width }
    @credit -= narrowing_cost
  }

  widths.after_edit(width, materials, @keeps_bit(change, width))
}

// Whether a chunk of one material is to keep a bit for a lone block. A wider one that was already
// down to one material has been waiting for credit. It goes straight to 0 bits, since stopping at 1
// would make it wait for a second narrowing.
inline fn Pacer.keeps_bit(self, change: Change, width: Width) -> Bool {
  @wait > 0 and (width == 1 or change.materials_before > 1)
}
