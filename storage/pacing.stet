// Decides when a chunk repacks.
//
// Slack alone isn't enough. At the narrowest widths it's only a material or two, so placing and
// mining two blocks would repack on every other write. So narrowing is paid for with credit that
// writes earn. A chunk can only widen by as much as it has narrowed, and fifteen bits more, so that
// limits widening too.
import ./packed { Width }
import ./widths { MaterialCount }

// The voxels that have to be written to pay for one narrowing.
pub const narrowing_cost = 4096

// A chunk starts with this, and can save no more. It pays for narrowing from sixteen bits to one.
pub const max_credit = 15 * narrowing_cost

pub type Pacer { pub readonly credit: Int where 0 <= it <= max_credit }

pub fn Pacer.new() -> Pacer { Pacer { credit: max_credit } }

// Whether a write can only matter by changing the number of materials. It couldn't earn any credit,
// and no narrowing is waiting to be paid for.
pub inline fn Pacer.is_idle(self) -> Bool { @credit == max_credit }

// Records an edit that wrote some voxels, and returns whether the chunk is to repack now.
pub inline fn Pacer.should_repack(
  edit self,
  width: Width,
  materials: MaterialCount,
  voxels: u32,
) -> Bool {
  spec is_overfull = materials > 1 << width
  spec is_sparse = 4 * materials <= 1 << width
  spec earned = min(old @credit + voxels, max_credit)

  // Widening never waits, since the new material would have no index.
  claim if is_overfull { result }

  // Narrowing happens exactly when it's due and can be paid for.
  claim if not is_overfull { result == (is_sparse and earned >= narrowing_cost) }
  claim @credit == if result and is_sparse { earned - narrowing_cost } else { earned }

  // A chunk that still has to repack is never idle, so its next write asks again.
  claim if @is_idle() and not result { not is_overfull and not is_sparse }

  @credit = min(@credit + voxels, max_credit)
  if widths.suits(width, materials) { return false }
  if materials > 1 << width { return true }
  if @credit < narrowing_cost { return false }
  @credit -= narrowing_cost
  true
}
