// Decides when a chunk repacks.
//
// Slack alone isn't enough. At the narrowest widths it's only a material or two, so placing and
// mining two blocks would repack on every other write. So narrowing is paid for with credit that
// writes earn. A chunk can only widen by as much as it has narrowed, and sixteen bits more, so that
// limits widening too.
//
// At 0 bits there's no slack at all, so even one block would repack a chunk as often as it could
// pay. So mining a lone block straight after it was placed leaves the chunk a bit.
import ./packed { Width }
import ./widths { MaterialCount }

// The voxels that have to be written to pay for one narrowing.
pub const narrowing_cost = 4096

// A chunk starts with this, and can save no more. It pays for narrowing from sixteen bits to none.
pub const max_credit = 15 * narrowing_cost

pub type Pacer {
  pub readonly credit: Int where 0 <= it <= max_credit,

  // Whether the last edit placed or mined a lone block. That's a write of one voxel, which takes
  // the chunk from one material to two, or from two to one.
  pub readonly has_toggled: Bool,
}

pub fn Pacer.new() -> Pacer { Pacer { credit: max_credit, has_toggled: false } }

// Whether a write can only matter by changing the number of materials. It couldn't earn any credit,
// no narrowing is waiting, and there's no lone block to forget.
pub inline fn Pacer.is_idle(self) -> Bool { @credit == max_credit and not @has_toggled }

// Records an edit that wrote some voxels, in a chunk that had `earlier` materials before it, and
// returns the width that the chunk is to have now.
pub inline fn Pacer.next_width(
  edit self,
  width: Width,
  earlier: MaterialCount,
  materials: MaterialCount,
  voxels: u32,
) -> Width {
  spec is_toggle = voxels == 1 and (earlier, materials) is (1, 2) | (2, 1)
  spec keeps_bit = old @has_toggled and is_toggle
  spec is_overfull = materials > 1 << width
  spec is_sparse = if materials == 1 { width > Int(keeps_bit) } else { 4 * materials <= 1 << width }
  spec earned = min(old @credit + voxels, max_credit)

  // Widening never waits, since the new material would have no index.
  claim if is_overfull { result > width }

  // Narrowing happens exactly when it's due and can be paid for.
  claim if not is_overfull {
    (result != width) == (is_sparse and earned >= narrowing_cost)
  }

  claim @credit == if result < width { earned - narrowing_cost } else { earned }
  claim result == width or result == widths.after_edit(width, materials, keeps_bit)
  claim @has_toggled == is_toggle

  // A chunk that still has to repack is never idle, so its next write asks again.
  claim if @is_idle() and result == width { widths.suits(width, materials, false) }

  toggles = voxels == 1 and earlier + materials == 3
  toggles_back = replace(edit @has_toggled, toggles) and toggles
  @credit = min(@credit + voxels, max_credit)
  if widths.suits(width, materials, toggles_back) { return width }
  if materials <= 1 << width {
    if @credit < narrowing_cost { return width }
    @credit -= narrowing_cost
  }

  widths.after_edit(width, materials, toggles_back)
}
