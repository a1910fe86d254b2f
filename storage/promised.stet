// The numbers that README.md and NOTES.md promise about repacking. Only claims use them.
//
// They're spelled out apart from pacing.stet's on purpose, so that a slip there fails a proof.

// The voxels that have to be written to earn a narrowing.
pub const narrowing_cost = 4096

// What a chunk starts with, and the most that it can save, which is fifteen narrowings.
pub const max_credit = 15 * narrowing_cost

// The voxels that have to be written after a lone block is placed, to go from 1 bit to 0.
pub const lone_block_wait = 4096

// The most writes that a chunk can take to give its memory back, whatever it's waiting for.
pub const writes_to_settle = 4096
