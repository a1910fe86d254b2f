// Entries and strips for the tests of packing and of burial.
import ./packed { Offset, Packed, Strip, Width, entry_count }

pub fn packed_by(width: Width, value_at: fn(Offset) -> u16) -> Packed {
  values = List.filled_by(entry_count, at => value_at(at))
  Packed.from_bytes(width, values.map(value => u8.wrap(value)), values.map(value => u8(value >> 8)))
}

// Scrambles an offset, so that every bit of every entry is tried both ways.
pub fn sample(at: Offset, width: Width) -> u16 { u16(u64(u32(at) *% 0x9e37_79b9) >> (32 - width)) }

// Every single lane, and then runs of lanes that meet each end of a tile or cross its middle.
pub const sample_lanes: List<u32> = List.filled_by(32, lane => u32(1) << lane)
  + [0xffff_ffff, 0x0000_ff00, 0x3c3c_3c00, 0xe0e0_e0e0, 0x0007_0707, 0x00ff_ff00, 0x5555_5555]

pub fn has(strip: Strip, at: Int) -> Bool {
  strip.first <= at / 32 < strip.first + strip.tiles and (strip.lanes >> (at % 32)) & 1 == 1
}
