// Random numbers that cost little beside the calls that are being timed.

pub type Dice { state: u64 }

pub fn Dice.new(seed: Int) -> Dice { Dice { state: u64(seed) *% 0xd6e8_feb8_6659_fd93 } }

// Returns 62 random bits.
pub inline fn Dice.bits(edit self) -> Int {
  @state = @state +% 0xa076_1d64_78bd_642f
  other = @state ^ 0xe703_7ed1_a0b4_28db
  Int((@state.mul_high(other) ^ (@state *% other)) >> 2)
}

pub inline fn Dice.between(edit self, low: Int, high: Int) -> Int {
  low + (((@bits() & 0xffff_ffff) * (high - low + 1)) >> 32)
}
