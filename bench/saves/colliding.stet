// Identifiers that a stranger might put in a save, chosen to collide in the palette's hash table.

// Returns up to 65,536 of them, which share one bucket, or two in the largest table.
pub fn identifiers(count: Size) -> List<u32> {
  var folded: u32 = 0
  List.filled_by(count, _ => {
    // With Fibonacci hashing, the next number in a bucket is a Fibonacci number away.
    var step: u32 = 1, next: u32 = 2
    while (u64(folded + step) *% 0x9e37_79b9_7f4a_7c15) >> 49 != 0 {
      (step, next) = (next, step + next)
    }

    folded += step
    folded ^ (folded >> 16)  // The hash's fold undoes itself.
  })
}
