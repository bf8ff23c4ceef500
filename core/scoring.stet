// What the scores have in common, over symbols and over numbers.

// Placements are scored this many at a time, side by side, so that each takes one lane of a vector.
pub const lanes = 16

// The most that a partly seen placement may cost, and the fewest cells that it may see.
pub data Bar { cost: F64, seen: Size }

// How many cells of partly seen placements are compared between one look at the bar and the next.
pub const sifting_batch = 16

// Scales a total over the seen cells up to all of the compared ones.
pub inline fn prorated(total: F64, compared: Size, seen: Size) -> F64 {
  if seen == compared { return total }
  product = total * F64(compared)
  if product.is_finite() { return product / F64(seen) }
  total / headroom * F64(compared) / F64(seen) * headroom
}

// This is more than any count, and is a power of two, so scaling by it rounds nothing.
const headroom = F64(1 << 60)
