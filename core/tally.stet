// Counts for 512 placements at once. Each placement has one bit in each of a few planes, and its
// bits spell its count in binary.

pub const words = 8
pub const block = 64 * words

pub type Plane = [u64; words]

// A tally is a slice of planes. The first says which placements are out, and the rest are digits,
// lowest first. A count starts high enough that it overflows just as it passes the limit.
pub const out = 0

// How many planes a tally needs for a limit, and the count that stands for 0.
pub data Format { planes: Size, zero: Size }

pub fn Format.new(limit: Size) -> Format {
  digits = max(2, u64(limit).bit_width())
  Format { planes: 1 + digits, zero: (1 << digits) - 1 - limit }
}

// Sets each count to 0, and puts out the placements that aren't `wanted`.
pub inline fn Format.reset(self, edit tally: [Plane], wanted: Plane) {
  for k in 0..words { tally[out][k] = ~wanted[k] }
  for digit in 1..tally.size {
    tally[digit] = [if (@zero >> (digit - 1)) & 1 == 1 { ~u64(0) } else { 0 }; words]
  }
}

pub inline fn is_full(plane: Plane) -> Bool {
  var clear: u32 = 0
  for k in 0..words {
    clear |= if plane[k] != ~u64(0) { u32(1) << k } else { 0 }
  }

  clear == 0
}

// Adds the four planes of `step` to the tally, for each step in turn. Returns false as soon as
// every placement is out. plane_of(step, i, out) may give anything for placements that are out.
pub inline fn add<T: Any>(
  edit tally: [Plane],
  steps: [T],
  plane_of: fn(T, Size, Plane) -> Plane,
) -> Bool {
  require tally.size >= 3

  var are_out = tally[out], ones = tally[1], twos = tally[2]
  for step in steps {
    first = add_two(edit ones, plane_of(step, 0, are_out), plane_of(step, 1, are_out))
    second = add_two(edit ones, plane_of(step, 2, are_out), plane_of(step, 3, are_out))
    var carry = add_two(edit twos, first, second)
    for digit in 3..tally.size { carry = add_two(edit tally[digit], carry, [0; words]) }
    for k in 0..words { are_out[k] |= carry[k] }
    if is_full(are_out) { return false }
  }

  (tally[out], tally[1], tally[2]) = (are_out, ones, twos)
  true
}

// Adds two planes to a digit, and returns the carry.
inline fn add_two(edit digit: Plane, a: Plane, b: Plane) -> Plane {
  var carry: Plane = [0; words]
  for k in 0..words {
    carry[k] = (a[k] & b[k]) | (digit[k] & (a[k] ^ b[k]))
    digit[k] ^= a[k] ^ b[k]
  }

  carry
}

// Copies each count that's lower than best's into it, and returns which they are.
pub inline fn keep_lower(edit best: [Plane], tally: [Plane]) -> Plane {
  require best.size == tally.size, tally.size > 0

  var is_lower: Plane = [0; words]
  for digit in 1..tally.size {
    (ours, theirs) = (tally[digit], best[digit])
    for k in 0..words {
      is_lower[k] = (~ours[k] & theirs[k]) | (is_lower[k] & ~(ours[k] ^ theirs[k]))
    }
  }

  for k in 0..words { is_lower[k] = ~tally[out][k] & (is_lower[k] | best[out][k]) }
  for plane in 0..tally.size { copy_where(edit best[plane], tally[plane], is_lower) }
  is_lower
}

pub inline fn copy_where(edit to: Plane, from: Plane, which: Plane) {
  for k in 0..words { to[k] = (to[k] & ~which[k]) | (from[k] & which[k]) }
}

// Returns the lowest count among the placements that aren't out, and which of them have it. There
// has to be one.
pub inline fn Format.lowest(self, tally: [Plane]) -> (Size, Plane) {
  var others = tally[out], count = 0
  for digit in reverse 1..tally.size {
    var with_ones = others
    for k in 0..words { with_ones[k] |= tally[digit][k] }
    count *= 2
    if is_full(with_ones) { count += 1 } else { others = with_ones }
  }

  for k in 0..words { others[k] = ~others[k] }
  (count - @zero, others)
}

pub inline fn put_out(edit tally: [Plane], which: Plane) {
  for k in 0..words { tally[out][k] |= which[k] }
}
