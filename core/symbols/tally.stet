// Counts for 512 placements at once. Each placement has one bit in each of a few planes, and its
// bits spell its count in binary.

part proofs/tally

import ../bitmap { Plane, block, is_set, words }

// A tally is a slice of planes. The first says which placements are out, and the rest are digits,
// lowest first. A count starts high enough that it overflows just as it passes the limit.
pub const out = 0

// The number that placement k's bits spell, or `top` if it's out.
pub spec fn level(tally: [Plane], k: Int) -> Int {
  claim 0 <= result <= top(tally.size)

  if tally.size == 0 or is_set(tally[out], k) { top(tally.size) } else { digits_from(tally, 1, k) }
}

// The first number that a tally with this many planes has no room for.
pub spec fn top(planes: Int) -> Int {
  claim result >= 1

  if planes <= 1 { 1 } else { 2 * top(planes - 1) }
}

// How many planes a tally needs for a limit, and the level that stands for a count of 0.
pub type Format { pub readonly limit: Size, pub readonly planes: Size, pub readonly zero: Size }
  claim @limit <= Size.max_items() and @planes >= 3 and @zero + @limit + 1 == top(@planes)

pub fn Format.new(limit: Size) -> Format {
  require limit <= Size.max_items()
  claim result.limit == limit

  var planes = 3, room = 4
  while room <= limit { (planes, room) = (planes + 1, 2 * room) }

  Format { limit, planes, zero: room - 1 - limit }
}

// Sets each count to 0, and puts out the placements that aren't `wanted`.
pub inline fn Format.reset(self, edit tally: [Plane], wanted: Plane) {
  require tally.size == @planes
  claim every k in 0..block {
    level(tally, k) == if is_set(wanted, k) { @zero } else { top(@planes) }
  }

  var rest: Size = @zero
  for digit in 1..tally.size {
    invariant rest == halved(@zero, digit - 1)
    invariant every done in 1..digit {
      every k in 0..block { is_set(tally[done], k) == (halved(@zero, done - 1) % 2 == 1) }
    }

    tally[digit] = filled(rest % 2 == 1)
    rest /= 2
  }

  tally[out] = opposite(wanted)
  prove every k in 0..block { digits_from(tally, 1, k) == @zero } by { spells(tally, @zero, 1, k) }
}

pub inline fn filled(bit: Bool) -> Plane {
  claim every k in 0..block { is_set(result, k) == bit }

  [if bit { ~u64(0) } else { 0 }; words]
}

inline fn opposite(plane: Plane) -> Plane {
  claim every k in 0..block { is_set(result, k) == not is_set(plane, k) }

  var flipped = plane
  for k in 0..words { flipped[k] = ~plane[k] }
  flipped
}

inline fn either(a: Plane, b: Plane) -> Plane {
  claim every k in 0..block { is_set(result, k) == (is_set(a, k) or is_set(b, k)) }

  var both = a
  for k in 0..words { both[k] |= b[k] }
  both
}

pub inline fn is_full(plane: Plane) -> Bool {
  claim result == every k in 0..block { is_set(plane, k) }

  var clear: u32 = 0
  for k in 0..words {
    clear |= if plane[k] != ~u64(0) { u32(1) << k } else { 0 }
  }

  clear == 0
}

pub inline fn is_clear(plane: Plane) -> Bool {
  claim result == every k in 0..block { not is_set(plane, k) }

  is_full(opposite(plane))
}

pub inline fn has(plane: Plane, k: Size) -> Bool {
  claim result == is_set(plane, k)

  (plane[k / 64] >> (k % 64)) & 1 == 1
}

// A tally's first three planes, which stay in registers while it's being added to.
pub type Adder { pub readonly are_out: Plane, ones: Plane, twos: Plane }

pub spec fn Adder.level(self, tally: [Plane], k: Int) -> Int {
  if is_set(@are_out, k) { return top(tally.size) }
  Int(is_set(@ones, k)) + 2 * Int(is_set(@twos, k)) + 4 * digits_from(tally, 3, k)
}

pub inline fn Adder.of(tally: [Plane]) -> Adder {
  require tally.size >= 3
  claim every k in 0..block { result.level(tally, k) == level(tally, k) }

  Adder { are_out: tally[out], ones: tally[1], twos: tally[2] }
}

// Adds four planes. Returns false if every placement is then out.
pub inline fn Adder.add(
  edit self,
  edit tally: [Plane],
  a: Plane,
  b: Plane,
  c: Plane,
  d: Plane,
) -> Bool {
  require tally.size >= 3
  claim every k in 0..block {
    @level(tally, k) == min(
      (old self).level(old tally, k)
        + Int(is_set(a, k))
        + Int(is_set(b, k))
        + Int(is_set(c, k))
        + Int(is_set(d, k)),
      top(tally.size),
    )
  }

  claim result or every k in 0..block { @level(tally, k) == top(tally.size) }

  (first, second) = (add_two(edit @ones, a, b), add_two(edit @ones, c, d))
  overflow = carry_from_fours(edit tally, add_two(edit @twos, first, second))
  @are_out = either(@are_out, overflow)
  not is_full(@are_out)
}

pub inline fn Adder.store(self, edit tally: [Plane]) {
  require tally.size >= 3
  claim every k in 0..block { level(tally, k) == @level(old tally, k) }

  (tally[out], tally[1], tally[2]) = (@are_out, @ones, @twos)
}

// Adds a plane to the third digit, and returns what overflows the last.
inline fn carry_from_fours(edit tally: [Plane], fours: Plane) -> Plane {
  require tally.size >= 3
  claim every k in 0..block {
    digits_from(tally, 3, k) + (if is_set(result, k) { top(tally.size - 2) } else { 0 })
      == digits_from(old tally, 3, k) + Int(is_set(fours, k))
  }

  var carry = fours
  for digit in 3..tally.size {
    invariant every later in digit..tally.size { tally[later] == (old tally)[later] }
    invariant every k in 0..block {
      is_set(carry, k) == carries(old tally, is_set(fours, k), digit, k)
    }

    carry = add_two(edit tally[digit], carry, filled(false))
  }

  prove every k in 0..block {
    digits_from(tally, 3, k) + (if is_set(carry, k) { top(tally.size - 2) } else { 0 })
      == digits_from(old tally, 3, k) + Int(is_set(fours, k))
  } by {
    carrying_adds(old tally, tally, is_set(fours, k), 3, k)
  }

  carry
}

// Adds two planes to a digit, and returns the carry.
inline fn add_two(edit digit: Plane, a: Plane, b: Plane) -> Plane {
  claim every k in 0..block {
    Int(is_set(digit, k)) + 2 * Int(is_set(result, k))
      == Int(is_set(old digit, k)) + Int(is_set(a, k)) + Int(is_set(b, k))
  }

  var carry: Plane = [0; words]
  for k in 0..words {
    carry[k] = (a[k] & b[k]) | (digit[k] & (a[k] ^ b[k]))
    digit[k] ^= a[k] ^ b[k]
  }

  carry
}

// Copies each count that's lower than best's into it, and returns which they are.
pub inline fn keep_lower(edit best: [Plane], tally: [Plane]) -> Plane {
  require best.size == tally.size, tally.size > 0
  claim every k in 0..block {
    is_set(result, k) == (level(tally, k) < level(old best, k))
      and level(best, k) == min(level(tally, k), level(old best, k))
  }

  var is_lower = filled(false), is_settled = filled(false)
  for digit in reverse 1..tally.size {
    invariant every k in 0..block {
      is_set(is_lower, k) == (digits_from(tally, digit, k) < digits_from(best, digit, k))
        and is_set(is_settled, k) == (digits_from(tally, digit, k) != digits_from(best, digit, k))
    }

    copy_where(edit is_lower, best[digit], both(opposite(is_settled), opposite(tally[digit])))
    is_settled = either(is_settled, unlike(tally[digit], best[digit]))
  }

  is_lower = both(opposite(tally[out]), either(is_lower, best[out]))
  for plane in 0..tally.size { copy_where(edit best[plane], tally[plane], is_lower) }

  prove every k in 0..block {
    level(best, k) == if is_set(is_lower, k) { level(tally, k) } else { level(old best, k) }
  } by {
    if is_set(is_lower, k) { same_digits(best, tally, 1, k) }
  }

  is_lower
}

inline fn both(a: Plane, b: Plane) -> Plane {
  claim every k in 0..block { is_set(result, k) == (is_set(a, k) and is_set(b, k)) }

  var plane = a
  for k in 0..words { plane[k] &= b[k] }
  plane
}

inline fn unlike(a: Plane, b: Plane) -> Plane {
  claim every k in 0..block { is_set(result, k) == (is_set(a, k) != is_set(b, k)) }

  var plane = a
  for k in 0..words { plane[k] ^= b[k] }
  plane
}

pub inline fn copy_where(edit to: Plane, from: Plane, which: Plane) {
  claim every k in 0..block {
    is_set(to, k) == if is_set(which, k) { is_set(from, k) } else { is_set(old to, k) }
  }

  for k in 0..words { to[k] = (to[k] & ~which[k]) | (from[k] & which[k]) }
}

// Returns the lowest level among the placements that aren't out, and which of them have it. There
// has to be one.
pub inline fn lowest(tally: [Plane]) -> (Size, Plane) {
  require tally.size > 0
  claim every k in 0..block {
    if is_set(tally[out], k) {
      not is_set(result.1, k)
    } else {
      level(tally, k) >= result.0 and is_set(result.1, k) == (level(tally, k) == result.0)
    }
  }

  claim is_full(tally[out]) or any k in 0..block { is_set(result.1, k) }

  var others = tally[out], least: Size = 0
  for digit in reverse 1..tally.size {
    invariant every k in 0..block {
      if is_set(tally[out], k) {
        is_set(others, k)
      } else {
        digits_from(tally, digit, k) >= least
          and is_set(others, k) == (digits_from(tally, digit, k) > least)
      }
    }

    invariant is_full(tally[out]) or any k in 0..block { not is_set(others, k) }

    with_ones = either(others, tally[digit])
    least *= 2
    if is_full(with_ones) { least += 1 } else { others = with_ones }
  }

  (least, opposite(others))
}

pub inline fn put_out(edit tally: [Plane], which: Plane) {
  claim every k in 0..block {
    level(tally, k) == if is_set(which, k) { top(tally.size) } else { level(old tally, k) }
  }

  tally[out] = either(tally[out], which)
}
