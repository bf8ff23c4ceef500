// A bit for each cell of a grid, which can be set a rectangle at a time and read many at once.

// A block of bits is read at once, as a plane of this many words.
pub const words = 8
pub const block = 64 * words

pub type Plane = [u64; words]

// The bits are stored row by row. There are some to spare, so that a square or a block of them can
// be read at the bottom edge.
pub type Bitmap { pub readonly width: Size, pub readonly height: Size, bits: List<u64> }

// Whether the bit is set for this index into the grid's cells.
pub spec fn Bitmap.has_index(self, at: Int) -> Bool { is_set(@bits, at) }

pub spec fn Bitmap.has(self, x: Int, y: Int) -> Bool { @has_index(y * @width + x) }

pub spec fn is_set(bits: [u64], at: Int) -> Bool {
  0 <= at < 64 * bits.size and has_bit(bits[at / 64], at % 64)
}

pub fn Bitmap.new(width: Size, height: Size) -> Bitmap {
  claim result.width == width and result.height == height
  claim every x in 0..width {
    every y in 0..height { not result.has(x, y) }
  }

  Bitmap { width, height, bits: List.filled(width * (height + 3) / 64 + words + 1, u64(0)) }
}

pub inline fn Bitmap.at(self, x: Size, y: Size) -> Bool {
  claim result == @has(x, y)

  at = y * @width + x
  (@bits[at / 64] >> (at % 64)) & 1 == 1
}

// Returns the 64 bits from this index.
pub inline fn Bitmap.run_from(self, at: Size) -> u64 {
  claim every k in 0..64 { has_bit(result, k) == @has_index(at + k) }

  pair = @bits[at / 64..at / 64 + 2]
  straddling(pair[0], pair[1], at % 64)
}

inline fn straddling(low: u64, high: u64, shift: Size) -> u64 {
  proved require shift < 64
  claim every k in 0..64 {
    has_bit(result, k)
      == if shift + k < 64 { has_bit(low, shift + k) } else { has_bit(high, shift + k - 64) }
  }

  (low >> shift) | ((high <<% 1) <<% (63 - shift))
}

// Returns a block of bits, which starts at a multiple of its size.
pub inline fn Bitmap.block_from(self, at: Size) -> Plane {
  claim if at % 64 == 0 {
    every k in 0..64 * words { is_set(result, k) == @has_index(at + k) }
  }

  part = @bits[at / 64..at / 64 + words]
  var plane: Plane = [0; words]
  for k in 0..words { plane[k] = part[k] }
  plane
}

// Returns 4 by 4 bits, row by row.
pub inline fn Bitmap.square_from(self, x: Size, y: Size) -> u16 {
  claim every k in 0..16 { has_bit(result, k) == @has(x + k % 4, y + k / 4) }

  at = y * @width + x
  stacked(
    @run_from(at),
    @run_from(at + @width),
    @run_from(at + 2 * @width),
    @run_from(at + 3 * @width),
  )
}

inline fn stacked(first: u64, second: u64, third: u64, fourth: u64) -> u16 {
  claim every k in 0..4 {
    has_bit(result, k) == has_bit(first, k)
      and has_bit(result, 4 + k) == has_bit(second, k)
      and has_bit(result, 8 + k) == has_bit(third, k)
      and has_bit(result, 12 + k) == has_bit(fourth, k)
  }

  u16((first & 15) | ((second & 15) << 4) | ((third & 15) << 8) | ((fourth & 15) << 12))
}

// Sets the part of a rectangle that's inside the grid.
pub fn Bitmap.mark(edit self, left: Int, right: Int, top: Int, bottom: Int) {
  claim @width == old @width and @height == old @height
  claim every x in 0..@width {
    every y in 0..@height {
      @has(x, y) == ((old self).has(x, y) or (left <= x < right and top <= y < bottom))
    }
  }

  (width, first) = (@width, max(left, 0))
  length = min(right, width) - first
  edit bits = @bits[..]
  for row in max(top, 0)..min(bottom, @height) {
    invariant every x in 0..width {
      every y in 0..@height {
        is_set(bits, y * width + x)
          == ((old self).has(x, y) or (left <= x < right and top <= y < row))
      }
    }

    start = row * width + first
    if 0 < length < 64 {
      set_short_run(edit bits, start, length)
    } else {
      set_bits(edit bits, start, start + length)
    }

    // A run never spills into another row.
    prove every x in 0..width {
      every y in 0..@height {
        (start <= y * width + x < start + length) == (y == row and left <= x < right)
      }
    }
  }
}

// This has no branch to mispredict.
inline fn set_short_run(edit bits: [u64], start: Size, length: Size) {
  proved require length < 64
  claim every at in 0..64 * bits.size {
    is_set(bits, at) == (is_set(old bits, at) or start <= at < start + length)
  }

  edit pair = bits[start / 64..start / 64 + 2]
  (pair[0], pair[1]) = with_run(pair[0], pair[1], start % 64, length)
}

inline fn with_run(low: u64, high: u64, shift: Size, length: Size) -> (u64, u64) {
  proved require shift < 64, length < 64
  claim every k in 0..64 {
    has_bit(result.0, k) == (has_bit(low, k) or shift <= k < shift + length)
  }

  claim every k in 0..64 {
    has_bit(result.1, k) == (has_bit(high, k) or 64 + k < shift + length)
  }

  run = (u64(1) << length) - 1
  (low | (run <<% shift), high | ((run >> 1) >> (63 - shift)))
}

// Sets bits start..end, if there are any.
pub inline fn set_bits(edit bits: [u64], start: Int, end: Int) {
  claim every at in 0..64 * bits.size {
    is_set(bits, at) == (is_set(old bits, at) or start <= at < end)
  }

  if start >= end { return }
  (first, last) = (start >> 6, (end - 1) >> 6)
  if first == last {
    bits[first] = with_span(bits[first], start & 63, (end - 1) & 63)
  } else {
    bits[first] = with_span(bits[first], start & 63, 63)
    for word in first + 1..last { bits[word] = ~u64(0) }
    bits[last] = with_span(bits[last], 0, (end - 1) & 63)
  }
}

inline fn with_span(word: u64, first: Size, last: Size) -> u64 {
  proved require first < 64, last < 64
  claim every k in 0..64 {
    has_bit(result, k) == (has_bit(word, k) or first <= k <= last)
  }

  word | ((~u64(0) <<% first) & (~u64(0) >> (63 - last)))
}
