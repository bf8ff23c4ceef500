// A stretch of a grid, with a bit for each cell and each of a few symbols, which is set if the cell
// isn't that symbol.

part proofs/packed

import masks
import ../bitmap { Plane, block, is_set, words }
import ./probes { Probe, differs, wrong_probes }
import ./tally { Adder, level, top }

// Each symbol has a row of `stride` bytes. If it's `spread`, seven more follow that start one cell
// later each, so that any probe's bits start at a whole byte. That pays if most probes are used.
// A last row of zeros is for the probes that fill up a step.
pub type Packed { bytes: List<u8>, stride: Size, is_spread: Bool }

// A step adds this many probes.
const step = 4

// It has each probe's bit for each of the cells, and its row of zeros.
pub spec fn Packed.shows<T: Equal>(self, cells: [T], symbols: [T]) -> Bool {
  (every probe: Probe {
    every at in 0..cells.size - probe.offset {
      if probe.symbol < symbols.size {
        bit_at(@bytes, @address_of(probe) + at)
          == differs(cells, at + probe.offset, symbols[probe.symbol])
      }
    }
  })
    and @stride <= @bytes.size
    and every at in 8 * (@bytes.size - @stride)..8 * @bytes.size { not bit_at(@bytes, at) }
}

// `length` is at least the number of cells. Any bits past those are 0.
pub simd fn Packed.of<T: Equal>(cells: [T], symbols: [T], length: Size, is_spread: Bool) -> Packed {
  require cells.size <= length
  claim result.shows(cells, symbols)

  stride = (length + 2 * block) / block * (block / 8)
  each = if is_spread { 8 } else { 1 }
  rows = symbols.size * each
  var bytes = List.filled((rows + 1) * stride, u8(0))
  for word in 0..cells.size / 64 + 1 {
    part = cells[64 * word..]
    for line in 0..4 { cells.prefetch(64 * word + 1024 + 16 * line) }
    for next, symbol in symbols {
      invariant every i, other in symbols {
        has_row(bytes, stride, i * each, cells, other, 0, 64 * word + if i < next { 64 } else { 0 })
      }

      store_word(edit bytes, stride, next * each, word, differing(part, symbol))
    }
  }

  if is_spread {
    for row in 0..rows {
      invariant every done in 0..rows {
        if done < row or done % 8 == 0 {
          has_row(bytes, stride, done, cells, symbols[done / 8], done % 8, cells.size)
        }
      }

      if row % 8 != 0 { copy_shifted(edit bytes, stride, row - row % 8, row % 8) }
    }
  }

  packed = Packed { bytes, stride, is_spread }
  proof rows_show(packed, cells, symbols)
  packed
}

inline fn store_word(edit bytes: [u8], stride: Size, row: Size, word: Size, bits: u64) {
  proved require 8 * word + 8 <= stride
  claim every other in 0..bytes.size {
    every at in 0..8 * stride {
      row_bit(bytes, stride, other, at)
        == if other == row and at / 64 == word {
          has_bit(bits, at % 64)
        } else {
          row_bit(old bytes, stride, other, at)
        }
    }
  }

  start = row * stride + 8 * word
  bytes.store_le64(start, bits)
}

// Fills the row that's `shift` after `source` with that one's bits from `shift` on, apart from its
// last block.
inline fn copy_shifted(edit bytes: [u8], stride: Size, source: Size, shift: Size) {
  proved require 0 < shift < 8, stride % (8 * words) == 0
  claim every at in 0..8 * stride - block {
    row_bit(bytes, stride, source + shift, at) == row_bit(old bytes, stride, source, at + shift)
  }

  claim every other in 0..bytes.size {
    every at in 0..8 * stride {
      other == source + shift
        or row_bit(bytes, stride, other, at) == row_bit(old bytes, stride, other, at)
    }
  }

  for word in 0..stride / 8 - words {
    invariant every at in 0..64 * word {
      row_bit(bytes, stride, source + shift, at) == row_bit(old bytes, stride, source, at + shift)
    }

    invariant every other in 0..bytes.size {
      every at in 0..8 * stride {
        other == source + shift
          or row_bit(bytes, stride, other, at) == row_bit(old bytes, stride, other, at)
      }
    }

    start = source * stride + 8 * word
    bits = shifted(load_word(bytes, start), load_word(bytes, start + 1), shift)
    store_word(edit bytes, stride, source + shift, word, bits)
  }
}

inline fn load_word(bytes: [u8], at: Size) -> u64 {
  claim every k in 0..64 { has_bit(result, k) == bit_at(bytes, 8 * at + k) }

  bytes.load_le64(at)
}

// `next` starts a byte after `first`.
inline fn shifted(first: u64, next: u64, shift: Size) -> u64 {
  proved require shift < 8
  claim every k in 0..64 {
    has_bit(result, k) == (has_bit(first, k + shift) or has_bit(next, k + shift - 8))
  }

  (first >> shift) | (next <<% (8 - shift))
}

// Returns a bit for each of the first 64 cells, which is set if it isn't the symbol.
pub inline fn differing<T: Equal>(cells: [T], symbol: T) -> u64 {
  claim every k in 0..64 { has_bit(result, k) == differs(cells, k, symbol) }

  var bits: u64 = 0
  if cells.size < 64 {
    for k, cell in cells {
      bits |= if cell != symbol { u64(1) <<% k } else { 0 }
    }
  } else {
    for part in 0..4 {
      invariant every j in 0..64 {
        has_bit(bits, j) == (j < 16 * part and differs(cells, j, symbol))
      }

      bits = with_quarter(bits, part, masks.bitmask_x16(k => cells[16 * part + k] != symbol))
    }
  }

  bits
}

inline fn with_quarter(bits: u64, part: Size, quarter: u16) -> u64 {
  proved require part < 4
  claim every k in 0..64 {
    has_bit(result, k) == (has_bit(bits, k) or has_bit(quarter, k - 16 * part))
  }

  bits | (u64(quarter) <<% (16 * part))
}

// Where some probes' bits start, with enough more in the row of zeros to make whole steps.
pub type Lookups { addresses: List<Size>, pub readonly probes: ProofOnly<List<Probe>> }

pub spec fn Packed.has_lookups(self, lookups: Lookups) -> Bool {
  lookups.addresses.size % step == 0
    and lookups.addresses.size >= lookups.probes.size
    and every i, address in lookups.addresses {
      address
        == if i < lookups.probes.size {
          @address_of(lookups.probes[i])
        } else {
          8 * (@bytes.size - @stride)
        }
    }
}

pub fn Packed.lookups_of(self, probes: [Probe]) -> Lookups {
  claim @has_lookups(result) and identical(result.probes, probes)

  var addresses = List<Size>.filled(probes.size.round_up(step), 8 * (@bytes.size - @stride))
  for i, probe in probes {
    (row, bit) = if @is_spread {
      (8 * probe.symbol + probe.offset % 8, probe.offset - probe.offset % 8)
    } else {
      (probe.symbol, probe.offset)
    }

    addresses[i] = 8 * @stride * row + bit
  }

  Lookups { addresses, probes: proof_only(probes) }
}

// How many of the lookups' bits are set for the placement at this cell of the stretch.
pub spec fn Packed.wrong(self, lookups: Lookups, at: Int) -> Int {
  @wrong_among(lookups.addresses, at)
}

// Adds the lookups' mismatches to the tally of the block that starts at this cell of the stretch.
// Returns false if every placement is then out, and may then leave anything in the tally.
internal inline fn Packed.add(self, edit counts: [Plane], lookups: Lookups, start: Size) -> Bool {
  proved require @has_lookups(lookups), start % 8 == 0
  claim every k in 0..block {
    sum = level(old counts, k) + @wrong(lookups, start + k)
    if result { level(counts, k) == min(sum, top(counts.size)) } else { sum >= top(counts.size) }
  }

  bytes = @bytes[start / 8..]
  var adder = Adder.of(counts)
  for i in 0..lookups.addresses.size / step {
    invariant every k in 0..block {
      adder.level(counts, k) == min(
        level(old counts, k) + @wrong_among(lookups.addresses[..step * i], start + k),
        top(counts.size),
      )
    }

    four = lookups.addresses[step * i..step * i + step]
    prove if @is_spread {
      every address in four { address % 8 == 0 }
    }

    planes = if @is_spread {
      [
        plane_at(bytes, four[0] / 8),
        plane_at(bytes, four[1] / 8),
        plane_at(bytes, four[2] / 8),
        plane_at(bytes, four[3] / 8),
      ]
    } else {
      [
        shifted_plane(bytes, four[0]),
        shifted_plane(bytes, four[1]),
        shifted_plane(bytes, four[2]),
        shifted_plane(bytes, four[3]),
      ]
    }

    proof one_more_step(self, lookups.addresses, i, start, planes)
    if not adder.add(edit counts, planes[0], planes[1], planes[2], planes[3]) { return false }
  }

  adder.store(edit counts)
  true
}

inline fn plane_at(bytes: [u8], at: Size) -> Plane {
  claim every k in 0..block { is_set(result, k) == bit_at(bytes, 8 * at + k) }

  part = bytes[at..at + 8 * words]
  var plane: Plane = [0; words]
  for k in 0..words { plane[k] = load_word(part, 8 * k) }
  plane
}

inline fn shifted_plane(bytes: [u8], bit: Size) -> Plane {
  claim every k in 0..block { is_set(result, k) == bit_at(bytes, bit + k) }

  (first, next) = (plane_at(bytes, bit / 8), plane_at(bytes, bit / 8 + 1))
  var plane: Plane = [0; words]
  for k in 0..words { plane[k] = shifted(first[k], next[k], bit % 8) }
  plane
}
