// A stretch of a grid, with a bit for each cell and each of a few symbols, which is set if the cell
// isn't that symbol.

import masks
import ./probes { Probe }
import ./tally { Adder, Plane, block, words }

// Each symbol has a row of `stride` bytes. If it's `spread`, seven more follow that start one cell
// later each, so that any probe's bits start at a whole byte. That pays if most probes are used.
// A last row of zeros is for the probes that fill up a step.
pub type Packed { bytes: List<u8>, stride: Size, is_spread: Bool }

// Where four probes' bits start.
pub type Step = [Size; 4]

// `length` is at least the number of cells. Any bits past those are 0.
pub simd fn Packed.of<T: Equal>(cells: [T], symbols: [T], length: Size, is_spread: Bool) -> Packed {
  stride = (length + 2 * block) / block * (block / 8)
  each = if is_spread { 8 * stride } else { stride }
  var bytes = List.filled(symbols.size * each + stride, u8(0))
  whole = cells.size / 64
  for word in 0..whole {
    part = cells[64 * word..64 * word + 64]
    for line in 0..4 { cells.prefetch(64 * word + 1024 + 16 * line) }
    for i, symbol in symbols {
      bytes.store_le64(i * each + 8 * word, differing(part, symbol))
    }
  }

  for i, symbol in symbols {
    bytes.store_le64(i * each + 8 * whole, differing(cells[64 * whole..], symbol))
    if not is_spread { continue }
    for at in i * each..i * each + stride - 8 * words by 8 * words {
      for shift in 1..8 {
        plane = shifted_plane(bytes, 8 * at + shift)
        edit row = bytes[at + shift * stride..][..8 * words]
        for k in 0..words { row.store_le64(8 * k, plane[k]) }
      }
    }
  }

  Packed { bytes, stride, is_spread }
}

// Returns a bit for each of the first 64 cells, which is set if it isn't the symbol.
pub inline fn differing<T: Equal>(cells: [T], symbol: T) -> u64 {
  var bits: u64 = 0
  if cells.size < 64 {
    for k, cell in cells { bits |= u64(Int(cell != symbol)) << k }
  } else {
    for part in 0..4 {
      bits |= u64(masks.bitmask_x16(k => cells[16 * part + k] != symbol)) << (16 * part)
    }
  }

  bits
}

pub fn Packed.steps_of(self, probes: [Probe]) -> List<Step> {
  var steps = List<Step>.filled(probes.size.ceil_div(4), [8 * (@bytes.size - @stride); 4])
  for i, probe in probes {
    (row, bit) = if @is_spread {
      (8 * probe.symbol + probe.offset % 8, probe.offset - probe.offset % 8)
    } else {
      (probe.symbol, probe.offset)
    }

    steps[i / 4][i % 4] = 8 * @stride * row + bit
  }

  steps
}

// Adds the steps' mismatches to the tally of the block that starts at this cell of the stretch.
// Returns false if every placement is then out.
pub inline fn Packed.add(self, edit counts: [Plane], steps: [Step], start: Size) -> Bool {
  bytes = @bytes[start / 8..]
  var adder = Adder.of(counts)
  for step in steps {
    is_open = if @is_spread {
      adder.add(
        edit counts,
        plane_at(bytes, step[0] / 8),
        plane_at(bytes, step[1] / 8),
        plane_at(bytes, step[2] / 8),
        plane_at(bytes, step[3] / 8),
      )
    } else {
      adder.add(
        edit counts,
        shifted_plane(bytes, step[0]),
        shifted_plane(bytes, step[1]),
        shifted_plane(bytes, step[2]),
        shifted_plane(bytes, step[3]),
      )
    }

    if not is_open { return false }
  }

  adder.store(edit counts)
  true
}

inline fn plane_at(bytes: [u8], at: Size) -> Plane {
  part = bytes[at..at + 8 * words]
  var plane: Plane = [0; words]
  for k in 0..words { plane[k] = part.load_le64(8 * k) }
  plane
}

inline fn shifted_plane(bytes: [u8], bit: Size) -> Plane {
  (first, next) = (plane_at(bytes, bit / 8), plane_at(bytes, bit / 8 + 1))
  var plane: Plane = [0; words]
  for k in 0..words {
    plane[k] = (first[k] >> (bit % 8)) | (next[k] <<% (8 - bit % 8))
  }

  plane
}
