// Lemmas and private definitions for packed.stet.

part of packed

spec fn bit_at(bytes: [u8], at: Int) -> Bool {
  0 <= at < 8 * bytes.size and has_bit(bytes[at / 8], at % 8)
}

spec fn row_bit(bytes: [u8], stride: Int, row: Int, at: Int) -> Bool {
  bit_at(bytes, 8 * stride * row + at)
}

// Where a probe's bits start.
spec fn Packed.address_of(self, probe: Probe) -> Int {
  if @is_spread {
    8 * @stride * (8 * probe.symbol + probe.offset % 8) + probe.offset - probe.offset % 8
  } else {
    8 * @stride * probe.symbol + probe.offset
  }
}

proof fn rows_show<T: Equal>(packed: Packed, cells: [T], symbols: [T]) {
  spec each = if packed.is_spread { 8 } else { 1 }
  spec rows = symbols.size * each

  require packed.bytes.size == (rows + 1) * packed.stride
  require every at in 0..8 * packed.stride { not row_bit(packed.bytes, packed.stride, rows, at) }
  require every row in 0..rows {
    has_row(packed.bytes, packed.stride, row, cells, symbols[row / each], row % each, cells.size)
  }

  claim packed.shows(cells, symbols)

  prove every probe: Probe {
    every at in 0..cells.size - probe.offset {
      if probe.symbol < symbols.size {
        bit_at(packed.bytes, packed.address_of(probe) + at)
          == differs(cells, at + probe.offset, symbols[probe.symbol])
      }
    }
  } by {
    shift = probe.offset % each
    row = each * probe.symbol + shift
    prove row / each == probe.symbol and row % each == shift and row < rows
  }
}

// The row's first `count` bits are for the cells from `shift` on.
spec fn has_row<T: Equal>(
  bytes: [u8],
  stride: Int,
  row: Int,
  cells: [T],
  symbol: T,
  shift: Int,
  count: Int,
) -> Bool {
  every at in 0..min(count, cells.size - shift) {
    row_bit(bytes, stride, row, at) == differs(cells, at + shift, symbol)
  }
}

spec fn Packed.wrong_among(self, addresses: [Size], at: Int) -> Int {
  addresses.count(address => bit_at(@bytes, address + at))
}

pub proof fn counts_the_probes<T: Equal>(
  packed: Packed,
  cells: [T],
  symbols: [T],
  lookups: Lookups,
  at: Int,
) {
  require packed.shows(cells, symbols), packed.has_lookups(lookups), at >= 0
  require every probe in lookups.probes {
    probe.symbol < symbols.size and at + probe.offset < cells.size
  }

  claim packed.wrong(lookups, at) == wrong_probes(lookups.probes, symbols, cells, at)

  prove every i in 0..lookups.addresses.size + 1 {
    packed.wrong_among(lookups.addresses[..i], at)
      == wrong_probes(lookups.probes[..min(i, lookups.probes.size)], symbols, cells, at)
  }
}

proof fn one_more_step(
  packed: Packed,
  addresses: [Size],
  i: Int,
  start: Int,
  planes: [Plane; step],
) {
  require 0 <= i, step * i + step <= addresses.size
  require every j in 0..step {
    every k in 0..block {
      is_set(planes[j], k) == bit_at(packed.bytes, addresses[step * i + j] + start + k)
    }
  }

  claim every k in 0..block {
    packed.wrong_among(addresses[..step * i + step], start + k)
      == packed.wrong_among(addresses[..step * i], start + k)
        + Int(is_set(planes[0], k))
        + Int(is_set(planes[1], k))
        + Int(is_set(planes[2], k))
        + Int(is_set(planes[3], k))
  } by {
    // A step is four addresses, one after another.
    one_more(packed, addresses, step * i, start + k)
    one_more(packed, addresses, step * i + 1, start + k)
    one_more(packed, addresses, step * i + 2, start + k)
    one_more(packed, addresses, step * i + 3, start + k)
  }
}

proof fn one_more(packed: Packed, addresses: [Size], done: Int, at: Int) {
  require 0 <= done < addresses.size
  claim packed.wrong_among(addresses[..done + 1], at)
    == packed.wrong_among(addresses[..done], at) + Int(bit_at(packed.bytes, addresses[done] + at))
}
