// The fast Fourier transform of 16 columns at once, one in each lane.
//
// A spectrum is left in the scrambled order that the passes give it. That doesn't matter to a
// caller who only multiplies spectra and transforms them back.

import math { tau }
import ../numbers/rows { Row, minus, plus, roundoff, row_of, zeros }

// The real and imaginary parts of one item from each column.
pub type Complex = [Row; 2]

pub const complex_zeros: Complex = [zeros, zeros]

pub type Fourier { pub readonly size: Size, passes: List<Pass> }

// A pass combines `radix` items that are `gap` apart. `twiddles` has one item for each step through
// the gap, with a cosine, a sine and its negative for each of those items.
data Pass { radix: Size, gap: Size, twiddles: List<[[F32; 3]; 8]> }

pub fn Fourier.new(size: Size) -> Fourier {
  require size >= 4, u64(size).is_power_of_two()

  var passes = List<Pass>(), length = size
  while length > 1 {
    radix = if length == 4 or length == 16 { 4 } else { 8 }
    var twiddles = List<[[F32; 3]; 8]>.filled(length / radix, [[0.0; 3]; 8])
    for step, edit factors in twiddles {
      for i in 0..radix {
        angle = -tau * F64(i * step) / F64(length)
        factors[i] = [F32(angle.cos()), F32(angle.sin()), F32(-angle.sin())]
      }
    }

    length /= radix
    passes.push(Pass { radix, gap: length, twiddles })
  }

  Fourier { size, passes }
}

// Rounding moves a column's spectrum by at most this part of its Euclidean length. It moves one
// item of an inverse by at most this part of the sum of the spectrum's magnitudes. (A pass of radix
// 8 has three additions and two complex products on each path, which come to under 10 roundoffs.)
pub fn Fourier.error(self) -> F64 { 4.0 * F64(u64(@size).trailing_zeros()) * roundoff }

pub simd fn Fourier.forward(self, edit items: [Complex]) {
  for pass in @passes { pass.run(edit items, is_inverse: false) }
}

// Undoes `forward`, apart from multiplying every item by the size.
pub simd fn Fourier.inverse(self, edit items: [Complex]) {
  for pass in reverse @passes { pass.run(edit items, is_inverse: true) }
}

inline fn Pass.run(self, edit items: [Complex], is_inverse: Bool) {
  if @radix == 4 {
    @run_radix<4>(edit items, is_inverse)
  } else {
    @run_radix<8>(edit items, is_inverse)
  }
}

inline fn Pass.run_radix<radix>(self, edit items: [Complex], is_inverse: Bool) {
  gap = @gap
  for start in 0..items.size by radix * gap {
    edit group = items[start..start + radix * gap]
    butterfly<radix>(edit group, gap, @twiddles[0], false, is_inverse)
    for step in 1..gap {
      butterfly<radix>(edit group[step..], gap, @twiddles[step], true, is_inverse)
    }
  }
}

// An inverse is a forward transform with the real and imaginary parts swapped, before and after.
inline fn butterfly<radix>(
  edit items: [Complex],
  gap: Size,
  twiddles: [[F32; 3]; 8],
  is_turned: Bool,
  is_inverse: Bool,
) {
  (real, imaginary) = if is_inverse { (1, 0) } else { (0, 1) }
  var x = [complex_zeros; 8]
  for i in 0..radix {
    x[i] = [items[i * gap][real], items[i * gap][imaginary]]
    if is_inverse and is_turned and i > 0 { x[i] = times(x[i], twiddles[i]) }
  }

  if radix == 4 {
    (x[0], x[1], x[2], x[3]) = of_four(x[0], x[1], x[2], x[3])
  } else {
    of_eight(edit x)
  }

  for i in 0..radix {
    if not is_inverse and is_turned and i > 0 { x[i] = times(x[i], twiddles[i]) }
    items[i * gap][real] = x[i][0]
    items[i * gap][imaginary] = x[i][1]
  }
}

inline fn of_four(
  a: Complex,
  b: Complex,
  c: Complex,
  d: Complex,
) -> (Complex, Complex, Complex, Complex) {
  (even_sum, odd_sum) = (sum(a, c), sum(b, d))
  (even_gap, odd_gap) = (difference(a, c), difference(b, d))
  (
    sum(even_sum, odd_sum),
    minus_i(even_gap, odd_gap),
    difference(even_sum, odd_sum),
    plus_i(even_gap, odd_gap),
  )
}

inline fn of_eight(edit x: [Complex; 8]) {
  (even0, even1, even2, even3) = of_four(x[0], x[2], x[4], x[6])
  (odd0, odd1, odd2, odd3) = of_four(x[1], x[3], x[5], x[7])
  (x[0], x[4]) = (sum(even0, odd0), difference(even0, odd0))
  (x[2], x[6]) = (minus_i(even2, odd2), plus_i(even2, odd2))

  // The other two are turned by an odd number of eighths.
  root: F32 = 0.70710678118654752
  (first, third) = (minus_i(odd1, odd1), plus_i(odd3, odd3))
  (x[1], x[5]) = (with_multiple(even1, first, root), with_multiple(even1, first, -root))
  (x[3], x[7]) = (with_multiple(even3, third, -root), with_multiple(even3, third, root))
}

pub inline fn sum(a: Complex, b: Complex) -> Complex { [plus(a[0], b[0]), plus(a[1], b[1])] }

pub inline fn difference(a: Complex, b: Complex) -> Complex {
  [minus(a[0], b[0]), minus(a[1], b[1])]
}

// a + i * b
pub inline fn plus_i(a: Complex, b: Complex) -> Complex { [minus(a[0], b[1]), plus(a[1], b[0])] }

// a - i * b
pub inline fn minus_i(a: Complex, b: Complex) -> Complex { [plus(a[0], b[1]), minus(a[1], b[0])] }

// a + b * factor
pub inline fn with_multiple(a: Complex, b: Complex, factor: F32) -> Complex {
  [row_of(k => b[0][k].mul_add(factor, a[0][k])), row_of(k => b[1][k].mul_add(factor, a[1][k]))]
}

inline fn times(a: Complex, factor: [F32; 3]) -> Complex {
  (cosine, sine, minus_sine) = (factor[0], factor[1], factor[2])
  [
    row_of(k => a[0][k].mul_add(cosine, a[1][k] * minus_sine)),
    row_of(k => a[1][k].mul_add(cosine, a[0][k] * sine)),
  ]
}
