import random

test "a wave's spectrum is one spike" {
  size = each(4, 8, 16, 32, 64, 128)
  var items = List.filled_by(size, i => {
    angle = tau * F64(3 * i) / F64(size)
    [row_of(_ => F32(angle.cos())), row_of(_ => F32(angle.sin()))]
  })

  Fourier.new(size).forward(edit items)
  expect items.count(item => item[0][5].is_near(F32(size), 1e-3)) == 1
  expect items.count(item => item[0][5].hypot(item[1][5]) < 1e-3) == size - 1
}

test "the inverse gives the items back, within the stated error" {
  fourier = Fourier.new(each(4, 8, 16, 32, 64, 128, 256, 512))
  var rng = random.new(1)
  original = List.filled_by(fourier.size, _ => {
    [row_of(_ => F32(rng.float())), row_of(_ => F32(rng.float()))]
  })

  var items = copy original
  fourier.forward(edit items)
  fourier.inverse(edit items)
  for i, item in items {
    for k in 0..32 {
      restored = F64(item[k % 2][k / 2]) / F64(fourier.size)
      expect restored.is_near(F64(original[i][k % 2][k / 2]), 2.0 * fourier.error())
    }
  }
}

test "a spectrum's rounding uses under a fifth of the stated error" {
  set_time_limit(120s)
  fourier = Fourier.new(each(4, 8, 16, 32, 64, 128))
  size = fourier.size
  var rng = random.new(2)
  original = List.filled_by(size, _ => [row_of(_ => F32(rng.float() - 0.5)), zeros])
  var items = copy original, spike = List.filled(size, complex_zeros)
  fourier.forward(edit items)

  // The spectrum of a spike at 1 shows which frequency each item is for.
  spike[1][0][0] = 1.0
  fourier.forward(edit spike)
  frequencies = spike.map(item => (F64(item[1][0].atan2(item[0][0])) * F64(size) / tau).round())
  for k in 0..16 {
    var error = 0.0, energy = 0.0
    for j, frequency in frequencies {
      var real = 0.0, imaginary = 0.0
      for i, item in original {
        angle = tau * frequency * F64(i) / F64(size)
        real += F64(item[0][k]) * angle.cos()
        imaginary += F64(item[0][k]) * angle.sin()
      }

      error += (F64(items[j][0][k]) - real).powi(2) + (F64(items[j][1][k]) - imaginary).powi(2)
      energy += real * real + imaginary * imaginary
    }

    expect error.sqrt() < 0.2 * fourier.error() * energy.sqrt()
  }
}
