import random

test "a wave's spectrum is one spike" {
  size = each(4, 8, 16, 32, 64, 128)
  var items = List.filled_by(size, i => {
    angle = tau * F64(3 * i) / F64(size)
    [row_of(_ => F32(angle.cos())), row_of(_ => F32(angle.sin()))]
  })

  Fourier.new(size).forward(edit items)
  expect items.count(item => item[0][5].is_near(F32(size), 1e-3)) == 1
  expect items.count(item => item[0][5].hypot(item[1][5]) < 1e-3) == size - 1
}

test "the inverse gives the items back, within the stated error" {
  fourier = Fourier.new(each(4, 8, 16, 32, 64, 128, 256, 512))
  var rng = random.new(1)
  original = List.filled_by(fourier.size, _ => {
    [row_of(_ => F32(rng.float())), row_of(_ => F32(rng.float()))]
  })

  var items = copy original
  fourier.forward(edit items)
  fourier.inverse(edit items)
  for i, item in items {
    for k in 0..32 {
      restored = F64(item[k % 2][k / 2]) / F64(fourier.size)
      expect restored.is_near(F64(original[i][k % 2][k / 2]), 2.0 * fourier.error())
    }
  }
}
