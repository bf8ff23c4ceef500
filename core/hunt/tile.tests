import random
import ../grid { Rect }

test "a strip's lengths are no less than those of its columns, even if their squares underflow" {
  var rng = random.new(1)
  (fourier, width, unit) = (Fourier.new(each(4, 64)), each(1, 17), each(1.0, 1e-12, 1e-25))
  grid = Grid<F64>.filled_by(32, 2 * fourier.size, (_, _) => unit * rng.float())
  var tile = Tile.new(1, width, 1.0, fourier)
  tile.move_to([Band { start: 0, origin: 0.0 }, Band { start: 32 * fourier.size, origin: 0.0 }])
  tile.read(0, grid)
  (lengths, square_lengths) = tile.transform(0, fourier)
  for x in 0..lanes {
    cells = grid.crop(Rect { x, y: 0, width, height: grid.height }).cells
    expect F64(lengths[x]) >= cells.sum(cell => cell.powi(2)).sqrt()
    expect F64(square_lengths[x]) >= cells.sum(cell => cell.powi(4)).sqrt()
  }
}
