import ../template { Template }
import ../numbers/gauge { Gauge }

test "a lead is ruled out just if its whole window is flat" {
  (odd_x, odd_y) = (each(0..14), each(0..12))
  grid = Grid<F64>.filled_by(14, 12, (x, y) => if (x, y) == (odd_x, odd_y) { 254.0 } else { 255.0 })
  template = Template<F64>.new(Grid<F64>.filled_by(3, 2, (x, _) => F64(x)))
  gauge = Gauge.new(:correlation, grid, template) else panic("the numbers are ordinary")
  all = [(-2, -1), (4, 3), (5, 3), (10, 9)].map(((x, y)) => {
    Lead { rank: 0, x: i32(x), y: i32(y), open: 1 << 10, orientation: :upright }
  })

  var leads = copy all
  rule_out(edit leads, grid, Closeups.new(gauge, [:upright]))
  expect leads == all.filter(lead => 0 <= odd_x - lead.x < 6 and 0 <= odd_y - lead.y < 5)
}
