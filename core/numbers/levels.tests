test "levels run from 0 to 1 at any magnitude" {
  unit = each(5e-324, 1.0, F64.max_value())
  values = [0.0, -unit, unit]
  expect values.map(value => Scale.of(values).level(value)) == [0.5, 0.0, 1.0]
}
