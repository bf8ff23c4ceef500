import ../terms { Options }
import ../../tests/scenes

fn opening_for(grid: Grid<F64>, template: Template<F64>, percent: SeenPercent?) -> Opening {
  Settings {}.opening(grid, template, Terms.new(grid, template, Options {}, 0.0), percent)
}

fn opening_for_sides(of_grid: Size, of_template: Size, percent: SeenPercent?) -> Opening {
  pattern = Grid<F64>.filled_by(of_template, of_template, (x, _) => F64(x))
  grid = Grid<F64>.filled_by(of_grid, of_grid, (x, _) => F64(x))
  opening_for(grid, Template<F64>.new(pattern), percent)
}

test "a search starts with a survey only if masses of placements are partly seen" {
  expect opening_for_sides(200, 128, 25) is :survey
  expect opening_for_sides(200, 128, none) is :brief_hunt
  expect opening_for_sides(200, 16, 25) is :brief_hunt
}

test "a small grid, or a small template that has to be whole, gets no survey" {
  expect opening_for_sides(100, 16, none) is :last_resort
  expect opening_for_sides(300, 7, none) is :last_resort
  expect opening_for_sides(300, 7, 75) is :brief_hunt
}

test "the large scene of the tests of the rules starts with a hunt" {
  scene = scenes.large_scene()
  expect opening_for(scenes.grid_of(scene), scenes.template_of(scene), none) is :brief_hunt
}
