// Finds the places in a large grid that resemble a small masked pattern.

pub module

import ./core/grid as grids
import ./core/orientation as orientations
import ./core/template as templates

pub type Grid<T: Owned + Copy> = grids.Grid<T>
pub type GridError = grids.GridError
pub type Rect = grids.Rect
pub type Orientation = orientations.Orientation
pub type Template<T: Owned + Copy + Equal> = templates.Template<T>
pub type TemplateError = templates.TemplateError

// Makes a grid with a row for each line, and a cell for each character.
pub fn text_grid(text: Str) -> Grid<Char> fails GridError { grids.from_text(text) }
