// Square cells laid over the survey. Each stands for the ground at its center.
import ./measure { Point, round_step, unit }

// A key has to recompute every cell, so a larger site gets larger cells and not more of them.
const max_cells = 400_000
const finest_spacing = unit / 10

// Cells are numbered row by row from the southwest corner.
pub data Grid { west: Int, south: Int, spacing: Int, columns: Size, rows: Size }
  where spacing >= 1 and columns >= 1 and rows >= 1

// Returns the finest grid with a round spacing that covers this rectangle.
pub fn Grid.covering(southwest: Point, northeast: Point) -> Grid {
  var spacing = finest_spacing
  loop {
    columns = max((northeast.x - southwest.x).ceil_div(spacing), 1)
    rows = max((northeast.y - southwest.y).ceil_div(spacing), 1)
    if columns * rows <= max_cells {
      return Grid { west: southwest.x, south: southwest.y, spacing, columns, rows }
    }

    spacing = round_step(spacing + 1)
  }
}

pub fn Grid.cell_count(self) -> Size { @columns * @rows }

pub fn Grid.width(self) -> Int { @columns * @spacing }

pub fn Grid.length(self) -> Int { @rows * @spacing }

pub fn Grid.middle(self) -> Point { Point { x: @west + @width() / 2, y: @south + @length() / 2 } }

pub fn Grid.cell_at(self, column: Int, row: Int) -> Size? {
  if 0 <= column < @columns and 0 <= row < @rows { row * @columns + column } else { none }
}

pub proof fn cells_are_numbered_by_row(grid: Grid, column: Int, row: Int) {
  require 0 <= column < grid.columns and 0 <= row < grid.rows
  claim 0 <= row * grid.columns + column < grid.columns * grid.rows
  claim (row * grid.columns + column) % grid.columns == column
  claim (row * grid.columns + column) / grid.columns == row
}

pub fn Grid.cell_holding(self, point: Point) -> Size? {
  @cell_at((point.x - @west).floor_div(@spacing), (point.y - @south).floor_div(@spacing))
}

// The eight cells around this one, with none for those outside the grid.
pub fn Grid.neighbors(self, cell: Size) -> [Size?; 8] {
  (column, row) = (cell % @columns, cell / @columns)
  [
    @cell_at(column + 1, row),
    @cell_at(column + 1, row + 1),
    @cell_at(column, row + 1),
    @cell_at(column - 1, row + 1),
    @cell_at(column - 1, row),
    @cell_at(column - 1, row - 1),
    @cell_at(column, row - 1),
    @cell_at(column + 1, row - 1),
  ]
}

pub fn Grid.center(self, cell: Size) -> Point {
  Point {
    x: @west + cell % @columns * @spacing + @spacing / 2,
    y: @south + cell / @columns * @spacing + @spacing / 2,
  }
}

// Returns the column and row of the nearest center that's neither east nor north of the point.
// They may be outside the grid.
pub fn Grid.center_before(self, point: Point) -> (Int, Int) {
  (
    (point.x - @west - @spacing / 2).floor_div(@spacing),
    (point.y - @south - @spacing / 2).floor_div(@spacing),
  )
}

// Blends the values of the four cells around a point. Returns none if any of them has no value.
pub fn Grid.blend(self, point: Point, value: fn(Size) -> Int?) -> Int? {
  (column, row) = @center_before(point)
  first = try @cell_at(column, row)
  last = try @cell_at(column + 1, row + 1)
  corner = @center(first)
  south = mix(try value(first), try value(first + 1), point.x - corner.x, @spacing)
  north = mix(try value(first + @columns), try value(last), point.x - corner.x, @spacing)
  mix(south, north, point.y - corner.y, @spacing)
}

fn mix(from: Int, to: Int, part: Int, whole: Int) -> Int { from + (to - from) * part / whole }

test "a larger site gets larger cells" {
  origin = Point { x: 0, y: 0 }
  expect Grid.covering(origin, Point { x: 40 * unit, y: 30 * unit }).spacing == 100
  expect Grid.covering(origin, Point { x: 400 * unit, y: 300 * unit + 1 })
    == Grid { west: 0, south: 0, spacing: 1000, columns: 400, rows: 301 }
}

test "values are blended between centers" {
  grid = Grid { west: 0, south: 0, spacing: 10, columns: 2, rows: 2 }
  expect grid.blend(Point { x: 10, y: 5 }, cell => cell * 100) == 50
  expect grid.blend(Point { x: 5, y: 10 }, cell => cell * 100) == 100
  expect grid.blend(Point { x: 4, y: 10 }, cell => cell * 100) is none
}
