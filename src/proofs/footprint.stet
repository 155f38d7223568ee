// The steps behind the claims in footprint.stet.
part of footprint

// Each cell of the base that comes before this row and column has been listed, or else flagged.
spec fn is_base_listed(
  row: Int,
  column: Int,
  touches: [Touch],
  overhangs: Bool,
  survey: Survey,
  pad: Pad,
) -> Bool {
  columns = survey.grid.columns
  every cell, ground in survey.ground {
    if is_base_cell(survey, pad, cell)
        and (cell / columns < row or (cell / columns == row and cell % columns < column)) {
      if ground is none {
        overhangs
      } else {
        any touch in touches { touch.cell == cell }
      }
    }
  }
}

proof fn quotients_are_ordered(a: Int, b: Int, divisor: Int) {
  require divisor > 0
  claim if a <= b { a.floor_div(divisor) <= b.floor_div(divisor) }
  claim if a <= b + divisor { a.floor_div(divisor) <= b.floor_div(divisor) + 1 }
}

// The cell that holds any point of the pad is in its base.
proof fn base_holds_pad(survey: Survey, pad: Pad, point: Point) {
  grid = survey.grid
  (column, row) =
    ((point.x - grid.west).floor_div(grid.spacing), (point.y - grid.south).floor_div(grid.spacing))
  claim if pad.covers(point) and is_base_surveyed(survey, pad) {
    survey.grid.cell_holding(point) is some(cell) and survey.ground[cell] is not none
  }

  if pad.covers(point) {
    (low, high, half) = (pad.southwest(), pad.northeast(), grid.spacing / 2)
    quotients_are_ordered(low.x - grid.west - half, point.x - grid.west, grid.spacing)
    quotients_are_ordered(low.y - grid.south - half, point.y - grid.south, grid.spacing)
    quotients_are_ordered(point.x - grid.west, high.x - grid.west - half, grid.spacing)
    quotients_are_ordered(point.y - grid.south, high.y - grid.south - half, grid.spacing)
    prove is_base(grid, pad, column, row)
  }

  if 0 <= column < grid.columns and 0 <= row < grid.rows {
    cells_are_numbered_by_row(grid, column, row)
  }
}
