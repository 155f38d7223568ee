import ./grid { Grid }
import ./measure { Units }

test "it takes more than a yard of cut to make a yard of fill" {
  expect Totals { cut: 1000, fill: 800 }.haul(20) == 0
  expect Totals { cut: 1000, fill: 1000 }.haul(20) == -250
  expect Totals { cut: 1000, fill: 400 }.haul(20) == 500
  expect Totals { cut: 1000, fill: 400 }.haul(0) == 600
}

test "a balance is within a thousandth over the graded ground, and never incomplete" {
  totals = Totals { cut: 1000, fill: 796, graded_cells: 5 }
  expect totals.is_balanced(20) and Totals { ..totals, fill: 805 }.is_balanced(20)
  expect not Totals { ..totals, fill: each(794, 795, 806) }.is_balanced(20)
  expect not Totals { ..totals, is_complete: false }.is_balanced(20)
}

test "volumes are in cubic yards or cubic meters" {
  grid = Grid { west: 0, south: 0, spacing: 2 * unit, columns: 1, rows: 1 }
  (units, expected) = each<(Units, Str)>((:feet, "1,481.5 cy"), (:meters, "40,000.0 m³"))
  ground = Survey.of(units, grid, _ => 0) else panic("it has a cell")
  expect volume_text(-10_000 * unit, ground) == expected
}

test "an area is rounded to the nearest square foot" {
  grid = Grid { west: 0, south: 0, spacing: unit / 10, columns: 1, rows: 1 }
  ground = Survey.of(:feet, grid, _ => 0) else panic("it has a cell")
  expect [49, 50, 123_449].map(cells => area_number(cells, ground)) == ["0", "1", "1,234"]
}
