// The ground as it is before any work.
import ./grid { Grid }
import ./measure { Elevation, Point, Units, unit }

pub type Survey {
  pub readonly units: Units,
  pub readonly grid: Grid,
  pub readonly ground: List<Elevation?>,  // For each cell, or none where it wasn't surveyed.
  pub readonly lowest: Elevation,
  pub readonly highest: Elevation,
}
  claim @ground.size == @grid.columns * @grid.rows

// Asks `ground_at` about the center of each cell. Returns none if none of them was surveyed.
pub fn Survey.of(units: Units, grid: Grid, ground_at: fn(Point) -> Elevation?) -> Survey? {
  ground = List.filled_by(grid.cell_count(), cell => ground_at(grid.center(cell)))
  known = ground.filter_map(elevation => elevation)
  Survey { units, grid, ground, lowest: try known.min(), highest: try known.max() }
}

pub fn Survey.surveyed_cells(self) -> List<Size> {
  var cells = List<Size>()
  for cell, elevation in @ground {
    if elevation is not none { cells.push(cell) }
  }

  cells
}

// Whether the cell is beside ground that wasn't surveyed.
pub fn Survey.is_at_edge(self, cell: Size) -> Bool {
  @grid.neighbors(cell).any(neighbor => neighbor is not some(other) or @ground[other] is none)
}

// A made-up lot of 400 by 300 feet. It rises to the northeast, and has a knoll and a swale.
pub fn sample_lot() -> Survey {
  grid = Grid.covering(Point { x: 0, y: 0 }, Point { x: 400 * unit, y: 300 * unit })
  Survey.of(:feet, grid, point => {
    feet = sample_feet(F64(point.x) / F64(unit), F64(point.y) / F64(unit))
    Elevation.of((feet * F64(unit)).round().to_int() else panic("the sample is finite"))
  }) else panic("the sample covers its grid")
}

fn sample_feet(x: F64, y: F64) -> F64 {
  hillside = 100.0 + 0.03 * x + 0.025 * y + 0.8 * (x / 47.0).sin() * (y / 39.0).cos()
  knoll = 11.0 * bell((x - 285.0) / 70.0) * bell((y - 195.0) / 58.0)
  swale = 4.0 * bell((x - 70.0 - 0.2 * y - 22.0 * (y / 55.0).sin()) / 36.0)
  hillside + knoll - swale
}

fn bell(distance: F64) -> F64 { (-distance * distance).exp() }

test "the sample lot is surveyed all over, and has some relief" {
  lot = sample_lot()
  expect lot.ground.all(elevation => elevation is not none)
  expect 20 * unit < lot.highest - lot.lowest < 30 * unit
}
