// Every length in the program is a whole number of thousandths of the survey's unit, so that sums
// of them are exact. The ranges here are far beyond any real site, and keep those sums in an Int.

// One foot or one meter.
pub const unit = 1000
pub const max_elevation = 100_000 * unit

type Thousandths = Decimal(3)

pub type Coordinate = Int where -1_000_000_000_000 <= it <= 1_000_000_000_000
pub type Elevation = Int where -max_elevation <= it <= max_elevation

// The thickness of topsoil or paving.
pub type Depth = Int where 0 <= it <= 10 * unit

// x grows to the east, and y to the north.
pub data Point { x: Int, y: Int }

pub table Units | length: Str | area: Str | volume: Str | cubes_per_volume: Int {
  feet          | "ft"        | "sq ft"   | "cy"        | 27
  meters        | "m"         | "m²"      | "m³"        | 1
}

// Writes a length without its unit or any trailing zeros, as in "102.5".
pub fn length_text(length: Int) -> Text {
  Thousandths.units(length).text().without_trailing_zeros()
}

pub fn Units.text(self, length: Int) -> Text { "{length_text(length)} {@length}" }

// Returns the first of 1, 2, 5, 10, 20, 50… that's at least `least`.
pub fn round_step(least: Int) -> Int {
  var power = 1
  while 5 * power < least { power *= 10 }
  if power >= least { power } else if 2 * power >= least { 2 * power } else { 5 * power }
}

expect [102_500, 7000, -1, 0].map(length => length_text(length)) == ["102.5", "7", "-0.001", "0"]
expect [0, 1, 2, 3, 6, 11, 500, 501].map(n => round_step(n)) == [1, 1, 2, 5, 10, 20, 500, 1000]
