// Small sites and pads for tests.
import random
import ./grid { Grid }
import ./measure { Elevation, unit }
import ./pad { Pad }
import ./survey { Survey }

// A square of one-foot cells. `ground_at` takes a cell's column and row.
pub fn site(size: Size, ground_at: fn(Int, Int) -> Elevation?) -> Survey {
  grid = Grid { west: 0, south: 0, spacing: unit, columns: size, rows: size }
  Survey.of(:feet, grid, point => ground_at(point.x / unit, point.y / unit))
    else panic("a test site has some ground")
}

// 100 feet square, at elevation 0.
pub fn flat_site() -> Survey { site(100, (_, _) => 0) }

// A level pad with slopes of 2:1. Everything is in feet.
pub fn square_pad(x: Int, y: Int, size: Int, height: Int) -> Pad {
  Pad {
    x: x * unit,
    y: y * unit,
    width: size * unit,
    length: size * unit,
    height: height * unit,
    side_slope: 200,
  }
}

// 16 feet square, with ground that's steep in places and a corner that wasn't surveyed.
pub fn rough_site(seed: u8) -> Survey {
  var rng = random.new(seed)
  roughness = 1 + Int(seed) * 2
  site(16, (column, row) => {
    if column + row < 3 {
      none
    } else {
      20 * column - 10 * row + rng.below(roughness) - roughness / 2
    }
  })
}

// Returns a pad for a rough site. Most are well inside it, and some are over its edge.
pub fn rough_pad(seed: u16) -> Pad {
  var rng = random.new(seed)
  reach = if rng.below(8) == 0 { 20_000 } else { 6000 }
  Pad {
    x: 8000 - reach / 2 + rng.below(reach),
    y: 8000 - reach / 2 + rng.below(reach),
    width: 1000 + rng.below(4000),
    length: 1000 + rng.below(4000),
    height: rng.below(1000) - 400,
    tilt_east: rng.below(200) - 100,
    tilt_north: rng.below(200) - 100,
    side_slope: 100 + rng.below(900),
  }
}
