// Small sites and pads for tests.
import random
import ./grid { Grid }
import ./measure { Depth, Elevation, unit }
import ./pad { Pad }
import ./plan { Plan }
import ./survey { Survey }

// A square of one-foot cells. `ground_at` takes a cell's column and row.
pub fn site(size: Size, ground_at: fn(Int, Int) -> Elevation?) -> Survey {
  grid = Grid { west: 0, south: 0, spacing: unit, columns: size, rows: size }
  Survey.of(:feet, grid, point => ground_at(point.x / unit, point.y / unit))
    else panic("a test site has some ground")
}

// 100 feet square, at elevation 0.
pub fn flat_site() -> Survey { site(100, (_, _) => 0) }

// A level pad with slopes of 2:1. Everything is in feet.
pub fn square_pad(x: Int, y: Int, size: Int, height: Int) -> Pad {
  Pad {
    x: x * unit,
    y: y * unit,
    width: size * unit,
    length: size * unit,
    height: height * unit,
    side_slope: 200,
  }
}

// 16 feet square, with ground that's steep in places and a corner that wasn't surveyed.
pub fn rough_site(seed: u8) -> Survey {
  var rng = random.new(seed)
  roughness = 1 + Int(seed) * 2
  site(16, (column, row) => {
    if column + row < 3 {
      none
    } else {
      20 * column - 10 * row + rng.below(roughness) - roughness / 2
    }
  })
}

// Returns a pad for a rough site. Most are well inside it, and some are over its edge.
pub fn rough_pad(seed: u16) -> Pad {
  var rng = random.new(seed)
  reach = if rng.below(8) == 0 { 20_000 } else { 6000 }
  Pad {
    x: 8000 - reach / 2 + rng.below(reach),
    y: 8000 - reach / 2 + rng.below(reach),
    width: 1000 + rng.below(4000),
    length: 1000 + rng.below(4000),
    height: rng.below(1000) - 400,
    tilt_east: rng.below(200) - 100,
    tilt_north: rng.below(200) - 100,
    side_slope: 100 + rng.below(900),
  }
}

// 5 feet square in cells of 3 inches, so that a test can try every height. It slopes, and may have
// a hole, a bluff, or a cell that wasn't surveyed.
pub fn tiny_site(seed: u16) -> Survey {
  var rng = random.new(seed)
  grid = Grid { west: -2500, south: -2500, spacing: 250, columns: 20, rows: 20 }
  (east, north, roughness) = (rng.below(200) - 100, rng.below(200) - 100, 1 + rng.below(60))
  (step_x, step_y) = (rng.below(3000) - 1500, rng.below(3000) - 1500)
  step = if rng.below(2) == 0 { 0 } else { rng.below(1200) - 600 }
  gap = rng.below(4 * grid.cell_count())
  noise = List.filled_by(grid.cell_count(), _ => rng.below(roughness))
  Survey.of(:feet, grid, point => {
    cell = try grid.cell_holding(point)
    if cell == gap { return none }
    is_stepped = 0 <= point.x - step_x < 750 and 0 <= point.y - step_y < 750
    (east * point.x + north * point.y) / 1000 + noise[cell] + if is_stepped { step } else { 0 }
  }) else panic("a test site has some ground")
}

// Returns a pad for a tiny site. It may have any tilt and any side slope, but most have slopes
// steep enough to stay on the site.
pub fn tiny_pad(seed: u16) -> Pad {
  var rng = random.new(seed)
  tilt = [0, 100, 1000][rng.below(3)]
  flattest = [25, 100, 100, 100, 300, 10_000][rng.below(6)]
  Pad {
    x: rng.below(2000) - 1000,
    y: rng.below(2000) - 1000,
    width: 1000 + rng.below(500),
    length: 1000 + rng.below(500),
    height: rng.below(600) - 300,
    tilt_east: rng.below(2 * tilt + 1) - tilt,
    tilt_north: rng.below(2 * tilt + 1) - tilt,
    side_slope: 25 + rng.below(flattest - 24),
  }
}

// Returns a pad that lies within `outer`, and often shares an edge with it. Half are level.
pub fn inner_pad(outer: Pad, seed: u16) -> Pad {
  var rng = random.new(seed)
  width = 1000 + rng.below(max(outer.width * 2 / 3 - 1000, 1))
  length = 1000 + rng.below(max(outer.length * 2 / 3 - 1000, 1))
  (east, north) = (outer.width / 2 - width / 2, outer.length / 2 - length / 2)
  tilt = [0, 100][rng.below(2)]
  Pad {
    x: outer.x + if rng.below(5) == 0 { east } else { rng.below(2 * east + 1) - east },
    y: outer.y + rng.below(2 * north + 1) - north,
    width,
    length,
    height: outer.height + rng.below(1600) - 800,
    tilt_east: rng.below(2 * tilt + 1) - tilt,
    tilt_north: rng.below(2 * tilt + 1) - tilt,
    side_slope: [25, 100, 100, 200, 600][rng.below(5)],
  }
}

// Returns `outer` and a pad for each seed, which is inside one of those before it.
pub fn nest(outer: Pad, seeds: [u16]) -> List<Pad> {
  var pads: List<Pad> = [outer]
  for seed in seeds { pads.push(inner_pad(pads[seed % pads.size], seed)) }
  pads
}

// Gives the site topsoil and the pads paving. Depths are often 0 or the same, and may be the most.
pub fn with_depths(pads: [Pad], seed: u16) -> Plan {
  var rng = random.new(seed)
  depths: List<Depth> = [0, 0, 1, 250, 250, rng.below(1000), rng.below(1000), 10_000]
  Plan {
    pads: pads.map(pad => Pad { ..pad, paving: depths[rng.below(depths.size)] }),
    topsoil: depths[rng.below(depths.size)],
  }
}
