// The sites and pads that tests share. A pad's sizes and heights are in feet, unless it says
// otherwise.
import random
import ./app { App }
import ./grid { Grid }
import ./measure { Depth, Elevation, Units, unit }
import ./pad { Pad }
import ./plan { Plan }
import ./survey { Survey }
import ./totals { volume_text }

// A square of one-foot cells. `ground_at` takes a cell's column and row.
pub fn site(size: Size, ground_at: fn(Int, Int) -> Elevation?) -> Survey {
  grid = Grid { west: 0, south: 0, spacing: unit, columns: size, rows: size }
  Survey.of(:feet, grid, point => ground_at(point.x / unit, point.y / unit))
    else panic("a test site has some ground")
}

// 100 feet square, at elevation 0.
pub fn flat_site() -> Survey { site(100, (_, _) => 0) }

// A level pad with slopes of 2:1. Everything is in feet.
pub fn square_pad(x: Int, y: Int, size: Int, height: Int) -> Pad {
  Pad {
    x: x * unit,
    y: y * unit,
    width: size * unit,
    length: size * unit,
    height: height * unit,
    side_slope: 200,
  }
}

// 400 by 350, at 100 in the middle. It rises eastward by `percent`.
pub fn field(units: Units = :feet, percent: Int = 0) -> Survey {
  grid = Grid { west: 0, south: 0, spacing: unit, columns: 400, rows: 350 }
  Survey.of(units, grid, point => 100 * unit + (point.x - 200 * unit) * percent / 100)
    else panic("it has cells")
}

// 200 by 150, in the middle of the field.
pub fn lot(height: Int) -> Pad {
  Pad { ..square_pad(200, 175, 200, height), length: 150 * unit }
}

pub fn parking(height: Int, paving: Depth = unit) -> Pad { Pad { ..lot(height), paving } }

// 80 by 60, in the middle of the lot unless `x` is given.
pub fn building(height: Int, x: Int = 200) -> Pad {
  Pad { ..square_pad(x, 175, 80, height), length: 60 * unit }
}

// A building with slopes of 20:1. Its height is in thousandths of a foot.
pub fn drained(height: Int, x: Int = 200) -> Pad {
  Pad { ..building(0, x), height, side_slope: 2000 }
}

// That building, paved, and half a foot above a lot of this height.
pub fn slab(lot_height: Int) -> Pad { Pad { ..drained(lot_height * unit + 500), paving: 750 } }

pub fn lot_with_island() -> List<Pad> { [parking(105), slab(105), square_pad(125, 125, 20, 105)] }

pub fn lot_with_apron() -> List<Pad> {
  [parking(100), Pad { ..square_pad(300, 175, 100, 101), length: 50 * unit, paving: 2 * unit }]
}

// Opens the pads, in either order, with no shrinkage.
pub fn planned(pads: [Pad], take survey: Survey = field(), topsoil: Depth = 0) -> App {
  App.new("Field", survey, Plan { pads: each(copy pads, pads.reversed()), shrinkage: 0, topsoil })
}

// Opens them under half a foot of topsoil.
pub fn stripped(pads: [Pad], take survey: Survey = field()) -> App {
  planned(pads, survey, topsoil: 500)
}

pub fn expect_volumes(pads: [Pad], cut: F64, fill: F64, needs_wall: Bool) {
  expect_totals(planned(pads), cut, fill, needs_wall)
}

pub fn expect_totals(app: App, cut: F64, fill: F64, needs_wall: Bool) {
  expect (yards(app.totals.cut, app) - cut).abs() <= 0.2
  expect (yards(app.totals.fill, app) - fill).abs() <= 0.2
  expect app.totals.needs_wall == needs_wall and app.totals.is_complete
}

fn yards(volume: Int, app: App) -> F64 {
  volume_text(volume, app.survey.value).trim_suffix(" cy").replace(",", "").to_float()
    else panic("a volume is a number")
}

// 16 feet square, with ground that's steep in places and a corner that wasn't surveyed.
pub fn rough_site(seed: u8) -> Survey {
  var rng = random.new(seed)
  roughness = 1 + Int(seed) * 2
  site(16, (column, row) => {
    if column + row < 3 {
      none
    } else {
      20 * column - 10 * row + rng.below(roughness) - roughness / 2
    }
  })
}

// Returns a pad for a rough site. Most are well inside it, and some are over its edge.
pub fn rough_pad(seed: u16) -> Pad {
  var rng = random.new(seed)
  reach = if rng.below(8) == 0 { 20_000 } else { 6000 }
  Pad {
    x: 8000 - reach / 2 + rng.below(reach),
    y: 8000 - reach / 2 + rng.below(reach),
    width: 1000 + rng.below(4000),
    length: 1000 + rng.below(4000),
    height: rng.below(1000) - 400,
    tilt_east: rng.below(200) - 100,
    tilt_north: rng.below(200) - 100,
    side_slope: 100 + rng.below(900),
  }
}

// A lot that covers most of a rough site. `center` is in thousandths. By default it's a cell's, so
// that two of the lot's edges run through cells' centers.
pub fn rough_lot(seed: u16, width: Int = 12, length: Int = 11, center: Int = 8500) -> Pad {
  Pad { ..rough_pad(seed), x: center, y: center, width: width * unit, length: length * unit }
}

// 5 feet square in cells of 3 inches, so that a test can try every height. It slopes, and may have
// a hole, a bluff, or a cell that wasn't surveyed.
pub fn tiny_site(seed: u16) -> Survey {
  var rng = random.new(seed)
  grid = Grid { west: -2500, south: -2500, spacing: 250, columns: 20, rows: 20 }
  (east, north, roughness) = (rng.below(200) - 100, rng.below(200) - 100, 1 + rng.below(60))
  (step_x, step_y) = (rng.below(3000) - 1500, rng.below(3000) - 1500)
  step = if rng.below(2) == 0 { 0 } else { rng.below(1200) - 600 }
  gap = rng.below(4 * grid.cell_count())
  noise = List.filled_by(grid.cell_count(), _ => rng.below(roughness))
  Survey.of(:feet, grid, point => {
    cell = try grid.cell_holding(point)
    if cell == gap { return none }
    is_stepped = 0 <= point.x - step_x < 750 and 0 <= point.y - step_y < 750
    (east * point.x + north * point.y) / 1000 + noise[cell] + if is_stepped { step } else { 0 }
  }) else panic("a test site has some ground")
}

// Returns a pad for a tiny site. It may have any tilt and any side slope, but most have slopes
// steep enough to stay on the site.
pub fn tiny_pad(seed: u16) -> Pad {
  var rng = random.new(seed)
  tilt = [0, 100, 1000][rng.below(3)]
  flattest = [25, 100, 100, 100, 300, 10_000][rng.below(6)]
  Pad {
    x: rng.below(2000) - 1000,
    y: rng.below(2000) - 1000,
    width: 1000 + rng.below(500),
    length: 1000 + rng.below(500),
    height: rng.below(600) - 300,
    tilt_east: rng.below(2 * tilt + 1) - tilt,
    tilt_north: rng.below(2 * tilt + 1) - tilt,
    side_slope: 25 + rng.below(flattest - 24),
  }
}

// Returns a pad that lies within `outer`, and often shares an edge with it. Half are level.
pub fn inner_pad(outer: Pad, seed: u16) -> Pad {
  var rng = random.new(seed)
  width = 1000 + rng.below(max(outer.width * 2 / 3 - 1000, 1))
  length = 1000 + rng.below(max(outer.length * 2 / 3 - 1000, 1))
  (east, north) = (outer.width / 2 - width / 2, outer.length / 2 - length / 2)
  tilt = [0, 100][rng.below(2)]
  Pad {
    x: outer.x + if rng.below(5) == 0 { east } else { rng.below(2 * east + 1) - east },
    y: outer.y + rng.below(2 * north + 1) - north,
    width,
    length,
    height: outer.height + rng.below(1600) - 800,
    tilt_east: rng.below(2 * tilt + 1) - tilt,
    tilt_north: rng.below(2 * tilt + 1) - tilt,
    side_slope: [25, 100, 100, 200, 600][rng.below(5)],
  }
}

// Returns `outer` and a pad for each seed, which is inside one of those before it.
pub fn nest(outer: Pad, seeds: [u16]) -> List<Pad> {
  var pads: List<Pad> = [outer]
  for seed in seeds { pads.push(inner_pad(pads[seed % pads.size], seed)) }
  pads
}

// Whether the pad is inside `outer`, worked out apart from `Pad.is_inside` so as to check it.
pub fn holds(outer: Pad, pad: Pad) -> Bool {
  outer.encloses(pad.southwest())
    and outer.encloses(pad.northeast())
    and not (pad.encloses(outer.southwest()) and pad.encloses(outer.northeast()))
}

// Gives the site topsoil and the pads paving. Depths are often 0 or the same, and may be the most.
pub fn with_depths(pads: [Pad], seed: u16) -> Plan {
  var rng = random.new(seed)
  depths: List<Depth> = [0, 0, 1, 250, 250, rng.below(1000), rng.below(1000), 10_000]
  Plan {
    pads: pads.map(pad => Pad { ..pad, paving: depths[rng.below(depths.size)] }),
    topsoil: depths[rng.below(depths.size)],
  }
}
