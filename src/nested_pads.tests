// Pads inside pads, as the contractor sees them.
import random
import ./app { App }
import ./earthwork { Earthwork }
import ./footprint { Footprint }
import ./grid { Grid }
import ./measure { Point, unit }
import ./pad { Pad, SideSlope, Tilt }
import ./sites {
  building, expect_volumes, holds, inner_pad, lot, nest, planned, rough_lot, rough_site, square_pad,
}
import ./survey { Survey }

test "a building on a filled lot is built, and so is a pad inside the building" {
  expect_volumes([lot(101), building(103)], 0.0, 1535.5, false)
  expect_volumes([lot(101), building(103), square_pad(200, 175, 20, 102)], 0.0, 1517.5, false)
}

test "a pit in a lot has side slopes" {
  expect_volumes([lot(101), building(97)], 630.9, 881.1, false)
}

test "a building on a cut lot is built, and needs a wall if its slope passes the lot's edge" {
  expect_volumes([lot(97), building(99)], 3172.6, 0.0, false)
  expect_volumes([lot(97), building(99, x: 258)], 3174.9, 0.0, true)
}

test "b balances the site with either the building or the lot" {
  (chosen, other, expected) =
    each((building(99), lot(97), 108_330), (lot(97), building(103), 99_280))
  var app = planned([chosen, other])
  if app.selected_pad() != chosen { app.apply(:select(:up)) }
  app.apply(:balance)
  expect app.selected_pad() is some(pad) and (pad.height - expected).abs() <= 2
  expect app.notice.starts_with("The site balances")
}

test "of two pads that only partly overlap, the lower wins" {
  expect_volumes([lot(101), building(103, x: 290)], 0.0, 1376.7, true)
}

test "a building that's flush with a cut lot's edge is built, and one that overhangs it isn't" {
  flush = building(97, x: 260)
  expect_volumes([lot(95), flush], 5834.3, 0.0, true)
  expect_volumes([lot(95), Pad { ..flush, width: 80_500 }], 6223.1, 0.0, false)
}

// The finished elevation in the middle of the cell that's this far east, on the pads' center line.
fn finished(app: App, x: Size) -> Int? { app.finished(175 * 400 + x) }

test "a pad with the same rectangle isn't inside, but one that shares three edges is" {
  expect finished(planned([lot(101), lot(103)]), 200) == 101_000
  expect finished(planned([lot(101), Pad { ..lot(103), width: 199 * unit }]), 200) == 103_000
}

test "a wall is flagged at a lot's edge exactly when a step is left there" {
  (lot_height, height, x, has_step) = each(
    (97, 99, 256, false),  // The slope ends right at the edge.
    (97, 99, 257, true),
    (97, 99, 260, true),     // The pads share that edge.
    (101, 103, 258, false),  // The fill slope goes on to the ground.
    (101, 103, 260, false),
    (99, 97, 142, false),  // So does the cut slope.
    (105, 102, 146, false),
    (105, 102, 145, true),
    (105, 102, 140, true),
  )
  expect planned([lot(lot_height), building(height, x)]).totals.needs_wall == has_step
}

test "a step is flagged on any side of a lot whose edges run through the cells' centers" {
  (east, north) = each((1, 0), (-1, 0), (0, 1), (0, -1))
  (gap, has_step) = each((4000, false), (3000, true), (0, true))
  outer = square_pad(200, 175, 101, 97)
  shift = 40_000 - gap
  inner = Pad { ..square_pad(0, 0, 21, 99), x: outer.x + east * shift, y: outer.y + north * shift }
  expect planned([outer, inner]).totals.needs_wall == has_step
}

test "a slope goes on past the edge of a building on a lot, and is flagged if it cuts across that one's" {
  (building_height, height, expected, needs_wall) = each(
    (103, 105, 103_750, false),
    (97, 95, 96_250, false),
    (97, 99, 97_750, true),
    (105, 103, 104_250, true),
  )
  app = planned([lot(101), building(building_height), square_pad(228, 175, 20, height)])
  expect finished(app, 240) == expected and app.totals.needs_wall == needs_wall
}

test "where inner slopes conflict the steeper is built, or else the cut, and a wall is flagged" {
  // The pads' edges are at 190 and 196.
  (side_slope, expected) = each((200, 100_750), (100, 101_500), (400, 100_750))
  app = planned([
    lot(101),
    Pad { ..square_pad(180, 175, 20, 104), side_slope },
    square_pad(206, 175, 20, 99),
  ])
  expect finished(app, 192) == expected and app.totals.needs_wall
  expect finished(app, 189) == 104_000 and finished(app, 196) == 99_000
}

test "a flat slope that has met the lot leaves its neighbor's slope alone" {
  (lot_height, near, far, expected) = each((97, 98, 105, 104_750), (105, 104, 97, 97_250))
  apron = Pad { ..square_pad(160, 175, 20, near), side_slope: 1000 }
  app = planned([lot(lot_height), apron, square_pad(210, 175, 20, far)])
  expect finished(app, 199) == expected and not app.totals.needs_wall
}

test "a slope that has met a steep lot doesn't start again further on" {
  // The lot is at 106 and 114 under the building's edges, and at 101 and 119 near its own.
  steep = Pad { ..lot(110), tilt_east: 100 }
  (height, x, expected) = each((105, 110, 101_050), (115, 290, 119_050))
  expect finished(planned([steep, Pad { ..building(height), side_slope: 2000 }]), x) == expected
}

test "a slope from outside a lot is held back on it, and a wall is flagged" {
  (lot_height, height) = each((101, 108), (99, 92))
  expect planned([
    lot(lot_height),
    building(103),
    square_pad(315, 175, 20, height),
  ]).totals.needs_wall
}

test "however pads are nested and ordered, each is built at its own height and tilt" (
  site_seed: u8,
  lot_seed: u16,
  seeds: [u16; 4],
) {
  ground = rough_site(site_seed)
  var pads = nest(rough_lot(lot_seed), seeds), rng = random.new(lot_seed)
  earthwork = Earthwork.of(ground, pads)
  for cell, elevation in ground.ground {
    center = ground.grid.center(cell)
    covering = pads.filter(pad => pad.covers(center))
    for pad in covering {
      if covering.count(outer => holds(outer, pad)) == covering.size - 1
          and not pads.any(inner => holds(pad, inner)) {
        expect earthwork.demands[cell].change() == pad.change_at(center, elevation else continue)
      }
    }
  }

  pads.push(pads[1])
  rng.shuffle(edit pads)
  shuffled = Earthwork.of(ground, pads)
  expect shuffled.demands == earthwork.demands and shuffled.needs_wall == earthwork.needs_wall
}

// Ground that has the shape of the pad's surface, and ends where that does.
fn surface_of(pad: Pad, grid: Grid) -> Survey {
  Survey.of(:feet, grid, point => if pad.covers(point) { pad.change_at(point, 0) } else { none })
    else panic("the pad covers a cell")
}

test "inner pads grade a lot as they would grade ground of its shape, and a conflict is flagged" (
  site_seed: u8,
  lot_seed: u16,
  seeds: [u16; 2],
  is_alone: Bool,
) {
  (ground, outer) = (rough_site(site_seed), rough_lot(lot_seed))
  inner = seeds[..if is_alone { 1 } else { 2 }].map(seed => inner_pad(outer, seed))
  if holds(inner[0], inner[inner.size - 1]) or holds(inner[inner.size - 1], inner[0]) { return }

  surface = surface_of(outer, ground.grid)
  (built, model) = (Earthwork.of(ground, inner + [outer]), Earthwork.of(surface, inner))
  touched = inner.map(pad => Set.of(Footprint.of(surface, pad).touches.map(touch => touch.cell)))

  // Slopes that reach neighboring cells may conflict between the two centers.
  is_apart = is_alone or not touched[0].any(cell => {
    surface.grid.neighbors(cell).any(neighbor => neighbor is some(other) and touched[1].has(other))
  })

  for cell in surface.surveyed_cells() {
    (demand, modeled) = (built.demands[cell], model.demands[cell])
    (some(before), some(level)) =
      (ground.ground[cell], surface.ground[cell]) else panic("the lot is surveyed")
    error = (before + demand.change() - level - modeled.change()).abs()
    if is_apart {
      expect error == 0 and (surface.is_at_edge(cell) or not built.needs_wall[cell])
    } else {
      expect built.needs_wall[cell] or (error < unit / 100 and not model.needs_wall[cell])
    }
  }
}

test "on a lot of any tilt, a slope runs until it meets the lot, and none starts from nothing" (
  seeds: [u16; 2],
  tilts: [Tilt; 2],
  side_slope: SideSlope,
  rise: i16,
) {
  outer = Pad { ..rough_lot(seeds[0]), tilt_east: tilts[0], tilt_north: tilts[1] }
  inner = Pad { ..inner_pad(outer, seeds[1]), side_slope, height: rise / 4 }
  surface = surface_of(outer, rough_site(0).grid)
  built = Earthwork.of(surface, [outer, inner])
  (low, high) = (inner.southwest(), inner.northeast())
  corners = [low, high, Point { x: low.x, y: high.y }, Point { x: high.x, y: low.y }]
  for cell in surface.surveyed_cells() {
    center = surface.grid.center(cell)
    (change, slope) =
      (built.demands[cell].change(), inner.change_at(center, outer.level_at(center)))
    expect change == slope or change == 0

    // Each surface is rounded to a thousandth, so only a larger lift is sure to be one.
    if lift(inner, outer, inner.nearest(center)) * slope.sign() > 3 { expect change == slope }
    if change != 0 {
      expect corners.any(corner => lift(inner, outer, corner) * change.sign() > -3)
    }
  }
}

fn lift(inner: Pad, outer: Pad, point: Point) -> Int {
  inner.level_at(point) - outer.level_at(point)
}
