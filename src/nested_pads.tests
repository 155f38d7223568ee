// Pads inside pads, as the contractor sees them.
import random
import ./app { App }
import ./earthwork { Earthwork }
import ./grid { Grid }
import ./measure { unit }
import ./pad { Pad }
import ./plan { Plan }
import ./sites { inner_pad, nest, rough_pad, rough_site, square_pad }
import ./survey { Survey }
import ./totals { volume_text }

fn lot(height: Int) -> Pad {
  Pad { ..square_pad(200, 175, 200, height), length: 150 * unit }
}

fn building(height: Int, x: Int = 200) -> Pad {
  Pad { ..square_pad(x, 175, 80, height), length: 60 * unit }
}

// Opens the pads, in either order, on 400 by 350 feet of flat ground at 100.
fn planned(pads: [Pad]) -> App {
  grid = Grid { west: 0, south: 0, spacing: unit, columns: 400, rows: 350 }
  ground = Survey.of(:feet, grid, _ => 100 * unit) else panic("it has cells")
  App.new("Flat", ground, Plan { pads: each(copy pads, pads.reversed()), shrinkage: 0 })
}

fn yards(volume: Int, app: App) -> F64 {
  volume_text(volume, app.survey.value).trim_suffix(" cy").replace(",", "").to_float()
    else panic("a volume is a number")
}

fn expect_volumes(pads: [Pad], cut: F64, fill: F64, has_wall: Bool) {
  app = planned(pads)
  expect (yards(app.totals.cut, app) - cut).abs() <= 0.2
  expect (yards(app.totals.fill, app) - fill).abs() <= 0.2
  expect app.totals.has_clash == has_wall and app.totals.is_complete
}

test "a building on a filled lot is built, and so is a pad inside the building" {
  expect_volumes([lot(101), building(103)], 0.0, 1535.5, false)
  expect_volumes([lot(101), building(103), square_pad(200, 175, 20, 102)], 0.0, 1517.5, false)
}

test "a pit in a lot has side slopes" {
  expect_volumes([lot(101), building(97)], 630.9, 881.1, false)
}

test "a building on a cut lot is built, and needs a wall if its slope passes the lot's edge" {
  expect_volumes([lot(97), building(99)], 3172.6, 0.0, false)
  expect_volumes([lot(97), building(99, x: 258)], 3174.9, 0.0, true)
}

test "b balances the site with either the building or the lot" {
  (chosen, other, expected) =
    each((building(99), lot(97), 108_330), (lot(97), building(103), 99_280))
  var app = planned([chosen, other])
  if app.selected_pad() != chosen { app.apply(:select(:up)) }
  app.apply(:balance)
  expect app.selected_pad() is some(pad) and (pad.height - expected).abs() <= 2
  expect app.notice.starts_with("The site balances")
}

test "of two pads that only partly overlap, the lower wins" {
  expect_volumes([lot(101), building(103, x: 290)], 0.0, 1376.7, true)
}

// A lot that covers most of a rough site.
fn rough_lot(seed: u16) -> Pad {
  Pad { ..rough_pad(seed), x: 8500, y: 8500, width: 12_000, length: 11_000 }
}

fn holds(outer: Pad, pad: Pad) -> Bool {
  outer.covers(pad.southwest())
    and outer.covers(pad.northeast())
    and not (pad.covers(outer.southwest()) and pad.covers(outer.northeast()))
}

test "however pads are nested and ordered, each is built at its own height and tilt" (
  site_seed: u8,
  lot_seed: u16,
  seeds: [u16; 4],
) {
  ground = rough_site(site_seed)
  var pads = nest(rough_lot(lot_seed), seeds), rng = random.new(lot_seed)
  earthwork = Earthwork.of(ground, pads)
  for cell, elevation in ground.ground {
    center = ground.grid.center(cell)
    covering = pads.filter(pad => pad.covers(center))
    for pad in covering {
      if covering.count(outer => holds(outer, pad)) == covering.size - 1
          and not pads.any(inner => holds(pad, inner)) {
        expect earthwork.demands[cell].change() == pad.change_at(center, elevation else continue)
      }
    }
  }

  pads.push(pads[1])
  rng.shuffle(edit pads)
  expect Earthwork.of(ground, pads).demands == earthwork.demands
}

// Ground that has the shape of the pad's surface, and ends where that does.
fn surface_of(pad: Pad, grid: Grid) -> Survey {
  Survey.of(:feet, grid, point => if pad.covers(point) { pad.change_at(point, 0) } else { none })
    else panic("the pad covers a cell")
}

test "inner pads grade a lot as they would grade ground of its shape, and a conflict is flagged" (
  site_seed: u8,
  lot_seed: u16,
  seeds: [u16; 2],
  is_alone: Bool,
) {
  (ground, outer) = (rough_site(site_seed), rough_lot(lot_seed))
  inner = seeds[..if is_alone { 1 } else { 2 }].map(seed => inner_pad(outer, seed))
  if holds(inner[0], inner[inner.size - 1]) or holds(inner[inner.size - 1], inner[0]) { return }

  surface = surface_of(outer, ground.grid)
  (built, model) = (Earthwork.of(ground, inner + [outer]), Earthwork.of(surface, inner))
  is_as_modeled = surface.surveyed_cells().all(cell => {
    ground.ground[cell].map(elevation => elevation + built.demands[cell].change())
      == surface.ground[cell].map(elevation => elevation + model.demands[cell].change())
  })

  if model.totals().has_clash { expect built.totals().has_clash } else { expect is_as_modeled }
}
