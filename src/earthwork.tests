import ./measure { unit }
import ./plan { Plan }
import ./sites { flat_site, nest, rough_lot, rough_pad, rough_site, square_pad, with_depths }
import ./totals { Totals }
import ./volumes { totals_of }

fn flat_totals(pads: [Pad]) -> Totals { totals_of(flat_site(), Plan { pads }) }

// The change at the cell of a flat site whose southwest corner is here, in feet.
fn change_at(pads: [Pad], x: Size, y: Size) -> Int {
  Earthwork.of(flat_site(), pads).demands[y * 100 + x].change()
}

test "two pads that overlap move the same earth as one of their combined shape" {
  height = each(4, -4)
  long = Pad { ..square_pad(50, 50, 20, height), width: 30 * unit }
  expect flat_totals([square_pad(45, 50, 20, height), square_pad(55, 50, 20, height)])
    == flat_totals([long])
}

test "pads that are apart add up" {
  (high, low) = (square_pad(25, 25, 10, 3), square_pad(75, 75, 10, -2))
  both = flat_totals([high, low])
  expect both.fill == flat_totals([high]).fill and both.cut == flat_totals([low]).cut
  expect both.fill > 0 and both.cut > 0 and both.is_complete and not both.needs_wall
}

// How close a balance has to be depends on this.
test "the graded ground is the pad and its slopes" {
  expect flat_totals([square_pad(50, 50, 20, 0)]).graded_cells == 20 * 20

  // A slope two feet wide has two cells along each side, and three at each corner.
  expect flat_totals([square_pad(50, 50, 20, each(1, -1))]).graded_cells
    == 20 * 20 + 4 * 2 * 20 + 4 * 3
}

test "a fill slope and a cut slope offset each other, and that's flagged" {
  pads = [square_pad(35, 50, 20, 4), square_pad(65, 50, 20, -4)]
  expect change_at(pads, 49, 50) == 1750 - 1250
  expect flat_totals(pads).needs_wall
}

test "a pad keeps its surface under another's slope, and the lower of two pads wins" {
  pads = [square_pad(40, 50, 20, 6), square_pad(55, 50, 20, 1)]
  expect change_at(pads, 52, 50) == 1000 and change_at(pads, 47, 50) == 1000
  expect change_at(pads, 44, 50) == 6000 and flat_totals(pads).needs_wall
}

test "one slope off the survey makes the totals incomplete" {
  pads = [square_pad(50, 50, 10, 1), square_pad(85, 50, 20, 5)]
  earthwork = Earthwork.of(flat_site(), pads)
  expect earthwork.runs_off == [false, true] and not flat_totals(pads).is_complete
  expect earthwork.cells_running_off.has(50 * 100 + 99)
}

test "the order of the pads doesn't matter, and nor does repeating one" (
  site_seed: u8,
  seeds: [u16; 3],
) {
  ground = rough_site(site_seed)
  (a, b, c) = (rough_pad(seeds[0]), rough_pad(seeds[1]), rough_pad(seeds[2]))
  expect totals_of(ground, Plan { pads: [a, b, c] })
    == totals_of(ground, Plan { pads: [c, a, b, a, c] })
}

// The search for a balance depends on this.
test "raising a pad never lowers any ground" (site_seed: u8, seeds: [u16; 2], lift: u8) {
  (ground, pad, other) = (rough_site(site_seed), rough_pad(seeds[0]), rough_pad(seeds[1]))
  before = Earthwork.of(ground, [pad, other])
  after = Earthwork.of(ground, [Pad { ..pad, height: pad.height + lift }, other])
  for cell, demand in before.demands { expect demand.change() <= after.demands[cell].change() }
}

test "raising any pad of a nest lowers no ground, if its slopes are steeper than its tilts" (
  site_seed: u8,
  seeds: [u16; 4],
  choice: u8,
  lift: u8,
) {
  lot = rough_lot(seeds[0], center: 8000)
  (ground, pads) = (rough_site(site_seed), nest(lot, seeds[1..]))
  var raised = copy pads
  raised[choice % pads.size].height += lift
  (before, after) = (Earthwork.of(ground, pads), Earthwork.of(ground, raised))
  for cell, demand in before.demands { expect demand.change() <= after.demands[cell].change() }
}

test "neither topsoil nor paving changes the finished surface, the walls or what runs off" (
  site_seed: u8,
  seeds: [u16; 6],
) {
  lot = rough_lot(seeds[0], width: 9, length: 8, center: 8000)
  (ground, nested) = (rough_site(site_seed), nest(lot, seeds[1..4]))
  pads = nested + [nested[seeds[4] % nested.size], rough_pad(seeds[4])]
  expect Earthwork.of(ground, with_depths(pads, seeds[5]).pads) == Earthwork.of(ground, pads)
}
