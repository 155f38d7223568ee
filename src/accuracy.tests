import random
import ./editing { new_pad }
import ./sites { flat_site, square_pad }
import ./survey { sample_lot }
import ./volumes { totals_of }

test "a new pad on the sample lot isn't rough, however steep its slopes" {
  lot = sample_lot()
  pads = [Pad { ..new_pad(lot, []), side_slope: each(25, 300) }]
  expect not is_rough(lot, Plan { pads }, totals_of(lot, Plan { pads }))
}

test "the doubts of all the pads add up, and are weighed against the cut or the fill" {
  // Each has 84 feet of edge, and so is in doubt by 84 / (8 × 2) = 5.25 cubic feet.
  pads = List.filled(6, square_pad(50, 50, 20, 1))
  expect not is_rough(flat_site(), Plan { pads: pads[..5] }, Totals {})
  expect is_rough(flat_site(), Plan { pads }, Totals { cut: 629_999, fill: 629_999 })
  expect not is_rough(
    flat_site(),
    Plan { pads },
    each(Totals { cut: 630_000 }, Totals { fill: 630_000 }),
  )
}

test "paving is misplaced only where its edge runs through cells" {
  (pad, grid) = (square_pad(50, 50, 20, 0), flat_site().grid)
  expect misplaced_volume(pad, 1000, grid) == 0
  expect misplaced_volume(Pad { ..pad, x: 50_250 }, 1000, grid) == 2 * 20 * 250

  // The cells are half a foot west and south of this pad, so 20.5 feet square is in both.
  expect misplaced_volume(square_pad(50, 50, 21, 0), 1000, grid) == 2 * (441_000 - 420_250)
}

test "the step at a pad's edge is to the topsoil, or to the paving beside it" {
  lot = Pad { ..square_pad(30, 50, 40, 0), paving: 1200 }
  (slab, island) = (Pad { ..square_pad(20, 50, 8, 0), paving: 1000 }, square_pad(40, 50, 8, 0))
  (apron, apart) = (
    Pad { ..square_pad(55, 50, 10, 0), paving: 2000 },
    Pad { ..square_pad(80, 50, 10, 0), paving: 100 },
  )
  plan = Plan { pads: [lot, slab, island, apron, apart], topsoil: 500 }
  expect plan.pads.map(pad => step_at_edge(pad, plan)) == [800, 200, 700, 1500, 400]
}

test "a paved pad at grade is within 5% or a yard of geometry, or is rough" (
  seed: u32,
  topsoil: Depth,
  paving: Depth,
) {
  var rng = random.new(seed)
  cell = [200, 1000, 10_000, 2_000_000][rng.below(4)]
  grid = Grid { west: -50 * cell, south: -50 * cell, spacing: cell, columns: 100, rows: 100 }
  ground = Survey.of(:feet, grid, _ => 0) else panic("it has cells")
  pad = Pad {
    x: rng.below(4) * cell / 4,
    y: rng.below(4) * cell / 4,
    width: max(rng.below(180) * cell / 2, unit),
    length: max(rng.below(180) * cell / 2, unit),
    height: 0,
    side_slope: 10_000,
    paving,
  }

  plan = Plan { pads: [pad], topsoil }
  totals = totals_of(ground, plan)
  counted = i128(totals.cut - totals.fill) * cell * cell
  exact = i128(pad.width) * pad.length * if paving == 0 { 0 } else { paving - topsoil }
  expect is_rough(ground, plan, totals)
    or (counted - exact).abs() <= max(counted.abs() / 20, 27 * unit * unit * unit)
}
