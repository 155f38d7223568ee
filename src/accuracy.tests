import ./earthwork { totals_of }
import ./editing { new_pad }
import ./plan { Plan }
import ./sites { flat_site, square_pad }
import ./survey { sample_lot }

test "a new pad on the sample lot isn't rough, however steep its slopes" {
  lot = sample_lot()
  pads = [Pad { ..new_pad(lot, []), side_slope: each(25, 300) }]
  expect not is_rough(lot, pads, totals_of(lot, Plan { pads }))
}

test "the doubts of all the pads add up, and are weighed against the cut or the fill" {
  // Each has 84 feet of edge, and so is in doubt by 84 / (8 × 2) = 5.25 cubic feet.
  pads = List.filled(6, square_pad(50, 50, 20, 1))
  expect not is_rough(flat_site(), pads[..5], Totals {})
  expect is_rough(flat_site(), pads, Totals { cut: 629_999, fill: 629_999 })
  expect not is_rough(flat_site(), pads, each(Totals { cut: 630_000 }, Totals { fill: 630_000 }))
}
