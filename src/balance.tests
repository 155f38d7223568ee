import ./sites { flat_site, rough_pad, rough_site, site, square_pad }
import ./survey { sample_lot }
import ./editing { new_pad }

fn hillside() -> Survey { site(100, (column, _) => 100 * column + 50) }

test "a pad on an even hillside balances at the ground, and lower if the soil shrinks" {
  pads: List<Pad> = [square_pad(50, 50, 20, 30)]
  expect balance(hillside(), Plan { pads, shrinkage: 0 }, 0) is :balanced(level)
    and level.height == 5000
  expect balance(hillside(), Plan { pads, shrinkage: 20 }, 0) is :balanced(lower)
    and lower.height < 5000
    and (lower.totals.cut * 8 / 10 - lower.totals.fill).abs() < 300
}

test "a borrow pit is dug as deep as the other pad is high" {
  plan = Plan { pads: [square_pad(25, 50, 20, 3), square_pad(75, 50, 20, 0)], shrinkage: 0 }
  expect balance(flat_site(), plan, 1) is :balanced(pit) and pit.height == -3000
}

test "a pit that would have to run off the survey isn't suggested" {
  plan = Plan { pads: [square_pad(35, 50, 40, 5), square_pad(90, 50, 10, 0)] }
  expect balance(flat_site(), plan, 1) is :unbalanced(closest)
    and closest.height == -2250
    and closest.totals.haul(15) < 0
}

test "nothing is suggested while a pad is off the survey" {
  plan = Plan { pads: [square_pad(95, 50, 20, 0), square_pad(30, 50, 20, 1)] }
  expect balance(flat_site(), plan, 0) == :always_runs_off
  expect balance(flat_site(), plan, 1) == :other_runs_off
}

test "a balance isn't claimed where the fill jumps past it by spilling into a hole" {
  hole = site(100, (column, row) => if 44 <= column < 54 and 45 <= row < 55 { -30_000 } else { 0 })
  plan = Plan { pads: [square_pad(30, 50, 20, 0), square_pad(75, 20, 20, -3)], shrinkage: 0 }
  expect balance(hole, plan, 0) is :unbalanced(closest) and closest.height == 1750
}

test "a pad that another hides stays where it is" {
  plan = Plan { pads: [square_pad(50, 50, 60, 0), square_pad(50, 50, 10, 2)] }
  expect balance(flat_site(), plan, 1) is :balanced(trial) and trial.height == 2000
}

test "a new pad on the sample lot balances to within a tenth of a yard" {
  lot = sample_lot()
  expect balance(lot, Plan { pads: [new_pad(lot, [])] }, 0) is :balanced(trial)
    and trial.totals.haul(15).abs() < 2700
}

test "it does as well as trying every height" (
  site_seed: u8,
  seeds: [u16; 2],
  is_alone: Bool,
  shrinkage: Shrinkage,
) {
  set_time_limit(120s)
  ground = rough_site(site_seed)
  plan = Plan {
    pads: seeds[..if is_alone { 1 } else { 2 }].map(seed => rough_pad(seed)),
    shrinkage,
  }

  outcome = balance(ground, plan, 0)

  // No slope of a rough pad stays on a rough site from further up or down than this.
  reach = 9000 * 100 / plan.pads[0].side_slope + 1200
  workable = List
    .filled_by(
      2 * reach,
      step => totals_of(
        ground,
        plan.with_pad(0, Pad { ..plan.pads[0], height: step - reach }).pads,
      ),
    )
    .filter(totals => totals.is_complete)
  least = workable.map(totals => totals.surplus(shrinkage).abs()).min()
  expect (outcome is :balanced(_)) == workable.any(totals => totals.is_balanced(shrinkage))
  match outcome {
    :balanced(trial) | :unbalanced(trial) => expect least == trial.totals.surplus(shrinkage).abs()
    :always_runs_off | :other_runs_off => expect least is none
  }
}
