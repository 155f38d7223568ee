import ./sites {
  flat_site, nest, rough_pad, rough_site, site, square_pad, tiny_pad, tiny_site, with_depths,
}
import ./survey { sample_lot }
import ./editing { new_pad }
import ./footprint { Footprint }
import ./measure { Point, max_elevation, unit }

fn alone(selected: Size) -> Group { Group { selected } }

fn hillside() -> Survey { site(100, (column, _) => 100 * column + 50) }

test "a pad on an even hillside balances at the ground, and lower if the soil shrinks" {
  pads: List<Pad> = [square_pad(50, 50, 20, 30)]
  expect balance(hillside(), Plan { pads, shrinkage: 0 }, alone(0)) is :balanced(level)
    and level.height == 5000
  expect balance(hillside(), Plan { pads, shrinkage: 20 }, alone(0)) is :balanced(lower)
    and lower.height < 5000
    and (lower.totals.cut * 8 / 10 - lower.totals.fill).abs() < 300
}

test "a borrow pit is dug as deep as the other pad is high" {
  plan = Plan { pads: [square_pad(25, 50, 20, 3), square_pad(75, 50, 20, 0)], shrinkage: 0 }
  expect balance(flat_site(), plan, alone(1)) is :balanced(pit) and pit.height == -3000
}

test "a pit that would have to run off the survey isn't suggested" {
  plan = Plan { pads: [square_pad(35, 50, 40, 5), square_pad(90, 50, 10, 0)] }
  expect balance(flat_site(), plan, alone(1)) is :unbalanced(closest)
    and closest.height == -2250
    and closest.totals.haul(15) < 0
}

test "nothing is suggested while a pad is off the survey" {
  plan = Plan { pads: [square_pad(95, 50, 20, 0), square_pad(30, 50, 20, 1)] }
  expect balance(flat_site(), plan, alone(0)) == :always_runs_off
  expect balance(flat_site(), plan, alone(1)) == :other_runs_off
}

test "a balance isn't claimed where the fill jumps past it by spilling into a hole" {
  hole = site(100, (column, row) => if 44 <= column < 54 and 45 <= row < 55 { -30_000 } else { 0 })
  plan = Plan { pads: [square_pad(30, 50, 20, 0), square_pad(75, 20, 20, -3)], shrinkage: 0 }
  expect balance(hole, plan, alone(0)) is :unbalanced(closest) and closest.height == 1750
}

test "a pad that others hide stays where it is" {
  plan = Plan {
    pads: [square_pad(35, 50, 32, 0), square_pad(50, 50, 10, 2), square_pad(65, 50, 32, 0)],
  }

  expect balance(flat_site(), plan, alone(1)) is :balanced(trial) and trial.height == 2000
}

test "a new pad on the sample lot balances to within a tenth of a yard" {
  lot = sample_lot()
  expect balance(lot, Plan { pads: [new_pad(lot, [])] }, alone(0)) is :balanced(trial)
    and trial.totals.haul(15).abs() < 2700
}

test "the search does as well as trying every height on rough ground" (
  site_seed: u8,
  seeds: [u16; 2],
  is_alone: Bool,
  shrinkage: Shrinkage,
) {
  set_time_limit(120s)
  ground = rough_site(site_seed)
  plan = Plan {
    pads: seeds[..if is_alone { 1 } else { 2 }].map(seed => rough_pad(seed)),
    shrinkage,
  }

  // No slope of a rough pad stays on a rough site from further up or down than this.
  reach = 9000 * 100 / steepened(plan.pads[0], plan.pads).side_slope + 1200
  compare_with_every_height(ground, plan, alone(0), -reach, reach)
}

type PadCount = Int where 1 <= it <= 4

test "the search does as well as trying every height for any of several pads, however they tilt" (
  site_seed: u16,
  seeds: [u16; 4],
  count: PadCount,
  choice: u8,
  start: Elevation,
  shrinkage: Shrinkage,
) {
  set_time_limit(120s)
  index = choice % count
  var plan = Plan { pads: seeds[..count].map(seed => tiny_pad(seed)), shrinkage }
  plan.pads[index].height = start
  compare_on_tiny_site(site_seed, plan, alone(index))
}

test "the search does as well as trying every height for any pad of a nest" (
  site_seed: u16,
  seeds: [u16; 4],
  count: PadCount,
  choice: u8,
  shrinkage: Shrinkage,
) {
  set_time_limit(120s)
  lot = Pad { ..tiny_pad(seeds[0]), x: 0, y: 0, width: 3000, length: 2750 }
  pads = nest(lot, seeds[1..max(count, 2)])
    .map(pad => Pad { ..pad, height: pad.height / 4, side_slope: max(pad.side_slope, 100) })
  compare_on_tiny_site(site_seed, Plan { pads, shrinkage }, alone(choice % pads.size))
}

test "the search does as well as trying every height at any depths of topsoil and paving" (
  site_seed: u16,
  seeds: [u16; 4],
  choice: u8,
  shrinkage: Shrinkage,
) {
  set_time_limit(120s)
  lot = Pad { ..tiny_pad(seeds[0]), x: 0, y: 0, width: 2000, length: 1750 }
  pads = nest(lot, [seeds[1]]) + [tiny_pad(seeds[2])]
  plan = Plan { ..with_depths(pads, seeds[3]), shrinkage }
  compare_on_tiny_site(site_seed, plan, alone(choice % pads.size))
}

test "the search does as well as trying every height for a pad that carries others" (
  site_seed: u16,
  seeds: [u16; 5],
  has_neighbor: Bool,
  choice: u8,
  shrinkage: Shrinkage,
) {
  set_time_limit(120s)
  lot = Pad { ..tiny_pad(seeds[0]), x: 0, y: 0, width: 2500, length: 2250 }
  var pads = nest(lot, seeds[1..3]).map(pad => Pad { ..pad, height: pad.height / 4 })
  if has_neighbor { pads.push(tiny_pad(seeds[3])) }
  plan = Plan { ..with_depths(pads, seeds[4]), shrinkage }
  compare_on_tiny_site(site_seed, plan, Group { selected: choice % 2, is_together: true })
}

test "a height isn't workable if it takes a carried pad past the limit" {
  sign = each(1, -1)
  plateau = site(30, (_, _) => sign * max_elevation)
  pads = [square_pad(15, 15, 10, 0), square_pad(15, 15, 2, sign)]
  expect balance(plateau, Plan { pads }, Group { selected: 0, is_together: true })
      is :unbalanced(closest)
    and closest.height == sign * (max_elevation - unit)
}

test "a balance is found below the height at which an inner pad's endless fill slope ends" {
  // That's at 0. From there up, the site has too much cut until the lot's fill runs off.
  lot = Pad { ..square_pad(15, 15, 10, 0), x: 15_400, tilt_east: 500 }
  building = Pad { ..square_pad(18, 15, 2, 1), x: 18_400, side_slope: 400 }
  pit = Pad { ..square_pad(3, 3, 2, -3), side_slope: 25 }
  (ground, plan) = (site(26, (_, _) => 0), Plan { pads: [lot, building, pit], shrinkage: 0 })
  compare_with_every_height(ground, plan, alone(0), -400, 100)
  expect balance(ground, plan, alone(0)) is :balanced(trial) and trial.height < 0
}

// Tries every height from where the selected pad's cut runs off the site to where its fill does.
fn compare_on_tiny_site(site_seed: u16, plan: Plan, group: Group) {
  (ground, pad) = (tiny_site(site_seed), steepened(plan.pads[group.selected], plan.pads))
  (from, to) = (height_that_runs_off(ground, pad, -1), height_that_runs_off(ground, pad, 1))
  compare_with_every_height(ground, plan, group, from, to)
}

// Goes up from 0 until fill runs off the survey, or with a sign of -1, down until cut does.
fn height_that_runs_off(ground: Survey, pad: Pad, sign: Int) -> Int {
  var height = 0
  loop {
    height += 100 * sign
    touches = Footprint.of(ground, Pad { ..pad, height }).touches
    if touches.any(touch => touch.runs_off() and touch.change.sign() == sign) { return height }
  }
}

// A platform that's already there, whose banks are exactly those that `pad` would have over ground
// at `far`. Moving the pad by one thousandth then grades all of them at once, or none.
fn banked_site(pad: Pad, far: fn(Int) -> Elevation) -> Survey {
  site(100, (column, row) => {
    center = Point { x: column * unit + unit / 2, y: row * unit + unit / 2 }
    far(column) + pad.change_at(center, far(column))
  })
}

test "a height that balances is chosen over a closer one that doesn't" {
  (pad, pit) = (square_pad(40, 40, 10, 10), Pad { ..square_pad(85, 85, 4, 0), height: -30 })
  (mound, plan) = (banked_site(pad, _ => 0), Plan { pads: [pad, pit], shrinkage: 0 })
  compare_with_every_height(mound, plan, alone(0), 9990, 10_010)
  expect balance(mound, plan, alone(0)) is :balanced(trial) and trial.height == 10_001
}

test "digging more doesn't balance a site that has too much cut" {
  (pad, pit) = (square_pad(40, 40, 10, 0), Pad { ..square_pad(85, 85, 4, 0), height: 9990 })
  bench = banked_site(pad, column => if column < 40 { -100 * unit } else { 10 * unit })
  plan = Plan { pads: [pad, pit], shrinkage: 15 }
  compare_with_every_height(bench, plan, alone(0), -10, 10)
  expect balance(bench, plan, alone(0)) is :unbalanced(closest) and closest.height == 0
}

fn compare_with_every_height(ground: Survey, plan: Plan, group: Group, from: Int, to: Int) {
  var balanced = List<Int>(), workable = List<Int>()  // What's left over at each such height.
  for height in from..=to {
    totals = totals_of(ground, group.at_height(plan, height) else continue)
    left_over = totals.surplus(plan.shrinkage).abs()
    if totals.is_complete { workable.push(left_over) }
    if totals.is_balanced(plan.shrinkage) { balanced.push(left_over) }
  }

  var others_run_off = List<Bool>()
  for at, runs_off in Earthwork.of(ground, plan.pads).runs_off {
    if not group.has(plan.pads, at) { others_run_off.push(runs_off) }
  }

  outcome = balance(ground, plan, group)
  expect (outcome is :balanced(_)) == not balanced.is_empty()
  expect (outcome is :other_runs_off) == others_run_off.has(true)
  match outcome {
    :balanced(trial) => {
      left_over = trial.totals.surplus(plan.shrinkage).abs()
      expect balanced.has(left_over)

      // Where inner slopes come and go, the search stops at the first balance that it finds.
      pad = plan.pads[group.selected]
      if group.is_together
          or steady_until(pad, Nest.of(pad, plan.pads).inner, -max_elevation) == max_elevation {
        expect balanced.min() == left_over
      }
    }
    :unbalanced(trial) => expect workable.min() == trial.totals.surplus(plan.shrinkage).abs()
    :always_runs_off | :other_runs_off => expect workable.is_empty()
  }
}
