// An inner pad whose slopes are flatter than those of the pads around it.
import random
import ./app { App }
import ./earthwork { Earthwork }
import ./layers { Layers }
import ./measure { Point, unit }
import ./pad { Pad, SideSlope }
import ./plan_file
import ./plan { Plan }
import ./sites {
  building, drained, expect_totals, expect_volumes, field, holds, inner_pad, lot, nest, planned,
  rough_lot, rough_pad, rough_site, site, square_pad,
}
import ./survey { Survey }
import ./totals { Totals }
import ./volumes { add_up }

// The totals with no topsoil and no paving.
fn bare_totals(work: Earthwork, ground: Survey) -> Totals {
  add_up(work, Layers.of(ground, Plan {}))
}

test "a building's gentle slope doesn't come out again beyond a filled lot" {
  expect_volumes([lot(105), drained(105_500)], 0.0, 6339.9, false)
  expect_volumes([lot(105), drained(105_000)], 0.0, 6223.1, false)
  expect_volumes([lot(105)], 0.0, 6223.1, false)
}

test "a building's gentle slope doesn't run off the survey from a high lot" {
  expect_volumes([lot(108), drained(108_500)], 0.0, 10_744.3, false)
}

test "a building's gentle slope doesn't come out beyond a cut lot" {
  expect_volumes([lot(95), drained(95_500)], 6106.3, 0.0, false)
  expect_volumes([lot(95), drained(94_500)], 6339.9, 0.0, false)
}

test "a gentle slope that reaches the lot's edge needs a wall there" {
  expect_volumes([lot(105), drained(105_500, x: 255)], 0.0, 6338.3, true)
}

test "a building whose slope is steepened still saves the side slope that it was given" {
  app = planned([lot(105), drained(105_500, x: 255)])
  opened = plan_file.decode(plan_file.encode(app.plan, :feet, "flat.csv"), :feet)
  expect opened.pads.has(drained(105_500, x: 255))
}

test "a gentle slope doesn't come out beyond a terrace, and needs a wall if it reaches its edge" {
  (x, fill, needs_wall) = each((200, 2738.1, false), (215, 2736.5, true))
  pads = [lot(101), Pad { ..lot(104), width: 120 * unit, length: 100 * unit }, drained(104_500, x)]
  first = each(0..3)
  expect_volumes(pads[first..] + pads[..first], 0.0, fill, needs_wall)
}

test "a steep slope needs no wall at a terrace's edge that's less than a cell from the lot's" {
  terrace = Pad { ..square_pad(289, 175, 20, 0), x: 289_600, height: 97_050 }
  inner = Pad { ..square_pad(295, 175, 8, 0), x: 295_500, height: 97_200 }
  expect not planned([lot(97), terrace, inner]).totals.needs_wall
}

test "a gentle slope needs no wall on a terrace that's flush with its lot, or nearly" {
  terrace = Pad { ..lot(95), width: 120 * unit, length: 100 * unit, height: each(95_000, 95_006) }
  expect not planned([lot(95), terrace, drained(95_500)]).totals.needs_wall
}

test "a gentle slope needs no wall if it ends right at an edge that a terrace shares with its lot" {
  terrace = Pad { ..lot(94), x: 240 * unit, width: 120 * unit, length: 100 * unit }
  expect not planned([lot(95), terrace, drained(93_500, x: 250)]).totals.needs_wall
}

// The ground rises evenly from 80 feet at the west edge to 120 at the east.
fn on_hillside() -> App { planned([lot(100), drained(100_500)], field(percent: 10)) }

test "a lot and a gently sloped building on a hillside have complete totals" {
  expect_totals(on_hillside(), 3767.0, 3883.8, false)
}

test "on a hillside, b balances the site with either the lot or the building" {
  (chosen, expected, tolerance) = each((lot(100), 99_910, 2), (drained(100_500), 100_000, 10))
  var app = on_hillside()
  if app.selected_pad() != chosen { app.apply(:select(:up)) }
  app.apply(:balance)
  expect app.selected_pad() is some(pad)
    and (pad.height - expected).abs() <= tolerance
    and pad.side_slope == chosen.side_slope
  expect app.notice.starts_with("The site balances") and app.totals.is_balanced(0)
}

test "a slope that's steeper than the lot's goes on over its bank" {
  expect_volumes([Pad { ..lot(105), side_slope: 400 }, building(108, x: 258)], 0.0, 7570.3, false)
}

test "a pad that only partly overlaps the lot keeps its gentle slope" {
  expect_volumes([lot(103), Pad { ..building(105, x: 290), side_slope: 600 }], 0.0, 4288.8, true)
}

// A lot that leaves room for its banks on a rough site.
fn small_lot(seed: u16) -> Pad { rough_lot(seed, width: 8, length: 7) }

// A pad inside a level one, with this side slope, which is no further above or below it than lets
// all its slopes meet it. Half are just that far.
fn contained_pad(outer: Pad, side_slope: SideSlope, seed: u16) -> Pad {
  var rng = random.new(seed), pad = Pad { ..inner_pad(outer, seed), side_slope }
  margin = min(
    outer.width / 2 - pad.width / 2 - (pad.x - outer.x).abs(),
    outer.length / 2 - pad.length / 2 - (pad.y - outer.y).abs(),
  )

  var room = margin * 100 / side_slope
  tilted = (pad.width * pad.tilt_east.abs() + pad.length * pad.tilt_north.abs()).ceil_div(2000)
  if tilted <= room { room -= tilted } else { (pad.tilt_east, pad.tilt_north) = (0, 0) }
  pad.height = outer.height + [-room, room, rng.below(room + 1), -rng.below(room + 1)][rng.below(4)]
  pad
}

fn leveled(pad: Pad) -> Pad { Pad { ..pad, tilt_east: 0, tilt_north: 0 } }

test "on a level lot, a pad whose slopes all meet the lot changes nothing beyond it" (
  site_seed: u8,
  seeds: [u16; 3],
  side_slope: SideSlope,
  has_neighbor: Bool,
) {
  (ground, outer) = (rough_site(site_seed), leveled(small_lot(seeds[0])))
  var pads: List<Pad> = [outer], rng = random.new(site_seed)
  if has_neighbor { pads.push(Pad { ..rough_pad(seeds[2]), x: 13_000 }) }
  before = Earthwork.of(ground, pads)
  pads.push(contained_pad(outer, side_slope, seeds[1]))
  rng.shuffle(edit pads)
  after = Earthwork.of(ground, pads)
  for cell, demand in before.demands {
    if outer.covers(ground.grid.center(cell)) { continue }
    expect after.demands[cell].change() == demand.change()
    expect after.needs_wall[cell] == before.needs_wall[cell]
  }

  expect Set.of(after.cells_running_off) == Set.of(before.cells_running_off)
  expect bare_totals(after, ground).is_complete == bare_totals(before, ground).is_complete
  expect has_neighbor or not bare_totals(after, ground).needs_wall
}

test "a pad of an odd size changes nothing beyond a lot's edge that runs through cells' centers" {
  outer = Pad { ..square_pad(8, 8, 8, 1), x: 8500 }
  inner = Pad { ..outer, x: 9932, width: 5137, length: 2511 }
  (ground, cell) = (site(16, (_, _) => 0), 8 * 16 + 12)
  expect inner.is_inside(outer)
  (before, after) = (Earthwork.of(ground, [outer]), Earthwork.of(ground, [outer, inner]))
  expect after.demands[cell] == before.demands[cell]
  expect after.needs_wall[cell] == before.needs_wall[cell]
}

// A nest of any depth, whose inner pads have any side slopes.
fn gentle_nest(outer: Pad, seeds: [u16]) -> List<Pad> {
  var pads = nest(outer, seeds)
  for at, seed in seeds {
    pads[at + 1].side_slope = [50, 200, 600, 2000, 10_000][seed / 7 % 5]
  }

  pads
}

test "on the ground, each pad of a nest acts as it would alone, if no flatter than those around it" (
  site_seed: u8,
  lot_seed: u16,
  seeds: [u16; 3],
) {
  ground = rough_site(site_seed)
  pads = gentle_nest(small_lot(lot_seed), seeds) + [rough_pad(lot_seed / 2)]
  alone = pads.map(pad => {
    slopes = pads.filter(other => other == pad or holds(other, pad)).map(other => other.side_slope)
    Earthwork.of(ground, [Pad { ..pad, side_slope: slopes.min() else panic("it has its own") }])
  })

  built = Earthwork.of(ground, pads)
  expect built.runs_off == alone.map(earthwork => earthwork.runs_off[0])
  for cell, demand in built.demands {
    if pads.any(pad => pad.covers(ground.grid.center(cell))) { continue }
    changes = alone.map(earthwork => earthwork.demands[cell].change()) + [0]
    (some(fill), some(cut)) = (changes.max(), changes.min()) else panic("there's a 0")
    expect demand.change() == fill + cut
  }
}

test "a lot is graded as if each pad had been no flatter than the terraces around it" (
  site_seed: u8,
  lot_seed: u16,
  seeds: [u16; 4],
) {
  (ground, pads) = (rough_site(site_seed), gentle_nest(rough_lot(lot_seed), seeds))
  built = Earthwork.of(ground, pads)
  for outer in pads {
    inner = pads.filter(pad => holds(outer, pad))
    given = pads.map(pad => {
      slopes = inner.filter(other => holds(other, pad)).map(other => other.side_slope)
      Pad { ..pad, side_slope: min(pad.side_slope, slopes.min() else pad.side_slope) }
    })

    for cell, demand in Earthwork.of(ground, given).demands {
      center = ground.grid.center(cell)
      if pads.all(pad => pad.covers(center) == (pad == outer or holds(pad, outer))) {
        expect built.demands[cell].change() == demand.change()
      }
    }
  }
}

test "on a level terrace, a pad whose slopes all meet the terrace changes nothing beyond it" (
  site_seed: u8,
  seeds: [u16; 3],
  side_slope: SideSlope,
) {
  (ground, outer) = (rough_site(site_seed), leveled(rough_lot(seeds[0])))
  terrace = Pad { ..leveled(inner_pad(outer, seeds[1])), x: 8500, y: 8500 }
  before = Earthwork.of(ground, [outer, terrace])
  after = Earthwork.of(ground, [contained_pad(terrace, side_slope, seeds[2]), outer, terrace])
  expect bare_totals(after, ground).needs_wall == bare_totals(before, ground).needs_wall
  for cell, demand in before.demands {
    if not terrace.covers(ground.grid.center(cell)) {
      expect after.demands[cell].change() == demand.change()
    }
  }
}

type Depth = Int where 0 <= it <= 2
type Gap = Int where 1 <= it <= 6

test "a wall is flagged along any edge that a gentle slope reaches, and nowhere else" (
  seed: u32,
  depth: Depth,
  gap: Gap,
) {
  var rng = random.new(seed), pads: List<Pad> = [square_pad(40, 40, 60, rng.below(3) - 1)]
  (east, north) = [(1, 0), (0, 1), (-1, 0), (0, -1)][rng.below(4)]
  sign = [1, -1][rng.below(2)]

  // Each terrace may be flush with the pad around it, and may share its edge on that side.
  for _ in 0..depth {
    outer = pads[pads.size - 1]
    shift = rng.below(2) * 7 * unit
    pads.push(Pad {
      ..outer,
      x: outer.x + east * shift,
      y: outer.y + north * shift,
      width: outer.width - 14 * unit,
      length: outer.length - 14 * unit,
      height: outer.height + sign * rng.below(2) * unit,
    })
  }

  // The building's slope falls 0.05 feet in each foot of the gap between it and that edge.
  (under, rise) = (pads[pads.size - 1], rng.below(8) * 50)
  shift = under.width / 2 - (gap + 2) * unit
  pads.push(Pad {
    ..square_pad(0, 0, 4, 0),
    x: under.x + east * shift,
    y: under.y + north * shift,
    height: under.height + sign * rise,
    side_slope: 2000,
  })

  // A terrace that shares a lot's edge may leave a step of its own there.
  ground = site(80, (_, _) => 0)
  before = Earthwork.of(ground, pads[..pads.size - 1])
  rng.shuffle(edit pads)
  earthwork = Earthwork.of(ground, pads)
  expect bare_totals(earthwork, ground).needs_wall
    == (rise > gap * 50 or bare_totals(before, ground).needs_wall)
  for cell, needs_wall in earthwork.needs_wall {
    center = ground.grid.center(cell)
    next = Point { x: center.x + east * unit, y: center.y + north * unit }
    if needs_wall != before.needs_wall[cell] {
      expect rise > gap * 50 and under.covers(center) and not under.covers(next)
    }
  }
}
