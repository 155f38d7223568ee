import random
import ./grid { Grid }
import ./pad { Pad }
import ./sites { flat_site, nest, rough_pad, rough_site, square_pad, with_depths }
import ./survey { Survey }
import ./volumes { totals_of }

fn quantities_of(ground: Survey, plan: Plan) -> Quantities {
  Quantities.of(Earthwork.of(ground, plan.pads), Layers.of(ground, plan))
}

test "paving comes first, thinnest first, and a depth that has no ground has no row" {
  pads = [(10, 0), (30, 900), (50, 200), (50, 100), (70, 900)].map(((x, paving)) => Pad {
    ..square_pad(x, 50, 10, 1),
    paving,
  })

  rows = quantities_of(flat_site(), Plan { pads }).rows
  expect rows.map(row => row.finish) == [:paved(200), :paved(900), :unpaved_pad, :side_slope]
  expect rows.map(row => row.amounts.cells) == [100, 200, 100, 4 * 92]
}

test "pads of whole cells have their exact areas anywhere, whether they abut or nest" (seed: u32) {
  var rng = random.new(seed)
  cell = [1000, 2000, 5000, 2_000_000][rng.below(4)]
  grid = Grid { west: -rng.below(20 * cell), south: 7, spacing: cell, columns: 20, rows: 20 }
  ground = Survey.of(:feet, grid, _ => 0) else panic("it has cells")

  // Four pads meet at a corner, which is often on a cell's center or just off it.
  (x, y) = (near_a_center(edit rng, grid.west, cell), near_a_center(edit rng, grid.south, cell))
  var pads = List<Pad>(), areas = List<Int>()
  for (east, north) in [(1, 1), (1, -1), (-1, 1), (-1, -1)] {
    (columns, rows) = (2 + rng.below(7), 2 + rng.below(7))

    // Each has a smaller pad inside it, in that corner.
    for (across, along) in [(columns, rows), (columns - 1, 1)] {
      pads.push(Pad {
        x: x + east * across * cell / 2,
        y: y + north * along * cell / 2,
        width: across * cell,
        length: along * cell,
        height: 0,
        paving: pads.size + 1,
      })
    }

    areas += [columns * rows - (columns - 1), columns - 1]
  }

  rng.shuffle(edit pads)
  expect quantities_of(ground, Plan { pads }).rows.map(row => row.amounts.cells) == areas
}

fn near_a_center(edit rng: random.Rng, start: Int, cell: Int) -> Int {
  start + 9 * cell + cell / 2 + [0, 0, -1, 1, rng.below(cell)][rng.below(5)]
}

// A nest, a repeat of one of its rectangles, and a pad that may overlap them or leave the survey.
fn drawn_plan(seeds: [u16; 6]) -> Plan {
  nested = nest(Pad { ..rough_pad(seeds[0]), width: 7000, length: 6000 }, seeds[1..4])
  repeat = Pad { ..nested[seeds[4] % nested.size], height: 0 }
  with_depths(nested + [repeat, rough_pad(seeds[4])], seeds[5])
}

// A slow model, which builds up each cell's layers from its two surfaces.
fn modeled_rows(ground: Survey, plan: Plan) -> Map<Finish, Amounts> {
  var rows = Map<Finish, Amounts>()
  for cell, demand in Earthwork.of(ground, plan.pads).demands {
    surveyed = ground.ground[cell] else continue
    over = plan.pads.filter(pad => pad.covers(ground.grid.center(cell)))
    if over.is_empty() and demand.change() == 0 { continue }
    innermost = over.filter(pad => not over.any(other => other.is_inside(pad)))
    paving = innermost.map(pad => pad.paving).max() else 0
    put_back = if paving == 0 { plan.topsoil } else { 0 }
    (bare, subgrade) = (surveyed - plan.topsoil, surveyed + demand.change() - paving - put_back)
    finish: Finish = if paving > 0 {
      :paved(paving)
    } else if over.is_empty() {
      :side_slope
    } else {
      :unpaved_pad
    }

    edit row = rows.get_or_insert(finish, Amounts {})
    row.cells += 1
    if subgrade < bare { row.cut += bare - subgrade } else { row.fill += subgrade - bare }
    row.paving += paving
    row.stripped += plan.topsoil
    row.put_back += put_back
  }

  rows
}

test "the rows are the model's, whatever order the pads are in" (site_seed: u8, seeds: [u16; 6]) {
  var plan = drawn_plan(seeds), rng = random.new(site_seed)
  ground = rough_site(site_seed)
  (found, model) = (quantities_of(ground, plan), modeled_rows(ground, plan))
  expect found.rows.size == model.size
  expect Map.of(found.rows, row => (row.finish, row.amounts)) == model
  rng.shuffle(edit plan.pads)
  expect quantities_of(ground, plan) == found
}

test "the rows add up to the totals, and no material is lost or invented" (
  site_seed: u8,
  seeds: [u16; 6],
) {
  (ground, plan) = (rough_site(site_seed), drawn_plan(seeds))
  (found, totals) = (quantities_of(ground, plan), totals_of(ground, plan))
  var sum = Amounts {}
  for row in found.rows { sum = sum.plus(row.amounts) }
  expect sum == found.total
  expect (sum.cells, sum.cut, sum.fill) == (totals.graded_cells, totals.cut, totals.fill)
  expect sum.stripped - sum.put_back == totals.spare_topsoil
  expect sum.fill + sum.paving + sum.put_back - sum.cut - sum.stripped
    == Earthwork.of(ground, plan.pads).demands.sum(demand => demand.change())
}
