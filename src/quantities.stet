// The graded ground and its volumes, by what it's finished with.
part proofs/quantities

import ./demand { Demand, net_depth }
import ./earthwork { Earthwork }
import ./layers { Layers, order_leaves_the_layers }
import ./measure { Depth }
import ./plan { Plan }
import ./steepening
import ./subgrade { depth_paved, depth_put_back, depth_stripped, earth_depth, earth_moved }
import ./survey { Survey }
import ./volumes { add_up }

pub type Finish = paved(Depth) | unpaved_pad | side_slope

// Returns none if the cell isn't graded.
fn Finish.of(demand: Demand, paving: Depth) -> Finish? {
  if not demand.is_graded() { return none }
  if demand.pad is none { :side_slope } else if paving > 0 { :paved(paving) } else { :unpaved_pad }
}

fn Finish.order(self) -> (Int, Int) {
  match self {
    :paved(depth) => (0, depth)
    :unpaved_pad => (1, 0)
    :side_slope => (2, 0)
  }
}

// As in the totals, a volume is a sum of the cells' depths.
pub data Amounts {
  cells: Int = 0,
  cut: Int = 0,
  fill: Int = 0,
  paving: Int = 0,
  stripped: Int = 0,  // Topsoil, as is what's put back.
  put_back: Int = 0,
}

fn Amounts.of_cell(finish: Finish, earth_moved: Int, topsoil: Depth) -> Amounts {
  earth = Amounts {
    cells: 1,
    cut: max(-earth_moved, 0),
    fill: max(earth_moved, 0),
    stripped: topsoil,
  }

  if finish is :paved(paving) {
    Amounts { ..earth, paving }
  } else {
    Amounts { ..earth, put_back: topsoil }
  }
}

fn Amounts.plus(self, other: Amounts) -> Amounts {
  Amounts {
    cells: @cells + other.cells,
    cut: @cut + other.cut,
    fill: @fill + other.fill,
    paving: @paving + other.paving,
    stripped: @stripped + other.stripped,
    put_back: @put_back + other.put_back,
  }
}

pub data Row { finish: Finish, amounts: Amounts }

pub data Quantities { rows: List<Row>, total: Amounts }

pub fn Quantities.of(work: Earthwork, layers: Layers) -> Quantities {
  require layers.paving.size == work.demands.size

  // Each row has some ground, and no two have the same finish.
  claim are_distinct(result.rows) and every row in result.rows { row.amounts.cells > 0 }

  // A row has all the ground with its finish and no other, and the rows add up to the total.
  claim every figure: Figure {
    every only: Finish? {
      in_rows(result.rows, figure, only)
        == in_cells(work.demands, layers, work.demands.size, figure, only)
    }
  }

  claim every figure: Figure {
    result.total.get(figure) == in_rows(result.rows, figure, none)
  }

  var rows = List<Row>(), total = Amounts {}
  for cell, demand in work.demands {
    invariant every figure: Figure {
      every only: Finish? {
        in_rows(rows, figure, only) == in_cells(work.demands, layers, cell, figure, only)
      }
    }

    // Each volume grows by just this cell's share.
    proof one_more_cell(work.demands, layers, cell)
    paving = layers.paving[cell]
    finish = Finish.of(demand, paving) else continue
    amounts = Amounts.of_cell(finish, earth_moved(demand, layers.topsoil, paving), layers.topsoil)
    add_to_row(edit rows, finish, amounts)
    total = total.plus(amounts)
  }

  Quantities { rows: rows.sorted_by(row => row.finish.order()), total }
}

fn add_to_row(edit rows: List<Row>, finish: Finish, amounts: Amounts) {
  proved require are_distinct(rows) and amounts.cells > 0
  proved require every row in rows { row.amounts.cells > 0 }
  claim are_distinct(rows) and every row in rows { row.amounts.cells > 0 }
  claim every figure: Figure {
    every only: Finish? {
      in_rows(rows, figure, only)
        == in_rows(old rows, figure, only) + Row { finish, amounts }.get(figure, only)
    }
  }

  match rows.find_where(row => row.finish == finish) {
    some(at) => rows[at] = Row { finish, amounts: rows[at].amounts.plus(amounts) }
    none => rows.push(Row { finish, amounts })
  }
}

// The table's total is what the line above it shows.
pub proof fn the_table_has_the_totals(work: Earthwork, layers: Layers) {
  require layers.paving.size == work.demands.size
  claim if Quantities.of(work, layers) returns found and add_up(work, layers) returns totals {
    found.total.cut == totals.cut
      and found.total.fill == totals.fill
      and found.total.cells == totals.graded_cells
      and found.total.stripped - found.total.put_back == totals.spare_topsoil
  }

  first_cells_have_the_totals(work.demands, layers, work.demands.size)
}

// What's placed, less what's dug, is the volume from the surveyed ground up to the finished
// surface.
pub proof fn no_material_is_lost_or_invented(work: Earthwork, layers: Layers) {
  require layers.paving.size == work.demands.size
  claim if Quantities.of(work, layers) returns found {
    total = found.total
    total.fill + total.paving + total.put_back - total.cut - total.stripped
      == work.demands.sum(demand => net_depth(demand))
  }

  first_cells_keep_their_material(work.demands, layers, work.demands.size)
}

pub proof fn same_pads_have_the_same_quantities(survey: Survey, plan: Plan, other: Plan) {
  require steepening.are_same(plan.pads, other.pads), plan.topsoil == other.topsoil
  claim if Earthwork.of(survey, plan.pads) returns work
      and Earthwork.of(survey, other.pads) returns other_work
      and Layers.of(survey, plan) returns layers
      and Layers.of(survey, other) returns other_layers {
    Quantities.of(work, layers) == Quantities.of(other_work, other_layers)
  }

  earthwork.same_pads_move_the_same_earth(survey, plan.pads, other.pads)
  order_leaves_the_layers(survey, plan, other)
}

type Figure = cells | cut | fill | paving | stripped | put_back

spec fn Amounts.get(self, figure: Figure) -> Int {
  match figure {
    :cells => @cells
    :cut => @cut
    :fill => @fill
    :paving => @paving
    :stripped => @stripped
    :put_back => @put_back
  }
}

// Here and below, only ground with the finish `only` counts, or all of it if that's none.
spec fn Row.get(self, figure: Figure, only: Finish?) -> Int {
  if only is none or only == @finish { @amounts.get(figure) } else { 0 }
}

spec fn in_rows(rows: [Row], figure: Figure, only: Finish?) -> Int {
  rows.sum(row => row.get(figure, only))
}

spec fn in_cells(
  demands: [Demand],
  layers: Layers,
  count: Int,
  figure: Figure,
  only: Finish?,
) -> Int {
  range_list(0, count).sum(cell => in_cell(demands, layers, cell, figure, only))
}

spec fn in_cell(
  demands: [Demand],
  layers: Layers,
  cell: Int,
  figure: Figure,
  only: Finish?,
) -> Int {
  (some(demand), some(paving)) = (demands.get(cell), layers.paving.get(cell)) else return 0
  if only is some(finish) and not has_finish(demand, paving, finish) { return 0 }
  match figure {
    :cells => if demand.pad is not none or net_depth(demand) != 0 { 1 } else { 0 }
    :cut => max(-earth_depth(demands, layers, cell), 0)
    :fill => max(earth_depth(demands, layers, cell), 0)
    :paving => depth_paved(demand, paving)
    :stripped => depth_stripped(demand, layers.topsoil)
    :put_back => depth_put_back(demand, layers.topsoil, paving)
  }
}

spec fn has_finish(demand: Demand, paving: Depth, finish: Finish) -> Bool {
  match finish {
    :paved(depth) => demand.pad is not none and paving == depth and depth > 0
    :unpaved_pad => demand.pad is not none and paving == 0
    :side_slope => demand.pad is none
  }
}

spec fn are_distinct(rows: [Row]) -> Bool {
  every finish: Finish { rows.count(row => row.finish == finish) <= 1 }
}
