// Adds up the earthwork. It adds up cells and not pads, which is why overlapping ground is counted
// only once.
part proofs/volumes

import ./demand { Demand, is_no_higher, net_depth }
import ./earthwork { Earthwork }
import ./layers { Layers, order_leaves_the_layers }
import ./plan { Plan }
import ./steepening
import ./subgrade { earth_depth, earth_moved, is_paved, spare_depth }
import ./survey { Survey }
import ./totals { Totals }

pub fn add_up(work: Earthwork, layers: Layers) -> Totals {
  require layers.paving.size == work.demands.size

  // Each cell is counted once, as cut or as fill.
  claim result.cut == cut_volume(work.demands, layers, work.demands.size)
  claim result.fill == fill_volume(work.demands, layers, work.demands.size)
  claim result.spare_topsoil == spare_volume(work.demands, layers, work.demands.size)
  claim result.graded_cells == graded_area(work.demands)
  claim result.needs_wall == any needs_wall in work.needs_wall { needs_wall }
  claim result.is_complete == every runs_off in work.runs_off { not runs_off }

  var totals = Totals {
    needs_wall: work.needs_wall.has(true),
    is_complete: not work.runs_off.has(true),
  }

  for cell, demand in work.demands {
    invariant totals.cut == cut_volume(work.demands, layers, cell)
    invariant totals.fill == fill_volume(work.demands, layers, cell)
    invariant totals.spare_topsoil == spare_volume(work.demands, layers, cell)

    moved = earth_moved(demand, layers.topsoil, layers.paving[cell])
    totals.cut += max(-moved, 0)
    totals.fill += max(moved, 0)
    if is_paved(demand, layers.paving[cell]) { totals.spare_topsoil += layers.topsoil }
    if demand.is_graded() { totals.graded_cells += 1 }
  }

  totals
}

pub fn totals_of(survey: Survey, plan: Plan) -> Totals {
  add_up(Earthwork.of(survey, plan.pads), Layers.of(survey, plan))
}

// These three are the volumes in the first `count` cells.
pub spec fn cut_volume(demands: [Demand], layers: Layers, count: Int) -> Int {
  range_list(0, count).sum(cell => depth_below(earth_depth(demands, layers, cell)))
}

pub spec fn fill_volume(demands: [Demand], layers: Layers, count: Int) -> Int {
  range_list(0, count).sum(cell => depth_below(-earth_depth(demands, layers, cell)))
}

pub spec fn spare_volume(demands: [Demand], layers: Layers, count: Int) -> Int {
  range_list(0, count).sum(cell => spare_depth(demands, layers, cell))
}

pub spec fn graded_area(demands: [Demand]) -> Int {
  demands.count(demand => demand.pad is not none or net_depth(demand) != 0)
}

spec fn depth_below(change: Int) -> Int {
  if change < 0 { -change } else { 0 }
}

// Only which pads there are matters, and not their order or how often each is listed.
pub proof fn same_pads_have_the_same_totals(survey: Survey, plan: Plan, other: Plan) {
  require steepening.are_same(plan.pads, other.pads), plan.topsoil == other.topsoil
  claim if totals_of(survey, plan) returns a and totals_of(survey, other) returns b { a == b }

  earthwork.same_pads_move_the_same_earth(survey, plan.pads, other.pads)
  order_leaves_the_layers(survey, plan, other)
}
