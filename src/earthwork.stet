// The earth that all the pads move together.
//
// Each cell of the survey ends up with one finished elevation, however many pads and slopes reach
// it.
part proofs/earthwork

import ./demand { Demand, is_no_higher, net_depth }
import ./footprint { Footprint, raising_lifts_the_footprint }
import ./nest_cells { build_nests, has_nests }
import ./nesting
import ./pad { Pad }
import ./steepening { all_steepened, steepened }
import ./survey { Survey }
import ./walls { find_walls }

pub type Earthwork {
  pub readonly demands: List<Demand>,        // For each cell.
  pub readonly needs_wall: List<Bool> = [],  // For each cell. Only `Earthwork.of` works it out.
  pub readonly runs_off: List<Bool> = [],    // For each pad.
  pub readonly cells_running_off: List<Size> = [],
}

pub fn Earthwork.of(survey: Survey, pads: [Pad]) -> Earthwork {
  // Only the cells under an outer pad differ from what the pads ask of the ground.
  claim all_steepened(pads) returns _ and Earthwork.on_ground(survey, all_steepened(pads)) returns _
  claim result.runs_off == Earthwork.on_ground(survey, all_steepened(pads)).runs_off
  claim has_nests(
    result.demands,
    Earthwork.on_ground(survey, all_steepened(pads)).demands,
    survey,
    pads,
  )

  claim find_walls(result.demands, survey, pads) returns _
    and result.needs_wall == find_walls(result.demands, survey, pads)

  var earthwork = Earthwork.on_ground(survey, all_steepened(pads)).with_nests(survey, pads)
  earthwork.needs_wall = find_walls(earthwork.demands, survey, pads)
  earthwork
}

// Grades every pad into the original ground at the side slope that it has in `pads`, even one
// that's inside another.
pub fn Earthwork.on_ground(survey: Survey, pads: [Pad]) -> Earthwork {
  claim result.demands.size == survey.ground.size
  claim result.runs_off.size == pads.size
  claim every at in 0..pads.size { Footprint.of(survey, pads[at]) returns _ }
  claim every at, pad in pads { result.runs_off[at] == Footprint.of(survey, pad).runs_off() }

  // Each depth in a cell is one that a single pad asks for.
  claim every cell, demand in result.demands {
    (demand.fill == 0 or any pad in pads { Footprint.of(survey, pad).asks_for(cell, demand.fill) })
      and (demand.cut == 0
        or any pad in pads { Footprint.of(survey, pad).asks_for(cell, -demand.cut) })
  }

  claim every demand in result.demands { demand.fill >= 0 and demand.cut >= 0 }

  // No pad's depths are left out.
  claim every pad in pads {
    every touch in Footprint.of(survey, pad).touches {
      touch.cell < result.demands.size and result.demands[touch.cell].allows_for(touch)
    }
  }

  // The surface that wins is that of a pad which covers the cell. By the claim above, it's the
  // lowest.
  claim every cell, demand in result.demands {
    if demand.pad is some(change) {
      any pad in pads { Footprint.of(survey, pad).has_surface(cell, change) }
    }
  }

  var earthwork = Earthwork { demands: List.filled(survey.ground.size, Demand {}) }
  for pad in pads { earthwork.add(Footprint.of(survey, pad)) }
  earthwork
}

// What one of the pads does to the ground, at the side slope that it has there.
pub fn footprint_of(survey: Survey, pads: [Pad], at: Size) -> Footprint {
  Footprint.of(survey, steepened(pads[at], pads))
}

pub fn Earthwork.add(edit self, footprint: Footprint) {
  claim @demands.size == (old @demands).size
  claim @runs_off == old @runs_off + [footprint.runs_off()]

  // Each cell has what it had, with this pad's demand included.
  claim every touch in footprint.touches {
    @demands[touch.cell].including(touch) == @demands[touch.cell]
  }

  claim every cell, demand in old @demands {
    if not footprint.touches.any(touch => touch.cell == cell) { @demands[cell] == demand }
  }

  claim is_overlay(@demands, old @demands, footprint)

  for touch in footprint.touches {
    @demands[touch.cell] = @demands[touch.cell].including(touch)
    if touch.runs_off() { @cells_running_off.push(touch.cell) }
  }

  @runs_off.push(footprint.runs_off())
}

// `demands` are `others` with one more pad. Nothing is lost, and depths are never added together:
// each is what it was, or what this pad alone asks for.
pub spec fn is_overlay(demands: [Demand], others: [Demand], footprint: Footprint) -> Bool {
  demands.size == others.size
    and (every touch in footprint.touches {
      touch.cell < demands.size and demands[touch.cell].allows_for(touch)
    })
    and every cell, demand in demands {
      before = others[cell]
      demand.fill >= before.fill
        and demand.cut >= before.cut
        and (if before.pad is some(was) { demand.pad is some(now) and now <= was })
        and (demand.fill == before.fill or footprint.asks_for(cell, demand.fill))
        and (demand.cut == before.cut or footprint.asks_for(cell, -demand.cut))
        and (demand.pad == before.pad
          or (demand.pad is some(change) and footprint.has_surface(cell, change)))
    }
}

pub fn Earthwork.with_nests(take self, survey: Survey, pads: [Pad]) -> Earthwork {
  require @demands.size == survey.ground.size
  claim result.runs_off == old @runs_off
  claim has_nests(result.demands, old @demands, survey, pads)

  build_nests(edit @demands, survey, pads)
  self
}

// A cell counts as a pad's, and so can be paved, exactly if it's surveyed and some pad covers it.
pub proof fn pads_have_the_cells_that_they_cover(survey: Survey, pads: [Pad], cell: Size) {
  require cell < survey.ground.size
  claim if Earthwork.of(survey, pads) returns work and survey.grid.center(cell) returns center {
    (work.demands[cell].pad is not none)
      == (survey.ground[cell] is not none and any pad in pads { pad.covers(center) })
  }

  if Earthwork.of(survey, pads) returns _ and survey.grid.center(cell) returns center {
    steep = all_steepened(pads)
    prove every at in 0..pads.size { steep[at].covers(center) == pads[at].covers(center) }
    pads_cover_the_ground(survey, steep, cell)
  }
}

// Only which pads there are matters, and not their order or how often each is listed.
pub proof fn same_pads_move_the_same_earth(survey: Survey, pads: [Pad], others: [Pad]) {
  require steepening.are_same(pads, others)
  claim if Earthwork.of(survey, pads) returns a and Earthwork.of(survey, others) returns b {
    a.demands == b.demands
      and a.needs_wall == b.needs_wall
      and a.runs_off.has(true) == b.runs_off.has(true)
  }

  if Earthwork.of(survey, pads) returns a and Earthwork.of(survey, others) returns b {
    // The same pads have the same slopes on the ground, whatever their order.
    steepening.same_pads_are_steepened_alike(pads, others)
    same_pads_meet_the_ground_alike(survey, all_steepened(pads), all_steepened(others))
    prove every cell in 0..a.demands.size { a.demands[cell] == b.demands[cell] } by {
      nest_cells.same_pads_build_a_cell_alike(
        survey,
        pads,
        others,
        cell,
        a.demands[cell],
        b.demands[cell],
      )
    }

    walls.same_pads_need_the_same_walls(a.demands, survey, pads, others)
  }
}
