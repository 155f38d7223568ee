// The cells that are under a pad with others inside it. nesting.stet works out their surface.
part proofs/nest_cells

import ./demand { Demand, is_no_higher, net_depth }
import ./nesting { nests_of, surface_at }
import ./pad { Pad }
import ./survey { Survey }

// Gives each cell under an outer pad the surface that the pads inside it leave.
pub fn build_nests(edit demands: List<Demand>, survey: Survey, pads: [Pad]) {
  require demands.size == survey.ground.size
  claim has_nests(demands, old demands, survey, pads)

  nests = nests_of(pads)
  for at, cell in cells_in_nests(survey, pads) {
    invariant demands.size == survey.ground.size
    invariant every other, demand in demands {
      if cells_in_nests(survey, pads)[..at].has(other) {
        is_built(demand, (old demands)[other], other, survey, pads)
      } else {
        demand == (old demands)[other]
      }
    }

    ground = survey.ground[cell] else panic("it was surveyed")
    surface = surface_at(nests, survey.grid.center(cell)) else panic("an outer pad covers it")
    demands[cell].pad = surface - ground
  }
}

pub fn cells_in_nests(survey: Survey, pads: [Pad]) -> List<Size> {
  claim every cell in result { cell < survey.ground.size and is_in_nest(cell, survey, pads) }
  claim every cell in 0..survey.ground.size {
    if is_in_nest(cell, survey, pads) { result.has(cell) }
  }

  outers = pads.filter(outer => pads.any(inner => inner.is_inside(outer)))
  var cells = List<Size>()
  if outers.is_empty() { return cells }
  for cell, ground in survey.ground {
    center = survey.grid.center(cell)
    if ground is not none and outers.any(outer => outer.covers(center)) { cells.push(cell) }
  }

  cells
}

// The cell is surveyed, and under a pad that has another inside it.
pub spec fn is_in_nest(cell: Size, survey: Survey, pads: [Pad]) -> Bool {
  cell < survey.ground.size and survey.ground[cell] is not none and any outer in pads {
    outer.covers(survey.grid.center(cell)) and any inner in pads { inner.is_inside(outer) }
  }
}

// `demands` are `on_ground`, except that each cell under an outer pad has the nest's surface.
pub spec fn has_nests(demands: [Demand], on_ground: [Demand], survey: Survey, pads: [Pad]) -> Bool {
  demands.size == on_ground.size == survey.ground.size and every cell, demand in demands {
    if is_in_nest(cell, survey, pads) {
      is_built(demand, on_ground[cell], cell, survey, pads)
    } else {
      demand == on_ground[cell]
    }
  }
}

spec fn is_built(
  demand: Demand,
  on_ground: Demand,
  cell: Size,
  survey: Survey,
  pads: [Pad],
) -> Bool {
  demand.fill == on_ground.fill
    and demand.cut == on_ground.cut
    and survey.ground.get(cell) is some(some(ground))
    and demand.pad is some(change)
    and survey.grid.center(cell) returns _
    and nesting.is_surface_of(ground + change, pads, survey.grid.center(cell))
}
