// The topsoil and the paving, which lie between the earth and the surface.
//
// They depend on where the pads are and not on their heights, which the search for a balance relies
// on.
part proofs/layers

import ./measure { Depth, Point }
import ./nesting { Nest, nests_of }
import ./pad { Pad }
import ./plan { Plan }
import ./steepening
import ./survey { Survey }

pub data Layers {
  topsoil: Depth,
  paving: List<Depth>,  // For each cell.
}

pub fn Layers.of(survey: Survey, plan: Plan) -> Layers {
  claim result.topsoil == plan.topsoil and result.paving.size == survey.ground.size
  claim every cell, depth in result.paving {
    survey.grid.center(cell) returns _ and is_paving(depth, plan.pads, survey.grid.center(cell))
  } by {
    paved_nests_decide(plan.pads, survey.grid.center(cell))
  }

  paved = nests_of(plan.pads).filter(nest => nest.outer.paving > 0)
  Layers {
    topsoil: plan.topsoil,
    paving: List.filled_by(survey.ground.size, cell => paving_at(paved, survey.grid.center(cell))),
  }
}

// A pad gives way to those inside it, and of the rest the thickest counts.
fn paving_at(nests: [Nest], point: Point) -> Depth {
  claim every nest in nests {
    if nest.is_exposed(point) { nest.outer.paving <= result }
  }

  claim result == 0 or any nest in nests { nest.is_exposed(point) and nest.outer.paving == result }

  var thickest: Depth = 0
  for nest in nests {
    if nest.outer.paving > thickest and nest.is_exposed(point) { thickest = nest.outer.paving }
  }

  thickest
}

// It's the thickest paving of the innermost pads at this point, or 0 if no pad is there.
spec fn is_paving(depth: Int, pads: [Pad], point: Point) -> Bool {
  (every pad in pads {
    if is_innermost(pad, pads, point) { pad.paving <= depth }
  }) and (depth == 0 or any pad in pads { is_innermost(pad, pads, point) and pad.paving == depth })
}

// The pad covers the point, and none inside it does. That may be true of several.
spec fn is_innermost(pad: Pad, pads: [Pad], point: Point) -> Bool {
  pad.covers(point) and every other in pads {
    if other.is_inside(pad) { not other.covers(point) }
  }
}
