// The topsoil and the paving, which lie between the earth and the surface.
//
// They depend on where the pads are and not on their heights, which the search for a balance relies
// on.
import ./measure { Depth, Point }
import ./nesting { Nest, nests_of }
import ./plan { Plan }
import ./survey { Survey }

pub data Layers {
  topsoil: Depth,
  paving: List<Depth>,  // For each cell.
}

pub fn Layers.of(survey: Survey, plan: Plan) -> Layers {
  paved = nests_of(plan.pads).filter(nest => nest.outer.paving > 0)
  Layers {
    topsoil: plan.topsoil,
    paving: List.filled_by(survey.ground.size, cell => paving_at(paved, survey.grid.center(cell))),
  }
}

// A pad gives way to those inside it, and of the rest the thickest counts.
fn paving_at(nests: [Nest], point: Point) -> Depth {
  var thickest: Depth = 0
  for nest in nests {
    if nest.outer.paving > thickest and nest.is_exposed(point) { thickest = nest.outer.paving }
  }

  thickest
}
