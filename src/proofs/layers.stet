// The paving depends neither on the pads' heights nor on their order.
part of layers

proof fn paved_nests_decide(pads: [Pad], point: Point) {
  claim if nests_of(pads) returns nests
      and paving_at(nests.filter(nest => nest.outer.paving > 0), point) returns depth {
    is_paving(depth, pads, point)
  }

  if nests_of(pads) returns nests {
    prove every at in 0..pads.size {
      nests[at].outer == pads[at]
        and nests[at].is_exposed(point) == is_innermost(pads[at], pads, point)
    } by {
      // Steepening the inner pads moves none of their edges.
      nesting.a_nest_shows_with_its_pad(nests[at], pads, point)
    }
  }
}

pub proof fn order_leaves_the_layers(survey: Survey, plan: Plan, other: Plan) {
  require steepening.are_same(plan.pads, other.pads), plan.topsoil == other.topsoil
  claim if Layers.of(survey, plan) returns a and Layers.of(survey, other) returns b { a == b }

  if Layers.of(survey, plan) returns a and Layers.of(survey, other) returns b {
    prove every cell in 0..a.paving.size { a.paving[cell] == b.paving[cell] } by {
      order_leaves_the_paving(
        plan.pads,
        other.pads,
        survey.grid.center(cell),
        a.paving[cell],
        b.paving[cell],
      )
    }
  }
}

proof fn order_leaves_the_paving(pads: [Pad], others: [Pad], point: Point, a: Depth, b: Depth) {
  require steepening.are_same(pads, others)
  claim if is_paving(a, pads, point) and is_paving(b, others, point) { a == b }
}

pub proof fn heights_leave_the_layers(survey: Survey, plan: Plan, moved: Plan) {
  require steepening.is_moved(plan.pads, moved.pads), plan.topsoil == moved.topsoil
  claim if Layers.of(survey, plan) returns a and Layers.of(survey, moved) returns b { a == b }

  if Layers.of(survey, plan) returns a and Layers.of(survey, moved) returns b {
    prove every cell in 0..a.paving.size { a.paving[cell] == b.paving[cell] } by {
      heights_leave_the_paving(
        plan.pads,
        moved.pads,
        survey.grid.center(cell),
        a.paving[cell],
        b.paving[cell],
      )
    }
  }
}

proof fn heights_leave_the_paving(pads: [Pad], moved: [Pad], point: Point, a: Depth, b: Depth) {
  require steepening.is_moved(pads, moved)
  claim if is_paving(a, pads, point) and is_paving(b, moved, point) { a == b }
}
