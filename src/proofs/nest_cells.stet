// How the nests' cells depend on the pads' heights, and that they don't depend on their order.
part of nest_cells

pub proof fn nests_keep_the_order(
  survey: Survey,
  pads: [Pad],
  raised: [Pad],
  low_ground: [Demand],
  high_ground: [Demand],
  lower: [Demand],
  higher: [Demand],
) {
  require nesting.is_raised(pads, raised), is_no_higher(low_ground, high_ground)
  require has_nests(lower, low_ground, survey, pads), has_nests(higher, high_ground, survey, raised)
  claim is_no_higher(lower, higher)

  prove every cell in 0..lower.size {
    is_in_nest(cell, survey, pads) == is_in_nest(cell, survey, raised)
  } by {
    prove every at in 0..pads.size {
      pads[at].covers(survey.grid.center(cell)) == raised[at].covers(survey.grid.center(cell))
    }

    prove every at in 0..pads.size {
      every inner in 0..pads.size {
        pads[inner].is_inside(pads[at]) == raised[inner].is_inside(raised[at])
      }
    }
  }

  prove every cell in 0..lower.size {
    if is_in_nest(cell, survey, pads) { net_depth(lower[cell]) <= net_depth(higher[cell]) }
  } by {
    ground = survey.ground[cell] else 0
    nesting.raising_lifts_the_nest(
      pads,
      raised,
      survey.grid.center(cell),
      ground + net_depth(lower[cell]),
      ground + net_depth(higher[cell]),
    )
  }
}

pub proof fn same_pads_build_a_cell_alike(
  survey: Survey,
  pads: [Pad],
  others: [Pad],
  cell: Size,
  a: Demand,
  b: Demand,
) {
  require every pad in pads { others.has(pad) }, every pad in others { pads.has(pad) }
  claim is_in_nest(cell, survey, pads) == is_in_nest(cell, survey, others)
  claim if is_built(a, a, cell, survey, pads) and is_built(b, a, cell, survey, others) { a == b }

  ground = if cell < survey.ground.size { survey.ground[cell] else 0 } else { 0 }
  if survey.grid.center(cell) returns center {
    nesting.same_pads_have_one_surface(
      pads,
      others,
      center,
      ground + net_depth(a),
      ground + net_depth(b),
    )
  }
}
