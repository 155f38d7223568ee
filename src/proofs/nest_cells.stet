// Building the nests lowers no ground when pads are raised. The search for a balance depends on
// this.
part of nest_cells

pub proof fn nests_keep_the_order(
  survey: Survey,
  pads: [Pad],
  raised: [Pad],
  low_ground: [Demand],
  high_ground: [Demand],
  lower: [Demand],
  higher: [Demand],
) {
  require nesting.is_raised(pads, raised), is_no_higher(low_ground, high_ground)
  require has_nests(lower, low_ground, survey, pads), has_nests(higher, high_ground, survey, raised)
  claim is_no_higher(lower, higher)

  prove every cell in 0..lower.size {
    is_in_nest(cell, survey, pads) == is_in_nest(cell, survey, raised)
  } by {
    prove every at in 0..pads.size {
      pads[at].covers(survey.grid.center(cell)) == raised[at].covers(survey.grid.center(cell))
    }

    prove every at in 0..pads.size {
      every inner in 0..pads.size {
        pads[inner].is_inside(pads[at]) == raised[inner].is_inside(raised[at])
      }
    }
  }

  prove every cell in 0..lower.size {
    if is_in_nest(cell, survey, pads) { net_depth(lower[cell]) <= net_depth(higher[cell]) }
  } by {
    ground = survey.ground[cell] else 0
    nesting.raising_lifts_the_nest(
      pads,
      raised,
      survey.grid.center(cell),
      ground + net_depth(lower[cell]),
      ground + net_depth(higher[cell]),
    )
  }
}
