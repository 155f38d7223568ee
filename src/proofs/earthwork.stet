// How the earthwork changes when pads are raised. The search for a balance depends on this.
part of earthwork

pub proof fn raising_pads_lowers_no_ground(survey: Survey, pads: [Pad], raised: [Pad]) {
  require nesting.is_raised(pads, raised)
  claim if Earthwork.of(survey, pads) returns lower
      and Earthwork.of(survey, raised) returns higher {
    is_no_higher(lower.demands, higher.demands)
  }

  if Earthwork.of(survey, pads) returns low and Earthwork.of(survey, raised) returns high {
    lower = Earthwork.on_ground(survey, all_steepened(pads))
    higher = Earthwork.on_ground(survey, all_steepened(raised))

    // Both come from their pads' footprints, and each of those is lifted.
    all_pads_are_laid(survey, raised)
    all_pads_are_laid(survey, pads)
    higher_pads_are_laid_no_lower(survey, pads, raised, lower.demands, higher.demands)
    nest_cells.nests_keep_the_order(
      survey, pads, raised, lower.demands, higher.demands, low.demands, high.demands,
    )
  }
}

// Each depth in a cell is one that a single pad asks for.
pub spec fn comes_from(demands: [Demand], survey: Survey, pads: [Pad]) -> Bool {
  demands.size == survey.ground.size and every cell, demand in demands {
    demand.fill >= 0
      and demand.cut >= 0
      and (demand.fill == 0 or any at in 0..pads.size {
        footprint_of(survey, pads, at) returns _
          and footprint_of(survey, pads, at).asks_for(cell, demand.fill)
      })
      and (demand.cut == 0 or any at in 0..pads.size {
        footprint_of(survey, pads, at) returns _
          and footprint_of(survey, pads, at).asks_for(cell, -demand.cut)
      })
      and if demand.pad is some(change) {
        any at in 0..pads.size {
          footprint_of(survey, pads, at) returns _
            and footprint_of(survey, pads, at).has_surface(cell, change)
        }
      }
  }
}

// None of this pad's depths is left out.
pub spec fn includes(demands: [Demand], survey: Survey, pads: [Pad], at: Size) -> Bool {
  at < pads.size
    and footprint_of(survey, pads, at) returns _
    and every touch in footprint_of(survey, pads, at).touches {
      touch.cell < demands.size and demands[touch.cell].allows_for(touch)
    }
}

// `demands` are what all the pads ask of the ground, in whatever order they were added.
pub spec fn is_laid(demands: [Demand], survey: Survey, pads: [Pad]) -> Bool {
  comes_from(demands, survey, pads)
    and every at in 0..pads.size { includes(demands, survey, pads, at) }
}

pub proof fn all_pads_are_laid(survey: Survey, pads: [Pad]) {
  claim if all_steepened(pads) returns steep and Earthwork.on_ground(survey, steep) returns work {
    is_laid(work.demands, survey, pads)
  }
}

pub proof fn one_more_pad_is_laid(
  survey: Survey,
  pads: [Pad],
  at: Size,
  before: [Demand],
  after: [Demand],
) {
  require at < pads.size, comes_from(before, survey, pads)
  require footprint_of(survey, pads, at) returns _
    and is_overlay(after, before, footprint_of(survey, pads, at))
  claim comes_from(after, survey, pads) and includes(after, survey, pads, at)
  claim every other in 0..pads.size {
    if includes(before, survey, pads, other) { includes(after, survey, pads, other) }
  }
}

pub proof fn raising_lifts_each_footprint(survey: Survey, pads: [Pad], raised: [Pad], at: Size) {
  require nesting.is_raised(pads, raised), at < pads.size
  claim if footprint_of(survey, pads, at) returns low
      and footprint_of(survey, raised, at) returns high {
    low.is_below(high)
  }

  steepening.heights_are_ignored_on_the_ground(pads, raised, at)
  if footprint_of(survey, pads, at) returns low and footprint_of(survey, raised, at) returns high {
    raising_lifts_the_footprint(survey, steepened(pads[at], pads), raised[at].height, low, high)
  }
}

pub proof fn higher_pads_are_laid_no_lower(
  survey: Survey,
  pads: [Pad],
  raised: [Pad],
  lower: [Demand],
  higher: [Demand],
) {
  require nesting.is_raised(pads, raised)
  require is_laid(lower, survey, pads), is_laid(higher, survey, raised)
  claim is_no_higher(lower, higher)

  prove every at in 0..pads.size {
    footprint_of(survey, pads, at).is_below(footprint_of(survey, raised, at))
  } by {
    raising_lifts_each_footprint(survey, pads, raised, at)
  }

  prove every cell in 0..lower.size { lower[cell].fill <= higher[cell].fill }
  prove every cell in 0..lower.size { lower[cell].cut >= higher[cell].cut }
  prove every cell in 0..lower.size {
    if lower[cell].pad is not none { higher[cell].pad is not none }
  }

  prove every cell in 0..lower.size {
    if higher[cell].pad is some(high) { lower[cell].pad is some(low) and low <= high }
  }
}

proof fn same_pads_meet_the_ground_alike(survey: Survey, pads: [Pad], others: [Pad]) {
  require every pad in pads { others.has(pad) }, every pad in others { pads.has(pad) }
  claim if Earthwork.on_ground(survey, pads) returns a
      and Earthwork.on_ground(survey, others) returns b {
    a.demands == b.demands and a.runs_off.has(true) == b.runs_off.has(true)
  }
}

proof fn pads_cover_the_ground(survey: Survey, pads: [Pad], cell: Size) {
  require cell < survey.ground.size
  claim if Earthwork.on_ground(survey, pads) returns work
      and survey.grid.center(cell) returns center {
    (work.demands[cell].pad is not none)
      == (survey.ground[cell] is not none and any pad in pads { pad.covers(center) })
  }
}
