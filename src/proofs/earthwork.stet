// How the earthwork changes when one pad is raised. The search for a balance depends on this.
part of earthwork

pub proof fn raising_a_pad_lowers_no_ground(
  survey: Survey,
  pads: [Pad],
  raised: [Pad],
  index: Size,
) {
  require nesting.is_raised(pads, raised, index)

  claim if all_steepened(pads) returns steep
      and Earthwork.on_ground(survey, steep[..index] + steep[index + 1..]) returns _
      and Earthwork.of(survey, pads) returns lower
      and Earthwork.of(survey, raised) returns higher {
    is_no_higher(lower.demands, higher.demands)
  }

  if all_steepened(pads) returns steep
      and Earthwork.on_ground(survey, steep[..index] + steep[index + 1..]) returns rest
      and Earthwork.of(survey, pads) returns low
      and Earthwork.of(survey, raised) returns high {
    steepening.the_other_pads_stay(pads, raised, index)
    (others, lifted) = (steep[..index] + steep[index + 1..], all_steepened(raised))
    (lower, higher) = (Earthwork.on_ground(survey, steep), Earthwork.on_ground(survey, lifted))
    any_pad_can_come_last(survey, steep, index, others)
    any_pad_can_come_last(survey, lifted, index, others)
    moved = Pad { ..steep[index], height: raised[index].height }
    (low_pad, high_pad) = (Footprint.of(survey, steep[index]), Footprint.of(survey, moved))
    raising_lifts_the_footprint(survey, steep[index], moved.height, low_pad, high_pad)
    a_higher_overlay_is_no_lower(rest.demands, low_pad, high_pad, lower.demands, higher.demands)
    nests_keep_the_order(
      survey, pads, raised, index, lower.demands, higher.demands, low.demands, high.demands,
    )
  }
}

pub proof fn nests_keep_the_order(
  survey: Survey,
  pads: [Pad],
  raised: [Pad],
  index: Size,
  low_ground: [Demand],
  high_ground: [Demand],
  lower: [Demand],
  higher: [Demand],
) {
  require nesting.is_raised(pads, raised, index), is_no_higher(low_ground, high_ground)
  require has_nests(lower, low_ground, survey, pads), has_nests(higher, high_ground, survey, raised)
  claim is_no_higher(lower, higher)

  prove every cell in 0..lower.size {
    is_in_nest(cell, survey, pads) == is_in_nest(cell, survey, raised)
  } by {
    prove every at in 0..pads.size {
      pads[at].covers(survey.grid.center(cell)) == raised[at].covers(survey.grid.center(cell))
    }

    prove every at in 0..pads.size {
      every inner in 0..pads.size {
        pads[inner].is_inside(pads[at]) == raised[inner].is_inside(raised[at])
      }
    }
  }

  prove every cell in 0..lower.size {
    if is_in_nest(cell, survey, pads) { net_depth(lower[cell]) <= net_depth(higher[cell]) }
  } by {
    ground = survey.ground[cell] else 0
    nesting.raising_lifts_the_nest(
      pads,
      raised,
      index,
      survey.grid.center(cell),
      ground + net_depth(lower[cell]),
      ground + net_depth(higher[cell]),
    )
  }
}

// The whole site is the other pads' earthwork with this one laid over it, wherever it's listed.
pub proof fn any_pad_can_come_last(survey: Survey, pads: [Pad], index: Size, others: [Pad]) {
  require index < pads.size, others == pads[..index] + pads[index + 1..]
  claim if Earthwork.on_ground(survey, pads) returns all
      and Earthwork.on_ground(survey, others) returns rest {
    footprint = Footprint.of(survey, pads[index])
    is_overlay(all.demands, rest.demands, footprint)
      and all.runs_off.has(true) == (rest.runs_off.has(true) or footprint.runs_off())
  }

  prove every pad in others { pads.has(pad) }
  prove every pad in pads { pad == pads[index] or others.has(pad) }
}

// No ground is lower in `higher`, and the pads cover the same cells.
pub spec fn is_no_higher(lower: [Demand], higher: [Demand]) -> Bool {
  lower.size == higher.size and every cell, demand in lower {
    net_depth(demand) <= net_depth(higher[cell])
      and (demand.pad is none) == (higher[cell].pad is none)
  }
}

pub proof fn a_higher_overlay_is_no_lower(
  others: [Demand],
  low_pad: Footprint,
  high_pad: Footprint,
  lower: [Demand],
  higher: [Demand],
) {
  require every demand in others { demand.fill >= 0 and demand.cut >= 0 }
  require low_pad.is_below(high_pad)
  require is_overlay(lower, others, low_pad), is_overlay(higher, others, high_pad)
  claim is_no_higher(lower, higher)
}

pub proof fn raising_trades_cut_for_fill(lower: Earthwork, higher: Earthwork, layers: Layers) {
  require is_no_higher(lower.demands, higher.demands), layers.paving.size == lower.demands.size
  claim if lower.totals(layers) returns low and higher.totals(layers) returns high {
    low.is_below(high)
  }

  first_cells_trade_cut_for_fill(lower.demands, higher.demands, layers, lower.demands.size)
}

proof fn first_cells_trade_cut_for_fill(
  lower: [Demand],
  higher: [Demand],
  layers: Layers,
  count: Int,
) {
  require is_no_higher(lower, higher), 0 <= count <= lower.size <= layers.paving.size
  decreases count

  less_cut = cut_volume(lower, layers, count) - cut_volume(higher, layers, count)
  more_fill = fill_volume(higher, layers, count) - fill_volume(lower, layers, count)
  claim less_cut >= 0 and more_fill >= 0
  claim -less_cut <= graded_area(higher[..count]) - graded_area(lower[..count]) <= more_fill

  if count > 0 {
    first_cells_trade_cut_for_fill(lower, higher, layers, count - 1)
  }
}

spec fn has_wall_found(
  demand: Demand,
  before: Demand,
  cell: Size,
  survey: Survey,
  pads: [Pad],
) -> Bool {
  opaque
  demand == Demand { ..before, needs_wall: demand.needs_wall }
    and before.spot(survey, cell) returns _
    and nests_of(pads) returns _
    and needs_wall(before.spot(survey, cell), nests_of(pads)) returns _
    and demand.needs_wall == needs_wall(before.spot(survey, cell), nests_of(pads))
}

proof fn same_pads_meet_the_ground_alike(survey: Survey, pads: [Pad], others: [Pad]) {
  require every pad in pads { others.has(pad) }, every pad in others { pads.has(pad) }
  claim if Earthwork.on_ground(survey, pads) returns a
      and Earthwork.on_ground(survey, others) returns b {
    a.demands == b.demands and a.runs_off.has(true) == b.runs_off.has(true)
  }
}

proof fn same_pads_finish_a_cell_alike(
  survey: Survey,
  pads: [Pad],
  others: [Pad],
  cell: Size,
  first: Demand,
  second: Demand,
  a: Demand,
  b: Demand,
) {
  require every pad in pads { others.has(pad) }, every pad in others { pads.has(pad) }
  claim is_in_nest(cell, survey, pads) == is_in_nest(cell, survey, others)
  claim if is_built(first, first, cell, survey, pads)
      and is_built(second, first, cell, survey, others)
      and has_wall_found(a, first, cell, survey, pads)
      and has_wall_found(b, second, cell, survey, others) {
    a == b
  }

  ground = if cell < survey.ground.size { survey.ground[cell] else 0 } else { 0 }
  if survey.grid.center(cell) returns center {
    nesting.same_pads_have_one_surface(
      pads,
      others,
      center,
      ground + net_depth(first),
      ground + net_depth(second),
    )
  }

  nesting.same_pads_nest_alike(pads, others)
  if first.spot(survey, cell) returns spot
      and nests_of(pads) returns nests
      and nests_of(others) returns other_nests {
    walls.like_nests_need_the_same_walls(spot, nests, other_nests)
  }
}

proof fn pads_cover_the_ground(survey: Survey, pads: [Pad], cell: Size) {
  require cell < survey.ground.size
  claim if Earthwork.on_ground(survey, pads) returns work
      and survey.grid.center(cell) returns center {
    (work.demands[cell].pad is not none)
      == (survey.ground[cell] is not none and any pad in pads { pad.covers(center) })
  }
}
