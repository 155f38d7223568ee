// How the earthwork changes when one pad is raised. The search for a balance depends on this.
part of earthwork

pub proof fn raising_a_pad_lowers_no_ground(
  survey: Survey,
  pads: [Pad],
  raised: [Pad],
  index: Size,
) {
  require index < pads.size == raised.size, pads[index].height <= raised[index].height
  require raised == pads.with_item_at(index, Pad { ..pads[index], height: raised[index].height })

  others = pads[..index] + pads[index + 1..]
  claim if Earthwork.of(survey, others) returns _
      and Earthwork.of(survey, pads) returns lower
      and Earthwork.of(survey, raised) returns higher {
    is_no_higher(lower.demands, higher.demands)
  }

  if Earthwork.of(survey, others) returns rest
      and Earthwork.of(survey, pads) returns lower
      and Earthwork.of(survey, raised) returns higher {
    each_footprint_is_found(survey, pads, index)
    each_footprint_is_found(survey, raised, index)
    any_pad_can_come_last(survey, pads, index, others)
    any_pad_can_come_last(survey, raised, index, others)
    moved = Pad { ..pads[index], height: raised[index].height }
    (low_pad, high_pad) = (Footprint.of(survey, pads[index]), Footprint.of(survey, moved))
    raising_lifts_the_footprint(survey, pads[index], moved.height, low_pad, high_pad)
    a_higher_overlay_is_no_lower(rest.demands, low_pad, high_pad, lower.demands, higher.demands)
  }
}

// The whole site is the other pads' earthwork with this one laid over it, wherever it's listed.
pub proof fn any_pad_can_come_last(survey: Survey, pads: [Pad], index: Size, others: [Pad]) {
  require index < pads.size, others == pads[..index] + pads[index + 1..]
  claim if Earthwork.of(survey, pads) returns all and Earthwork.of(survey, others) returns rest {
    footprint = Footprint.of(survey, pads[index])
    is_overlay(all.demands, rest.demands, footprint)
      and all.runs_off.has(true) == (rest.runs_off.has(true) or footprint.runs_off())
  }

  prove every pad in others { pads.has(pad) }
  prove every pad in pads { pad == pads[index] or others.has(pad) }
}

// No ground is lower in `higher`, and the pads cover the same cells.
pub spec fn is_no_higher(lower: [Demand], higher: [Demand]) -> Bool {
  lower.size == higher.size and every cell, demand in lower {
    net_depth(demand) <= net_depth(higher[cell])
      and (demand.pad is none) == (higher[cell].pad is none)
  }
}

pub proof fn a_higher_overlay_is_no_lower(
  others: [Demand],
  low_pad: Footprint,
  high_pad: Footprint,
  lower: [Demand],
  higher: [Demand],
) {
  require every demand in others { demand.fill >= 0 and demand.cut >= 0 }
  require low_pad.is_below(high_pad)
  require is_overlay(lower, others, low_pad), is_overlay(higher, others, high_pad)
  claim is_no_higher(lower, higher)
}

pub proof fn raising_trades_cut_for_fill(lower: Earthwork, higher: Earthwork) {
  require is_no_higher(lower.demands, higher.demands)
  claim if lower.totals() returns low and higher.totals() returns high { low.is_below(high) }

  volumes_follow_the_cells(lower.demands, higher.demands)
}

proof fn volumes_follow_the_cells(lower: [Demand], higher: [Demand]) {
  require is_no_higher(lower, higher)

  less_cut = cut_volume(lower) - cut_volume(higher)
  more_fill = fill_volume(higher) - fill_volume(lower)
  claim less_cut >= 0 and more_fill >= 0
  claim -less_cut <= graded_area(higher) - graded_area(lower) <= more_fill

  if lower.size > 0 {
    volumes_follow_the_cells(lower[..lower.size - 1], higher[..lower.size - 1])
  }
}

pub proof fn each_footprint_is_found(survey: Survey, pads: [Pad], index: Size) {
  require index < pads.size
  claim if Earthwork.of(survey, pads) returns _ { Footprint.of(survey, pads[index]) returns _ }

  if Earthwork.of(survey, pads) returns all { prove all.runs_off.size == pads.size }
}
