// Why the two heights that bisection proposes are the only ones worth judging.
part of balance

// If the far height is workable or balances then so is the near one, which leaves no more over.
spec fn is_as_good(near: Totals, far: Totals, shrinkage: Shrinkage) -> Bool {
  if far.is_complete {
    near.is_complete
      and spare(near, shrinkage).abs() <= spare(far, shrinkage).abs()
      and if cut_makes_fill(far, shrinkage) { cut_makes_fill(near, shrinkage) }
  }
}

spec fn was_judged(
  survey: Survey,
  plan: Plan,
  index: Size,
  others: Earthwork,
  height: Elevation,
  is_high: Bool,
) -> Bool {
  is_too_high(survey, plan, index, others, height) returns _
    and is_too_high(survey, plan, index, others, height) == is_high
}

// `others` is the earthwork of all the pads but this one.
spec fn is_rest_of(others: Earthwork, survey: Survey, plan: Plan, index: Size) -> Bool {
  index < plan.pads.size
    and Earthwork.of(survey, plan.pads[..index] + plan.pads[index + 1..]) returns _
    and Earthwork.of(survey, plan.pads[..index] + plan.pads[index + 1..]) == others
}

// `all` is the footprint laid over the other pads, and has these totals.
spec fn is_sum(totals: Totals, all: Earthwork, others: Earthwork, footprint: Footprint) -> Bool {
  earthwork.is_overlay(all.demands, others.demands, footprint)
    and all.totals() returns _
    and all.totals() == totals
}

proof fn sums_are_ordered(
  others: Earthwork,
  low_pad: Footprint,
  high_pad: Footprint,
  lower: Earthwork,
  higher: Earthwork,
  low: Totals,
  high: Totals,
) {
  require every demand in others.demands { demand.fill >= 0 and demand.cut >= 0 }
  require low_pad.is_below(high_pad)
  require is_sum(low, lower, others, low_pad), is_sum(high, higher, others, high_pad)
  claim low.is_below(high)

  // No cell is lower, so there's less cut and more fill.
  earthwork.a_higher_overlay_is_no_lower(
    others.demands, low_pad, high_pad, lower.demands, higher.demands,
  )
  earthwork.raising_trades_cut_for_fill(lower, higher)
}

// Going on in the wrong direction leaves more over, and never enough more graded ground to allow
// for it.
proof fn the_gap_only_grows(low: Totals, high: Totals, shrinkage: Shrinkage) {
  require low.is_below(high), low.graded_cells >= 0, high.graded_cells >= 0
  claim if spare(high, shrinkage) >= 0 and high.is_complete { is_as_good(high, low, shrinkage) }
  claim if spare(low, shrinkage) < 0 and low.is_complete { is_as_good(low, high, shrinkage) }
}

// The totals at one height, in terms of the other pads' earthwork and this pad's footprint.
proof fn totals_come_from_an_overlay(
  survey: Survey,
  plan: Plan,
  index: Size,
  others: Earthwork,
  height: Elevation,
) {
  require is_rest_of(others, survey, plan, index)

  pad = Pad { ..plan.pads[index], height }
  pads = plan.with_pad(index, pad).pads
  claim if totals_at(survey, plan, index, height) returns _ {
    Earthwork.of(survey, pads) returns _ and Footprint.of(survey, pad) returns _
  }

  claim if totals_at(survey, plan, index, height) returns totals
      and Earthwork.of(survey, pads) returns all
      and Footprint.of(survey, pad) returns footprint {
    is_sum(totals, all, others, footprint)
      and totals.is_complete == not (others.runs_off.has(true) or footprint.runs_off())
  }

  earthwork.any_pad_can_come_last(survey, pads, index, plan.pads[..index] + plan.pads[index + 1..])
}

proof fn others_must_stay_on(
  survey: Survey,
  plan: Plan,
  index: Size,
  others: Earthwork,
  height: Elevation,
) {
  require is_rest_of(others, survey, plan, index), others.runs_off.has(true)
  claim if totals_at(survey, plan, index, height) returns totals { not totals.is_complete }

  totals_come_from_an_overlay(survey, plan, index, others, height)
}

// If `near` is too high, no height above it does better, and otherwise none below it does.
proof fn nearer_is_better(
  survey: Survey,
  plan: Plan,
  index: Size,
  others: Earthwork,
  near: Elevation,
  far: Elevation,
  is_high: Bool,
) {
  require is_rest_of(others, survey, plan, index)

  near_pad = Pad { ..plan.pads[index], height: near }
  claim if was_judged(survey, plan, index, others, near, is_high)
      and (if is_high { near <= far } else { far <= near })
      and totals_at(survey, plan, index, near) returns near_totals
      and totals_at(survey, plan, index, far) returns far_totals {
    is_as_good(near_totals, far_totals, plan.shrinkage)
  }

  far_pad = Pad { ..near_pad, height: far }
  totals_come_from_an_overlay(survey, plan, index, others, near)
  totals_come_from_an_overlay(survey, plan, index, others, far)
  if was_judged(survey, plan, index, others, near, is_high)
      and (if is_high { near <= far } else { far <= near })
      and totals_at(survey, plan, index, near) returns near_totals
      and totals_at(survey, plan, index, far) returns far_totals
      and far_totals.is_complete {
    (near_print, far_print) = (Footprint.of(survey, near_pad), Footprint.of(survey, far_pad))
    near_all = Earthwork.of(survey, plan.with_pad(index, near_pad).pads)
    far_all = Earthwork.of(survey, plan.with_pad(index, far_pad).pads)
    prove not far_print.runs_off()
    if is_high {
      raising_lifts_the_footprint(survey, near_pad, far, near_print, far_print)
      sums_are_ordered(others, near_print, far_print, near_all, far_all, near_totals, far_totals)
      the_gap_only_grows(near_totals, far_totals, plan.shrinkage)
    } else {
      raising_lifts_the_footprint(survey, far_pad, near, far_print, near_print)
      sums_are_ordered(others, far_print, near_print, far_all, near_all, far_totals, near_totals)
      the_gap_only_grows(far_totals, near_totals, plan.shrinkage)
    }

    // Whatever ran off here would run off further on too.
    prove not near_print.runs_off()

    // So the search judged this height by the same volumes.
    probe = overlaid(others, near_print)
    sums_are_ordered(others, near_print, near_print, near_all, probe, near_totals, probe.totals())
    sums_are_ordered(others, near_print, near_print, probe, near_all, probe.totals(), near_totals)
    prove is_high == (spare(near_totals, plan.shrinkage) < 0)
  }
}
