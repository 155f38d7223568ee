// Why the two heights that bisection proposes are the only ones worth judging.
part of balance

// If the far height is workable or balances then so is the near one, which leaves no more over.
spec fn is_as_good(near: Totals, far: Totals, shrinkage: Shrinkage) -> Bool {
  if far.is_complete {
    near.is_complete
      and spare(near, shrinkage).abs() <= spare(far, shrinkage).abs()
      and if cut_makes_fill(far, shrinkage) { cut_makes_fill(near, shrinkage) }
  }
}

// One of the trials does as well as this height.
spec fn is_matched(
  trials: [Trial],
  survey: Survey,
  plan: Plan,
  group: Group,
  height: Elevation,
) -> Bool {
  if totals_at(survey, plan, group, height) returns totals {
    any trial in trials { is_as_good(trial.totals, totals, plan.shrinkage) }
  }
}

spec fn was_judged(
  survey: Survey,
  plan: Plan,
  group: Group,
  others: Earthwork,
  layers: Layers,
  height: Elevation,
  is_high: Bool,
) -> Bool {
  is_too_high(survey, plan, group, others, layers, height) returns _
    and is_too_high(survey, plan, group, others, layers, height) == is_high
}

// `others` is the earthwork of all the pads but this one.
spec fn is_rest_of(others: Earthwork, survey: Survey, plan: Plan, group: Group) -> Bool {
  group.selected < plan.pads.size
    and rest_of(survey, plan, group) returns _
    and rest_of(survey, plan, group) == others
}

// One way of adding up the site, with the selected pad at one height.
data Sum { pads: List<Pad>, footprint: Footprint, laid: Earthwork, all: Earthwork, totals: Totals }

// `laid` is the footprint laid over the other pads, and `all` is that with the nests built.
spec fn Sum.adds_up(self, survey: Survey, others: Earthwork, layers: Layers) -> Bool {
  earthwork.is_overlay(@laid.demands, others.demands, @footprint)
    and earthwork.has_nests(@all.demands, @laid.demands, survey, @pads)
    and layers.paving.size == @all.demands.size
    and @all.totals(layers) returns _
    and @all.totals(layers) == @totals
}

proof fn sums_are_ordered(
  survey: Survey,
  others: Earthwork,
  layers: Layers,
  index: Size,
  low: Sum,
  high: Sum,
) {
  require every demand in others.demands { demand.fill >= 0 and demand.cut >= 0 }
  require low.footprint.is_below(high.footprint), nesting.is_raised(low.pads, high.pads, index)
  require low.adds_up(survey, others, layers), high.adds_up(survey, others, layers)
  claim low.totals.is_below(high.totals)

  // No cell is lower, so there's less cut and more fill.
  earthwork.a_higher_overlay_is_no_lower(
    others.demands, low.footprint, high.footprint, low.laid.demands, high.laid.demands,
  )
  earthwork.nests_keep_the_order(
    survey, low.pads, high.pads, index, low.laid.demands, high.laid.demands, low.all.demands,
    high.all.demands,
  )
  earthwork.raising_trades_cut_for_fill(low.all, high.all, layers)
}

// Going on in the wrong direction leaves more over, and never enough more graded ground to allow
// for it.
proof fn the_gap_only_grows(low: Totals, high: Totals, shrinkage: Shrinkage) {
  require low.is_below(high), low.graded_cells >= 0, high.graded_cells >= 0
  claim if spare(high, shrinkage) >= 0 and high.is_complete { is_as_good(high, low, shrinkage) }
  claim if spare(low, shrinkage) < 0 and low.is_complete { is_as_good(low, high, shrinkage) }
}

// The totals at one height, in terms of the other pads' earthwork and this pad's footprint.
proof fn totals_come_from_an_overlay(
  survey: Survey,
  plan: Plan,
  group: Group,
  others: Earthwork,
  height: Elevation,
) {
  require is_rest_of(others, survey, plan, group)

  pad = Pad { ..steepened(plan.pads[group.selected], plan.pads), height }
  pads = plan.with_pad(group.selected, Pad { ..plan.pads[group.selected], height }).pads
  claim steepened(pads[group.selected], pads) == pad
  claim if totals_at(survey, plan, group, height) returns _ {
    Earthwork.of(survey, pads) returns _
      and all_steepened(pads) returns _
      and Earthwork.on_ground(survey, all_steepened(pads)) returns _
      and Footprint.of(survey, pad) returns _
  }

  claim if totals_at(survey, plan, group, height) returns totals
      and Earthwork.of(survey, pads) returns all
      and all_steepened(pads) returns steep
      and Earthwork.on_ground(survey, steep) returns laid
      and Footprint.of(survey, pad) returns footprint {
    totals.is_complete == not (others.runs_off.has(true) or footprint.runs_off())
      and if Layers.of(survey, plan) returns layers {
        Sum { pads, footprint, laid, all, totals }.adds_up(survey, others, layers)
      }
  }

  heights_leave_the_layers(
    survey,
    plan,
    plan.with_pad(group.selected, Pad { ..plan.pads[group.selected], height }),
    group.selected,
  )
  steepening.heights_are_ignored_on_the_ground(plan.pads, pads, group.selected, group.selected)
  steepening.the_other_pads_stay(plan.pads, pads, group.selected)
  if all_steepened(plan.pads) returns before and all_steepened(pads) returns steep {
    earthwork.any_pad_can_come_last(
      survey,
      steep,
      group.selected,
      before[..group.selected] + before[group.selected + 1..],
    )
  }
}

proof fn others_must_stay_on(
  survey: Survey,
  plan: Plan,
  group: Group,
  others: Earthwork,
  height: Elevation,
) {
  require is_rest_of(others, survey, plan, group), others.runs_off.has(true)
  claim if totals_at(survey, plan, group, height) returns totals { not totals.is_complete }

  totals_come_from_an_overlay(survey, plan, group, others, height)
}

// Within a steady stretch, the plan at one height is the plan at a lower one, raised.
proof fn plans_are_ordered(
  plan: Plan,
  group: Group,
  from: Elevation,
  to: Elevation,
  low: Elevation,
  high: Elevation,
) {
  require group.selected < plan.pads.size,
    from <= low <= high <= to,
    nesting.stays_steady(plan.pads, group.selected, from, to)
  claim nesting.is_raised(
    plan.with_pad(group.selected, Pad { ..plan.pads[group.selected], height: low }).pads,
    plan.with_pad(group.selected, Pad { ..plan.pads[group.selected], height: high }).pads,
    group.selected,
  )

  moved = plan.with_pad(group.selected, Pad { ..plan.pads[group.selected], height: low }).pads
  nesting.stays_steady_within(plan.pads, moved, group.selected, from, to, high)
}

// If `near` is too high, no height above it in its stretch does better, and otherwise none below it
// does.
proof fn nearer_is_better(
  survey: Survey,
  plan: Plan,
  group: Group,
  others: Earthwork,
  layers: Layers,
  from: Elevation,
  to: Elevation,
  near: Elevation,
  far: Elevation,
  is_high: Bool,
) {
  require is_rest_of(others, survey, plan, group),
    nesting.stays_steady(plan.pads, group.selected, from, to)
  require Layers.of(survey, plan) returns _ and layers == Layers.of(survey, plan)

  near_pad = Pad { ..steepened(plan.pads[group.selected], plan.pads), height: near }
  claim if was_judged(survey, plan, group, others, layers, near, is_high)
      and (if is_high { from <= near <= far <= to } else { from <= far <= near <= to })
      and totals_at(survey, plan, group, near) returns near_totals
      and totals_at(survey, plan, group, far) returns far_totals {
    is_as_good(near_totals, far_totals, plan.shrinkage)
  }

  far_pad = Pad { ..near_pad, height: far }
  totals_come_from_an_overlay(survey, plan, group, others, near)
  totals_come_from_an_overlay(survey, plan, group, others, far)
  if was_judged(survey, plan, group, others, layers, near, is_high)
      and (if is_high { from <= near <= far <= to } else { from <= far <= near <= to })
      and totals_at(survey, plan, group, near) returns near_totals
      and totals_at(survey, plan, group, far) returns far_totals
      and far_totals.is_complete {
    (near_print, far_print) = (Footprint.of(survey, near_pad), Footprint.of(survey, far_pad))
    near_pads =
      plan.with_pad(group.selected, Pad { ..plan.pads[group.selected], height: near }).pads
    far_pads = plan.with_pad(group.selected, Pad { ..plan.pads[group.selected], height: far }).pads
    near_sum = Sum {
      pads: near_pads,
      footprint: near_print,
      laid: Earthwork.on_ground(survey, all_steepened(near_pads)),
      all: Earthwork.of(survey, near_pads),
      totals: near_totals,
    }

    far_sum = Sum {
      pads: far_pads,
      footprint: far_print,
      laid: Earthwork.on_ground(survey, all_steepened(far_pads)),
      all: Earthwork.of(survey, far_pads),
      totals: far_totals,
    }

    if is_high {
      raising_lifts_the_footprint(survey, near_pad, far, near_print, far_print)
      plans_are_ordered(plan, group, from, to, near, far)
      sums_are_ordered(survey, others, layers, group.selected, near_sum, far_sum)
      the_gap_only_grows(near_totals, far_totals, plan.shrinkage)
    } else {
      raising_lifts_the_footprint(survey, far_pad, near, far_print, near_print)
      plans_are_ordered(plan, group, from, to, far, near)
      sums_are_ordered(survey, others, layers, group.selected, far_sum, near_sum)
      the_gap_only_grows(far_totals, near_totals, plan.shrinkage)
    }

    // Whatever ran off here would run off further on too.
    prove not near_print.runs_off()

    // So the search judged this height by the same volumes.
    laid = near_sum.laid
    all = laid.with_nests(survey, near_pads)
    probe = Sum { ..near_sum, laid, all, totals: all.totals(layers) }
    sums_are_ordered(survey, others, layers, group.selected, near_sum, probe)
    sums_are_ordered(survey, others, layers, group.selected, probe, near_sum)
  }
}
