// Why the two heights of a crossing are the only ones worth judging.
part of balance

// If the far height is workable or balances then so is the near one, which leaves no more over.
spec fn is_as_good(near: Totals, far: Totals, shrinkage: Shrinkage) -> Bool {
  if far.is_complete {
    near.is_complete
      and spare(near, shrinkage).abs() <= spare(far, shrinkage).abs()
      and if cut_makes_fill(far, shrinkage) { cut_makes_fill(near, shrinkage) }
  }
}

// Each trial has the totals that the screen would show at its height.
spec fn Search.are_true(self, trials: [Trial]) -> Bool {
  every trial in trials {
    totals_at(@survey, @plan, @group, trial.height) returns _
      and trial.totals == totals_at(@survey, @plan, @group, trial.height)
  }
}

// One of the trials does as well as this height.
spec fn Search.is_matched(self, trials: [Trial], height: Elevation) -> Bool {
  if totals_at(@survey, @plan, @group, height) returns totals {
    any trial in trials { is_as_good(trial.totals, totals, @plan.shrinkage) }
  }
}

// The lower height is too low and the upper too high, unless it's at its end of the range.
spec fn Search.is_crossing(self, crossing: Crossing, from: Int, to: Int) -> Bool {
  (below, above) = (crossing.below, crossing.above)
  from <= below <= above <= to
    and above <= below + 1
    and (below == from or was_judged(@survey, @plan, @group, below, false))
    and (above == to or was_judged(@survey, @plan, @group, above, true))
}

// This pad's fill runs off the survey, or if `is_fill` is false, its cut does.
spec fn spills(survey: Survey, pads: [Pad], at: Size, is_fill: Bool) -> Bool {
  opaque
  at < pads.size
    and footprint_of(survey, pads, at) returns _
    and any touch in footprint_of(survey, pads, at).touches {
      touch.runs_off() and (touch.change > 0) == is_fill
    }
}

spec fn is_contained(survey: Survey, pads: [Pad], at: Size) -> Bool {
  not spills(survey, pads, at, true) and not spills(survey, pads, at, false)
}

// The plan is too high if fill runs off, and too low if cut does. Otherwise its volumes decide.
spec fn is_beyond(survey: Survey, plan: Plan, is_high: Bool) -> Bool {
  opaque
  (any at in 0..plan.pads.size { spills(survey, plan.pads, at, is_high) })
    or ((every at in 0..plan.pads.size { is_contained(survey, plan.pads, at) })
      and if totals_of(survey, plan) returns totals {
        (spare(totals, plan.shrinkage) < 0) == is_high
      })
}

spec fn was_judged(
  survey: Survey,
  plan: Plan,
  group: Group,
  height: Elevation,
  is_high: Bool,
) -> Bool {
  plan_at(plan, group, height) returns _
    and is_beyond(survey, plan_at(plan, group, height), is_high)
}

// `others` is the earthwork of the pads that stay put.
spec fn is_rest_of(others: Earthwork, survey: Survey, plan: Plan, group: Group) -> Bool {
  group.selected < plan.pads.size
    and rest_of(survey, plan, group) returns _
    and rest_of(survey, plan, group) == others
}

// The parts of the site that are the same at every height, none of which runs off.
spec fn is_prepared(
  others: Earthwork,
  layers: Layers,
  survey: Survey,
  plan: Plan,
  group: Group,
) -> Bool {
  is_rest_of(others, survey, plan, group)
    and not others.runs_off.has(true)
    and Layers.of(survey, plan) returns _
    and Layers.of(survey, plan) == layers
}

// The pads that stay put ask the same of the ground wherever the group is.
proof fn the_rest_stays(
  survey: Survey,
  plan: Plan,
  group: Group,
  others: Earthwork,
  height: Elevation,
) {
  require is_rest_of(others, survey, plan, group)
  claim if plan_at(plan, group, height) returns moved {
    earthwork.comes_from(others.demands, survey, moved.pads)
      and (every at in 0..plan.pads.size {
        group.has(plan.pads, at) or earthwork.includes(others.demands, survey, moved.pads, at)
      })
      and others.runs_off.has(true) == any at in 0..plan.pads.size {
        not group.has(plan.pads, at) and footprint_of(survey, moved.pads, at).runs_off()
      }
  }

  if plan_at(plan, group, height) returns moved {
    prove every at in 0..plan.pads.size {
      group.has(plan.pads, at)
        or steepened(moved.pads[at], moved.pads) == steepened(plan.pads[at], plan.pads)
    } by {
      steepening.heights_are_ignored_on_the_ground(plan.pads, moved.pads, at)
    }
  }
}

proof fn complete_totals_stay_on(survey: Survey, plan: Plan) {
  claim if totals_of(survey, plan) returns totals {
    (every at in 0..plan.pads.size { footprint_of(survey, plan.pads, at) returns _ })
      and totals.is_complete
        == every at in 0..plan.pads.size { not footprint_of(survey, plan.pads, at).runs_off() }
  }
}

proof fn others_must_stay_on(
  survey: Survey,
  plan: Plan,
  group: Group,
  others: Earthwork,
  height: Elevation,
) {
  require is_rest_of(others, survey, plan, group), others.runs_off.has(true)
  claim if totals_at(survey, plan, group, height) returns totals { not totals.is_complete }

  the_rest_stays(survey, plan, group, others, height)
}

// The search adds the pads in another order than the screen does, and gets the same volumes.
proof fn any_order_adds_up(survey: Survey, plan: Plan, laid: Earthwork, layers: Layers) {
  require earthwork.is_laid(laid.demands, survey, plan.pads)
  require if Layers.of(survey, plan) returns own { own == layers }
  claim if totals_of(survey, plan) returns shown
      and laid.with_nests(survey, plan.pads) returns built
      and add_up(built, layers) returns totals {
    totals.cut == shown.cut and totals.fill == shown.fill
  }

  pads = plan.pads
  if totals_of(survey, plan) returns _ and laid.with_nests(survey, pads) returns built {
    (ground, shown) = (Earthwork.on_ground(survey, all_steepened(pads)), Earthwork.of(survey, pads))
    earthwork.all_pads_are_laid(survey, pads)

    // Each way of adding them is no lower than the other.
    earthwork.higher_pads_are_laid_no_lower(survey, pads, pads, ground.demands, laid.demands)
    earthwork.higher_pads_are_laid_no_lower(survey, pads, pads, laid.demands, ground.demands)
    nest_cells.nests_keep_the_order(
      survey, pads, pads, laid.demands, ground.demands, built.demands, shown.demands,
    )
    nest_cells.nests_keep_the_order(
      survey, pads, pads, ground.demands, laid.demands, shown.demands, built.demands,
    )
    volumes.raising_trades_cut_for_fill(built, shown, layers)
    volumes.raising_trades_cut_for_fill(shown, built, layers)
  }
}

proof fn a_spill_decides(survey: Survey, plan: Plan, at: Size, is_fill: Bool) {
  require spills(survey, plan.pads, at, is_fill)
  claim is_beyond(survey, plan, is_fill)
}

// Going on in the wrong direction leaves more over, and never enough more graded ground to allow
// for it.
proof fn the_gap_only_grows(low: Totals, high: Totals, shrinkage: Shrinkage) {
  require low.is_below(high), low.graded_cells >= 0, high.graded_cells >= 0
  claim if spare(high, shrinkage) >= 0 and high.is_complete { is_as_good(high, low, shrinkage) }
  claim if spare(low, shrinkage) < 0 and low.is_complete { is_as_good(low, high, shrinkage) }
}

// Pads that are carried rise with their lot, so their slopes on it never come or go.
spec fn is_stretch(plan: Plan, group: Group, from: Elevation, to: Elevation) -> Bool {
  group.selected < plan.pads.size
    and (group.is_together or nesting.stays_steady(plan.pads, group.selected, from, to))
}

spec fn is_raised(low: Plan, high: Plan) -> Bool {
  nesting.is_raised(low.pads, high.pads) and high == Plan { ..low, pads: high.pads }
}

// Within a stretch, the plan at one height is the plan at a lower one, raised.
proof fn plans_are_ordered(
  plan: Plan,
  group: Group,
  from: Elevation,
  to: Elevation,
  low: Elevation,
  high: Elevation,
) {
  require from <= low <= high <= to, is_stretch(plan, group, from, to)
  claim if plan_at(plan, group, low) returns lower and plan_at(plan, group, high) returns higher {
    is_raised(lower, higher)
  }

  if plan_at(plan, group, low) returns lower and not group.is_together {
    nesting.stays_steady_within(plan.pads, lower.pads, group.selected, from, to, high)
  }
}

// No cell is lower, so there's less cut and more fill.
proof fn volumes_are_ordered(survey: Survey, low: Plan, high: Plan) {
  require is_raised(low, high)
  claim if totals_of(survey, low) returns lower and totals_of(survey, high) returns higher {
    lower.is_below(higher) and lower.graded_cells >= 0 and higher.graded_cells >= 0
  }

  if totals_of(survey, low) returns _ and totals_of(survey, high) returns _ {
    heights_leave_the_layers(survey, low, high)
    earthwork.raising_pads_lowers_no_ground(survey, low.pads, high.pads)
    volumes.raising_trades_cut_for_fill(
      Earthwork.of(survey, low.pads),
      Earthwork.of(survey, high.pads),
      Layers.of(survey, low),
    )
  }
}

// Whatever runs off would run off further on too.
proof fn spills_only_grow(survey: Survey, low: [Pad], high: [Pad], at: Size) {
  require nesting.is_raised(low, high), at < low.size
  claim if footprint_of(survey, low, at) returns lower
      and footprint_of(survey, high, at) returns higher {
    lower.overhangs == higher.overhangs
      and (if spills(survey, low, at, true) { spills(survey, high, at, true) })
      and if spills(survey, high, at, false) { spills(survey, low, at, false) }
  }

  earthwork.raising_lifts_each_footprint(survey, low, high, at)
}

// If the lower plan is too high, the higher does no better, and likewise the other way around.
proof fn further_is_no_better(survey: Survey, low: Plan, high: Plan) {
  require is_raised(low, high)
  claim if totals_of(survey, low) returns lower and totals_of(survey, high) returns higher {
    (if is_beyond(survey, low, true) { is_as_good(lower, higher, low.shrinkage) })
      and if is_beyond(survey, high, false) { is_as_good(higher, lower, low.shrinkage) }
  }

  if totals_of(survey, low) returns lower and totals_of(survey, high) returns higher {
    complete_totals_stay_on(survey, low)
    complete_totals_stay_on(survey, high)
    prove every at in 0..low.pads.size {
      footprint_of(survey, low.pads, at).overhangs == footprint_of(survey, high.pads, at).overhangs
        and (if spills(survey, low.pads, at, true) { spills(survey, high.pads, at, true) })
        and if spills(survey, high.pads, at, false) { spills(survey, low.pads, at, false) }
    } by {
      spills_only_grow(survey, low.pads, high.pads, at)
    }

    prove if is_beyond(survey, low, true) and higher.is_complete {
      lower.is_complete and spare(lower, low.shrinkage) < 0
    }

    prove if is_beyond(survey, high, false) and lower.is_complete {
      higher.is_complete and spare(higher, low.shrinkage) >= 0
    }

    volumes_are_ordered(survey, low, high)
    the_gap_only_grows(lower, higher, low.shrinkage)
  }
}

// If `near` is too high, no height above it in its stretch does better, and otherwise none below it
// does.
proof fn nearer_is_better(
  survey: Survey,
  plan: Plan,
  group: Group,
  from: Elevation,
  to: Elevation,
  near: Elevation,
  far: Elevation,
  is_high: Bool,
) {
  require is_stretch(plan, group, from, to)

  (low, high) = (if is_high { near } else { far }, if is_high { far } else { near })
  claim if was_judged(survey, plan, group, near, is_high)
      and from <= low <= high <= to
      and totals_at(survey, plan, group, near) returns near_totals
      and totals_at(survey, plan, group, far) returns far_totals {
    is_as_good(near_totals, far_totals, plan.shrinkage)
  }

  if from <= low <= high <= to
      and plan_at(plan, group, low) returns lower
      and plan_at(plan, group, high) returns higher {
    plans_are_ordered(plan, group, from, to, low, high)
    further_is_no_better(survey, lower, higher)
  }
}
