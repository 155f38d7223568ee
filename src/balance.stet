// Finds the height at which one pad, along with any that it carries, balances the site.
//
// A height is workable if nothing runs off the survey. Raising a pad never lowers any ground, so
// the surplus only falls, fill only spreads and cut only draws in. The heights that are too low
// therefore all come before those that are too high, and bisection finds where they meet. That
// only proposes two heights. They're judged by the same totals that the screen shows, and
// proofs/balance.stet shows that no other height could do better.
//
// There's one exception. Raising a steep pad without the pads inside it can end an inner pad's
// endless fill slope, or start a cut slope. Bisection still tends to find a balance. If it doesn't,
// the heights are split where that happens, and each stretch is searched in turn.
part proofs/balance

import ./aim { Aim }
import ./earthwork { Earthwork, footprint_of }
import ./group { Group }
import ./inner_slope { steady_until }
import ./layers { Layers, heights_leave_the_layers }
import ./measure { Elevation }
import ./nest_cells
import ./nesting { Nest }
import ./pad { Pad }
import ./plan { Plan }
import ./steepening { all_steepened, steepened }
import ./survey { Survey }
import ./totals { Shrinkage, Totals }
import ./volumes { add_up, totals_of }

pub data Trial { height: Elevation, totals: Totals }

pub type Outcome =
  | balanced(Trial)
  | unbalanced(Trial)  // This workable height comes closest.
  | always_runs_off
  | other_runs_off  // The totals are incomplete whatever this group does.

pub fn balance(survey: Survey, plan: Plan, group: Group) -> Outcome {
  require group.selected < plan.pads.size
  claim if result is :balanced(trial) {
    group.at_height(plan, trial.height) is some(moved)
      and cut_makes_fill(totals_of(survey, moved), plan.shrinkage)
  }

  claim if result is :unbalanced(closest) {
    closest.totals.is_complete and closest.totals == totals_at(survey, plan, group, closest.height)
  }

  claim (result is :other_runs_off) == rest_of(survey, plan, group).runs_off.has(true)

  // No height does better. If one balances, a balance is found, and if one is workable, so is the
  // closest.
  claim every height: Elevation {
    if group.at_height(plan, height) is some(moved) and totals_of(survey, moved) returns totals {
      is_no_worse(result, totals, plan.shrinkage)
    }
  }

  others = rest_of(survey, plan, group)
  if others.runs_off.has(true) {
    prove every height: Elevation {
      if totals_at(survey, plan, group, height) returns totals { not totals.is_complete }
    } by {
      others_must_stay_on(survey, plan, group, others, height)
    }

    return :other_runs_off
  }

  // The present height is first so that it wins a tie, as when other pads hide this one.
  (pad, (lowest, highest)) = (plan.pads[group.selected], group.height_range(plan.pads))
  (nest, layers) = (Nest.of(pad, plan.pads), Layers.of(survey, plan))
  (below, above) = bisect(survey, plan, group, others, layers, lowest, highest)
  var trials = List<Trial>(), from: Int = lowest
  for height in [pad.height, below, above] { add_trial(edit trials, survey, plan, group, height) }
  while from <= highest and not trials.any(trial => trial.totals.is_balanced(plan.shrinkage)) {
    invariant are_true(trials, survey, plan, group)
    invariant every height: Elevation {
      if height < from { is_matched(trials, survey, plan, group, height) }
    }

    to = if group.is_together { highest } else { steady_until(pad, nest.inner, from) }

    // No inner slope comes or goes between these, so raising the pad lowers no ground.
    prove is_stretch(plan, group, from, to)

    // A stretch that's wholly below or above the first answer is usually settled by its nearer end.
    (low, high) = if from <= below and above <= to {
      (below, above)
    } else if to <= below and not probe(survey, plan, group, others, layers, to).is_too_high {
      (to, to)
    } else if above <= from and probe(survey, plan, group, others, layers, from).is_too_high {
      (from, from)
    } else {
      bisect(survey, plan, group, others, layers, from, to)
    }

    add_trial(edit trials, survey, plan, group, low)
    add_trial(edit trials, survey, plan, group, high)
    prove every height: Elevation {
      if from <= height <= to { is_matched(trials, survey, plan, group, height) }
    } by {
      nearer_is_better(survey, plan, group, from, to, low, height, false)
      nearer_is_better(survey, plan, group, from, to, high, height, true)
    }

    from = to + 1
  }

  judge(trials, plan.shrinkage)
}

// What the pads that stay put ask of the ground. The group still steepens any that are inside it.
fn rest_of(survey: Survey, plan: Plan, group: Group) -> Earthwork {
  Earthwork.on_ground(survey, left_behind(plan.pads, group))
}

fn left_behind(pads: [Pad], group: Group) -> List<Pad> {
  require group.selected < pads.size
  claim every at, pad in pads { group.has(pads, at) or result.has(steepened(pad, pads)) }
  claim every left in result {
    any at, pad in pads { not group.has(pads, at) and left == steepened(pad, pads) }
  }

  var rest = List<Pad>()
  for at, pad in pads {
    if not group.has(pads, at) { rest.push(steepened(pad, pads)) }
  }

  rest
}

fn add_trial(
  edit trials: List<Trial>,
  survey: Survey,
  plan: Plan,
  group: Group,
  height: Elevation,
) {
  proved require are_true(trials, survey, plan, group)
  claim are_true(trials, survey, plan, group) and any trial in trials { trial.height == height }
  claim every trial in old trials { trials.has(trial) }

  if not trials.any(trial => trial.height == height) {
    trials.push(Trial { height, totals: totals_at(survey, plan, group, height) })
  }
}

fn totals_at(survey: Survey, plan: Plan, group: Group, height: Elevation) -> Totals {
  totals_of(survey, plan_at(plan, group, height))
}

pub fn plan_at(plan: Plan, group: Group, height: Elevation) -> Plan {
  group.at_height(plan, height) else panic("the search keeps within the group's range")
}

// Whether the outcome is true to a height that would give these totals.
spec fn is_no_worse(outcome: Outcome, totals: Totals, shrinkage: Shrinkage) -> Bool {
  match outcome {
    :balanced(_) => true
    :unbalanced(closest) => not cut_makes_fill(totals, shrinkage)
      and if totals.is_complete {
        spare(closest.totals, shrinkage).abs() <= spare(totals, shrinkage).abs()
      }
    :always_runs_off | :other_runs_off => not totals.is_complete
  }
}

// A hundred times the soil that's left once the cut has shrunk and made the fill.
spec fn spare(totals: Totals, shrinkage: Shrinkage) -> Int {
  100 * totals.cut - shrinkage * totals.cut - 100 * totals.fill
}

// The cut, once it has shrunk, makes the fill. At most a thousandth of fill is missing over the
// graded ground, and at most a thousandth of cut is left over.
pub spec fn cut_makes_fill(totals: Totals, shrinkage: Shrinkage) -> Bool {
  totals.is_complete
    and -100 * totals.graded_cells
      <= spare(totals, shrinkage)
      <= (100 - shrinkage) * totals.graded_cells
}

// Returns two neighboring heights where the pad becomes too high, or the two at an end of the range
// if it never does. It splits the range where the balance seems to be, and not always in half.
fn bisect(
  survey: Survey,
  plan: Plan,
  group: Group,
  others: Earthwork,
  layers: Layers,
  from: Elevation,
  to: Elevation,
) -> (Elevation, Elevation) {
  proved require from <= to and is_prepared(others, layers, survey, plan, group)
  claim from <= result.0 <= result.1 <= to and result.1 <= result.0 + 1
  claim result.0 == from or was_judged(survey, plan, group, result.0, false)
  claim result.1 == to or was_judged(survey, plan, group, result.1, true)

  var low = from, high = to, aim = Aim.new(plan.pads[group.selected].height)
  while high - low > 1 {
    middle = aim.next(low, high)
    found = probe(survey, plan, group, others, layers, middle)
    if found.is_too_high { high = middle } else { low = middle }
    if found.totals is some(totals) { aim.note(middle, totals, plan.shrinkage) }
  }

  (low, high)
}

// There are no totals if a slope runs off the survey.
data Probe { is_too_high: Bool, totals: Totals? = none }

fn probe(
  survey: Survey,
  plan: Plan,
  group: Group,
  others: Earthwork,
  layers: Layers,
  height: Elevation,
) -> Probe {
  proved require is_prepared(others, layers, survey, plan, group)
  claim was_judged(survey, plan, group, height, result.is_too_high)

  moved = plan_at(plan, group, height)
  pads = moved.pads
  proof the_rest_stays(survey, plan, group, others, height)
  var all = copy others
  for at in 0..pads.size {
    invariant earthwork.comes_from(all.demands, survey, pads)
    invariant every done in 0..pads.size {
      if done < at or not group.has(plan.pads, done) {
        earthwork.includes(all.demands, survey, pads, done) and is_contained(survey, pads, done)
      }
    }

    if not group.has(plan.pads, at) { continue }
    footprint = footprint_of(survey, pads, at)
    if footprint.touches.first_where(touch => touch.runs_off()) is some(touch) {
      proof a_spill_decides(survey, moved, at, touch.change > 0)
      return Probe { is_too_high: touch.change > 0 }
    }

    spec before = all.demands
    all.add(footprint)
    proof earthwork.one_more_pad_is_laid(survey, pads, at, before, all.demands)
  }

  proof heights_leave_the_layers(survey, plan, moved)
  proof any_order_adds_up(survey, moved, all, layers)
  totals = add_up(all.with_nests(survey, pads), layers)
  Probe { is_too_high: totals.surplus(plan.shrinkage) < 0, totals }
}

fn judge(trials: [Trial], shrinkage: Shrinkage) -> Outcome {
  claim result is not :other_runs_off
  claim if result is :balanced(best) { trials.has(best) and cut_makes_fill(best.totals, shrinkage) }
  claim if result is :unbalanced(best) { trials.has(best) and best.totals.is_complete }
  claim every trial in trials { is_no_worse(result, trial.totals, shrinkage) }

  workable = trials.filter(trial => trial.totals.is_complete)

  // A height that grades more ground may leave more over, so the closest needn't be one that
  // balances.
  best = workable.min_by(trial => {
    (not trial.totals.is_balanced(shrinkage), trial.totals.surplus(shrinkage).abs())
  }) else return :always_runs_off

  if best.totals.is_balanced(shrinkage) { :balanced(best) } else { :unbalanced(best) }
}
