// Finds the height at which one pad, along with any that it carries, balances the site.
//
// A height is workable if nothing runs off the survey. Raising a pad never lowers any ground, so
// the surplus only falls, fill only spreads and cut only draws in. The heights that are too low
// therefore all come before those that are too high, and the search narrows in on where they cross.
// That only proposes two heights. They're judged by the same totals that the screen shows, and
// proofs/balance.stet shows that no other height could do better.
//
// There's one exception. Raising a steep pad without the pads inside it can end an inner pad's
// endless fill slope, or start a cut slope. The first crossing still tends to balance. If it
// doesn't, the heights are split into stretches where that happens, and each is searched in turn.
part proofs/balance

import ./aim { Aim, Trial }
import ./earthwork { Earthwork, footprint_of }
import ./group { Group }
import ./inner_slope { steady_until }
import ./layers { Layers, heights_leave_the_layers }
import ./measure { Elevation }
import ./nest_cells
import ./nesting { Nest }
import ./pad { Pad }
import ./plan { Plan }
import ./steepening { all_steepened, steepened }
import ./survey { Survey }
import ./totals { Shrinkage, Totals }
import ./volumes { add_up, totals_of }

pub type Outcome =
  | balanced(Trial)
  | unbalanced(Trial)  // This workable height comes closest.
  | always_runs_off
  | other_runs_off  // The totals are incomplete whatever this group does.

pub fn balance(survey: Survey, plan: Plan, group: Group) -> Outcome {
  require group.selected < plan.pads.size
  claim if result is :balanced(trial) {
    group.at_height(plan, trial.height) is some(moved)
      and cut_makes_fill(totals_of(survey, moved), plan.shrinkage)
  }

  claim if result is :unbalanced(closest) {
    closest.totals.is_complete and closest.totals == totals_at(survey, plan, group, closest.height)
  }

  claim (result is :other_runs_off) == rest_of(survey, plan, group).runs_off.has(true)

  // No height does better. If one balances, a balance is found, and if one is workable, so is the
  // closest.
  claim every height: Elevation {
    if group.at_height(plan, height) is some(moved) and totals_of(survey, moved) returns totals {
      is_no_worse(result, totals, plan.shrinkage)
    }
  }

  others = rest_of(survey, plan, group)
  if others.runs_off.has(true) {
    prove every height: Elevation {
      if totals_at(survey, plan, group, height) returns totals { not totals.is_complete }
    } by {
      others_must_stay_on(survey, plan, group, others, height)
    }

    return :other_runs_off
  }

  search = Search { survey, plan, group, others, layers: Layers.of(survey, plan) }
  (lowest, highest) = group.height_range(plan.pads)
  first = search.narrow(lowest, highest)

  // The present height is first so that it wins a tie, as when other pads hide this one.
  var trials = List<Trial>()
  for height in [plan.pads[group.selected].height, first.below, first.above] {
    search.add_trial(edit trials, height)
  }

  search.try_each_stretch(edit trials, first)
  judge(trials, plan.shrinkage)
}

// All that's the same at every height.
type Search {
  survey: read Survey,
  plan: read Plan,
  group: Group,
  others: Earthwork,  // That of the pads that stay put.
  layers: Layers,
}
  claim is_prepared(@others, @layers, @survey, @plan, @group)

// Two neighboring heights where the pad becomes too high, or those at an end of the range that was
// searched if it never does. There they may be the same.
data Crossing { below: Elevation, above: Elevation }

// Tries the crossing in each stretch, from the lowest up, until some trial balances. `first` is the
// one that was found among all the heights.
fn Search.try_each_stretch(self, edit trials: List<Trial>, first: Crossing) {
  spec range = @group.height_range(@plan.pads)
  proved require @are_true(trials) and @is_crossing(first, range.0, range.1)
  claim @are_true(trials)
  claim (any trial in trials { trial.totals.is_balanced(@plan.shrinkage) })
    or every height: Elevation { @is_matched(trials, height) }

  (pad, (lowest, highest)) = (@plan.pads[@group.selected], @group.height_range(@plan.pads))
  nest = Nest.of(pad, @plan.pads)
  var from: Int = lowest
  while from <= highest and not trials.any(trial => trial.totals.is_balanced(@plan.shrinkage)) {
    invariant lowest <= from and @are_true(trials)
    invariant every height: Elevation {
      if height < from { @is_matched(trials, height) }
    }

    to = if @group.is_together { highest } else { steady_until(pad, nest.inner, from) }

    // No inner slope comes or goes between these, so raising the pad lowers no ground.
    prove is_stretch(@plan, @group, from, to)

    crossing = @crossing_in_stretch(from, to, first)
    @add_trial(edit trials, crossing.below)
    @add_trial(edit trials, crossing.above)
    prove every height: Elevation {
      if from <= height <= to { @is_matched(trials, height) }
    } by {
      nearer_is_better(@survey, @plan, @group, from, to, crossing.below, height, false)
      nearer_is_better(@survey, @plan, @group, from, to, crossing.above, height, true)
    }

    from = to + 1
  }
}

// The first crossing usually saves narrowing a stretch. It's either inside the stretch, or shows
// which end is likely to settle it.
fn Search.crossing_in_stretch(self, from: Elevation, to: Elevation, first: Crossing) -> Crossing {
  spec range = @group.height_range(@plan.pads)
  proved require range.0 <= from <= to <= range.1 and @is_crossing(first, range.0, range.1)
  claim @is_crossing(result, from, to)

  if from <= first.below and first.above <= to { return first }
  if to <= first.below and not @is_too_high(@probe(to)) { return Crossing { below: to, above: to } }
  if first.above <= from and @is_too_high(@probe(from)) {
    return Crossing { below: from, above: from }
  }

  @narrow(from, to)
}

// Closes in on a crossing from both ends, trying the heights that `Aim` chooses.
fn Search.narrow(self, from: Elevation, to: Elevation) -> Crossing {
  proved require from <= to
  claim @is_crossing(result, from, to)

  var below = from, above = to, aim = Aim.new(@plan.pads[@group.selected].height)
  while above - below > 1 {
    height = aim.next(below, above)
    found = @probe(height)
    if @is_too_high(found) { above = height } else { below = height }
    if found is :stays_on(trial) { aim.note(trial, @plan.shrinkage) }
  }

  Crossing { below, above }
}

// What the group's slopes do at one height.
type Reach = fill_runs_off | cut_runs_off | stays_on(Trial)

fn Search.is_too_high(self, reach: Reach) -> Bool {
  match reach {
    :fill_runs_off => true
    :cut_runs_off => false
    :stays_on(trial) => trial.totals.surplus(@plan.shrinkage) < 0
  }
}

// It's quicker than `add_trial`, since it lays only the group's pads, stops once one runs off, and
// looks for no walls.
fn Search.probe(self, height: Elevation) -> Reach {
  claim if @is_too_high(result) returns is_high {
    was_judged(@survey, @plan, @group, height, is_high)
  }

  moved = plan_at(@plan, @group, height)
  pads = moved.pads
  proof the_rest_stays(@survey, @plan, @group, @others, height)
  var all = copy @others
  for at in 0..pads.size {
    invariant earthwork.comes_from(all.demands, @survey, pads)
    invariant every done in 0..pads.size {
      if done < at or not @group.has(@plan.pads, done) {
        earthwork.includes(all.demands, @survey, pads, done) and is_contained(@survey, pads, done)
      }
    }

    if not @group.has(@plan.pads, at) { continue }
    footprint = footprint_of(@survey, pads, at)
    if footprint.touches.first_where(touch => touch.runs_off()) is some(touch) {
      proof a_spill_decides(@survey, moved, at, touch.change > 0)
      return if touch.change > 0 { :fill_runs_off } else { :cut_runs_off }
    }

    spec before = all.demands
    all.add(footprint)
    proof earthwork.one_more_pad_is_laid(@survey, pads, at, before, all.demands)
  }

  proof heights_leave_the_layers(@survey, @plan, moved)
  proof any_order_adds_up(@survey, moved, all, @layers)
  :stays_on(Trial { height, totals: add_up(all.with_nests(@survey, pads), @layers) })
}

// Adds the height with the totals that the screen would show there.
fn Search.add_trial(self, edit trials: List<Trial>, height: Elevation) {
  proved require @are_true(trials)
  claim @are_true(trials) and any trial in trials { trial.height == height }
  claim every trial in old trials { trials.has(trial) }

  if not trials.any(trial => trial.height == height) {
    trials.push(Trial { height, totals: totals_at(@survey, @plan, @group, height) })
  }
}

// What the pads that stay put ask of the ground. The group still steepens any that are inside it.
fn rest_of(survey: Survey, plan: Plan, group: Group) -> Earthwork {
  Earthwork.on_ground(survey, left_behind(plan.pads, group))
}

fn left_behind(pads: [Pad], group: Group) -> List<Pad> {
  require group.selected < pads.size
  claim every at, pad in pads { group.has(pads, at) or result.has(steepened(pad, pads)) }
  claim every left in result {
    any at, pad in pads { not group.has(pads, at) and left == steepened(pad, pads) }
  }

  var rest = List<Pad>()
  for at, pad in pads {
    if not group.has(pads, at) { rest.push(steepened(pad, pads)) }
  }

  rest
}

fn totals_at(survey: Survey, plan: Plan, group: Group, height: Elevation) -> Totals {
  totals_of(survey, plan_at(plan, group, height))
}

pub fn plan_at(plan: Plan, group: Group, height: Elevation) -> Plan {
  group.at_height(plan, height) else panic("the search keeps within the group's range")
}

// Whether the outcome is true to a height that would give these totals.
spec fn is_no_worse(outcome: Outcome, totals: Totals, shrinkage: Shrinkage) -> Bool {
  match outcome {
    :balanced(_) => true
    :unbalanced(closest) => not cut_makes_fill(totals, shrinkage)
      and if totals.is_complete {
        spare(closest.totals, shrinkage).abs() <= spare(totals, shrinkage).abs()
      }
    :always_runs_off | :other_runs_off => not totals.is_complete
  }
}

// A hundred times the soil that's left once the cut has shrunk and made the fill.
spec fn spare(totals: Totals, shrinkage: Shrinkage) -> Int {
  100 * totals.cut - shrinkage * totals.cut - 100 * totals.fill
}

// The cut, once it has shrunk, makes the fill. At most a thousandth of fill is missing over the
// graded ground, and at most a thousandth of cut is left over.
pub spec fn cut_makes_fill(totals: Totals, shrinkage: Shrinkage) -> Bool {
  totals.is_complete
    and -100 * totals.graded_cells
      <= spare(totals, shrinkage)
      <= (100 - shrinkage) * totals.graded_cells
}

fn judge(trials: [Trial], shrinkage: Shrinkage) -> Outcome {
  claim result is not :other_runs_off
  claim if result is :balanced(best) { trials.has(best) and cut_makes_fill(best.totals, shrinkage) }
  claim if result is :unbalanced(best) { trials.has(best) and best.totals.is_complete }
  claim every trial in trials { is_no_worse(result, trial.totals, shrinkage) }

  workable = trials.filter(trial => trial.totals.is_complete)

  // A height that grades more ground may leave more over, so the closest needn't be one that
  // balances.
  best = workable.min_by(trial => {
    (not trial.totals.is_balanced(shrinkage), trial.totals.surplus(shrinkage).abs())
  }) else return :always_runs_off

  if best.totals.is_balanced(shrinkage) { :balanced(best) } else { :unbalanced(best) }
}
