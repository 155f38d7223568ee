// Finds the height at which one pad balances the site.
//
// A height is workable if nothing runs off the survey. Raising a pad never lowers any ground, so
// the surplus only falls, fill only spreads and cut only draws in. The heights that are too low
// therefore all come before those that are too high, and bisection finds where they meet. That
// only proposes two heights. They're judged by the same totals that the screen shows.
import ./earthwork { Earthwork, totals_of }
import ./footprint { Footprint }
import ./measure { Elevation, max_elevation }
import ./pad { Pad }
import ./plan { Plan }
import ./survey { Survey }
import ./totals { Shrinkage, Totals }

pub data Trial { height: Elevation, totals: Totals }

pub type Outcome =
  | balanced(Trial)
  | unbalanced(Trial)  // This workable height comes closest.
  | always_runs_off
  | other_runs_off  // The totals are incomplete whatever this pad does.

pub fn balance(survey: Survey, plan: Plan, index: Size) -> Outcome {
  require index < plan.pads.size
  claim if result is :balanced(trial) {
    cut_makes_fill(
      totals_of(
        survey,
        plan.with_pad(index, Pad { ..plan.pads[index], height: trial.height }).pads,
      ),
      plan.shrinkage,
    )
  }

  others = Earthwork.of(survey, plan.pads[..index] + plan.pads[index + 1..])
  if others.runs_off.has(true) { return :other_runs_off }

  pad = plan.pads[index]
  (low, high) = bisect(height => is_too_high(survey, others, Pad { ..pad, height }, plan.shrinkage))

  // The present height is first so that it wins a tie, as when another pad hides this one.
  trials = [pad.height, low, high].map(height => {
    Trial { height, totals: totals_of(survey, plan.with_pad(index, Pad { ..pad, height }).pads) }
  })

  judge(trials, plan.shrinkage)
}

// The cut, once it has shrunk, makes the fill. At most a thousandth of fill is missing over the
// graded ground, and at most a thousandth of cut is left over.
pub spec fn cut_makes_fill(totals: Totals, shrinkage: Shrinkage) -> Bool {
  spare = 100 * totals.cut - shrinkage * totals.cut - 100 * totals.fill
  totals.is_complete
    and -100 * totals.graded_cells <= spare <= (100 - shrinkage) * totals.graded_cells
}

// Returns two neighboring heights where the answer turns from false to true, or the two at an end
// of the range if it never does.
fn bisect(is_high: fn(Elevation) -> Bool) -> (Elevation, Elevation) {
  var low: Elevation = -max_elevation, high: Elevation = max_elevation
  while high - low > 1 {
    middle = low + (high - low) / 2
    if is_high(middle) { high = middle } else { low = middle }
  }

  (low, high)
}

fn is_too_high(survey: Survey, others: Earthwork, pad: Pad, shrinkage: Shrinkage) -> Bool {
  footprint = Footprint.of(survey, pad)
  if footprint.touches.first_where(touch => touch.runs_off()) is some(touch) {
    return touch.change > 0
  }

  var earthwork = copy others
  earthwork.add(footprint)
  earthwork.totals().surplus(shrinkage) < 0
}

fn judge(trials: [Trial], shrinkage: Shrinkage) -> Outcome {
  workable = trials.filter(trial => trial.totals.is_complete)

  // A height that grades more ground may leave more over, so the closest needn't be one that
  // balances.
  best = workable.min_by(trial => {
    (not trial.totals.is_balanced(shrinkage), trial.totals.surplus(shrinkage).abs())
  }) else return :always_runs_off

  if best.totals.is_balanced(shrinkage) { :balanced(best) } else { :unbalanced(best) }
}
