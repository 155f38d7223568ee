// Chooses the heights that the search for a balance tries.
//
// What's left over changes smoothly with the height on most sites, so a few tries show where it
// will be nothing. That only saves time: any height between the two that the search has left will
// do.
import ./measure { Elevation }
import ./totals { Shrinkage, Totals }

// A site that isn't smooth costs at most this many more tries than halving alone would.
const max_guesses = 12

// A height that was tried, and the totals there.
pub data Trial { height: Elevation, totals: Totals }

pub type Aim { guess: i128?, guesses_made: Int = 0, last: Trial? = none }

pub fn Aim.new(start: Elevation) -> Aim { Aim { guess: start } }

pub fn Aim.next(edit self, low: Elevation, high: Elevation) -> Elevation {
  require high - low > 1
  claim low < result < high

  if @guess.take() is some(guess) and low <= guess <= high and @guesses_made < max_guesses {
    @guesses_made += 1
    return Int(guess).clamp(low + 1, high - 1)
  }

  low + (high - low) / 2
}

// Aims along the line through this try and the last. With no last, it supposes that all the graded
// ground rises with the pad.
pub fn Aim.note(edit self, trial: Trial, shrinkage: Shrinkage) {
  surplus = trial.totals.surplus(shrinkage)
  (rise, used) = match @last {
    some(last) => (trial.height - last.height, i128(last.totals.surplus(shrinkage)) - surplus)
    none => (1, i128(trial.totals.graded_cells) * 100)
  }

  if used != 0 { @guess = trial.height + i128(surplus) * rise / used }
  @last = trial
}
