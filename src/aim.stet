// Chooses the heights that the search for a balance tries.
//
// What's left over changes smoothly with the height on most sites, so a few tries show where it
// will be nothing. That only saves time: any height between the two that the search has left will
// do.
import ./measure { Elevation }
import ./totals { Shrinkage, Totals }

// A site that isn't smooth costs at most this many more tries than halving alone would.
const max_guesses = 12

data Sample { height: Elevation, surplus: Int }

pub type Aim { guess: i128?, guesses_made: Int = 0, last: Sample? = none }

pub fn Aim.new(start: Elevation) -> Aim { Aim { guess: start } }

pub fn Aim.next(edit self, low: Elevation, high: Elevation) -> Elevation {
  require high - low > 1
  claim low < result < high

  if @guess.take() is some(guess) and low <= guess <= high and @guesses_made < max_guesses {
    @guesses_made += 1
    return Int(guess).clamp(low + 1, high - 1)
  }

  low + (high - low) / 2
}

// Aims along the line through this try and the last. With no last, it supposes that all the graded
// ground rises with the pad.
pub fn Aim.note(edit self, height: Elevation, totals: Totals, shrinkage: Shrinkage) {
  surplus = totals.surplus(shrinkage)
  (rise, used) = match @last {
    some(last) => (height - last.height, i128(last.surplus) - surplus)
    none => (1, i128(totals.graded_cells) * 100)
  }

  if used != 0 { @guess = height + i128(surplus) * rise / used }
  @last = Sample { height, surplus }
}
