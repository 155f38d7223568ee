// The side slope that a pad has beyond the pads around it.
//
// A gentle slope that has met its lot would come out again through the lot's steeper bank. So out
// there it counts as if it had been no flatter than the bank, all the way from the pad's own edge.
// That doesn't depend on any pad's height, which the search for a balance relies on.
import ./pad { Pad }

// Returns the pad with slopes that are no flatter than those of any of `pads` that it's inside.
pub fn steepened(pad: Pad, pads: [Pad]) -> Pad {
  var side_slope = pad.side_slope
  for outer in pads {
    if pad.is_inside(outer) { side_slope = min(side_slope, outer.side_slope) }
  }

  Pad { ..pad, side_slope }
}

// The pads as they're graded into whatever lies under them all.
pub fn all_steepened(pads: [Pad]) -> List<Pad> { pads.map(pad => steepened(pad, pads)) }
