// The side slope that a pad has beyond the pads around it.
//
// A gentle slope that has met its lot would come out again through the lot's steeper bank. So out
// there it counts as if it had been no flatter than the bank, all the way from the pad's own edge.
// That doesn't depend on any pad's height, which the search for a balance relies on.
part proofs/steepening

import ./pad { Pad }

// Returns the pad with the side slope that it has on `lot`, or on the ground if that's none.
pub fn steepened(pad: Pad, pads: [Pad], lot: Pad? = none) -> Pad {
  claim never panics
  claim result == Pad { ..pad, side_slope: result.side_slope }

  // It's no flatter than its own slope or that of any pad in between, and is one of those.
  claim result.side_slope <= pad.side_slope and every other in pads {
    if is_between(pad, other, lot) { result.side_slope <= other.side_slope }
  }

  claim result.side_slope == pad.side_slope or any other in pads {
    is_between(pad, other, lot) and result.side_slope == other.side_slope
  }

  var side_slope = pad.side_slope
  for other in pads {
    if pad.is_inside(other) and (lot is not some(outer) or other.is_inside(outer)) {
      side_slope = min(side_slope, other.side_slope)
    }
  }

  Pad { ..pad, side_slope }
}

// On the ground, that's every pad that it's inside. On a lot, it's any that's also inside the lot.
spec fn is_between(pad: Pad, other: Pad, lot: Pad?) -> Bool {
  pad.is_inside(other) and if lot is some(outer) { other.is_inside(outer) }
}

// The pads as they're graded into the ground.
pub fn all_steepened(pads: [Pad]) -> List<Pad> {
  claim result.size == pads.size and every at, pad in pads { result[at] == steepened(pad, pads) }

  pads.map(pad => steepened(pad, pads))
}
