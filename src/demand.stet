// What the pads and their slopes ask of one cell.
import ./footprint { Touch }

pub data Demand {
  fill: Int = 0,     // The deepest fill.
  cut: Int = 0,      // The deepest cut.
  pad: Int? = none,  // The change to the pads' surface, if any covers the cell.
}

pub fn Demand.including(self, touch: Touch) -> Demand {
  Demand {
    ..self,
    fill: max(@fill, touch.change),
    cut: max(@cut, -touch.change),
    pad: if touch.is_on_pad { min(@pad else touch.change, touch.change) } else { @pad },
  }
}

// The fill and the cut are as deep as this touch needs, and no pad that covers the cell is lower
// than the one that wins.
pub spec fn Demand.allows_for(self, touch: Touch) -> Bool {
  -@cut <= touch.change <= @fill
    and if touch.is_on_pad { @pad is some(lowest) and lowest <= touch.change }
}

// The finished elevation less the original one. A pad keeps its surface whatever slopes reach it.
// Elsewhere a fill slope and a cut slope offset each other, which leaves no step between them.
pub fn Demand.change(self) -> Int {
  claim result == net_depth(self)

  @pad else (@fill - @cut)
}

pub fn Demand.is_graded(self) -> Bool { @pad is not none or @change() != 0 }

// How far the finished ground is above the original.
pub spec fn net_depth(demand: Demand) -> Int {
  match demand.pad {
    some(surface) => surface
    none => demand.fill - demand.cut
  }
}

// No ground is lower in `higher`, and the pads cover the same cells.
pub spec fn is_no_higher(lower: [Demand], higher: [Demand]) -> Bool {
  lower.size == higher.size and every cell, demand in lower {
    net_depth(demand) <= net_depth(higher[cell])
      and (demand.pad is none) == (higher[cell].pad is none)
  }
}
