// The earth that all the pads move together.
//
// Each cell of the survey ends up with one finished elevation, and the totals add up cells and not
// pads. That's why overlapping ground is counted only once.
import ./footprint { Footprint, Touch }
import ./measure { unit }
import ./pad { Pad }
import ./survey { Survey }
import ./totals { Totals }

// Smaller disagreements come from rounding, as between two tilted pads in one plane.
const least_clash = unit / 100

// What the pads ask of one cell.
pub data Demand {
  fill: Int = 0,     // The deepest fill.
  cut: Int = 0,      // The deepest cut.
  pad: Int? = none,  // The change to the lowest pad that covers the cell.
}

fn Demand.including(self, touch: Touch) -> Demand {
  Demand {
    fill: max(@fill, touch.change),
    cut: max(@cut, -touch.change),
    pad: if touch.is_on_pad { min(@pad else touch.change, touch.change) } else { @pad },
  }
}

// The finished elevation less the original one. A pad keeps its surface whatever slopes reach it.
// Elsewhere a fill slope and a cut slope offset each other, which leaves no step between them.
pub fn Demand.change(self) -> Int { @pad else (@fill - @cut) }

// Whether some slope can't have its way here, so it needs a wall or a steeper bank.
pub fn Demand.is_clash(self) -> Bool {
  @fill - max(@change(), 0) >= least_clash or @cut - max(-@change(), 0) >= least_clash
}

pub fn Demand.is_graded(self) -> Bool { @pad is not none or @change() != 0 }

pub type Earthwork {
  pub readonly demands: List<Demand>,      // For each cell.
  pub readonly runs_off: List<Bool> = [],  // For each pad.
  pub readonly cells_running_off: List<Size> = [],
}

pub fn Earthwork.of(survey: Survey, pads: [Pad]) -> Earthwork {
  var earthwork = Earthwork { demands: List.filled(survey.ground.size, Demand {}) }
  for pad in pads { earthwork.add(Footprint.of(survey, pad)) }
  earthwork
}

pub fn Earthwork.add(edit self, footprint: Footprint) {
  for touch in footprint.touches {
    @demands[touch.cell] = @demands[touch.cell].including(touch)
    if touch.runs_off() { @cells_running_off.push(touch.cell) }
  }

  @runs_off.push(footprint.runs_off())
}

pub fn Earthwork.totals(self) -> Totals {
  var totals = Totals { is_complete: not @runs_off.has(true) }
  for demand in @demands {
    totals.cut += max(-demand.change(), 0)
    totals.fill += max(demand.change(), 0)
    if demand.is_graded() { totals.graded_cells += 1 }
    if demand.is_clash() { totals.has_clash = true }
  }

  totals
}
