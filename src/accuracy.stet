// Whether the survey's cells are fine enough to measure a plan.
//
// A cell is measured at its center, so it's miscounted where the surface bends inside it: at a
// pad's edge, and at the foot of its slope. Along each foot of edge, those two bends add up to at
// most an eighth of a cell's area, times the slope's rise over its run. That holds for one level
// pad on flat ground, and is an estimate elsewhere.
import ./measure { unit }
import ./pad { Pad }
import ./survey { Survey }
import ./totals { Totals }

const tolerance_percent = 5

// Whether the totals could be out by more than the tolerance, and by more than a cubic yard or
// meter.
pub fn is_rough(survey: Survey, pads: [Pad], totals: Totals) -> Bool {
  spacing = survey.grid.spacing
  doubt = pads.sum(pad => doubtful_volume(pad, spacing))
  doubt * 100 > max(totals.cut, totals.fill) * tolerance_percent
    and i128(doubt) * spacing * spacing > unit * unit * unit * survey.units.cubes_per_volume
}

// Like any volume, it's a sum of the cells' depths. Each corner counts as one more cell of edge.
fn doubtful_volume(pad: Pad, spacing: Int) -> Int {
  edge = 2 * (pad.width + pad.length) + 4 * spacing
  edge * 100 / (8 * pad.side_slope)
}
