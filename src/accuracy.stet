// Whether the survey's cells are fine enough to measure a plan.
//
// A cell is measured at its center, so it's miscounted where the surface bends inside it: at a
// pad's edge, and at the foot of its slope. Along each foot of edge, those two bends add up to at
// most an eighth of a cell's area, times the slope's rise over its run. That holds for one level
// pad on flat ground, and is an estimate elsewhere.
//
// The subgrade also steps at the paving's edge. Ground that's across that edge from its cell's
// center is miscounted by the whole step.
import ./grid { Grid }
import ./measure { Depth, Point, unit }
import ./pad { Pad }
import ./plan { Plan }
import ./survey { Survey }
import ./totals { Totals }

const tolerance_percent = 5

// Whether the totals could be out by more than the tolerance, and by more than a cubic yard or
// meter.
pub fn is_rough(survey: Survey, plan: Plan, totals: Totals) -> Bool {
  spacing = survey.grid.spacing
  doubt = plan.pads.sum(
    pad => doubtful_volume(pad, spacing)
      + misplaced_volume(pad, step_at_edge(pad, plan), survey.grid)
  )
  doubt * 100 > max(totals.cut, totals.fill) * tolerance_percent
    and i128(doubt) * spacing * spacing > unit * unit * unit * survey.units.cubes_per_volume
}

// Like any volume, it's a sum of the cells' depths. Each corner counts as one more cell of edge.
fn doubtful_volume(pad: Pad, spacing: Int) -> Int {
  edge = 2 * (pad.width + pad.length) + 4 * spacing
  edge * 100 / (8 * pad.side_slope)
}

// The largest step in the subgrade that paving makes between this pad and what's beside it. The
// pads inside it answer for their own edges.
fn step_at_edge(pad: Pad, plan: Plan) -> Int {
  own = extra_depth(pad, plan.topsoil)
  var step = if plan.pads.any(outer => pad.is_inside(outer)) { 0 } else { own.abs() }
  for other in plan.pads {
    if are_touching(pad, other) and not other.is_inside(pad) {
      step = max(step, (own - extra_depth(other, plan.topsoil)).abs())
    }
  }

  step
}

// How much lower the subgrade is than it would be without paving.
fn extra_depth(pad: Pad, topsoil: Depth) -> Int {
  if pad.paving > 0 { pad.paving - topsoil } else { 0 }
}

fn are_touching(a: Pad, b: Pad) -> Bool {
  (a.x - b.x).abs() <= a.width / 2 + b.width / 2
    and (a.y - b.y).abs() <= a.length / 2 + b.length / 2
}

// The volume of a step over the ground that's in the pad or in the cells that stand for it, but not
// in both.
fn misplaced_volume(pad: Pad, step: Int, grid: Grid) -> Int {
  (low, high) = (pad.southwest(), pad.northeast())
  (from, to) = (corner_near(low, grid), corner_near(high, grid))
  common = area(
    Point { x: max(low.x, from.x), y: max(low.y, from.y) },
    Point { x: min(high.x, to.x), y: min(high.y, to.y) },
  )
  Int((area(low, high) + area(from, to) - 2 * common) * step / (grid.spacing * grid.spacing))
}

// The northeast corner of the cells whose centers are both west and south of the point.
fn corner_near(point: Point, grid: Grid) -> Point {
  (column, row) = grid.center_before(Point { x: point.x - 1, y: point.y - 1 })
  Point { x: grid.west + (column + 1) * grid.spacing, y: grid.south + (row + 1) * grid.spacing }
}

fn area(southwest: Point, northeast: Point) -> i128 {
  i128(max(northeast.x - southwest.x, 0)) * max(northeast.y - southwest.y, 0)
}
