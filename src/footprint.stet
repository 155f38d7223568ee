// The ground that one pad disturbs, as if it were alone on the site.
//
// A side slope spreads out from the pad a cell at a time, and stops where it meets the ground. So
// it doesn't start again at a ravine or a bluff that lies beyond that line.
import ./pad { Pad }
import ./survey { Survey }

// What a pad does to one cell. `change` is positive for fill and negative for cut.
pub data Touch { cell: Size, change: Int, is_on_pad: Bool, is_at_edge: Bool }

// Whether the slope still hasn't met the ground where the survey ends.
pub fn Touch.runs_off(self) -> Bool { @is_at_edge and @change != 0 }

pub data Footprint {
  touches: List<Touch>,
  overhangs: Bool,  // Some of the pad itself is off the survey.
}

pub fn Footprint.of(survey: Survey, pad: Pad) -> Footprint {
  var footprint = under_pad(survey, pad)
  spread(edit footprint.touches, survey, pad)
  footprint
}

pub fn Footprint.runs_off(self) -> Bool { @overhangs or @touches.any(touch => touch.runs_off()) }

// Returns the smallest block of cells whose centers surround the pad, which is never empty even if
// the pad is smaller than a cell.
fn under_pad(survey: Survey, pad: Pad) -> Footprint {
  grid = survey.grid
  (west, south) = grid.center_before(pad.southwest())
  (east, north) = grid.center_before(pad.northeast())
  var touches = List<Touch>()
  var overhangs = grid.cell_at(west, south) is none or grid.cell_at(east + 1, north + 1) is none
  for row in max(south, 0)..min(north + 2, grid.rows) {
    for column in max(west, 0)..min(east + 2, grid.columns) {
      match touch_at(survey, pad, row * grid.columns + column) {
        some(touch) => touches.push(touch)
        none => overhangs = true
      }
    }
  }

  Footprint { touches, overhangs }
}

// Adds each cell that fill reaches through fill, or cut through cut. The list is also the queue.
fn spread(edit touches: List<Touch>, survey: Survey, pad: Pad) {
  var is_reached = List.filled(survey.ground.size, false), next = 0
  for touch in touches { is_reached[touch.cell] = true }
  while next < touches.size {
    from = touches[next]
    for neighbor in survey.grid.neighbors(from.cell) {
      cell = neighbor else continue
      if is_reached[cell] { continue }
      touch = touch_at(survey, pad, cell) else continue
      if is_same_slope(from.change, touch.change) {
        is_reached[cell] = true
        touches.push(touch)
      }
    }

    next += 1
  }
}

fn is_same_slope(a: Int, b: Int) -> Bool { (a > 0 and b > 0) or (a < 0 and b < 0) }

// Returns none if the cell wasn't surveyed.
fn touch_at(survey: Survey, pad: Pad, cell: Size) -> Touch? {
  center = survey.grid.center(cell)
  change = pad.change_at(center, try survey.ground[cell])
  Touch { cell, change, is_on_pad: pad.covers(center), is_at_edge: survey.is_at_edge(cell) }
}
