// The ground that one pad disturbs, as if it were alone on the site.
//
// A side slope spreads out from the pad a cell at a time, and stops where it meets the ground. So
// it doesn't start again at a ravine or a bluff that lies beyond that line.
part proofs/footprint

import ./grid { Grid, cells_are_numbered_by_row }
import ./measure { Elevation, Point }
import ./pad { Pad }
import ./survey { Survey }

// What a pad does to one cell. `change` is positive for fill and negative for cut.
pub data Touch { cell: Size, change: Int, is_on_pad: Bool, is_at_edge: Bool }

// Whether the slope still hasn't met the ground where the survey ends.
pub fn Touch.runs_off(self) -> Bool { @is_at_edge and @change != 0 }

pub data Footprint {
  touches: List<Touch>,
  overhangs: Bool,  // Some of the pad itself is off the survey.
}

pub fn Footprint.of(survey: Survey, pad: Pad) -> Footprint {
  claim result.is_of(survey, pad)
  claim extends(result.touches, under_pad(survey, pad).touches)

  // Unless it's flagged, all earth is moved well inside the survey.
  claim if not result.runs_off() {
    every touch in result.touches {
      touch.change == 0 or every neighbor in survey.grid.neighbors(touch.cell) {
        neighbor is some(cell) and survey.ground[cell] is not none
      }
    }
  }

  // Unless it's flagged, every point of the pad itself is on the survey, even if it moves no earth.
  claim every point: Point {
    if pad.encloses(point) and not result.runs_off() {
      survey.grid.cell_holding(point) is some(cell) and survey.ground[cell] is not none
    }
  } by {
    base_holds_pad(survey, pad, point)
  }

  // No surveyed ground under the pad is left out.
  claim every cell, ground in survey.ground {
    center = survey.grid.center(cell)
    if ground is some(elevation) and pad.covers(center) {
      result.has_surface(cell, pad.change_at(center, elevation))
    }
  }

  var footprint = under_pad(survey, pad)
  spread(edit footprint.touches, survey, pad)
  footprint
}

pub fn Footprint.runs_off(self) -> Bool { @overhangs or @touches.any(touch => touch.runs_off()) }

// All that makes this the pad's footprint.
pub spec fn Footprint.is_of(self, survey: Survey, pad: Pad) -> Bool {
  is_faithful(@touches, survey, pad)
    and holds_base(@touches, survey, pad)
    and meets_ground(@touches, survey, pad)
    and stops_at_ground(@touches, survey, pad)
    and @overhangs == not is_base_surveyed(survey, pad)
}

// The higher footprint has all of this one's fill, and this one has all of its cut.
pub spec fn Footprint.is_below(self, higher: Footprint) -> Bool {
  @overhangs == higher.overhangs
    and (every low in @touches {
      if low.change > 0 or low.is_on_pad {
        any high in higher.touches { is_lifted(low, high) }
      }
    })
    and every high in higher.touches {
      if high.change < 0 or high.is_on_pad {
        any low in @touches { is_lifted(low, high) }
      }
    }
}

spec fn is_lifted(low: Touch, high: Touch) -> Bool {
  low.change <= high.change and high == Touch { ..low, change: high.change }
}

pub spec fn Footprint.asks_for(self, cell: Int, change: Int) -> Bool {
  any touch in @touches { touch.cell == cell and touch.change == change }
}

// The pad itself covers the cell, and its surface is this far above the ground.
pub spec fn Footprint.has_surface(self, cell: Int, change: Int) -> Bool {
  any touch in @touches {
    touch.cell == cell and touch.change == change and touch.is_on_pad
  }
}

// Every touch is what the pad or its side slope needs at that cell.
spec fn is_faithful(touches: [Touch], survey: Survey, pad: Pad) -> Bool {
  every touch in touches { touch_at(survey, pad, touch.cell) == touch }
}

spec fn extends(touches: [Touch], start: [Touch]) -> Bool {
  touches.size >= start.size and every at, touch in start { touches[at] == touch }
}

// Whether the slope at `from` still hasn't met the ground at the neighboring cell.
spec fn goes_on(from: Touch, cell: Size, survey: Survey, pad: Pad) -> Bool {
  touch_at(survey, pad, cell) is some(next)
    and (if from.change > 0 { next.change > 0 } else { from.change < 0 and next.change < 0 })
}

// No slope stops before it meets the ground.
spec fn meets_ground(touches: [Touch], survey: Survey, pad: Pad) -> Bool {
  every from in touches {
    every neighbor in survey.grid.neighbors(from.cell) {
      if neighbor is some(cell) and goes_on(from, cell, survey, pad) {
        any touch in touches { touch.cell == cell }
      }
    }
  }
}

// A slope never starts again beyond where it met the ground: away from the pad's base, fill is only
// placed beside earlier fill, and cut is only dug beside earlier cut.
spec fn stops_at_ground(touches: [Touch], survey: Survey, pad: Pad) -> Bool {
  every at, touch in touches {
    is_base_cell(survey, pad, touch.cell)
      or any before in 0..at { leads_to(touches[before], touch, survey) }
  }
}

spec fn leads_to(from: Touch, next: Touch, survey: Survey) -> Bool {
  ((from.change > 0 and next.change > 0) or (from.change < 0 and next.change < 0))
    and any neighbor in survey.grid.neighbors(from.cell) { neighbor == next.cell }
}

// A pad's base is the cells whose centers it covers, and the next ones on each side. They may be
// outside the grid.
spec fn is_base(grid: Grid, pad: Pad, column: Int, row: Int) -> Bool {
  (west, south) = grid.center_before(pad.southwest())
  (east, north) = grid.center_before(pad.northeast())
  west <= column <= east + 1 and south <= row <= north + 1
}

spec fn is_base_cell(survey: Survey, pad: Pad, cell: Int) -> Bool {
  is_base(survey.grid, pad, cell % survey.grid.columns, cell / survey.grid.columns)
}

// All the surveyed ground in the pad's base is there.
spec fn holds_base(touches: [Touch], survey: Survey, pad: Pad) -> Bool {
  every cell, ground in survey.ground {
    if ground is not none and is_base_cell(survey, pad, cell) {
      any touch in touches { touch.cell == cell }
    }
  }
}

spec fn is_base_in_grid(grid: Grid, pad: Pad) -> Bool {
  (west, south) = grid.center_before(pad.southwest())
  (east, north) = grid.center_before(pad.northeast())
  0 <= west and east + 1 < grid.columns and 0 <= south and north + 1 < grid.rows
}

spec fn is_base_surveyed(survey: Survey, pad: Pad) -> Bool {
  is_base_in_grid(survey.grid, pad) and every cell, ground in survey.ground {
    if is_base_cell(survey, pad, cell) { ground is not none }
  }
}

// Returns the smallest block of cells whose centers surround the pad, which is never empty even if
// the pad is smaller than a cell.
fn under_pad(survey: Survey, pad: Pad) -> Footprint {
  claim is_faithful(result.touches, survey, pad)
  claim holds_base(result.touches, survey, pad)
  claim every touch in result.touches { is_base_cell(survey, pad, touch.cell) }
  claim result.overhangs == not is_base_surveyed(survey, pad)

  grid = survey.grid
  (west, south) = grid.center_before(pad.southwest())
  (east, north) = grid.center_before(pad.northeast())
  var touches = List<Touch>()
  var overhangs = grid.cell_at(west, south) is none or grid.cell_at(east + 1, north + 1) is none
  for row in max(south, 0)..min(north + 2, grid.rows) {
    invariant if overhangs { not is_base_surveyed(survey, pad) }

    for column in max(west, 0)..min(east + 2, grid.columns) {
      invariant every touch in touches { is_base_cell(survey, pad, touch.cell) }
      invariant is_base_listed(row, column, touches, overhangs, survey, pad)

      // The cell's number gives back this row and column.
      proof cells_are_numbered_by_row(grid, column, row)
      match touch_at(survey, pad, row * grid.columns + column) {
        some(touch) => touches.push(touch)
        none => overhangs = true
      }
    }
  }

  Footprint { touches, overhangs }
}

// Adds each cell that fill reaches through fill, or cut through cut. The list is also the queue.
fn spread(edit touches: List<Touch>, survey: Survey, pad: Pad) {
  proved require is_faithful(touches, survey, pad) and stops_at_ground(touches, survey, pad)
  claim is_faithful(touches, survey, pad) and stops_at_ground(touches, survey, pad)
  claim meets_ground(touches, survey, pad)
  claim extends(touches, old touches)

  var is_reached = List.filled(survey.ground.size, false), next = 0
  for touch in touches { is_reached[touch.cell] = true }
  while next < touches.size {
    invariant is_listed(is_reached, touches)
    invariant every from in touches[..next] { is_spread(from, 8, is_reached, survey, pad) }

    spread_from(touches[next], edit touches, edit is_reached, survey, pad)
    next += 1
  }
}

fn spread_from(
  from: Touch,
  edit touches: List<Touch>,
  edit is_reached: List<Bool>,
  survey: Survey,
  pad: Pad,
) {
  proved require is_faithful(touches, survey, pad) and is_listed(is_reached, touches)
  proved require touches.has(from) and stops_at_ground(touches, survey, pad)
  claim is_faithful(touches, survey, pad) and is_listed(is_reached, touches)
  claim stops_at_ground(touches, survey, pad)
  claim is_spread(from, 8, is_reached, survey, pad)
  claim extends(touches, old touches)
  claim is_reached.size == (old is_reached).size and every cell, was_reached in old is_reached {
    if was_reached { is_reached[cell] }
  }

  for neighbor in survey.grid.neighbors(from.cell) {
    cell = neighbor else continue
    if is_reached[cell] { continue }
    touch = touch_at(survey, pad, cell) else continue
    if is_same_slope(from.change, touch.change) {
      is_reached[cell] = true
      touches.push(touch)
    }
  }
}

spec fn is_listed(is_reached: [Bool], touches: [Touch]) -> Bool {
  every cell, is_in in is_reached {
    if is_in {
      any touch in touches { touch.cell == cell }
    }
  }
}

// The slope has been carried on to the first `count` neighbors of `from`.
spec fn is_spread(from: Touch, count: Int, is_reached: [Bool], survey: Survey, pad: Pad) -> Bool {
  every at, neighbor in survey.grid.neighbors(from.cell) {
    if at < count and neighbor is some(cell) and goes_on(from, cell, survey, pad) {
      cell < is_reached.size and is_reached[cell]
    }
  }
}

fn is_same_slope(a: Int, b: Int) -> Bool { (a > 0 and b > 0) or (a < 0 and b < 0) }

// Returns none if the cell wasn't surveyed.
fn touch_at(survey: Survey, pad: Pad, cell: Size) -> Touch? {
  center = survey.grid.center(cell)
  change = pad.change_at(center, try survey.ground[cell])
  Touch { cell, change, is_on_pad: pad.covers(center), is_at_edge: survey.is_at_edge(cell) }
}
