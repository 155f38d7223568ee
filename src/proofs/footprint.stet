// The steps behind the claims in footprint.stet.
part of footprint

// Each cell of the base that comes before this row and column has been listed, or else flagged.
spec fn is_base_listed(
  row: Int,
  column: Int,
  touches: [Touch],
  overhangs: Bool,
  survey: Survey,
  pad: Pad,
) -> Bool {
  columns = survey.grid.columns
  every cell, ground in survey.ground {
    if is_base_cell(survey, pad, cell)
        and (cell / columns < row or (cell / columns == row and cell % columns < column)) {
      if ground is none {
        overhangs
      } else {
        any touch in touches { touch.cell == cell }
      }
    }
  }
}

proof fn quotients_are_ordered(a: Int, b: Int, divisor: Int) {
  require divisor > 0
  claim if a <= b { a.floor_div(divisor) <= b.floor_div(divisor) }
  claim if a <= b + divisor { a.floor_div(divisor) <= b.floor_div(divisor) + 1 }
}

// The cell that holds any point of the pad is in its base.
proof fn base_holds_pad(survey: Survey, pad: Pad, point: Point) {
  grid = survey.grid
  (column, row) =
    ((point.x - grid.west).floor_div(grid.spacing), (point.y - grid.south).floor_div(grid.spacing))
  claim if pad.encloses(point) and is_base_surveyed(survey, pad) {
    survey.grid.cell_holding(point) is some(cell) and survey.ground[cell] is not none
  }

  if pad.encloses(point) {
    (low, high, half) = (pad.southwest(), pad.northeast(), grid.spacing / 2)
    quotients_are_ordered(low.x - grid.west - half, point.x - grid.west, grid.spacing)
    quotients_are_ordered(low.y - grid.south - half, point.y - grid.south, grid.spacing)
    quotients_are_ordered(point.x - grid.west, high.x - grid.west - half, grid.spacing)
    quotients_are_ordered(point.y - grid.south, high.y - grid.south - half, grid.spacing)
    prove is_base(grid, pad, column, row)
  }
}

// Raising a pad only spreads its fill, and draws in its cut.
pub proof fn raising_lifts_the_footprint(
  survey: Survey,
  pad: Pad,
  height: Elevation,
  lower: Footprint,
  higher: Footprint,
) {
  require pad.height <= height
  require lower.is_of(survey, pad), higher.is_of(survey, Pad { ..pad, height })
  claim lower.is_below(higher)

  raised = Pad { ..pad, height }
  prove every at, low in lower.touches {
    if low.change > 0 or low.is_on_pad {
      any high in higher.touches { is_lifted(low, high) }
    }
  } by {
    is_still_reached(survey, pad, raised, lower, higher, true, at)
    raising_lifts_a_touch(survey, pad, height, low.cell)
  }

  prove every at, high in higher.touches {
    if high.change < 0 or high.is_on_pad {
      any low in lower.touches { is_lifted(low, high) }
    }
  } by {
    is_still_reached(survey, raised, pad, higher, lower, false, at)
    raising_lifts_a_touch(survey, pad, height, high.cell)
  }
}

proof fn raising_lifts_a_touch(survey: Survey, pad: Pad, height: Elevation, cell: Size) {
  require pad.height <= height
  claim (touch_at(survey, pad, cell) is none)
    == (touch_at(survey, Pad { ..pad, height }, cell) is none)
  claim if touch_at(survey, pad, cell) is some(low)
      and touch_at(survey, Pad { ..pad, height }, cell) is some(high) {
    is_lifted(low, high)
  }
}

proof fn pad_is_in_base(survey: Survey, pad: Pad, cell: Size) {
  claim if touch_at(survey, pad, cell) is some(touch) and touch.is_on_pad {
    is_base_cell(survey, pad, cell)
  }
}

// The way by which fill reached a cell is still open once the pad is raised, and likewise for cut
// once it's lowered.
proof fn is_still_reached(
  survey: Survey,
  pad: Pad,
  moved: Pad,
  before: Footprint,
  after: Footprint,
  is_raised: Bool,
  at: Int,
) {
  require moved == Pad { ..pad, height: moved.height }
  require if is_raised { pad.height <= moved.height } else { moved.height <= pad.height }
  require before.is_of(survey, pad), after.is_of(survey, moved), 0 <= at < before.touches.size
  decreases at

  touch = before.touches[at]
  is_spreading = if is_raised { touch.change > 0 } else { touch.change < 0 }
  claim if touch.is_on_pad or is_spreading {
    any other in after.touches { other.cell == touch.cell }
  }

  (low, high) = if is_raised { (pad, moved) } else { (moved, pad) }
  pad_is_in_base(survey, pad, touch.cell)
  raising_lifts_a_touch(survey, low, high.height, touch.cell)
  prove touch_at(survey, pad, touch.cell) == touch
  if is_base_cell(survey, pad, touch.cell) {
    prove is_base_cell(survey, moved, touch.cell)
    prove touch.cell < survey.ground.size and survey.ground[touch.cell] is not none
  } else if is_spreading {
    if before.touches[..at].find_where(from => leads_to(from, touch, survey)) is some(earlier) {
      from = before.touches[earlier]
      is_still_reached(survey, pad, moved, before, after, is_raised, earlier)
      raising_lifts_a_touch(survey, low, high.height, from.cell)
      prove touch_at(survey, pad, from.cell) == from
      if after.touches.first_where(other => other.cell == from.cell) is some(moved_from) {
        prove touch_at(survey, moved, from.cell) == moved_from
        prove goes_on(moved_from, touch.cell, survey, moved)
      }
    }
  }
}
