// Where a wall may be needed. A pad or a slope is "thwarted" in a cell if the fill or the cut that
// it asks for isn't made there.
//
// Outside the nests, one situation needs a wall:
// 1. `is_thwarted_on_ground`: a pad keeps its surface under a slope or a higher pad, or a fill
//    slope and a cut slope offset each other.
//
// Under a pad that has others inside it, three do:
// 2. `is_outsider_thwarted`: a pad or a slope that's graded into the ground runs into the nest.
// 3. `is_inner_thwarted`: an inner pad or its slope loses to another on the pad that it rests on.
// 4. `leaves_step`: an inner pad or its slope reaches the edge of a lot or a terrace, and what's
//    beyond that edge is at another height.
//
// A pad that gives way to those inside it isn't thwarted, since that's what the user asked for.
part proofs/walls

import ./demand { Demand }
import ./inner_slope { regraded }
import ./measure { Elevation, Point, unit }
import ./nest_cells { cells_in_nests, is_in_nest }
import ./nesting { Nest, nests_of, surface_at }
import ./pad { Pad }
import ./survey { Survey }

// The smallest step that needs a wall. Smaller ones come from rounding, as between two tilted pads
// in one plane.
const least_step = unit / 100

// Lengths are whole thousandths, so this is the smallest lift that there can be.
const any_lift = 1

// Returns whether each cell needs a wall. `demands` already have the nests' surfaces.
pub fn find_walls(demands: [Demand], survey: Survey, pads: [Pad]) -> List<Bool> {
  require demands.size == survey.ground.size
  claim result.size == demands.size
  claim every cell, demand in demands {
    if is_in_nest(cell, survey, pads) {
      is_found_in_nest(result[cell], demand, cell, survey, pads)
    } else {
      result[cell] == is_thwarted_on_ground(demand)
    }
  }

  var walls = demands.map(demand => is_thwarted_on_ground(demand))
  nests = nests_of(pads)
  for at, cell in cells_in_nests(survey, pads) {
    invariant walls.size == demands.size
    invariant every other, demand in demands {
      if cells_in_nests(survey, pads)[..at].has(other) {
        is_found_in_nest(walls[other], demand, other, survey, pads)
      } else {
        walls[other] == is_thwarted_on_ground(demand)
      }
    }

    walls[cell] = needs_wall_in_nest(Spot.of(demands[cell], survey, cell), nests)
  }

  walls
}

fn is_thwarted_on_ground(demand: Demand) -> Bool {
  falls_short(demand.change(), demand.fill) or falls_short(demand.change(), -demand.cut)
}

// A cell under an outer pad. `fill` and `cut` are the deepest that any pad asks of its ground.
data Spot { center: Point, width: Int, ground: Elevation, finished: Int, fill: Int, cut: Int }

fn Spot.of(demand: Demand, survey: Survey, cell: Size) -> Spot {
  ground = survey.ground[cell] else panic("a nest's cells are surveyed")
  Spot {
    center: survey.grid.center(cell),
    width: survey.grid.spacing,
    ground,
    finished: ground + demand.change(),
    fill: demand.fill,
    cut: demand.cut,
  }
}

fn needs_wall_in_nest(spot: Spot, nests: [Nest]) -> Bool {
  is_outsider_thwarted(spot, nests) or nests.any(nest => needs_wall_on(nest, spot, nests))
}

fn needs_wall_on(nest: Nest, spot: Spot, nests: [Nest]) -> Bool {
  nest.outer.covers(spot.center)
    and (leaves_step(nest, spot, nests)
      or nest.inner.any(inner => is_inner_thwarted(inner, nest.outer, spot, nests)))
}

// Whether the deepest fill or cut isn't made, though the pad that asks for it meets the ground
// here. One that's inside a pad here, or gives way to those inside it, doesn't meet the ground.
fn is_outsider_thwarted(spot: Spot, nests: [Nest]) -> Bool {
  [spot.fill, -spot.cut].any(change => {
    falls_short(spot.finished - spot.ground, change) and not nests.any(nest => {
      (is_nested(nest.outer, nests, spot.center) or gives_way(nest.outer, nests, spot.center))
        and nest.on_ground.change_at(spot.center, spot.ground) == change
    })
  })
}

// Whether the inner pad, or its slope, can't have its way on the outer pad.
fn is_inner_thwarted(inner: Pad, outer: Pad, spot: Spot, nests: [Nest]) -> Bool {
  level = outer.level_at(spot.center)
  falls_short(spot.finished - level, lift(inner, outer, spot.center))
    and rests_on(inner, outer, nests, spot.center)
    and not gives_way(inner, nests, spot.center)
}

// Whether an inner pad's slope reaches the outer pad's edge beside this cell, at another height
// than the slopes beyond.
fn leaves_step(nest: Nest, spot: Spot, nests: [Nest]) -> Bool {
  [(1, 0), (0, 1), (-1, 0), (0, -1)].any(((east, north)) => {
    next = Point { x: spot.center.x + east * spot.width, y: spot.center.y + north * spot.width }
    edge = nest.outer.nearest_covered(next)
    edge != next and is_step(nest, edge, Point { x: edge.x + east, y: edge.y + north }, spot, nests)
  })
}

// `edge` is the outer pad's last point on one side of the cell, and `next` is just beyond it.
fn is_step(nest: Nest, edge: Point, next: Point, spot: Spot, nests: [Nest]) -> Bool {
  if not has_lift(nest, edge, least_step) or not differs_beyond(nest.outer, next, spot, nests) {
    return false
  }

  if nest.is_exposed(edge) { return true }

  // On a terrace that shares this edge, a slope may end between the cell's center and the edge.
  finished = surface_at(nests, edge) else panic("a pad covers its edge")
  differs_beyond(nest.outer, next, Spot { ..spot, finished }, nests)
}

// Whether the cell would be at another height if it were graded like the lot or the ground that's
// at `next`, just outside the pad. That may be a strip of lot that's narrower than a cell.
fn differs_beyond(pad: Pad, next: Point, spot: Spot, nests: [Nest]) -> Bool {
  if not is_nested(pad, nests, next) {
    return (spot.ground + spot.fill - spot.cut - spot.finished).abs() >= least_step
  }

  nests.any(lot => {
    rests_on(pad, lot.outer, nests, next)
      and (lot.graded(spot.center) - spot.finished).abs() >= least_step
  })
}

// Whether less fill is placed, or less cut is dug, than is wanted.
fn falls_short(change: Int, wanted: Int) -> Bool {
  (if wanted > 0 { wanted - max(change, 0) } else { min(change, 0) - wanted }) >= least_step
}

// The fill (positive) or cut (negative) that takes the outer pad to the inner one or its slope.
fn lift(inner: Pad, outer: Pad, point: Point) -> Int {
  level = outer.level_at(point)
  regraded(level, inner, outer, point) - level
}

// Whether the pad is inside one that covers the point.
fn is_nested(pad: Pad, nests: [Nest], point: Point) -> Bool {
  nests.any(nest => pad.is_inside(nest.outer) and nest.outer.covers(point))
}

// Whether `outer` is the innermost such pad.
fn rests_on(pad: Pad, outer: Pad, nests: [Nest], point: Point) -> Bool {
  pad.is_inside(outer) and outer.covers(point) and not nests.any(other => {
    pad.is_inside(other.outer) and other.outer.is_inside(outer) and other.outer.covers(point)
  })
}

// Whether the pads inside this one move its surface at the point.
fn gives_way(pad: Pad, nests: [Nest], point: Point) -> Bool {
  nests.any(nest => overrides(nest, pad, point))
}

// Whether this nest moves the pad's surface, as the pad's own nest or as that of a terrace on it.
fn overrides(nest: Nest, pad: Pad, point: Point) -> Bool {
  // A gentle slope may show only on a terrace, since it's steepened on the pad itself. There it
  // adds to whatever the terrace changes, so even the smallest lift can make up a whole step.
  if nest.outer.is_inside(pad) { return has_lift(nest, point, any_lift) }
  is_same_pad(nest.outer, pad) and has_lift(nest, point, least_step)
}

// A nest lists its inner pads with steepened slopes, so one pad can have a different side slope in
// each nest.
fn is_same_pad(a: Pad, b: Pad) -> Bool { Pad { ..a, side_slope: b.side_slope } == b }

// Whether the outer pad covers the point, and one inside it asks for `least` or more of fill or cut
// there.
fn has_lift(nest: Nest, point: Point, least: Int) -> Bool {
  nest.outer.covers(point)
    and nest.inner.any(inner => lift(inner, nest.outer, point).abs() >= least)
}
