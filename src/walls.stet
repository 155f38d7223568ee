// Where a wall may be needed on a pad that has others inside it.
part proofs/walls

import ./earthwork { least_clash }
import ./inner_slope { regraded }
import ./measure { Elevation, Point }
import ./pad { Pad }
import ./steepening { steepened }

// A cell under an outer pad. `fill` and `cut` are the deepest that any pad asks of its ground.
pub data Spot { center: Point, width: Int, ground: Elevation, finished: Int, fill: Int, cut: Int }

pub fn needs_wall(spot: Spot, pads: [Pad]) -> Bool {
  is_outsider_thwarted(spot, pads) or pads.any(outer => {
    outer.covers(spot.center)
      and (leaves_step(outer, spot, pads)
        or pads.any(inner => is_thwarted(inner, outer, spot, pads)))
  })
}

// Whether the inner pad, or its slope, can't have its way on the outer pad.
fn is_thwarted(inner: Pad, outer: Pad, spot: Spot, pads: [Pad]) -> Bool {
  if not inner.is_inside(outer) { return false }
  level = outer.level_at(spot.center)
  falls_short(spot.finished - level, lift(inner, outer, spot.center))
    and rests_on(inner, outer, pads, spot.center)
    and not is_regraded(inner, pads, spot.center)
}

// Whether the deepest fill or cut isn't made, though the pad that asks for it meets the ground
// here.
fn is_outsider_thwarted(spot: Spot, pads: [Pad]) -> Bool {
  [spot.fill, -spot.cut].any(change => {
    falls_short(spot.finished - spot.ground, change) and not pads.any(pad => {
      (is_nested(pad, pads, spot.center) or is_regraded(pad, pads, spot.center))
        and steepened(pad, pads).change_at(spot.center, spot.ground) == change
    })
  })
}

// Whether an inner pad's slope reaches the outer pad's edge beside this cell, at another height
// than the slopes on the ground beyond. On a pad around them both, it would simply go on.
fn leaves_step(outer: Pad, spot: Spot, pads: [Pad]) -> Bool {
  reaches_edge = [(1, 0), (0, 1), (-1, 0), (0, -1)].any(((east, north)) => {
    next = Point { x: spot.center.x + east * spot.width, y: spot.center.y + north * spot.width }
    not outer.covers(next) and is_regraded(outer, pads, outer.nearest(next))
  })

  beyond = spot.ground + spot.fill - spot.cut
  reaches_edge
    and (beyond - spot.finished).abs() >= least_clash
    and not is_nested(outer, pads, spot.center)
}

// Whether less fill is placed, or less cut is dug, than is wanted.
fn falls_short(change: Int, wanted: Int) -> Bool {
  (if wanted > 0 { wanted - max(change, 0) } else { min(change, 0) - wanted }) >= least_clash
}

// The fill (positive) or cut (negative) that takes the outer pad to the inner one or its slope.
fn lift(inner: Pad, outer: Pad, point: Point) -> Int {
  level = outer.level_at(point)
  regraded(level, inner, outer, point) - level
}

// Whether the pad is inside one that covers the point.
fn is_nested(pad: Pad, pads: [Pad], point: Point) -> Bool {
  pads.any(outer => pad.is_inside(outer) and outer.covers(point))
}

// Whether `outer` is the innermost such pad.
fn rests_on(pad: Pad, outer: Pad, pads: [Pad], point: Point) -> Bool {
  pad.is_inside(outer)
    and outer.covers(point)
    and not pads.any(
      other => pad.is_inside(other) and other.is_inside(outer) and other.covers(point)
    )
}

// Whether the pad covers the point, and one inside it changes its surface there.
fn is_regraded(pad: Pad, pads: [Pad], point: Point) -> Bool {
  pad.covers(point)
    and pads.any(inner => inner.is_inside(pad) and lift(inner, pad, point).abs() >= least_clash)
}
