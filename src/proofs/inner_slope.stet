// How an inner pad's slopes change when it or the outer pad is raised.
part of inner_slope

// The outer pad may rise too, so long as the inner one keeps up with it.
pub proof fn raising_the_inner_pad_lifts_its_slopes(
  inner: Pad,
  height: Elevation,
  outer: Pad,
  outer_height: Elevation,
  point: Point,
  z: Int,
) {
  require 0 <= outer_height - outer.height <= height - inner.height

  (raised, lot) = (Pad { ..inner, height }, Pad { ..outer, height: outer_height })
  claim if fills_to(inner, outer, point, z) { fills_to(raised, lot, point, z) }
  claim if cuts_below(raised, lot, point, z) { cuts_below(inner, outer, point, z) }

  prove if has_endless(:fill, inner, outer) { has_endless(:fill, raised, lot) }
  prove if has_endless(:cut, raised, lot) { has_endless(:cut, inner, outer) }
}

pub proof fn steady_slopes_stay(inner: Pad, outer: Pad, height: Elevation, point: Point, z: Int) {
  require is_steady(inner, outer, outer.height, height)

  moved = Pad { ..outer, height }
  claim fills_to(inner, outer, point, z) == fills_to(inner, moved, point, z)
  claim cuts_below(inner, outer, point, z) == cuts_below(inner, moved, point, z)

  prove has_endless(:fill, inner, outer) == has_endless(:fill, inner, moved)
  prove has_endless(:cut, inner, outer) == has_endless(:cut, inner, moved)
}

// A slope that has gone doesn't come back higher up, so a steady stretch is steady throughout.
pub proof fn is_steady_within(
  inner: Pad,
  outer: Pad,
  from: Elevation,
  to: Elevation,
  low: Elevation,
  high: Elevation,
) {
  require from <= low <= high <= to, is_steady(inner, outer, from, to)
  claim is_steady(inner, Pad { ..outer, height: low }, low, high)

  endless_slopes_are_ordered(inner, outer, from, low)
  endless_slopes_are_ordered(inner, outer, low, high)
  endless_slopes_are_ordered(inner, outer, high, to)
}

proof fn endless_slopes_are_ordered(inner: Pad, outer: Pad, low: Elevation, high: Elevation) {
  require low <= high

  (lower, higher) = (Pad { ..outer, height: low }, Pad { ..outer, height: high })
  claim if has_endless(:fill, inner, higher) { has_endless(:fill, inner, lower) }
  claim if has_endless(:cut, inner, lower) { has_endless(:cut, inner, higher) }
}

pub proof fn no_slope_is_absent(inner: Pad, outer: Pad, point: Point) {
  require is_gentle(outer, inner.side_slope)

  (level, rise) = (inner.level_near(point), inner.rise_to(point))
  claim fills_to(inner, outer, point, level - rise)
    and cuts_below(inner, outer, point, level + rise + 1)

  start = inner.nearest(point)
  tilts_fall_no_faster(
    outer.tilt_east,
    outer.tilt_north,
    inner.side_slope,
    point.x - start.x,
    point.y - start.y,
  )
}

// This is the Cauchy-Schwarz inequality.
proof fn tilts_fall_no_faster(a: Int, b: Int, slope: Int, east: Int, north: Int) {
  require (a * a + b * b) * slope * slope <= 100_000 * 100_000

  (along, across, squared) =
    (east * a + north * b, east * b - north * a, east * east + north * north)
  claim (along * slope) * (along * slope) <= squared * 100_000 * 100_000

  prove along * along + across * across == squared * (a * a + b * b)

  // A square is never negative.
  prove along * along <= squared * (a * a + b * b)

  // Scale both sides by the slope.
  prove along * along * (slope * slope) <= squared * (a * a + b * b) * (slope * slope)

  // The tilts are no steeper than the slope, which bounds the right side.
  prove squared * ((a * a + b * b) * slope * slope) <= squared * (100_000 * 100_000)
}
