// One inner pad's side slopes, as they run over an outer pad.
//
// Where the outer pad falls faster than a fill slope does, that slope never meets it, and is only
// there if it starts above it. Otherwise it would begin again beyond where the cut has met the
// outer pad. The same goes for a cut slope where the outer pad climbs.
part proofs/inner_slope

import ./measure { Elevation, Point, max_elevation }
import ./pad { Pad, SideSlope, Tilt }

table Earth | sign: Int {
  fill      | 1
  cut       | -1
}

const corners = [(1, 1), (1, -1), (-1, 1), (-1, -1)]

// Returns `level` once it's been filled up or cut down to the inner pad or its slope.
pub fn regraded(level: Int, inner: Pad, outer: Pad, point: Point) -> Int {
  claim every z: Int {
    (z <= result)
      == ((z <= level or fills_to(inner, outer, point, z))
        and not cuts_below(inner, outer, point, z))
  }

  after_cut(after_fill(level, inner, outer, point), inner, outer, point)
}

pub fn after_fill(level: Int, inner: Pad, outer: Pad, point: Point) -> Int {
  claim every z: Int {
    (z <= result) == (z <= level or fills_to(inner, outer, point, z))
  }

  if not inner.may_reach(point, inner.level_at(point) - level) { return level }
  (floor, _) = inner.bounds_at(point)
  if level < floor and not is_absent(:fill, inner, outer, point) { floor } else { level }
}

pub fn after_cut(level: Int, inner: Pad, outer: Pad, point: Point) -> Int {
  claim every z: Int {
    (z <= result) == (z <= level and not cuts_below(inner, outer, point, z))
  }

  if not inner.may_reach(point, level - inner.level_at(point)) { return level }
  (_, ceiling) = inner.bounds_at(point)
  if level > ceiling and not is_absent(:cut, inner, outer, point) { ceiling } else { level }
}

// The inner pad or its fill slope is at least as high as `z` at this point.
pub spec fn fills_to(inner: Pad, outer: Pad, point: Point, z: Int) -> Bool {
  opaque
  z <= inner.level_near(point) - inner.rise_to(point)
    and if is_absent(:fill, inner, outer, point) returns absent { not absent }
}

// The inner pad or its cut slope is lower than `z` at this point.
pub spec fn cuts_below(inner: Pad, outer: Pad, point: Point, z: Int) -> Bool {
  opaque
  inner.level_near(point) + inner.rise_to(point) < z
    and if is_absent(:cut, inner, outer, point) returns absent { not absent }
}

// The outer pad is no steeper in any direction than this side slope.
pub spec fn is_gentle(outer: Pad, slope: SideSlope) -> Bool {
  (outer.tilt_east * outer.tilt_east + outer.tilt_north * outer.tilt_north) * slope * slope
    <= 100_000 * 100_000
}

fn is_absent(earth: Earth, inner: Pad, outer: Pad, point: Point) -> Bool {
  start = inner.nearest(point)
  (east, north) = (point.x - start.x, point.y - start.y)
  is_outrun(earth, inner.side_slope, outer.tilt_east, outer.tilt_north, east, north)
    and not has_endless(earth, inner, outer)
}

// Whether a slope that runs in this direction gets ever further from a surface with these tilts.
fn is_outrun(
  earth: Earth,
  slope: SideSlope,
  tilt_east: Tilt,
  tilt_north: Tilt,
  east: Int,
  north: Int,
) -> Bool {
  fall = i128(-earth.sign * (east * tilt_east + north * tilt_north)) * slope
  fall > 0 and fall * fall > i128(east * east + north * north) * 100_000 * 100_000
}

// Whether such a slope starts from some corner of the inner pad. It then spreads along the outer
// pad, as it would along the ground.
fn has_endless(earth: Earth, inner: Pad, outer: Pad) -> Bool {
  corners.any(((east, north)) => {
    corner = Point {
      x: inner.x + east * (inner.width / 2),
      y: inner.y + north * (inner.length / 2),
    }

    // Of the directions that fan out from this corner, this one is outrun if any is.
    way_east = east * max(-earth.sign * east * outer.tilt_east, 0)
    way_north = north * max(-earth.sign * north * outer.tilt_north, 0)
    is_outrun(earth, inner.side_slope, outer.tilt_east, outer.tilt_north, way_east, way_north)
      and earth.sign * (inner.level_at(corner) - outer.level_at(corner)) > 0
  })
}

// Whether the inner pad has the same slopes at both of the outer pad's heights.
pub fn is_steady(inner: Pad, outer: Pad, from: Elevation, to: Elevation) -> Bool {
  Earth.all.all(earth => {
    has_endless(earth, inner, Pad { ..outer, height: from })
      == has_endless(earth, inner, Pad { ..outer, height: to })
  })
}

// How high `outer` can be raised from this height before a slope of a pad inside it comes or goes.
pub fn steady_until(outer: Pad, inside: [Pad], from: Elevation) -> Elevation {
  claim from <= result and every inner in inside { is_steady(inner, outer, from, result) }

  var low = from, high: Elevation = max_elevation
  while low < high {
    middle = high - (high - low) / 2
    if inside.all(inner => is_steady(inner, outer, from, middle)) {
      low = middle
    } else {
      high = middle - 1
    }
  }

  low
}
