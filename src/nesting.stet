// The finished surface where pads lie inside other pads.
//
// An inner pad is graded into the outer pad's surface, and not into the ground. The search for a
// balance needs that surface never to fall when a pad is raised. So slopes that conflict can't
// offset each other as they do on the ground, where raising the outer pad would deepen the cut.
part proofs/nesting

import ./inner_slope { cuts_below, fills_to, regraded }
import ./measure { Point }
import ./pad { Pad }

// The finished elevation, or none if no pad covers the point. A pad gives way to those inside it,
// and of the rest the lowest wins.
pub fn surface_at(pads: [Pad], point: Point) -> Int? {
  claim (result is none) == every pad in pads { not is_exposed(pad, pads, point) }
  claim if result is some(surface) { is_surface(surface, pads, point) }

  var lowest: Int? = none
  for at, pad in pads {
    invariant every z: Int {
      (lowest is not some(low) or z <= low) == every done in pads[..at] {
        if is_exposed(done, pads, point) { is_graded_to(z, done, pads, point) }
      }
    }

    if is_exposed(pad, pads, point) {
      surface = graded(pad, pads, point)
      lowest = min(lowest else surface, surface)
    }
  }

  lowest
}

pub spec fn is_surface(z: Int, pads: [Pad], point: Point) -> Bool {
  opaque
  Int.min_value() <= z <= Int.max_value()
    and every other: Int { reaches(other, pads, point) == (other <= z) }
}

// Every pad that shows at this point is at least as high as `z`.
spec fn reaches(z: Int, pads: [Pad], point: Point) -> Bool {
  every pad in pads {
    if is_exposed(pad, pads, point) { is_graded_to(z, pad, pads, point) }
  }
}

// The outer pad, or the fill slope of one inside it, is at least as high as `z` and isn't cut
// lower.
spec fn is_graded_to(z: Int, outer: Pad, pads: [Pad], point: Point) -> Bool {
  opaque
  (z <= outer.level_near(point) and is_uncut(z, outer, outer, pads, point))
    or any inner in pads { is_filled_to(z, inner, outer, pads, point) }
}

spec fn is_filled_to(z: Int, inner: Pad, outer: Pad, pads: [Pad], point: Point) -> Bool {
  inner.is_inside(outer)
    and fills_to(inner, outer, point, z)
    and is_uncut(z, inner, outer, pads, point)
}

spec fn is_uncut(z: Int, owner: Pad, outer: Pad, pads: [Pad], point: Point) -> Bool {
  every inner in pads {
    if inner.is_inside(outer) and prevails(inner, owner) { not cuts_below(inner, outer, point, z) }
  }
}

fn is_exposed(pad: Pad, pads: [Pad], point: Point) -> Bool {
  pad.covers(point) and not pads.any(inner => inner.is_inside(pad) and inner.covers(point))
}

// The outer pad's surface once the slopes of those inside it are built.
fn graded(outer: Pad, pads: [Pad], point: Point) -> Int {
  claim every z: Int { (z <= result) == is_graded_to(z, outer, pads, point) }

  var surface = cut_down(outer.level_at(point), outer, outer, pads, point)
  for at, inner in pads {
    invariant every z: Int {
      (z <= surface)
        == ((z <= outer.level_near(point) and is_uncut(z, outer, outer, pads, point))
          or any done in pads[..at] { is_filled_to(z, done, outer, pads, point) })
    }

    if not inner.is_inside(outer) { continue }
    filled = regraded(surface, inner, outer, point)
    if filled > surface {
      surface = max(surface, cut_down(filled, inner, outer, pads, point))
    }
  }

  surface
}

// Lowers `level`, which is that of `owner` or its fill slope, to the cut slopes that prevail over
// it.
fn cut_down(level: Int, owner: Pad, outer: Pad, pads: [Pad], point: Point) -> Int {
  claim every z: Int {
    (z <= result) == (z <= level and is_uncut(z, owner, outer, pads, point))
  }

  var lowest = level
  for inner in pads {
    if inner.is_inside(outer) and prevails(inner, owner) {
      lowest = min(lowest, regraded(lowest, inner, outer, point))
    }
  }

  lowest
}

// Whether the slope that climbs from one pad is built where it conflicts with the slope that falls
// from another. If the flatter could win, it would still do so far beyond where it met the surface.
fn prevails(cut: Pad, filled: Pad) -> Bool {
  cut.is_inside(filled) or (not filled.is_inside(cut) and cut.side_slope <= filled.side_slope)
}

// The pad covers the point, and any other that does is around it.
spec fn is_innermost(pad: Pad, pads: [Pad], point: Point) -> Bool {
  pads.has(pad) and pad.covers(point) and every other in pads {
    if other.covers(point) { other == pad or pad.is_inside(other) }
  }
}

// No slope of a pad inside `outer` needs more fill or more cut than `z` gives it.
spec fn suits_inner_pads(z: Int, outer: Pad, pads: [Pad], point: Point) -> Bool {
  every inner in pads {
    if inner.is_inside(outer) { (z - inner.level_near(point)).abs() <= inner.rise_to(point) }
  }
}

// A pad is built at its own height and tilt, whatever is around it, wherever the slopes of those
// inside it have met it.
pub proof fn the_innermost_pad_is_built(pad: Pad, pads: [Pad], point: Point, surface: Int) {
  require is_surface(surface, pads, point), is_innermost(pad, pads, point)
  claim if suits_inner_pads(pad.level_near(point), pad, pads, point) {
    surface == pad.level_near(point)
  }

  the_innermost_pad_decides(pad, pads, point, surface, pad.level_near(point))
}

// Until it meets the outer pad, an inner pad's slope is built unless another's asks for more, or
// conflicts with it.
pub proof fn an_inner_slope_is_built(
  inner: Pad,
  outer: Pad,
  pads: [Pad],
  point: Point,
  surface: Int,
) {
  require is_surface(surface, pads, point), is_innermost(outer, pads, point)
  require pads.has(inner), inner.is_inside(outer), inner_slope.is_gentle(outer, inner.side_slope)

  (level, rise) = (inner.level_near(point), inner.rise_to(point))
  slope = max(level - rise, min(outer.level_near(point), level + rise))
  claim if suits_inner_pads(slope, outer, pads, point) { surface == slope }

  inner_slope.no_slope_is_absent(inner, outer, point)
  the_innermost_pad_decides(outer, pads, point, surface, slope)
}

// Earth counts once: the surface is that of one pad or one side slope, and never a sum of them.
pub proof fn the_surface_is_one_pads(pads: [Pad], point: Point, surface: Int) {
  require is_surface(surface, pads, point), surface < Int.max_value()
  claim any pad in pads {
    (surface - pad.level_near(point)).abs() == pad.rise_to(point)
  }

  prove reaches(surface, pads, point) and not reaches(surface + 1, pads, point)
  prove every outer in pads {
    if outer.covers(point)
        and is_graded_to(surface, outer, pads, point)
        and not is_graded_to(surface + 1, outer, pads, point) {
      any pad in pads {
        (surface - pad.level_near(point)).abs() == pad.rise_to(point)
      }
    }
  } by {
    a_lot_stops_at_one_pad(outer, pads, point, surface)
  }
}
