// The finished surface where pads lie inside other pads.
//
// An inner pad is graded into the outer pad's surface, and not into the ground. The search for a
// balance needs that surface never to fall when a pad is raised. So slopes that conflict can't
// offset each other as they do on the ground, where raising the outer pad would deepen the cut.
part proofs/nesting

import ./inner_slope { after_cut, after_fill, cuts_below, fills_to }
import ./measure { Elevation, Point }
import ./pad { Pad }
import ./steepening { steepened }

// A pad and any that are inside it, however deep.
pub data Nest {
  outer: Pad,
  inner: List<Pad>,  // With the side slopes that they have on the outer pad.
  on_ground: Pad,    // The outer pad, with the side slope that it has on the ground.
}

// Returns a nest for each pad. They're worked out once, and not for each cell.
pub fn nests_of(pads: [Pad]) -> List<Nest> {
  claim result.size == pads.size and every at, pad in pads { result[at].is_of(pad, pads) }

  pads.map(pad => Nest.of(pad, pads))
}

pub fn Nest.of(outer: Pad, pads: [Pad]) -> Nest {
  claim result.is_of(outer, pads)

  inner = pads.filter(pad => pad.is_inside(outer)).map(pad => steepened(pad, pads, outer))
  Nest { outer, inner, on_ground: steepened(outer, pads) }
}

// The nest has each pad that's inside `outer`, and no other.
pub spec fn Nest.is_of(self, outer: Pad, pads: [Pad]) -> Bool {
  @outer == outer
    and @on_ground == steepened(outer, pads)
    and (every pad in pads {
      if pad.is_inside(outer) { @inner.has(steepened(pad, pads, outer)) }
    })
    and every inner in @inner {
      any pad in pads {
        pad.is_inside(outer) and inner == steepened(pad, pads, outer)
      }
    }
}

// The finished elevation, or none if no pad covers the point. A pad gives way to those inside it,
// and of the rest the lowest wins.
pub fn surface_at(nests: [Nest], point: Point) -> Int? {
  claim (result is none) == every nest in nests { not nest.is_exposed(point) }
  claim if result is some(surface) { is_surface(surface, nests, point) }

  var lowest: Int? = none
  for at, nest in nests {
    invariant every z: Int {
      (lowest is not some(low) or z <= low) == every done in nests[..at] {
        if done.is_exposed(point) { is_graded_to(z, done, point) }
      }
    }

    if nest.is_exposed(point) {
      surface = nest.graded(point)
      lowest = min(lowest else surface, surface)
    }
  }

  lowest
}

pub spec fn is_surface_of(z: Int, pads: [Pad], point: Point) -> Bool {
  nests_of(pads) returns _ and is_surface(z, nests_of(pads), point)
}

pub spec fn is_surface(z: Int, nests: [Nest], point: Point) -> Bool {
  opaque
  Int.min_value() <= z <= Int.max_value()
    and every other: Int { reaches(other, nests, point) == (other <= z) }
}

// Every pad that shows at this point is at least as high as `z`.
spec fn reaches(z: Int, nests: [Nest], point: Point) -> Bool {
  every nest in nests {
    if nest.is_exposed(point) { is_graded_to(z, nest, point) }
  }
}

// The outer pad, or the fill slope of one inside it, is at least as high as `z` and isn't cut
// lower.
spec fn is_graded_to(z: Int, nest: Nest, point: Point) -> Bool {
  opaque
  (z <= nest.outer.level_near(point) and is_uncut(z, nest.outer, nest, point))
    or any inner in nest.inner { is_filled_to(z, inner, nest, point) }
}

spec fn is_filled_to(z: Int, inner: Pad, nest: Nest, point: Point) -> Bool {
  fills_to(inner, nest.outer, point, z) and is_uncut(z, inner, nest, point)
}

spec fn is_uncut(z: Int, owner: Pad, nest: Nest, point: Point) -> Bool {
  every inner in nest.inner {
    if prevails(inner, owner) { not cuts_below(inner, nest.outer, point, z) }
  }
}

// Whether the outer pad covers the point, and none of those inside it does.
pub fn Nest.is_exposed(self, point: Point) -> Bool {
  @outer.covers(point) and not @inner.any(inner => inner.covers(point))
}

// The outer pad's surface once the slopes of those inside it are built.
pub fn Nest.graded(self, point: Point) -> Int {
  claim every z: Int { (z <= result) == is_graded_to(z, self, point) }

  // No other fill can do better than the highest, unless that's cut down by a slope that spares it.
  (top, owner) = @highest_fill(point)
  (lowered, cutter) = @cut_down(top, owner, point)
  cut = cutter else return lowered
  var surface = lowered
  if not prevails(cut, @outer) {
    surface = max(surface, @cut_down(@outer.level_at(point), @outer, point).0)
  }

  for at, inner in @inner {
    invariant surface >= lowered and every z: Int {
      (z <= surface)
        == (z <= lowered
          or (z <= @outer.level_near(point) and is_uncut(z, @outer, self, point))
          or any done in @inner[..at] { is_filled_to(z, done, self, point) })
    }

    if prevails(cut, inner) { continue }
    filled = after_fill(surface, inner, @outer, point)
    if filled > surface { surface = max(surface, @cut_down(filled, inner, point).0) }
  }

  surface
}

// The highest of the outer pad and the fill slopes on it, and whose that is.
fn Nest.highest_fill(self, point: Point) -> (Int, Pad) {
  claim every z: Int {
    (z <= result.0)
      == (z <= @outer.level_near(point)
        or any inner in @inner { fills_to(inner, @outer, point, z) })
  }

  claim result == (@outer.level_near(point), @outer)
    or (@inner.has(result.1) and every z: Int {
      if z <= result.0 { fills_to(result.1, @outer, point, z) }
    })

  var highest = @outer.level_at(point), owner = @outer
  for inner in @inner {
    filled = after_fill(highest, inner, @outer, point)
    if filled > highest { (highest, owner) = (filled, inner) }
  }

  (highest, owner)
}

// Lowers `level`, which is that of `owner` or its fill slope, to the cut slopes that prevail over
// it. If any does lower it, this also returns the pad whose cut is deepest.
fn Nest.cut_down(self, level: Int, owner: Pad, point: Point) -> (Int, Pad?) {
  claim every z: Int {
    (z <= result.0) == (z <= level and is_uncut(z, owner, self, point))
  }

  claim match result.1 {
    some(cutter) => @inner.has(cutter) and every z: Int {
      if z > result.0 { cuts_below(cutter, @outer, point, z) }
    }
    none => result.0 == level
  }

  var lowest = level, cutter: Pad? = none
  for inner in @inner {
    cut = after_cut(lowest, inner, @outer, point)
    if cut < lowest and prevails(inner, owner) { (lowest, cutter) = (cut, inner) }
  }

  (lowest, cutter)
}

// Whether the slope that climbs from one pad is built where it conflicts with the slope that falls
// from another. If the flatter could win, it would still do so far beyond where it met the surface.
fn prevails(cut: Pad, filled: Pad) -> Bool {
  cut.is_inside(filled) or (not filled.is_inside(cut) and cut.side_slope <= filled.side_slope)
}

// The pad covers the point, and any other that does is around it. Where pads partly overlap,
// several may be innermost, and then none of them is the only one.
spec fn is_only_innermost(pad: Pad, pads: [Pad], point: Point) -> Bool {
  pads.has(pad) and pad.covers(point) and every other in pads {
    if other.covers(point) { other == pad or pad.is_inside(other) }
  }
}

// No slope that a pad inside `outer` has on it needs more fill or more cut than `z` gives it.
spec fn suits_inner_pads(z: Int, outer: Pad, pads: [Pad], point: Point) -> Bool {
  every inner in pads {
    if inner.is_inside(outer) {
      (z - inner.level_near(point)).abs() <= steepened(inner, pads, outer).rise_to(point)
    }
  }
}

// A pad is built at its own height and tilt, whatever is around it, wherever the slopes of those
// inside it have met it.
pub proof fn the_innermost_pad_is_built(pad: Pad, pads: [Pad], point: Point, surface: Int) {
  require is_surface_of(surface, pads, point), is_only_innermost(pad, pads, point)
  claim if suits_inner_pads(pad.level_near(point), pad, pads, point) {
    surface == pad.level_near(point)
  }

  the_innermost_pad_decides(pad, pads, point, surface, pad.level_near(point))
}

// Until it meets the outer pad, the slope that an inner pad has there is built unless another's
// asks for more, or conflicts with it.
pub proof fn an_inner_slope_is_built(
  inner: Pad,
  outer: Pad,
  pads: [Pad],
  point: Point,
  surface: Int,
) {
  require is_surface_of(surface, pads, point), is_only_innermost(outer, pads, point)
  require pads.has(inner), inner.is_inside(outer)
  require inner_slope.is_gentle(outer, steepened(inner, pads, outer).side_slope)

  built = steepened(inner, pads, outer)
  (level, rise) = (built.level_near(point), built.rise_to(point))
  slope = max(level - rise, min(outer.level_near(point), level + rise))
  claim if suits_inner_pads(slope, outer, pads, point) { surface == slope }

  prove every nest in nests_of(pads) {
    if nest.is_of(outer, pads) and suits_inner_pads(slope, outer, pads, point) {
      is_graded_to(slope, nest, point) and not is_graded_to(slope + 1, nest, point)
    }
  } by {
    a_suiting_slope_is_the_surface(built, nest, pads, point, slope)
  }

  the_innermost_pad_decides(outer, pads, point, surface, slope)
}

// `z` is on a pad that covers the point, or on the slope that one inside it has there.
spec fn is_one_pads(z: Int, pads: [Pad], point: Point) -> Bool {
  any outer in pads {
    outer.covers(point)
      and (z == outer.level_near(point) or any inner in pads {
        inner.is_inside(outer)
          and (z - inner.level_near(point)).abs() == steepened(inner, pads, outer).rise_to(point)
      })
  }
}

// Earth counts once: the surface is that of one pad or one side slope, and never a sum of them.
pub proof fn the_surface_is_one_pads(pads: [Pad], point: Point, surface: Int) {
  require is_surface_of(surface, pads, point), surface < Int.max_value()
  claim is_one_pads(surface, pads, point)

  nests = nests_of(pads)
  prove reaches(surface, nests, point) and not reaches(surface + 1, nests, point)
  prove every at, nest in nests {
    if nest.outer.covers(point)
        and is_graded_to(surface, nest, point)
        and not is_graded_to(surface + 1, nest, point) {
      is_one_pads(surface, pads, point)
    }
  } by {
    prove nest.is_of(pads[at], pads)
    a_lot_stops_at_one_pad(nest, pads, point, surface)
  }
}
