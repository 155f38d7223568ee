// The finished surface where pads lie inside other pads.
//
// An inner pad is graded into the outer pad's surface, and not into the ground. The search for a
// balance needs that surface never to fall when a pad is raised. So slopes that conflict can't
// offset each other as they do on the ground, where raising the outer pad would deepen the cut.
import ./inner_slope { regraded }
import ./measure { Point }
import ./pad { Pad }

// The pads that have another inside them.
pub fn outer_pads(pads: [Pad]) -> List<Pad> {
  pads.filter(outer => pads.any(inner => inner.is_inside(outer)))
}

// The finished elevation, or none if no pad covers the point. A pad gives way to those inside it,
// and of the rest the lowest wins.
pub fn surface_at(pads: [Pad], point: Point) -> Int? {
  var lowest: Int? = none
  for pad in pads {
    if is_exposed(pad, pads, point) {
      surface = graded(pad, pads, point)
      lowest = min(lowest else surface, surface)
    }
  }

  lowest
}

fn is_exposed(pad: Pad, pads: [Pad], point: Point) -> Bool {
  pad.covers(point) and not pads.any(inner => inner.is_inside(pad) and inner.covers(point))
}

// The outer pad's surface once the slopes of those inside it are built.
fn graded(outer: Pad, pads: [Pad], point: Point) -> Int {
  var surface = cut_down(outer.level_at(point), outer, outer, pads, point)
  for inner in pads {
    if not inner.is_inside(outer) { continue }
    filled = regraded(surface, inner, outer, point)
    if filled > surface {
      surface = max(surface, cut_down(filled, inner, outer, pads, point))
    }
  }

  surface
}

// Lowers `level`, which is that of `owner` or its fill slope, to the cut slopes that prevail over
// it.
fn cut_down(level: Int, owner: Pad, outer: Pad, pads: [Pad], point: Point) -> Int {
  var lowest = level
  for inner in pads {
    if inner.is_inside(outer) and prevails(inner, owner) {
      lowest = min(lowest, regraded(lowest, inner, outer, point))
    }
  }

  lowest
}

// Whether the slope that climbs from one pad is built where it conflicts with the slope that falls
// from another. If the flatter could win, it would still do so far beyond where it met the surface.
fn prevails(cut: Pad, filled: Pad) -> Bool {
  cut.is_inside(filled) or (not filled.is_inside(cut) and cut.side_slope <= filled.side_slope)
}
