// How the surface of a nest depends on its pads.
part of nesting

// No slope of a pad inside this one comes or goes between two of its heights.
pub spec fn stays_steady(pads: [Pad], index: Size, from: Elevation, to: Elevation) -> Bool {
  index < pads.size and every pad in pads {
    if pad.is_inside(pads[index]) {
      inner_slope.is_steady(steepened(pad, pads, pads[index]), pads[index], from, to)
    }
  }
}

// No pad is lower in the second list, and each inner pad keeps its slopes on those around it.
pub spec fn is_raised(lower: [Pad], higher: [Pad]) -> Bool {
  steepening.is_moved(lower, higher) and every lot in 0..lower.size {
    lower[lot].height <= higher[lot].height and every at in 0..lower.size {
      if lower[at].is_inside(lower[lot]) { keeps_slopes(lower, higher, at, lot) }
    }
  }
}

// Either the inner pad has risen as far as its lot, or it has stayed put and none of its slopes has
// come or gone.
pub spec fn keeps_slopes(lower: [Pad], higher: [Pad], at: Int, lot: Int) -> Bool {
  (some(inner), some(outer)) = (lower.get(at), lower.get(lot)) else return false
  (some(inner_after), some(outer_after)) = (higher.get(at), higher.get(lot)) else return false
  inner_after.height - inner.height >= outer_after.height - outer.height
    or (inner_after.height == inner.height
      and inner_slope.is_steady(
        steepened(inner, lower, outer),
        outer,
        outer.height,
        outer_after.height,
      ))
}

pub proof fn stays_steady_within(
  pads: [Pad],
  moved: [Pad],
  index: Size,
  from: Elevation,
  to: Elevation,
  high: Elevation,
) {
  require steepening.is_moved(pads, moved), stays_steady(pads, index, from, to)
  require every at in 0..pads.size { at == index or moved[at] == pads[at] }
  require from <= moved[index].height <= high <= to
  claim stays_steady(moved, index, moved[index].height, high)

  prove every at in 0..pads.size {
    if moved[at].is_inside(moved[index]) {
      inner_slope.is_steady(
        steepened(moved[at], moved, moved[index]),
        moved[index],
        moved[index].height,
        high,
      )
    }
  } by {
    inner_slope.is_steady_within(
      steepened(pads[at], pads, pads[index]),
      pads[index],
      from,
      to,
      moved[index].height,
      high,
    )
  }
}

pub proof fn raising_lifts_the_nest(
  lower: [Pad],
  higher: [Pad],
  point: Point,
  low: Int,
  high: Int,
) {
  require is_raised(lower, higher)
  claim if is_surface_of(low, lower, point) and is_surface_of(high, higher, point) { low <= high }

  if is_surface_of(low, lower, point) and is_surface_of(high, higher, point) {
    (before, after) = (nests_of(lower), nests_of(higher))
    prove every at in 0..lower.size {
      before[at].is_exposed(point) == after[at].is_exposed(point)
        and if is_graded_to(low, before[at], point) { is_graded_to(low, after[at], point) }
    } by {
      raising_lifts_a_lot(lower, higher, at, before[at], after[at], point, low)
      a_lifted_nest_is_no_lower(before[at], after[at], point, low)
    }
  }
}

// It's the same pad in both nests, and in the second its slopes fill as high and cut no lower.
spec fn is_lifted(low: Pad, high: Pad, before: Nest, after: Nest, point: Point, z: Int) -> Bool {
  high == Pad { ..low, height: high.height }
    and (if fills_to(low, before.outer, point, z) { fills_to(high, after.outer, point, z) })
    and if cuts_below(high, after.outer, point, z) { cuts_below(low, before.outer, point, z) }
}

spec fn is_nest_lifted(before: Nest, after: Nest, point: Point, z: Int) -> Bool {
  after.outer == Pad { ..before.outer, height: after.outer.height }
    and before.outer.height <= after.outer.height
    and (every low in before.inner {
      any high in after.inner { is_lifted(low, high, before, after, point, z) }
    })
    and every high in after.inner {
      any low in before.inner { is_lifted(low, high, before, after, point, z) }
    }
}

proof fn raising_lifts_a_lot(
  lower: [Pad],
  higher: [Pad],
  lot: Size,
  before: Nest,
  after: Nest,
  point: Point,
  z: Int,
) {
  require is_raised(lower, higher), lot < lower.size
  require before.is_of(lower[lot], lower), after.is_of(higher[lot], higher)
  claim is_nest_lifted(before, after, point, z)

  prove every at in 0..lower.size {
    lower[at].is_inside(lower[lot]) == higher[at].is_inside(higher[lot])
  }

  prove every at in 0..lower.size {
    if lower[at].is_inside(lower[lot]) {
      is_lifted(
        steepened(lower[at], lower, lower[lot]),
        steepened(higher[at], higher, higher[lot]),
        before,
        after,
        point,
        z,
      )
    }
  } by {
    // The inner pad is as steep on its lot as it was.
    steepening.heights_are_ignored_on_a_lot(lower, higher, at, lot)
    inner = steepened(lower[at], lower, lower[lot])
    if higher[at].height - lower[at].height < higher[lot].height - lower[lot].height {
      inner_slope.steady_slopes_stay(inner, lower[lot], higher[lot].height, point, z)
    } else {
      inner_slope.raising_the_inner_pad_lifts_its_slopes(
        inner,
        higher[at].height,
        lower[lot],
        higher[lot].height,
        point,
        z,
      )
    }
  }
}

proof fn a_lifted_nest_is_no_lower(before: Nest, after: Nest, point: Point, z: Int) {
  require is_nest_lifted(before, after, point, z)
  claim before.is_exposed(point) == after.is_exposed(point)
  claim if is_graded_to(z, before, point) { is_graded_to(z, after, point) }

  prove every low in before.inner {
    every high in after.inner {
      if is_lifted(low, high, before, after, point, z) and is_uncut(z, low, before, point) {
        is_uncut(z, high, after, point)
      }
    }
  }
}

// The same nest, but for the order of its inner pads and any repeats.
pub spec fn Nest.is_like(self, other: Nest) -> Bool {
  @outer == other.outer
    and @on_ground == other.on_ground
    and steepening.are_same(@inner, other.inner)
}

pub spec fn are_alike(nests: [Nest], others: [Nest]) -> Bool {
  (every nest in nests {
    any other in others { nest.is_like(other) }
  })
    and every other in others {
      any nest in nests { nest.is_like(other) }
    }
}

pub proof fn same_pads_nest_alike(pads: [Pad], others: [Pad]) {
  require steepening.are_same(pads, others)
  claim if nests_of(pads) returns a and nests_of(others) returns b { are_alike(a, b) }

  if nests_of(pads) returns a and nests_of(others) returns b {
    prove every at in 0..pads.size {
      every other in 0..others.size {
        if pads[at] == others[other] { a[at].is_like(b[other]) }
      }
    } by {
      same_pads_make_one_nest(pads[at], pads, others, a[at], b[other])
    }
  }
}

proof fn same_pads_make_one_nest(outer: Pad, pads: [Pad], others: [Pad], a: Nest, b: Nest) {
  require steepening.are_same(pads, others), a.is_of(outer, pads), b.is_of(outer, others)
  claim a.is_like(b)

  steepening.order_is_ignored(outer, pads, others, none)
}

pub proof fn same_pads_have_one_surface(pads: [Pad], others: [Pad], point: Point, a: Int, b: Int) {
  require steepening.are_same(pads, others)
  claim if is_surface_of(a, pads, point) and is_surface_of(b, others, point) { a == b }

  same_pads_nest_alike(pads, others)
  if is_surface_of(a, pads, point) and is_surface_of(b, others, point) {
    like_nests_reach_alike(nests_of(pads), nests_of(others), point, a)
  }
}

pub proof fn like_nests_have_one_surface(nests: [Nest], others: [Nest], point: Point) {
  require are_alike(nests, others)
  claim if surface_at(nests, point) returns some(a) and surface_at(others, point) returns some(b) {
    a == b
  }

  if surface_at(nests, point) returns some(a) and surface_at(others, point) returns some(b) {
    like_nests_reach_alike(nests, others, point, a)
    like_nests_reach_alike(nests, others, point, b)
  }
}

proof fn like_nests_reach_alike(nests: [Nest], others: [Nest], point: Point, z: Int) {
  require are_alike(nests, others)
  claim reaches(z, nests, point) == reaches(z, others, point)

  prove every nest in nests {
    every other in others {
      if nest.is_like(other) {
        nest.is_exposed(point) == other.is_exposed(point)
          and is_graded_to(z, nest, point) == is_graded_to(z, other, point)
      }
    }
  } by {
    like_nests_reach(other, nest, point, z)
  }
}

proof fn like_nests_reach(nest: Nest, other: Nest, point: Point, z: Int) {
  require nest.is_like(other)
  claim if is_graded_to(z, nest, point) { is_graded_to(z, other, point) }

  prove every pad in nest.inner {
    if is_filled_to(z, pad, nest, point) { is_filled_to(z, pad, other, point) }
  }
}

pub proof fn like_nests_grade_alike(nest: Nest, other: Nest, point: Point) {
  require nest.is_like(other)
  claim if nest.graded(point) returns a and other.graded(point) returns b { a == b }

  if nest.graded(point) returns a and other.graded(point) returns b {
    like_nests_reach(nest, other, point, a)
    like_nests_reach(other, nest, point, b)
  }
}

// A nest shows wherever its pad does, since steepening moves no pad's edges.
pub proof fn a_nest_shows_with_its_pad(nest: Nest, pads: [Pad], point: Point) {
  require nest.is_of(nest.outer, pads)
  claim nest.is_exposed(point)
    == (nest.outer.covers(point) and every pad in pads {
      if pad.is_inside(nest.outer) { not pad.covers(point) }
    })
}

// Only the innermost pad's nest shows, so the surface is at least `z` just if that nest is.
proof fn the_innermost_pad_decides(pad: Pad, pads: [Pad], point: Point, surface: Int, z: Int) {
  require is_surface_of(surface, pads, point), is_only_innermost(pad, pads, point)
  claim if Int.min_value() <= z < Int.max_value() and every nest in nests_of(pads) {
    if nest.is_of(pad, pads) {
      is_graded_to(z, nest, point) and not is_graded_to(z + 1, nest, point)
    }
  } {
    surface == z
  }

  nests = nests_of(pads)
  prove every at in 0..pads.size { nests[at].is_exposed(point) == (pads[at] == pad) } by {
    // Steepening the inner pads moves none of their edges.
    a_nest_shows_with_its_pad(nests[at], pads, point)
  }
}

proof fn a_suiting_slope_is_the_surface(built: Pad, nest: Nest, pads: [Pad], point: Point, z: Int) {
  require nest.is_of(nest.outer, pads), nest.inner.has(built)
  require suits_inner_pads(z, nest.outer, pads, point),
    inner_slope.is_gentle(nest.outer, built.side_slope)

  (level, rise) = (built.level_near(point), built.rise_to(point))
  claim if z == max(level - rise, min(nest.outer.level_near(point), level + rise)) {
    is_graded_to(z, nest, point) and not is_graded_to(z + 1, nest, point)
  }

  inner_slope.no_slope_is_absent(built, nest.outer, point)
  prove every inner in nest.inner {
    not cuts_below(inner, nest.outer, point, z) and not fills_to(inner, nest.outer, point, z + 1)
  }
}

proof fn a_lot_stops_at_one_pad(nest: Nest, pads: [Pad], point: Point, z: Int) {
  require pads.has(nest.outer), nest.is_of(nest.outer, pads)
  claim if nest.outer.covers(point)
      and is_graded_to(z, nest, point)
      and not is_graded_to(z + 1, nest, point) {
    is_one_pads(z, pads, point)
  }

  prove every pad in nest.inner {
    (if fills_to(pad, nest.outer, point, z) and not fills_to(pad, nest.outer, point, z + 1) {
      (z - pad.level_near(point)).abs() == pad.rise_to(point)
    })
      and if cuts_below(pad, nest.outer, point, z + 1)
          and not cuts_below(pad, nest.outer, point, z) {
            (z - pad.level_near(point)).abs() == pad.rise_to(point)
          }
  }

  prove if nest.outer.covers(point)
      and is_graded_to(z, nest, point)
      and not is_graded_to(z + 1, nest, point) {
    z == nest.outer.level_near(point)
      or any pad in nest.inner { (z - pad.level_near(point)).abs() == pad.rise_to(point) }
  }
}
