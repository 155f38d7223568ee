// How the surface of a nest depends on its pads.
part of nesting

// One pad is higher in the second list, and no slope of a pad inside it has come or gone.
pub spec fn is_raised(lower: [Pad], higher: [Pad], index: Size) -> Bool {
  index < lower.size == higher.size
    and lower[index].height <= higher[index].height
    and higher == lower.with_item_at(index, Pad { ..lower[index], height: higher[index].height })
    and inner_slope.is_steady(lower[index], lower, lower[index].height, higher[index].height)
}

pub proof fn raising_lifts_the_nest(
  lower: [Pad],
  higher: [Pad],
  index: Size,
  point: Point,
  low: Int,
  high: Int,
) {
  require is_raised(lower, higher, index)
  claim if is_surface(low, lower, point) and is_surface(high, higher, point) { low <= high }

  prove every at in 0..lower.size {
    if is_graded_to(low, lower[at], lower, point) { is_graded_to(low, higher[at], higher, point) }
  } by {
    raising_lifts_a_lot(lower, higher, index, at, point, low)
  }

  prove every at in 0..lower.size {
    is_exposed(lower[at], lower, point) == is_exposed(higher[at], higher, point)
  }
}

proof fn raising_lifts_a_lot(
  lower: [Pad],
  higher: [Pad],
  index: Size,
  lot: Size,
  point: Point,
  z: Int,
) {
  require is_raised(lower, higher, index), lot < lower.size
  claim if is_graded_to(z, lower[lot], lower, point) { is_graded_to(z, higher[lot], higher, point) }

  (outer, raised) = (lower[lot], higher[lot])
  prove every at in 0..lower.size {
    if lower[at].is_inside(outer) {
      (if fills_to(lower[at], outer, point, z) { fills_to(higher[at], raised, point, z) })
        and if cuts_below(higher[at], raised, point, z) { cuts_below(lower[at], outer, point, z) }
    }
  } by {
    if lot == index {
      inner_slope.steady_slopes_stay(lower[at], outer, raised.height, lower, point, z)
    } else {
      inner_slope.raising_the_inner_pad_lifts_its_slopes(
        lower[at],
        higher[at].height,
        outer,
        point,
        z,
      )
    }
  }

  prove every at in 0..lower.size {
    if is_uncut(z, lower[at], outer, lower, point) {
      is_uncut(z, higher[at], raised, higher, point)
    }
  }
}

pub proof fn same_pads_have_one_surface(pads: [Pad], others: [Pad], point: Point, a: Int, b: Int) {
  require every pad in pads { others.has(pad) }, every pad in others { pads.has(pad) }
  claim if is_surface(a, pads, point) and is_surface(b, others, point) { a == b }

  prove every pad in pads {
    is_exposed(pad, pads, point) == is_exposed(pad, others, point)
  }

  prove every pad in pads {
    (if is_graded_to(a, pad, pads, point) { is_graded_to(a, pad, others, point) })
      and if is_graded_to(b, pad, others, point) { is_graded_to(b, pad, pads, point) }
  } by {
    same_pads_grade_alike(pads, others, pad, point, a)
  }
}

proof fn same_pads_grade_alike(pads: [Pad], others: [Pad], outer: Pad, point: Point, z: Int) {
  require every pad in pads { others.has(pad) }, every pad in others { pads.has(pad) }
  claim if is_graded_to(z, outer, pads, point) { is_graded_to(z, outer, others, point) }

  prove every pad in pads {
    if is_filled_to(z, pad, outer, pads, point) { is_filled_to(z, pad, outer, others, point) }
  }
}

proof fn the_innermost_pad_decides(pad: Pad, pads: [Pad], point: Point, surface: Int, z: Int) {
  require is_surface(surface, pads, point), is_innermost(pad, pads, point)
  claim if Int.min_value() <= z < Int.max_value()
      and is_graded_to(z, pad, pads, point)
      and not is_graded_to(z + 1, pad, pads, point) {
    surface == z
  }

  prove every other in pads { is_exposed(other, pads, point) == (other == pad) }
}

proof fn a_lot_stops_at_one_pad(outer: Pad, pads: [Pad], point: Point, z: Int) {
  require pads.has(outer)
  claim if outer.covers(point)
      and is_graded_to(z, outer, pads, point)
      and not is_graded_to(z + 1, outer, pads, point) {
    any pad in pads { (z - pad.level_near(point)).abs() == pad.rise_to(point) }
  }

  prove every pad in pads {
    (if fills_to(pad, outer, point, z) and not fills_to(pad, outer, point, z + 1) {
      (z - pad.level_near(point)).abs() == pad.rise_to(point)
    })
      and if cuts_below(pad, outer, point, z + 1) and not cuts_below(pad, outer, point, z) {
        (z - pad.level_near(point)).abs() == pad.rise_to(point)
      }
  }
}
