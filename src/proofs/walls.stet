// Why the order of the pads doesn't change where a wall is needed.
part of walls

spec fn is_found_in_nest(
  needs_wall: Bool,
  demand: Demand,
  cell: Size,
  survey: Survey,
  pads: [Pad],
) -> Bool {
  opaque
  Spot.of(demand, survey, cell) returns _
    and nests_of(pads) returns _
    and needs_wall_in_nest(Spot.of(demand, survey, cell), nests_of(pads)) returns _
    and needs_wall == needs_wall_in_nest(Spot.of(demand, survey, cell), nests_of(pads))
}

pub proof fn same_pads_need_the_same_walls(
  demands: [Demand],
  survey: Survey,
  pads: [Pad],
  others: [Pad],
) {
  require demands.size == survey.ground.size
  require every pad in pads { others.has(pad) }, every pad in others { pads.has(pad) }
  claim if find_walls(demands, survey, pads) returns a
      and find_walls(demands, survey, others) returns b {
    a == b
  }

  if find_walls(demands, survey, pads) returns a and find_walls(demands, survey, others) returns b {
    prove every cell in 0..a.size { a[cell] == b[cell] } by {
      same_wall_in_cell(demands[cell], cell, survey, pads, others, a[cell], b[cell])
    }
  }
}

proof fn same_wall_in_cell(
  demand: Demand,
  cell: Size,
  survey: Survey,
  pads: [Pad],
  others: [Pad],
  a: Bool,
  b: Bool,
) {
  require every pad in pads { others.has(pad) }, every pad in others { pads.has(pad) }
  claim is_in_nest(cell, survey, pads) == is_in_nest(cell, survey, others)
  claim if is_found_in_nest(a, demand, cell, survey, pads)
      and is_found_in_nest(b, demand, cell, survey, others) {
    a == b
  }

  nesting.same_pads_nest_alike(pads, others)
  if Spot.of(demand, survey, cell) returns spot
      and nests_of(pads) returns nests
      and nests_of(others) returns other_nests {
    like_nests_need_the_same_walls(spot, nests, other_nests)
  }
}

proof fn like_nests_need_the_same_walls(spot: Spot, nests: [Nest], others: [Nest]) {
  require nesting.are_alike(nests, others)
  claim if needs_wall_in_nest(spot, nests) returns a
      and needs_wall_in_nest(spot, others) returns b {
    a == b
  }

  same_outsiders(spot, nests, others)
  prove every nest in nests {
    every other in others {
      if nest.is_like(other)
          and needs_wall_on(nest, spot, nests) returns a
          and needs_wall_on(other, spot, others) returns b {
        a == b
      }
    }
  } by {
    same_walls_on(nest, other, spot, nests, others)
  }
}

proof fn same_walls_on(nest: Nest, other: Nest, spot: Spot, nests: [Nest], others: [Nest]) {
  require nesting.are_alike(nests, others), nest.is_like(other)
  claim if needs_wall_on(nest, spot, nests) returns a
      and needs_wall_on(other, spot, others) returns b {
    a == b
  }

  same_steps(nest, other, spot, nests, others)
  prove every inner in nest.inner {
    if is_inner_thwarted(inner, nest.outer, spot, nests) returns a
        and is_inner_thwarted(inner, nest.outer, spot, others) returns b {
      a == b
    }
  } by {
    same_thwarted(inner, nest.outer, spot, nests, others)
  }
}

proof fn same_lift(nest: Nest, other: Nest, point: Point, least: Int) {
  require nest.is_like(other)
  claim if has_lift(nest, point, least) returns a and has_lift(other, point, least) returns b {
    a == b
  }
}

proof fn same_giving_way(pad: Pad, point: Point, nests: [Nest], others: [Nest]) {
  require nesting.are_alike(nests, others)
  claim if gives_way(pad, nests, point) returns a and gives_way(pad, others, point) returns b {
    a == b
  }

  prove every nest in nests {
    every other in others {
      if nest.is_like(other)
          and overrides(nest, pad, point) returns a
          and overrides(other, pad, point) returns b {
        a == b
      }
    }
  }
}

proof fn same_places(pad: Pad, outer: Pad, point: Point, nests: [Nest], others: [Nest]) {
  require nesting.are_alike(nests, others)
  claim is_nested(pad, nests, point) == is_nested(pad, others, point)
  claim rests_on(pad, outer, nests, point) == rests_on(pad, outer, others, point)
}

proof fn same_thwarted(inner: Pad, outer: Pad, spot: Spot, nests: [Nest], others: [Nest]) {
  require nesting.are_alike(nests, others)
  claim if is_inner_thwarted(inner, outer, spot, nests) returns a
      and is_inner_thwarted(inner, outer, spot, others) returns b {
    a == b
  }

  same_giving_way(inner, spot.center, nests, others)
}

proof fn same_beyond(pad: Pad, next: Point, spot: Spot, nests: [Nest], others: [Nest]) {
  require nesting.are_alike(nests, others)
  claim if differs_beyond(pad, next, spot, nests) returns a
      and differs_beyond(pad, next, spot, others) returns b {
    a == b
  }

  same_places(pad, pad, next, nests, others)
  prove every nest in nests {
    rests_on(pad, nest.outer, nests, next) == rests_on(pad, nest.outer, others, next)
  }

  prove every nest in nests {
    every other in others {
      if nest.is_like(other)
          and nest.graded(spot.center) returns a
          and other.graded(spot.center) returns b {
        a == b
      }
    }
  } by {
    nesting.like_nests_grade_alike(nest, other, spot.center)
  }
}

proof fn same_steps(nest: Nest, other: Nest, spot: Spot, nests: [Nest], others: [Nest]) {
  require nesting.are_alike(nests, others), nest.is_like(other)
  claim if leaves_step(nest, spot, nests) returns a and leaves_step(other, spot, others) returns b {
    a == b
  }

  prove every edge: Point {
    every next: Point {
      if is_step(nest, edge, next, spot, nests) returns a
          and is_step(other, edge, next, spot, others) returns b {
        a == b
      }
    }
  } by {
    same_step(nest, other, edge, next, spot, nests, others)
  }
}

proof fn same_step(
  nest: Nest,
  other: Nest,
  edge: Point,
  next: Point,
  spot: Spot,
  nests: [Nest],
  others: [Nest],
) {
  require nesting.are_alike(nests, others), nest.is_like(other)
  claim if is_step(nest, edge, next, spot, nests) returns a
      and is_step(other, edge, next, spot, others) returns b {
    a == b
  }

  same_lift(nest, other, edge, least_step)
  same_beyond(nest.outer, next, spot, nests, others)
  prove nest.is_exposed(edge) == other.is_exposed(edge)
  nesting.like_nests_have_one_surface(nests, others, edge)
}

proof fn same_outsiders(spot: Spot, nests: [Nest], others: [Nest]) {
  require nesting.are_alike(nests, others)
  claim if is_outsider_thwarted(spot, nests) returns a
      and is_outsider_thwarted(spot, others) returns b {
    a == b
  }

  prove every nest in nests {
    is_nested(nest.outer, nests, spot.center) == is_nested(nest.outer, others, spot.center)
  } by {
    same_places(nest.outer, nest.outer, spot.center, nests, others)
  }

  prove every nest in nests {
    if gives_way(nest.outer, nests, spot.center) returns a
        and gives_way(nest.outer, others, spot.center) returns b {
      a == b
    }
  } by {
    same_giving_way(nest.outer, spot.center, nests, others)
  }
}
