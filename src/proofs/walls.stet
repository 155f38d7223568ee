// Why the order of the pads doesn't change where a wall is needed.
part of walls

spec fn are_same(pads: [Pad], others: [Pad]) -> Bool {
  (every pad in pads { others.has(pad) }) and every pad in others { pads.has(pad) }
}

pub proof fn same_pads_need_the_same_walls(spot: Spot, pads: [Pad], others: [Pad]) {
  require are_same(pads, others)
  claim if needs_wall(spot, pads) returns a and needs_wall(spot, others) returns b { a == b }

  same_outsiders(spot, pads, others)
  prove every outer in pads {
    if leaves_step(outer, spot, pads) returns a and leaves_step(outer, spot, others) returns b {
      a == b
    }
  } by {
    same_steps(outer, spot, pads, others)
  }

  prove every outer in pads {
    every inner in pads {
      if is_thwarted(inner, outer, spot, pads) returns a
          and is_thwarted(inner, outer, spot, others) returns b {
        a == b
      }
    }
  } by {
    same_thwarted(inner, outer, spot, pads, others)
  }
}

proof fn same_regraded(pad: Pad, point: Point, pads: [Pad], others: [Pad]) {
  require are_same(pads, others)
  claim if is_regraded(pad, pads, point) returns a and is_regraded(pad, others, point) returns b {
    a == b
  }

  claim is_nested(pad, pads, point) == is_nested(pad, others, point)
}

proof fn same_thwarted(inner: Pad, outer: Pad, spot: Spot, pads: [Pad], others: [Pad]) {
  require are_same(pads, others)
  claim if is_thwarted(inner, outer, spot, pads) returns a
      and is_thwarted(inner, outer, spot, others) returns b {
    a == b
  }

  prove rests_on(inner, outer, pads, spot.center) == rests_on(inner, outer, others, spot.center)
}

proof fn same_steps(outer: Pad, spot: Spot, pads: [Pad], others: [Pad]) {
  require are_same(pads, others)
  claim if leaves_step(outer, spot, pads) returns a and leaves_step(outer, spot, others) returns b {
    a == b
  }

  same_regraded(outer, spot.center, pads, others)
  prove every point: Point {
    if is_regraded(outer, pads, point) returns a and is_regraded(outer, others, point) returns b {
      a == b
    }
  }
}

proof fn same_outsiders(spot: Spot, pads: [Pad], others: [Pad]) {
  require are_same(pads, others)
  claim if is_outsider_thwarted(spot, pads) returns a
      and is_outsider_thwarted(spot, others) returns b {
    a == b
  }

  prove every pad in pads {
    is_nested(pad, pads, spot.center) == is_nested(pad, others, spot.center)
      and if is_regraded(pad, pads, spot.center) returns a
          and is_regraded(pad, others, spot.center) returns b {
            a == b
          }
  } by {
    same_regraded(pad, spot.center, pads, others)
  }
}
