// A steepened slope depends neither on the pads' heights nor on their order.
part of steepening

// The lists are the same but for one pad's height.
pub spec fn is_moved(before: [Pad], after: [Pad], index: Size) -> Bool {
  index < before.size == after.size
    and after == before.with_item_at(index, Pad { ..before[index], height: after[index].height })
}

pub proof fn heights_are_ignored_on_a_lot(
  before: [Pad],
  after: [Pad],
  index: Size,
  at: Size,
  lot: Size,
) {
  require is_moved(before, after, index), at < before.size, lot < before.size
  claim steepened(after[at], after, after[lot])
    == Pad { ..steepened(before[at], before, before[lot]), height: after[at].height }

  prove every other in 0..before.size {
    before[other].side_slope == after[other].side_slope
      and is_between(before[at], before[other], before[lot])
        == is_between(after[at], after[other], after[lot])
  }
}

pub proof fn heights_are_ignored_on_the_ground(before: [Pad], after: [Pad], index: Size, at: Size) {
  require is_moved(before, after, index), at < before.size
  claim steepened(after[at], after)
    == Pad { ..steepened(before[at], before), height: after[at].height }
}

pub proof fn the_other_pads_stay(before: [Pad], after: [Pad], index: Size) {
  require is_moved(before, after, index)
  claim if all_steepened(before) returns a and all_steepened(after) returns b {
    a[..index] + a[index + 1..] == b[..index] + b[index + 1..]
      and b[index] == Pad { ..a[index], height: after[index].height }
  }

  prove every at in 0..before.size {
    steepened(after[at], after) == Pad { ..steepened(before[at], before), height: after[at].height }
  }
}

pub spec fn are_same(pads: [Pad], others: [Pad]) -> Bool {
  (every pad in pads { others.has(pad) }) and every pad in others { pads.has(pad) }
}

pub proof fn order_is_ignored(pad: Pad, pads: [Pad], others: [Pad], lot: Pad?) {
  require are_same(pads, others)
  claim steepened(pad, pads, lot) == steepened(pad, others, lot)
}

pub proof fn same_pads_are_steepened_alike(pads: [Pad], others: [Pad]) {
  require are_same(pads, others)
  claim if all_steepened(pads) returns a and all_steepened(others) returns b { are_same(a, b) }

  prove every pad in pads { steepened(pad, pads) == steepened(pad, others) }
}
