// A steepened slope depends neither on the pads' heights nor on their order.
part of steepening

// The lists are the same but for the pads' heights.
pub spec fn is_moved(before: [Pad], after: [Pad]) -> Bool {
  before.size == after.size
    and every at, pad in before { after[at] == Pad { ..pad, height: after[at].height } }
}

pub proof fn heights_are_ignored_on_a_lot(before: [Pad], after: [Pad], at: Size, lot: Size) {
  require is_moved(before, after), at < before.size, lot < before.size
  claim steepened(after[at], after, after[lot])
    == Pad { ..steepened(before[at], before, before[lot]), height: after[at].height }

  prove every other in 0..before.size {
    before[other].side_slope == after[other].side_slope
      and is_between(before[at], before[other], before[lot])
        == is_between(after[at], after[other], after[lot])
  }
}

pub proof fn heights_are_ignored_on_the_ground(before: [Pad], after: [Pad], at: Size) {
  require is_moved(before, after), at < before.size
  claim steepened(after[at], after)
    == Pad { ..steepened(before[at], before), height: after[at].height }
}

pub spec fn are_same(pads: [Pad], others: [Pad]) -> Bool {
  (every pad in pads { others.has(pad) }) and every pad in others { pads.has(pad) }
}

pub proof fn order_is_ignored(pad: Pad, pads: [Pad], others: [Pad], lot: Pad?) {
  require are_same(pads, others)
  claim steepened(pad, pads, lot) == steepened(pad, others, lot)
}

pub proof fn same_pads_are_steepened_alike(pads: [Pad], others: [Pad]) {
  require are_same(pads, others)
  claim if all_steepened(pads) returns a and all_steepened(others) returns b { are_same(a, b) }

  prove every pad in pads { steepened(pad, pads) == steepened(pad, others) }
}
