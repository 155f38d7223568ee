// The pads that slide and rise as one.
import ./measure { Coordinate, Elevation, max_elevation }
import ./pad { Pad }
import ./plan { Plan }
import ./steepening

// The selected pad, and with Together on, every pad that's inside it.
pub data Group { selected: Size, is_together: Bool = false }

pub fn Group.carries(self, pads: [Pad], pad: Pad) -> Bool {
  @is_together and pad.is_inside(pads[@selected])
}

pub fn Group.has(self, pads: [Pad], at: Size) -> Bool {
  at == @selected or @carries(pads, pads[at])
}

// Puts `changed` in the selected pad's place, and moves the pads that it carried by as much as its
// center has moved. Returns none if that would take one of them past a limit.
pub fn Group.moved(self, plan: Plan, changed: Pad) -> Plan? {
  require @selected < plan.pads.size
  claim (result is none) == @is_blocked(plan.pads, changed)
  claim if result is some(after) { @has_moved(plan, after) and after.pads[@selected] == changed }

  var moved = plan.with_pad(@selected, changed)
  for at, pad in plan.pads {
    if @carries(plan.pads, pad) {
      moved.pads[at] = try carried(pad, plan.pads[@selected], changed)
    }
  }

  moved
}

// Each pad that's carried has kept its exact place and height relative to the selected pad, and
// nothing else has changed but that pad.
pub spec fn Group.has_moved(self, before: Plan, after: Plan) -> Bool {
  (some(from), some(to)) = (before.pads.get(@selected), after.pads.get(@selected)) else return false
  after == Plan { ..before, pads: after.pads }
    and after.pads.size == before.pads.size
    and every at, pad in before.pads {
      now = after.pads[at]
      if @is_together and pad.is_inside(from) {
        now == Pad { ..pad, x: now.x, y: now.y, height: now.height }
          and now.x - to.x == pad.x - from.x
          and now.y - to.y == pad.y - from.y
          and now.height - to.height == pad.height - from.height
      } else {
        at == @selected or now == pad
      }
    }
}

// Some pad that's carried would be past a limit if the selected one became `to`.
pub spec fn Group.is_blocked(self, pads: [Pad], to: Pad) -> Bool {
  @is_together and pads.get(@selected) is some(from) and any pad in pads {
    pad.is_inside(from)
      and (Coordinate.of(to.x + (pad.x - from.x)) is none
        or Coordinate.of(to.y + (pad.y - from.y)) is none
        or Elevation.of(to.height + (pad.height - from.height)) is none)
  }
}

// With the same pad selected, each pad ends up in the same place, wherever it's listed.
pub proof fn order_is_ignored(first: Plan, a: Group, second: Plan, b: Group, changed: Pad) {
  require steepening.are_same(first.pads, second.pads), a.is_together == b.is_together
  require a.selected < first.pads.size, second.pads.get(b.selected) == first.pads[a.selected]
  claim (a.moved(first, changed) is none) == (b.moved(second, changed) is none)
  claim if a.moved(first, changed) is some(one) and b.moved(second, changed) is some(other) {
    every at, pad in first.pads {
      every place, same in second.pads {
        if pad == same and at != a.selected and place != b.selected {
          one.pads[at] == other.pads[place]
        }
      }
    }
  }
}

// A slide never leaves a pad behind, or pulls a nest apart.
pub proof fn a_nest_stays_whole(group: Group, before: Plan, after: Plan, inner: Size, outer: Size) {
  require group.has_moved(before, after), inner < before.pads.size, outer < before.pads.size

  (from, to) = (before.pads[group.selected], after.pads[group.selected])
  claim if group.is_together
      and (to.width, to.length) == (from.width, from.length)
      and group.has(before.pads, outer)
      and before.pads[inner].is_inside(before.pads[outer]) {
    after.pads[inner].is_inside(after.pads[outer])
  }
}

pub fn Group.at_height(self, plan: Plan, height: Elevation) -> Plan? {
  @moved(plan, Pad { ..plan.pads[@selected], height })
}

// The lowest and highest that the selected pad can go before it or one that it carries is at the
// limit.
pub fn Group.height_range(self, pads: [Pad]) -> (Elevation, Elevation) {
  require @selected < pads.size
  claim every height: Elevation {
    (result.0 <= height <= result.1) == not @is_blocked(pads, Pad { ..pads[@selected], height })
  }

  var lowest: Elevation = -max_elevation, highest: Elevation = max_elevation
  for pad in pads {
    if @carries(pads, pad) {
      above = pad.height - pads[@selected].height
      (lowest, highest) = (max(lowest, -max_elevation - above), min(highest, max_elevation - above))
    }
  }

  (lowest, highest)
}

fn carried(pad: Pad, from: Pad, to: Pad) -> Pad? {
  Pad {
    ..pad,
    x: try Coordinate.of(pad.x + to.x - from.x),
    y: try Coordinate.of(pad.y + to.y - from.y),
    height: try Elevation.of(pad.height + to.height - from.height),
  }
}
