// The pads that slide and rise as one.
import ./measure { Coordinate, Elevation, max_elevation }
import ./pad { Pad }
import ./plan { Plan }

// The selected pad, and with Together on, every pad that's inside it.
pub data Group { selected: Size, is_together: Bool = false }

pub fn Group.carries(self, pads: [Pad], pad: Pad) -> Bool {
  @is_together and pad.is_inside(pads[@selected])
}

pub fn Group.has(self, pads: [Pad], at: Size) -> Bool {
  at == @selected or @carries(pads, pads[at])
}

// Puts `changed` in the selected pad's place, and moves the pads that it carried by as much as its
// center has moved. Returns none if that would take one of them past a limit.
pub fn Group.moved(self, plan: Plan, changed: Pad) -> Plan? {
  require @selected < plan.pads.size

  var moved = plan.with_pad(@selected, changed)
  for at, pad in plan.pads {
    if @carries(plan.pads, pad) {
      moved.pads[at] = try carried(pad, plan.pads[@selected], changed)
    }
  }

  moved
}

pub fn Group.at_height(self, plan: Plan, height: Elevation) -> Plan? {
  @moved(plan, Pad { ..plan.pads[@selected], height })
}

// The lowest and highest that the selected pad can go before it or one that it carries is at the
// limit.
pub fn Group.height_range(self, pads: [Pad]) -> (Elevation, Elevation) {
  var lowest: Elevation = -max_elevation, highest: Elevation = max_elevation
  for pad in pads {
    if @carries(pads, pad) {
      above = pad.height - pads[@selected].height
      (lowest, highest) = (max(lowest, -max_elevation - above), min(highest, max_elevation - above))
    }
  }

  (lowest, highest)
}

fn carried(pad: Pad, from: Pad, to: Pad) -> Pad? {
  Pad {
    ..pad,
    x: try Coordinate.of(pad.x + to.x - from.x),
    y: try Coordinate.of(pad.y + to.y - from.y),
    height: try Elevation.of(pad.height + to.height - from.height),
  }
}
