// All that the contractor has chosen.
import ./measure { Depth }
import ./pad { Pad }
import ./totals { Shrinkage }

pub data Plan { pads: List<Pad> = [], shrinkage: Shrinkage = 15, topsoil: Depth = 0 }

pub fn Plan.with_pad(self, index: Size, pad: Pad) -> Plan {
  var plan = self
  plan.pads[index] = pad
  plan
}
