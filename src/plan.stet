// All that the contractor has chosen.
import ./pad { Pad }
import ./totals { Shrinkage }

pub data Plan { pads: List<Pad> = [], shrinkage: Shrinkage = 15 }
