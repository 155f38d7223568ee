// How the topsoil and the paving change the earth that's moved in one cell.
//
// Cut and fill go from the stripped ground to the subgrade, which is the finished surface less the
// paving or the topsoil that's put back.
import ./demand { Demand, net_depth }
import ./layers { Layers }
import ./measure { Depth }

// The fill (positive) or cut (negative). Unpaved ground gets its topsoil back, so there the
// stripped ground and the subgrade are as far apart as the surfaces above them.
pub fn earth_moved(demand: Demand, topsoil: Depth, paving: Depth) -> Int {
  claim result == subgrade(demand, topsoil, paving) + depth_stripped(demand, topsoil)

  if is_paved(demand, paving) { demand.change() + topsoil - paving } else { demand.change() }
}

pub fn is_paved(demand: Demand, paving: Depth) -> Bool { paving > 0 and demand.pad is not none }

// Topsoil is stripped from all graded ground.
pub spec fn depth_stripped(demand: Demand, topsoil: Depth) -> Int {
  if demand.pad is not none or net_depth(demand) != 0 { topsoil } else { 0 }
}

// A cell that wasn't surveyed has no pad, and so no paving.
pub spec fn depth_paved(demand: Demand, paving: Depth) -> Int {
  if demand.pad is none { 0 } else { paving }
}

pub spec fn depth_put_back(demand: Demand, topsoil: Depth, paving: Depth) -> Int {
  if depth_paved(demand, paving) == 0 { depth_stripped(demand, topsoil) } else { 0 }
}

// How far the subgrade is above the surveyed ground.
spec fn subgrade(demand: Demand, topsoil: Depth, paving: Depth) -> Int {
  net_depth(demand) - depth_paved(demand, paving) - depth_put_back(demand, topsoil, paving)
}

// How far the subgrade is above the stripped ground.
pub spec fn earth_depth(demands: [Demand], layers: Layers, cell: Int) -> Int {
  (some(demand), some(paving)) = (demands.get(cell), layers.paving.get(cell)) else return 0
  subgrade(demand, layers.topsoil, paving) + depth_stripped(demand, layers.topsoil)
}

pub spec fn spare_depth(demands: [Demand], layers: Layers, cell: Int) -> Int {
  (some(demand), some(paving)) = (demands.get(cell), layers.paving.get(cell)) else return 0
  depth_stripped(demand, layers.topsoil) - depth_put_back(demand, layers.topsoil, paving)
}
