// How the totals change when ground is raised. The search for a balance depends on this.
part of volumes

pub proof fn raising_trades_cut_for_fill(lower: Earthwork, higher: Earthwork, layers: Layers) {
  require is_no_higher(lower.demands, higher.demands), layers.paving.size == lower.demands.size
  claim if add_up(lower, layers) returns low and add_up(higher, layers) returns high {
    low.is_below(high)
  }

  first_cells_trade_cut_for_fill(lower.demands, higher.demands, layers, lower.demands.size)
}

proof fn first_cells_trade_cut_for_fill(
  lower: [Demand],
  higher: [Demand],
  layers: Layers,
  count: Int,
) {
  require is_no_higher(lower, higher), 0 <= count <= lower.size <= layers.paving.size
  decreases count

  less_cut = cut_volume(lower, layers, count) - cut_volume(higher, layers, count)
  more_fill = fill_volume(higher, layers, count) - fill_volume(lower, layers, count)
  claim less_cut >= 0 and more_fill >= 0
  claim -less_cut <= graded_area(higher[..count]) - graded_area(lower[..count]) <= more_fill

  if count > 0 {
    first_cells_trade_cut_for_fill(lower, higher, layers, count - 1)
  }
}
