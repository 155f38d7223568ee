// The steps behind the claims in quantities.stet, which go a cell at a time.
part of quantities

proof fn one_more_cell(demands: [Demand], layers: Layers, cell: Int) {
  require cell >= 0
  claim every figure: Figure {
    every only: Finish? {
      in_cells(demands, layers, cell + 1, figure, only)
        == in_cells(demands, layers, cell, figure, only)
          + in_cell(demands, layers, cell, figure, only)
    }
  }
}

proof fn first_cells_have_the_totals(demands: [Demand], layers: Layers, count: Int) {
  require 0 <= count <= demands.size <= layers.paving.size
  decreases count
  claim in_cells(demands, layers, count, :cut, none) == volumes.cut_volume(demands, layers, count)
  claim in_cells(demands, layers, count, :fill, none) == volumes.fill_volume(demands, layers, count)
  claim in_cells(demands, layers, count, :cells, none) == volumes.graded_area(demands[..count])
  claim in_cells(demands, layers, count, :stripped, none)
      - in_cells(demands, layers, count, :put_back, none)
    == volumes.spare_volume(demands, layers, count)

  if count > 0 { first_cells_have_the_totals(demands, layers, count - 1) }
}

proof fn first_cells_keep_their_material(demands: [Demand], layers: Layers, count: Int) {
  require 0 <= count <= demands.size <= layers.paving.size
  decreases count

  placed = in_cells(demands, layers, count, :fill, none)
    + in_cells(demands, layers, count, :paving, none)
    + in_cells(demands, layers, count, :put_back, none)
  dug = in_cells(demands, layers, count, :cut, none)
    + in_cells(demands, layers, count, :stripped, none)
  claim placed - dug == demands[..count].sum(demand => net_depth(demand))

  if count > 0 {
    first_cells_keep_their_material(demands, layers, count - 1)
    one_more_cell(demands, layers, count - 1)
  }
}
