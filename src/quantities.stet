// The graded ground and its volumes, by what it's finished with.
import ./earthwork { Demand, Earthwork }
import ./layers { Layers }
import ./measure { Depth }

pub type Finish = paved(Depth) | unpaved_pad | side_slope

// Returns none if the cell isn't graded.
fn Finish.of(demand: Demand, paving: Depth) -> Finish? {
  if not demand.is_graded() { return none }
  if demand.pad is none { :side_slope } else if paving > 0 { :paved(paving) } else { :unpaved_pad }
}

fn Finish.order(self) -> (Int, Int) {
  match self {
    :paved(depth) => (0, depth)
    :unpaved_pad => (1, 0)
    :side_slope => (2, 0)
  }
}

// As in the totals, a volume is a sum of the cells' depths.
pub data Amounts {
  cells: Int = 0,
  cut: Int = 0,
  fill: Int = 0,
  paving: Int = 0,
  stripped: Int = 0,  // Topsoil, as is what's put back.
  put_back: Int = 0,
}

fn Amounts.of_cell(finish: Finish, earth_moved: Int, topsoil: Depth) -> Amounts {
  earth = Amounts {
    cells: 1,
    cut: max(-earth_moved, 0),
    fill: max(earth_moved, 0),
    stripped: topsoil,
  }

  if finish is :paved(paving) {
    Amounts { ..earth, paving }
  } else {
    Amounts { ..earth, put_back: topsoil }
  }
}

fn Amounts.plus(self, other: Amounts) -> Amounts {
  Amounts {
    cells: @cells + other.cells,
    cut: @cut + other.cut,
    fill: @fill + other.fill,
    paving: @paving + other.paving,
    stripped: @stripped + other.stripped,
    put_back: @put_back + other.put_back,
  }
}

pub data Row { finish: Finish, amounts: Amounts }

pub data Quantities { rows: List<Row>, total: Amounts }

pub fn Quantities.of(work: Earthwork, layers: Layers) -> Quantities {
  var rows = List<Row>(), total = Amounts {}
  for cell, demand in work.demands {
    paving = layers.paving[cell]
    finish = Finish.of(demand, paving) else continue
    amounts = Amounts.of_cell(finish, demand.earth_moved(layers.topsoil, paving), layers.topsoil)
    add_to_row(edit rows, finish, amounts)
    total = total.plus(amounts)
  }

  Quantities { rows: rows.sorted_by(row => row.finish.order()), total }
}

fn add_to_row(edit rows: List<Row>, finish: Finish, amounts: Amounts) {
  match rows.find_where(row => row.finish == finish) {
    some(at) => rows[at] = Row { finish, amounts: rows[at].amounts.plus(amounts) }
    none => rows.push(Row { finish, amounts })
  }
}
