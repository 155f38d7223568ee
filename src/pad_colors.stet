// The colors that tell a lot, the pads inside it and their slopes apart on the contour map.
import extra/tui { Color }
import ./earthwork { least_clash }
import ./measure { Point }
import ./nesting { Nest, nests_of }
import ./pad { Pad }
import ./palette

// `depth` is 0 for a pad on the ground, and otherwise one more than that of the pad around it.
data Layer { nest: Nest, depth: Size }

fn Layer.color(self) -> Color {
  if @depth == 0 { palette.pad } else { palette.inner_pads[(@depth - 1) % 2] }
}

// `width` and `length` are those of the ground that one character shows.
pub type PadColors { layers: List<Layer>, width: Int, length: Int }

pub fn PadColors.of(pads: [Pad], width: Int, length: Int) -> PadColors {
  // The largest are first, so each comes after those around it.
  var layers = List<Layer>()
  for nest in nests_of(pads).sorted_by(one => -(one.outer.width / 2 + one.outer.length / 2)) {
    around = layers.filter(layer => nest.outer.is_inside(layer.nest.outer))
    layers.push(Layer { nest, depth: around.map(layer => layer.depth + 1).max() else 0 })
  }

  PadColors { layers, width, length }
}

// The color of the character on a pad that has this point in its middle.
pub fn PadColors.at(self, middle: Point) -> Color {
  shown = @layers
      .filter(layer => layer.nest.is_exposed(middle))
      .min_by(layer => layer.nest.graded(middle))
    else return palette.pad
  if @shows_slope(shown.nest, middle) { return palette.inner_slope }
  shown.color()
}

// The color of a lot or a terrace where no slope runs over it, or none if no pad is inside this
// one.
pub fn PadColors.of_lot(self, pad: Pad) -> Color? {
  layer = try @layers.first_where(one => one.nest.outer == pad and not one.nest.inner.is_empty())
  layer.color()
}

// A slope is often narrower than a character, so it also gets those that are next to its pad.
fn PadColors.shows_slope(self, nest: Nest, middle: Point) -> Bool {
  outer = nest.outer
  (nest.graded(middle) - outer.level_at(middle)).abs() >= least_clash or nest.inner.any(inner => {
    edge = inner.nearest(middle)
    (edge.x - middle.x).abs() <= @width
      and (edge.y - middle.y).abs() <= @length
      and (inner.level_at(edge) - outer.level_at(edge)).abs() >= least_clash
  })
}
