// The colors that tell a lot, the pads inside it and their slopes apart on the contour map.
import extra/tui { Color }
import ./measure { Point, unit }
import ./nesting { Nest, nests_of }
import ./pad { Pad }
import ./palette

// An inner pad's slope that's shallower than this isn't drawn.
const least_drawn = unit / 100

// `depth` is 0 for a pad on the ground, and otherwise one more than that of the pad around it.
data Tier { nest: Nest, depth: Size }

fn Tier.color(self) -> Color {
  if @depth == 0 { palette.pad } else { palette.inner_pads[(@depth - 1) % 2] }
}

// `width` and `length` are those of the ground that one character shows.
pub type PadColors { tiers: List<Tier>, width: Int, length: Int }

pub fn PadColors.of(pads: [Pad], width: Int, length: Int) -> PadColors {
  // The largest are first, so each comes after those around it.
  var tiers = List<Tier>()
  for nest in nests_of(pads).sorted_by(one => -(one.outer.width / 2 + one.outer.length / 2)) {
    around = tiers.filter(tier => nest.outer.is_inside(tier.nest.outer))
    tiers.push(Tier { nest, depth: around.map(tier => tier.depth + 1).max() else 0 })
  }

  PadColors { tiers, width, length }
}

// The color of the character on a pad that has this point in its middle.
pub fn PadColors.at(self, middle: Point) -> Color {
  shown = @tiers
      .filter(tier => tier.nest.is_exposed(middle))
      .min_by(tier => tier.nest.graded(middle))
    else return palette.pad
  if @shows_slope(shown.nest, middle) { return palette.inner_slope }
  shown.color()
}

// The color of a lot or a terrace where no slope runs over it, or none if no pad is inside this
// one.
pub fn PadColors.of_lot(self, pad: Pad) -> Color? {
  tier = try @tiers.first_where(one => one.nest.outer == pad and not one.nest.inner.is_empty())
  tier.color()
}

// A slope is often narrower than a character, so it also gets those that are next to its pad.
fn PadColors.shows_slope(self, nest: Nest, middle: Point) -> Bool {
  outer = nest.outer
  (nest.graded(middle) - outer.level_at(middle)).abs() >= least_drawn or nest.inner.any(inner => {
    edge = inner.nearest(middle)
    (edge.x - middle.x).abs() <= @width
      and (edge.y - middle.y).abs() <= @length
      and (inner.level_at(edge) - outer.level_at(edge)).abs() >= least_drawn
  })
}
