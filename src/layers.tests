import ./pad { Pad }
import ./sites { flat_site, square_pad }

fn paved(x: Int, size: Int, height: Int, paving: Depth) -> Pad {
  Pad { ..square_pad(x, 50, size, height), paving }
}

// The paving at these distances along the middle of a flat site, with the pads in either order.
fn paving_along(pads: [Pad], columns: [Size]) -> List<Depth> {
  layers = Layers.of(flat_site(), Plan { pads: each(copy pads, pads.reversed()) })
  columns.map(column => layers.paving[50 * 100 + column])
}

test "a place has the paving of the innermost pad, even if that's none" {
  pads = [paved(50, 60, 0, 1000), paved(50, 30, 1, 750), paved(50, 10, 1, 0)]
  expect paving_along(pads, [19, 20, 34, 35, 44, 45]) == [0, 1000, 1000, 750, 750, 0]
}

test "of pads that overlap or are the same rectangle, the thickest counts, whichever is lower" {
  (thin, height) = (paved(50, 20, 0, 300), each(1, -1))
  expect paving_along([thin, paved(60, 20, height, 900)], [45, 55, 65]) == [300, 900, 900]
  expect paving_along([thin, paved(50, 20, height, 900)], [45]) == [900]
}

test "a pad that overlaps an island competes with the island, and not with the lot around it" {
  pads = [paved(40, 40, 0, 2000), paved(45, 20, 0, 0), paved(60, 20, 0, 300)]
  expect paving_along(pads, [40, 52, 57, 65]) == [0, 300, 2000, 300]
}
