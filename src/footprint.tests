import math { pi }
import ./sites { flat_site, rough_pad, rough_site, site, square_pad }

fn cubic_feet(footprint: Footprint) -> F64 {
  F64(footprint.touches.sum(touch => touch.change)) / 1000.0
}

test "a pad on flat ground is a block, four wedges and a cone" {
  height = each(5, -5)
  exact = F64(height) * (20.0 * 20.0 + 4.0 * 20.0 * 10.0 / 2.0 + pi * 10.0 * 10.0 / 3.0)
  pad = Pad { ..square_pad(50, 50, 20, height), x: each(50_000, 50_300, 50_500) }
  footprint = Footprint.of(flat_site(), pad)
  expect (cubic_feet(footprint) / exact - 1.0).abs() < 0.002
  expect not footprint.runs_off()
}

test "a slope that has met the ground doesn't start again at a cliff beyond" {
  beyond = each(-50_000, 50_000)
  cliff = site(100, (column, _) => if column < 75 { 0 } else { beyond })
  pad = square_pad(50, 50, 20, 5)
  expect Footprint.of(cliff, pad) == Footprint.of(flat_site(), pad)
}

test "a slope that reaches a cliff goes on down it" {
  cliff = site(100, (column, _) => if column < 68 { 0 } else { -50_000 })
  expect Footprint.of(cliff, square_pad(50, 50, 20, 5)).runs_off()
}

test "a slope is flagged on any side where it reaches the last surveyed cell" {
  (east, north) = each((1, 0), (-1, 0), (0, 1), (0, -1))
  height = each(5, -5)
  expect not Footprint.of(flat_site(), square_pad(50 + 29 * east, 50 + 29 * north, 20, height))
    .runs_off()
  expect Footprint.of(flat_site(), square_pad(50 + 30 * east, 50 + 30 * north, 20, height))
    .runs_off()
}

test "the survey's edge needn't be the grid's" {
  wedge = site(100, (column, row) => if column + row < 130 { 0 } else { none })
  expect not Footprint.of(wedge, square_pad(50, 50, 20, 2)).runs_off()
  expect Footprint.of(wedge, square_pad(50, 50, 20, 5)).runs_off()
  expect Footprint.of(wedge, square_pad(85, 85, 10, 0)).runs_off()
}

test "a pad that's off the survey is flagged even if it moves no earth" {
  expect Footprint.of(flat_site(), square_pad(each(-1_000_000_000, 5, 95, 500), 50, 20, 0))
    .runs_off()
}

test "a pad that moves no earth is flagged over a gap in the survey" {
  gap = site(100, (column, row) => if column == 50 and row == 50 { none } else { 0 })
  expect Footprint.of(gap, Pad { ..square_pad(50, 50, 1, 0), x: 50_100, y: 50_900 }).runs_off()
  expect not Footprint.of(gap, square_pad(48, 50, 1, 0)).runs_off()
}

test "a footprint is all that can be reached from the pad" (site_seed: u8, pad_seed: u16) {
  (ground, pad) = (rough_site(site_seed), rough_pad(pad_seed))
  var changes = Map<(Int, Int), Int>(), reached = Set<(Int, Int)>()
  for cell, elevation in ground.ground {
    center = ground.grid.center(cell)
    changes[(center.x, center.y)] = pad.change_at(center, elevation else continue)
    (east, north) = (center.x - pad.x, center.y - pad.y)
    if -1000 < east + pad.width / 2 <= pad.width / 2 * 2 + 1000
        and -1000 < north + pad.length / 2 <= pad.length / 2 * 2 + 1000 {
      reached.add((center.x, center.y))
    }
  }

  var size_before = -1
  while size_before < reached.size {
    size_before = reached.size
    for (x, y), change in changes {
      is_joined = reached.any(other => {
        (other.0 - x).abs() <= 1000 and (other.1 - y).abs() <= 1000 and changes[other] * change > 0
      })

      if is_joined { reached.add((x, y)) }
    }
  }

  found = Footprint.of(ground, pad).touches.map(touch => {
    center = ground.grid.center(touch.cell)
    ((center.x, center.y), touch.change)
  })

  expect found.sorted() == reached.map(place => (place, changes[place])).sorted()
}
