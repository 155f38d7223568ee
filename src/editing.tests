import ./sites { flat_site, site, square_pad }
import ./survey { sample_lot }
import ./footprint { Footprint }

test "each field goes up and down by its step" {
  pad = square_pad(50, 50, 20, 3)
  (field, expected) = each<(Field, Pad)>(
    (:x, Pad { ..pad, x: 51_000 }),
    (:y, Pad { ..pad, y: 51_000 }),
    (:width, Pad { ..pad, width: 21_000 }),
    (:length, Pad { ..pad, length: 21_000 }),
    (:height, Pad { ..pad, height: 3100 }),
    (:tilt_east, Pad { ..pad, tilt_east: 5 }),
    (:tilt_north, Pad { ..pad, tilt_north: 5 }),
    (:side_slope, Pad { ..pad, side_slope: 225 }),
    (:paving, Pad { ..pad, paving: 50 }),
  )
  expect adjusted(pad, field, :up, :medium, flat_site()) == expected
  expect adjusted(expected, field, :down, :medium, flat_site()) == pad
}

expect stepped(-1234, :up, 100) == -1200 and stepped(-1234, :down, 100) == -1300

test "a depth has three sizes of step, and goes from 0 to 10" {
  (step, size) = each<(Step, Depth)>((:fine, 10), (:medium, 50), (:coarse, 250))
  expect adjusted_depth(0, :up, step) == size and adjusted_depth(0, :down, step) is none
  expect adjusted_depth(10_000 - size, :up, step) == 10_000
  expect adjusted_depth(10_000, :up, step) is none
}

test "a pad can't shrink to nothing" {
  expect adjusted(square_pad(50, 50, 1, 0), :width, :down, :medium, flat_site()) is none
}

test "new pads go side by side, well inside the sample lot" {
  lot = sample_lot()
  first = new_pad(lot, [])
  second = new_pad(lot, [first])
  expect second.northeast().x < first.southwest().x
  expect not Footprint.of(lot, first).runs_off() and not Footprint.of(lot, second).runs_off()
}

test "a new pad goes on the surveyed part" {
  wedge = site(100, (column, row) => if column + row < 90 { 7050 } else { none })
  pad = new_pad(wedge, [])
  expect pad.height == 7000 and not Footprint.of(wedge, pad).runs_off()
}
