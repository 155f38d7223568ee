// A building pad, and the surface that it and its side slopes would have if no ground were there.
part proofs/pad

import ./grid { Grid }
import ./measure { Coordinate, Depth, Elevation, Point, unit }

const max_span = 1_000_000 * unit

pub type Span = Int where unit <= it <= 1_000_000 * unit

// The rise in each thousand of run, so 20 is 2%.
pub type Tilt = Int where -1000 <= it <= 1000

// The run for each hundred of rise, so 200 is a slope of 2:1.
pub type SideSlope = Int where 25 <= it <= 10_000

// x, y and height are those of the pad's center.
pub data Pad {
  x: Coordinate,
  y: Coordinate,
  width: Span,   // west to east
  length: Span,  // south to north
  height: Elevation,
  tilt_east: Tilt = 0,
  tilt_north: Tilt = 0,
  side_slope: SideSlope = 300,
  paving: Depth = 0,  // It's below the pad's surface. At 0, the pad is unpaved.
}

pub fn Pad.center(self) -> Point { Point { x: @x, y: @y } }

pub fn Pad.southwest(self) -> Point { Point { x: @x - @width / 2, y: @y - @length / 2 } }

pub fn Pad.northeast(self) -> Point { Point { x: @x + @width / 2, y: @y + @length / 2 } }

pub fn Pad.is_level(self) -> Bool { @tilt_east == 0 and @tilt_north == 0 }

// Whether the point is in its rectangle, edges included.
pub fn Pad.encloses(self, point: Point) -> Bool {
  claim result == ((point.x - @x).abs() <= @width / 2 and (point.y - @y).abs() <= @length / 2)

  @nearest(point) == point
}

// Whether the ground at this point is the pad's. It has its west and south edges and not the other
// two, so that a cell whose center is on an edge counts on just one side of it.
pub fn Pad.covers(self, point: Point) -> Bool {
  claim result
    == (-(@width / 2) <= point.x - @x < @width / 2 and -(@length / 2) <= point.y - @y < @length / 2)

  (low, high) = (@southwest(), @northeast())
  low.x <= point.x < high.x and low.y <= point.y < high.y
}

// Wherever it is, a pad that's a whole number of cells each way covers a block of just that many.
pub proof fn whole_cells_are_covered_exactly(
  pad: Pad,
  grid: Grid,
  columns: Int,
  rows: Int,
  cell: Size,
) {
  require pad.width == columns * grid.spacing, pad.length == rows * grid.spacing
  require grid.spacing % 2 == 0  // A survey's cells are whole tenths.

  // The first column and row whose centers are neither west nor south of it.
  west = (pad.southwest().x - grid.west - grid.spacing / 2).ceil_div(grid.spacing)
  south = (pad.southwest().y - grid.south - grid.spacing / 2).ceil_div(grid.spacing)
  claim if grid.center(cell) returns center {
    pad.covers(center)
      == (west <= cell % grid.columns < west + columns
        and south <= cell / grid.columns < south + rows)
  }

  half = grid.spacing / 2
  a_span_holds_its_steps(
    pad.southwest().x - grid.west - half,
    columns,
    grid.spacing,
    cell % grid.columns,
  )
  a_span_holds_its_steps(
    pad.southwest().y - grid.south - half,
    rows,
    grid.spacing,
    cell / grid.columns,
  )
}

// Pads that only abut share no ground, and leave no gap.
pub proof fn abutting_pads_share_out_the_ground(a: Pad, b: Pad, point: Point) {
  claim if a.northeast().x == b.southwest().x {
    not (a.covers(point) and b.covers(point))
      and if a.x <= point.x <= b.x
          and a.covers(Point { ..point, x: a.x })
          and b.covers(Point { ..point, x: b.x }) {
            a.covers(point) or b.covers(point)
          }
  }

  claim if a.northeast().y == b.southwest().y {
    not (a.covers(point) and b.covers(point))
      and if a.y <= point.y <= b.y
          and a.covers(Point { ..point, y: a.y })
          and b.covers(Point { ..point, y: b.y }) {
            a.covers(point) or b.covers(point)
          }
  }
}

// Whether it lies wholly within the other pad, edges included, and isn't the same rectangle.
pub fn Pad.is_inside(self, outer: Pad) -> Bool {
  claim result
    == (outer.encloses(@southwest())
      and outer.encloses(@northeast())
      and (@southwest() != outer.southwest() or @northeast() != outer.northeast()))

  (@x - outer.x).abs() <= outer.width / 2 - @width / 2
    and (@y - outer.y).abs() <= outer.length / 2 - @length / 2
    and (@width / 2 < outer.width / 2 or @length / 2 < outer.length / 2)
}

pub proof fn an_inner_pad_covers_nothing_beyond(inner: Pad, outer: Pad, point: Point) {
  claim if inner.is_inside(outer) and inner.covers(point) { outer.covers(point) }
}

// The fill (positive) or cut (negative) that takes the ground at this point to the pad or its side
// slope. A side slope starts from the nearest point of the pad, so it's a cone around each corner.
pub fn Pad.change_at(self, point: Point, ground: Elevation) -> Int {
  // Fill reaches up to the slope that falls from the pad, and cut down to the one that climbs from
  // it. Ground between those two is left alone.
  claim -@rise_to(point) <= ground + result - @level_near(point) <= @rise_to(point)
  claim if result > 0 { ground + result == @level_near(point) - @rise_to(point) }
  claim if result < 0 { ground + result == @level_near(point) + @rise_to(point) }

  (floor, ceiling) = @bounds_at(point)
  ground.clamp(floor, ceiling) - ground
}

// The elevations at this point of the slope that falls from the pad, and of the one that climbs.
pub fn Pad.bounds_at(self, point: Point) -> (Int, Int) {
  claim result.0 == @level_near(point) - @rise_to(point)
  claim result.1 == @level_near(point) + @rise_to(point)

  (start, level) = (@nearest(point), @level_at(point))
  (east, north) = (point.x - start.x, point.y - start.y)
  rise = (east * east + north * north).isqrt() * 100 / @side_slope
  prove east * east + north * north == east.abs() * east.abs() + north.abs() * north.abs()
  (level - rise, level + rise)
}

// It's false if a side slope has plainly climbed or fallen by `rise` before it gets to this point.
// That saves a square root for each of a lot's cells and each building on it.
pub fn Pad.may_reach(self, point: Point, rise: Int) -> Bool {
  require (point.x - @x).abs() <= max_span and (point.y - @y).abs() <= max_span
  claim result or rise <= @rise_to(point)

  distance = max((point.x - @x).abs() - @width / 2, (point.y - @y).abs() - @length / 2)
  max(distance, 0) * 100 < rise * @side_slope
}

pub fn Pad.level_at(self, point: Point) -> Int {
  claim result == @level_near(point)

  start = @nearest(point)
  @height + ((start.x - @x) * @tilt_east + (start.y - @y) * @tilt_north) / 1000
}

// The pad's elevation where it's nearest to the point.
pub spec fn Pad.level_near(self, point: Point) -> Int {
  east = max(-(@width / 2), min(point.x - @x, @width / 2))
  north = max(-(@length / 2), min(point.y - @y, @length / 2))
  @height + (east * @tilt_east + north * @tilt_north) / 1000
}

// How far a side slope has climbed or fallen by the time it's at this point.
pub spec fn Pad.rise_to(self, point: Point) -> Int {
  east = max((point.x - @x).abs() - @width / 2, 0)
  north = max((point.y - @y).abs() - @length / 2, 0)
  squared = min(east * east + north * north, Int.max_value())  // No survey is wide enough for more.
  squared.isqrt() * 100 / @side_slope
}

// Raising a pad lifts its surface everywhere, and by no more than the pad was raised.
pub proof fn raising_lifts_the_surface(
  pad: Pad,
  height: Elevation,
  point: Point,
  ground: Elevation,
) {
  require height >= pad.height
  claim 0
    <= Pad { ..pad, height }.change_at(point, ground) - pad.change_at(point, ground)
    <= height - pad.height
}

pub fn Pad.nearest(self, point: Point) -> Point {
  (low, high) = (@southwest(), @northeast())
  Point { x: point.x.clamp(low.x, high.x), y: point.y.clamp(low.y, high.y) }
}

pub fn Pad.nearest_covered(self, point: Point) -> Point {
  claim @covers(result) and (result == point) == @covers(point)

  (low, high) = (@southwest(), @northeast())
  Point { x: point.x.clamp(low.x, high.x - 1), y: point.y.clamp(low.y, high.y - 1) }
}

test "a side slope starts from the tilted edge, and fans out at a corner" {
  pad = Pad {
    x: 0,
    y: 0,
    width: 20_000,
    length: 10_000,
    height: 5000,
    tilt_east: 100,
    tilt_north: -40,
    side_slope: 200,
  }

  expect pad.change_at(Point { x: 0, y: 0 }, 0) == 5000
  expect pad.change_at(Point { x: 10_000, y: 5000 }, 0) == 5800
  expect pad.change_at(Point { x: 14_000, y: 0 }, 0) == 4000
  expect pad.change_at(Point { x: 14_000, y: 0 }, 9000) == -1000
  expect pad.change_at(Point { x: -13_000, y: -9000 }, 0) == 1700
  expect pad.change_at(Point { x: 30_000, y: 0 }, 0) == 0
}
