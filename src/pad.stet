// A building pad, and the surface that it and its side slopes would have if no ground were there.
import ./measure { Coordinate, Elevation, Point, unit }

pub type Span = Int where unit <= it <= 1_000_000 * unit

// The rise in each thousand of run, so 20 is 2%.
pub type Tilt = Int where -1000 <= it <= 1000

// The run for each hundred of rise, so 200 is a slope of 2:1.
pub type SideSlope = Int where 25 <= it <= 10_000

// x, y and height are those of the pad's center.
pub data Pad {
  x: Coordinate,
  y: Coordinate,
  width: Span,   // west to east
  length: Span,  // south to north
  height: Elevation,
  tilt_east: Tilt = 0,
  tilt_north: Tilt = 0,
  side_slope: SideSlope = 300,
}

pub fn Pad.center(self) -> Point { Point { x: @x, y: @y } }

pub fn Pad.southwest(self) -> Point { Point { x: @x - @width / 2, y: @y - @length / 2 } }

pub fn Pad.northeast(self) -> Point { Point { x: @x + @width / 2, y: @y + @length / 2 } }

pub fn Pad.covers(self, point: Point) -> Bool { @nearest(point) == point }

// The fill (positive) or cut (negative) that takes the ground at this point to the pad or its side
// slope. A side slope starts from the nearest point of the pad, so it's a cone around each corner.
pub fn Pad.change_at(self, point: Point, ground: Elevation) -> Int {
  start = @nearest(point)
  level = @height + ((start.x - @x) * @tilt_east + (start.y - @y) * @tilt_north) / 1000
  (east, north) = (point.x - start.x, point.y - start.y)
  rise = (east * east + north * north).isqrt() * 100 / @side_slope
  ground.clamp(level - rise, level + rise) - ground
}

// Raising a pad lifts its surface everywhere, and by no more than the pad was raised.
pub proof fn raising_lifts_the_surface(
  pad: Pad,
  height: Elevation,
  point: Point,
  ground: Elevation,
) {
  require height >= pad.height
  claim 0
    <= Pad { ..pad, height }.change_at(point, ground) - pad.change_at(point, ground)
    <= height - pad.height
}

fn Pad.nearest(self, point: Point) -> Point {
  (low, high) = (@southwest(), @northeast())
  Point { x: point.x.clamp(low.x, high.x), y: point.y.clamp(low.y, high.y) }
}

test "a side slope starts from the tilted edge, and fans out at a corner" {
  pad = Pad {
    x: 0,
    y: 0,
    width: 20_000,
    length: 10_000,
    height: 5000,
    tilt_east: 100,
    tilt_north: -40,
    side_slope: 200,
  }

  expect pad.change_at(Point { x: 0, y: 0 }, 0) == 5000
  expect pad.change_at(Point { x: 10_000, y: 5000 }, 0) == 5800
  expect pad.change_at(Point { x: 14_000, y: 0 }, 0) == 4000
  expect pad.change_at(Point { x: 14_000, y: 0 }, 9000) == -1000
  expect pad.change_at(Point { x: -13_000, y: -9000 }, 0) == 1700
  expect pad.change_at(Point { x: 30_000, y: 0 }, 0) == 0
}
