// Joins scattered survey shots into Delaunay triangles, across which the ground is taken as flat.
//
// Shots are inserted one at a time (Bowyer-Watson). Every test of position is exact, so shots in
// rows or on circles need no special care.
import random
import ./measure { Coordinate, Elevation, Point, unit }

// How far apart shots may be on either axis, so that `side` fits an Int and `is_in_circle` an i128.
pub const max_extent = 1_000_000 * unit

pub data Shot { x: Coordinate, y: Coordinate, elevation: Elevation }

pub fn Shot.point(self) -> Point { Point { x: @x, y: @y } }

// A made-up corner that each edge of the outline forms a triangle with. It lets a shot beyond the
// outline be inserted like any other.
const outside = -1

// Two corners, in counterclockwise order around the triangle that's on their left.
type Edge = (Int, Int)

pub type Mesh {
  shots: List<Shot>,
  third_corner: Map<Edge, Int>,
  cursor: Edge,  // An edge of a real triangle, where the next search starts.
}

// Returns none if the shots are all in one line. No two may be at the same point.
pub fn Mesh.of(take shots: List<Shot>) -> Mesh? {
  order_for_insertion(edit shots)
  [first, second] = shots.first_items(2).map(shot => shot.point()) else return none
  shots.swap(2, try shots.find_where(shot => side(first, second, shot.point()) != 0))
  if side(first, second, shots[2].point()) < 0 { shots.swap(0, 1) }

  var mesh = Mesh { shots, third_corner: Map(), cursor: (0, 1) }
  mesh.add_triangle(0, 1, 2)
  for (a, b) in [(1, 0), (2, 1), (0, 2)] { mesh.add_triangle(a, b, outside) }
  for corner in 3..mesh.shots.size { mesh.insert(corner) }
  mesh
}

// Returns none outside the outline of the shots. It's quickest near the point that was asked last.
pub fn Mesh.elevation_at(edit self, point: Point) -> Elevation? {
  (a, b, c) = @walk_to(point)
  if c == outside { return none }

  var weighted: i128 = 0, total: i128 = 0
  for (corner, from, to) in [(a, b, c), (b, c, a), (c, a, b)] {
    weight = i128(side(@point(from), @point(to), point))
    weighted += weight * @shots[corner].elevation
    total += weight
  }

  Int((2 * weighted + total).floor_div(2 * total))
}

// Shuffling keeps each insertion's changes few. Then each round, which doubles the mesh, is put in
// Z order to keep the walks short. The first sort makes the mesh independent of the file's order.
fn order_for_insertion(edit shots: List<Shot>) {
  shots.sort_by(shot => (shot.x, shot.y))
  west = shots.first()?.x else return
  south = shots.map(shot => shot.y).min() else return
  var rng = random.new(1), end = shots.size
  rng.shuffle(edit shots)
  while end > 1 {
    shots[end / 2..end].sort_by_int(shot => z_order(shot.x - west, shot.y - south))
    end /= 2
  }
}

fn z_order(x: Int, y: Int) -> Int {
  var key = 0
  for bit in reverse 0..30 { key = 4 * key + 2 * ((y >> bit) & 1) + ((x >> bit) & 1) }
  key
}

fn Mesh.point(self, corner: Int) -> Point { @shots[corner].point() }

fn Mesh.corner_left_of(self, a: Int, b: Int) -> Int {
  @third_corner.get((a, b)) else panic("every edge has a triangle on each side")
}

fn Mesh.add_triangle(edit self, a: Int, b: Int, c: Int) {
  @third_corner[(a, b)] = c
  @third_corner[(b, c)] = a
  @third_corner[(c, a)] = b
  if a != outside and b != outside and c != outside { @cursor = (a, b) }
}

fn Mesh.remove_triangle(edit self, a: Int, b: Int, c: Int) {
  for edge in [(a, b), (b, c), (c, a)] { _ = @third_corner.swap_remove(edge) }
}

// Returns the triangle that holds the point. Its last corner is `outside` if there's no real one.
fn Mesh.walk_to(edit self, point: Point) -> (Int, Int, Int) {
  var edge = @cursor
  loop {
    (a, b) = edge
    c = @corner_left_of(a, b)
    if c == outside { return (a, b, c) }
    @cursor = edge
    edge = [(b, a), (c, b), (a, c)].first_where(
      ((from, to)) => side(@point(from), @point(to), point) > 0
    ) else return (a, b, c)
  }
}

// Removes the triangles whose circles hold the new corner, and joins it to the rim of that hole.
fn Mesh.insert(edit self, corner: Int) {
  point = @point(corner)
  (a, b, c) = @walk_to(point)
  @remove_triangle(a, b, c)
  var rim: List<Edge> = [(a, b), (b, c), (c, a)]
  while rim.pop() is some((from, to)) {
    beyond = @corner_left_of(to, from)
    if @is_displaced(to, from, beyond, point) {
      @remove_triangle(to, from, beyond)
      rim.push((from, beyond))
      rim.push((beyond, to))
    } else {
      @add_triangle(corner, from, to)
    }
  }
}

fn Mesh.is_displaced(self, a: Int, b: Int, c: Int, point: Point) -> Bool {
  if a == outside { return is_beyond(@point(b), @point(c), point) }
  if b == outside { return is_beyond(@point(c), @point(a), point) }
  if c == outside { return is_beyond(@point(a), @point(b), point) }
  is_in_circle(@point(a), @point(b), @point(c), point)
}

// Twice the area of the triangle. It's positive if `point` is left of the line from a to b.
fn side(a: Point, b: Point, point: Point) -> Int {
  (b.x - a.x) * (point.y - a.y) - (b.y - a.y) * (point.x - a.x)
}

// Whether the point is outside this edge of the outline, or on it.
fn is_beyond(a: Point, b: Point, point: Point) -> Bool {
  turn = side(a, b, point)
  is_between = (a.x - point.x) * (b.x - point.x) + (a.y - point.y) * (b.y - point.y) < 0
  turn > 0 or (turn == 0 and is_between)
}

fn is_in_circle(a: Point, b: Point, c: Point, point: Point) -> Bool {
  var determinant: i128 = 0
  for (corner, from, to) in [(a, b, c), (b, c, a), (c, a, b)] {
    (east, north) = (corner.x - point.x, corner.y - point.y)
    determinant += i128(east * east + north * north) * side(from, to, point)
  }

  determinant > 0
}
