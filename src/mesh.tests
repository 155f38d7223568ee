// So few positions that shots often share a line or a circle.
type Place = Int where 0 <= it <= 6

fn distinct_shots(
  places: [(Place, Place)],
  scale: Int,
  elevation: fn(Int, Int) -> Int,
) -> List<Shot> {
  Set.of(places).keys().map(((x, y)) => Shot {
    x: x * scale,
    y: y * scale,
    elevation: elevation(x * scale, y * scale),
  })
}

// A point is within the outline exactly if some three shots surround it.
fn is_surrounded(shots: [Shot], point: Point) -> Bool {
  points = shots.map(shot => shot.point())
  points.any(a => points.any(b => points.any(c => {
    side(a, b, c) > 0
      and side(a, b, point) >= 0
      and side(b, c, point) >= 0
      and side(c, a, point) >= 0
  })))
}

test "a plane is reproduced within the outline, and nothing beyond it" (
  places: List<(Place, Place)>,
  x: u8,
  y: u8,
) {
  shots = distinct_shots(places, 40, (east, north) => 3 * east - 2 * north)
  point = Point { x, y }
  expected: Int? = if is_surrounded(shots, point) { 3 * point.x - 2 * point.y } else { none }
  var mesh = Mesh.of(shots) else {
    expect shots.all(shot => not is_surrounded(shots, shot.point()))
    return
  }

  expect mesh.elevation_at(point) == expected
}

test "the ground passes through every shot, and no circle holds one" (
  places: List<(Place, Place)>,
) {
  shots = distinct_shots(places, max_extent / 6, (x, y) => (x * 7 + y * 13) % 100_000_000)
  var mesh = Mesh.of(shots) else return
  for shot in shots { expect mesh.elevation_at(shot.point()) == shot.elevation }
  for (a, b), c in mesh.third_corner {
    if a == outside or b == outside or c == outside { continue }
    expect side(mesh.point(a), mesh.point(b), mesh.point(c)) > 0
    expect not shots.any(shot => mesh.is_displaced(a, b, c, shot.point()))
  }
}

test "a narrow ridge is joined across its short diagonal" {
  var mesh = Mesh.of([
    Shot { x: -100, y: 0, elevation: 0 },
    Shot { x: 100, y: 0, elevation: 0 },
    Shot { x: 0, y: 10, elevation: 50 },
    Shot { x: 0, y: -10, elevation: 50 },
  ]) else panic("they aren't in a line")
  expect mesh.elevation_at(Point { x: 0, y: 0 }) == 50
  expect mesh.elevation_at(Point { x: 50, y: 0 }) == 25
}
