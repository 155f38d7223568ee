// Where a new pad goes, and how far a key changes one.
import ./measure { Coordinate, Depth, Elevation, Point, round_step, unit }
import ./pad { Pad, SideSlope, Span, Tilt }
import ./survey { Survey }

pub type Field = x | y | width | length | height | tilt_east | tilt_north | side_slope | paving

pub table Direction | sign: Int {
  up                | 1
  down              | -1
}

// A slide or a resize goes by the size of the site, which takes about `across` steps to cross.
pub table Step | across: Int | height: Int | tilt: Int | side_slope: Int | depth: Int | next: Step {
  fine         | 1000        | 10          | 1         | 5               | 10         | :medium
  medium       | 100         | 100         | 5         | 25              | 50         | :coarse
  coarse       | 25          | 1000        | 20        | 100             | 250        | :fine
}

pub fn Step.distance(self, survey: Survey) -> Int {
  round_step(max(survey.grid.width(), survey.grid.length()) / @across)
}

// Returns none if the field would leave its range.
pub fn adjusted(pad: Pad, field: Field, direction: Direction, step: Step, survey: Survey) -> Pad? {
  distance = step.distance(survey)
  var changed = pad
  match field {
    :x => changed.x = try Coordinate.of(stepped(pad.x, direction, distance))
    :y => changed.y = try Coordinate.of(stepped(pad.y, direction, distance))
    :width => changed.width = try Span.of(stepped(pad.width, direction, distance))
    :length => changed.length = try Span.of(stepped(pad.length, direction, distance))
    :height => changed.height = try Elevation.of(stepped(pad.height, direction, step.height))
    :tilt_east => changed.tilt_east = try Tilt.of(stepped(pad.tilt_east, direction, step.tilt))
    :tilt_north => changed.tilt_north = try Tilt.of(stepped(pad.tilt_north, direction, step.tilt))
    :side_slope =>
      changed.side_slope = try SideSlope.of(stepped(pad.side_slope, direction, step.side_slope))
    :paving => changed.paving = try adjusted_depth(pad.paving, direction, step)
  }

  changed
}

pub fn adjusted_depth(depth: Depth, direction: Direction, step: Step) -> Depth? {
  Depth.of(stepped(depth, direction, step.depth))
}

// The next multiple of the step, so that an odd value such as a balanced height gets round again.
fn stepped(value: Int, direction: Direction, step: Int) -> Int {
  match direction {
    :up => (value.floor_div(step) + 1) * step
    :down => (value.ceil_div(step) - 1) * step
  }
}

// Returns a level pad that's on the ground and in proportion to the site. It goes in the middle, or
// beside that if the middle is taken.
pub fn new_pad(survey: Survey, others: [Pad]) -> Pad {
  cells = survey.surveyed_cells()
  side = cells.size.isqrt() * survey.grid.spacing
  distance = Step.medium.distance(survey)
  width = max((side / 5).round_up(distance), unit)
  length = max((side / 7).round_up(distance), unit)
  middle = Point {
    x: cells.sum(cell => survey.grid.center(cell).x) / cells.size,
    y: cells.sum(cell => survey.grid.center(cell).y) / cells.size,
  }

  spots = [(0, 0), (-1, 0), (1, 0), (0, -1), (0, 1), (-1, -1), (1, -1), (-1, 1), (1, 1)].map(
    ((east, north)) => Point {
      x: middle.x + east * width * 3 / 2,
      y: middle.y + north * length * 3 / 2,
    }
  )
  spot = spots.first_where(point => not others.any(other => other.encloses(point))) else middle
  cell = cells.min_by(candidate => squared_distance(survey.grid.center(candidate), spot))
    else panic("a survey has some ground")
  center = survey.grid.center(cell)
  ground = survey.ground[cell] else panic("that cell was surveyed")
  Pad {
    x: center.x - center.x % distance,
    y: center.y - center.y % distance,
    width,
    length,
    height: ground - ground % Step.medium.height,
  }
}

fn squared_distance(a: Point, b: Point) -> Int { (a.x - b.x).pow(2) + (a.y - b.y).pow(2) }
