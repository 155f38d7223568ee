// Reads a file of surveyed elevations. README.md describes the layout.
import csv
import ./grid { Grid }
import ./measure { Coordinate, Elevation, Point, Units, unit }
import ./mesh { Mesh, Shot, max_extent }
import ./survey { Survey }

// Survey programs write this, or something lower, where they have no elevation.
const highest_no_data_mark = -9999 * unit

pub table LineProblem | message: LogLine {
  bad_units           | "expected one line of either `units feet` or `units meters`"
  bad_header          | "expected three numbers, or a header with one easting, northing and elevation"
  wrong_count         | "it has the wrong number of columns"
  not_a_number        | "the easting, northing and elevation have to be numbers"
  out_of_range        | "coordinates have to be within ±1,000,000,000, and elevations ±100,000"
  no_data             | "an elevation of -9,999 or lower looks like a mark for no data"
  conflict            | "an earlier line gives this point a different elevation"
}

pub type SurveyError = line(Int, LineProblem) | no_area | too_wide

pub SurveyError is Shown {
  fn text(self) -> LogLine {
    match self {
      :line(number, problem) => "line {number}: {problem.message}"
      :no_area => "its points don't enclose any ground"
      :too_wide => "its points are more than 1,000,000 feet or meters apart"
    }
  }
}

// Which columns hold what.
data Layout { x: Size, y: Size, elevation: Size, count: Size, is_tabbed: Bool = false }

const bare_layout = Layout { x: 0, y: 1, elevation: 2, count: 3 }

fn Layout.split(self, line: Str) -> List<Text> {
  if @is_tabbed and line.contains("\t") { split_at(line, '\t') } else { cells_of(line) }
}

pub data Reading {
  survey: Survey,
  skipped_lines: List<Int> = [],  // The comments that would read as shots without their #.
}

// What to tell the user as the survey opens. It's empty if no shot was skipped.
pub fn Reading.notice(self) -> Text {
  match @skipped_lines {
    [] => ""
    [only] => "Skipped 1 comment that reads as a shot, at line {only}."
    [first, ..] =>
      "Skipped {@skipped_lines.size} comments that read as shots, the first at line {first}."
  }
}

pub fn parse(text: Str) -> Reading {
  (units, shots, skipped_lines) = read_shots(text)
  grid = grid_over(shots)
  var mesh = Mesh.of(shots) else fail SurveyError.no_area
  survey = Survey.of(units, grid, point => mesh.elevation_at(point)) else fail SurveyError.no_area
  Reading { survey, skipped_lines }
}

fn read_shots(text: Str) -> (Units, List<Shot>, List<Int>) {
  var units: Units? = none, layout: Layout? = none
  var elevations = Map<(Coordinate, Coordinate), Elevation>(), skipped_lines = List<Int>()
  for index, line in text.trim_prefix("\u{feff}").lines() {
    columns = layout else bare_layout
    cells = columns.split(line)
    if is_comment(line, cells, columns) {
      if hides_shot(line, columns) { skipped_lines.push(index + 1) }
      continue
    }

    if cells.all(cell => cell.is_empty()) { continue }
    {
      if is_units_line(line, cells) {
        if units is not none { fail LineProblem.bad_units }
        units = named_units(cells_of(line)[1..]) else fail LineProblem.bad_units
      } else if layout is none and not is_bare_shot(cells) {
        layout = read_header(line) else fail LineProblem.bad_header
      } else {
        layout = columns
        shot = read_shot(cells, columns)
        if elevations.get_or_insert((shot.x, shot.y), shot.elevation) != shot.elevation {
          fail LineProblem.conflict
        }
      }
    } catch problem {
      fail SurveyError.line(index + 1, problem)
    }
  }

  (units else :feet, elevations.map(((x, y), elevation) => Shot { x, y, elevation }), skipped_lines)
}

// A comment may be indented, but a tab that begins a whole row of cells ends an empty one.
fn is_comment(line: Str, cells: [Text], layout: Layout) -> Bool {
  line.trim().starts_with("#") and not (cells.size == layout.count and cells[0].is_empty())
}

fn hides_shot(comment: Str, layout: Layout) -> Bool {
  line = comment.trim_start()
  _ = read_shot(layout.split(line[line.skip(0, "#")..]), layout) catch LineProblem(_) {
    return false
  }

  true
}

fn cells_of(line: Str) -> List<Text> {
  if not line.contains(",") { return line.words().map(word => Text(word)) }

  // Field notes such as `12" oak` aren't valid CSV, so those lines are split at every comma.
  rows = csv.rows(line, ',') catch csv.ParseError(_) { return split_at(line, ',') }
  rows.flat_map(row => row.map(cell => Text(cell.trim())))
}

fn split_at(line: Str, separator: u8) -> List<Text> {
  line.split(separator).map(cell => Text(cell.trim()))
}

// A shot's note may be "units" too, but a shot has numbers. The line has no columns, so it's read
// the same way under any header.
fn is_units_line(line: Str, cells: [Text]) -> Bool {
  cells.all(cell => cell.to_float() is none) and cells_of(line)[0].lower_ascii() == "units"
}

fn named_units(cells: [Text]) -> Units? {
  [name] = cells.filter(cell => not cell.is_empty()) else return none
  Units.from_name(name.lower_ascii())
}

fn is_bare_shot(cells: [Text]) -> Bool {
  cells.size == 3 and cells.all(cell => cell.to_float() is not none)
}

fn read_header(line: Str) -> Layout? {
  if named_columns(split_at(line, '\t')) is some(layout) {
    return Layout { ..layout, is_tabbed: true }
  }

  named_columns(cells_of(line))
}

fn named_columns(cells: [Text]) -> Layout? {
  Layout {
    x: try only_column(cells, ["x", "e", "east", "easting"]),
    y: try only_column(cells, ["y", "n", "north", "northing"]),
    elevation: try only_column(cells, ["z", "elev", "elevation"]),
    count: cells.size,
  }
}

fn only_column(cells: [Text], names: [Str]) -> Size? {
  matches = cells.map(cell => names.has(cell.lower_ascii()))
  if matches.count(is_match => is_match) == 1 { matches.find(true) } else { none }
}

fn read_shot(cells: [Text], layout: Layout) -> Shot {
  if cells.size != layout.count { fail LineProblem.wrong_count }
  if read_thousandths(cells[layout.elevation]) <= F64(highest_no_data_mark) {
    fail LineProblem.no_data
  }

  Shot {
    x: Coordinate.of(read_length(cells[layout.x])) else fail LineProblem.out_of_range,
    y: Coordinate.of(read_length(cells[layout.y])) else fail LineProblem.out_of_range,
    elevation: Elevation.of(read_length(cells[layout.elevation]))
      else fail LineProblem.out_of_range,
  }
}

fn read_length(cell: Str) -> Int {
  read_thousandths(cell).to_int() else fail LineProblem.out_of_range
}

// It's a whole number, but a mark such as -3.4e38 doesn't fit in an Int.
fn read_thousandths(cell: Str) -> F64 {
  number = cell.to_float() else fail LineProblem.not_a_number
  (number * F64(unit)).round()
}

fn grid_over(shots: [Shot]) -> Grid {
  (xs, ys) = (shots.map(shot => shot.x), shots.map(shot => shot.y))
  (some(west), some(east), some(south), some(north)) =
    (xs.min(), xs.max(), ys.min(), ys.max()) else fail SurveyError.no_area
  if east - west > max_extent or north - south > max_extent { fail SurveyError.too_wide }
  Grid.covering(Point { x: west, y: south }, Point { x: east, y: north })
}
