// Reads a file of surveyed elevations. README.md describes the layout.
import csv
import ./grid { Grid }
import ./measure { Coordinate, Elevation, Point, Units, unit }
import ./mesh { Mesh, Shot, max_extent }
import ./survey { Survey }

// Survey programs write this, or something lower, where they have no elevation.
const highest_no_data_mark = -9999 * unit

pub table LineProblem | message: LogLine {
  bad_units           | "expected one line of either `units feet` or `units meters`"
  bad_header          | "expected three numbers, or a header with one easting, northing and elevation"
  wrong_count         | "it has the wrong number of columns"
  not_a_number        | "the easting, northing and elevation have to be numbers"
  out_of_range        | "coordinates have to be within ±1,000,000,000, and elevations ±100,000"
  no_data             | "an elevation of -9,999 or lower looks like a mark for no data"
  conflict            | "an earlier line gives this point a different elevation"
}

pub type SurveyError = line(Int, LineProblem) | no_area | too_wide

pub SurveyError is Shown {
  fn text(self) -> LogLine {
    match self {
      :line(number, problem) => "line {number}: {problem.message}"
      :no_area => "its points don't enclose any ground"
      :too_wide => "its points are more than 1,000,000 feet or meters apart"
    }
  }
}

type Separator = tabs | commas | spaces

// The separator of a line that no header has any say in.
fn Separator.usual_for(line: Str) -> Separator {
  if line.contains(",") { :commas } else { :spaces }
}

fn Separator.split(self, line: Str) -> List<Text> {
  match self {
    :tabs => split_at(line, '\t')
    :spaces => line.words().map(word => Text(word))
    :commas => {
      // Field notes such as `12" oak` aren't valid CSV, so those lines are split at every comma.
      rows = csv.rows(line, ',') catch csv.ParseError(_) { return split_at(line, ',') }
      rows.flat_map(row => row.map(cell => Text(cell.trim())))
    }
  }
}

fn split_at(line: Str, separator: u8) -> List<Text> {
  line.split(separator).map(cell => Text(cell.trim()))
}

// Which columns hold what. `is_tabbed` says that the header was separated by tabs.
data Layout { x: Size, y: Size, elevation: Size, count: Size, is_tabbed: Bool = false }

const bare_layout = Layout { x: 0, y: 1, elevation: 2, count: 3 }

// The separator of a row of the table, or of one that's commented out.
fn Layout.separator_for(self, line: Str) -> Separator {
  if @is_tabbed and line.contains("\t") { :tabs } else { Separator.usual_for(line) }
}

type Line =
  | remark        // It's blank, or an ordinary comment.
  | skipped_shot  // It's a comment that would read as a shot without its #.
  | units(Units)
  | header(Layout)
  | shot(Shot)

// What a file's lines say, before they're made into ground.
data Contents { units: Units, shots: List<Shot>, skipped_lines: List<Int> = [] }

pub data Reading {
  survey: Survey,
  skipped_lines: List<Int> = [],  // The comments that would read as shots without their #.
}

// What to tell the user as the survey opens. It's empty if no shot was skipped.
pub fn Reading.notice(self) -> Text {
  match @skipped_lines {
    [] => ""
    [only] => "Skipped 1 comment that reads as a shot, at line {only}."
    [first, ..] =>
      "Skipped {@skipped_lines.size} comments that read as shots, the first at line {first}."
  }
}

pub fn parse(text: Str) -> Reading {
  Contents { units, shots, skipped_lines } = read_contents(text)
  grid = grid_over(shots)
  var mesh = Mesh.of(shots) else fail SurveyError.no_area
  survey = Survey.of(units, grid, point => mesh.elevation_at(point)) else fail SurveyError.no_area
  Reading { survey, skipped_lines }
}

fn read_contents(text: Str) -> Contents {
  var units: Units? = none, layout: Layout? = none
  var elevations = Map<(Coordinate, Coordinate), Elevation>(), skipped_lines = List<Int>()
  for index, line in text.trim_prefix("\u{feff}").lines() {
    number = index + 1
    kind = read_line(line, layout) catch problem { fail SurveyError.line(number, problem) }
    match kind {
      :remark => {}
      :skipped_shot => skipped_lines.push(number)
      :units(_) if units is not none => fail SurveyError.line(number, :bad_units)
      :units(named) => units = named
      :header(named) => layout = named
      :shot(shot) => {
        layout = layout else bare_layout  // No header can follow a shot.
        if elevations.get_or_insert((shot.x, shot.y), shot.elevation) != shot.elevation {
          fail SurveyError.line(number, :conflict)
        }
      }
    }
  }

  shots = elevations.map(((x, y), elevation) => Shot { x, y, elevation })
  Contents { units: units else :feet, shots, skipped_lines }
}

// Tells what kind of line this is. It's the only function that chooses how a line is split.
// `settled` is none until there has been a header or a shot.
fn read_line(line: Str, settled: Layout?) -> Line {
  layout = settled else bare_layout
  cells = layout.separator_for(line).split(line)
  if is_comment(line, cells, layout) {
    row = uncommented(line)
    return if is_shot(layout.separator_for(row).split(row), layout) {
      :skipped_shot
    } else {
      :remark
    }
  }

  if cells.all(cell => cell.is_empty()) { return :remark }

  // A shot's note may be "units" too, but a shot has numbers. A units line has no columns, so it's
  // split the same way under any header.
  if cells.all(cell => cell.to_float() is none) {
    words = Separator.usual_for(line).split(line)
    if words[0].lower_ascii() == "units" {
      return :units(named_units(words[1..]) else fail LineProblem.bad_units)
    }
  }

  if settled is not none or is_bare_shot(cells) { return :shot(read_shot(cells, layout)) }

  // A header is separated by tabs if, split at them alone, it names the three columns.
  if named_columns(Separator.tabs.split(line)) is some(named) {
    return :header(Layout { ..named, is_tabbed: true })
  }

  :header(named_columns(cells) else fail LineProblem.bad_header)
}

// A comment may be indented, but a tab that begins a whole row of cells ends an empty one.
fn is_comment(line: Str, cells: [Text], layout: Layout) -> Bool {
  line.trim().starts_with("#") and not (cells.size == layout.count and cells[0].is_empty())
}

fn uncommented(comment: Str) -> Str {
  line = comment.trim_start()
  line[line.skip(0, "#")..]
}

fn is_shot(cells: [Text], layout: Layout) -> Bool {
  _ = read_shot(cells, layout) catch LineProblem(_) { return false }
  true
}

fn named_units(cells: [Text]) -> Units? {
  [name] = cells.filter(cell => not cell.is_empty()) else return none
  Units.from_name(name.lower_ascii())
}

fn is_bare_shot(cells: [Text]) -> Bool {
  cells.size == 3 and cells.all(cell => cell.to_float() is not none)
}

fn named_columns(cells: [Text]) -> Layout? {
  Layout {
    x: try only_column(cells, ["x", "e", "east", "easting"]),
    y: try only_column(cells, ["y", "n", "north", "northing"]),
    elevation: try only_column(cells, ["z", "elev", "elevation"]),
    count: cells.size,
  }
}

fn only_column(cells: [Text], names: [Str]) -> Size? {
  matches = cells.map(cell => names.has(cell.lower_ascii()))
  if matches.count(is_match => is_match) == 1 { matches.find(true) } else { none }
}

fn read_shot(cells: [Text], layout: Layout) -> Shot {
  if cells.size != layout.count { fail LineProblem.wrong_count }
  if read_thousandths(cells[layout.elevation]) <= F64(highest_no_data_mark) {
    fail LineProblem.no_data
  }

  Shot {
    x: Coordinate.of(read_length(cells[layout.x])) else fail LineProblem.out_of_range,
    y: Coordinate.of(read_length(cells[layout.y])) else fail LineProblem.out_of_range,
    elevation: Elevation.of(read_length(cells[layout.elevation]))
      else fail LineProblem.out_of_range,
  }
}

fn read_length(cell: Str) -> Int {
  read_thousandths(cell).to_int() else fail LineProblem.out_of_range
}

// It's a whole number, but a mark such as -3.4e38 doesn't fit in an Int.
fn read_thousandths(cell: Str) -> F64 {
  number = cell.to_float() else fail LineProblem.not_a_number
  (number * F64(unit)).round()
}

fn grid_over(shots: [Shot]) -> Grid {
  (xs, ys) = (shots.map(shot => shot.x), shots.map(shot => shot.y))
  (some(west), some(east), some(south), some(north)) =
    (xs.min(), xs.max(), ys.min(), ys.max()) else fail SurveyError.no_area
  if east - west > max_extent or north - south > max_extent { fail SurveyError.too_wide }
  Grid.covering(Point { x: west, y: south }, Point { x: east, y: north })
}
