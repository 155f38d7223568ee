import random
import ./plan { Plan }
import ./sites { square_pad }
import ./totals { volume_number }
import ./volumes { totals_of }

fn elevation_at(site: Survey, x: Int, y: Int) -> Int? {
  site.grid.blend(Point { x, y }, cell => site.ground[cell])
}

test "three numbers to a line are an easting, a northing and an elevation in feet" {
  site = parse("# a wedge, of dirt\n0 0 10\n\n10,0,11\r\n 0\t10  12.0004\n0 0 10").survey
  expect site.units == :feet
  expect elevation_at(site, 2000, 3000) == 10_800
  expect elevation_at(site, 6000, 6000) is none
}

test "a header names the columns, as in a surveyor's export" {
  site = parse("""
    \u{feff}units meters
    Point,Northing,Easting,Elevation,Description
    1,5400000,600000,10,"fence, north"
    2,5400000,600010,11,12" oak
    3,5400010,600000,12,
    """).survey
  expect site.units == :meters
  expect elevation_at(site, 600_002_000, 5_400_003_000) == 10_800
}

test "a shot isn't lost because its note begins with #" {
  site = parse("""
    Description,Easting,Northing,Elevation
    "corner",0,0,10
    "corner",10,0,10
    "corner",0,10,10
    "#5 rebar",2,2,15
    """).survey
  expect site.highest > 14_000
}

expect read_contents("note,x,y,z\nUnits,1,2,3")
  == Contents { units: :feet, shots: [Shot { x: 1000, y: 2000, elevation: 3000 }] }

// Notes are made of what the reader looks for elsewhere.
const note_pieces = ["#", "units", "Units", "meters", "x", "z", "5", ",", " ", "\"", "oak"]

type NoteColumn = Int where 0 <= it <= 3

test "no quoted note, in any column, changes the shots or their units" (
  notes: List<List<u8>>,
  column: NoteColumn,
) {
  var header: List<Text> = ["x", "y", "z"], shots = List<Shot>()
  header.insert(column, "note")
  var text = "# a comment, with 3 in it\nunits meters\n{header.join(",")}\n"
  for index, pieces in notes {
    note = pieces.map(piece => note_pieces[piece % note_pieces.size]).join("")
    var cells: List<Text> = ["{index}", "7", "9"]
    cells.insert(column, "\"{note.replace("\"", "\"\"")}\"")
    text.add("{cells.join(",")}\n")
    shots.push(Shot { x: index * unit, y: 7 * unit, elevation: 9 * unit })
  }

  expect read_contents(text) == Contents { units: :meters, shots }
}

// Each | stands for a tab.
fn tabbed(lines: [Str]) -> Text { lines.join("\n").replace("|", "\t") }

const tabbed_corners: List<Str> = [
  "Point|Northing|Easting|Elevation|Description",
  "1|0|0|100|GND",
  "2|0|400|100|GND",
  "3|350|0|100|GND",
  "4|350|400|100|GND",
]

// The cut and the fill of a pad that's 100 feet square, in the middle of 400 by 350.
fn yards_for_pad(site: Survey, height: Int) -> (Text, Text) {
  totals = totals_of(site, Plan { pads: [square_pad(200, 175, 100, height)] })
  (volume_number(totals.cut, site), volume_number(totals.fill, site))
}

test "under a header with tabs, a cell may be empty, or hold spaces or commas" {
  last = each("CP 5|175|200|100|", "5|175|200|100|TOP OF BANK", "5|175|200|100|OAK, 24 IN")
  expect yards_for_pad(parse(tabbed(tabbed_corners + [last])).survey, 100) == ("0.0", "0.0")
}

test "a note isn't taken for an elevation that's missing" {
  text = tabbed(tabbed_corners + ["5|175|200||24 OAK"])
  expect parse(text) fails SurveyError.line(6, :not_a_number)
}

const loose_cells = [
  "", "", " ", "oak", "24", "CP 5", "24 OAK", "1, 2", "12\" oak", "units, old", "#5",
]

// What became of a row of a table.
type Fate = kept | struck_out | lost_a_number

test "a table with tabs is read by its header's columns, whatever its other cells hold" (
  seed: u32,
  fates: List<Fate>,
) {
  var rng = random.new(seed), shots = List<Shot>(), skipped = List<Int>()
  var header: List<Str> = ["x", "y", "z", "note", "Point ID", "kind, size", ""]
  header.truncate(3 + rng.below(5))
  rng.shuffle(edit header)
  var lines: List<Text> = [header.join("\t"), "units meters" + "\t".repeat(rng.below(header.size))]
  for x, fate in fates {
    var cells = header.map(name => match name {
      "x" => "{x}"
      "y" => Text(" 7")
      "z" => Text("9 ")
      else => Text(loose_cells[rng.below(loose_cells.size)])
    })

    if cells[0].starts_with("#") { cells[0] = "\"{cells[0]}\"" }
    if fate is :lost_a_number {
      cells[header.find(["x", "y", "z"][rng.below(3)]) else panic("it has all three")] = ""
    }

    if fate is :struck_out { cells[0] = "#{cells[0]}" }
    lines.push(cells.join("\t"))
    match fate {
      :kept => shots.push(Shot { x: x * unit, y: 7 * unit, elevation: 9 * unit })
      :struck_out => skipped.push(lines.size)
      :lost_a_number => {
        expect read_contents(lines.join("\n")) fails SurveyError.line(number, :not_a_number)
          and number == lines.size
        _ = lines.pop()
      }
    }
  }

  expect read_contents(lines.join("\r\n"))
    == Contents { units: :meters, shots, skipped_lines: skipped }
}

test "under a header with tabs, a line that has none is split at its commas or spaces" {
  text = tabbed(["x|y|z|note", "|# indented", each("1,2,3,old oak", "1 2 3 oak")])
  expect read_contents(text)
    == Contents { units: :feet, shots: [Shot { x: 1000, y: 2000, elevation: 3000 }] }
}

test "without a header that's separated by tabs, tabs are like spaces" {
  header = each("", "x y z", "x y|z", "x,|y,|z")
  site = parse(tabbed([header, "0||0||100", "400||0||100", "0 350|100", "400|350|100|"])).survey
  expect yards_for_pad(site, 101) == ("0.0", "385.3")
}

test "a bad line is refused by its number" {
  expect parse("0 0 1\n1 1") fails SurveyError.line(2, :wrong_count)
  expect parse("0 0 1\n1 1 high") fails SurveyError.line(2, :not_a_number)
  expect parse("0 0 1\nx y z") fails SurveyError.line(2, :not_a_number)
  expect parse("0 0 1\n\n0 0 2") fails SurveyError.line(3, :conflict)
  expect parse("0 0 100001") fails SurveyError.line(1, :out_of_range)
  expect parse("1e300 0 0") fails SurveyError.line(1, :out_of_range)
  expect parse("1,5000,6000,10,oak") fails SurveyError.line(1, :bad_header)
  expect parse("x,east,y,z") fails SurveyError.line(1, :bad_header)
  expect parse("units cubits") fails SurveyError.line(1, :bad_units)
  expect parse("units feet\nunits meters") fails SurveyError.line(2, :bad_units)
}

// The marks that survey and mapping programs write, some of which are beyond any elevation.
const usual_marks = ["-9999", "-9999.000", "-9.999e3", "-32768", "-999999", "-3.4028235e38"]

test "on any line and in any layout, an elevation is refused as a mark exactly if it's -9,999 or lower" (
  shots_before: u8,
  thousandths: u16,
  is_mark: Bool,
) {
  elevation = if is_mark {
    each(usual_marks.map(mark => Text(mark)) + [measure.length_text(-9_999_000 - Int(thousandths))])
  } else {
    measure.length_text(-9_998_999 + Int(thousandths))
  }

  (heading, row) = each(
    ("# feet\n\n", "X 7 Z\n"),
    ("units meters\n\n", "X,7,Z\n"),
    ("units feet\nelev,note,n,e\n", "\"Z\",oak,7,X\n"),
  )
  var text = Text(heading)
  for x, z in List.filled(shots_before, Text("100")) + [elevation, "100"] {
    text.add(row.replace("X", "{-9999 - x}").replace("Z", z))  // An easting is never a mark.
  }

  contents = read_contents(text) catch e {
    expect is_mark and "{e}".starts_with("line {Int(shots_before) + 3}: ")
    expect "{e}".ends_with("looks like a mark for no data")
    return
  }

  expect not is_mark and measure.length_text(contents.shots[shots_before].elevation) == elevation
}

test "a survey has to enclose some ground, and not too much" {
  expect parse(
    each("", "0 0 1", "0 0 1\n1 1 1\n2 2 1", "0 0 1\n5 0 1\n0 0.001 1")
  ) fails SurveyError.no_area
  expect parse("0 0 1\n1000000.001 0 1\n0 5 1") fails SurveyError.too_wide
}

test "damaged input is read or refused" (position: u8, replacement: u8) {
  var input = copy "units feet\nx,y,z,note\n0,0,1,\"a,b\"\n2,0,2,\n0,2,3,c\n".bytes
  input[position % input.size] = replacement
  _ = parse(input.utf8_lossy()) catch SurveyError(_) { return }
}
