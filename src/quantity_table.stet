// Shows the quantities, laid out so that no figure is cut short.
import extra/term_ui as ui
import extra/tui { Run, Style }
import ./app { App }
import ./quantities { Amounts, Finish, Quantities }
import ./survey { Survey }
import ./totals { area_number, volume_number, volume_text }

const titles: [Str; 4] = ["Area", "Cut", "Fill", "Paving"]
const widest_gap = 3

const strong = Style { bold: true }

// A row of the table. Its figures are in the order of `titles`, and may stop before the paving.
data Entry { name: Text, figures: List<Text>, style: Style = Style {} }

fn Entry.of(take name: Text, amounts: Amounts, survey: Survey) -> Entry {
  var figures: List<Text> = [
    area_number(amounts.cells, survey),
    volume_number(amounts.cut, survey),
    volume_number(amounts.fill, survey),
  ]

  if amounts.paving > 0 { figures.push(volume_number(amounts.paving, survey)) }
  Entry { name, figures }
}

fn name_of(finish: Finish, survey: Survey) -> Text {
  match finish {
    :paved(depth) => "{survey.units.text(depth)} of paving"
    :unpaved_pad => "Unpaved pads"
    :side_slope => "Side slopes"
  }
}

// The heading stays in view while the body scrolls. Each run is a line.
data Sheet { heading: List<Run>, body: List<Run> }

pub fn show(app: App) {
  (survey, found) = (app.survey.value, Quantities.of(app.earthwork.value, app.layers.value))
  entries = found.rows.map(row => Entry.of(name_of(row.finish, survey), row.amounts, survey))
    + [Entry { ..Entry.of("Total", found.total, survey), style: strong }]
  units = [survey.units.area, survey.units.volume, survey.units.volume, survey.units.volume]
  ui.component("quantities", () => ui.with_size((columns, rows) => {
    // The last column is the scrollbar's.
    sheet = in_columns(entries, units, columns - 1) else in_list(entries, units)
    lines = sheet.body
      + [Run { text: " " }]
      + topsoil_lines(found.total, survey)
      + [Run { text: "Measured on {survey.units.text(survey.grid.spacing)} cells" }]
    for line in sheet.heading { ui.label(line.text, style: line.style) }
    ui.scroll_list(
      "rows",
      lines.size,
      takes_focus: false,
      at => ui.label(lines[at].text, style: lines[at].style),
    )
    if sheet.heading.size + lines.size > rows {
      ui.label("PgDn PgUp more rows", style: Style { color: :cyan })
    }
  }))
}

// A name goes above its figures if it doesn't fit beside them. Returns none if the figures alone
// are too wide.
fn in_columns(entries: [Entry], units: [Str], width: Int) -> Sheet? {
  heading: List<Entry> = [
    Entry { name: "", figures: titles.map(title => Text(title)), style: strong },
    Entry { name: "", figures: units.map(name => Text(name)) },
  ]

  var widths = List.filled(titles.size, 0), name_width = 0
  for entry in heading + entries {
    name_width = max(name_width, entry.name.char_count())
    for at, figure in entry.figures { widths[at] = max(widths[at], figure.char_count()) }
  }

  spare = width - widths.sum()
  if spare < widths.size { return none }
  indent = if spare - name_width >= widths.size { name_width } else { 0 }
  gap = min((spare - indent) / widths.size, widest_gap)
  spaced = widths.map(one => one + gap)
  Sheet {
    heading: heading.flat_map(entry => entry.lines(indent, spaced)),
    body: entries.flat_map(entry => entry.lines(indent, spaced)),
  }
}

fn Entry.lines(self, indent: Size, widths: [Int]) -> List<Run> {
  var figures = ""
  for at, figure in @figures { figures.add(figure.pad_start(widths[at])) }
  if @name.char_count() <= indent {
    [Run { text: @name.pad_end(indent) + figures, style: @style }]
  } else {
    [Run { text: @name, style: @style }, Run { text: figures, style: @style }]
  }
}

// Gives each figure a line.
fn in_list(entries: [Entry], units: [Str]) -> Sheet {
  var body = List<Run>()
  for entry in entries {
    body.push(Run { text: entry.name, style: strong })
    for at, figure in entry.figures {
      body.push(Run { text: "  {titles[at].pad_end(7)}{figure} {units[at]}" })
    }
  }

  Sheet { heading: [], body }
}

fn topsoil_lines(total: Amounts, survey: Survey) -> List<Run> {
  width = volume_text(total.stripped, survey).char_count()
  [
    ("stripped", total.stripped),
    ("put back", total.put_back),
    ("spare   ", total.stripped - total.put_back),
  ].map(((name, volume)) => Run {
    text: "Topsoil {name}  {volume_text(volume, survey).pad_start(width)}",
  })
}
