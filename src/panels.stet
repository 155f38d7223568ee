// The text around the picture: the volumes above it, the pad's settings and warnings beside it, and
// the other keys below it.
import extra/term_ui as ui
import extra/tui { Run, Style }
import ./accuracy { is_rough }
import ./app { App, Picture }
import ./balance { cut_makes_fill }
import ./measure { length_text }
import ./pad { Pad }
import ./totals { volume_text }
import ./volumes { totals_of }
import ./warnings

const sidebar_columns = 29

const strong = Style { bold: true }
const alarm = Style { color: :red, bold: true, reverse: true }
const key_style = Style { color: :cyan }

pub fn heading(app: App) {
  ui.row(gap: 2, () => {
    title(app)
    for picture in Picture.all {
      ui.label("{Int(picture) + 1} {picture.title}", style: Style {
        ..key_style,
        reverse: picture == app.picture,
      })
    }
  })
}

// A long name is cut short before the mark for unsaved changes is.
fn title(app: App) {
  mark = if app.is_saved() { "" } else { " (not saved)" }
  ui.with_size(height: :fixed(1), (columns, _) => ui.row(style: strong, () => {
    ui.label(app.title, width: :at_most(max(columns - mark.size, 0)))
    ui.label(mark)
  }))
}

pub fn volumes(app: App) {
  // The line has the present plan's volumes, and each badge exactly when it's true of that plan.
  claim ui.styled_text called
  claim before ui.styled_text(line) {
    (survey, plan) = (app.survey.value, app.plan)
    totals = totals_of(survey, plan)
    haul = totals.haul(plan.shrinkage)
    line.size >= 3
      and line[0].text == "Cut {volume_text(totals.cut, survey)}   "
      and line[1].text == "Fill {volume_text(totals.fill, survey)}   "
      and line[2].text
        == "Haul {if haul < 0 { "in" } else { "out" }} {volume_text(haul, survey)}   "
      and line[3..].any(run => run.text == "INCOMPLETE") == not totals.is_complete
      and line[3..].any(run => run.text == "BALANCED")
        == (plan.pads.size > 0 and cut_makes_fill(totals, plan.shrinkage))
      and line[3..].any(run => run.text == "ROUGH") == is_rough(survey, plan, totals)
  }

  (totals, survey) = (app.totals, app.survey.value)
  haul = totals.haul(app.plan.shrinkage)
  var runs: List<Run> = [
    Run {
      text: "Cut {volume_text(totals.cut, survey)}   ",
      style: Style { color: :red, bold: true },
    },
    Run {
      text: "Fill {volume_text(totals.fill, survey)}   ",
      style: Style { color: :blue, bold: true },
    },
    Run {
      text: "Haul {if haul < 0 { "in" } else { "out" }} {volume_text(haul, survey)}   ",
      style: strong,
    },
  ]

  if not totals.is_complete {
    runs.push(Run { text: "INCOMPLETE", style: alarm })
  } else if not app.plan.pads.is_empty() and totals.is_balanced(app.plan.shrinkage) {
    runs.push(Run { text: "BALANCED", style: Style { color: :green, bold: true, reverse: true } })
  }

  if is_rough(survey, app.plan, totals) {
    runs.push(Run { text: " " })
    runs.push(Run { text: "ROUGH", style: Style { ..alarm, color: :yellow } })
  }

  ui.styled_text(runs)
}

// It has a row of its own, since it's no part of the haul.
pub fn spare_topsoil(app: App) {
  claim (ui.text called) == (totals_of(app.survey.value, app.plan).spare_topsoil > 0)
  claim before ui.text(line) {
    spare = totals_of(app.survey.value, app.plan).spare_topsoil
    line == "Spare topsoil {volume_text(spare, app.survey.value)}"
  }

  if app.totals.spare_topsoil > 0 {
    ui.text(
      "Spare topsoil {volume_text(app.totals.spare_topsoil, app.survey.value)}",
      style: strong,
    )
  }
}

// Together is here and not in the sidebar, whose settings give way to warnings.
pub fn footer(app: App) {
  ui.row(gap: 1, () => {
    ui.label("a add  x remove  b balance  u undo  p save  q quit  g Together", style: key_style)
    ui.label(if app.is_together { "on" } else { "off" }, style: Style {
      ..strong,
      reverse: app.is_together,
    })
  })
}

pub fn sidebar(app: App) {
  found = warnings.of(app)
  ui.with_size(width: :fixed(sidebar_columns), (_, rows) => {
    // The settings give way before a warning loses its last row.
    ui.column(height: :at_most(max(rows - found.size, 0)), () => settings(app))
    warnings.show(found)
  })
}

fn settings(app: App) {
  match app.selected_pad() {
    some(pad) => pad_settings(app, pad)
    none => ui.text("Press a to add a pad.", style: strong)
  }

  ui.separator()
  setting("Topsoil", app.survey.units.text(app.plan.topsoil), "t T")
  setting("Shrinkage", "{app.plan.shrinkage}%", "k K")
  setting("Step", app.step.name, "f")
  setting("Zoom", "{app.zoom.factor}×", "z")
  if app.picture is :section {
    setting(
      "Section",
      if app.section_axis is :west_east { "west-east" } else { "south-north" },
      "r",
    )
    setting("Move the section", "", "] [")
  }

  ui.separator()
}

fn pad_settings(app: App, pad: Pad) {
  units = app.survey.units
  setting("Pad", "{app.selected + 1} of {app.plan.pads.size}", "Tab")
  setting("East", units.text(pad.x), "→ ←")
  setting("North", units.text(pad.y), "↑ ↓")
  setting("Width", units.text(pad.width), "w W")
  setting("Length", units.text(pad.length), "l L")
  setting("Height", units.text(pad.height), "+ -")
  setting("Tilt east", "{length_text(pad.tilt_east * 100)}%", "e E")
  setting("Tilt north", "{length_text(pad.tilt_north * 100)}%", "n N")
  setting("Side slope", "{length_text(pad.side_slope * 10)}:1", "s S")
  setting("Paving", units.text(pad.paving), "v V")
}

fn setting(name: Str, value: Str, keys: Str) {
  ui.row(gap: 1, () => {
    ui.label(name)
    ui.label(value, style: strong, align: :right, width: :fill)
    ui.label(keys, style: key_style, align: :right, width: :fixed(4))
  })
}
