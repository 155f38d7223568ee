// What may be wrong with the plan or its totals, in as many words as there's room for.
import extra/term_ui as ui
import extra/tui { Run, Style }
import ./accuracy { is_rough }
import ./app { App }

// `brief` fits in one row of the sidebar.
pub type Warning { full: Text, brief: Text, style: Style }

pub fn of(app: App) -> List<Warning> {
  var warnings = List<Warning>(), numbers = List<Text>()
  for index, runs_off in app.earthwork.runs_off {
    if runs_off { numbers.push("{index + 1}") }
  }

  if not numbers.is_empty() { warnings.push(running_off(numbers)) }
  if app.totals.needs_wall {
    warnings.push(Warning {
      full: "Slopes clash between pads. A wall may be needed.",
      brief: "Slopes clash, may need walls.",
      style: Style { color: :magenta },
    })
  }

  survey = app.survey.value
  if is_rough(survey, app.plan, app.totals) {
    cell = survey.units.text(survey.grid.spacing)
    warnings.push(Warning {
      full: "Cells of {cell} are too coarse for this plan. A smaller survey gets finer ones.",
      brief: "{cell} cells are too coarse.",
      style: Style { color: :yellow },
    })
  }

  warnings
}

fn running_off(numbers: [Text]) -> Warning {
  (subject, brief_subject) = if numbers is [only] {
    ("Pad {only} runs", "Pad {only} runs")
  } else {
    ("Pads {numbers.join(", ")} run", "{numbers.size} pads run")
  }

  Warning {
    full: "{subject} off the survey, so the totals are incomplete.",
    brief: "{brief_subject} off the survey.",
    style: Style { color: :red, bold: true },
  }
}

// Takes the rows that are left in its column.
pub fn show(warnings: [Warning]) {
  ui.with_size((columns, rows) => {
    has_room = warnings.sum(warning => tui.wrap([Run { text: warning.full }], columns).size) <= rows
    for warning in warnings {
      ui.text(if has_room { warning.full } else { warning.brief }, style: warning.style)
    }
  })
}
