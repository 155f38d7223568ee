// cutfill [SURVEY] [--plan FILE]
//
// Opens the survey and its plan, and shows them on the terminal until the user quits.
import cli
import io
import screen_io { ScreenIo }
import terminal
import extra/term_ui as ui
import ./app { App }
import ./failure { Failure }
import ./saving { PlanPlace, Sightings }
import ./survey { sample_lot }
import ./survey_file { Reading }
import ./survey_source
import ./view

// Plans building pads on surveyed ground, and works out the earth to haul.
data Options {
  survey: cli.File?,  // surveyed elevations; without it, a sample lot opens
  plan: cli.File?,    // the plan to open and save (default: SURVEY.plan.json in this folder)
}

Options is cli.Cli { survey as "SURVEY", plan as "--plan FILE" }

// All that changes while the program runs.
data Window { app: App, sightings: Sightings }

const sample_id = "the sample lot"

// How long the program has to finish after a signal such as SIGTERM.
const time_to_stop = 5s

// No file is ever changed except by a save.
claim never uses files except [files.read, saving.save_or_warn]

// Takes over the terminal, runs the view until it ends, and then puts the terminal back.
fn run_on_screen(take window: Window, place: PlanPlace) -> ui.Ending {
  options = ui.Options { uses_mouse: false }
  (ending, received) = terminal.full_screen(time_to_stop, screen => with ScreenIo = screen.io() {
    ui.run(edit window, options, (edit draft, edit provider) => with ui.View = edit provider {
      saving.watch_warning(edit draft.sightings, edit draft.app)
      view.show(
        edit draft.app,
        (edit app) => saving.save_or_warn(place, edit draft.sightings, edit app),
        view.announce,
      )
    })
  }) catch e {
    fail Failure { message: "can't use the terminal: {e}" }
  }

  // If a signal stopped the program, it exits by that signal once main has returned.
  if received is some(signal) { Signals.exit_with_signal(signal) }
  ending
}

fn file_name(file: cli.File) -> Text { file.text().cut_last('/').1 else file.text() }

fn run(options: Options) -> ui.Ending {
  // The session starts with the plan that was read from its place, in its survey's units.
  claim before run_on_screen(window, used) {
    any saving.open(from, units) returned opened {
      from == used
        and units == window.app.survey.units
        and window.app.plan == opened.plan
        and window.app.is_saved()
        and window.sightings == opened.sightings
    }
  }

  // A plan is found by its survey's name only if that name will always mean the same survey. One
  // that's missing or is a folder can't be read.
  claim before run_on_screen(_, _) {
    if options.plan is none and options.survey is some(file) {
      any io.stat(from) returned found {
        from == file.path() and if found is some(entry) { entry.kind is :file | :folder }
      }
    }
  }

  if options.plan is none and options.survey is some(file) {
    survey_source.check_lasting_name(file.path())
  }

  name = options.survey.map(file => file_name(file))
  reading = if options.survey is some(file) {
    survey_source.read(file.path())
  } else {
    Reading { survey: sample_lot() }
  }

  path: Path = if options.plan is some(file) {
    file.path()
  } else {
    "./{name else "sample"}.plan.json"
  }

  place = PlanPlace {
    path,
    survey_id: if options.survey is some(file) {
      survey_source.id_of(file.path())
    } else {
      sample_id
    },
    is_chosen: options.plan is not none,
  }

  opened = saving.open(place, reading.survey.units)
  var app = App.new(name else "Sample lot", reading.survey, opened.plan)
  app.notice = reading.notice()
  run_on_screen(Window { app, sightings: opened.sightings }, place)
}

fn main() -> u8 {
  options = cli.read<Options>("cutfill") catch e { return cli.report(e) }
  ending = run(options) catch failure { return io.report(1, "cutfill: {failure.message}") }
  match ending {
    :quit => 0
    :interrupted => 130  // as a shell reports Ctrl-C
  }
}
