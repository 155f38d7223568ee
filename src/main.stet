// cutfill [SURVEY] [--plan FILE]
//
// Opens the survey and its plan, and shows them on the terminal until the user quits.
import cli
import io
import screen_io { ScreenIo }
import terminal
import extra/term_ui as ui
import ./app { App }
import ./measure { Units }
import ./plan { Plan }
import ./plan_file
import ./survey { Survey, sample_lot }
import ./survey_file
import ./view

// Plans building pads on surveyed ground, and works out the earth to haul.
data Options {
  survey: cli.File?,  // surveyed elevations; without it, a sample lot opens
  plan: cli.File?,    // the plan to open and save (default: SURVEY.plan.json in this folder)
}

Options is cli.Cli { survey as "SURVEY", plan as "--plan FILE" }

type Failure { message: LogLine }

// Where a session's plan is kept.
data PlanPlace {
  path: Path,
  survey_id: Text,  // Tells this survey from others that have the same file name.
  is_chosen: Bool,  // The user named the file, and so may use it with any survey.
}

const sample_id = "the sample lot"

// How long the program has to finish after a signal such as SIGTERM.
const time_to_stop = 5s

// No file is ever changed except by `save_plan`.
claim never uses files except [files.read, save_plan]

fn read_survey(path: Path) -> Survey {
  survey_file.parse(io.read(path).utf8_lossy()) catch e {
    fail Failure { message: "can't read the survey: {e}" }
  }
}

// Surveys that share a file name share a default path, and it stays with the first to save there.
fn check_not_taken(place: PlanPlace) {
  if place.is_chosen { return }
  bytes = io.read(place.path) catch e {
    if e.reason is :missing { return }
    fail Failure { message: "can't read the plan {place.path.display()}: {e}" }
  }

  if plan_file.survey_of(bytes) is some(owner) and owner != place.survey_id {
    fail Failure {
      message: "{place.path.display()} is the plan for {owner}. Use --plan to name another file, or to open that one anyway.",
    }
  }
}

// Only a missing file gives an empty plan, since a save would erase one that couldn't be read.
fn read_plan(path: Path, units: Units) -> Plan {
  claim if succeeds {
    (result == Plan {} and io.read failed io.Error { reason: :missing, .. })
      or any io.read(from, _) returned bytes {
        from == path and plan_file.decode(bytes, units) == result
      }
  }

  {
    bytes = io.read(path) catch io.Error { reason: :missing, .. } { return Plan {} }
    plan_file.decode(bytes, units)
  } catch e {
    fail Failure { message: "can't read the plan {path.display()}: {e}" }
  }
}

fn save_plan(place: PlanPlace, edit app: App) {
  // The file is replaced whole or not at all, by one that this survey opens as the present plan.
  claim never uses files except [files.read, io.save]
  claim before io.save(to, bytes, is_durable) {
    to == place.path
      and is_durable
      and plan_file.decode(bytes, old app.survey.units) == old app.plan
      and plan_file.survey_of(bytes) == place.survey_id
  }

  // The save is tried exactly when the path isn't another survey's.
  claim before io.save(_, _, _) { check_not_taken(place) returned _ }
  claim io.save called or check_not_taken(place) failed _

  // Changes count as saved exactly when that has succeeded.
  claim app.plan == old app.plan
  claim app.is_saved() == ((old app).is_saved() or io.save returned _)

  check_not_taken(place) catch failure {
    app.notice = "The plan wasn't saved: {failure.message}"
    return
  }

  io.save(place.path, plan_file.encode(app.plan, app.survey.units, place.survey_id)) catch e {
    app.notice = "The plan wasn't saved: {e}"
    return
  }

  app.mark_saved()
  app.notice = "Saved in {place.path.display()}."
}

// Takes over the terminal, runs the view until it ends, and then puts the terminal back.
fn run_on_screen(edit app: App, place: PlanPlace) -> ui.Ending {
  options = ui.Options { uses_mouse: false }
  (ending, received) = terminal.full_screen(time_to_stop, screen => with ScreenIo = screen.io() {
    ui.run(edit app, options, (edit draft, edit provider) => with ui.View = edit provider {
      view.show(edit draft, (edit current) => save_plan(place, edit current))
    })
  }) catch e {
    fail Failure { message: "can't use the terminal: {e}" }
  }

  // If a signal stopped the program, it exits by that signal once main has returned.
  if received is some(signal) { Signals.exit_with_signal(signal) }
  ending
}

fn file_name(file: cli.File) -> Text { file.text().cut_last('/').1 else file.text() }

// The way from the working folder to the survey, which is the same however its path was typed, and
// after the two have moved together.
fn survey_id(path: Path) -> Text {
  {
    if io.stat(path)?.kind != :file { return path.display() }  // A pipe has no lasting path.
    relative_path(io.real_path("."), io.real_path(path))
  } catch e {
    fail Failure { message: "can't read the survey: {e}" }
  }
}

// Both paths are absolute.
fn relative_path(folder: Str, file: Str) -> Text {
  from = folder.split('/').filter(name => not name.is_empty())
  to = file.split('/').filter(name => not name.is_empty())
  var common = 0
  while common < from.size and to.get(common) == from[common] { common += 1 }
  "../".repeat(from.size - common) + to[common..].join("/")
}

fn run(options: Options) -> ui.Ending {
  // The session starts with the plan that was read from its place, in its survey's units.
  claim before run_on_screen(app, used) {
    any read_plan(from, units) returned plan {
      from == used.path and units == app.survey.units and plan == app.plan and app.is_saved()
    }
  }

  name = options.survey.map(file => file_name(file))
  survey = if options.survey is some(file) { read_survey(file.path()) } else { sample_lot() }
  path: Path = if options.plan is some(file) {
    file.path()
  } else {
    "./{name else "sample"}.plan.json"
  }

  place = PlanPlace {
    path,
    survey_id: if options.survey is some(file) { survey_id(file.path()) } else { sample_id },
    is_chosen: options.plan is not none,
  }

  check_not_taken(place)
  plan = read_plan(place.path, survey.units)
  var app = App.new(name else "Sample lot", survey, plan)
  run_on_screen(edit app, place)
}

fn main() -> u8 {
  options = cli.read<Options>("cutfill") catch e { return cli.report(e) }
  ending = run(options) catch failure { return io.report(1, "cutfill: {failure.message}") }
  match ending {
    :quit => 0
    :interrupted => 130  // as a shell reports Ctrl-C
  }
}
