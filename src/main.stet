// cutfill [SURVEY] [--plan FILE]
//
// Opens the survey and its plan, and shows them on the terminal until the user quits.
import cli
import file_changes { Snapshot }
import io
import screen_io { ScreenIo }
import terminal
import extra/term_ui as ui
import extra/tui
import ./app { App }
import ./failure { Failure }
import ./measure { Units }
import ./plan { Plan }
import ./plan_file
import ./sightings { Sightings }
import ./survey { sample_lot }
import ./survey_file { Reading }
import ./survey_source
import ./view

// Plans building pads on surveyed ground, and works out the earth to haul.
data Options {
  survey: cli.File?,  // surveyed elevations; without it, a sample lot opens
  plan: cli.File?,    // the plan to open and save (default: SURVEY.plan.json in this folder)
}

Options is cli.Cli { survey as "SURVEY", plan as "--plan FILE" }

// Where a session's plan is kept.
data PlanPlace {
  path: Path,
  survey_id: Text,  // Tells this survey from others that have the same file name.
  is_chosen: Bool,  // The user named the file, and so may use it with any survey.
}

// A new plan file is for anyone to read and write, as far as the umask allows.
const usual_mode = 0o666

const sample_id = "the sample lot"

// How long the program has to finish after a signal such as SIGTERM.
const time_to_stop = 5s

// No file is ever changed except by `save_plan`.
claim never uses files except [files.read, save_plan]

// Returns none only if the file is missing, since a save would erase one that couldn't be read.
fn read_contents(path: Path) -> List<u8>? {
  claim if succeeds {
    (result is none and io.read failed io.Error { reason: :missing, .. })
      or any io.read(from, _) returned bytes { from == path and result == bytes }
  }

  io.read(path) catch e {
    if e.reason is :missing { return none }
    fail Failure { message: "can't read the plan {path.display()}: {e}" }
  }
}

// Surveys that share a file name share a default path, and it stays with the first to save there.
fn read_own_file(place: PlanPlace) -> Snapshot {
  claim if succeeds {
    any read_contents(from) returned contents { from == place.path and result.bytes == contents }
  }

  contents = read_contents(place.path)
  if not place.is_chosen
      and contents is some(bytes)
      and plan_file.survey_of(bytes) is some(owner)
      and owner != place.survey_id {
    fail Failure {
      message: "{place.path.display()} is the plan for {owner}. Use --plan to name another file, or to open that one anyway.",
    }
  }

  Snapshot { bytes: contents }
}

fn decode_plan(path: Path, contents: [u8]?, units: Units) -> Plan {
  claim if succeeds {
    result == if contents is some(bytes) { plan_file.decode(bytes, units) } else { Plan {} }
  }

  bytes = contents else return Plan {}
  plan_file.decode(bytes, units) catch e {
    fail Failure { message: "can't read the plan {path.display()}: {e}" }
  }
}

const changed_notice = "Not saved: the plan file has changed since this window opened or saved it. To replace it, wait a second and press p."

fn save_plan(place: PlanPlace, edit app: App) {
  // The file is replaced whole or not at all, by one that this survey opens as the present plan.
  claim never uses files except [files.read, Snapshot.replace_if_unchanged]
  claim before Snapshot.replace_if_unchanged(_, to, bytes, _) {
    to == place.path
      and plan_file.decode(bytes, old app.survey.units) == old app.plan
      and plan_file.survey_of(bytes) == place.survey_id
  }

  // What's replaced is nothing, or what this window has seen or been told of, and it isn't another
  // survey's.
  claim before Snapshot.replace_if_unchanged(snapshot, _, _, _) {
    (any read_own_file(from) returned file { from == place and file.bytes == snapshot.bytes })
      and if snapshot.bytes is some(found) { (old app.sightings).may_replace(found) }
  }

  // Nothing else holds a save back.
  claim Snapshot.replace_if_unchanged called
    or read_own_file(place) failed _
    or any read_own_file(from) returned file {
      from == place and file.bytes is some(found) and not (old app.sightings).may_replace(found)
    }

  // Changes count as saved exactly when the file has been replaced.
  claim app.plan == old app.plan
  claim app.is_saved() == ((old app).is_saved() or Snapshot.replace_if_unchanged returned _)

  bytes = plan_file.encode(app.plan, app.survey.units, place.survey_id).into_bytes()
  loop {
    snapshot = read_own_file(place) catch failure {
      _ = app.sightings.withdraw_report()
      app.notice = "The plan wasn't saved: {failure.message}"
      return
    }

    if snapshot.bytes is some(found) and not app.sightings.may_replace(found) {
      app.sightings.report(found)
      app.notice = changed_notice
      return
    }

    snapshot.replace_if_unchanged(place.path, bytes, mode: usual_mode) catch e {
      if e.reason is :changed { continue }  // Another window got in first, so look again.
      app.sightings.note_failed_save(bytes)
      app.notice = "The plan wasn't saved: {e}"
      return
    }

    app.mark_saved()
    app.sightings = Sightings.of(bytes)
    app.notice = "Saved in {place.path.display()}."
    return
  }
}

fn announce(app: App, notice: Str) {
  var display = tui.Display.new(tui.Modes { palette: ScreenIo.palette() })

  // It's only left undrawn if the program is being stopped.
  _ = ScreenIo.draw(display.draw(view.frame_with(app, notice, ScreenIo.size())))
}

// Takes over the terminal, runs the view until it ends, and then puts the terminal back.
fn run_on_screen(edit app: App, place: PlanPlace) -> ui.Ending {
  options = ui.Options { uses_mouse: false }
  (ending, received) = terminal.full_screen(time_to_stop, screen => with ScreenIo = screen.io() {
    ui.run(edit app, options, (edit draft, edit provider) => with ui.View = edit provider {
      view.show(edit draft, (edit current) => save_plan(place, edit current), announce)
    })
  }) catch e {
    fail Failure { message: "can't use the terminal: {e}" }
  }

  // If a signal stopped the program, it exits by that signal once main has returned.
  if received is some(signal) { Signals.exit_with_signal(signal) }
  ending
}

fn file_name(file: cli.File) -> Text { file.text().cut_last('/').1 else file.text() }

fn run(options: Options) -> ui.Ending {
  // The session starts with the plan that was read from its place, in its survey's units.
  claim before run_on_screen(app, used) {
    any read_own_file(from) returned file {
      from == used
        and app.plan == decode_plan(used.path, file.bytes, app.survey.units)
        and app.is_saved()
        and app.sightings == Sightings.of(file.bytes)
    }
  }

  // A plan is found by its survey's name only if that name will always mean the same survey. One
  // that's missing or is a folder can't be read.
  claim before run_on_screen(_, _) {
    if options.plan is none and options.survey is some(file) {
      any io.stat(from) returned found {
        from == file.path() and if found is some(entry) { entry.kind is :file | :folder }
      }
    }
  }

  if options.plan is none and options.survey is some(file) {
    survey_source.check_lasting_name(file.path())
  }

  name = options.survey.map(file => file_name(file))
  reading = if options.survey is some(file) {
    survey_source.read(file.path())
  } else {
    Reading { survey: sample_lot() }
  }

  path: Path = if options.plan is some(file) {
    file.path()
  } else {
    "./{name else "sample"}.plan.json"
  }

  place = PlanPlace {
    path,
    survey_id: if options.survey is some(file) {
      survey_source.id_of(file.path())
    } else {
      sample_id
    },
    is_chosen: options.plan is not none,
  }

  opened = read_own_file(place)
  plan = decode_plan(place.path, opened.bytes, reading.survey.units)
  var app = App.new(name else "Sample lot", reading.survey, plan)
  app.notice = reading.notice()
  app.sightings = Sightings.of(opened.bytes)
  run_on_screen(edit app, place)
}

fn main() -> u8 {
  options = cli.read<Options>("cutfill") catch e { return cli.report(e) }
  ending = run(options) catch failure { return io.report(1, "cutfill: {failure.message}") }
  match ending {
    :quit => 0
    :interrupted => 130  // as a shell reports Ctrl-C
  }
}
