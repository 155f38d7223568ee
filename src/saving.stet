// Opens and saves a session's plan file. This is the only module that changes a file.
//
// A save never replaces changes that the user hasn't had time to be warned of:
// 1. If the file isn't as this window opened or last saved it, `save_plan` writes nothing, and
//    warns.
// 2. `save_or_warn` puts that warning on the terminal at once.
// 3. `watch_warning` then times one second, and withdraws the warning at any key but `p`.
// 4. A `p` after that second replaces the contents that were warned of. An earlier one, or a file
//    that has changed again, goes back to step 1.
import file_changes { Snapshot }
import io
import extra/term_ui as ui
import ./app { App }
import ./failure { Failure }
import ./measure { Units }
import ./plan { Plan }
import ./plan_file
import ./view

// A new plan file is for anyone to read and write, as far as the umask allows.
const usual_mode = 0o666

const changed_notice = "Not saved: the plan file has changed since this window opened or saved it. To replace it, wait a second and press p."

// What a warning waits for in turn, before it can be answered. The screen's clock stands still
// while keys are handled, however long they take. So a timer of one second, by itself, could start
// long before the warning was drawn.
const waits = [
  1ms,  // for that clock to catch up
  1s,   // for the user to read it
  1ms,  // for any key that was pressed in that second, and hasn't been handled yet
]

// Where a session's plan is kept.
pub data PlanPlace {
  path: Path,
  survey_id: Text,  // Tells this survey from others that have the same file name.
  is_chosen: Bool,  // The user named the file, and so may use it with any survey.
}

// A warning that the file has changed to these contents.
data Warning { contents: List<u8>, waits_done: Size = 0 }

// What one window knows of its plan file, and so which contents it may replace.
pub type Sightings {
  // What the window opened or last saved, and any later save that failed but may have landed.
  own: List<List<u8>> = [],
  warning: Warning? = none,  // What the last key warned of.
  warning_count: Int = 0,
}

// `contents` is none if there was no file.
fn Sightings.of(take contents: List<u8>?) -> Sightings {
  claim every found: List<u8> { result.may_replace(found) == (contents == found) }

  match take contents {
    some(bytes) => Sightings { own: [bytes] }
    none => Sightings {}
  }
}

fn Sightings.may_replace(self, found: [u8]) -> Bool {
  @own.any(bytes => bytes == found)
    or (@warning is some(warning)
      and warning.contents == found
      and warning.waits_done == waits.size)
}

// The waits start again, even if it's the same warning.
fn Sightings.warn_of(edit self, found: [u8]) {
  @warning = Warning { contents: copy found }
  @warning_count += 1
}

fn Sightings.note_failed_save(edit self, bytes: [u8]) {
  @warning = none
  @own.push_unique(copy bytes)
}

pub data Opened { plan: Plan, sightings: Sightings }

pub fn open(place: PlanPlace, units: Units) -> Opened {
  // Both come from one reading of the file.
  claim if succeeds {
    any read_own_file(from) returned file {
      from == place
        and result.plan == decode_plan(place.path, file.bytes, units)
        and result.sightings == Sightings.of(file.bytes)
    }
  }

  contents = read_own_file(place).bytes
  Opened { plan: decode_plan(place.path, contents, units), sightings: Sightings.of(contents) }
}

// Returns none only if the file is missing, since a save would erase one that couldn't be read.
fn read_contents(path: Path) -> List<u8>? {
  claim if succeeds {
    (result is none and io.read failed io.Error { reason: :missing, .. })
      or any io.read(from, _) returned bytes { from == path and result == bytes }
  }

  io.read(path) catch e {
    if e.reason is :missing { return none }
    fail Failure { message: "can't read the plan {path.display()}: {e}" }
  }
}

// Surveys that share a file name share a default path, and it stays with the first to save there.
fn read_own_file(place: PlanPlace) -> Snapshot {
  claim if succeeds {
    any read_contents(from) returned contents { from == place.path and result.bytes == contents }
  }

  contents = read_contents(place.path)
  if not place.is_chosen
      and contents is some(bytes)
      and plan_file.survey_of(bytes) is some(owner)
      and owner != place.survey_id {
    fail Failure {
      message: "{place.path.display()} is the plan for {owner}. Use --plan to name another file, or to open that one anyway.",
    }
  }

  Snapshot { bytes: contents }
}

fn decode_plan(path: Path, contents: [u8]?, units: Units) -> Plan {
  claim if succeeds {
    result == if contents is some(bytes) { plan_file.decode(bytes, units) } else { Plan {} }
  }

  bytes = contents else return Plan {}
  plan_file.decode(bytes, units) catch e {
    fail Failure { message: "can't read the plan {path.display()}: {e}" }
  }
}

// Timers go on while the terminal is stalled, so a warning is drawn before its waits start.
pub fn save_or_warn(place: PlanPlace, edit sightings: Sightings, edit app: App) {
  claim never uses files except [files.read, save_plan]

  save_plan(place, edit sightings, edit app)
  if sightings.warning is not none { view.announce(app, app.notice) }
}

fn save_plan(place: PlanPlace, edit sightings: Sightings, edit app: App) {
  // The file is replaced whole or not at all, by one that this survey opens as the present plan.
  claim never uses files except [files.read, Snapshot.replace_if_unchanged]
  claim before Snapshot.replace_if_unchanged(_, to, bytes, _) {
    to == place.path
      and plan_file.decode(bytes, old app.survey.units) == old app.plan
      and plan_file.survey_of(bytes) == place.survey_id
  }

  // What's replaced is nothing, or what this window has seen or been told of, and it isn't another
  // survey's.
  claim before Snapshot.replace_if_unchanged(snapshot, _, _, _) {
    (any read_own_file(from) returned file { from == place and file.bytes == snapshot.bytes })
      and if snapshot.bytes is some(found) { (old sightings).may_replace(found) }
  }

  // Nothing else holds a save back.
  claim Snapshot.replace_if_unchanged called
    or read_own_file(place) failed _
    or any read_own_file(from) returned file {
      from == place and file.bytes is some(found) and not (old sightings).may_replace(found)
    }

  // Changes count as saved exactly when the file has been replaced.
  claim app.plan == old app.plan
  claim app.is_saved() == ((old app).is_saved() or Snapshot.replace_if_unchanged returned _)

  bytes = plan_file.encode(app.plan, app.survey.units, place.survey_id).into_bytes()
  loop {
    snapshot = read_own_file(place) catch failure {
      sightings.warning = none
      app.notice = "The plan wasn't saved: {failure.message}"
      return
    }

    if snapshot.bytes is some(found) and not sightings.may_replace(found) {
      sightings.warn_of(found)
      app.notice = changed_notice
      return
    }

    snapshot.replace_if_unchanged(place.path, bytes, mode: usual_mode) catch e {
      if e.reason is :changed { continue }  // Another window got in first, so look again.
      sightings.note_failed_save(bytes)
      app.notice = "The plan wasn't saved: {e}"
      return
    }

    app.mark_saved()
    sightings = Sightings.of(bytes)
    app.notice = "Saved in {place.path.display()}."
    return
  }
}

// Call it on every pass of the view, before any key is handled.
pub fn watch_warning(edit sightings: Sightings, edit app: App) {
  // Each wait's timer has a name that no earlier one had.
  if edit sightings.warning is some(warning)
      and waits.get(warning.waits_done) is some(delay)
      and ui.after("warning {sightings.warning_count}, wait {warning.waits_done}", delay) {
    warning.waits_done += 1
  }

  ui.intercept_keys(event => {
    if event is not :key(:char('p'), :plain) and sightings.warning is not none {
      sightings.warning = none
      app.notice = ""
    }

    false
  })
}
