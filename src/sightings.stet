// What one window knows of its plan file, and so which contents it may replace.

// What a warning waits for in turn, before it can be answered. The screen's clock stands still
// while keys are handled, however long they take. So a timer of one second, by itself, could start
// long before the warning was drawn.
const waits = [
  1ms,  // for that clock to catch up
  1s,   // for the user to read it
  1ms,  // for any key that was pressed in that second, and hasn't been handled yet
]

// A warning that the file has these contents.
data Report { contents: List<u8>, waits_done: Size = 0 }

pub type Sightings {
  // What the window opened or last saved, and any later save that failed but may have landed.
  own: List<List<u8>> = [],
  reported: Report? = none,  // What the last key warned of.
  report_count: Int = 0,
}

// `contents` is none if there was no file.
pub fn Sightings.of(take contents: List<u8>?) -> Sightings {
  claim every found: List<u8> { result.may_replace(found) == (contents == found) }

  match take contents {
    some(bytes) => Sightings { own: [bytes] }
    none => Sightings {}
  }
}

pub fn Sightings.may_replace(self, found: [u8]) -> Bool {
  @own.any(bytes => bytes == found)
    or (@reported is some(report) and report.contents == found and report.waits_done == waits.size)
}

// The waits start again, even if it's the same warning.
pub fn Sightings.report(edit self, found: [u8]) {
  @reported = Report { contents: copy found }
  @report_count += 1
}

// The warning's present wait, and a name that no earlier one had. It's none if there's no warning,
// or it can be answered.
pub fn Sightings.wait(self) -> (Text, Duration)? {
  report = try @reported
  ("warning {@report_count}, wait {report.waits_done}", try waits.get(report.waits_done))
}

pub fn Sightings.end_wait(edit self) {
  if edit @reported is some(report) { report.waits_done += 1 }
}

// Returns whether there was a warning to withdraw.
pub fn Sightings.withdraw_report(edit self) -> Bool { @reported.take() is not none }

pub fn Sightings.note_failed_save(edit self, bytes: [u8]) {
  @reported = none
  @own.push_unique(copy bytes)
}
