// What one window knows of its plan file, and so which contents it may replace.

pub type Sightings {
  // What the window opened or last saved, and any later save that failed but may have landed.
  own: List<List<u8>> = [],
  reported: List<u8>? = none,  // What the last key warned of.
}

// `contents` is none if there was no file.
pub fn Sightings.of(take contents: List<u8>?) -> Sightings {
  claim every found: List<u8> { result.may_replace(found) == (contents == found) }

  match take contents {
    some(bytes) => Sightings { own: [bytes] }
    none => Sightings {}
  }
}

pub fn Sightings.may_replace(self, found: [u8]) -> Bool {
  @own.any(bytes => bytes == found) or @reported == found
}

pub fn Sightings.report(edit self, found: [u8]) { @reported = copy found }

// Returns whether there was a warning to withdraw.
pub fn Sightings.withdraw_report(edit self) -> Bool { @reported.take() is not none }

pub fn Sightings.note_failed_save(edit self, bytes: [u8]) {
  @reported = none
  @own.push_unique(copy bytes)
}
