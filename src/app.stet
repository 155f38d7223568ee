// The program's state. This module knows nothing about the screen.
import ./survey { Survey }

// The state is copied for every key, so its large parts are Frozen.
pub type App { pub readonly title: Text, pub readonly survey: Frozen<Survey> }

pub fn App.new(take title: Text, take survey: Survey) -> App {
  App { title, survey: Frozen.of(survey) }
}
