// Reads the survey that the user named, and tells it from others that have the same file name.
import io
import ./failure { Failure }
import ./survey_file { Reading }

pub fn read(path: Path) -> Reading {
  survey_file.parse(io.read(path).utf8_lossy()) catch e {
    fail Failure { message: "can't read the survey: {e}" }
  }
}

type Kind =
  | ordinary
  | stream      // A pipe or a device, whose name may mean another survey next time.
  | unreadable  // It's missing, or is a folder.

fn kind_of(path: Path) -> Kind {
  found = io.stat(path) catch e { fail Failure { message: "can't read the survey: {e}" } }
  entry = found else return :unreadable
  match entry.kind {
    :file => :ordinary
    :folder => :unreadable
    else => :stream
  }
}

// Call it before the survey is read, since a pipe may never end.
pub fn check_lasting_name(path: Path) {
  if kind_of(path) is :stream {
    fail Failure {
      message: "{path.display()} isn't an ordinary file, so it has no lasting name to keep a plan under. Use --plan to name the plan's file.",
    }
  }
}

// The way from the working folder to an ordinary file, which is the same however its path was
// typed, and after the two have moved together. Anything else has only the name that was typed.
pub fn id_of(path: Path) -> Text {
  if kind_of(path) is not :ordinary { return path.display() }
  relative_path(io.real_path("."), io.real_path(path)) catch e {
    fail Failure { message: "can't read the survey: {e}" }
  }
}

// Both paths are absolute.
fn relative_path(folder: Str, file: Str) -> Text {
  from = folder.split('/').filter(name => not name.is_empty())
  to = file.split('/').filter(name => not name.is_empty())
  var common = 0
  while common < from.size and to.get(common) == from[common] { common += 1 }
  "../".repeat(from.size - common) + to[common..].join("/")
}

test relative_path {
  "/jobs", "/jobs/topo.csv"       => "topo.csv"
  "/", "/jobs/topo.csv"           => "jobs/topo.csv"
  "/jobs/a", "/jobs/ab/topo.csv"  => "../ab/topo.csv"
  "/jobs/a/b", "/mail/a/topo.csv" => "../../../mail/a/topo.csv"
}
