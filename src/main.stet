// cutfill [SURVEY]
//
// Shows the site on the terminal until the user quits.
import cli
import io
import screen_io { ScreenIo }
import terminal
import extra/term_ui as ui
import ./app { App }
import ./survey { Survey, sample_lot }
import ./survey_file
import ./view

// Plans building pads on surveyed ground, and works out the earth to haul.
data Options {
  survey: cli.File?,  // surveyed elevations; without it, a sample lot opens
}

Options is cli.Cli { survey as "SURVEY" }

type Failure { message: LogLine }

// How long the program has to finish after a signal such as SIGTERM.
const time_to_stop = 5s

// Takes over the terminal, runs the view until it ends, and then puts the terminal back.
fn run_on_screen(edit app: App) -> ui.Ending {
  (ending, received) = terminal.full_screen(time_to_stop, screen => with ScreenIo = screen.io() {
    ui.run(edit app, (edit draft, edit provider) => with ui.View = edit provider {
      view.show(edit draft)
    })
  })

  // If a signal stopped the program, it exits by that signal once main has returned.
  if received is some(signal) { Signals.exit_with_signal(signal) }
  ending
}

fn read_survey(path: Path) -> Survey {
  survey_file.parse(io.read(path).utf8_lossy()) catch e {
    fail Failure { message: "can't read the survey: {e}" }
  }
}

fn open(options: Options) -> App {
  file = options.survey else return App.new("Sample lot", sample_lot())
  App.new(file.text().split('/').last() else file.text(), read_survey(file.path()))
}

fn main() -> u8 {
  options = cli.read<Options>("cutfill") catch e { return cli.report(e) }
  var app = open(options) catch failure { return io.report(1, "cutfill: {failure.message}") }
  ending = run_on_screen(edit app) catch e {
    return io.report(1, "cutfill: can't use the terminal: {e}")
  }

  match ending {
    :quit => 0
    :interrupted => 130  // as a shell reports Ctrl-C
  }
}
