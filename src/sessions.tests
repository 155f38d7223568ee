// These tests run the real main on a simulated machine, where waiting takes no time.
import tasks
import extra/tui
import server/scenarios { CommandResult, HostProcess, becomes_true, run_command, start_command }
import ./main
import ./plan { Plan }
import ./plan_file
import ./sites { parking, slab }

const files = [
  ("yard.txt", "0 0 10\n4 0 11\n0 4 10\n4 4 11\n"),
  ("lot.txt", "0 0 5\n3 0 6\n0 3 5\n3 3 6\n"),
  ("sample", "0 0 5\n3 0 6\n0 3 5\n3 3 6\n"),
  ("surveys/lot.txt", "0 0 10\n4 0 11\n0 4 10\n4 4 11\n"),
  ("other/lot.txt", "0 0 20\n5 0 21\n0 5 20\n5 5 21\n"),
  ("metric.txt", "units meters\n0 0 10\n4 0 11\n0 4 10\n4 4 11\n"),
  ("bad.txt", "0 0 10\n20 0\n"),
]

fn on_machine(scene: fn()) {
  scenarios.run(main.main, autostart: false, files: files.map(x => (x.0, x.1.bytes)), scene)
}

fn screen(program: HostProcess) -> Text {
  var pane = tui.Pane.new(80, 24, 0)
  _ = pane.push(program.terminal_output().bytes)
  pane.frame(0).text()
}

fn words_on(program: HostProcess) -> Text { screen(program).words().list().join(" ") }

// Types the keys, and waits for the screen to show the text.
fn press(program: HostProcess, keys: Str, expected: Str) {
  program.type_text(keys)
  expect becomes_true(5s, () => screen(program).contains(expected))
}

fn start(arguments: Str, expected: Str) -> HostProcess {
  program = start_command(arguments, has_terminal: true)
  expect becomes_true(5s, () => screen(program).contains(expected))
  program
}

test "the program opens a survey or the sample lot, and q quits" with scenarios {
  on_machine(() => {
    for (arguments, title) in [("", "Sample lot"), ("yard.txt", "yard.txt")] {
      program = start(arguments, title)
      program.type_text("q")
      expect program.wait_for_exit(5s) == 0
    }
  })
}

const ridge: [u8] = embed "../examples/ridge.csv"

test "README.md's example runs as shown" with scenarios {
  on_machine(() => {
    scenarios.write_file("examples/ridge.csv", ridge)
    program = start("examples/ridge.csv", "15%")
    press(program, "a", "Cut 3.4 cy   Fill 150.6 cy   Haul in 173.8 cy")
    for setting in ["East 2180 ft", "North 5125 ft", "Width 60 ft", "Length 45 ft"] {
      expect words_on(program).contains(setting)
    }

    press(program, "b", "The site balances with this pad at 655.282 ft.")
    expect words_on(program).contains("Cut 46.8 cy Fill 39.8 cy Haul out 0.0 cy BALANCED")
    press(program, "4", "Unpaved pads")
    expect words_on(program).contains("Unpaved pads 2,700 ")
    expect words_on(program).contains("Side slopes 995 ")
    press(program, "p", "Saved in")
    expect scenarios.read_file("ridge.csv.plan.json") is not none
  })
}

test "Ctrl-C isn't a success" with scenarios {
  on_machine(() => {
    program = start("yard.txt", "yard.txt")
    program.type_text("\x03")
    expect program.wait_for_exit(5s) == 130
  })
}

test "the program says why it can't start" with scenarios {
  on_machine(() => {
    expect run_command("bad.txt") == CommandResult {
      exit_code: 1,
      stderr: "cutfill: can't read the survey: line 2: it has the wrong number of columns\n",
    }

    expect run_command("absent.txt").stderr.contains("no such file")
    expect run_command("surveys").stderr.contains("can't read the survey")
    expect run_command("/dev/null") == CommandResult {
      exit_code: 1,
      stderr: "cutfill: \"/dev/null\" isn't an ordinary file, so it has no lasting name to keep a plan under. Use --plan to name the plan's file.\n",
    }

    expect run_command("yard.txt").stderr.contains("can't use the terminal")
  })
}

test "a mark for no data is refused by its line, and ground below the sea opens" with scenarios {
  on_machine(() => {
    corners = "0,0,100\n100,0,100\n100,100,100\n0,100,100\n"
    scenarios.write_file("gap.csv", corners + "50,50,-9999")
    expect run_command("gap.csv") == CommandResult {
      exit_code: 1,
      stderr: "cutfill: can't read the survey: line 5: an elevation of -9,999 or lower looks like a mark for no data\n",
    }

    scenarios.write_file("basin.csv", corners + "50,50,-282")
    _ = start("basin.csv", "Press a to add")
  })
}

test "the program says how many comments read as shots, and nothing if none does" with scenarios {
  on_machine(() => {
    corners = "desc,x,y,z\nc,0,0,100\nc,100,0,100\nc,100,100,100\nc,0,100,100\n"
    (comments, notice) = each(
      ("#5 rebar,50,50,105", "Skipped 1 comment that reads as a shot, at line 6."),
      ("# shot in May", ""),
      (
        "# May\n#5,1,1,99\n#6,2,2,99",
        "Skipped 2 comments that read as shots, the first at line 7.",
      ),
    )
    scenarios.write_file("rebar.csv", corners + comments)
    rows = screen(start("rebar.csv", "100.0 ")).lines().map(row => Text(row.trim()))
    expect rows[22] == notice and rows.any(row => row.contains(" 100.0, lines every"))
  })
}

type Row = shot | struck_out | spaced_out | remark | short_row | blank

test "in any layout, each shot is either read or reported" (
  rows: List<Row>,
  has_header: Bool,
  has_commas: Bool,
) with scenarios {
  set_time_limit(120s)
  on_machine(() => {
    (gap, note) = (if has_commas { "," } else { " " }, if has_header { "pin " } else { "" })
    var lines: List<Text> = if has_header { ["desc x y z"] } else { [] }, skipped = List<Int>()
    for row in rows {
      shot = "{note}0.{lines.size.zero_pad(3)} 1 5".replace(" ", gap)
      lines.push(match row {
        :shot => shot
        :struck_out => "#{shot}"
        :spaced_out => "  ## {shot}"
        :remark => "# shot in May, 2 by 2"
        :short_row => "#{note}1 5"
        :blank => "#"
      })

      if row is :struck_out | :spaced_out { skipped.push(lines.size) }
    }

    for corner in ["-1 0", "3 0", "0 3"] { lines.push("{note}{corner} 5") }
    scenarios.write_file("rows.txt", lines.join("\n"))
    notice = screen(start("rows.txt", "q quit")).lines()[22]
    match skipped.first() {
      some(first) =>
        expect notice.starts_with("Skipped {skipped.size} ") and notice.contains(" line {first}.")
      none => expect notice.is_blank()
    }
  })
}

test "a saved plan opens again with its survey" with scenarios {
  on_machine(() => {
    (arguments, file) = each(
      ("yard.txt", "yard.txt.plan.json"),
      ("yard.txt --plan bid.json", "bid.json"),
      ("surveys/lot.txt", "lot.txt.plan.json"),
    )
    first = start(arguments, "Press a to add")
    press(first, "aakk", "(not saved)")
    press(first, "p", "Saved in")
    first.signal(:kill)
    expect scenarios.read_file(file) is not none
    expect screen(start(arguments, "1 of 2")).contains("17%")
  })
}

test "each b is announced, and keys that are typed ahead of it or behind it act in order" (
  choices: [u8; 6],
) with scenarios {
  set_time_limit(120s)
  on_machine(() => {
    drawn = choices.map(choice => Text(["b", "a", "+", "k", "u", "\t", "4", "\x1b[C"][choice % 8]))
    keys = [Text("a")] + drawn[..3] + [Text("b")] + drawn[3..]
    (patient, hasty) = (start("yard.txt", "15%"), start("yard.txt", "15%"))
    for key in keys {
      patient.type_text(key)
      _ = tasks.sleep(1s)
    }

    hasty.type_text(keys.join(""))
    _ = tasks.sleep(1s)
    expect screen(hasty) == screen(patient) and not screen(hasty).contains("Balancing")
    for program in [patient, hasty] {
      expect program.terminal_output().count("Balancing") == keys.count(key => key == "b")
    }
  })
}

// The rows between the heading and the notice, which show the totals, the map and the pad.
fn plan_rows(program: HostProcess) -> List<Text> {
  screen(program).lines()[1..22].map(row => Text(row))
}

test "every setting comes back after a power loss, in feet or in meters" with scenarios {
  on_machine(() => {
    survey = each("yard.txt", "metric.txt")
    first = start(survey, "Press a to add")
    press(first, "a\x1b[C\x1b[Bwll+eeNSa-K\tp", "Saved in")
    shown = plan_rows(first)
    scenarios.power_loss()

    second = start(survey, "1 of 2")
    expect plan_rows(second) == shown and not screen(second).contains("(not saved)")
  })
}

test "pads that were carried are saved, and Together isn't" with scenarios {
  on_machine(() => {
    plan = Plan { pads: [parking(105), slab(105)], shrinkage: 0, topsoil: 500 }
    scenarios.write_file("field.txt", "0 0 100\n400 0 100\n0 350 100\n400 350 100")
    scenarios.write_file("field.txt.plan.json", plan_file.encode(plan, :feet, "field.txt"))
    first = start("field.txt", "g Together off")
    press(first, "g", "g Together on")
    press(first, "\x1b[Cp", "Saved in")

    second = start("field.txt", "g Together off")
    expect screen(second).contains("205 ft  → ←")
    press(second, "\t", "2 of 2")
    expect screen(second).contains("205 ft  → ←")
  })
}

test "a plan isn't opened on a survey in other units" with scenarios {
  on_machine(() => {
    (survey, units, other) =
      each(("yard.txt", "feet", "metric.txt"), ("metric.txt", "meters", "yard.txt"))
    press(start("{survey} --plan bid.json", "Press a to add"), "ap", "Saved in")
    expect run_command("{other} --plan bid.json") == CommandResult {
      exit_code: 1,
      stderr: "cutfill: can't read the plan bid.json: it's in {units}, and the survey isn't\n",
    }
  })
}

test "a survey doesn't take over the plan of another that has the same file name" with scenarios {
  on_machine(() => {
    press(start("surveys/lot.txt", "Press a to add"), "aap", "Saved in")
    other = start_command("other/lot.txt", has_terminal: true)
    other.type_text("xxpq")
    _ = other.wait_for_exit(5s)
    _ = start("surveys/lot.txt", "1 of 2")
  })
}

test "the program says whose plan is in the way, and --plan hands that over" with scenarios {
  on_machine(() => {
    press(start("surveys/lot.txt", "Press a to add"), "aap", "Saved in")
    expect run_command("other/lot.txt") == CommandResult {
      exit_code: 1,
      stderr: "cutfill: \"./lot.txt.plan.json\" is the plan for surveys/lot.txt. Use --plan to name another file, or to open that one anyway.\n",
    }

    press(start("other/lot.txt --plan lot.txt.plan.json", "1 of 2"), "ap", "Saved in")
    _ = start("other/lot.txt", "1 of 3")
  })
}

test "a plan still opens after its survey is corrected, or if it names no survey" with scenarios {
  on_machine(() => {
    scenarios.write_file("yard.txt.plan.json", `{"units":"feet","plan":{"pads":[],"shrinkage":9}}`)
    press(start("yard.txt", "9%"), "kp", "Saved in")
    scenarios.write_file("yard.txt", "0 0 10\n6 0 12\n0 6 10\n")
    _ = start("yard.txt", "10%")
  })
}

// One way to open a survey. `survey` is the same for all the ways to open one file.
data Opening { arguments: Text, survey: Int, file_name: Text }

const openings: List<Opening> = [
  Opening { arguments: "lot.txt", survey: 1, file_name: "lot.txt" },
  Opening { arguments: "./other/../lot.txt", survey: 1, file_name: "lot.txt" },
  Opening { arguments: "surveys/lot.txt", survey: 2, file_name: "lot.txt" },
  Opening { arguments: "other/lot.txt", survey: 3, file_name: "lot.txt" },
  Opening { arguments: "sample", survey: 4, file_name: "sample" },
  Opening { arguments: "", survey: 5, file_name: "sample" },
]

test "of any two surveys, each gets back what it saved, and never the other's plan" with scenarios {
  set_time_limit(120s)
  on_machine(() => {
    (one, two, is_open_meanwhile) = (each(openings), each(openings), each(false, true))
    is_same = one.survey == two.survey
    has_rival = not is_same and one.file_name == two.file_name

    first = start(one.arguments, "15%")
    early = if is_open_meanwhile { start(two.arguments, "15%") } else { none }
    press(first, "kp", "Saved in")
    second = early else start_command(two.arguments, has_terminal: true)
    found = if is_same and not is_open_meanwhile { 16 } else { 15 }
    expect becomes_true(5s, () => second.exit_code() == 1 or screen(second).contains("{found}%"))
    for keys in if is_same and is_open_meanwhile { ["KKp", "p"] } else { ["KK", "p"] } {
      second.type_text(keys)
      _ = tasks.sleep(2s)
    }

    // Only a survey whose name is taken may be turned away.
    is_saved = screen(second).contains("Saved in")
    expect is_saved or has_rival
    if is_saved { _ = start(two.arguments, "{found - 2}%") }
    if not is_same { _ = start(one.arguments, "16%") }
  })
}

test "a file that isn't a plan is left alone" with scenarios {
  on_machine(() => {
    result = run_command("yard.txt --plan yard.txt")
    expect result.exit_code == 1 and result.stderr.contains("can't read the plan")
  })
}

test "two copies that save at once, with a kill and disk faults, leave one whole plan"
    with scenarios {
  set_time_limit(120s)
  on_machine(() => {
    (first, second) = (start("yard.txt", "15%"), start("yard.txt", "15%"))
    press(first, "kp", "Saved in")
    press(second, "kkkp", "has changed")
    _ = tasks.sleep(2s)
    delay = 1ms * each(0..20)
    simulate(() => {
      first.type_text("kp")
      second.type_text("p")
      _ = tasks.sleep(delay)
      first.signal(:kill)
      _ = tasks.sleep(1s)
    })

    saved = scenarios.read_file("yard.txt.plan.json") else panic("the plan is gone")
    expect 16 <= plan_file.decode(saved, :feet).shrinkage <= 18
  })
}

fn saved_pad_count() -> Int? {
  plan_file.decode(try scenarios.read_file("sample.plan.json"), :feet).pads.size
}

test "a second window doesn't erase the first one's pads until it has been told" with scenarios {
  on_machine(() => {
    (first, second) = (start("", "Press a to add"), start("", "Press a to add"))
    press(first, "aaap", "Saved in")
    for keys in ["ap", "2p"] {
      second.type_text(keys)
      _ = tasks.sleep(2s)
      expect saved_pad_count() == 3
      expect screen(second).contains("has changed") and screen(second).contains("(not saved)")
    }

    press(second, "p", "Saved in")
    expect saved_pad_count() == 1
    press(second, "a", "(not saved)")
    press(second, "p", "Saved in")
    expect saved_pad_count() == 2
  })
}

test "a file that changes again after its warning gets a new one" with scenarios {
  on_machine(() => {
    press(start("", "Press a to add"), "ap", "Saved in")
    (first, second) = (start("", "1 of 1"), start("", "1 of 1"))
    press(first, "ap", "Saved in")
    press(second, "+p", "has changed")
    first.type_text("ap")
    for (pads, notice) in [(3, "has changed"), (1, "Saved in")] {
      _ = tasks.sleep(2s)
      second.type_text("p")
      _ = tasks.sleep(100ms)
      expect saved_pad_count() == pads and screen(second).contains(notice)
    }

    // The first window saved its plan, so it doesn't ask.
    first.type_text("q")
    expect first.wait_for_exit(5s) == 0
  })
}

// Opens a window whose plan file has changed since, and returns it with what that file holds.
fn overtaken_window() -> (HostProcess, List<u8>?) {
  (program, other) = (start("yard.txt", "15%"), start("yard.txt", "15%"))
  press(other, "kkp", "Saved in")
  press(program, "K", "14%")
  (program, yard_plan())
}

test "a p that's held down or typed ahead doesn't replace a changed file" with scenarios {
  on_machine(() => {
    (program, theirs) = overtaken_window()
    for keys in each(List.filled(100, Text("p")), [Text("qyp")], [Text("bpp")]) {
      program.type_text(keys)
      _ = tasks.sleep(30ms)
    }

    _ = tasks.sleep(2s)
    expect yard_plan() == theirs and screen(program).contains("has changed")
    press(program, "p", "Saved in")
    expect shrinkage_in(yard_plan()) == 14
  })
}

// In steps of 150 ms, so that no sum of them is just a second.
type Pause = Int where 0 <= it <= 9

test "however keys are timed, a changed file is replaced just when its warning has been up for a quiet second" (
  steps: [(Pause, u8); 8],
) with scenarios {
  set_time_limit(120s)
  on_machine(() => {
    (program, theirs) = overtaken_window()
    for (pause, choice) in steps {
      keys = ["p", "p", "p", "pp", "jp", "qyp", "bpp", "j"][choice % 8]

      // It goes by what's on the terminal, and not by what the program has in mind.
      was_up = screen(program).contains("has changed")
      _ = tasks.sleep(150ms * pause)
      program.type_text(keys)
      _ = tasks.sleep(150ms)
      if keys.starts_with("p") and was_up and 150ms * (pause + 1) > 1s {
        expect shrinkage_in(yard_plan()) == 14 and screen(program).contains("Saved in")
        return
      }

      expect yard_plan() == theirs
      expect screen(program).contains("has changed") == keys.ends_with("p")
    }
  })
}

type Deed =
  | change_and_save
  | save
  | save_twice
  | other_key
  | quit_and_save
  | delete_file
  | edit_file

// A model of one window, from the rules in README.md and NOTES.md for a plan file that has changed.
type Window {
  program: HostProcess,
  shrinkage: Int,
  seen: List<u8>?,         // The file as it last opened or saved it.
  told: List<u8>? = none,  // The file that its last key warned of.
}

fn yard_plan() -> List<u8>? { scenarios.read_file_bytes("yard.txt.plan.json") }

fn shrinkage_in(contents: [u8]?) -> Int {
  contents.map(bytes => plan_file.decode(bytes, :feet).shrinkage) else 15
}

fn open_window() -> Window {
  Window {
    program: start("yard.txt", "Shrinkage"),
    shrinkage: shrinkage_in(yard_plan()),
    seen: yard_plan(),
  }
}

// Types keys that end in a save, and returns whether it went through.
fn Window.save(edit self, keys: Str) -> Bool {
  before = yard_plan()
  is_held = before is not none and before != @seen and not (keys == "p" and before == @told)
  @program.type_text(keys)
  _ = tasks.sleep(2s)
  if is_held {
    expect yard_plan() == before and @program.exit_code() is none
    expect screen(@program).contains("has changed")
    @told = before
  } else {
    expect yard_plan() is not none and shrinkage_in(yard_plan()) == @shrinkage
    (@seen, @told) = (yard_plan(), none)
  }

  not is_held
}

test "a save is held back exactly when it would replace what its window wasn't told of" (
  steps: [(Bool, Deed); 8],
) with scenarios {
  set_time_limit(120s)
  on_machine(() => {
    var windows = [open_window(), open_window()]
    for number, (is_second, deed) in steps {
      edit window = windows[if is_second { 1 } else { 0 }]
      match deed {
        :change_and_save => {
          window.shrinkage += 1
          _ = window.save("kp")
        }
        :save => _ = window.save("p")
        :save_twice => expect window.save("p") or window.save("p")
        :other_key => {
          window.program.type_text(["2", "j", "\x1b[5~"][number % 3])
          window.told = none
        }
        :quit_and_save => {
          window.shrinkage += 1
          if window.save("kqy") {
            expect window.program.exit_code() == 0
            window = open_window()
          }
        }
        :delete_file => scenarios.remove_file("yard.txt.plan.json")
        :edit_file => scenarios.write_file(
          "yard.txt.plan.json",
          plan_file.encode(Plan { shrinkage: number }, :feet, "yard.txt"),
        )
      }
    }
  })
}

test "of two windows that save at once, one is held back" with scenarios {
  set_time_limit(120s)
  on_machine(() => {
    (first, second) = (start("yard.txt", "15%"), start("yard.txt", "15%"))
    simulate(only: [:slow], () => {
      first.type_text("kp")
      second.type_text("Kp")
      _ = tasks.sleep(60s)
    })

    (winner, loser) = if shrinkage_in(yard_plan()) == 16 {
      (first, second)
    } else {
      (second, first)
    }

    expect screen(winner).contains("Saved in") and screen(loser).contains("has changed")
  })
}

test "a window's own failed save doesn't hold back its next" with scenarios {
  set_time_limit(120s)
  on_machine(() => {
    program = start("yard.txt", "15%")
    press(program, "kp", "Saved in")
    simulate(only: [:error], () => {
      program.type_text("kp")
      _ = tasks.sleep(1s)
    })

    if program.exit_code() is not none { return }  // The fault was in its terminal.
    press(program, "k", "18%")
    press(program, "p", "Saved in")
  })
}
