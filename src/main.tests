// These tests run the real main on a fake terminal. Time is simulated, so waiting takes no time.
import sockets { FakeSignals }
import system { FakeEnv, FakeLog, FakeStdin, FakeStdout }
import unix { FakeTerminal }
import ./sitting { enter, escape }

with Env = FakeEnv.new(),
  Log = FakeLog.new(),
  Signals = FakeSignals.new(),
  Stdin = FakeStdin { input: [], stays_open: true },
  Stdout, Console = FakeStdout.new(),
  Terminal = FakeTerminal.new()

// Six spaces always reach the player's turn, or open all the doors, and then more do nothing.
const hurry = " ".repeat(6)

test "q quits, and the terminal is put back" {
  // If the q were lost, the program would rightly keep running.
  run_as_written()
  Stdin.after(1s, " ")
  Stdin.after(2s, "qy")
  expect main() == 0 and Terminal.mode is :normal
  expect Stdout.out.contains("WHAT IS THIS LINE FOR?")
}

test "Ctrl-C isn't a success" {
  run_as_written()
  Stdin.after(1s, "\x03")
  expect main() == 130
}

test "the terminal is put back after SIGTERM" {
  run_as_written()  // If the signal were lost, the program would rightly keep running.
  Signals.after(1s, :term)
  _ = main()
  expect Terminal.mode is :normal and Signals.exit_signal == :term
}

test "it says so if there's no terminal" {
  Terminal.attached = false
  expect main() == 1 and Log.lines.any(line => line.contains("can't use the terminal"))
}

test "a seed has to be an integer" {
  Env.arguments = ["--seed", "x"]
  expect main() == 2 and Stdout.out.is_empty()
  expect Log.lines == ["whatline: --seed has to be an integer (see --help)"]
}

// All that's drawn in a run that plays one day, as far as its verdicts.
fn first_day_drawn(arguments: List<Text>) -> Text {
  Env.arguments = arguments
  Stdout.out.clear()
  Stdin.after(1s, enter + "{hurry}w".repeat(4) + "{hurry}{enter}s")
  Stdin.after(2s, "qy")
  expect main() == 0 and Stdout.out.contains("knew?")
  Stdout.out.utf8_lossy()
}

test "a seed deals the same day each time, and without one each run has a new deal" {
  run_as_written()
  expect first_day_drawn(["--seed", "5"]) == first_day_drawn(["--seed", "5"])
  expect first_day_drawn(["--seed", "5"]) != first_day_drawn(["--seed", "6"])
  expect first_day_drawn([]) != first_day_drawn([])
}

// Runs the game on the terminal from this state, with a pause between these bursts of keys, and
// then presses Ctrl-C.
fn type_apart(edit state: App, bursts: [Str]) -> ui.Ending {
  for at, keys in bursts { Stdin.after(100ms * (at + 1), keys) }
  Stdin.after(100ms * (bursts.size + 1), "\x03")
  run_on_screen(edit state)
}

fn with_alt(key: Str) -> Text { "{escape}{key}" }

test "Alt with a letter makes no move and asks nobody, but Escape and then a letter does" {
  run_as_written()
  var state = App.new(50)
  _ = type_apart(edit state, ["{enter}{hurry}", with_alt("b"), with_alt("1")])
  expect state.week.today.is_your_turn() and state.week.today.street.lines.fees_of(:you) == 0

  _ = type_apart(edit state, ["t", with_alt("b"), with_alt("d")])
  expect state.phase is :asking and state.week.today.questions_left == 6

  _ = type_apart(edit state, [escape, "b"])
  queues = state.week.today.street.lines
  expect queues.door_of(:you) == some(:b) and queues.fees_of(:you) == 1
}

// What terminals send for each key with Alt. Escape is left out, since with Alt it's the same two
// bytes as Escape pressed twice.
fn keys_with_alt() -> List<Text> {
  typed = List.filled_by(128, code => "{Char(u8(code))}").filter(key => key != escape)
  arrows = ["A", "B", "C", "D"].flat_map(end => ["[1;3{end}", "\x1b[{end}", "\x1bO{end}"])
  (typed + arrows).map(key => with_alt(key))
}

test "no key with Alt changes anything, on any screen" {
  run_as_written()
  set_time_limit(120s)
  Terminal.columns = each(80, 79)
  screens = sitting.one_of_each_screen()
  before = screens[each(0..screens.size)]
  for key in keys_with_alt() {
    var state = copy before
    expect type_apart(edit state, [key]) is :interrupted and Stdin.scheduled.is_empty()
    expect state == before
  }
}
