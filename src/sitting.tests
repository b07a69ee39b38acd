// Helpers for tests that type keys into the game, and read what it shows. There's no terminal.
import extra/term_ui as ui
import extra/tui { Frame }
import ./app { App, Phase }
import ./day { Day, Secrets }
import ./people { Person }
import ./reading { Screen }
import ./view
import ./week { Week }

// What a terminal sends for these keys.
pub const enter = "\r"
pub const escape = "\x1b"
pub const left_arrow = "\x1b[D"
pub const right_arrow = "\x1b[C"

// How long the game takes over one step of its own, such as a townsperson's move.
pub const one_beat = 1200ms

pub data Sitting { state: App, session: ui.Session }

pub fn Sitting.of(state: App, size: (Int, Int) = (80, 24)) -> Sitting {
  Sitting { state, session: ui.Session.new(size) }
}

// Monday morning, with the rules closed.
pub fn Sitting.new(seed: Int) -> Sitting { Sitting.of(App { ..App.new(seed), help: none }) }

// The same, but Monday has these doors and hands. The seed deals the other days.
pub fn Sitting.dealt(secrets: Secrets, opener: Person, seed: Int = 1) -> Sitting {
  Sitting.of(App { week: Week.starting_with(seed, Day.new(secrets, opener)), help: none })
}

// Monday's doors have opened, and the player only waited.
pub fn Sitting.at_open_doors(seed: Int) -> Sitting {
  var sitting = Sitting.new(seed)
  _ = sitting.play_day("wwww")
  sitting
}

// The start of this day, with the player having waited through those before it.
pub fn Sitting.on_morning_of(day_name: Str, seed: Int) -> Sitting {
  var sitting = Sitting.new(seed)
  while not sitting.text().contains(day_name) {
    _ = sitting.play_day("wwww")
    _ = sitting.skip_to_next_day()
  }

  sitting
}

pub fn Sitting.frame(edit self) -> Frame {
  edit state = @state
  @session.render((edit provider) => with ui.View = edit provider { view.show(edit state) })
}

// The screen, to be read by row and column.
pub fn Sitting.screen(edit self) -> Screen { Screen.from_frame(@frame()) }

pub fn Sitting.text(edit self) -> Text { @frame().text() }

// Types these keys. This and the methods below return the text that's then on the screen.
pub fn Sitting.type_in(edit self, keys: Str) -> Text {
  @session.send_keys(keys)
  @text()
}

// Lets this much time go by.
pub fn Sitting.pass(edit self, time: Duration) -> Text {
  @session.advance(time)
  @text()
}

// Hurries the game through this many beats.
pub fn Sitting.hurry(edit self, beats: Size = 1) -> Text { @type_in(" ".repeat(beats)) }

// Hurries the game along until it waits for the player, and then types these keys.
pub fn Sitting.on_turn(edit self, keys: Str) -> Text {
  while @state.is_running() { _ = @hurry() }
  @type_in(keys)
}

// Types one key on each of the player's turns, and hurries on until the doors are open.
pub fn Sitting.play_day(edit self, keys: Str) -> Text {
  for key in keys.chars { _ = @on_turn("{key}") }
  @on_turn("")
}

// From the open doors, starts the replay and steps on to this move.
pub fn Sitting.replay_to(edit self, move: Int) -> Text {
  var text = @type_in(enter)
  for _ in @state.week.today.steps() {
    if not text.contains("move {move} of 24") { text = @type_in(" ") }
  }

  text
}

// From the open doors or the replay, goes to "Who knew?".
pub fn Sitting.skip_to_verdicts(edit self) -> Text { @type_in("{enter}s") }

// The same, and then on to the next morning, or after Saturday to the standings.
pub fn Sitting.skip_to_next_day(edit self) -> Text {
  _ = @skip_to_verdicts()
  @type_in(enter)
}

// The game at each kind of screen.
pub fn one_of_each_screen() -> List<App> {
  var sitting = Sitting.of(App.new(1)), states: List<App> = [sitting.state]

  // The other two rules pages, a townsperson's turn, and the question about quitting.
  for key in [" ", " ", enter, "q"] {
    _ = sitting.type_in(key)
    states.push(sitting.state)
  }

  // The player's turn, a refused move, the list, and an answer. Then a turn in a line.
  _ = sitting.type_in("n")
  for key in ["", "h", "t", "d"] {
    _ = sitting.on_turn(key)
    states.push(sitting.state)
  }

  for key in ["a", ""] { _ = sitting.on_turn(key) }
  states.push(sitting.state)

  // The doors as they begin to open, and once they have. Then two steps of the replay, the verdicts
  // and the standings.
  for _ in 0..3 { _ = sitting.on_turn("h") }
  states.push(sitting.state)
  for phase in [Phase.opening(3), :replay(0), :replay(1), :verdicts, :standings] {
    states.push(App { ..sitting.state, phase })
  }

  states
}

pub fn expect_all(screen: Str, texts: [Str]) {
  for text in texts { expect screen.contains(text) }
}
