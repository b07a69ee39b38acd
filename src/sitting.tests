// Helpers for tests that type keys into the game, and read what it shows. There's no terminal.
import extra/term_ui as ui
import extra/tui { Frame }
import ./app { App }
import ./day { Day, Secrets }
import ./people { Person }
import ./reading { Screen }
import ./view
import ./week { Week }

pub data Sitting { state: App, session: ui.Session }

pub fn Sitting.of(state: App, size: (Int, Int) = (80, 24)) -> Sitting {
  Sitting { state, session: ui.Session.new(size) }
}

// Monday morning, with the rules closed.
pub fn Sitting.new(seed: Int) -> Sitting { Sitting.of(App { ..App.new(seed), help: none }) }

// The same, but Monday has these doors and hands. The seed deals the other days.
pub fn Sitting.dealt(secrets: Secrets, opener: Person, seed: Int = 1) -> Sitting {
  Sitting.of(App { week: Week.starting_with(seed, Day.new(secrets, opener)), help: none })
}

// Monday's doors have opened, and the player only waited.
pub fn Sitting.at_open_doors(seed: Int) -> Sitting {
  var sitting = Sitting.new(seed)
  _ = sitting.play_day("wwww")
  sitting
}

// The start of this day, with the player having waited through those before it.
pub fn Sitting.on_morning_of(day_name: Str, seed: Int) -> Sitting {
  var sitting = Sitting.new(seed)
  while not sitting.type_in("").contains(day_name) {
    _ = sitting.play_day("wwww")
    _ = sitting.type_in("\rs\r")
  }

  sitting
}

pub fn Sitting.frame(edit self) -> Frame {
  edit state = @state
  @session.render((edit provider) => with ui.View = edit provider { view.show(edit state) })
}

// The screen, to be read by row and column.
pub fn Sitting.screen(edit self) -> Screen { Screen.from_frame(@frame()) }

// Types these keys. This and the methods below return the text that's then on the screen.
pub fn Sitting.type_in(edit self, keys: Str) -> Text {
  @session.send_keys(keys)
  @frame().text()
}

// Hurries the game along until it waits for the player, and then types these keys.
pub fn Sitting.on_turn(edit self, keys: Str) -> Text {
  while @state.is_running() { _ = @type_in(" ") }
  @type_in(keys)
}

// Types one key on each of the player's turns, and hurries on until the doors are open.
pub fn Sitting.play_day(edit self, keys: Str) -> Text {
  for key in keys.chars { _ = @on_turn("{key}") }
  @on_turn("")
}

pub fn expect_all(screen: Str, texts: [Str]) {
  for text in texts { expect screen.contains(text) }
}
