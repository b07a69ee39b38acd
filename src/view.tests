// What holds across the screens: the clock, quitting, the window, and that no secret shows.
import random
import ./clues
import ./day
import ./doors
import ./lines { Move }
import ./model { ModelStep, Town }
import ./people { Person }
import ./playing
import ./sitting { Sitting, enter, expect_all, one_beat, one_of_each_screen }

const readme: [u8] = embed "../README.md"

// What's on the screen after these keys, and whether they ended the game.
fn response(state: App, size: (Int, Int), keys: Str) -> (Text, Bool) {
  var sitting = Sitting.of(state, size)
  screen = sitting.type_in(keys)
  (screen, sitting.session.has_quit())
}

table key_for(move: Move) -> Char {
  :join(:a) => 'a'
  :join(:b) => 'b'
  :join(:c) => 'c'
  :hold     => 'h'
  :leave    => 'l'
  :wait     => 'w'
}

// The keys that take the game through this step.
fn keys_for(step: ModelStep) -> Text {
  if step.before.mover() is not :you { return " " }
  match step.event {
    :answer(answerer, _) => "t{answerer.name.first_bytes(1)}"
    :move(move, _) => "{key_for(move)}"
  }
}

// Other doors, and other cards that would have led to the same moves and answers.
fn twin_of(secrets: day.Secrets, town: Town, edit rng: random.Rng) -> day.Secrets {
  var twin = day.Secrets.deal(edit rng)
  twin.hands[0].first = secrets.hands[0].first
  if town.round() >= 3 { twin.hands[0].second = secrets.hands[0].second }
  for seat in 1..6 {
    twin.hands[seat] = rng.choice(town.suspects[seat]) else panic("some hand fits")
  }

  twin
}

// Checks that two deals look the same after these keys, which lead to this town. On the player's
// turn, so does the list of people to ask.
fn expect_alike(secrets: day.Secrets, twin: day.Secrets, town: Town, keys: Str) {
  var one = Sitting.dealt(secrets, town.opener), other = Sitting.dealt(twin, town.opener, seed: 2)
  for key in keys.chars {
    one.state.press(:char(key))
    other.state.press(:char(key))
  }

  expect one.state.week.today.turns.size == town.turn
  expect one.frame().runs() == other.frame().runs()
  if one.state.week.today.is_your_turn() {
    expect one.type_in("t") == other.type_in("t") and one.frame().runs() == other.frame().runs()
  }
}

test "README.md's first day runs as shown" {
  var sitting = Sitting.of(App.new(50))
  _ = sitting.type_in(enter)
  picture = sitting.on_turn("").lines().map(row => "{row.trim_end()}").join("\n")
  expect readme.contains(picture)
  expect sitting.play_day("bhhh").contains("nothing at all. With 4 in fees, that's -4 today.")
  expect_all(sitting.skip_to_verdicts(), [
    "A: CAKE",
    "KNEW       Ezra",
    "FOLLOWED   Flo",
    "GUESSED    You",
    "GUESSED    Dot",
  ])
  expect sitting.type_in(enter).contains("Tuesday")
}

test "townspeople move by themselves, and then wait for the player" {
  var sitting = Sitting.new(1)
  expect sitting.text().contains("Dot is thinking")
  for moves_made in [1, 2, 3, 3, 4, 5, 5, 5] {  // On the fourth beat, Gus asks Dot.
    _ = sitting.pass(one_beat)
    expect sitting.state.week.today.turns.size == moves_made
  }

  expect sitting.hurry(3).contains("Your turn.")
  expect sitting.type_in(enter).contains("Your turn.")
}

test "the town waits while the player is asked about quitting" {
  var sitting = Sitting.new(1)
  _ = sitting.type_in("q")
  expect sitting.pass(1m).contains("Go home?") and sitting.state.week.today.turns.is_empty()
}

test "a stray q doesn't end the game, and its answer isn't a move" {
  var sitting = Sitting.new(1)
  expect sitting.on_turn("q").contains("Go home?")
  expect sitting.type_in("a").contains("Your turn.") and not sitting.session.has_quit()
  _ = sitting.type_in("qy")
  expect sitting.session.has_quit()
}

test "the game is drawn in the middle of a larger window" {
  var sitting = Sitting.new(50)
  size = each((100, 30), (101, 31))
  var expected = Frame.new(size)
  expected.put_frame(10, 3, sitting.frame())
  sitting.session.resize(size)
  expect sitting.frame().runs() == expected.runs()
}

test "a window that's too small says only that" {
  var sitting = Sitting.new(50)
  sitting.session.resize((79, 24))
  expect sitting.text().trim()
    == "The street needs a window of 80 by 24. Enlarge it, or press q to quit."
}

test "the game is paused in a window that's too small" (columns: u8, rows: u8) {
  var sitting = Sitting.new(1)
  sitting.session.resize((Int(columns), Int(rows)))
  _ = sitting.text()
  _ = sitting.hurry()
  expect sitting.state.week.today.turns.is_empty() == (columns < 80 or rows < 24)
}

test "with Caps Lock on, q still quits in a window that's too small" {
  var sitting = Sitting.new(1)
  sitting.session.resize((60, 20))
  expect sitting.text().contains("q to quit")
  _ = sitting.type_in("Q")
  expect sitting.session.has_quit()
}

test "Caps Lock changes nothing, on any screen" {
  size = each((80, 24), (79, 24), (80, 23))
  for state in one_of_each_screen() {
    for letter in "abcdefghijklmnopqrstuvwxyz".chars {
      expect response(state, size, "{letter}") == response(state, size, "{letter}".upper_ascii())
    }
  }
}

test "mashing keys gets through a whole week" (seed: Int) {
  var state = App.new(seed), rng = random.new(seed)
  keys: List<tui.Key> = "abchlwrsnq?tdefgi      ".char_list().map(char => tui.Key.char(char))
    + [:enter, :escape, :left, :right]
  while state.week.seed == seed {
    state.press(keys[rng.below(keys.size)])
    if rng.below(10) == 0 { _ = stage(state) }
  }
}

test "the screen shows nothing of the doors, or of a card that hasn't come" (
  secrets: day.Secrets,
  layout: doors.Layout,
  second: clues.Card,
) {
  var changed = day.Secrets { ..secrets, layout }
  for edit hand in changed.hands { hand.second = second }
  var one = Sitting.dealt(secrets, :dot), other = Sitting.dealt(changed, :dot)
  for key in ["a", ""] {
    while one.state.is_running() { expect one.hurry() == other.hurry() }
    expect one.type_in(key) == other.type_in(key)
  }
}

test "no character or color on the screen depends on a secret, until a door opens" {
  number = each(0..18)
  var rng = random.new(number), town = Town.new(Person.all[number % 6]), keys = ""
  secrets = day.Secrets.deal(edit rng)
  expect_alike(secrets, twin_of(secrets, town, edit rng), town, keys)

  asked = playing.random_questions(edit rng)
  for step in town.walk(secrets, asked, now => now.options()[rng.below(4)]) {
    keys.add(keys_for(step))
    expect_alike(secrets, twin_of(secrets, step.after, edit rng), step.after, keys)
  }
}
