import random
import ./clues
import ./day
import ./doors
import ./lines { Move }
import ./model { Town }
import ./people { Person }
import ./sitting {
  Sitting, enter, escape, expect_all, left_arrow, one_beat, one_of_each_screen, right_arrow,
}

test "townspeople move by themselves, and then wait for the player" {
  var sitting = Sitting.new(1)
  expect sitting.text().contains("Dot is thinking")
  for moves_made in [1, 2, 3, 3, 4, 5, 5, 5] {  // On the fourth beat, Gus asks Dot.
    _ = sitting.pass(one_beat)
    expect sitting.state.week.today.turns.size == moves_made
  }

  expect sitting.hurry(3).contains("Your turn.")
  expect sitting.type_in(enter).contains("Your turn.")
}

test "a move that's out of turn or not allowed costs nothing" {
  var sitting = Sitting.new(1)
  _ = sitting.type_in("abw")
  expect sitting.on_turn("h").contains("You aren't in a line")
  _ = sitting.type_in("A")
  expect sitting.on_turn("w").contains("You're in line A")
  expect sitting.state.week.today.street.lines.fees_of(:you) == 1
}

test "each key makes its move, and the log says so" {
  var sitting = Sitting.new(1)
  for (key, deed) in [("2", "joined B"), ("h", "held at B"), ("c", "moved to C"), ("l", "left C")] {
    expect sitting.on_turn(key).contains("You  {deed}")
  }

  expect sitting.hurry(3).contains("With 3 in fees, that's -3 today.")
}

test "a line can be joined by its letter or its number" {
  (key, letter) = each(("a", "A"), ("1", "A"), ("b", "B"), ("2", "B"), ("c", "C"), ("3", "C"))
  var sitting = Sitting.new(1)
  expect sitting.on_turn(key).contains("You  joined {letter}")
}

test "the log says when a move is no evidence" {
  var sitting = Sitting.new(5)
  expect sitting.play_day("wbhh").contains("Ivy  held at B  no evidence: any clue fits")
  _ = sitting.skip_to_verdicts()
  expect sitting.type_in(left_arrow).contains("Street learned  no evidence: any clue fits")
}

test "a move that changes the odds only at other doors isn't called very little" {
  var sitting = Sitting.new(51)
  for key in ["w", "c"] { _ = sitting.on_turn(key) }
  before = sitting.on_turn("").lines().map(row => "{row}")
  after = sitting.type_in("l").lines().map(row => "{row}")
  expect before[6].contains("68%") and after[6].contains("50%")    // Cake at B.
  expect before[10].contains(" 8%") and after[10].contains(" 8%")  // Cake at C.
  expect after[21].contains("You  left C     tax at B 15% → 36%")
}

test "doors that are alike to the player are read alike" {
  joined = each(doors.Door.all)
  var sitting = Sitting.on_morning_of("Saturday", seed: 1)
  screen = sitting.type_in(joined.name)
  expect screen.contains("You  joined {joined.letter}   cake at {joined.letter} 33% → 47%")
  for at, door in doors.Door.all {
    expect screen.lines()[2 + 4 * at].contains(if door == joined { "47%" } else { "27%" })
  }
}

test "a leave isn't called a whim because of how an earlier tie was broken" {
  var sitting = Sitting.on_morning_of("Saturday", seed: 1)
  _ = sitting.on_turn("c")
  expect sitting.on_turn("l").contains("You  left C     cake at C 29% → 26%")
}

test "a join that's as good as any isn't called a whim" {
  // Every hand that fits this join has another move that's just as good.
  var sitting = Sitting.new(18)
  expect sitting.play_day("wwwc").contains("You  joined C   cake at C 15% → 25%")
}

test "the town's question can make a whim of a sensible move, and the other way around" {
  var late = Sitting.on_morning_of("Wednesday", seed: 24), early = Sitting.new(1)
  for _ in 0..3 { _ = late.on_turn("w") }
  expect late.on_turn("c").contains("You  joined C   no evidence: just a whim")
  expect early.on_turn("a").contains("You  joined A   cake at A 19% → 42%")
}

test "the player's move is no evidence if no hand fits it, or if every hand does" {
  var whimsical = Sitting.new(1), sensible = Sitting.new(10)
  screen = whimsical.on_turn("c")
  expect screen.contains("You  joined C   no evidence: just a whim")
  expect screen.lines()[10].contains("11%")  // Cake at C.
  expect sensible.on_turn("w").contains("You  waited     no evidence: any clue fits")
}

test "a townsperson's join says less at their lucky door than at another" {
  var lucky = Sitting.new(50), other = Sitting.new(53)
  expect lucky.hurry().contains("Dot  joined B   cake at B 33% → 40%")
  expect other.hurry().contains("Dot  joined C   cake at C 33% → 47%")
}

test "the screen shows nothing of the doors, or of a card that hasn't come" (
  secrets: day.Secrets,
  layout: doors.Layout,
  second: clues.Card,
) {
  var changed = day.Secrets { ..secrets, layout }
  for edit hand in changed.hands { hand.second = second }
  var one = Sitting.dealt(secrets, :dot), other = Sitting.dealt(changed, :dot)
  for key in ["a", ""] {
    while one.state.is_running() { expect one.hurry() == other.hurry() }
    expect one.type_in(key) == other.type_in(key)
  }
}

table key_for(move: Move) -> Char {
  :join(:a) => 'a'
  :join(:b) => 'b'
  :join(:c) => 'c'
  :hold     => 'h'
  :leave    => 'l'
  :wait     => 'w'
}

// Other doors, and other cards that would have led to the same moves and answers.
fn twin_of(secrets: day.Secrets, town: Town, edit rng: random.Rng) -> day.Secrets {
  var twin = day.Secrets.deal(edit rng)
  twin.hands[0].first = secrets.hands[0].first
  if town.round() >= 3 { twin.hands[0].second = secrets.hands[0].second }
  for seat in 1..6 {
    twin.hands[seat] = rng.choice(town.suspects[seat]) else panic("some hand fits")
  }

  twin
}

test "no character or color on the screen depends on a secret, until a door opens" {
  number = each(0..18)
  opener = Person.all[number % 6]
  var rng = random.new(number), town = Town.new(opener), keys = ""
  secrets = day.Secrets.deal(edit rng)
  loop {
    var one = Sitting.dealt(secrets, opener)
    var other = Sitting.dealt(twin_of(secrets, town, edit rng), opener, seed: 2)
    for key in keys.chars {
      one.state.press(:char(key))
      other.state.press(:char(key))
    }

    expect one.state.week.today.turns.size == town.turn
    expect one.frame().runs() == other.frame().runs()
    if town.turn == 24 { break }

    if town.due_to_answer() is some(person) {
      keys.push(' ')
      _ = town.answer(person, secrets.hands[Int(person)])
      continue
    }

    if town.mover() is :you {
      expect one.type_in("t") == other.type_in("t") and one.frame().runs() == other.frame().runs()
      if Person.all.get(1 + rng.below(10)) is some(person)
          and one.state.week.today.refusal(person) is none {
        keys.add("t{person.name.first_bytes(1)}")
        _ = town.answer(person, secrets.hands[Int(person)])
        continue
      }
    }

    move = if town.mover() is :you {
      rng.choice(town.options()) else panic("there's always a move")
    } else {
      town.choice(secrets.hands[Int(town.mover())])
    }

    keys.push_char(if town.mover() is :you { key_for(move) } else { ' ' })
    _ = town.play(move)
  }
}

table door_top(prize: doors.Prize) -> Str {
  :cake    => "CAKE!"
  :tax     => "─ TAX ─"
  :nothing => "NOTHING ╮"
}

test "the doors open one at a time, a beat apart, and the result comes last" {
  layout = each(doors.Layout.all)
  secrets = day.Secrets { layout, hands: [clues.Hand { first: :gossip, second: :gossip }; 6] }
  var sitting = Sitting.dealt(secrets, :dot)
  for key in ["a", "h", "h", "h"] { _ = sitting.on_turn(key) }
  for open_count in 0..=3 {
    // Enter can't skip to the replay while a door is shut.
    screen = sitting.type_in(if open_count < 3 { enter } else { "" })
    rows = screen.lines()
    for at, door in doors.Door.all {
      expect rows[2 + 4 * at].contains(door_top(layout.behind(door))) == (at < open_count)
      expect rows[3 + 4 * at].contains("▒ ? ▒") == (at >= open_count)
      if at >= open_count {
        expect rows[5 + 4 * at].contains("+16──+12──+9───+6───+4───+2")
      }
    }

    heading = if open_count < 3 { "Each place pays, if it's cake" } else { "Each place pays" }
    expect rows[1][30..60].trim() == heading
    expect screen.contains("in fees") == (open_count == 3)
    _ = sitting.pass(one_beat)
  }
}

test "the town waits while the player is asked about quitting" {
  var sitting = Sitting.new(1)
  _ = sitting.type_in("q")
  expect sitting.pass(1m).contains("Go home?") and sitting.state.week.today.turns.is_empty()
}

test "a stray q doesn't end the game, and its answer isn't a move" {
  var sitting = Sitting.new(1)
  expect sitting.on_turn("q").contains("Go home?")
  expect sitting.type_in("a").contains("Your turn.") and not sitting.session.has_quit()
  _ = sitting.type_in("qy")
  expect sitting.session.has_quit()
}

test "the game is paused in a window that's too small" (columns: u8, rows: u8) {
  var sitting = Sitting.new(1)
  sitting.session.resize((Int(columns), Int(rows)))
  _ = sitting.text()
  _ = sitting.hurry()
  expect sitting.state.week.today.turns.is_empty() == (columns < 80 or rows < 24)
}

test "with Caps Lock on, q still quits in a window that's too small" {
  var sitting = Sitting.new(1)
  sitting.session.resize((60, 20))
  expect sitting.text().contains("q to quit")
  _ = sitting.type_in("Q")
  expect sitting.session.has_quit()
}

// What's on the screen after these keys, and whether they ended the game.
fn response(state: App, size: (Int, Int), keys: Str) -> (Text, Bool) {
  var sitting = Sitting.of(state, size)
  screen = sitting.type_in(keys)
  (screen, sitting.session.has_quit())
}

test "Caps Lock changes nothing, on any screen" {
  size = each((80, 24), (79, 24), (80, 23))
  for state in one_of_each_screen() {
    for letter in "abcdefghijklmnopqrstuvwxyz".chars {
      expect response(state, size, "{letter}") == response(state, size, "{letter}".upper_ascii())
    }
  }
}

test "mashing keys gets through a whole week" (seed: Int) {
  var state = App.new(seed), rng = random.new(seed)
  keys: List<tui.Key> = "abchlwrsnq?tdefgi      ".char_list().map(char => tui.Key.char(char))
    + [:enter, :escape, :left, :right]
  while state.week.seed == seed {
    state.press(keys[rng.below(keys.size)])
    if rng.below(10) == 0 { _ = stage(state) }
  }
}
