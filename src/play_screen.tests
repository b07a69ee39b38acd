import random
import ./day { Secrets }
import ./doors { Layout }
import ./model { ModelStep, Town }
import ./people { Person }
import ./playing
import ./reading { Screen, card_name, expect_lesson, signed }
import ./sitting { Sitting, enter, one_beat }

fn stated_outcome(town: Town, layout: Layout) -> Text {
  (fees, gain) = (town.paid[0], town.winnings(:you, layout))
  story = match town.door_of(:you).map(door => layout.behind(door)) {
    none => "You watched from across the street."
    some(:cake) => "Free cake! Your slice is worth {gain + fees}."
    some(:tax) => "You queued for the tax office, and owe 6."
    some(:nothing) => "You queued for nothing at all."
  }

  "{story} With {fees} in fees, that's {signed(gain)} today."
}

// The street as it's shown now, with all the doors open if the day is over.
fn street_screen(game: Week) -> Screen {
  if game.today.is_over() {
    return Screen.of((edit frame) => draw_opening(edit frame, game, 3))
  }

  Screen.of((edit frame) => draw_queuing(edit frame, game, ""))
}

// Checks the screen just after this step, which is the day's `count`th. `purses` is what everyone
// had that morning.
fn expect_step(screen: Screen, step: ModelStep, count: Int, secrets: Secrets, purses: [Int]) {
  town = step.after
  screen.expect_street(town, purses)
  screen.expect_cards(model.cards_by(town.round(), secrets.hands[0]))
  screen.expect_marks(town)
  expect screen.at(14, 63)
    == if town.free_questions == 0 {
      "Questions: 1 coin"
    } else {
      "Questions left: {town.free_questions}"
    }

  log_row = 15 + min(count, 6)
  expect_lesson(screen.at(log_row, 54), step)
  if step.event is :answer(answerer, _) {
    (whom, shows) = if answerer is :you {
      ("you", "You show")
    } else {
      (answerer.title, "{answerer.title} shows")
    }

    cards = model.cards_by(town.round(), secrets.hands[Int(answerer)])
    quoted = cards.map(card => "\"{card_name(card)}\"")
    expect screen.at(14, 0, 47) == "{shows} {quoted.join(" and ")}."
    expect screen.at(log_row, 38, 54) == "{town.mover().title} asked {whom}"
  } else {
    expect screen.at(14, 0, 47) == ""
  }

  if town.turn == 24 {
    expect screen.at(22) == stated_outcome(town, secrets.layout)
  } else if town.mover() is :you and town.door_of(:you) is some(door) {
    ahead = town.queues[Int(door)].find(:you) else panic("the player is in this line")
    place = ["1st", "2nd", "3rd", "4th", "5th", "6th"][ahead]
    expect screen.at(22).ends_with("You're {place} in line {door.letter}.")
  }
}

table door_top(prize: doors.Prize) -> Str {
  :cake    => "CAKE!"
  :tax     => "─ TAX ─"
  :nothing => "NOTHING ╮"
}

test "each of my turns has its own prompt, and the key bar offers the moves that I have" {
  var sitting = Sitting.new(50)
  outside = "a b c join a line (1 coin) w wait and watch t ask"
  inside = "h hold (1 coin) a c switch (1 coin) l leave t ask"
  for (question, offered, key) in [
    ("Your turn. Which line is for cake?", outside, "b"),
    ("Your turn. You're 2nd in line B.", inside, "h"),
    ("Your turn, and everyone has a new card. You're 2nd in line B.", inside, "h"),
    ("Your last turn before the doors open! You're 2nd in line B.", inside, "h"),
  ] {
    _ = sitting.on_turn("")
    screen = sitting.screen()
    expect screen.at(22) == question and screen.at(23, 0, 63) == offered
    _ = sitting.type_in(key)
  }
}

test "the space for my second card says when it comes, until it does" {
  var sitting = Sitting.new(50)
  for (card, key) in [
    ("One more comes in round 3.", "b"),
    ("One more comes in round 3.", "h"),
    ("CAKE AT A A warm smell of baking.", "h"),
  ] {
    _ = sitting.on_turn("")
    expect sitting.screen().card_text(1) == card
    _ = sitting.type_in(key)
  }
}

test "each key makes its move, and the log says so" {
  var sitting = Sitting.new(1)
  for (key, deed) in [("2", "joined B"), ("h", "held at B"), ("c", "moved to C"), ("l", "left C")] {
    expect sitting.on_turn(key).contains("You  {deed}")
  }

  expect sitting.hurry(3).contains("With 3 in fees, that's -3 today.")
}

test "a line can be joined by its letter or its number" {
  (key, letter) = each(("a", "A"), ("1", "A"), ("b", "B"), ("2", "B"), ("c", "C"), ("3", "C"))
  var sitting = Sitting.new(1)
  expect sitting.on_turn(key).contains("You  joined {letter}")
}

test "a move that's out of turn or not allowed costs nothing" {
  var sitting = Sitting.new(1)
  _ = sitting.type_in("abw")
  expect sitting.on_turn("h").contains("You aren't in a line")
  _ = sitting.type_in("A")
  expect sitting.on_turn("w").contains("You're in line A")
  expect sitting.state.week.today.street.lines.fees_of(:you) == 1
}

test "the doors open one at a time, a beat apart, and the result comes last" {
  layout = each(doors.Layout.all)
  secrets = day.Secrets { layout, hands: playing.gossip_hands }
  var sitting = Sitting.dealt(secrets, :dot)
  for key in ["a", "h", "h", "h"] { _ = sitting.on_turn(key) }
  for open_count in 0..=3 {
    // Enter can't skip to the replay while a door is shut.
    screen = sitting.type_in(if open_count < 3 { enter } else { "" })
    rows = screen.lines()
    for at, door in doors.Door.all {
      expect rows[2 + 4 * at].contains(door_top(layout.behind(door))) == (at < open_count)
      expect rows[3 + 4 * at].contains("▒ ? ▒") == (at >= open_count)
      if at >= open_count {
        expect rows[5 + 4 * at].contains("+16──+12──+9───+6───+4───+2")
      }
    }

    heading = if open_count < 3 { "Each place pays, if it's cake" } else { "Each place pays" }
    expect rows[1][30..60].trim() == heading
    expect screen.contains("in fees") == (open_count == 3)
    _ = sitting.pass(one_beat)
  }
}

test "a key turns in each door, and then I'm told what my day came to" {
  var sitting = Sitting.new(50)
  for key in ["b", "h", "h", "h"] { _ = sitting.on_turn(key) }
  for letter in ["A", "B", "C"] {
    screen = sitting.screen()
    expect screen.at(22) == "A key turns in door {letter}…"
    expect screen.at(23, 0, 63) == "Space hurry up"
    _ = sitting.hurry()
  }

  expect sitting.screen().at(22)
    == "You queued for nothing at all. With 4 in fees, that's -4 today."
}

test "all week, the screen has the model's odds, lines, coins and evidence, and my own cards" {
  seed = each(0..4)
  var game = Week.new(seed), rng = random.new(seed), purses = [60; 6], questions_left = 6
  for number in 0..6 {
    var dealer = random.stream(seed, number)
    var town = Town.new(Person.all[(number + 1) % 6], questions_left)
    secrets = Secrets.deal(edit dealer)

    // I try to ask on a third of my turns, and make any of my four legal moves.
    var asked: [Person?; 4] = [none; 4], picks = [0; 4]
    for round in 0..4 {
      asked[round] = Person.all.get(1 + rng.below(15))
      picks[round] = rng.below(4)
    }

    for at, step in town.walk(secrets, asked, now => now.options()[picks[now.round() - 1]]) {
      match step.event {
        :answer(answerer, _) if step.before.mover() is :you => game.ask_yours(answerer)
        :move(move, _) if step.before.mover() is :you => game.play_yours(move)
        else => game.advance_town()
      }

      expect_step(street_screen(game), step, at + 1, secrets, purses)
    }

    questions_left = town.free_questions
    for seat, person in Person.all { purses[seat] += town.winnings(person, secrets.layout) }
    game.settle()
    expect game.purses == purses
  }
}
