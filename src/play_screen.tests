import random
import ./clues { Hand }
import ./day { Secrets }
import ./doors { Layout }
import ./model { Town }
import ./people { Person }
import ./reading { Screen, card_name, expect_answer_lesson, expect_lesson, signed }

fn stated_outcome(town: Town, layout: Layout) -> Text {
  (fees, gain) = (town.paid[0], town.winnings(:you, layout))
  story = match town.door_of(:you).map(door => layout.behind(door)) {
    none => "You watched from across the street."
    some(:cake) => "Free cake! Your slice is worth {gain + fees}."
    some(:tax) => "You queued for the tax office, and owe 6."
    some(:nothing) => "You queued for nothing at all."
  }

  "{story} With {fees} in fees, that's {signed(gain)} today."
}

fn queuing_screen(game: Week) -> Screen {
  Screen.of((edit frame) => draw_queuing(edit frame, game, ""))
}

// Checks the screen just after this person, who holds this hand, was asked, and has the model catch
// up.
fn expect_answer(game: Week, edit town: Town, answerer: Person, hand: Hand) {
  screen = queuing_screen(game)
  before = town
  is_caught = town.answer(answerer, hand)
  screen.expect_street(town, game.purses)
  screen.expect_marks(town)

  (whom, shows) = if answerer is :you {
    ("you", "You show")
  } else {
    (answerer.title, "{answerer.title} shows")
  }

  cards = model.cards_by(town.round(), hand).map(card => "\"{card_name(card)}\"")
  expect screen.at(14, 0, 47) == "{shows} {cards.join(" and ")}."
  expect screen.at(last_log_row(game), 38, 54) == "{town.mover().title} asked {whom}"
  expect_answer_lesson(screen.at(last_log_row(game), 54), before, town, is_caught)
}

fn last_log_row(game: Week) -> Int {
  15 + min(game.today.turns.size + game.today.questions.size, 6)
}

test "all week, the screen has the model's odds, lines, coins and evidence, and my own cards" {
  seed = each(0..4)
  var game = Week.new(seed), rng = random.new(seed), purses = [60; 6], questions_left = 6
  for number in 0..6 {
    var dealer = random.stream(seed, number)
    var town = Town.new(Person.all[(number + 1) % 6], questions_left)
    secrets = Secrets.deal(edit dealer)
    for _ in 0..24 {
      if town.mover() is :you
          and Person.all.get(1 + rng.below(15)) is some(answerer)
          and town.has_face_down(answerer) {
        game.ask_yours(answerer)
        expect_answer(game, edit town, answerer, secrets.hands[Int(answerer)])
        questions_left = town.free_questions
      }

      if town.due_to_answer() is some(answerer) {
        game.advance_town()
        expect_answer(game, edit town, answerer, secrets.hands[Int(answerer)])
      }

      move = if town.mover() is :you {
        rng.choice(town.options()) else panic("there's always a move")
      } else {
        town.choice(secrets.hands[Int(town.mover())])
      }

      if town.mover() is :you { game.play_yours(move) } else { game.advance_town() }
      before = town
      fit = town.play(move)

      screen = if town.turn < 24 {
        queuing_screen(game)
      } else {
        Screen.of((edit frame) => draw_opening(edit frame, game, 3))
      }

      screen.expect_street(town, purses)
      screen.expect_cards(model.cards_by(town.round(), secrets.hands[0]))
      screen.expect_marks(town)
      expect screen.at(14, 0, 47) == ""
      expect screen.at(14, 63)
        == if questions_left == 0 {
          "Questions: 1 coin"
        } else {
          "Questions left: {questions_left}"
        }

      expect_lesson(screen.at(last_log_row(game), 54), before, town, fit)
      if town.turn == 24 {
        expect screen.at(22) == stated_outcome(town, secrets.layout)
      } else if town.mover() is :you and town.door_of(:you) is some(door) {
        ahead = town.queues[Int(door)].find(:you) else panic("the player is in this line")
        place = ["1st", "2nd", "3rd", "4th", "5th", "6th"][ahead]
        expect screen.at(22).ends_with("You're {place} in line {door.letter}.")
      }
    }

    for seat, person in Person.all { purses[seat] += town.winnings(person, secrets.layout) }
    game.settle()
    expect game.purses == purses
  }
}
