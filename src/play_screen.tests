import random
import ./day { Secrets }
import ./doors { Layout }
import ./model { Town }
import ./people { Person }
import ./reading { Screen, expect_lesson, signed }

fn stated_outcome(town: Town, layout: Layout) -> Text {
  (fees, gain) = (town.paid[0], town.winnings(:you, layout))
  story = match town.door_of(:you).map(door => layout.behind(door)) {
    none => "You watched from across the street."
    some(:cake) => "Free cake! Your slice is worth {gain + fees}."
    some(:tax) => "You queued for the tax office, and owe 6."
    some(:nothing) => "You queued for nothing at all."
  }

  "{story} With {fees} in fees, that's {signed(gain)} today."
}

fn queuing_screen(game: Week) -> Screen {
  Screen.of((edit frame) => draw_queuing(edit frame, game, ""))
}

test "all week, the screen has the model's odds, lines, coins and evidence, and my own cards" {
  seed = each(0..4)
  var game = Week.new(seed), rng = random.new(seed), purses = [60; 6]
  for number in 0..6 {
    var dealer = random.stream(seed, number), town = Town.new(Person.all[(number + 1) % 6])
    secrets = Secrets.deal(edit dealer)
    for _ in 0..24 {
      move = if town.mover() is :you {
        rng.choice(town.options()) else panic("there's always a move")
      } else {
        town.choice(secrets.hands[Int(town.mover())])
      }

      if town.mover() is :you { game.today.play_yours(move) } else { game.today.play_townsperson() }
      before = town
      fit = town.play(move)

      screen = if town.turn < 24 {
        queuing_screen(game)
      } else {
        Screen.of((edit frame) => draw_opening(edit frame, game, 3))
      }

      screen.expect_street(town, purses)
      screen.expect_cards(model.cards_by(town.round(), secrets.hands[0]))
      expect_lesson(screen.at(15 + min(town.turn, 6), 54), before, town, fit)
      if town.turn == 24 {
        expect screen.at(22) == stated_outcome(town, secrets.layout)
      } else if town.mover() is :you and town.door_of(:you) is some(door) {
        ahead = town.queues[Int(door)].find(:you) else panic("the player is in this line")
        place = ["1st", "2nd", "3rd", "4th", "5th", "6th"][ahead]
        expect screen.at(22).ends_with("You're {place} in line {door.letter}.")
      }
    }

    for seat, person in Person.all { purses[seat] += town.winnings(person, secrets.layout) }
    game.settle()
    expect game.purses == purses
  }
}
