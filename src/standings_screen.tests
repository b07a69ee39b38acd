import ./playing
import ./reading { Screen, signed }
import ./sitting { Sitting, enter }

test "the standings list each purse, richest first, and name just the winners" {
  var game = Week.new(each(0..6))
  while not game.is_over() {
    playing.play_today(edit game, [:wait, :join(:b), :hold, :hold])
    game.settle()
  }

  screen = Screen.of((edit frame) => draw(edit frame, game))
  for at, person in Person.all.sorted_by(person => -game.purses[Int(person)]) {
    purse = game.purses[Int(person)]
    richer = game.purses.count(other => other > purse)
    rank = ["1st", "2nd", "3rd", "4th", "5th", "6th"][richer]
    expect screen.at(6 + 2 * at, 0, 33)
      == "{rank} {person.title} {purse} coins {signed(purse - 60)}"
    expect screen.at(3).contains(person.title) == (richer == 0)
  }
}

test "a week ends in the standings, and another can begin" {
  var sitting = Sitting.new(1)
  for name in week.day_names {
    expect sitting.play_day("wwww").contains(name)
    expect sitting.skip_to_verdicts().contains("Who knew?")
    _ = sitting.type_in(enter)
  }

  expect sitting.text().contains("You   60 coins")
  expect sitting.type_in("n").contains("Monday") and sitting.state.week.seed == 2
}
