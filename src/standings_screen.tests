import ./playing
import ./reading { Screen, signed }
import ./sitting { Sitting, enter, left_arrow }

// The standings of a week in which the player waits until Saturday, and then makes these moves.
fn standings_after(seed: Int, saturday: Str = "wwww") -> Sitting {
  var sitting = Sitting.on_morning_of("Saturday", seed)
  _ = sitting.play_day(saturday)
  _ = sitting.skip_to_next_day()
  sitting
}

test "the standings list each purse, richest first, and name just the winners" {
  var game = Week.new(each(0..6))
  while not game.is_over() {
    playing.play_today(edit game, [:wait, :join(:b), :hold, :hold])
    game.settle()
  }

  screen = Screen.of((edit frame) => draw(edit frame, game))
  for at, person in Person.all.sorted_by(person => -game.purses[Int(person)]) {
    purse = game.purses[Int(person)]
    richer = game.purses.count(other => other > purse)
    rank = ["1st", "2nd", "3rd", "4th", "5th", "6th"][richer]
    expect screen.at(6 + 2 * at, 0, 33)
      == "{rank} {person.title} {purse} coins {signed(purse - 60)}"
    expect screen.at(3).contains(person.title) == (richer == 0)
  }
}

test "a week ends in the standings, and another can begin" {
  var sitting = Sitting.new(1)
  for name in week.day_names {
    expect sitting.play_day("wwww").contains(name)
    expect sitting.skip_to_verdicts().contains("Who knew?")
    _ = sitting.type_in(enter)
  }

  expect sitting.text().contains("You   60 coins")
  expect sitting.type_in("n").contains("Monday") and sitting.state.week.seed == 2
}

test "the standings name the winner and the seed, and give each purse a bar" {
  var sitting = standings_after(1)
  screen = sitting.screen()
  expect screen.at(3) == "Dot wins the week, and has crumbs to prove it."
  expect screen.at(19) == "To be dealt this week again, start with --seed 1"
  expect screen.at(6) == "1st Dot 99 coins +39 {"█".repeat(24)}▌"
  expect screen.at(16) == "6th You 60 coins 0 {"█".repeat(15)}"
}

test "the replay's keys do nothing at the standings" {
  var sitting = standings_after(1)
  before = sitting.state
  shown = sitting.text()
  for key in [enter, " ", "s", "r", left_arrow] {
    expect sitting.type_in(key) == shown and sitting.state == before
  }
}

test "I can win the week" {
  var sitting = standings_after(6, saturday: "ahhh")
  screen = sitting.screen()
  expect screen.at(3) == "You win the week. You knew what the lines were for."
  expect screen.at(6, 0, 27) == "1st You 72 coins"
}

test "two people can share the week, and then nobody is 2nd" {
  var sitting = standings_after(30)
  screen = sitting.screen()
  expect screen.at(3) == "Dot and Ezra share the week."
  expect [6, 8, 10].map(row => screen.at(row, 0, 27))
    == ["1st Dot 102 coins", "1st Ezra 102 coins", "3rd Flo 91 coins"]
}

test "the week after the largest seed has the smallest" {
  var sitting = standings_after(9223372036854775807)
  _ = sitting.type_in("n")
  for _ in 0..6 {
    _ = sitting.play_day("wwww")
    _ = sitting.skip_to_next_day()
  }

  expect sitting.screen().at(19).ends_with("start with --seed -9223372036854775808")
}
