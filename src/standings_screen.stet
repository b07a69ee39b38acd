// The end of the week.
import extra/tui { Frame }
import ./paint { bold, dim, plain }
import ./people { Person }
import ./week { Week, starting_purse }

pub fn draw(edit frame: Frame, game: Week) {
  paint.title_bar(edit frame, "Sunday", "Everything is closed")
  frame.put(8, 3, headline(game), bold)
  for at, person in Person.all.sorted_by(each_person => game.rank(each_person)) {
    row = 6 + 2 * at
    purse = game.purses[Int(person)]
    gain = purse - starting_purse
    frame.put(8, row, paint.ordinals[game.rank(person) - 1], plain)
    paint.name(edit frame, 13, row, person)
    frame.put(18, row, paint.price(purse).pad_start(9), plain)
    frame.put(28, row, paint.signed(gain).pad_start(4), paint.gain_style(gain))
    frame.put(
      34,
      row,
      "█".repeat(purse / 4) + "▌".repeat(purse / 2 % 2),
      paint.person_style(person),
    )
  }

  frame.put(8, 19, "To be dealt this week again, start with --seed {game.seed}", dim)
  paint.keys(edit frame, [("n", "new week")])
}

fn headline(game: Week) -> Text {
  winners = Person.all.filter(person => game.rank(person) == 1)
  match winners {
    [:you] => "You win the week. You knew what the lines were for."
    [winner] => "{winner.title} wins the week, and has crumbs to prove it."
    else => "{winners.map(person => person.title).join(" and ")} share the week."
  }
}

test "the headline names every winner" {
  var game = Week.new(1)
  expect headline(game) == "You and Dot and Ezra and Flo and Gus and Ivy share the week."
}
