import random
import ./app { App }
import ./day
import ./model { Town }
import ./playing
import ./reading { Screen }
import ./sitting { Sitting, enter, escape, expect_all, left_arrow, right_arrow }

// The words of all the rules pages, as one line.
fn Sitting.read_rules(edit self) -> Text {
  first = @type_in("?")
  var pages = copy first, page = @type_in(" ")
  while page != first {
    pages.add(page)
    page = @type_in(" ")
  }

  _ = @type_in(enter)
  pages.words().list().join(" ")
}

test "every line of the rules is shown whole, above the key bar" {
  page = each(Page.all)
  screen = Screen.of((edit frame) => draw(edit frame, page))
  shown = List.filled_by(23, row => screen.at(row)).join(" ")
  for section in sections_on(page) {
    expect shown.contains("{section.heading} {section.text.words().list().join(" ")}")
  }
}

test "the rules state the mix, and the town waits while they're read" {
  var sitting = Sitting.new(1)
  words = sitting.type_in("?")
  expect ["mix of 20", "9 true", "6 false", "5 gossip"].all(text => words.contains(text))

  _ = sitting.pass(1m)
  expect sitting.type_in(" ").contains("is stubborn")
  expect sitting.type_in(enter).contains("Dot is thinking")
}

test "Space and the right arrow go round the rules pages, and the left arrow goes back" {
  var sitting = Sitting.new(1)
  pages = [sitting.type_in("?"), sitting.type_in(" "), sitting.type_in(" ")]
  expect_all(pages[0], ["How to play", "Space how to read the town"])
  expect_all(pages[1], ["How to read the town", "Space how you're judged"])
  expect_all(pages[2], ["How you're judged", "Space how to play"])
  for page in pages { expect sitting.type_in(right_arrow) == page }
  for at in [1, 0, 2] { expect sitting.type_in(left_arrow) == pages[at] }
}

test "the game starts at the first rules page, and they always open there again" {
  var sitting = Sitting.of(App.new(50))
  first = sitting.text()
  expect sitting.screen().at(0, 54) == "How to play"
  for (turns, close) in [(1, "?"), (2, escape)] {
    expect sitting.type_in(" ".repeat(turns)) != first
    expect sitting.type_in(close).contains("Dot is thinking")
    expect sitting.type_in("?") == first
  }
}

test "the rules give the numbers that the game is tested to deal and pay" {
  var sitting = Sitting.new(1)
  words = sitting.type_in("?")
  for text in [
    "3 of each of the 3 true signs",
    "1 of each of the 6 false signs",
    "another in round 3",
    "pays 16, 12, 9, 6, 4, 2 coins",
    "in its line 6 coins",
    "Pay 1 coin to join",
    "pay 1 each turn to hold",
    "after 4 rounds",
    "press t to ask someone",
    "6 free questions a week, one a turn.",
    "More cost 1 coin each, unless you could be in debt by Sunday.",
    "Have the most coins after 6 days.",
  ] {
    expect words.contains(text)
  }

  habits = sitting.type_in(" ")
  expect habits.contains("lucky door: Dot B, Ezra C, Flo A, Gus B, Ivy C.")
  expect habits.contains("You have no lucky door.")
  expect_all(habits, ["Once a day", "of 3 or more, even you."])
  expect_all(sitting.type_in(" "), ["each is sensible.", "forgets your earlier moves."])
}

test "the rules say why the join with the best average winnings can be a whim" {
  var sitting = Sitting.new(165)
  expect_all(sitting.on_turn("a"), ["CAKE AT A", "You  joined A   no evidence: just a whim"])
  words = sitting.read_rules()
  expect not words.contains("any of your best moves is sensible")
  expect_all(words, [
    "A sensible move has the best average winnings if you then stay put",
    "staying out of the lines counts as 0.2 coins for each round still to come.",
    "A move that fits no hand that you could still hold is a whim.",
  ])
}

test "the rules say why a whim doesn't get me caught, and what does" {
  var sitting = Sitting.new(228)
  _ = sitting.on_turn("tgw")
  expect sitting.on_turn("a").contains("You  joined A   no evidence: just a whim")
  asked = sitting.on_turn("")
  expect asked.contains("Ivy  asked you") and not asked.contains("caught bluffing")
  words = sitting.read_rules()
  expect not words.contains("If your cards don't fit your moves")
  expect_all(words, [
    "It's no evidence, and by itself never gets you caught.",
    "your cards match none of the hands that the street still thinks you could hold.",
  ])
}

// What the rules say that a round outside the lines is worth, in tenths of a coin.
fn stated_patience() -> Int {
  var sitting = Sitting.new(1)
  words = sitting.read_rules()
  (_, some(rest)) = words.cut_text("staying out of the lines counts as ")
    else panic("the rules don't say what staying out is worth")
  coins = rest.cut(' ').0.to_float() else panic("the rules give a number")
  (10.0 * coins).round().to_int() else panic("the number is small")
}

test "a reader of the rules can tell which of their moves are whims, and when they're caught" {
  set_time_limit(120s)
  your_patience = stated_patience()
  var rng = random.new(5), days = List<day.Day>()
  for number in 0..200 {
    secrets = day.Secrets.deal(edit rng)
    days.push(playing.finished_day(secrets, Person.all[number % 6], playing.random_moves(edit rng)))
  }

  // A whim draws no crowd, so on none of those days is the player asked after one and believed.
  var rare = week.Week.new(228)
  playing.play_today(edit rare, [:wait, :join(:a), :hold, :hold], [:gus, none, none, none])
  days.push(rare.today)

  var caught = 0, uncaught_after_whim = 0
  for today in days {
    var reader = Town { ..Town.new(today.street.lines.opener), your_patience }, had_whim = false

    // This fails if the reader and the game differ on any move's fit, or on who's caught.
    for step in playing.retrace(today, edit reader) {
      match step.event {
        :move(_, fit) => if fit is :no_hand { had_whim = true }
        :answer(answerer, is_caught) => {
          if is_caught { caught += 1 }
          if answerer is :you and had_whim and not is_caught { uncaught_after_whim += 1 }
        }
      }
    }
  }

  expect caught > 0 and uncaught_after_whim > 0
}
