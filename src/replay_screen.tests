import random
import ./clues { Card }
import ./doors { Layout }
import ./model { Town }
import ./playing
import ./reading { Screen, card_name, expect_lesson, percent, signed }
import ./sitting { Sitting, enter, expect_all, left_arrow, right_arrow }

// A week whose second day has been played, so that the purses have moved.
fn after_second_day(seed: Int) -> Week {
  var game = Week.new(seed), rng = random.new(seed)
  for number in 0..2 {
    if number > 0 { game.settle() }
    wanted = playing.random_moves(edit rng)

    // This leaves few free questions for the second day.
    is_curious = number == 0 and seed % 2 == 1
    asked = playing.random_questions(edit rng)
    playing.play_today(
      edit game,
      wanted,
      if is_curious { [:ezra, :flo, :gus, :ivy] } else { asked },
    )
  }

  game
}

fn badge(verdict: Verdict) -> Text { verdict.name.upper_ascii().replace("_", " ") }

// What's stamped on a card: a tick for a true sign, a cross for a false one, and nothing for
// gossip.
fn stamp(card: Card, layout: Layout) -> Text {
  :sign(prize, door) = card else return ""
  if layout.behind(door) == prize { "✓ true" } else { "✗ false" }
}

fn expect_stamped(screen: Screen, cards: [Card], layout: Layout) {
  screen.expect_cards(cards)
  for slot, card in cards {
    expect screen.at(18, 2 + 18 * slot, 18 + 18 * slot) == stamp(card, layout)
  }
}

fn marked(card: Card, layout: Layout) -> Text {
  if card is :gossip { return "gossip" }
  "{stamp(card, layout).cut(' ').0} {card_name(card)}"
}

table stated_heading(verdict: Verdict) -> Str {
  :knew or :fluke or :misled or :hunch => "Went by their own cards"
  :heard or :followed                  => "Followed other people"
  :guessed or :gave_up or :waited      => "Neither"
}

table stated_cause(verdict: Verdict) -> Str {
  :knew     => "good clue"
  :fluke    => "fluke"
  :misled   => "false clue"
  :hunch    => "hunch"
  :heard    => "tip-off"
  :followed => "read of the street"
  else      => "wild guess"
}

// Stepping through the replay.

test "any day's replay can be stepped through, forward and back" (seed: u8, keys: [u8; 4]) {
  var sitting = Sitting.new(Int(seed))
  for key in keys {
    _ = sitting.on_turn("t{Char("ttdefgi"[key % 7])}")

    // If the first key is refused, one of the others is taken. The rest come out of turn.
    _ = sitting.type_in("{Char("abclw"[key % 5])}hw")
  }

  var titles = List<Text>()
  for move in 1..=24 {
    if sitting.state.week.today.questions.any(question => question.lines.turn == move - 1) {
      titles.push("a question")
    }

    titles.push("move {move} of 24")
  }

  _ = sitting.on_turn(enter)
  expect sitting.type_in(left_arrow).contains("move 1 of 24")
  for title in titles[1..] { expect sitting.type_in(" ").contains(title) }
  expect sitting.type_in("{right_arrow} ").contains("Who knew?")
  for title in reverse titles { expect sitting.type_in(left_arrow).contains(title) }
  expect sitting.type_in(" ").contains("move 2 of 24")
  expect sitting.type_in("sr").contains("move 1 of 24")
}

test "holding Enter stops at the replay's first move, and s skips to who knew" {
  var sitting = Sitting.at_open_doors(50)
  first = sitting.type_in(enter.repeat(10))
  expect_all(first, ["Monday", "move 1 of 24", "s skip to who knew"])
  expect not first.contains("Enter")
  expect sitting.type_in("s").contains("Who knew?") and sitting.type_in("r") == first
  expect sitting.type_in("s").contains("Who knew?")
  expect sitting.type_in("{left_arrow}{enter}").contains("move 24 of 24")
  expect sitting.type_in(" ").contains("Who knew?") and sitting.type_in(enter).contains("Tuesday")
}

test "the town's question is a step between two moves, and whoever acts on its answer heard" {
  var sitting = Sitting.at_open_doors(50)
  expect sitting.replay_to(16).contains("move 16 of 24")
  question = sitting.type_in(" ")
  expect_all(question, ["Ivy asked Ezra", "Ezra's cards in round 3", "cake at A 69% → 80%"])
  expect question.count("✓ true") == 2
  expect sitting.type_in(" ").contains("move 17 of 24") and sitting.type_in(left_arrow) == question
  for _ in 0..2 { _ = sitting.type_in(" ") }
  expect_all(sitting.type_in(" "), [
    "move 19 of 24",
    "Dot moved to A",
    "HEARD",
    "Someone's face-up cards pointed that way.",
  ])
  expect sitting.type_in("s").contains("Ivy  never joined")
}

// What a step shows.

test "each step is replayed with the cards, odds and verdict that it had at the time" {
  game = after_second_day(each(0..12))
  story = replay_of(game)
  layout = story.secrets.layout
  free_today = game.today.questions.count(one => one.asker() is :you and one.fee == 0)
  var town = Town.new(story.ending.opener, free_today + game.today.questions_left)
  for number, step in playing.retrace(game.today, edit town) {
    screen = Screen.of((edit frame) => draw_step(edit frame, game, number))
    expect_lesson(screen.at(21, 54), step)
    screen.expect_street(step.after, game.purses)
    for at, door in Door.all {
      expect screen.at(2 + 4 * at, 0, 12).contains(layout.behind(door).name.upper_ascii())
    }

    before = step.before
    mover = before.mover()
    holder = if step.event is :answer(answerer, _) { answerer } else { mover }
    cards = model.cards_by(before.round(), story.secrets.hands[Int(holder)])
    expect_stamped(screen, cards, layout)

    if step.event is :answer(_, _) {
      whom = if holder is :you { "you" } else { holder.title }
      paid = if mover is :you and before.free_questions == 0 { " paid 1 coin" } else { "" }
      expect screen.at(0, 54) == "Replay, a question"
      expect screen.at(16, 38) == "{mover.title} asked {whom}{paid}"
      continue
    }

    expect screen.at(0, 54) == "Replay, move {before.turn + 1} of 24"
    expect screen.at(16, 38).starts_with(mover.title)
      and screen.at(16, 68) == badge(story.verdict(story.turns[before.turn]))

    if step.movers_door() is some(door) {
      own = percent(Layout.all.map(other => model.ways_to_draw(cards, other)), :cake, door)
      crowd = percent(before.weights(ignored: mover), :cake, door)
      expect screen.at(19, 38) == "Own cards said cake at {door.letter} {own}"
      expect screen.at(20, 38) == "Others' moves and answers cake at {door.letter} {crowd}"
    }
  }
}

test "the replay shows whose false card started a crowd, and who followed it" {
  var hands = playing.gossip_hands
  hands[2].first = :sign(:cake, :c)
  var sitting = Sitting.dealt(day.Secrets { layout: :cake_nothing_tax, hands }, :ezra)
  expect sitting.play_day("chhh").contains("and owe 6. With 4 in fees, that's -10 today.")

  first = sitting.type_in(enter)
  expect ["Ezra joined C", "MISLED", "CAKE AT C", "✗ false", "33% → 60%"].all(
    text => first.contains(text)
  )

  verdicts = sitting.type_in("s")
  expect verdicts.contains("The line began with Ezra's false clue, and")
  expect verdicts.contains("MISLED     Ezra")
    and verdicts.contains("FOLLOWED   Flo  joined C, round 1")
    and verdicts.contains("HEARD      You  joined C, round 1")
}

test "someone whose false card picked the door had a fluke, even with a true card beside it" {
  var sitting = Sitting.at_open_doors(50)
  move = sitting.replay_to(16)
  for text in ["move 16 of 24", "Gus moved to A", "FLUKE", "A false clue pointed the right way."] {
    expect move.contains(text)
  }

  verdicts = sitting.type_in("s")
  expect verdicts.contains("FLUKE      Gus  moved to A, round 3  ✗ tax at B      ✓ tax at C")
  expect verdicts.contains("KNEW       Ezra joined A, round 3    ✓ nothing at B  ✓ cake at A")
}

test "someone followed only if the step's figures show a lead" {
  (seed, move, verdict, own, others) = each(
    (14, 7, "Dot moved to C GUESSED", " 33%", " 33%"),
    (39, 8, "Ezra joined A HUNCH", " 40%", " 40%"),
    (83, 17, "Ivy left C GAVE UP", " 43%", " 33%"),
    (80, 7, "Dot held at B FOLLOWED", " 33%", " 34%"),
  )
  var sitting = Sitting.at_open_doors(seed)
  _ = sitting.replay_to(move)
  step = sitting.screen()
  expect step.at(19, 38).ends_with(own) and step.at(20, 38).ends_with(others)
  expect step.at(16, 38) == verdict
}

test "a step gives the reason under its verdict" {
  (seed, move, reason) = each(
    (39, 8, "The cards only narrowed it to two doors."),
    (14, 7, "Neither cards nor crowd pointed there."),
    (83, 17, "Neither cards nor crowd were against it."),
    (50, 2, "Watching is free."),
  )
  var sitting = Sitting.at_open_doors(seed)
  _ = sitting.replay_to(move)
  expect sitting.screen().at(17, 38) == reason
}

test "a wait has no figures for the mover's own cards or for the others' moves" {
  var sitting = Sitting.at_open_doors(50)
  _ = sitting.replay_to(2)
  step = sitting.screen()
  expect step.at(16, 68) == "WAITED" and step.at(19, 38) == "" and step.at(20, 38) == ""
}

// "Who knew?"

test "each person is listed once, under their verdict, with their cards and winnings" {
  var seen = Set<Verdict>()
  for seed in 0..80 {
    game = after_second_day(seed)
    story = replay_of(game)
    layout = story.secrets.layout
    screen = Screen.of((edit frame) => draw_verdicts(edit frame, game))
    var heading = "", listed = List<Person>()
    for row in 6..20 {
      person = Person.all.first_where(one => screen.at(row, 13, 19) == one.title) else {
        heading = screen.at(row, 0, 40)
        continue
      }

      verdict = story.verdict_on(person)
      listed.push(person)
      seen.add(verdict)
      expect screen.at(row, 0, 13) == badge(verdict) and heading == stated_heading(verdict)
      expect screen.at(row, 74) == signed(story.ending.winnings(person, layout))

      hand = story.secrets.hands[Int(person)]
      (first, second) = (marked(hand.first, layout), marked(hand.second, layout))
      came_later = story.deciding_turn(person) is some(turn) and turn.lines_before.turn < 12
      expect screen.at(row, 40, 74)
        == if came_later { "{first} ({second})" } else { "{first} {second}" }
    }

    expect listed.sorted_by(person => Int(person)) == Person.all[..]
    for at, door in Door.all {
      told = screen.at(2 + at)
      expect told.starts_with("{door.letter}: {layout.behind(door).name.upper_ascii()}")
      if story.origin(door) is some(origin) {
        tail = if origin.followers > 0 { ", and {origin.followers} followed." } else { "." }
        whose = if origin.founder is :you { "your" } else { "{origin.founder.title}'s" }
        expect told.ends_with("{whose} {stated_cause(origin.verdict)}{tail}")
      } else {
        expect told.ends_with("Nobody was there when it opened.")
      }
    }
  }

  expect seen.size == Verdict.all.size
}

test "someone whose true cards picked the door knew, even with a false card beside them" {
  (seed, row) = each(
    (2, "KNEW       Ivy  joined A, round 3    ✓ tax at B      ✓ nothing at C"),
    (9, "KNEW       Flo  moved to A, round 3  ✗ nothing at A  ✓ cake at A"),
  )
  var sitting = Sitting.at_open_doors(seed)
  expect sitting.skip_to_verdicts().contains(row)
}

test "someone who had no lead isn't listed or counted as a follower" {
  var guess = Sitting.at_open_doors(14), hunch = Sitting.at_open_doors(39)
  verdicts = guess.skip_to_verdicts()
  expect verdicts.lines()[4].contains("The line began with Dot's wild guess, and 3 followed.")
  expect verdicts.cut_text("Neither").1 is some(rest) and rest.contains("GUESSED    Dot")

  verdicts_on_hunch = hunch.skip_to_verdicts()
  expect verdicts_on_hunch.lines()[2].contains("The line began with Dot's hunch, and 1 followed.")
  expect verdicts_on_hunch.contains("HUNCH      Ezra")
}

// None of the dealt days above has a line that began this way.
test "a line that began with two false cards isn't put down to a good clue" {
  var hands = playing.gossip_hands
  hands[0] = playing.holding(:sign(:tax, :a), :sign(:nothing, :b))
  secrets = day.Secrets { layout: :nothing_tax_cake, hands }
  today = playing.finished_day(secrets, :you, [:wait, :wait, :join(:c), :hold])
  story = Replay.of(today) else panic("the day is over")
  expect origin_story(story, :c).starts_with("The line began with your fluke")
}

test "a crowd isn't put down to someone who had gone before any of it came" {
  var sitting = Sitting.at_open_doors(12)
  verdicts = sitting.skip_to_verdicts()
  expect verdicts.lines()[3].trim().ends_with("The line began with Dot's hunch.")
  expect_all(verdicts, ["FOLLOWED   Flo", "FOLLOWED   Ivy"])

  // Dot joined C before Flo left it.
  expect verdicts.lines()[4].contains("The line began with Flo's hunch, and 1 followed.")
}

test "once one follower has joined the founder, those who came after she left count too" {
  var sitting = Sitting.at_open_doors(63)
  verdicts = sitting.skip_to_verdicts()
  expect verdicts.lines()[4].contains("The line began with Dot's hunch, and 2 followed.")
}

test "Enter is offered for the next day, or on Saturday for the standings" {
  (day_name, offered) = each(("Friday", "Enter next day"), ("Saturday", "Enter final standings"))
  var sitting = Sitting.on_morning_of(day_name, seed: 1)
  _ = sitting.play_day("wwww")
  expect_all(sitting.skip_to_verdicts(), ["Who knew?", offered])
}
