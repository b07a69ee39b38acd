import ./doors { Door }
import ./model { ModelStep, Town, reduced, stated_copies }
import ./playing
import ./replay

fn many_deals(count: Size) -> List<Secrets> {
  var rng = random.new(1), deals = List<Secrets>()
  for _ in 0..count { deals.push(Secrets.deal(edit rng)) }
  deals
}

// The table's twelve cards, counting each person's first and then their second.
fn Secrets.card(self, slot: Int) -> Card {
  if slot % 2 == 0 { @hands[slot / 2].first } else { @hands[slot / 2].second }
}

// Whether a count is within about four standard deviations of what's expected.
fn is_near(count: Int, expected: Int) -> Bool { (count - expected).abs() <= 4 * expected.isqrt() }

test "all six layouts are dealt equally often" {
  deals = many_deals(24_000)
  for layout in Layout.all {
    expect is_near(deals.count(deal => deal.layout == layout), 4000)
  }
}

test "every seat's cards come from the mix for the true doors" {
  deals = many_deals(24_000)
  for layout in Layout.all {
    matching = deals.filter(deal => deal.layout == layout)
    for slot in 0..12 {
      for card in clues.all_cards {
        expected = matching.size * stated_copies(card, layout) / 20
        expect is_near(matching.count(deal => deal.card(slot) == card), expected)
      }
    }
  }
}

test "two cards on the table match no more or less often than chance has it" {
  deals = many_deals(24_000)
  expected = deals.size * (3 * 3 * 3 + 6 * 1 * 1 + 5 * 5) / (20 * 20)
  for one in 0..12 {
    for other in 0..one {
      expect is_near(deals.count(deal => deal.card(one) == deal.card(other)), expected)
    }
  }
}

test "whatever the player does, no townsperson's move is taken for a whim or a bluff" (
  secrets: Secrets,
  opener: Person,
  wanted: [Move; 4],
  asked: [Person?; 4],
) {
  today = playing.finished_day(secrets, opener, wanted, asked)
  expect today.revealed() == secrets
  expect today.turns.all(turn => turn.mover() is :you or turn.fit is not :no_hand)
  expect today.questions.all(one => one.answerer is :you or not one.is_caught_bluffing)
}

test "a question needs a fresh turn and a face-down card, even if it's bought" (secrets: Secrets) {
  var today = Day.new(secrets, :you, questions_left: 2)
  lines_before = today.street.lines
  today.ask_yours(:ivy)
  expect today.questions_left == 1 and today.street.lines == lines_before
  expect today.refusal(:gus) == :already_asked

  today.play_yours(:wait)
  while today.is_towns_turn() { today.advance_town() }
  expect today.refusal(:ivy) == :all_face_up

  today.play_yours(:wait)
  while today.is_towns_turn() { today.advance_town() }
  expect today.street.shown_by(:ivy) == [secrets.hands[5].first]
  today.ask_yours(:ivy)
  expect today.street.shown_by(:ivy) == [secrets.hands[5].first, secrets.hands[5].second]
  expect today.questions_left == 0 and today.street.lines.fees_of(:you) == 0
  expect today.refusal(:gus) == :already_asked

  today.play_yours(:wait)
  while today.is_towns_turn() { today.advance_town() }
  expect today.refusal(:ivy) == :all_face_up
}

test "a day on which I buy my questions goes just as it would have if they were free" (
  secrets: Secrets,
  opener: Person,
  wanted: [Move; 4],
  asked: [Person?; 4],
) {
  free = playing.finished_day(secrets, opener, wanted, asked)
  bought = playing.finished_day(secrets, opener, wanted, asked, free: 0)
  expect answers_on(bought) == answers_on(free) and moves_on(bought) == moves_on(free)

  (dear, cheap) = (bought.street.lines, free.street.lines)
  for person in Person.all {
    extra = if person is :you { 6 - free.questions_left } else { 0 }
    expect dear.place_of(person) == cheap.place_of(person)
    expect dear.winnings(person, secrets.layout) == cheap.winnings(person, secrets.layout) - extra
  }
}

fn answers_on(today: Day) -> List<(Int, Person, List<Card>, Bool, Odds)> {
  today.questions.map(
    one => (one.lines.turn, one.answerer, one.cards, one.is_caught_bluffing, one.odds_after)
  )
}

fn moves_on(today: Day) -> List<(Move, Fit, Odds, replay.Verdict)> {
  story = replay.Replay.of(today) else panic("the day is over")
  today.turns.map(turn => (turn.move, turn.fit, turn.odds_after, story.verdict(turn)))
}

test "the second card comes in the third round" (secrets: Secrets) {
  var today = Day.new(secrets, :you)
  for _ in 0..2 {
    expect today.your_cards() == [secrets.hands[0].first]
    today.play_yours(:wait)
    while today.is_towns_turn() { today.advance_town() }
  }

  expect today.your_cards() == [secrets.hands[0].first, secrets.hands[0].second]
}

// If followers were counted as fresh evidence, or the deal were crooked, the street would be surer
// than it has any right to be.
test "the street is right as often as it thinks, and some crowds are still wrong" {
  set_time_limit(120s)
  var rng = random.new(7), expected_percent = 0, right = 0, wrong_crowds = 0
  for number in 0..600 {
    secrets = Secrets.deal(edit rng)
    ending = playing.sensible_day(secrets, Person.all[number % 6]).street
    favorite = Door.all.max_by(door => ending.odds().weight(:cake, door)) else panic("no doors")
    expected_percent += ending.odds().percent(:cake, favorite)
    if secrets.layout.behind(favorite) is :cake {
      right += 1
    } else if ending.lines.length(favorite) >= 3 {
      wrong_crowds += 1
    }
  }

  expect (right - expected_percent / 100).abs() <= 33  // Three standard deviations.
  expect 60 <= wrong_crowds <= 200
}

// The player may act on their cards, act as if they held others, or pick any legal move. The number
// picks among the moves that the ploy allows.
type Ploy = honest(u8) | bluff(Hand, u8) | whim(u8)

fn Ploy.move_in(self, town: Town, hand: Hand) -> Move {
  match self {
    :honest(pick) => town.choice(hand, pick)
    :bluff(pretended, pick) => town.choice(pretended, pick)
    :whim(pick) => town.options()[Int(pick) % town.options().size]
  }
}

// Checks the question that was just asked in the game against this step of the model.
fn expect_question(today: Day, step: ModelStep) {
  (before, after) = (step.before, step.after)
  question = today.fresh_question() else panic("the question wasn't recorded")
  hand = today.secrets.hands[Int(question.answerer)]
  expect question.asker() == before.mover()
  expect step.event == :answer(question.answerer, question.is_caught_bluffing)
  expect question.cards == model.cards_by(before.round(), hand)
  expect question.fee == after.paid.sum() - before.paid.sum()
  expect today.questions_left == after.free_questions
  expect Person.all.map(person => today.street.lines.fees_of(person)) == after.paid[..]
  expect reduced(question.odds_before.weights) == before.weights()
  expect reduced(question.odds_after.weights) == after.weights()
  expect Person.all.all(person => today.street.shown_by(person) == after.face_up[Int(person)])
}

// The same, for the move that was just made.
fn expect_turn(today: Day, step: ModelStep) {
  (before, after) = (step.before, step.after)
  turn = today.turns.last() else panic("the move wasn't recorded")
  expect turn.mover() == before.mover() and step.event == :move(turn.move, turn.fit)
  expect reduced(turn.crowd.weights) == before.weights(ignored: before.mover())
  expect reduced(turn.odds_before.weights) == before.weights()
  expect reduced(turn.odds_after.weights) == after.weights()
  expect reduced(today.street.odds().weights) == after.weights()
  expect Person.all.all(person => turn.lines_after.door_of(person) == after.door_of(person))
}

// Plays a day in both the model and the game, and compares them after every move and question.
// `asked` is whom the player tries to ask in each round, and the first `free` of those are free.
fn play_beside_model(
  secrets: Secrets,
  opener: Person,
  ploys: [Ploy],
  asked: [Person?; 4],
  free: Size = 6,
) -> List<ModelStep> {
  var today = Day.new(secrets, opener, free), town = Town.new(opener, free)
  steps = town.walk(secrets, asked, now => ploys[now.round() - 1].move_in(now, secrets.hands[0]))
  for step in steps {
    is_yours = step.before.mover() is :you
    match step.event {
      :answer(answerer, _) => {
        if is_yours { today.ask_yours(answerer) } else { today.advance_town() }
        expect_question(today, step)
      }
      :move(move, _) => {
        // A question that the model passed over is one that the game refuses.
        tried = if is_yours { asked[step.before.round() - 1] } else { none }
        if tried is some(person) and person is not :you and today.fresh_question() is none {
          expect today.refusal(person) == :all_face_up
        }

        if is_yours { today.play_yours(move) } else { today.advance_town() }
        expect_turn(today, step)
      }
    }
  }

  expect today.is_over()
  for person in Person.all {
    expect today.street.lines.winnings(person, secrets.layout)
      == town.winnings(person, secrets.layout)
  }

  steps
}

test "a day's moves, odds and winnings are the model's" (
  secrets: Secrets,
  opener: Person,
  ploys: [Ploy; 4],
  asked: [Person?; 4],
  free: u8,
) {
  _ = play_beside_model(secrets, opener, ploys, asked, Int(free) % 7)
}

test "the model agrees on dealt days too, which have plenty of bluffs and whims" {
  set_time_limit(120s)
  var rng = random.new(2), fits = List<Fit>(), caught = 0
  for number in 0..120 {
    secrets = Secrets.deal(edit rng)
    var ploys = List<Ploy>()
    for _ in 0..4 {
      pretended = clues.all_hands[rng.below(100)]
      pick = u8(rng.below(4))
      choices: List<Ploy> = [:honest(pick), :bluff(pretended, pick), :whim(pick)]
      ploys.push(choices[rng.below(3)])
    }

    asked = playing.random_questions(edit rng)
    for step in play_beside_model(secrets, Person.all[number % 6], ploys, asked, number % 7) {
      if step.event is :answer(_, true) { caught += 1 }
      if step.event is :move(_, fit) and step.before.mover() is :you { fits.push(fit) }
    }
  }

  for fit in Fit.all { expect fits.count(other => other == fit) >= 50 }
  expect caught >= 5
}

test "however a sensible player breaks their ties, no move of theirs is a whim or a bluff" {
  set_time_limit(120s)
  var rng = random.new(4), ties = 0
  for number in 0..300 {
    secrets = Secrets.deal(edit rng)
    opener = Person.all[number % 6]
    ploys = List.filled_by(4, _ => Ploy.honest(u8(rng.below(12))))
    for step in play_beside_model(secrets, opener, ploys, playing.random_questions(edit rng)) {
      expect step.event is not :answer(_, true) | :move(_, :no_hand)
      expect step.after.suspects[0].has(secrets.hands[0])

      hand = secrets.hands[Int(step.before.mover())]
      if step.event is :move(_, _) and step.before.choices(hand).size > 1 { ties += 1 }
    }
  }

  expect ties >= 20
}
