import random
import ./lines { Move }
import ./model { Town, stated_verdict }
import ./playing { gossip_hands, holding }

const toward_a = Odds.from_cards([:sign(:cake, :a)])

test "the same place in the cake line can be knowledge, following or luck" {
  layout = Layout.cake_tax_nothing
  expect judge_queuing(:a, [:sign(:cake, :a)], toward_a, odds.even, layout) == :knew
  expect judge_queuing(:a, [:sign(:tax, :b), :sign(:nothing, :c)], odds.even, odds.even, layout)
    == :knew
  expect judge_queuing(:a, [:sign(:tax, :c), :sign(:nothing, :b)], odds.even, odds.even, layout)
    == :fluke
  expect judge_queuing(:a, [:gossip], toward_a, odds.even, layout) == :followed
  expect judge_queuing(:a, [:sign(:cake, :b)], toward_a, odds.even, layout) == :followed
  expect judge_queuing(:a, [:sign(:tax, :b)], toward_a, odds.even, layout) == :followed
  expect judge_queuing(:a, [:sign(:tax, :b)], odds.even, odds.even, layout) == :hunch
  expect judge_queuing(:a, [:gossip], odds.even, odds.even, layout) == :guessed
}

test "leaving a line is judged too" {
  layout = Layout.cake_tax_nothing
  expect judge_leaving(:b, [:sign(:tax, :b)], odds.even, odds.even, layout) == :knew
  expect judge_leaving(:a, [:sign(:tax, :a)], odds.even, odds.even, layout) == :misled
  expect judge_leaving(:b, [:gossip], toward_a, odds.even, layout) == :followed
  expect judge_leaving(:a, [:gossip], toward_a, odds.even, layout) == :gave_up
}

test "a follower heard only if the face-up cards alone beat both chance and their own cards" {
  layout = Layout.cake_tax_nothing
  not_b = [Card.sign(:tax, :b)]
  expect judge_queuing(:a, not_b, toward_a, toward_a, layout) == :heard
  expect judge_queuing(:a, not_b, toward_a, Odds.from_cards(not_b), layout) == :followed
  expect judge_queuing(:a, [:gossip], odds.even, toward_a, layout) == :guessed
  expect judge_queuing(:a, [:sign(:cake, :a)], toward_a, toward_a, layout) == :knew
  expect judge_leaving(:b, [:gossip], toward_a, toward_a, layout) == :heard
  expect judge_leaving(:b, [:gossip], odds.even, toward_a, layout) == :gave_up
}

test "a true card about another door doesn't make a lucky exit knowledge" {
  cards = [Card.sign(:tax, :b), :sign(:tax, :c)]
  expect judge_leaving(:c, cards, odds.even, odds.even, :cake_tax_nothing) == :fluke
}

test "nobody is called misled unless they held a false card" {
  layout = each(Layout.all)
  door = each(Door.all)
  for hand in clues.all_hands {
    cards = [hand.first, hand.second]
    if cards.all(card => card is :gossip or card.is_true(layout)) {
      expect judge_queuing(door, cards, toward_a, odds.even, layout) != :misled
      expect judge_leaving(door, cards, toward_a, odds.even, layout) != :misled
    }
  }
}

test "one false card can lead a crowd to the tax office" {
  var hands = gossip_hands
  hands[Int(Person.ezra)] = holding(:sign(:cake, :c))
  today = playing.sensible_day(Secrets { layout: :cake_nothing_tax, hands }, :ezra)
  replay = Replay.of(today) else panic("the day is over")

  // Flo and Gus follow him. Then Ivy asks, and the rest have seen his card.
  expect replay.ending.length(:c) == 6
  expect replay.origin(:c) == Origin { founder: :ezra, verdict: :misled, followers: 2 }
  expect Person.all.filter(person => replay.verdict_on(person) is :heard) == [:you, :dot, :ivy]
}

test "a card that came later gets no credit for an earlier move" {
  var hands = gossip_hands
  hands[0] = holding(:gossip, :sign(:cake, :a))
  secrets = Secrets { layout: :cake_nothing_tax, hands }
  expect Replay.of(day.Day.new(secrets, :you)) is none

  today = playing.finished_day(secrets, :you, [Move.join(:a); 4])
  replay = Replay.of(today) else panic("the day is over")
  expect replay.verdict_on(:you) == :guessed and replay.verdict(replay.turns[12]) == :knew
}

test "a join gets the model's verdict with every hand, at every door of every layout" {
  (layout, door) = (each(Layout.all), each(Door.all))
  town = Town { ..Town.new(:you), turn: 12 }
  for hand in clues.all_hands {
    expect judge_queuing(door, [hand.first, hand.second], odds.even, odds.even, layout)
      == stated_verdict(town, :join(door), Secrets { layout, hands: [hand; 6] })
  }
}

// Plays a day, compares all that its replay says with the model, and returns each move's verdict.
fn judge_beside_model(
  secrets: Secrets,
  opener: Person,
  wanted: [Move; 4],
  asked: [Person?; 4],
) -> List<Verdict> {
  today = playing.finished_day(secrets, opener, wanted, asked)
  replay = Replay.of(today) else panic("the day is over")

  var town = Town.new(opener), verdicts = List<Verdict>(), last_word = [Verdict.waited; 6]
  var founders = Map<Door, (Person, Verdict)>(), joined_behind = Map<Person, List<Person>>()
  for step in playing.retrace(today, edit town) {
    :move(move, _) = step.event else continue
    mover = step.before.mover()
    verdict = stated_verdict(step.before, move, secrets)
    expect replay.verdict(replay.turns[step.before.turn]) == verdict
    verdicts.push(verdict)
    if move is :join(_) | :leave { last_word[Int(mover)] = verdict }
    if move is :join(door) {
      ahead = step.before.queues[Int(door)]
      joined_behind[mover] = ahead
      if ahead.is_empty() { founders[door] = (mover, verdict) }
    }
  }

  for person in Person.all { expect replay.verdict_on(person) == last_word[Int(person)] }
  for door in Door.all {
    members = Person.all.filter(person => town.door_of(person) == door)
    if not members.is_empty() and founders.get(door) is some((founder, verdict)) {
      crowd = members.filter(person => person != founder and last_word[Int(person)] is :followed)
      was_there = crowd.any(person => joined_behind[person].has(founder))
      followers = if was_there { crowd.size } else { 0 }
      expect replay.origin(door) == Origin { founder, verdict, followers }
    } else {
      expect replay.origin(door) is none
    }
  }

  verdicts
}

test "a day's verdicts are the model's" (
  secrets: Secrets,
  opener: Person,
  wanted: [Move; 4],
  asked: [Person?; 4],
) {
  _ = judge_beside_model(secrets, opener, wanted, asked)
}

test "the model agrees on dealt days too, which have every verdict" {
  set_time_limit(120s)
  var rng = random.new(3), verdicts = List<Verdict>()
  for number in 0..200 {
    wanted = playing.random_moves(edit rng)
    asked = playing.random_questions(edit rng)
    verdicts.append(
      judge_beside_model(Secrets.deal(edit rng), Person.all[number % 6], wanted, asked)
    )
  }

  for verdict in Verdict.all { expect verdicts.has(verdict) }
}
