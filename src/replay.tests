import ./lines { Move }
import ./playing

fn holding(first: Card, second: Card = :gossip) -> Hand { Hand { first, second } }

const toward_a = Odds.from_hands([holding(:sign(:cake, :a))])

test "the same place in the cake line can be knowledge, following or luck" {
  layout = Layout.cake_tax_nothing
  expect judge_queuing(:a, holding(:sign(:cake, :a)), toward_a, layout) == :knew
  expect judge_queuing(:a, holding(:sign(:tax, :b), :sign(:nothing, :c)), odds.even, layout)
    == :knew
  expect judge_queuing(:a, holding(:sign(:tax, :c), :sign(:nothing, :b)), odds.even, layout)
    == :fluke
  expect judge_queuing(:a, holding(:gossip), toward_a, layout) == :followed
  expect judge_queuing(:a, holding(:sign(:cake, :b)), toward_a, layout) == :followed
  expect judge_queuing(:a, holding(:sign(:tax, :b)), toward_a, layout) == :followed
  expect judge_queuing(:a, holding(:sign(:tax, :b)), odds.even, layout) == :hunch
  expect judge_queuing(:a, holding(:gossip), odds.even, layout) == :guessed
}

test "leaving a line is judged too" {
  layout = Layout.cake_tax_nothing
  expect judge_leaving(:b, holding(:sign(:tax, :b)), odds.even, layout) == :knew
  expect judge_leaving(:a, holding(:sign(:tax, :a)), odds.even, layout) == :misled
  expect judge_leaving(:b, holding(:gossip), toward_a, layout) == :followed
  expect judge_leaving(:a, holding(:gossip), toward_a, layout) == :gave_up
}

test "a true card about another door doesn't make a lucky exit knowledge" {
  hand = holding(:sign(:tax, :b), :sign(:tax, :c))
  expect judge_leaving(:c, hand, odds.even, :cake_tax_nothing) == :fluke
}

test "nobody is called misled unless they held a false card" {
  layout = each(Layout.all)
  door = each(Door.all)
  for hand in clues.all_hands {
    if [hand.first, hand.second].all(card => card is :gossip or card.is_true(layout)) {
      expect judge_queuing(door, hand, toward_a, layout) != :misled
      expect judge_leaving(door, hand, toward_a, layout) != :misled
    }
  }
}

test "one false card can lead a crowd to the tax office" {
  var hands = [holding(:gossip); 6]
  hands[Int(Person.ezra)] = holding(:sign(:cake, :c))
  today = playing.sensible_day(Secrets { layout: :cake_nothing_tax, hands }, :ezra)
  replay = Replay.of(today) else panic("the day is over")

  expect replay.ending.length(:c) >= 3
  expect replay.origin(:c)
    == Origin { founder: :ezra, verdict: :misled, followers: replay.ending.length(:c) - 1 }
}

test "a card that came later gets no credit for an earlier move" {
  var hands = [holding(:gossip); 6]
  hands[0] = holding(:gossip, :sign(:cake, :a))
  var today = day.Day.new(Secrets { layout: :cake_nothing_tax, hands }, :you)
  expect Replay.of(today) is none

  playing.play_out(edit today, [Move.join(:a); 4])
  replay = Replay.of(today) else panic("the day is over")
  expect replay.verdict_on(:you) == :guessed and replay.verdict(replay.turns[12]) == :knew
}
