import ./doors { Layout }
import ./model { ways_to_draw }
import ./playing { fitting_moves }

fn after(opener: Person, moves: [Move]) -> Street {
  var street = Street.new(opener)
  for move in moves { _ = street.play(move) }
  street
}

test "joining a line is evidence for everyone else, but not for the one who joined" {
  var street = Street.new(:ezra)
  expect street.play(:join(:a)) == :some_hands

  // Patient Ezra would only do that with the card that says "cake at A".
  expect street.odds().percent(:cake, :a) == 60
  expect street.crowd_for(:flo).percent(:cake, :a) == 60
  expect street.crowd_for(:ezra).percent(:cake, :a) == 33
}

test "a join counts for less if it might have been a guess" {
  var street = Street.new(:dot)
  _ = street.play(:join(:b))
  expect 33 < street.odds().percent(:cake, :b) < 50
}

test "once anyone would join the crowd, a longer line is no more evidence" {
  var street = after(:dot, [:join(:b), :join(:a), :join(:a), :join(:a), :join(:a), :wait])
  before = street.odds()
  expect clues.all_hands.all(hand => street.choice(hand) == :join(:a))
  expect street.play(:join(:a)) == :every_hand and street.odds() == before
}

test "staying out of a promising line is evidence against it" {
  var street = after(:ezra, [:join(:a)])
  expect street.play(:wait) == :some_hands and street.odds().percent(:cake, :a) < 60
}

test "a move that no hand explains is a whim, and changes no odds" {
  var street = after(:you, [:join(:a), :join(:a), :join(:a), :join(:a), :wait, :wait])
  before = street.odds()
  expect street.play(:leave) == :no_hand and street.odds() == before
}

// The model goes back over the whole day for each hand, where the code narrows a list as it goes.
test "the odds are what Bayes' rule gives for the moves" (
  opener: Person,
  hands: [Hand; 6],
  picks: [u8; 4],
) {
  var street = Street.new(opener), history = List<(Lines, Odds, Move)>()
  while not street.lines.is_over() {
    mover = street.lines.mover()
    moves = fitting_moves(street.lines, street.crowd_for(mover), hands[Int(mover)])
    if mover is not :you { expect moves == [street.choice(hands[Int(mover)])] }
    move = moves[Int(picks[street.lines.round()]) % moves.size]
    history.push((street.lines, street.crowd_for(mover), move))
    expect street.play(move) != :no_hand
  }

  var weights = [1; 6]
  for person in Person.all {
    explanations = clues.all_hands.filter(hand => history.all(((lines, crowd, move)) => {
      lines.mover() != person or mind.fits(move, lines, crowd, hand)
    }))

    expect explanations.has(hands[Int(person)])
    for at, layout in Layout.all {
      weights[at] *= explanations.sum(
        hand => hand.first.copies(layout) * hand.second.copies(layout)
      )
    }
  }

  expect street.odds().weights == weights
}

test "an answer is evidence for everyone else, but not for the one who gave it" {
  var street = Street.new(:you)
  expect not street.hear(:dot, [:sign(:cake, :a)])
  expect street.shown_by(:dot) == [:sign(:cake, :a)] and street.shown_by(:ezra).is_empty()
  expect street.odds().percent(:cake, :a) == 60 and street.crowd_for(:dot).percent(:cake, :a) == 33
}

test "a card that a move or an earlier answer gave away doesn't count again" {
  var street = after(:ezra, [:join(:a)])
  before = street.odds()
  expect not street.hear(:ezra, [:sign(:cake, :a)]) and street.odds() == before
  expect not street.hear(:ezra, [:sign(:cake, :a), :gossip])
  expect street.odds().percent(:cake, :a) == 60
}

test "a bluff that's caught is forgotten, and only the card counts" {
  var bluffed = after(:you, [:join(:a)]), quiet = Street.new(:you)
  expect bluffed.hear(:you, [:sign(:tax, :a)]) and not quiet.hear(:you, [:sign(:tax, :a)])
  expect bluffed.odds() == quiet.odds() and bluffed.odds().percent(:tax, :a) == 60
}

test "with every card face up, the odds are those of the twelve cards, whatever the moves were" (
  opener: Person,
  moves: [Move; 24],
  hands: [Hand; 6],
) {
  var street = Street.new(opener), weights = [1; 6]
  for move in moves {
    if street.lines.allows(move) { _ = street.play(move) }
  }

  for seat, hand in hands {
    cards = [hand.first, hand.second]
    _ = street.hear(Person.all[seat], cards)
    for at, layout in Layout.all { weights[at] *= ways_to_draw(cards, layout) }
  }

  expect street.odds().weights == weights
}
