import ./playing { fitting_moves, holding }

fn pointing_to(door: Door, signs: Int) -> Odds {
  var crowd = odds.even
  for _ in 0..signs { crowd = crowd.times(Odds.from_cards([:sign(:cake, door)])) }

  crowd
}

// It's this person's second turn, and they're alone in line A.
fn alone_at_a(person: Person) -> Lines {
  var lines = Lines.new(person)
  lines.play(:join(:a))
  for _ in 0..5 { lines.play(:wait) }
  lines
}

test "anyone who smells cake takes an empty line for it" {
  door = each(Door.all)
  expect fitting_moves(Lines.new(each(Person.all)), odds.even, holding(:sign(:cake, door)))
    == [:join(door)]
}

test "only Dot joins with nothing to go on" {
  person = each(Person.all)
  expected: Move = if person is :dot { :join(:b) } else { :wait }
  expect fitting_moves(Lines.new(person), odds.even, holding(:gossip)) == [expected]
}

test "between two doors that are alike, Dot takes her lucky one, and the player may take either" {
  hand = holding(:sign(:tax, :a))
  expect fitting_moves(Lines.new(:dot), odds.even, hand) == [:join(:b)]
  expect fitting_moves(Lines.new(:you), odds.even, hand) == [:join(:b), :join(:c)]
}

test "a strong crowd outweighs a private card" {
  expect choose(Lines.new(:ezra), pointing_to(:c, 2), holding(:sign(:cake, :a))) == :join(:c)
}

test "Gus holds a place that Flo gives up" {
  expect choose(alone_at_a(:gus), odds.even, holding(:sign(:nothing, :a))) == :hold
  expect choose(alone_at_a(:flo), odds.even, holding(:sign(:nothing, :a))) == :join(:b)
}
