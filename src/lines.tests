fn after(moves: [Move]) -> Lines {
  var lines = Lines.new(:you)
  for move in moves { lines.play(move) }
  lines
}

test "a line closes up when someone leaves, and they can only come back behind it" {
  var lines = after([:join(:a), :join(:a), :wait, :wait, :wait, :wait, :leave, :hold])
  expect lines.place_of(:dot) == 0 and lines.place_of(:you) is none

  for _ in 0..4 { lines.play(:wait) }
  lines.play(:join(:a))
  expect lines.place_of(:dot) == 0 and lines.place_of(:you) == 1
}

test "winnings are the payout less the fees" {
  lines = after([:join(:a), :join(:a), :join(:a), :join(:b), :join(:c), :wait, :leave, :hold])
  expect Person.all.map(person => lines.winnings(person, :cake_tax_nothing))
    == [-1, 14, 11, -7, -1, 0]
}

test "you can't stand in a line for free, or hold a place that you don't have" {
  outside = after([])
  expect outside.allows(:wait) and not outside.allows(:hold) and not outside.allows(:leave)

  inside = after([:join(:a), :wait, :wait, :wait, :wait, :wait])
  expect inside.allows(:join(:b)) and not inside.allows(:wait) and not inside.allows(:join(:a))
}

test "the lines agree with three plain lists" (opener: Person, moves: [Move; 24]) {
  var lines = Lines.new(opener), queues = List.filled(3, List<Person>())
  for turn, wanted in moves {
    mover = Person.all[(Int(opener) + turn) % 6]
    move = [wanted, :hold, :wait].first_where(option => lines.allows(option)) else panic("no move")
    lines.play(move)
    if move is not :hold {
      for edit queue in queues { queue.retain(person => person != mover) }
    }

    if move is :join(door) { queues[Int(door)].push(mover) }

    for door in Door.all {
      expect lines.length(door) == queues[Int(door)].size
      for place, person in queues[Int(door)] {
        expect lines.door_of(person) == door and lines.place_of(person) == place
      }
    }
  }

  expect lines.is_over() and not moves.any(move => lines.allows(move))
}
