// All that an onlooker knows: the lines, and which hands each person could still be holding.
//
// A townsperson's move follows from their hand and what's public. So to read a move, try it against
// each hand that they could hold, and keep the hands that would have made it.
import ./clues { Hand }
import ./lines { Lines, Move }
import ./mind
import ./odds { Odds }
import ./people { Person, head_count }

pub type Street { pub readonly lines: Lines, possible: List<List<Hand>> }
  claim @possible.size == head_count
  // No run of moves, however odd, leaves the town without an explanation.
  claim every hands in @possible { hands.size > 0 }

// Which of the mover's possible hands would have made a move. Only `some_hands` is evidence.
pub type Fit = every_hand | some_hands | no_hand

pub fn Street.new(opener: Person) -> Street {
  Street { lines: Lines.new(opener), possible: List.filled_by(head_count, _ => clues.all_hands) }
}

fn Street.evidence_from(self, person: Person) -> Odds { Odds.from_hands(@possible[Int(person)]) }

// What everyone else's moves suggest. A person's own moves are left out, or they'd count their own
// cards twice.
pub fn Street.crowd_for(self, person: Person) -> Odds {
  var crowd = odds.even
  for other in Person.all {
    if other != person { crowd = crowd.times(@evidence_from(other)) }
  }

  crowd
}

// What all the moves suggest to someone with no cards.
pub fn Street.odds(self) -> Odds { @crowd_for(:you).times(@evidence_from(:you)) }

// The move that a townsperson would make now with this hand.
pub fn Street.choice(self, hand: Hand) -> Move {
  require not @lines.is_over()

  claim @lines.allows(result)

  mind.choose(@lines, @crowd_for(@lines.mover()), hand)
}

pub fn Street.play(edit self, move: Move) -> Fit {
  require @lines.allows(move)

  claim @lines.turn == old @lines.turn + 1

  // A move that would have been made with any hand is no evidence.
  claim if every hand in (old @possible)[Int((old @lines).mover())] {
    (old self).choice(hand) == move
  } {
    result is :every_hand
  }

  claim if result is not :some_hands {
    @odds() == (old self).odds()
      and every person: Person { @crowd_for(person) == (old self).crowd_for(person) }
  }

  // A hand that would have made the move is never ruled out.
  claim every hand in (old @possible)[Int((old @lines).mover())] {
    if (old self).choice(hand) == move { @possible[Int((old @lines).mover())].has(hand) }
  }

  mover = @lines.mover()
  crowd = @crowd_for(mover)
  fitting = @possible[Int(mover)].filter(hand => mind.choose(@lines, crowd, hand) == move)
  @lines.play(move)

  if fitting.size == @possible[Int(mover)].size { return :every_hand }
  if fitting.is_empty() { return :no_hand }  // Only the player can do this.
  @possible[Int(mover)] = fitting
  :some_hands
}
