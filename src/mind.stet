// How a townsperson chooses a move, and which moves a hand explains. It's given no doors and nobody
// else's cards, so it can't peek.
import ./clues { Hand }
import ./doors { Door, Place, Prize, payout }
import ./lines { Lines, Move, all_moves, round_count }
import ./odds { Odds }
import ./people { Person }

// The mover's odds with this hand, where `crowd` is what the others' moves and answers suggest.
fn belief_of(lines: Lines, crowd: Odds, hand: Hand) -> Odds {
  crowd.times(Odds.from_cards(hand.cards_in(lines.round())))
}

// What it's worth to keep a place until the doors open, in tenths of a coin times `belief.total()`.
fn worth_of_place(person: Person, belief: Odds, door: Door, place: Place, fees: Int) -> Int {
  Prize.all.sum(prize => {
    dread = if prize is :tax { person.dread } else { 0 }
    belief.weight(prize, door) * (10 * (payout(prize, place) - fees) - dread)
  })
}

// What a move is worth to the mover, in the same units.
fn worth(move: Move, lines: Lines, belief: Odds) -> Int {
  person = lines.mover()
  rounds_left = round_count - lines.round()
  match move {
    :join(door) => worth_of_place(person, belief, door, lines.length(door), rounds_left)
    :hold => {
      door = lines.door_of(person) else panic("only someone in a line can hold")
      place = lines.place_of(person) else panic("everyone in a line has a place")
      worth_of_place(person, belief, door, place, rounds_left) + person.loyalty * belief.total()
    }
    :leave | :wait => person.patience * (rounds_left - 1) * belief.total()
  }
}

// Whether no legal move would be worth more to the mover than this one, with this hand.
pub spec fn is_as_good_as_any(move: Move, lines: Lines, crowd: Odds, hand: Hand) -> Bool {
  belief = belief_of(lines, crowd, hand)
  every other: Move {
    if lines.allows(other) { worth(other, lines, belief) <= worth(move, lines, belief) }
  }
}

// A townsperson's best move with this hand.
pub fn choose(lines: Lines, crowd: Odds, hand: Hand) -> Move {
  require not lines.is_over() and lines.mover() is not :you

  claim lines.allows(result)

  lucky = lines.mover().lucky else panic("every townsperson has a lucky door")
  belief = belief_of(lines, crowd, hand)

  // The earlier option wins a tie.
  next = lucky.next()
  options = [Move.hold, :wait, :leave, :join(lucky), :join(next), :join(next.next())]
  options.filter(move => lines.allows(move)).min_by(move => -worth(move, lines, belief))
    else panic("anyone can wait or leave")
}

// Whether the mover might make this move with this hand. A townsperson has one such move, but the
// player might take any of several that are equally good.
pub fn fits(move: Move, lines: Lines, crowd: Odds, hand: Hand) -> Bool {
  require lines.allows(move)

  claim result
    == if lines.mover() is :you {
      is_as_good_as_any(move, lines, crowd, hand)
    } else {
      choose(lines, crowd, hand) == move
    }

  if lines.mover() is not :you { return choose(lines, crowd, hand) == move }

  belief = belief_of(lines, crowd, hand)
  value = worth(move, lines, belief)
  not all_moves.any(other => lines.allows(other) and worth(other, lines, belief) > value)
}

pub proof fn second_card_is_unseen_at_first(lines: Lines, crowd: Odds, one: Hand, other: Hand) {
  require lines.turn < 12 and one.first == other.first

  claim if lines.mover() is not :you { choose(lines, crowd, one) == choose(lines, crowd, other) }
  claim every move: Move {
    if lines.allows(move) {
      fits(move, lines, crowd, one) == fits(move, lines, crowd, other)
    }
  }
}
