// The clue cards, and the mix that they're dealt from.
import random { Rng }
import ./doors { Door, Layout, Prize }

// A sign says that a prize is behind a door, and may be wrong. Gossip says nothing.
pub type Card = sign(Prize, Door) | gossip

// How many copies of a card the mix has. The rules screen states these numbers.
pub const true_copies = 3
pub const false_copies = 1
pub const gossip_copies = 5
pub const mix_size = 20

pub const all_cards: [Card; 10] = [
  :sign(:cake, :a),
  :sign(:cake, :b),
  :sign(:cake, :c),
  :sign(:tax, :a),
  :sign(:tax, :b),
  :sign(:tax, :c),
  :sign(:nothing, :a),
  :sign(:nothing, :b),
  :sign(:nothing, :c),
  :gossip,
]

pub fn Card.is_true(self, layout: Layout) -> Bool {
  self is :sign(prize, door) and layout.behind(door) == prize
}

// The dealer and the townspeople's reasoning both use this, so they can't disagree about the mix.
pub fn Card.copies(self, layout: Layout) -> Int {
  claim result == match self {
    :sign(prize, door) => if layout.behind(door) == prize { 3 } else { 1 }
    :gossip => 5
  }

  if self is :gossip {
    gossip_copies
  } else if @is_true(layout) {
    true_copies
  } else {
    false_copies
  }
}

// The card at this position in the mix, with the copies of each card side by side.
fn card_at(layout: Layout, position: Int) -> Card {
  var end = 0
  for card in all_cards {
    end += card.copies(layout)
    if position < end { return card }
  }

  panic("the position is past the end of the mix")
}

// One person's cards for a day. They don't see the second until halfway through it.
pub data Hand { first: Card, second: Card }

// The second card arrives at the start of this round, counting from 0.
pub const second_card_round = 2

// How many of each person's cards have come by this round.
pub fn card_count_in(round: Int) -> Size {
  if round < second_card_round { 1 } else { 2 }
}

// The cards of this hand that have come by this round.
pub fn Hand.cards_in(self, round: Int) -> List<Card> {
  [@first, @second].first_items(card_count_in(round))
}

// Whether someone with this hand could have shown these cards, in the order that they came.
pub fn Hand.begins_with(self, cards: [Card]) -> Bool {
  match cards {
    [] => true
    [first] => @first == first
    [first, second] => @first == first and @second == second
    else => false
  }
}

pub const all_hands: List<Hand> =
  all_cards.flat_map(first => all_cards.map(second => Hand { first, second }))

pub proof fn every_hand_is_listed(hand: Hand) {
  claim all_hands.has(hand)

  prove all_cards.find(hand.first) is some(row)
    and all_cards.find(hand.second) is some(column)
    and all_hands[row * all_cards.size + column] == hand
}

// Each card is drawn from a full mix, so given the doors, one card says nothing about another.
pub fn deal(layout: Layout, edit rng: Rng) -> Hand {
  // Each card is picked by a roll over the whole mix for these doors.
  claim Rng.below.calls.size == 2
  claim before Rng.below(_, sides) { sides == 20 }
  claim any Rng.below(_, _) returned roll { result.first == card_at(layout, roll) }
  claim last Rng.below(_, _) returned roll and result.second == card_at(layout, roll)

  first = card_at(layout, rng.below(mix_size))
  second = card_at(layout, rng.below(mix_size))
  Hand { first, second }
}
