// All that an onlooker knows: the lines, the cards that are face up, and which hands each person
// could still be holding.
//
// A townsperson's move follows from their hand and what's public. So to read a move, try it against
// each hand that they could hold, and keep the hands that would have made it. For the player, keep
// those for which it was as good as any other.
import ./clues { Card, Hand }
import ./doors { Layout }
import ./lines { Lines, Move }
import ./mind
import ./odds { Odds }
import ./people { Person, head_count }

pub type Street { pub readonly lines: Lines, face_up: List<List<Card>>, possible: List<List<Hand>> }
  claim @possible.size == head_count and @face_up.size == head_count
  // No run of moves, however odd, leaves the town without an explanation.
  claim every hands in @possible { hands.size > 0 }
  // Each of those explanations has the cards that are face up.
  claim every seat in 0..head_count {
    every hand in @possible[seat] { hand.begins_with(@face_up[seat]) }
  }

// Which of the mover's possible hands a move fits. Only `some_hands` is evidence.
pub type Fit = every_hand | some_hands | no_hand

pub fn Street.new(opener: Person) -> Street {
  claim every hands in result.possible { hands == clues.all_hands }
  claim every cards in result.face_up { cards.is_empty() }

  Street {
    lines: Lines.new(opener),
    face_up: List.filled(head_count, List<Card>()),
    possible: List.filled_by(head_count, _ => clues.all_hands),
  }
}

pub fn Street.shown_by(self, person: Person) -> [Card] { @face_up[Int(person)] }

// Whether a card that has come to this person is still face down.
pub fn Street.has_face_down(self, person: Person) -> Bool {
  @shown_by(person).size < clues.card_count_in(@lines.round())
}

fn Street.evidence_from(self, person: Person) -> Odds { Odds.from_hands(@possible[Int(person)]) }

// The hands that the mover could still be holding.
spec fn Street.suspects(self) -> [Hand] { @possible[Int(@lines.mover())] }

pub spec fn Street.could_hold(self, person: Person, hand: Hand) -> Bool {
  @possible[Int(person)].has(hand)
}

// Bayes' rule: the ways to deal the first `seats` people, but for `ignored`, a hand that they could
// still be holding.
spec fn Street.ways(self, layout: Layout, ignored: Person?, seats: Int) -> Int {
  if seats <= 0 or seats > head_count { return 1 }
  earlier = @ways(layout, ignored, seats - 1)
  if some(Person.all[seats - 1]) == ignored { return earlier }
  earlier * odds.ways_to_deal(@possible[seats - 1], layout)
}

// Whether these odds count everyone's moves and answers but this person's.
pub spec fn Street.is_crowd_for(self, crowd: Odds, person: Person) -> Bool {
  every layout: Layout {
    crowd.weights[Int(layout)] == @ways(layout, person, head_count)
  }
}

// What everyone else's moves and answers suggest. A person's own are left out, or they'd count
// their own cards twice.
pub fn Street.crowd_for(self, person: Person) -> Odds {
  claim @is_crowd_for(result, person)

  var crowd = odds.even
  for seat, other in Person.all {
    invariant every layout: Layout { crowd.weights[Int(layout)] == @ways(layout, person, seat) }

    if other != person { crowd = crowd.times(@evidence_from(other)) }
  }

  crowd
}

// The ways to draw the face-up cards of the first `seats` people, but for `ignored`. A face-down
// card has the same 5 in every layout.
spec fn Street.ways_to_show(self, layout: Layout, ignored: Person, seats: Int) -> Int {
  if seats <= 0 or seats > head_count { return 1 }
  earlier = @ways_to_show(layout, ignored, seats - 1)
  if Person.all[seats - 1] == ignored { return earlier }
  earlier * match @face_up[seats - 1] {
    [] => 5 * 5
    [first] => first.copies(layout) * 5
    [first, second, ..] => first.copies(layout) * second.copies(layout)
  }
}

// Whether these odds count everyone's face-up cards but this person's, and nothing else.
pub spec fn Street.is_heard_by(self, heard: Odds, person: Person) -> Bool {
  every layout: Layout {
    heard.weights[Int(layout)] == @ways_to_show(layout, person, head_count)
  }
}

// What everyone else's face-up cards suggest by themselves.
pub fn Street.heard_by(self, person: Person) -> Odds {
  claim @is_heard_by(result, person)

  var heard = odds.even
  for seat, other in Person.all {
    invariant every layout: Layout {
      heard.weights[Int(layout)] == @ways_to_show(layout, person, seat)
    }

    if other != person { heard = heard.times(Odds.from_cards(@shown_by(other))) }
  }

  heard
}

// What all the moves and answers suggest to someone with no cards.
pub fn Street.odds(self) -> Odds {
  claim every layout: Layout {
    result.weights[Int(layout)] == @ways(layout, none, head_count)
  }

  @crowd_for(:you).times(@evidence_from(:you))
}

// The move that a townsperson would make now with this hand.
pub fn Street.choice(self, hand: Hand) -> Move {
  require not @lines.is_over() and @lines.mover() is not :you

  claim @lines.allows(result)

  mind.choose(@lines, @crowd_for(@lines.mover()), hand)
}

spec fn Street.fits(self, move: Move, hand: Hand) -> Bool {
  mind.fits(move, @lines, @crowd_for(@lines.mover()), hand)
}

pub fn Street.play(edit self, move: Move) -> Fit {
  require @lines.allows(move)

  claim @lines.turn == old @lines.turn + 1 and @face_up == old @face_up
  claim @lines.question_fees == old @lines.question_fees
    and @lines.most_you_can_lose() <= (old @lines).most_you_can_lose()

  // A move that fits every hand is no evidence, and nor is a whim.
  claim (result is :every_hand)
    == every hand in (old self).suspects() { (old self).fits(move, hand) }
  claim (result is :no_hand)
    == every hand in (old self).suspects() { not (old self).fits(move, hand) }
  claim if result is not :some_hands {
    @odds() == (old self).odds()
      and every person: Person { @crowd_for(person) == (old self).crowd_for(person) }
  }

  // A hand that fits is never ruled out.
  claim every hand in (old self).suspects() {
    if (old self).fits(move, hand) { @possible[Int((old @lines).mover())].has(hand) }
  }

  // Any other move rules out just the hands that don't fit, and none of anyone else's.
  claim every person: Person {
    if person == (old @lines).mover() and result is :some_hands {
      @possible[Int(person)] == (old self).suspects().filter(hand => (old self).fits(move, hand))
    } else {
      @possible[Int(person)] == (old @possible)[Int(person)]
    }
  }

  // Nobody can follow themselves.
  claim @crowd_for((old @lines).mover()) == (old self).crowd_for((old @lines).mover())

  mover = @lines.mover()
  crowd = @crowd_for(mover)
  fitting = @possible[Int(mover)].filter(hand => mind.fits(move, @lines, crowd, hand))
  @lines.play(move)

  if fitting.size == @possible[Int(mover)].size { return :every_hand }
  if fitting.is_empty() { return :no_hand }  // Only the player can do this.
  @possible[Int(mover)] = fitting
  :some_hands
}

// Whether the two differ only in what the player has paid for questions.
pub spec fn Street.is_like(self, other: Street) -> Bool {
  @lines.is_like(other.lines)
    and identical(@face_up, other.face_up)
    and identical(@possible, other.possible)
}

pub fn Street.pay_for_question(edit self) {
  claim @lines.is_after_paying(old @lines, 1) and @is_like(old self)

  @lines.pay_for_question()
}

// Turns these cards of this person's face up. Returns true if they're caught bluffing, since no
// hand that their moves left possible has those cards.
pub fn Street.hear(edit self, person: Person, cards: [Card]) -> Bool {
  require cards.size <= 2

  // No coin, place or turn changes, and nothing about anyone else.
  claim identical(@lines, old @lines) and @shown_by(person) == cards
  claim every other: Person {
    if other != person {
      @possible[Int(other)] == (old @possible)[Int(other)]
        and @shown_by(other) == (old self).shown_by(other)
    }
  }

  // Just the hands that match are kept, out of all of them if it was a bluff.
  claim result == every hand in (old @possible)[Int(person)] { not hand.begins_with(cards) }
  claim if result {
    @possible[Int(person)] == clues.all_hands.filter(hand => hand.begins_with(cards))
  } else {
    @possible[Int(person)] == (old @possible)[Int(person)].filter(hand => hand.begins_with(cards))
  }

  // Cards that moves or an earlier answer had given away don't count again.
  claim if every hand in (old @possible)[Int(person)] { hand.begins_with(cards) } {
    @odds() == (old self).odds()
  }

  // Some hand matches, so even a bluffer is left with one.
  spec example = Hand { first: cards.get(0) else :gossip, second: cards.get(1) else :gossip }
  proof clues.every_hand_is_listed(example)

  matching = @possible[Int(person)].filter(hand => hand.begins_with(cards))
  is_caught = matching.is_empty()
  @possible[Int(person)] = if is_caught {
    clues.all_hands.filter(hand => hand.begins_with(cards))
  } else {
    matching
  }

  @face_up[Int(person)] = cards
  is_caught
}

// What was paid for questions changes no odds, no townsperson's choice, and no hand that a move
// fits.
pub proof fn paying_tells_nothing(
  one: Street,
  other: Street,
  person: Person,
  hand: Hand,
  move: Move,
) {
  require one.is_like(other)

  claim one.odds() == other.odds()
  claim one.crowd_for(person) == other.crowd_for(person)
  claim one.heard_by(person) == other.heard_by(person)
  claim if not one.lines.is_over() and one.lines.mover() is not :you {
    one.choice(hand) == other.choice(hand)
  }

  claim if one.lines.allows(move) {
    mind.fits(move, one.lines, one.crowd_for(person), hand)
      == mind.fits(move, other.lines, other.crowd_for(person), hand)
  }
}
