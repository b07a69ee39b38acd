// Hindsight: with the cards face up, who knew something and who followed?
//
// A move is judged by what the mover had to go on at the time, and not by their temperament, so the
// player is judged in the same way as everyone else.
import ./clues { Card }
import ./day { Secrets, Turn }
import ./doors { Door, Layout }
import ./lines { Lines }
import ./odds { Odds }
import ./people { Person }

// `heard` and `followed` both need a shown lead: in the whole percentages on the replay's step, the
// others' moves and answers put cake at that door above both 33% and the mover's own figure, or for
// a leave, below 33%.
pub type Verdict =
  | knew      // Their true cards pointed that way by themselves.
  | fluke     // A false card pointed the right way by chance.
  | misled    // Their own cards pointed that way, wrongly.
  | hunch     // Their cards narrowed it down, but not to one door, and there's no shown lead.
  | heard     // There's a shown lead, and others' face-up cards alone pointed that way too.
  | followed  // There's a shown lead, and others' face-up cards alone don't account for it.
  | guessed   // Neither their cards nor a shown lead pointed to the line that they chose.
  | gave_up   // Neither their cards nor a shown lead pointed against the line that they left.
  | waited

// Judges a join or a hold by the cards that the mover had. `crowd` and `heard` are as in a Turn.
fn judge_queuing(door: Door, cards: [Card], crowd: Odds, heard: Odds, layout: Layout) -> Verdict {
  own = Odds.from_cards(cards)
  if favors(own, door) {
    if layout.behind(door) is not :cake { return :misled }
    true_cards = cards.filter(card => card.is_true(layout))
    return if favors(Odds.from_cards(true_cards), door) { :knew } else { :fluke }
  }

  if is_visibly_likelier(crowd, odds.even, door) and is_visibly_likelier(crowd, own, door) {
    has_heard = is_likelier(heard, odds.even, door) and is_likelier(heard, own, door)
    return if has_heard { :heard } else { :followed }
  }

  if is_likelier(own, odds.even, door) { :hunch } else { :guessed }
}

fn judge_leaving(door: Door, cards: [Card], crowd: Odds, heard: Odds, layout: Layout) -> Verdict {
  if is_likelier(odds.even, Odds.from_cards(cards), door) {
    if layout.behind(door) is :cake { return :misled }
    was_warned = cards.any(card => truly_warns(card, door, layout))
    return if was_warned { :knew } else { :fluke }
  }

  if not is_visibly_likelier(odds.even, crowd, door) { return :gave_up }
  if is_likelier(odds.even, heard, door) { :heard } else { :followed }
}

// Whether `one` gives cake at this door a better chance than `other` does, by however little. The
// face-up cards are tested this way, since a step has no figure for them alone. They only tell
// `heard` from `followed`, once the crowd has its lead.
fn is_likelier(one: Odds, other: Odds, door: Door) -> Bool {
  one.weight(:cake, door) * other.total() > other.weight(:cake, door) * one.total()
}

// The same, by enough to show in whole percentages. The crowd is tested this way, since a step
// prints its figure, and FOLLOWED above "33%" and "33%" would look wrong.
fn is_visibly_likelier(one: Odds, other: Odds, door: Door) -> Bool {
  // `Replay.verdict` needs this, for its claims about the exact odds.
  claim if result {
    one.weight(:cake, door) * other.total() > other.weight(:cake, door) * one.total()
  }

  proof odds.rounding_makes_no_lead(
    one.weight(:cake, door),
    one.total(),
    other.weight(:cake, door),
    other.total(),
  )
  one.percent(:cake, door) > other.percent(:cake, door)
}

fn favors(belief: Odds, door: Door) -> Bool {
  Door.all.all(other => other == door or belief.weight(:cake, door) > belief.weight(:cake, other))
}

// Whether this card is true, and by itself says that there's no cake behind this door.
fn truly_warns(card: Card, door: Door, layout: Layout) -> Bool {
  card.is_true(layout) and card is :sign(prize, named) and (prize == :cake) != (named == door)
}

// A finished day, with its secrets.
pub data Replay { turns: List<Turn>, ending: Lines, secrets: Secrets }

pub fn Replay.of(today: day.Day) -> Replay? {
  claim result?.secrets == today.revealed()
  claim if result is some(story) {
    identical(story.turns, today.turns) and identical(story.ending, today.street.lines)
  }

  secrets = try today.revealed()
  Replay { turns: today.turns, ending: today.street.lines, secrets }
}

// The cards that the mover had by then.
fn Replay.cards_on(self, turn: Turn) -> List<Card> {
  @secrets.hands[Int(turn.mover())].cards_in(turn.lines_before.round())
}

// What the mover's own cards suggested.
pub fn Replay.own_odds(self, turn: Turn) -> Odds { Odds.from_cards(@cards_on(turn)) }

// Whether the mover had a true card by then. The second comes after 12 moves.
spec fn Replay.held_true_card(self, turn: Turn) -> Bool {
  hand = @secrets.hands[Int(turn.mover())]
  hand.first.is_true(@secrets.layout)
    or (turn.lines_before.turn >= 12 and hand.second.is_true(@secrets.layout))
}

// Whether the true cards that the mover had by then leave the cake nowhere to be but at their door.
spec fn Replay.true_cards_pick_door(self, turn: Turn) -> Bool {
  door = turn.door() else return false
  hand = @secrets.hands[Int(turn.mover())]
  cards = if turn.lines_before.turn < 12 { [hand.first] } else { [hand.first, hand.second] }
  every other: Layout {
    if other.behind(door) is not :cake {
      any card in cards { card.is_true(@secrets.layout) and not card.is_true(other) }
    }
  }
}

// Whether the move was toward the cake, or out of a line that had none.
spec fn Replay.was_right(self, turn: Turn) -> Bool {
  turn.door() is some(door) and (@secrets.layout.behind(door) is :cake) != (turn.move is :leave)
}

// The chance of cake behind this door, as a fraction.
spec fn cake_share(told: Odds, door: Door) -> (Int, Int) {
  cake = Layout.all.sum(layout => if layout.behind(door) is :cake {
    told.weights[Int(layout)]
  } else {
    0
  })

  (cake, told.weights.sum())
}

// Whether these odds put cake at the mover's door above one in three, or for a leaver, below it.
spec fn went_with(turn: Turn, told: Odds) -> Bool {
  door = turn.door() else return false
  (cake, total) = cake_share(told, door)
  if turn.move is :leave { 3 * cake < total } else { 3 * cake > total }
}

// Whether the others' moves pointed the mover's way, beyond what their face-up cards said.
spec fn went_with_moves(turn: Turn) -> Bool {
  door = turn.door() else return false
  (cake, total) = cake_share(turn.crowd, door)
  (heard_cake, heard_total) = cake_share(turn.heard, door)
  if turn.move is :leave {
    cake * heard_total < heard_cake * total
  } else {
    cake * heard_total > heard_cake * total
  }
}

pub fn Replay.verdict(self, turn: Turn) -> Verdict {
  claim if result is :knew { @held_true_card(turn) and @was_right(turn) }
  claim if result is :knew and turn.move is not :leave { @true_cards_pick_door(turn) }
  claim if result is :followed | :heard { went_with(turn, turn.crowd) }
  claim if result is :heard { went_with(turn, turn.heard) }

  // The lead is there to see, in the two percentages that the step shows.
  claim if result is :followed | :heard and turn.door() is some(door) {
    others = turn.crowd.percent(:cake, door)
    if turn.move is :leave {
      others < 33
    } else {
      others > 33 and others > @own_odds(turn).percent(:cake, door)
    }
  }

  // Answers alone never make someone a follower.
  claim if result is :followed and turn.crowd.weights.sum() > 0 and turn.heard.weights.sum() > 0 {
    went_with_moves(turn)
  }

  door = turn.door() else return :waited
  if turn.move is :leave {
    judge_leaving(door, @cards_on(turn), turn.crowd, turn.heard, @secrets.layout)
  } else {
    judge_queuing(door, @cards_on(turn), turn.crowd, turn.heard, @secrets.layout)
  }
}

// The move that put this person where they ended up, or none if they only waited.
pub fn Replay.deciding_turn(self, person: Person) -> Turn? {
  @turns.last_where(turn => turn.mover() == person and turn.move is :join(_) | :leave)
}

pub fn Replay.verdict_on(self, person: Person) -> Verdict {
  claim if result is :knew {
    any turn in @turns {
      turn.mover() == person
        and @held_true_card(turn)
        and @was_right(turn)
        and (turn.move is :leave or @true_cards_pick_door(turn))
    }
  }

  claim if result is :followed {
    any turn in @turns { turn.mover() == person and went_with(turn, turn.crowd) }
  }

  claim if result is :heard {
    any turn in @turns { turn.mover() == person and went_with(turn, turn.heard) }
  }

  if @deciding_turn(person) is some(turn) { @verdict(turn) } else { :waited }
}

// Who began a line and why, and how many others ended the day in it as followers. That's 0 if
// the founder wasn't in the line when any of them last joined it.
pub data Origin { founder: Person, verdict: Verdict, followers: Int }

// The founder may have moved on since. It's none if the line ended the day empty.
pub fn Replay.origin(self, door: Door) -> Origin? {
  // Nobody is said to have drawn a crowd unless one of its followers last joined with them there.
  claim if result is some(origin) and origin.followers > 0 {
    any person: Person {
      person != origin.founder
        and @ending.door_of(person) == some(door)
        and @verdict_on(person) is :followed
        and @deciding_turn(person) is some(turn)
        and turn.lines_before.door_of(origin.founder) == some(door)
    }
  }

  if @ending.length(door) == 0 { return none }
  start = @founding_turn(door)
  founder = start.mover()
  followers = @followers_at(door, founder)
  has_met_one = followers.any(follower => @joined_behind(follower, founder, door))
  Origin {
    founder,
    verdict: @verdict(start),
    followers: if has_met_one { followers.size } else { 0 },
  }
}

// The last join that found this line empty.
fn Replay.founding_turn(self, door: Door) -> Turn {
  @turns.last_where(turn => turn.move == :join(door) and turn.lines_before.length(door) == 0)
    else panic("someone was first into every line")
}

// Everyone but the founder who ended the day in this line, and is judged to have followed.
fn Replay.followers_at(self, door: Door, founder: Person) -> List<Person> {
  Person.all.filter(person => {
    person != founder and @ending.door_of(person) == some(door) and @verdict_on(person) is :followed
  })
}

// Whether the founder stood in this line when the follower last joined it.
fn Replay.joined_behind(self, follower: Person, founder: Person, door: Door) -> Bool {
  @deciding_turn(follower) is some(turn) and turn.lines_before.door_of(founder) == some(door)
}

pub proof fn question_fees_change_no_verdict(
  story: Replay,
  turn: Turn,
  before: Lines,
  after: Lines,
) {
  require before.is_like(turn.lines_before) and after.is_like(turn.lines_after)

  claim story.verdict(Turn { ..turn, lines_before: before, lines_after: after })
    == story.verdict(turn)
}
