// One day's play. The doors and the hands are private to this module until the last move is made,
// but for the cards that are shown in answer to a question.
import random { Rng }
import ./clues { Card, Hand }
import ./doors { Door, Layout }
import ./lines { Lines, Move, question_price }
import ./mind
import ./odds { Odds }
import ./people { Person, head_count }
import ./questions { Question, Refusal, long_line, questions_per_week }
import ./street { Fit, Street }

pub data Secrets { layout: Layout, hands: [Hand; head_count] }

pub fn Secrets.deal(edit rng: Rng) -> Secrets {
  // The doors are picked by a roll over all six layouts.
  claim any Rng.below(_, sides) returned roll { sides == 6 and roll == Int(result.layout) }

  // Every hand is dealt from the mix for those doors.
  claim clues.deal.calls.size == 6
  claim every clues.deal(mix_for, _) returned _ { mix_for == result.layout }
  claim every seat in 0..6 {
    any clues.deal(_, _) returned hand { hand == result.hands[seat] }
  }

  layout = Layout.all[rng.below(Layout.all.size)]
  var hands = [Hand { first: :gossip, second: :gossip }; head_count]
  for edit hand in hands { hand = clues.deal(layout, edit rng) }
  Secrets { layout, hands }
}

// The public record of a move. `crowd` is what the others' moves and answers had told the mover,
// and `heard` is what their face-up cards alone had.
pub data Turn {
  move: Move,
  fit: Fit,
  crowd: Odds,
  heard: Odds,
  lines_before: Lines,
  lines_after: Lines,
  odds_before: Odds,
  odds_after: Odds,
}

pub fn Turn.mover(self) -> Person { @lines_before.mover() }

// The line that the mover joined, held or left.
pub fn Turn.door(self) -> Door? {
  @lines_after.door_of(@mover()) else @lines_before.door_of(@mover())
}

// Whether this move, if it was the player's, was as good as any for this hand.
spec fn Turn.suits(self, hand: Hand) -> Bool {
  @mover() is not :you or mind.is_as_good_as_any(@move, @lines_before, @crowd, hand)
}

pub type Step = move(Turn) | question(Question)

pub type Day {
  secrets: Secrets,
  pub readonly street: Street,
  pub readonly turns: List<Turn> = [],
  pub readonly questions: List<Question> = [],
  pub readonly questions_left: Size,  // The player's free ones, for the rest of the week.
}
  claim @turns.size == @street.lines.turn
  // While the player's moves are as good as any, the street doesn't rule out their real hand,
  // call a move of theirs a whim, or catch them bluffing.
  claim if every turn in @turns { turn.suits(@secrets.hands[Int(Person.you)]) } {
    @street.could_hold(:you, @secrets.hands[Int(Person.you)])
      and every turn in @turns {
        if turn.mover() is :you { turn.fit is not :no_hand }
      }
      and every question in @questions {
        if question.answerer is :you { not question.is_caught_bluffing }
      }
  }
  // A face-up card is really that person's, and has come to them.
  claim every person: Person {
    @secrets.hands[Int(person)].begins_with(@street.shown_by(person))
      and (@turns.size >= 12 or @street.shown_by(person).size <= 1)
  }
  // Each question's fee is paid once, and the town's question has none.
  claim @street.lines.question_fees == @questions.sum(question => question.fee)
  claim every question in @questions { question.asker() is :you or question.fee == 0 }
  // The town asks at most once a day, and nobody asks twice on one turn.
  claim @questions.count(question => question.asker() is not :you) <= 1
  claim every later in 0..@questions.size {
    @questions[later].lines.turn <= @turns.size and every earlier in 0..later {
      @questions[earlier].lines.turn < @questions[later].lines.turn
    }
  }

// Whether this day has just these doors and hands, and nothing about them is public yet.
pub spec fn Day.is_fresh(self, secrets: Secrets, opener: Person) -> Bool {
  @secrets == secrets
    and @turns.is_empty()
    and @questions.is_empty()
    and identical(@street, Street.new(opener))
}

pub fn Day.new(secrets: Secrets, opener: Person, questions_left: Size = questions_per_week) -> Day {
  claim result.is_fresh(secrets, opener) and result.questions_left == questions_left

  proof clues.every_hand_is_listed(secrets.hands[Int(Person.you)])
  Day { secrets, street: Street.new(opener), questions_left }
}

pub fn Day.is_over(self) -> Bool { @street.lines.is_over() }

pub fn Day.is_your_turn(self) -> Bool { not @is_over() and @street.lines.mover() is :you }

pub fn Day.is_towns_turn(self) -> Bool { not @is_over() and not @is_your_turn() }

// The moves and questions in the order that they came. The last asker may not have moved yet.
pub fn Day.steps(self) -> List<Step> { merge(@turns, @questions) }

fn merge(turns: [Turn], asked: [Question]) -> List<Step> {
  var merged = List<Step>()
  for number in 0..=turns.size {
    for question in asked {
      if question.lines.turn == number { merged.push(:question(question)) }
    }

    if turns.get(number) is some(turn) { merged.push(:move(turn)) }
  }

  merged
}

pub fn Day.your_cards(self) -> List<Card> {
  spec yours = @secrets.hands[Int(Person.you)]
  claim result == if @turns.size < 12 { [yours.first] } else { [yours.first, yours.second] }

  @secrets.hands[Int(Person.you)].cards_in(@street.lines.round())
}

pub fn Day.revealed(self) -> Secrets? {
  claim result == if @turns.size == 24 { some(@secrets) } else { none }

  if @is_over() { @secrets } else { none }
}

// Whether this is the `earlier` day with one more move, truly recorded.
spec fn Day.records(self, earlier: Day, move: Move) -> Bool {
  @secrets == earlier.secrets
    and @turns.size == earlier.turns.size + 1
    and identical(@turns[..earlier.turns.size], earlier.turns[..])
    and @turns.last() is some(turn)
    and turn.move == move
    and identical(turn.lines_before, earlier.street.lines)
    and identical(turn.lines_after, @street.lines)
    and earlier.street.is_crowd_for(turn.crowd, earlier.street.lines.mover())
    and earlier.street.is_heard_by(turn.heard, earlier.street.lines.mover())
    and identical(@questions, earlier.questions)
    and @questions_left == earlier.questions_left
    and @street.lines.most_you_can_lose() <= earlier.street.lines.most_you_can_lose()
    and every person: Person { @street.shown_by(person) == earlier.street.shown_by(person) }
}

// Makes the move of whoever's turn it is, has the street read it, and records it for the replay.
fn Day.play(edit self, move: Move) {
  claim @records(old self, move)

  lines_before = @street.lines
  odds_before = @street.odds()
  crowd = @street.crowd_for(lines_before.mover())
  heard = @street.heard_by(lines_before.mover())
  fit = @street.play(move)

  spec yours = @secrets.hands[Int(Person.you)]
  prove if (old @street).could_hold(:you, yours)
      and (lines_before.mover() is not :you
        or mind.is_as_good_as_any(move, lines_before, crowd, yours)) {
    @street.could_hold(:you, yours)
  }

  @turns.push(Turn {
    move,
    fit,
    crowd,
    heard,
    lines_before,
    lines_after: @street.lines,
    odds_before,
    odds_after: @street.odds(),
  })
}

pub fn Day.play_yours(edit self, move: Move) {
  require @is_your_turn() and @street.lines.allows(move)

  claim @records(old self, move)

  @play(move)
}

fn Day.play_townsperson(edit self) {
  require @is_towns_turn()

  claim @records(
    old self,
    (old @street).choice((old @secrets).hands[Int((old @street).lines.mover())]),
  )

  @play(@street.choice(@secrets.hands[Int(@street.lines.mover())]))
}

// The question that the mover has just asked, if there is one.
pub fn Day.fresh_question(self) -> Question? {
  latest = try @questions.last()
  if latest.lines.turn == @turns.size { latest } else { none }
}

// Why the player can't ask this person on this turn, or none if they can. The week has the
// last word, since it holds the purse.
pub fn Day.refusal(self, answerer: Person) -> Refusal? {
  if @fresh_question() is not none { return :already_asked }
  if @street.has_face_down(answerer) { none } else { :all_face_up }
}

// Whether this is the `earlier` day with one more answer, which turned just this person's cards so
// far face up, cost the player this fee, and changed no other coin, place or turn.
pub spec fn Day.records_answer(self, earlier: Day, answerer: Person, fee: Int) -> Bool {
  hand = @secrets.hands[Int(answerer)]
  cards = if @turns.size < 12 { [hand.first] } else { [hand.first, hand.second] }
  @secrets == earlier.secrets
    and identical(@turns, earlier.turns)
    and @street.lines.is_after_paying(earlier.street.lines, fee)
    and @questions.size == earlier.questions.size + 1
    and identical(@questions[..earlier.questions.size], earlier.questions[..])
    and @questions.last() is some(question)
    and question.answerer == answerer
    and question.cards == cards
    and question.fee == fee
    and identical(question.lines, @street.lines)
    and every person: Person {
      @street.shown_by(person)
        == if person == answerer { cards } else { earlier.street.shown_by(person) }
    }
}

pub fn Day.ask_yours(edit self, answerer: Person) {
  require @is_your_turn() and answerer is not :you and @refusal(answerer) is none

  // The free ones go first.
  claim if old @questions_left > 0 {
    @records_answer(old self, answerer, 0) and @questions_left == old @questions_left - 1
  } else {
    @records_answer(old self, answerer, 1) and @questions_left == 0
  }

  is_bought = @questions_left == 0
  if not is_bought { @questions_left -= 1 }
  @ask(answerer, is_bought)
}

// Whom the townsperson whose turn it is will ask before they move, if anyone. With the asker
// outside the lines, only one line can be long enough.
pub fn Day.town_answerer(self) -> Person? {
  queues = @street.lines
  if not @is_towns_turn() or queues.door_of(queues.mover()) is not none { return none }
  if @questions.any(question => question.asker() is not :you) { return none }
  Person.all.first_where(person => {
    queues.door_of(person) is some(door)
      and queues.length(door) >= long_line
      and queues.place_of(person) == some(0)
      and @street.has_face_down(person)
  })
}

// One beat of a townsperson's turn: the town's question if it's due, and otherwise their move.
pub fn Day.advance_town(edit self) {
  require @is_towns_turn()

  claim if (old self).town_answerer() is some(asked) {
    @records_answer(old self, asked, 0) and @questions_left == old @questions_left
  } else {
    @records(old self, (old @street).choice((old @secrets).hands[Int((old @street).lines.mover())]))
  }

  if @town_answerer() is some(answerer) {
    @ask(answerer, is_bought: false)
  } else {
    @play_townsperson()
  }
}

fn Day.ask(edit self, answerer: Person, is_bought: Bool) {
  require @fresh_question() is none
  proved require @street.lines.mover() is :you
    or (not is_bought and every question in @questions { question.asker() is :you })

  claim @records_answer(old self, answerer, if is_bought { 1 } else { 0 })
  claim @questions_left == old @questions_left

  if is_bought { @street.pay_for_question() }
  cards = @secrets.hands[Int(answerer)].cards_in(@street.lines.round())
  odds_before = @street.odds()
  is_caught_bluffing = @street.hear(answerer, cards)
  @questions.push(Question {
    answerer,
    cards,
    is_caught_bluffing,
    fee: if is_bought { question_price } else { 0 },
    lines: @street.lines,
    odds_before,
    odds_after: @street.odds(),
  })
}

// The rest of this file compares two days. Nothing runs it: it's here to be proved.

// Whether all that's public is the same on both days.
spec fn Day.is_outwardly_like(self, other: Day) -> Bool {
  identical(@street, other.street)
    and identical(@turns, other.turns)
    and identical(@questions, other.questions)
    and @questions_left == other.questions_left
}

// Whether this person can't tell the two days apart, by what's public and the cards that have come
// to them. The doors and everyone else's face-down cards may differ.
pub spec fn Day.looks_like(self, other: Day, person: Person) -> Bool {
  (mine, theirs) = (@secrets.hands[Int(person)], other.secrets.hands[Int(person)])
  @is_outwardly_like(other)
    and mine.first == theirs.first
    and (@turns.size < 12 or mine.second == theirs.second)
}

// Whether the first `count` doors hide the same prizes on both days.
pub spec fn Day.opens_like(self, other: Day, count: Int) -> Bool {
  every door: Door {
    if Int(door) < count {
      @secrets.layout.behind(door) == other.secrets.layout.behind(door)
    }
  }
}

// If two days look alike to the townsperson who's moving, all that's public is the same afterward.
pub fn nobody_peeks(edit one: Day, edit other: Day) -> ProofOnly<Bool> {
  require one.is_towns_turn()
  proved require one.looks_like(other, one.street.lines.mover())

  claim result

  spec seat = Int(one.street.lines.mover())
  spec round = one.street.lines.round()
  prove one.secrets.hands[seat].cards_in(round) == other.secrets.hands[seat].cards_in(round)
  one.play_townsperson()
  other.play_townsperson()
  prove one.turns.last()?.move == other.turns.last()?.move
  prove identical(one.street, other.street)
  proof_only(one.is_outwardly_like(other))
}

// The same move by the player makes the same things public, whatever the doors and anyone's cards.
pub fn only_your_move_shows(edit one: Day, edit other: Day, move: Move) -> ProofOnly<Bool> {
  require one.is_your_turn() and one.street.lines.allows(move)
  proved require one.is_outwardly_like(other)

  claim result

  one.play_yours(move)
  other.play_yours(move)
  proof_only(one.is_outwardly_like(other))
}

// An answer makes the same things public, whatever the doors, the asker's and everyone else's
// cards, and a card that hasn't come.
pub fn only_the_answer_shows(edit one: Day, edit other: Day, answerer: Person) -> ProofOnly<Bool> {
  proved require one.looks_like(other, answerer)
  proved require one.is_your_turn() or one.town_answerer() == some(answerer)

  claim result

  is_bought = one.is_your_turn() and one.questions_left == 0
  one.ask(answerer, is_bought)
  other.ask(answerer, is_bought)
  proof_only(one.is_outwardly_like(other))
}

// A bought answer is just what a free one would have been, and leaves the street knowing the same.
pub fn paying_buys_only_the_answer(
  edit free: Day,
  edit bought: Day,
  answerer: Person,
) -> ProofOnly<Bool> {
  proved require free.secrets == bought.secrets and free.street.is_like(bought.street)

  claim result

  free.ask_yours(answerer)
  bought.ask_yours(answerer)
  proof_only(
    free.street.is_like(bought.street)
      and free.questions.last() is some(one)
      and bought.questions.last() is some(other)
      and one.cards == other.cards
      and one.is_caught_bluffing == other.is_caught_bluffing
      and one.odds_before == other.odds_before
      and one.odds_after == other.odds_after
  )
}

pub proof fn asking_says_nothing(one: Day, other: Day) {
  require one.is_outwardly_like(other)

  claim one.town_answerer() == other.town_answerer()
  claim every person: Person { one.refusal(person) == other.refusal(person) }
}
