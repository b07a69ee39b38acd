// Helpers for tests that make up hands and moves, and play whole days.
import random { Rng }
import ./clues { Card, Hand }
import ./day { Day, Secrets }
import ./lines { Lines, Move, all_moves }
import ./mind
import ./model { ModelStep, Town }
import ./odds { Odds }
import ./people { Person }
import ./week { Week }

pub fn holding(first: Card, second: Card = :gossip) -> Hand { Hand { first, second } }

// A table at which nobody has a clue.
pub const gossip_hands: [Hand; 6] = [holding(:gossip); 6]

// Plays the rest of the day. The player makes each round's wanted move if it's allowed, and
// otherwise stays as they are. First they ask that round's question, if there is one and it isn't
// refused.
pub fn play_today(edit game: Week, wanted: [Move; 4], asked: [Person?; 4] = [none; 4]) {
  while not game.today.is_over() {
    if game.today.is_towns_turn() {
      game.advance_town()
      continue
    }

    now = game.today.street.lines
    if asked[now.round()] is some(person) and person is not :you and game.refusal(person) is none {
      game.ask_yours(person)
    }

    game.play_yours(allowed_move(now, wanted))
  }
}

fn allowed_move(now: Lines, wanted: [Move; 4]) -> Move {
  [wanted[now.round()], :hold, :wait].first_where(option => now.allows(option))
    else panic("no move is allowed")
}

// A day by itself, played in the same way. The first `free` of the player's questions are free, and
// they can afford the rest.
pub fn finished_day(
  secrets: Secrets,
  opener: Person,
  wanted: [Move; 4],
  asked: [Person?; 4] = [none; 4],
  free: Size = 6,
) -> Day {
  var game = week.with_coins_to_spare(Day.new(secrets, opener, free))
  play_today(edit game, wanted, asked)
  game.today
}

// A move to want in each round, which may not be allowed when it comes.
pub fn random_moves(edit rng: Rng) -> [Move; 4] {
  var wanted = [Move.wait; 4]
  for edit move in wanted { move = all_moves[rng.below(all_moves.size)] }
  wanted
}

// Whom to ask in each round, which is nobody about half of the time.
pub fn random_questions(edit rng: Rng) -> [Person?; 4] {
  var asked: [Person?; 4] = [none; 4]
  for edit person in asked { person = Person.all.get(1 + rng.below(10)) }
  asked
}

pub fn fitting_moves(queues: Lines, crowd: Odds, hand: Hand) -> List<Move> {
  all_moves.filter(move => queues.allows(move) and mind.fits(move, queues, crowd, hand))
}

// A finished day on which the player always took the first of their best moves.
pub fn sensible_day(secrets: Secrets, opener: Person) -> Day {
  var today = Day.new(secrets, opener)
  while not today.is_over() {
    if today.is_towns_turn() {
      today.advance_town()
    } else {
      moves = fitting_moves(today.street.lines, today.street.crowd_for(:you), secrets.hands[0])
      today.play_yours(moves[0])
    }
  }

  today
}

// Walks the model through a finished day, with the player asking and moving as they did in the
// game. It checks that the two have the same moves, fits, answers and caught bluffs, step for step.
pub fn retrace(today: Day, edit town: Town) -> List<ModelStep> {
  secrets = today.revealed() else panic("the day is over")
  var asked: [Person?; 4] = [none; 4]
  for question in today.questions {
    if question.asker() is :you { asked[question.lines.round()] = question.answerer }
  }

  steps = town.walk(secrets, asked, now => today.turns[now.turn].move)
  expect steps.map(step => step.event) == today.steps().map(step => event_of(step))
  steps
}

fn event_of(step: day.Step) -> model.Event {
  match step {
    :move(turn) => :move(turn.move, turn.fit)
    :question(question) => :answer(question.answerer, question.is_caught_bluffing)
  }
}
