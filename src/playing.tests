// Helpers for tests that play whole days.
import random { Rng }
import ./clues { Hand }
import ./day { Day, Secrets }
import ./lines { Lines, Move, all_moves }
import ./mind
import ./odds { Odds }
import ./people { Person }
import ./week { Week }

// The player makes each round's wanted move if it's allowed, and otherwise stays as they are.
// First they ask that round's question, if there is one and it isn't refused.
pub fn play_out(edit today: Day, wanted: [Move; 4], asked: [Person?; 4] = [none; 4]) {
  while not today.is_over() {
    if today.is_towns_turn() {
      today.advance_town()
      continue
    }

    now = today.street.lines
    if asked[now.round()] is some(person) and person is not :you and today.refusal(person) is none {
      today.ask_yours(person)
    }

    today.play_yours(allowed_move(now, wanted))
  }
}

// The same, for a day of a week.
pub fn play_today(edit game: Week, wanted: [Move; 4], asked: [Person?; 4] = [none; 4]) {
  while not game.today.is_over() {
    if game.today.is_towns_turn() {
      game.advance_town()
      continue
    }

    now = game.today.street.lines
    if asked[now.round()] is some(person) and person is not :you and game.refusal(person) is none {
      game.ask_yours(person)
    }

    game.play_yours(allowed_move(now, wanted))
  }
}

fn allowed_move(now: Lines, wanted: [Move; 4]) -> Move {
  [wanted[now.round()], :hold, :wait].first_where(option => now.allows(option))
    else panic("no move is allowed")
}

// Whom to ask in each round, which is nobody about half of the time.
pub fn random_questions(edit rng: Rng) -> [Person?; 4] {
  var asked: [Person?; 4] = [none; 4]
  for edit person in asked { person = Person.all.get(1 + rng.below(10)) }
  asked
}

pub fn fitting_moves(queues: Lines, crowd: Odds, hand: Hand) -> List<Move> {
  all_moves.filter(move => queues.allows(move) and mind.fits(move, queues, crowd, hand))
}

// A finished day on which the player always took the first of their best moves.
pub fn sensible_day(secrets: Secrets, opener: Person) -> Day {
  var today = Day.new(secrets, opener)
  while not today.is_over() {
    if today.is_towns_turn() {
      today.advance_town()
    } else {
      moves = fitting_moves(today.street.lines, today.street.crowd_for(:you), secrets.hands[0])
      today.play_yours(moves[0])
    }
  }

  today
}
