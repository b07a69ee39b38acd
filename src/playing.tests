// Helpers for tests that play whole days.
import ./clues { Hand }
import ./day { Day, Secrets }
import ./lines { Lines, Move, all_moves }
import ./mind
import ./odds { Odds }
import ./people { Person }

// The player makes each round's wanted move if it's allowed, and otherwise stays as they are.
pub fn play_out(edit today: Day, wanted: [Move; 4]) {
  while not today.is_over() {
    if today.is_towns_turn() {
      today.play_townsperson()
      continue
    }

    now = today.street.lines
    move = [wanted[now.round()], :hold, :wait].first_where(option => now.allows(option))
    today.play_yours(move else panic("no move is allowed"))
  }
}

pub fn fitting_moves(queues: Lines, crowd: Odds, hand: Hand) -> List<Move> {
  all_moves.filter(move => queues.allows(move) and mind.fits(move, queues, crowd, hand))
}

// A finished day on which the player always took the first of their best moves.
pub fn sensible_day(secrets: Secrets, opener: Person) -> Day {
  var today = Day.new(secrets, opener)
  while not today.is_over() {
    if today.is_towns_turn() {
      today.play_townsperson()
    } else {
      moves = fitting_moves(today.street.lines, today.street.crowd_for(:you), secrets.hands[0])
      today.play_yours(moves[0])
    }
  }

  today
}
