// Helpers for tests that play whole days.
import ./day { Day, Secrets }
import ./lines { Move }
import ./people { Person }

// The player makes each round's wanted move if it's allowed, and otherwise stays as they are.
pub fn play_out(edit today: Day, wanted: [Move; 4]) {
  while not today.is_over() {
    if today.is_towns_turn() {
      today.play_townsperson()
      continue
    }

    now = today.street.lines
    move = [wanted[now.round()], :hold, :wait].first_where(option => now.allows(option))
    today.play_yours(move else panic("no move is allowed"))
  }
}

// A finished day on which the player did just what the town supposes.
pub fn sensible_day(secrets: Secrets, opener: Person) -> Day {
  var today = Day.new(secrets, opener)
  while not today.is_over() {
    if today.is_towns_turn() {
      today.play_townsperson()
    } else {
      today.play_yours(today.street.choice(secrets.hands[0]))
    }
  }

  today
}
