// The words that the street and the replay share: the day's title, what someone did, and what the
// street learned from it.
import ./day { Turn }
import ./doors { Door, Prize }
import ./odds { Odds }
import ./questions { Question }
import ./week { Week }

pub fn day_title(game: Week) -> Text {
  "{week.day_names[game.days_settled]}, day {game.days_settled + 1} of {week.day_count}"
}

// What the mover did, as in "joined B".
pub fn deed(turn: Turn) -> Text {
  door = turn.door() else return "waited"
  if turn.move is :hold { return "held at {door.letter}" }
  if turn.move is :leave { return "left {door.letter}" }
  if turn.lines_before.door_of(turn.mover()) is none {
    "joined {door.letter}"
  } else {
    "moved to {door.letter}"
  }
}

// What the asker did, as in "asked Dot".
pub fn question_deed(question: Question) -> Text {
  "asked {if question.answerer is :you { "you" } else { question.answerer.title }}"
}

// What the street learned from a move.
pub fn lesson(turn: Turn) -> Text {
  if turn.fit is :every_hand { return "no evidence: any clue fits" }
  if turn.fit is :no_hand { return "no evidence: just a whim" }

  figure(turn.odds_before, turn.odds_after, turn.door()) else "very little"
}

// What the street learned from an answer.
pub fn answer_lesson(question: Question) -> Text {
  if question.is_caught_bluffing { return "caught bluffing" }
  figure(question.odds_before, question.odds_after, none) else "nothing new"
}

fn figure(before: Odds, after: Odds, movers_door: Door?) -> Text? {
  (prize, door) = try news(before, after, movers_door)
  "{prize.name} at {door.letter} {before.percent(prize, door)}% → {after.percent(prize, door)}%"
}

const street_figures: List<(Prize, Door)> =
  Prize.all.flat_map(prize => Door.all.map(door => (prize, door)))

// Which of the street odds to report. It's cake at the mover's door, or for a wait or an answer,
// cake wherever it moved most. If that stood still, it's whichever of the others moved most.
fn news(before: Odds, after: Odds, movers_door: Door?) -> (Prize, Door)? {
  claim (result is none) == every prize: Prize {
    every door: Door { after.percent(prize, door) == before.percent(prize, door) }
  }

  nearest = movers_door
    else Door.all.max_by(door => shift(before, after, :cake, door))
    else panic("no doors")
  if shift(before, after, :cake, nearest) > 0 { return (:cake, nearest) }

  street_figures
    .filter(((prize, door)) => shift(before, after, prize, door) > 0)
    .max_by(((prize, door)) => shift(before, after, prize, door))
}

// By how many points one of the street odds changed, up or down.
fn shift(before: Odds, after: Odds, prize: Prize, door: Door) -> Int {
  (after.percent(prize, door) - before.percent(prize, door)).abs()
}
