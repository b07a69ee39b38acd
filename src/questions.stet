// What's public about a question, and why the player may be refused one.
import ./clues { Card }
import ./lines { Lines }
import ./odds { Odds }
import ./people { Person }

// How many free questions the player gets.
pub const questions_per_week = 6

// The town asks about a line of at least this many people.
pub const long_line = 3

// The public record of a question, and of the cards that were shown in answer.
pub data Question {
  answerer: Person,
  cards: List<Card>,
  is_caught_bluffing: Bool,
  fee: Int,
  lines: Lines,  // With that fee paid.
  odds_before: Odds,
  odds_after: Odds,
}

// People ask on their own turn, before they move.
pub fn Question.asker(self) -> Person { @lines.mover() }

pub type Refusal = already_asked | all_face_up | no_coin_to_spare
