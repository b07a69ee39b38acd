// The rules as README.md and NOTES.md state them, for tests to compare the game with.
//
// It takes only types from the game. If it called the game's functions or read its numbers, a slip
// there would be here too.
import ./clues { Card }
import ./doors { Layout }

pub fn stated_copies(card: Card, layout: Layout) -> Int {
  match card {
    :gossip => 5
    :sign(prize, door) => if layout.behind(door) == prize { 3 } else { 1 }
  }
}
