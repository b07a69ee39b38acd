// Helpers for tests that read a screen, and compare it with the model.
import extra/tui { Frame }
import ./clues { Card }
import ./doors { Door, Layout, Prize }
import ./model { Town }
import ./people { Person }

pub type Screen { rows: List<List<Char>> }

pub fn Screen.of(draw: fn(edit Frame)) -> Screen {
  var frame = Frame.new((80, 24))
  draw(edit frame)
  Screen { rows: frame.text().lines().map(line => line.pad_end(80).char_list()) }
}

// The text in these columns of a row, with single spaces between its words.
pub fn Screen.at(self, row: Int, from: Int = 0, to: Int = 80) -> Text {
  var text = ""
  for char in @rows[row][from..to] { text.push_char(char) }
  text.words().list().join(" ")
}

pub fn signed(coins: Int) -> Text {
  if coins > 0 { "+{coins}" } else { "{coins}" }
}

pub fn card_name(card: Card) -> Text {
  if card is :sign(prize, door) { "{prize.name} at {door.letter}" } else { "gossip" }
}

pub fn percent(weights: [Int], prize: Prize, door: Door) -> Text {
  part =
    Layout.all.sum(layout => if layout.behind(door) == prize { weights[Int(layout)] } else { 0 })
  tenths = 1000 * i128(part) / i128(weights.sum())
  "{(tenths + 5) / 10}%"
}

// Checks the odds, the lines and everyone's coins. `purses` is what they had that morning.
pub fn Screen.expect_street(self, town: Town, purses: [Int]) {
  for door in Door.all {
    top = 2 + 4 * Int(door)
    for at, prize in Prize.all {
      expect @at(top + at, 25, 29) == percent(town.weights(), prize, door)
    }

    expect @at(top, 30, 60) == town.queues[Int(door)].map(person => person.title).join(" ")
  }

  for at in 0..6 {
    person = Person.all[(Int(town.opener) + at) % 6]
    expect @at(2 + at, 63, 67) == person.title
    expect @at(2 + at, 76, 80) == "{purses[Int(person)] - town.paid[Int(person)]}"
  }
}

// Checks that these cards are face up, and no others.
pub fn Screen.expect_cards(self, cards: [Card]) {
  for slot in 0..2 {
    name = if cards.get(slot) is some(card) { card_name(card).upper_ascii() } else { "" }
    expect @at(17, 2 + 18 * slot, 18 + 18 * slot) == name
  }
}
