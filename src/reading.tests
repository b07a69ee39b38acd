// Helpers for tests that read a screen, and compare it with the model.
import extra/tui { Frame }
import ./clues { Card }
import ./doors { Door, Layout, Prize }
import ./model { ModelStep, Town }
import ./people { Person }

pub type Screen { rows: List<List<Char>> }

pub fn Screen.of(draw: fn(edit Frame)) -> Screen {
  var frame = Frame.new((80, 24))
  draw(edit frame)
  Screen.from_frame(frame)
}

pub fn Screen.from_frame(frame: Frame) -> Screen {
  Screen { rows: frame.text().lines().map(line => line.pad_end(80).char_list()) }
}

// The text in these columns of a row, with single spaces between its words.
pub fn Screen.at(self, row: Int, from: Int = 0, to: Int = 80) -> Text {
  var text = ""
  for char in @rows[row][from..to] { text.push_char(char) }
  text.words().list().join(" ")
}

// All the words on the first or second card, counting from 0, as one line.
pub fn Screen.card_text(self, slot: Int) -> Text {
  rows = List.filled_by(4, row => @at(17 + row, 2 + 18 * slot, 18 + 18 * slot))
  rows.filter(row => not row.is_empty()).join(" ")
}

pub fn signed(coins: Int) -> Text {
  if coins > 0 { "+{coins}" } else { "{coins}" }
}

pub fn card_name(card: Card) -> Text {
  if card is :sign(prize, door) { "{prize.name} at {door.letter}" } else { "gossip" }
}

fn points(weights: [Int], prize: Prize, door: Door) -> Int {
  part =
    Layout.all.sum(layout => if layout.behind(door) == prize { weights[Int(layout)] } else { 0 })
  tenths = 1000 * i128(part) / i128(weights.sum())
  Int((tenths + 5) / 10)
}

pub fn percent(weights: [Int], prize: Prize, door: Door) -> Text {
  "{points(weights, prize, door)}%"
}

// One of the nine street odds that a move changed, in the log's words.
data Change { prize: Prize, door: Door, size: Int, words: Text }

fn changes(before: [Int], after: [Int]) -> List<Change> {
  Prize.all.flat_map(prize => Door.all.filter_map(door => {
    (from, to) = (points(before, prize, door), points(after, prize, door))
    if from == to { return none }
    words = "{prize.name} at {door.letter} {from}% → {to}%"
    Change { prize, door, size: (to - from).abs(), words }
  }))
}

// Checks what a screen says that the street learned from this step.
pub fn expect_lesson(said: Str, step: ModelStep) {
  changed = changes(step.before.weights(), step.after.weights())
  match step.event {
    :move(_, fit) => {
      expect (said == "no evidence: any clue fits") == (fit is :every_hand)
      expect (said == "no evidence: just a whim") == (fit is :no_hand)
      expect (said == "very little") == (fit is :some_hands and changed.is_empty())
      expect_figure(said, changed, step.movers_door())
    }
    :answer(_, is_caught) => {
      expect (said == "caught bluffing") == is_caught
      expect (said == "nothing new") == (not is_caught and changed.is_empty())
      if not is_caught { expect_figure(said, changed, none) }
    }
  }
}

// Cake at the mover's door comes first, or for a wait or an answer, cake anywhere.
fn expect_figure(said: Str, changed: [Change], queued: Door?) {
  if changed.is_empty() { return }
  cakes = changed.filter(one => one.prize is :cake and (queued is none or queued == one.door))
  news = if cakes.is_empty() { changed } else { cakes }
  expect news.any(one => one.words == said and news.all(other => other.size <= one.size))
}

// Checks the heading, the odds, the lines and everyone's coins. `purses` is what they had that
// morning.
pub fn Screen.expect_street(self, town: Town, purses: [Int]) {
  is_any_shut = Door.all.any(door => @at(3 + 4 * Int(door), 0, 12).contains("?"))
  expect @at(1, 30, 60)
    == if is_any_shut { "Each place pays, if it's cake" } else { "Each place pays" }

  for door in Door.all {
    top = 2 + 4 * Int(door)
    for at, prize in Prize.all {
      expect @at(top + at, 25, 29) == percent(town.weights(), prize, door)
    }

    expect @at(top, 30, 60) == town.queues[Int(door)].map(person => person.title).join(" ")
  }

  for at in 0..6 {
    person = Person.all[(Int(town.opener) + at) % 6]
    expect @at(2 + at, 63, 67) == person.title
    expect @at(2 + at, 76, 80) == "{purses[Int(person)] - town.paid[Int(person)]}"
  }
}

// Checks that these cards are face up, and no others.
pub fn Screen.expect_cards(self, cards: [Card]) {
  for slot in 0..2 {
    name = if cards.get(slot) is some(card) { card_name(card).upper_ascii() } else { "" }
    expect @at(17, 2 + 18 * slot, 18 + 18 * slot) == name
  }
}

// Checks that each person has a mark below their name for each of their face-up cards.
pub fn Screen.expect_marks(self, town: Town) {
  queuing = [2, 6, 10].flat_map(row => [31, 36, 41, 46, 51, 56].map(column => (row, column)))
  looking = [10, 12].flat_map(row => [63, 69, 75].map(column => (row, column)))
  spots = queuing + looking
  for person in Person.all {
    (row, column) = spots.first_where(spot => @at(spot.0, spot.1, spot.1 + 4) == person.title)
      else panic("everyone is on the street")
    expect @at(row + 1, column + 2, column + 5) == "■".repeat(town.face_up[Int(person)].size)
  }
}
