// How clue cards look.
import extra/tui { Frame, Style }
import ./clues { Card, second_card_round }
import ./doors { Layout }
import ./paint { dim, plain }

table flavor(card: Card) -> [Str; 2] {
  :sign(:cake, :a)    => ["A warm smell", "of baking."]
  :sign(:cake, :b)    => ["Icing on the", "door handle."]
  :sign(:cake, :c)    => ["A trail of", "happy ants."]
  :sign(:tax, :a)     => ["The thud of a", "rubber stamp."]
  :sign(:tax, :b)     => ["Form 27b, left", "on the step."]
  :sign(:tax, :c)     => ["Quiet sobbing,", "in triplicate."]
  :sign(:nothing, :a) => ["Your knock is", "still echoing."]
  :sign(:nothing, :b) => ["Cobwebs over", "the keyhole."]
  :sign(:nothing, :c) => ["Last year's", "mail, unread."]
  :gossip             => ["Nice weather", "for a queue."]
}

pub fn label(card: Card) -> Text {
  match card {
    :sign(prize, door) => "{prize.name} at {door.letter}"
    :gossip => "gossip"
  }
}

pub fn marked_label(card: Card, layout: Layout) -> Text {
  if card is :gossip { return label(card) }
  "{if card.is_true(layout) { "✓" } else { "✗" }} {label(card)}"
}

pub fn style(card: Card) -> Style {
  if card is :sign(prize, _) { Style { color: paint.prize_color(prize) } } else { plain }
}

// Draws a hand below the street, with a space for a card that hasn't come yet.
pub fn draw_hand(edit frame: Frame, heading: Str, cards: [Card]) {
  frame.put(1, 15, heading, dim)
  for slot in 0..2 {
    left = 1 + 18 * slot
    if cards.get(slot) is some(card) {
      draw_border(edit frame, left, style(card))
      frame.put(left + 2, 17, label(card).upper_ascii(), Style { ..style(card), bold: true })
      for row, text in flavor(card) { frame.put(left + 2, 19 + row, text, Style { italic: true }) }
    } else {
      draw_border(edit frame, left, dim)
      frame.put(left + 2, 18, "One more comes", dim)
      frame.put(left + 2, 19, "in round {second_card_round + 1}.", dim)
    }
  }
}

// Marks each sign in a hand that's been drawn as true or false.
pub fn stamp_hand(edit frame: Frame, cards: [Card], layout: Layout) {
  for slot, card in cards {
    if card is :gossip { continue }
    frame.put(
      3 + 18 * slot,
      18,
      if card.is_true(layout) { "✓ true" } else { "✗ false" },
      paint.bold,
    )
  }
}

fn draw_border(edit frame: Frame, left: Int, border: Style) {
  frame.put(left, 16, "╭────────────────╮", border)
  for row in 17..21 { frame.put(left, row, "│                │", border) }
  frame.put(left, 21, "╰────────────────╯", border)
}
