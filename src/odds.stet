// How likely each layout is. The weights are whole numbers, so ties and "no change" are exact.
import ./clues { Card, Hand }
import ./doors { Door, Layout, Prize }

// There's a weight for each layout, and only their ratios matter. One person's evidence weighs at
// most 20 * 20, so the product for all six is under 2^52.
pub data Odds { weights: [Int; 6] }

pub const even = Odds { weights: [1; 6] }

// How many of the 400 ways to draw two cards from this layout's mix give one of these hands.
pub spec fn ways_to_deal(hands: [Hand], layout: Layout) -> Int {
  hands.sum(hand => hand.first.copies(layout) * hand.second.copies(layout))
}

// The odds given only that someone was dealt one of these hands.
pub fn Odds.from_hands(hands: [Hand]) -> Odds {
  claim every layout: Layout { result.weights[Int(layout)] == ways_to_deal(hands, layout) }

  var weights = [0; 6]
  for at, layout in Layout.all {
    weights[at] = hands.sum(hand => hand.first.copies(layout) * hand.second.copies(layout))
  }

  Odds { weights }
}

// The odds given only these cards of one hand. A card that hasn't come, or is face down, says as
// little as gossip.
pub fn Odds.from_cards(cards: [Card]) -> Odds {
  require cards.size <= 2

  Odds.from_hands([Hand { first: cards.get(0) else :gossip, second: cards.get(1) else :gossip }])
}

// Combines evidence about different people's hands, which are dealt independently.
pub fn Odds.times(self, other: Odds) -> Odds {
  claim every at in 0..6 { result.weights[at] == @weights[at] * other.weights[at] }

  var weights = @weights
  for at in 0..weights.size { weights[at] *= other.weights[at] }
  Odds { weights }
}

pub fn Odds.total(self) -> Int { @weights.sum() }

// The part of `total` in which this prize is behind this door.
pub fn Odds.weight(self, prize: Prize, door: Door) -> Int {
  Layout.all.sum(layout => if layout.behind(door) == prize { @weights[Int(layout)] } else { 0 })
}

// This is rounded, so it's for what the screens say, and not for choosing or reading a move.
pub fn Odds.percent(self, prize: Prize, door: Door) -> Int {
  require @total() > 0

  (200 * @weight(prize, door) + @total()) / (2 * @total())
}

// Rounding to a percentage can hide a lead, but never makes one.
pub proof fn rounding_makes_no_lead(part: Int, total: Int, other_part: Int, other_total: Int) {
  claim if total > 0
      and other_total > 0
      and (200 * part + total) / (2 * total)
        > (200 * other_part + other_total) / (2 * other_total) {
    part * other_total > other_part * total
  }
}

test "one sign is right three times in five, and gossip says nothing" {
  sign = Odds.from_cards([:sign(:cake, :a)])
  expect Door.all.map(door => sign.percent(:cake, door)) == [60, 20, 20]
  expect Door.all.map(door => sign.percent(:tax, door)) == [20, 40, 40]
  expect sign.times(sign).percent(:cake, :a) == 82
}

test "it says nothing that someone holds some hand or other" {
  expect Odds.from_hands(clues.all_hands) == Odds { weights: [400; 6] }
}
