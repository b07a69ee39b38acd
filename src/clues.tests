import ./model { stated_copies }

test "the mix for each layout is exactly the stated one" {
  layout = each(Layout.all)
  mix = List.filled_by(mix_size, position => card_at(layout, position))
  for card in all_cards {
    expect mix.count(other => other == card) == stated_copies(card, layout)
  }
}

test "every hand is listed once" (hand: Hand) {
  expect all_hands.count(other => other == hand) == 1
}

test "both cards are dealt as often as the mix says, and independently" {
  layout = Layout.tax_nothing_cake
  var rng = random.new(1), dealt = Map<Hand, Int>()
  for _ in 0..40_000 { dealt.increment(deal(layout, edit rng)) }

  expect dealt.size == 100
  for hand, count in dealt {
    expected = 100 * stated_copies(hand.first, layout) * stated_copies(hand.second, layout)
    expect (count - expected).abs() <= 4 * expected.isqrt()  // Four standard deviations.
  }
}
