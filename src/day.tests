import ./doors { Door }
import ./playing

test "whatever the player does, no townsperson's move is taken for a whim" (
  secrets: Secrets,
  opener: Person,
  wanted: [Move; 4],
) {
  var today = Day.new(secrets, opener)
  playing.play_out(edit today, wanted)
  expect today.revealed() == secrets
  expect today.turns.all(turn => turn.mover() is :you or turn.fit is not :no_hand)
}

test "the second card comes in the third round" (secrets: Secrets) {
  var today = Day.new(secrets, :you)
  for _ in 0..2 {
    expect today.your_cards() == [secrets.hands[0].first]
    today.play_yours(:wait)
    while today.is_towns_turn() { today.play_townsperson() }
  }

  expect today.your_cards() == [secrets.hands[0].first, secrets.hands[0].second]
}

// If followers were counted as fresh evidence, or the deal were crooked, the street would be surer
// than it has any right to be.
test "the street is right as often as it thinks, and some crowds are still wrong" {
  set_time_limit(120s)
  var rng = random.new(7), expected_percent = 0, right = 0, wrong_crowds = 0
  for number in 0..600 {
    secrets = Secrets.deal(edit rng)
    ending = playing.sensible_day(secrets, Person.all[number % 6]).street
    favorite = Door.all.max_by(door => ending.odds().weight(:cake, door)) else panic("no doors")
    expected_percent += ending.odds().percent(:cake, favorite)
    if secrets.layout.behind(favorite) is :cake {
      right += 1
    } else if ending.lines.length(favorite) >= 3 {
      wrong_crowds += 1
    }
  }

  expect (right - expected_percent / 100).abs() <= 33  // Three standard deviations.
  expect 60 <= wrong_crowds <= 200
}
