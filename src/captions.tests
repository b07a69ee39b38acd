// What the log says that a move told the street.
import ./sitting { Sitting, left_arrow }

test "the log says when a move is no evidence" {
  var sitting = Sitting.new(5)
  expect sitting.play_day("wbhh").contains("Ivy  held at B  no evidence: any clue fits")
  _ = sitting.skip_to_verdicts()
  expect sitting.type_in(left_arrow).contains("Street learned  no evidence: any clue fits")
}

test "the player's move is no evidence if no hand fits it, or if every hand does" {
  var whimsical = Sitting.new(1), sensible = Sitting.new(10)
  screen = whimsical.on_turn("c")
  expect screen.contains("You  joined C   no evidence: just a whim")
  expect screen.lines()[10].contains("11%")  // Cake at C.
  expect sensible.on_turn("w").contains("You  waited     no evidence: any clue fits")
}

test "a townsperson's join says less at their lucky door than at another" {
  var lucky = Sitting.new(50), other = Sitting.new(53)
  expect lucky.hurry().contains("Dot  joined B   cake at B 33% → 40%")
  expect other.hurry().contains("Dot  joined C   cake at C 33% → 47%")
}

test "a move that changes the odds only at other doors isn't called very little" {
  var sitting = Sitting.new(51)
  for key in ["w", "c"] { _ = sitting.on_turn(key) }
  before = sitting.on_turn("").lines().map(row => "{row}")
  after = sitting.type_in("l").lines().map(row => "{row}")
  expect before[6].contains("68%") and after[6].contains("50%")    // Cake at B.
  expect before[10].contains(" 8%") and after[10].contains(" 8%")  // Cake at C.
  expect after[21].contains("You  left C     tax at B 15% → 36%")
}

test "doors that are alike to the player are read alike" {
  joined = each(Door.all)
  var sitting = Sitting.on_morning_of("Saturday", seed: 1)
  screen = sitting.type_in(joined.name)
  expect screen.contains("You  joined {joined.letter}   cake at {joined.letter} 33% → 47%")
  for at, door in Door.all {
    expect screen.lines()[2 + 4 * at].contains(if door == joined { "47%" } else { "27%" })
  }
}

test "a leave isn't called a whim because of how an earlier tie was broken" {
  var sitting = Sitting.on_morning_of("Saturday", seed: 1)
  _ = sitting.on_turn("c")
  expect sitting.on_turn("l").contains("You  left C     cake at C 29% → 26%")
}

test "a join that's as good as any isn't called a whim" {
  // Every hand that fits this join has another move that's just as good.
  var sitting = Sitting.new(18)
  expect sitting.play_day("wwwc").contains("You  joined C   cake at C 15% → 25%")
}

test "the town's question can make a whim of a sensible move, and the other way around" {
  var late = Sitting.on_morning_of("Wednesday", seed: 24), early = Sitting.new(1)
  for _ in 0..3 { _ = late.on_turn("w") }
  expect late.on_turn("c").contains("You  joined C   no evidence: just a whim")
  expect early.on_turn("a").contains("You  joined A   cake at A 19% → 42%")
}
