// Asking, as the player meets it: the t list, the town's question, and questions that are bought.
import ./clues
import ./day
import ./people { Person }
import ./playing
import ./reading
import ./sitting { Sitting, enter, escape, expect_all, left_arrow, one_beat }

// The coins beside the player's name, in the list of turns.
fn Sitting.coins(edit self) -> Int {
  screen = @screen()
  row = [2, 3, 4, 5, 6, 7].first_where(one => screen.at(one, 63, 67) == "You")
    else panic("the player is listed")
  screen.at(row, 76).to_int() else panic("a purse is a number")
}

// Each step of the day's replay, with the player's coins there. It's the same going back.
fn Sitting.replay_steps(edit self) -> List<(Text, Int)> {
  var steps = List<(Text, Int)>(), screen = @type_in(enter)
  while not screen.contains("Who knew?") {
    steps.push((screen, @coins()))
    screen = @type_in(" ")
  }

  for step in reverse steps { expect @type_in(left_arrow) == step.0 }
  steps
}

// My own questions.

test "the list opens only on my turn, and an initial asks only there" {
  var sitting = Sitting.new(50)
  expect sitting.text() == sitting.type_in("td")
  expect sitting.on_turn("") == sitting.type_in("defgi")
}

test "move keys do nothing in the list, and Escape or t closes it" {
  var sitting = Sitting.new(50)
  before = sitting.on_turn("")
  list = sitting.type_in("t")
  expect list.contains("Face-up cards") and sitting.type_in("abc123hlwy {enter}") == list

  // Closing the rules, or the question about quitting, comes back to it.
  expect sitting.type_in("?{enter}") == list and sitting.type_in("qn") == list
  expect sitting.type_in(each(escape, "t")) == before
}

test "each initial asks its person, whose card is then the only new one on the list" {
  (key, person) = each(
    ("d", Person.dot),
    ("e", Person.ezra),
    ("f", Person.flo),
    ("g", Person.gus),
    ("i", Person.ivy),
  )
  var hands = playing.gossip_hands
  for seat in 0..6 { hands[seat].first = clues.all_cards[seat] }
  var sitting = Sitting.dealt(day.Secrets { layout: :cake_nothing_tax, hands }, :you)
  _ = sitting.type_in("t{key}t")
  screen = sitting.screen()
  for seat, label in ["You", "d Dot", "e Ezra", "f Flo", "g Gus", "i Ivy"] {
    card = if seat == Int(person) { reading.card_name(hands[seat].first) } else { "-" }
    expect screen.at(16 + seat, 38) == "{label} {card}"
  }
}

test "I may ask once a turn, about a card that's face down, and then I still move" {
  var sitting = Sitting.new(50)
  expect_all(sitting.on_turn(""), ["Questions left: 6", "t ask"])
  expect_all(sitting.type_in("td"), [
    `Dot shows "gossip".`,
    "You  asked Dot  cake at B 29% → 23%",
    "Questions left: 5",
    "> You            60",
    "Your turn.",
  ])
  expect_all(sitting.type_in("tg"), ["already asked this turn", "Questions left: 5"])
  _ = sitting.type_in("w")
  expect sitting.hurry().contains("Dot  moved to C no evidence: any clue fits")

  expect_all(sitting.on_turn("td"), ["Dot's cards so far are all face up", "Questions left: 5"])
  expect_all(sitting.type_in("tg"), [
    `Gus shows "tax at B".`,
    "You  asked Gus  cake at C 47% → 38%",
  ])
  expect sitting.type_in("w").contains("You  waited     no evidence: just a whim")
}

test "a week of asking, from Monday's verdicts to my last free question" {
  var sitting = Sitting.new(50)
  for keys in ["tdw", "tgw"] { _ = sitting.on_turn(keys) }
  expect_all(sitting.hurry(5), [
    `Dot shows "gossip" and "gossip".`,
    "Ivy  asked Dot  cake at A 74% → 68%",
  ])
  expect_all(sitting.on_turn("te"), [
    `Ezra shows "nothing at B" and "cake at A".`,
    "You  asked Ezra cake at A 48% → 69%",
  ])
  _ = sitting.play_day("ah")
  verdicts = sitting.skip_to_verdicts()
  for (start, coins) in [
    ("HEARD      Dot", "+12"),
    ("KNEW       Ezra", "+10"),
    ("FOLLOWED   Flo", "+7"),
    ("FLUKE      Gus", "+2"),
    ("KNEW       You", "+2"),
    ("HEARD      Ivy  left C", "-1"),
  ] {
    expect verdicts.lines()
      .any(row => row.trim().starts_with(start) and row.trim().ends_with(coins))
  }

  expect verdicts.lines()[2].contains(", and 1 followed.")

  tuesday = sitting.type_in(enter)
  expect tuesday.contains("Questions left: 3") and not tuesday.contains("■")
  expect sitting.on_turn("tiw").contains("You  asked Ivy  cake at A 20% → 38%")
  expect_all(sitting.on_turn("td"), [`Dot shows "cake at C".`, "You  asked Dot  nothing new"])
  _ = sitting.type_in("w")
  expect sitting.on_turn("tfw").contains("You  asked Flo  cake at C 51% → 64%")

  _ = sitting.on_turn("t")
  list = sitting.screen()
  expect list.at(17, 38) == "d Dot cake at C"
  expect list.at(19, 38) == "f Flo cake at B nothing at A"
  expect list.at(21, 38) == "i Ivy cake at A"
}

// The town's question.

test "the town's question takes its own beat, and catches my bluff" {
  var sitting = Sitting.on_morning_of("Saturday", seed: 1)
  _ = sitting.on_turn("a")
  before = sitting.hurry(2)
  expect before.lines()[2].contains("78%  You  Dot  Ezra") and before.contains("TAX AT A")

  asked = sitting.pass(one_beat)
  expect_all(asked, ["Flo  asked you  caught bluffing", `You show "tax at A".`, "Flo is thinking"])
  expect_all(asked.lines()[2], ["50%  You  Dot  Ezra", "You            59"])
  expect sitting.pass(one_beat / 2) == asked
  expect sitting.pass(one_beat / 2).contains("Flo  waited")

  expect sitting.on_turn("t").contains("You    tax at A")
  expect sitting.type_in("th").contains("You  held at A  no evidence: any clue fits")
  _ = sitting.play_day("hh")
  expect sitting.state.week.today.questions.size == 1
}

test "an honest answer to the town is nothing new, and costs me no question" {
  var sitting = Sitting.new(11)
  expect sitting.on_turn("a").contains("CAKE AT A")
  expect_all(sitting.on_turn(""), ["Round 2", "Flo  asked you  nothing new", "Questions left: 6"])
}

test "the town saves its question if the front person has nothing face down" {
  var quiet = Sitting.new(2), curious = Sitting.new(2)
  _ = quiet.on_turn("w")
  expect_all(quiet.on_turn(""), ["Round 2", "Gus  asked Ezra nothing new"])

  _ = curious.on_turn("tew")
  _ = curious.on_turn("w")
  expect curious.state.week.today.questions.map(question => question.asker()) == [:you]
  expect_all(curious.on_turn(""), ["Round 3", "Gus  asked Dot  cake at B 18% → 27%"])
}

// Bought questions.

test "a week of buying questions, once my six are gone" {
  var sitting = Sitting.new(50)
  for keys in ["tdw", "tgw", "tea"] { _ = sitting.on_turn(keys) }
  expect sitting.play_day("h").contains("With 2 in fees")
  expect not sitting.replay_steps().any(step => step.0.contains("paid"))
  _ = sitting.skip_to_next_day()
  expect sitting.coins() == 62

  // Tuesday.
  for keys in ["tiw", "tdw"] { _ = sitting.on_turn(keys) }
  expect_all(sitting.on_turn("t"), ["Questions left: 1", "line is for? Everyone will see"])
  expect sitting.type_in("f").contains("Questions: 1 coin") and sitting.coins() == 62
  _ = sitting.type_in("w")
  expect sitting.on_turn("t").contains("is for? It costs 1 coin. Everyone will see their cards.")
  expect sitting.type_in(escape).contains("Your last turn") and sitting.coins() == 62
  expect_all(sitting.type_in("te"), [
    `Ezra shows "nothing at A" and "gossip".`,
    "You  asked Ezra cake at B 18% → 24%",
    "> You            61",
    "Your last turn",
  ])
  expect sitting.play_day("w").contains("With 1 in fees, that's -1 today.")
  verdicts = sitting.skip_to_verdicts().lines().map(row => "{row.trim()}")
  expect verdicts.any(row => row.starts_with("WAITED     You") and row.ends_with(" -1"))
  expect verdicts.any(row => row.contains(" Ezra ") and row.ends_with("+14"))
  _ = sitting.type_in(enter)

  // Wednesday.
  expect_all(sitting.on_turn("td"), [`Dot shows "cake at A".`, "asked Dot  cake at A 20% → 43%"])
  expect sitting.coins() == 60
  expect sitting.type_in("te").contains("already asked this turn") and sitting.coins() == 60
  expect sitting.type_in("a").contains("You  joined A") and sitting.coins() == 59
  expect sitting.on_turn("").contains("Ivy  asked you") and sitting.coins() == 59
  expect sitting.type_in("td").contains("are all face up") and sitting.coins() == 59
  expect sitting.type_in("te").contains("asked Ezra cake at A 65% → 85%") and sitting.coins() == 58
  expect sitting.play_day("hhh").contains("With 6 in fees, that's +10 today.")

  steps = sitting.replay_steps()
  for at, (text, coins) in [("move 3 of", 61), ("You asked Dot", 60), ("move 4 of", 59)] {
    expect steps[2 + at].0.contains(text) and steps[2 + at].1 == coins
  }

  paid = steps.map(step => step.0).filter(screen => screen.contains("paid 1 coin"))
  expect paid.size == 2 and paid[0].contains("You asked Dot") and paid[1].contains("You asked Ezra")
  expect steps.any(step => step.0.contains("Ivy asked you"))
  _ = sitting.skip_to_next_day()

  for _ in 0..3 {
    _ = sitting.play_day("wwww")
    _ = sitting.skip_to_next_day()
  }

  expect_all(sitting.text(), [
    "Ivy   89 coins",
    "Dot   87 coins",
    "Gus   87 coins",
    "Ezra  86 coins",
    "Flo   78 coins",
    "You   71 coins",
  ])
  expect sitting.type_in("n").contains("Questions left: 6")
  expect sitting.on_turn("td").contains("Questions left: 5") and sitting.coins() == 60
}

test "a question isn't sold if the rest of the week could take that coin, until I've saved one" {
  var sitting = Sitting.new(50)
  for keys in ["tdc", "teh", "tfh", "tgh"] { _ = sitting.on_turn(keys) }
  expect sitting.play_day("").contains("and owe 6. With 4 in fees, that's -10 today.")
  _ = sitting.skip_to_next_day()
  for keys in ["tda", "teh"] { _ = sitting.on_turn(keys) }

  // Two more holds, today's tax and four more days like Monday would come to 48.
  refused = sitting.on_turn("tf")
  expect refused.contains(
    "You can't spare a coin: this week's fees and tax could take all you have."
  )
  expect not refused.contains("You  asked Flo") and sitting.coins() == 48

  _ = sitting.type_in("l")
  expect sitting.on_turn("tf").contains("You  asked Flo") and sitting.coins() == 47
  expect sitting.type_in("tg").contains("already asked this turn")
}
