import random
import ./clues
import ./day
import ./doors
import ./lines { Move }
import ./model { Town }
import ./people { Person }
import ./reading
import ./sitting {
  Sitting, enter, escape, expect_all, left_arrow, one_beat, one_of_each_screen, right_arrow,
}

test "townspeople move by themselves, and then wait for the player" {
  var sitting = Sitting.new(1)
  expect sitting.text().contains("Dot is thinking")
  for moves_made in [1, 2, 3, 3, 4, 5, 5, 5] {  // On the fourth beat, Gus asks Dot.
    _ = sitting.pass(one_beat)
    expect sitting.state.week.today.turns.size == moves_made
  }

  expect sitting.hurry(3).contains("Your turn.")
  expect sitting.type_in(enter).contains("Your turn.")
}

test "a move that's out of turn or not allowed costs nothing" {
  var sitting = Sitting.new(1)
  _ = sitting.type_in("abw")
  expect sitting.on_turn("h").contains("You aren't in a line")
  _ = sitting.type_in("A")
  expect sitting.on_turn("w").contains("You're in line A")
  expect sitting.state.week.today.street.lines.fees_of(:you) == 1
}

test "each key makes its move, and the log says so" {
  var sitting = Sitting.new(1)
  for (key, deed) in [("2", "joined B"), ("h", "held at B"), ("c", "moved to C"), ("l", "left C")] {
    expect sitting.on_turn(key).contains("You  {deed}")
  }

  expect sitting.hurry(3).contains("With 3 in fees, that's -3 today.")
}

test "a line can be joined by its letter or its number" {
  (key, letter) = each(("a", "A"), ("1", "A"), ("b", "B"), ("2", "B"), ("c", "C"), ("3", "C"))
  var sitting = Sitting.new(1)
  expect sitting.on_turn(key).contains("You  joined {letter}")
}

test "the log says when a move is no evidence" {
  var sitting = Sitting.new(5)
  expect sitting.play_day("wbhh").contains("Ivy  held at B  no evidence: any clue fits")
  _ = sitting.skip_to_verdicts()
  expect sitting.type_in(left_arrow).contains("Street learned  no evidence: any clue fits")
}

test "a move that changes the odds only at other doors isn't called very little" {
  var sitting = Sitting.new(51)
  for key in ["w", "c"] { _ = sitting.on_turn(key) }
  before = sitting.on_turn("").lines().map(row => "{row}")
  after = sitting.type_in("l").lines().map(row => "{row}")
  expect before[6].contains("68%") and after[6].contains("50%")    // Cake at B.
  expect before[10].contains(" 8%") and after[10].contains(" 8%")  // Cake at C.
  expect after[21].contains("You  left C     tax at B 15% → 36%")
}

test "doors that are alike to the player are read alike" {
  joined = each(doors.Door.all)
  var sitting = Sitting.on_morning_of("Saturday", seed: 1)
  screen = sitting.type_in(joined.name)
  expect screen.contains("You  joined {joined.letter}   cake at {joined.letter} 33% → 47%")
  for at, door in doors.Door.all {
    expect screen.lines()[2 + 4 * at].contains(if door == joined { "47%" } else { "27%" })
  }
}

test "a leave isn't called a whim because of how an earlier tie was broken" {
  var sitting = Sitting.on_morning_of("Saturday", seed: 1)
  _ = sitting.on_turn("c")
  expect sitting.on_turn("l").contains("You  left C     cake at C 29% → 26%")
}

test "a join that's as good as any isn't called a whim" {
  // Every hand that fits this join has another move that's just as good.
  var sitting = Sitting.new(18)
  expect sitting.play_day("wwwc").contains("You  joined C   cake at C 15% → 25%")
}

test "the town's question can make a whim of a sensible move, and the other way around" {
  var late = Sitting.on_morning_of("Wednesday", seed: 24), early = Sitting.new(1)
  for _ in 0..3 { _ = late.on_turn("w") }
  expect late.on_turn("c").contains("You  joined C   no evidence: just a whim")
  expect early.on_turn("a").contains("You  joined A   cake at A 19% → 42%")
}

test "the player's move is no evidence if no hand fits it, or if every hand does" {
  var whimsical = Sitting.new(1), sensible = Sitting.new(10)
  screen = whimsical.on_turn("c")
  expect screen.contains("You  joined C   no evidence: just a whim")
  expect screen.lines()[10].contains("11%")  // Cake at C.
  expect sensible.on_turn("w").contains("You  waited     no evidence: any clue fits")
}

test "a townsperson's join says less at their lucky door than at another" {
  var lucky = Sitting.new(50), other = Sitting.new(53)
  expect lucky.hurry().contains("Dot  joined B   cake at B 33% → 40%")
  expect other.hurry().contains("Dot  joined C   cake at C 33% → 47%")
}

test "the screen shows nothing of the doors, or of a card that hasn't come" (
  secrets: day.Secrets,
  layout: doors.Layout,
  second: clues.Card,
) {
  var changed = day.Secrets { ..secrets, layout }
  for edit hand in changed.hands { hand.second = second }
  var one = Sitting.dealt(secrets, :dot), other = Sitting.dealt(changed, :dot)
  for key in ["a", ""] {
    while one.state.is_running() { expect one.hurry() == other.hurry() }
    expect one.type_in(key) == other.type_in(key)
  }
}

table key_for(move: Move) -> Char {
  :join(:a) => 'a'
  :join(:b) => 'b'
  :join(:c) => 'c'
  :hold     => 'h'
  :leave    => 'l'
  :wait     => 'w'
}

// Other doors, and other cards that would have led to the same moves and answers.
fn twin_of(secrets: day.Secrets, town: Town, edit rng: random.Rng) -> day.Secrets {
  var twin = day.Secrets.deal(edit rng)
  twin.hands[0].first = secrets.hands[0].first
  if town.round() >= 3 { twin.hands[0].second = secrets.hands[0].second }
  for seat in 1..6 {
    twin.hands[seat] = rng.choice(town.suspects[seat]) else panic("some hand fits")
  }

  twin
}

test "no character or color on the screen depends on a secret, until a door opens" {
  number = each(0..18)
  opener = Person.all[number % 6]
  var rng = random.new(number), town = Town.new(opener), keys = ""
  secrets = day.Secrets.deal(edit rng)
  loop {
    var one = Sitting.dealt(secrets, opener)
    var other = Sitting.dealt(twin_of(secrets, town, edit rng), opener, seed: 2)
    for key in keys.chars {
      one.state.press(:char(key))
      other.state.press(:char(key))
    }

    expect one.state.week.today.turns.size == town.turn
    expect one.frame().runs() == other.frame().runs()
    if town.turn == 24 { break }

    if town.due_to_answer() is some(person) {
      keys.push(' ')
      _ = town.answer(person, secrets.hands[Int(person)])
      continue
    }

    if town.mover() is :you {
      expect one.type_in("t") == other.type_in("t") and one.frame().runs() == other.frame().runs()
      if Person.all.get(1 + rng.below(10)) is some(person)
          and one.state.week.today.refusal(person) is none {
        keys.add("t{person.name.first_bytes(1)}")
        _ = town.answer(person, secrets.hands[Int(person)])
        continue
      }
    }

    move = if town.mover() is :you {
      rng.choice(town.options()) else panic("there's always a move")
    } else {
      town.choice(secrets.hands[Int(town.mover())])
    }

    keys.push_char(if town.mover() is :you { key_for(move) } else { ' ' })
    _ = town.play(move)
  }
}

table door_top(prize: doors.Prize) -> Str {
  :cake    => "CAKE!"
  :tax     => "─ TAX ─"
  :nothing => "NOTHING ╮"
}

test "the doors open one at a time, a beat apart, and the result comes last" {
  layout = each(doors.Layout.all)
  secrets = day.Secrets { layout, hands: [clues.Hand { first: :gossip, second: :gossip }; 6] }
  var sitting = Sitting.dealt(secrets, :dot)
  for key in ["a", "h", "h", "h"] { _ = sitting.on_turn(key) }
  for open_count in 0..=3 {
    // Enter can't skip to the replay while a door is shut.
    screen = sitting.type_in(if open_count < 3 { enter } else { "" })
    rows = screen.lines()
    for at, door in doors.Door.all {
      expect rows[2 + 4 * at].contains(door_top(layout.behind(door))) == (at < open_count)
      expect rows[3 + 4 * at].contains("▒ ? ▒") == (at >= open_count)
      if at >= open_count {
        expect rows[5 + 4 * at].contains("+16──+12──+9───+6───+4───+2")
      }
    }

    heading = if open_count < 3 { "Each place pays, if it's cake" } else { "Each place pays" }
    expect rows[1][30..60].trim() == heading
    expect screen.contains("in fees") == (open_count == 3)
    _ = sitting.pass(one_beat)
  }
}

test "the town waits while the player is asked about quitting" {
  var sitting = Sitting.new(1)
  _ = sitting.type_in("q")
  expect sitting.pass(1m).contains("Go home?") and sitting.state.week.today.turns.is_empty()
}

test "a stray q doesn't end the game, and its answer isn't a move" {
  var sitting = Sitting.new(1)
  expect sitting.on_turn("q").contains("Go home?")
  expect sitting.type_in("a").contains("Your turn.") and not sitting.session.has_quit()
  _ = sitting.type_in("qy")
  expect sitting.session.has_quit()
}

test "the game is paused in a window that's too small" (columns: u8, rows: u8) {
  var sitting = Sitting.new(1)
  sitting.session.resize((Int(columns), Int(rows)))
  _ = sitting.text()
  _ = sitting.hurry()
  expect sitting.state.week.today.turns.is_empty() == (columns < 80 or rows < 24)
}

test "with Caps Lock on, q still quits in a window that's too small" {
  var sitting = Sitting.new(1)
  sitting.session.resize((60, 20))
  expect sitting.text().contains("q to quit")
  _ = sitting.type_in("Q")
  expect sitting.session.has_quit()
}

// What's on the screen after these keys, and whether they ended the game.
fn response(state: App, size: (Int, Int), keys: Str) -> (Text, Bool) {
  var sitting = Sitting.of(state, size)
  screen = sitting.type_in(keys)
  (screen, sitting.session.has_quit())
}

test "Caps Lock changes nothing, on any screen" {
  size = each((80, 24), (79, 24), (80, 23))
  for state in one_of_each_screen() {
    for letter in "abcdefghijklmnopqrstuvwxyz".chars {
      expect response(state, size, "{letter}") == response(state, size, "{letter}".upper_ascii())
    }
  }
}

test "mashing keys gets through a whole week" (seed: Int) {
  var state = App.new(seed), rng = random.new(seed)
  keys: List<tui.Key> = "abchlwrsnq?tdefgi      ".char_list().map(char => tui.Key.char(char))
    + [:enter, :escape, :left, :right]
  while state.week.seed == seed {
    state.press(keys[rng.below(keys.size)])
    if rng.below(10) == 0 { _ = stage(state) }
  }
}

test "I may ask once a turn, about a card that's face down, and then I still move" {
  var sitting = Sitting.new(50)
  expect_all(sitting.on_turn(""), ["Questions left: 6", "t ask"])
  expect_all(sitting.type_in("td"), [
    `Dot shows "gossip".`,
    "You  asked Dot  cake at B 29% → 23%",
    "Questions left: 5",
    "> You            60",
    "Your turn.",
  ])
  expect_all(sitting.type_in("tg"), ["already asked this turn", "Questions left: 5"])
  _ = sitting.type_in("w")
  expect sitting.hurry().contains("Dot  moved to C no evidence: any clue fits")

  expect_all(sitting.on_turn("td"), ["Dot's cards so far are all face up", "Questions left: 5"])
  expect_all(sitting.type_in("tg"), [
    `Gus shows "tax at B".`,
    "You  asked Gus  cake at C 47% → 38%",
  ])
  expect sitting.type_in("w").contains("You  waited     no evidence: just a whim")
}

test "each initial asks its person, whose card is then the only new one on the list" {
  (key, person) = each(
    ("d", Person.dot),
    ("e", Person.ezra),
    ("f", Person.flo),
    ("g", Person.gus),
    ("i", Person.ivy),
  )
  var hands = [clues.Hand { first: :gossip, second: :gossip }; 6]
  for seat in 0..6 { hands[seat].first = clues.all_cards[seat] }
  var sitting = Sitting.dealt(day.Secrets { layout: :cake_nothing_tax, hands }, :you)
  _ = sitting.type_in("t{key}t")
  screen = sitting.screen()
  for seat, label in ["You", "d Dot", "e Ezra", "f Flo", "g Gus", "i Ivy"] {
    card = if seat == Int(person) { reading.card_name(hands[seat].first) } else { "-" }
    expect screen.at(16 + seat, 38) == "{label} {card}"
  }
}

test "move keys do nothing in the list, and Escape or t closes it" {
  var sitting = Sitting.new(50)
  before = sitting.on_turn("")
  list = sitting.type_in("t")
  expect list.contains("Face-up cards") and sitting.type_in("abc123hlwy {enter}") == list

  // Closing the rules, or the question about quitting, comes back to it.
  expect sitting.type_in("?{enter}") == list and sitting.type_in("qn") == list
  expect sitting.type_in(each(escape, "t")) == before
}

test "the list opens only on my turn, and an initial asks only there" {
  var sitting = Sitting.new(50)
  expect sitting.text() == sitting.type_in("td")
  expect sitting.on_turn("") == sitting.type_in("defgi")
}

test "the town's question takes its own beat, and catches my bluff" {
  var sitting = Sitting.on_morning_of("Saturday", seed: 1)
  _ = sitting.on_turn("a")
  before = sitting.hurry(2)
  expect before.lines()[2].contains("78%  You  Dot  Ezra") and before.contains("TAX AT A")

  asked = sitting.pass(one_beat)
  expect_all(asked, ["Flo  asked you  caught bluffing", `You show "tax at A".`, "Flo is thinking"])
  expect_all(asked.lines()[2], ["50%  You  Dot  Ezra", "You            59"])
  expect sitting.pass(one_beat / 2) == asked
  expect sitting.pass(one_beat / 2).contains("Flo  waited")

  expect sitting.on_turn("t").contains("You    tax at A")
  expect sitting.type_in("th").contains("You  held at A  no evidence: any clue fits")
  _ = sitting.play_day("hh")
  expect sitting.state.week.today.questions.size == 1
}

test "an honest answer to the town is nothing new, and costs me no question" {
  var sitting = Sitting.new(11)
  expect sitting.on_turn("a").contains("CAKE AT A")
  expect_all(sitting.on_turn(""), ["Round 2", "Flo  asked you  nothing new", "Questions left: 6"])
}

test "the town saves its question if the front person has nothing face down" {
  var quiet = Sitting.new(2), curious = Sitting.new(2)
  _ = quiet.on_turn("w")
  expect_all(quiet.on_turn(""), ["Round 2", "Gus  asked Ezra nothing new"])

  _ = curious.on_turn("tew")
  _ = curious.on_turn("w")
  expect curious.state.week.today.questions.map(question => question.asker()) == [:you]
  expect_all(curious.on_turn(""), ["Round 3", "Gus  asked Dot  cake at B 18% → 27%"])
}

test "a week of asking, from Monday's verdicts to my last free question" {
  var sitting = Sitting.new(50)
  for keys in ["tdw", "tgw"] { _ = sitting.on_turn(keys) }
  expect_all(sitting.hurry(5), [
    `Dot shows "gossip" and "gossip".`,
    "Ivy  asked Dot  cake at A 74% → 68%",
  ])
  expect_all(sitting.on_turn("te"), [
    `Ezra shows "nothing at B" and "cake at A".`,
    "You  asked Ezra cake at A 48% → 69%",
  ])
  _ = sitting.play_day("ah")
  verdicts = sitting.skip_to_verdicts()
  for (start, coins) in [
    ("HEARD      Dot", "+12"),
    ("KNEW       Ezra", "+10"),
    ("FOLLOWED   Flo", "+7"),
    ("FLUKE      Gus", "+2"),
    ("KNEW       You", "+2"),
    ("HEARD      Ivy  left C", "-1"),
  ] {
    expect verdicts.lines()
      .any(row => row.trim().starts_with(start) and row.trim().ends_with(coins))
  }

  expect verdicts.lines()[2].contains(", and 1 followed.")

  tuesday = sitting.type_in(enter)
  expect tuesday.contains("Questions left: 3") and not tuesday.contains("■")
  expect sitting.on_turn("tiw").contains("You  asked Ivy  cake at A 20% → 38%")
  expect_all(sitting.on_turn("td"), [`Dot shows "cake at C".`, "You  asked Dot  nothing new"])
  _ = sitting.type_in("w")
  expect sitting.on_turn("tfw").contains("You  asked Flo  cake at C 51% → 64%")

  _ = sitting.on_turn("t")
  list = sitting.screen()
  expect list.at(17, 38) == "d Dot cake at C"
  expect list.at(19, 38) == "f Flo cake at B nothing at A"
  expect list.at(21, 38) == "i Ivy cake at A"
}

// The coins beside the player's name, in the list of turns.
fn Sitting.coins(edit self) -> Int {
  screen = @screen()
  row = [2, 3, 4, 5, 6, 7].first_where(one => screen.at(one, 63, 67) == "You")
    else panic("the player is listed")
  screen.at(row, 76).to_int() else panic("a purse is a number")
}

// Each step of the day's replay, with the player's coins there. It's the same going back.
fn Sitting.replay_steps(edit self) -> List<(Text, Int)> {
  var steps = List<(Text, Int)>(), screen = @type_in(enter)
  while not screen.contains("Who knew?") {
    steps.push((screen, @coins()))
    screen = @type_in(" ")
  }

  for step in reverse steps { expect @type_in(left_arrow) == step.0 }
  steps
}

test "a week of buying questions, once my six are gone" {
  var sitting = Sitting.new(50)
  for keys in ["tdw", "tgw", "tea"] { _ = sitting.on_turn(keys) }
  expect sitting.play_day("h").contains("With 2 in fees")
  expect not sitting.replay_steps().any(step => step.0.contains("paid"))
  _ = sitting.skip_to_next_day()
  expect sitting.coins() == 62

  // Tuesday.
  for keys in ["tiw", "tdw"] { _ = sitting.on_turn(keys) }
  expect_all(sitting.on_turn("t"), ["Questions left: 1", "line is for? Everyone will see"])
  expect sitting.type_in("f").contains("Questions: 1 coin") and sitting.coins() == 62
  _ = sitting.type_in("w")
  expect sitting.on_turn("t").contains("is for? It costs 1 coin. Everyone will see their cards.")
  expect sitting.type_in(escape).contains("Your last turn") and sitting.coins() == 62
  expect_all(sitting.type_in("te"), [
    `Ezra shows "nothing at A" and "gossip".`,
    "You  asked Ezra cake at B 18% → 24%",
    "> You            61",
    "Your last turn",
  ])
  expect sitting.play_day("w").contains("With 1 in fees, that's -1 today.")
  verdicts = sitting.skip_to_verdicts().lines().map(row => "{row.trim()}")
  expect verdicts.any(row => row.starts_with("WAITED     You") and row.ends_with(" -1"))
  expect verdicts.any(row => row.contains(" Ezra ") and row.ends_with("+14"))
  _ = sitting.type_in(enter)

  // Wednesday.
  expect_all(sitting.on_turn("td"), [`Dot shows "cake at A".`, "asked Dot  cake at A 20% → 43%"])
  expect sitting.coins() == 60
  expect sitting.type_in("te").contains("already asked this turn") and sitting.coins() == 60
  expect sitting.type_in("a").contains("You  joined A") and sitting.coins() == 59
  expect sitting.on_turn("").contains("Ivy  asked you") and sitting.coins() == 59
  expect sitting.type_in("td").contains("are all face up") and sitting.coins() == 59
  expect sitting.type_in("te").contains("asked Ezra cake at A 65% → 85%") and sitting.coins() == 58
  expect sitting.play_day("hhh").contains("With 6 in fees, that's +10 today.")

  steps = sitting.replay_steps()
  for at, (text, coins) in [("move 3 of", 61), ("You asked Dot", 60), ("move 4 of", 59)] {
    expect steps[2 + at].0.contains(text) and steps[2 + at].1 == coins
  }

  paid = steps.map(step => step.0).filter(screen => screen.contains("paid 1 coin"))
  expect paid.size == 2 and paid[0].contains("You asked Dot") and paid[1].contains("You asked Ezra")
  expect steps.any(step => step.0.contains("Ivy asked you"))
  _ = sitting.skip_to_next_day()

  for _ in 0..3 {
    _ = sitting.play_day("wwww")
    _ = sitting.skip_to_next_day()
  }

  expect_all(sitting.text(), [
    "Ivy   89 coins",
    "Dot   87 coins",
    "Gus   87 coins",
    "Ezra  86 coins",
    "Flo   78 coins",
    "You   71 coins",
  ])
  expect sitting.type_in("n").contains("Questions left: 6")
  expect sitting.on_turn("td").contains("Questions left: 5") and sitting.coins() == 60
}

test "a question isn't sold if the rest of the week could take that coin, until I've saved one" {
  var sitting = Sitting.new(50)
  for keys in ["tdc", "teh", "tfh", "tgh"] { _ = sitting.on_turn(keys) }
  expect sitting.play_day("").contains("and owe 6. With 4 in fees, that's -10 today.")
  _ = sitting.skip_to_next_day()
  for keys in ["tda", "teh"] { _ = sitting.on_turn(keys) }

  // Two more holds, today's tax and four more days like Monday would come to 48.
  refused = sitting.on_turn("tf")
  expect refused.contains(
    "You can't spare a coin: this week's fees and tax could take all you have."
  )
  expect not refused.contains("You  asked Flo") and sitting.coins() == 48

  _ = sitting.type_in("l")
  expect sitting.on_turn("tf").contains("You  asked Flo") and sitting.coins() == 47
  expect sitting.type_in("tg").contains("already asked this turn")
}
