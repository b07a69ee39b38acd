// The replay, a move or a question at a time with the cards face up, and the verdicts that end it.
import extra/tui { Color, Frame, Style }
import ./captions { answer_lesson, day_title, deed, lesson, question_deed }
import ./card_art
import ./day { Turn }
import ./doors { Door }
import ./lines { Lines }
import ./odds { Odds }
import ./paint { bold, dim, plain }
import ./panel
import ./people { Person }
import ./replay { Replay, Verdict }
import ./scene
import ./week { Week }

// The parts of a step's panel. Its top row says who did what, beside the verdict or the fee.
const reason_row = panel.top + 1
const own_cards_row = panel.top + 3
const crowd_row = panel.top + 4
const lesson_row = panel.top + 5
const figure_column = panel.left + 27
const badge_column = panel.left + 30

table Group | heading: Str {
  cards     | "Went by their own cards"
  crowd     | "Followed other people"
  neither   | "Neither"
}

data Wording { group: Group, badge: Text, color: Color, meaning: Text }

fn Wording.new(group: Group, badge: Str, color: Color, meaning: Str) -> Wording {
  Wording { group, badge, color, meaning }
}

fn wording(verdict: Verdict) -> Wording {
  match verdict {
    :knew => Wording(:cards, "KNEW", :green, "A true clue pointed that way.")
    :fluke => Wording(:cards, "FLUKE", :cyan, "A false clue pointed the right way.")
    :misled => Wording(:cards, "MISLED", :red, "A false clue pointed the wrong way.")
    :hunch => Wording(:cards, "HUNCH", :cyan, "The cards only narrowed it to two doors.")
    :heard => Wording(:crowd, "HEARD", :blue, "Someone's face-up cards pointed that way.")
    :followed => Wording(:crowd, "FOLLOWED", :yellow, "Other people's moves pointed that way.")
    :guessed => Wording(:neither, "GUESSED", :magenta, "Neither cards nor crowd pointed there.")
    :gave_up => Wording(:neither, "GAVE UP", :usual, "Neither cards nor crowd were against it.")
    :waited => Wording(:neither, "WAITED", :usual, "Watching is free.")
  }
}

fn draw_badge(edit frame: Frame, column: Int, row: Int, verdict: Verdict) {
  words = wording(verdict)
  frame.put(column, row, " {words.badge} ".pad_end(10), Style {
    color: words.color,
    reverse: true,
    bold: true,
  })
}

fn replay_of(game: Week) -> Replay {
  Replay.of(game.today) else panic("only a finished day is replayed")
}

pub fn draw_step(edit frame: Frame, game: Week, step: Size) {
  story = replay_of(game)
  match game.today.steps()[step] {
    :move(turn) => {
      title = "Replay, move {turn.lines_after.turn} of {story.turns.size}"
      paint.title_bar(edit frame, day_title(game), title)
      draw_street(edit frame, story, turn.lines_after, turn.odds_after)
      scene.draw_roster(edit frame, turn.lines_after, game.purses, turn.mover())
      draw_cards(edit frame, story, turn.mover(), turn.lines_before.round())
      draw_reasons(edit frame, story, turn)
    }
    :question(question) => {
      paint.title_bar(edit frame, day_title(game), "Replay, a question")
      draw_street(edit frame, story, question.lines, question.odds_after)
      scene.draw_roster(edit frame, question.lines, game.purses, question.asker())
      draw_cards(edit frame, story, question.answerer, question.lines.round())
      draw_event(edit frame, question.asker(), question_deed(question), answer_lesson(question))
      if question.fee > 0 {
        frame.put(badge_column, panel.top, "paid {paint.price(question.fee)}", plain)
      }

      frame.put(panel.left, reason_row, "These cards were shown to everyone.", plain)
    }
  }

  paint.keys(edit frame, [("Space →", "next step"), ("←", "back"), ("s", "skip to who knew")])
}

fn draw_street(edit frame: Frame, story: Replay, queues: Lines, street_odds: Odds) {
  scene.draw(
    edit frame,
    queues,
    street_odds,
    Door.all.map(door => story.secrets.layout.behind(door)),
  )
}

fn draw_cards(edit frame: Frame, story: Replay, holder: Person, round: Int) {
  cards = story.secrets.hands[Int(holder)].cards_in(round)
  card_art.draw_hand(edit frame, "{possessive(holder)} cards in round {round + 1}", cards)
  card_art.stamp_hand(edit frame, cards, story.secrets.layout)
}

fn draw_event(edit frame: Frame, person: Person, action: Str, told: Str) {
  paint.name(edit frame, panel.left, panel.top, person)
  frame.put(panel.left + person.title.size + 1, panel.top, action, bold)
  frame.put(panel.left, lesson_row, "Street learned", dim)
  frame.put(panel.lesson_column, lesson_row, told, plain)
}

fn possessive(person: Person) -> Text {
  if person is :you { "Your" } else { "{person.title}'s" }
}

fn draw_reasons(edit frame: Frame, story: Replay, turn: Turn) {
  verdict = story.verdict(turn)
  draw_event(edit frame, turn.mover(), deed(turn), lesson(turn))
  draw_badge(edit frame, badge_column, panel.top, verdict)
  frame.put(panel.left, reason_row, wording(verdict).meaning, plain)
  if turn.door() is some(door) {
    draw_chance(edit frame, own_cards_row, "Own cards said", story.own_odds(turn), door)
    draw_chance(edit frame, crowd_row, "Others' moves and answers", turn.crowd, door)
  }
}

fn draw_chance(edit frame: Frame, row: Int, source: Str, told: Odds, door: Door) {
  frame.put(panel.left, row, source, dim)
  frame.put(figure_column, row, "cake at {door.letter} {told.percent(:cake, door)}%", plain)
}

pub fn draw_verdicts(edit frame: Frame, game: Week) {
  story = replay_of(game)
  paint.title_bar(edit frame, day_title(game), "Who knew?")
  for at, door in Door.all {
    prize = story.secrets.layout.behind(door)
    frame.put(2, 2 + at, "{door.letter}: {prize.name}".upper_ascii(), Style {
      color: paint.prize_color(prize),
      bold: true,
    })

    frame.put(14, 2 + at, origin_story(story, door), plain)
  }

  frame.put(40, 6, "First card      Second card      Coins", dim)
  var row = 6
  for group in Group.all {
    members = Person.all.filter(person => wording(story.verdict_on(person)).group == group)
    if members.is_empty() { continue }
    frame.put(2, row, group.heading, bold)
    for person in members.sorted_by(member => Int(story.verdict_on(member))) {
      row += 1
      draw_person(edit frame, row, story, person)
    }

    row += 2
  }

  frame.put(2, 20, "Each person is judged by the move that put them where they ended up.", dim)
  frame.put(2, 21, "✓ true card   ✗ false card   (in brackets) came after that move", dim)
  is_last_day = game.days_settled + 1 == week.day_count
  paint.keys(edit frame, [
    ("Enter", if is_last_day { "final standings" } else { "next day" }),
    ("r", "replay again"),
  ])
}

fn draw_person(edit frame: Frame, row: Int, story: Replay, person: Person) {
  hand = story.secrets.hands[Int(person)]
  layout = story.secrets.layout
  draw_badge(edit frame, 2, row, story.verdict_on(person))
  paint.name(edit frame, 14, row, person)

  var cards_seen = 2
  if story.deciding_turn(person) is some(turn) {
    round = turn.lines_before.round()
    cards_seen = hand.cards_in(round).size
    frame.put(19, row, "{deed(turn)}, round {round + 1}", plain)
  } else {
    frame.put(19, row, "never joined", plain)
  }

  for slot, card in [hand.first, hand.second] {
    text = card_art.marked_label(card, layout)
    if slot < cards_seen {
      frame.put(40 + 16 * slot, row, text, card_art.style(card))
    } else {
      frame.put(39 + 16 * slot, row, "({text})", dim)
    }
  }

  coins = story.ending.winnings(person, layout)
  frame.put(74, row, paint.signed(coins).pad_start(4), paint.gain_style(coins))
}

fn origin_story(story: Replay, door: Door) -> Text {
  origin = story.origin(door) else return "Nobody was there when it opened."
  cause = match origin.verdict {
    :knew => "good clue"
    :fluke => "fluke"
    :misled => "false clue"
    :hunch => "hunch"
    :heard => "tip-off"
    :followed => "read of the street"
    :guessed => "wild guess"
    :gave_up | :waited => panic("a line begins with a join")
  }

  whose = if origin.founder is :you { "your" } else { possessive(origin.founder) }
  ending = if origin.followers == 0 { "" } else { ", and {origin.followers} followed" }
  "The line began with {whose} {cause}{ending}."
}
