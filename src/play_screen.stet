// The street while the lines form, and as the doors open.
import extra/tui { Frame }
import ./captions { answer_lesson, day_title, deed, lesson, question_deed }
import ./card_art
import ./clues { second_card_round }
import ./day { Step }
import ./doors { Door, Prize, payout }
import ./lines { Lines, move_price, question_price, round_count }
import ./paint { dim, plain }
import ./panel
import ./people { Person }
import ./questions { Question }
import ./scene
import ./street { Street }
import ./week { Week }

pub fn draw_queuing(edit frame: Frame, game: Week, notice: Str) {
  queues = game.today.street.lines
  draw_day(edit frame, game, round_title(queues), [])
  draw_log(edit frame, game.today.steps())
  if game.today.is_towns_turn() {
    paint.status(edit frame, "{queues.mover().title} is thinking…")
    return paint.keys(edit frame, [("Space", "hurry up")])
  }

  paint.status(edit frame, if notice.is_empty() { prompt(queues) } else { "{notice}" })
  price = paint.price(move_price)
  if queues.door_of(:you) is some(current) {
    others = Door.all.filter(door => door != current).map(door => door.name).join(" ")
    paint.keys(edit frame, [
      ("h", "hold ({price})"),
      (others, "switch ({price})"),
      ("l", "leave"),
      ("t", "ask"),
    ])
  } else {
    paint.keys(edit frame, [
      ("a b c", "join a line ({price})"),
      ("w", "wait and watch"),
      ("t", "ask"),
    ])
  }
}

fn round_title(queues: Lines) -> Text { "Round {queues.round() + 1} of {round_count}" }

// The street, with the list of people to ask in place of the log.
pub fn draw_asking(edit frame: Frame, game: Week) {
  draw_day(edit frame, game, round_title(game.today.street.lines), [])
  draw_face_up(edit frame, game.today.street)
  cost = if game.today.questions_left > 0 { "" } else { " It costs {paint.price(question_price)}." }
  paint.status(edit frame, "Ask whom what this line is for?{cost} Everyone will see their cards.")
  paint.keys(edit frame, [("d e f g i", "ask that person"), ("Esc t", "close the list")])
}

fn draw_face_up(edit frame: Frame, public: Street) {
  frame.put(panel.left, panel.heading_row, "Ask      Face-up cards", dim)
  cards_column = panel.left + 9
  for at, person in Person.all {
    row = panel.top + at
    if person is not :you {
      frame.put(panel.left, row, person.name.first_bytes(1), paint.key_style)
    }

    paint.name(edit frame, panel.left + 2, row, person)
    if public.shown_by(person).is_empty() { frame.put(cards_column, row, "-", dim) }
    for slot, card in public.shown_by(person) {
      frame.put(cards_column + 15 * slot, row, card_art.label(card), card_art.style(card))
    }
  }
}

fn prompt(queues: Lines) -> Text {
  opening = if queues.round() == round_count - 1 {
    "Your last turn before the doors open!"
  } else if queues.round() == second_card_round {
    "Your turn, and everyone has a new card."
  } else {
    "Your turn."
  }

  if queues.door_of(:you) is some(door) and queues.place_of(:you) is some(place) {
    "{opening} You're {paint.ordinals[place]} in line {door.letter}."
  } else {
    "{opening} Which line is for cake?"
  }
}

pub fn draw_opening(edit frame: Frame, game: Week, open_count: Size) {
  layout = game.today.revealed()?.layout else panic("doors open only after the last move")
  draw_day(
    edit frame,
    game,
    "The doors open",
    Door.all[..open_count].map(door => layout.behind(door)),
  )
  draw_log(edit frame, game.today.steps())
  if Door.all.get(open_count) is some(next) {
    paint.status(edit frame, "A key turns in door {next.letter}…")
    return paint.keys(edit frame, [("Space", "hurry up")])
  }

  paint.status(edit frame, outcome(game.today.street.lines, layout))
  paint.keys(edit frame, [("Enter", "replay, with the cards face up")])
}

fn outcome(queues: Lines, layout: doors.Layout) -> Text {
  total = "With {queues.fees_of(:you)} in fees, that's {paint.signed(queues.winnings(:you, layout))} today."
  (some(door), some(place)) = (queues.door_of(:you), queues.place_of(:you))
    else return "You watched from across the street. {total}"

  coins = payout(layout.behind(door), place)
  match layout.behind(door) {
    :cake => "Free cake! Your slice is worth {coins}. {total}"
    :tax => "You queued for the tax office, and owe {-coins}. {total}"
    :nothing => "You queued for nothing at all. {total}"
  }
}

fn draw_day(edit frame: Frame, game: Week, title: Str, opened: [Prize]) {
  today = game.today
  queues = today.street.lines
  paint.title_bar(edit frame, day_title(game), title)
  scene.draw(edit frame, queues, today.street.odds(), opened)
  scene.draw_roster(
    edit frame,
    queues,
    game.purses,
    if today.is_over() { none } else { queues.mover() },
  )
  card_art.draw_hand(edit frame, "Your cards", today.your_cards())

  scene.mark_face_up(edit frame, today.street)
  if today.fresh_question() is some(question) {
    frame.put(1, 14, answer(question), paint.person_style(question.answerer))
  }

  if not today.questions.is_empty() { frame.put(47, 14, "{scene.face_up_mark} card face up", dim) }
  frame.put(63, 14, allowance(today.questions_left), plain)
}

fn allowance(questions_left: Size) -> Text {
  if questions_left > 0 {
    "Questions left: {questions_left}"
  } else {
    "Questions: {paint.price(question_price)}"
  }
}

fn answer(question: Question) -> Text {
  verb = if question.answerer is :you { "show" } else { "shows" }
  cards = question.cards.map(card => "\"{card_art.label(card)}\"").join(" and ")
  "{question.answerer.title} {verb} {cards}."
}

fn draw_log(edit frame: Frame, steps: [Step]) {
  frame.put(panel.left, panel.heading_row, "Latest moves    What they told the street", dim)
  for at, step in steps.last_items(panel.row_count) {
    (person, action, told, is_evidence) = match step {
      :move(turn) => (turn.mover(), deed(turn), lesson(turn), turn.fit is :some_hands)
      :question(asked) => (asked.asker(), question_deed(asked), answer_lesson(asked), true)
    }

    row = panel.top + at
    paint.name(edit frame, panel.left, row, person)
    frame.put(panel.left + 5, row, action, plain)
    frame.put(panel.lesson_column, row, told, if is_evidence { plain } else { dim })
  }
}

// While the lines form, the screen is the same whatever the doors, the townspeople's face-down
// cards and a card that hasn't come may be. Nothing calls this or the next two: they're here to be
// proved.
pub fn queuing_keeps_secrets(blank: Frame, one: Week, other: Week, notice: Str) -> ProofOnly<Bool> {
  proved require one.looks_like(other)

  claim result

  var first = copy blank, second = copy blank
  draw_queuing(edit first, one, notice)
  draw_queuing(edit second, other, notice)
  proof_only(identical(first, second))
}

// So is the list of people to ask.
pub fn asking_keeps_secrets(blank: Frame, one: Week, other: Week) -> ProofOnly<Bool> {
  proved require one.looks_like(other)

  claim result

  var first = copy blank, second = copy blank
  draw_asking(edit first, one)
  draw_asking(edit second, other)
  proof_only(identical(first, second))
}

// As the doors open, it adds only what's behind those that are open.
pub fn opening_keeps_secrets(
  blank: Frame,
  one: Week,
  other: Week,
  open_count: Size,
) -> ProofOnly<Bool> {
  proved require one.looks_like(other) and one.today.opens_like(other.today, open_count)

  claim result

  var first = copy blank, second = copy blank
  draw_opening(edit first, one, open_count)
  draw_opening(edit second, other, open_count)
  proof_only(identical(first, second))
}
