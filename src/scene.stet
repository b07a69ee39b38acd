// The picture of the street, which fills rows 1 to 13 of the stage.
import extra/tui { Frame, Style }
import ./doors { Door, Prize, payout }
import ./lines { Lines }
import ./odds { Odds }
import ./paint { dim, plain }
import ./people { Person, head_count }
import ./street { Street }

const odds_column = 13
const line_column = 30
const place_width = 5
const side_column = 61

// A door that's still shut has no prize.
table door_picture(prize: Prize?) -> [Str; 3] {
  none           => ["╭─────────╮", "│▒▒▒ ? ▒▒▒│", "│▒▒▒▒▒▒▒o▒│"]
  some(:cake)    => ["╭─ CAKE! ─╮", "│  i i i  │", "│ ▟█████▙ │"]
  some(:tax)     => ["╭── TAX ──╮", "│  (o_o)  │", "│ PAY  UP │"]
  some(:nothing) => ["╭ NOTHING ╮", "│         │", "│      .  │"]
}

// `opened` is what's behind the doors that are open so far, starting from A.
pub fn draw(edit frame: Frame, lines: Lines, odds: Odds, opened: [Prize]) {
  frame.put(odds_column, 1, "Street odds", dim)
  frame.put(
    line_column,
    1,
    if opened.size < Door.all.size { "Each place pays, if it's cake" } else { "Each place pays" },
    dim,
  )
  for at, door in Door.all {
    top = 2 + 4 * at
    draw_door(edit frame, top, door, opened.get(at))
    draw_odds(edit frame, top, door, odds)
    draw_pavement(edit frame, top + 3, opened.get(at))
  }

  if Person.all.any(person => lines.door_of(person) is none) {
    frame.put(side_column + 2, 9, "Just looking", dim)
  }

  for person in Person.all { draw_figure(edit frame, lines, person) }
}

fn draw_door(edit frame: Frame, top: Int, door: Door, prize: Prize?) {
  style = Style {
    color: if prize is some(seen) { paint.prize_color(seen) } else { :numbered(137) },
  }

  for row, text in door_picture(prize) { frame.put(1, top + row, text, style) }
  frame.put(1, top + 3, "┴───   ───┴", style)
  frame.put(6, top + 3, door.letter, paint.bold)
}

fn draw_odds(edit frame: Frame, top: Int, door: Door, odds: Odds) {
  for row, prize in Prize.all {
    percent = odds.percent(prize, door)
    label = if prize is :nothing { "none" } else { prize.name }
    text = label.pad_end(12) + "{percent}%".pad_start(4)
    frame.put(odds_column, top + row, text, if prize is :cake { plain } else { dim })

    half_cells = (percent * 14 + 50) / 100
    bar = "━".repeat(half_cells / 2) + "╸".repeat(half_cells % 2)
    frame.put(odds_column + 5, top + row, bar, Style { color: paint.prize_color(prize) })
  }
}

fn draw_pavement(edit frame: Frame, row: Int, prize: Prize?) {
  frame.put(12, row, "─".repeat(48), dim)
  for place in 0..head_count {
    coins = payout(prize else :cake, place)
    style = if prize is none { dim } else { paint.gain_style(coins) }
    text = paint.signed(coins)
    frame.put(line_column + place * place_width + 2 - text.size / 2, row, text, style)
  }
}

// The column and row of a person's name, in their line or among those who are just looking.
fn position_of(lines: Lines, person: Person) -> (Int, Int) {
  if lines.door_of(person) is some(door) and lines.place_of(person) is some(place) {
    return (line_column + 1 + place * place_width, 2 + 4 * Int(door))
  }

  at = Person.all[..Int(person)].count(other => lines.door_of(other) is none)
  (side_column + 2 + at % 3 * 6, 10 + at / 3 * 2)
}

fn draw_figure(edit frame: Frame, lines: Lines, person: Person) {
  (column, top) = position_of(lines, person)
  paint.name(edit frame, column, top, person)
  if lines.door_of(person) is none {
    return frame.put(column, top + 1, "<o ", paint.person_style(person))
  }

  frame.put(column, top + 1, " o ", paint.person_style(person))
  frame.put(column, top + 2, `/█\`, paint.person_style(person))
}

pub const face_up_mark = "■"

// Puts a mark beside a person's head for each card that they have face up.
pub fn mark_face_up(edit frame: Frame, public: Street) {
  for person in Person.all {
    (column, top) = position_of(public.lines, person)
    frame.put(column + 2, top + 1, face_up_mark.repeat(public.shown_by(person).size), paint.bold)
  }
}

// Lists everyone in today's order. `purses` is what they had at the start of the day.
pub fn draw_roster(edit frame: Frame, lines: Lines, purses: [Int], marked: Person?) {
  frame.put(side_column + 2, 1, "Turns       Coins", dim)
  for turn in 0..head_count {
    person = lines.mover_on(turn)
    row = 2 + turn
    if marked == some(person) { frame.put(side_column, row, ">", paint.bold) }
    paint.name(edit frame, side_column + 2, row, person)
    frame.put(side_column + 7, row, person.nature, dim)
    coins = purses[Int(person)] - lines.fees_of(person)
    frame.put(side_column + 16, row, "{coins}".pad_start(3), plain)
  }
}
