// The colors and small drawing helpers that the screens share.
import extra/tui { Color, Frame, Style }
import ./doors { Prize }
import ./people { Person }

// Every screen is laid out on a stage of this size.
pub const stage_columns = 80
pub const stage_rows = 24

pub const plain = Style {}
pub const bold = Style { bold: true }
pub const dim = Style { dim: true }
pub const key_style = Style { color: :cyan, bold: true }

pub table prize_color(prize: Prize) -> Color {
  :cake    => :green
  :tax     => :red
  :nothing => :numbered(67)
}

table person_color(person: Person) -> Color {
  :you  => :usual
  :dot  => :numbered(208)
  :ezra => :cyan
  :flo  => :numbered(205)
  :gus  => :yellow
  :ivy  => :numbered(141)
}

pub fn person_style(person: Person) -> Style { Style { color: person_color(person), bold: true } }

pub fn name(edit frame: Frame, column: Int, row: Int, person: Person) {
  frame.put(column, row, person.title, Style { ..person_style(person), reverse: person is :you })
}

pub const ordinals: List<Text> = ["1st", "2nd", "3rd", "4th", "5th", "6th"]

pub fn price(coins: Int) -> Text { coins.with_noun("coin", "coins") }

pub fn signed(coins: Int) -> Text {
  if coins > 0 { "+{coins}" } else { "{coins}" }
}

pub fn gain_style(coins: Int) -> Style {
  if coins == 0 {
    dim
  } else {
    Style { color: if coins > 0 { :green } else { :red }, bold: true }
  }
}

pub fn title_bar(edit frame: Frame, middle: Str, right: Str) {
  text = " WHAT IS THIS LINE FOR?".pad_end(30) + middle.pad_end(24) + "{right} ".pad_start(26)
  frame.put(0, 0, text, Style { reverse: true, bold: true })
}

pub fn status(edit frame: Frame, text: Str) { frame.put(1, stage_rows - 2, text, bold) }

// Each entry is a key and what it does.
pub fn keys(edit frame: Frame, entries: [(Str, Str)]) {
  var column = 1
  for (key, action) in entries {
    frame.put(column, stage_rows - 1, key, key_style)
    column += key.char_count() + 1
    frame.put(column, stage_rows - 1, action, plain)
    column += action.char_count() + 3
  }
}
