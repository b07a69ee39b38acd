// The player and the five townspeople, in the order that they move.
import ./doors { Door }

// Everyone reasons in the same way, but they want different things, and the whole town knows it.
// Each taste is in tenths of a coin:
// - patience is what it's worth to stay out of the lines, for each round that's still to come.
// - loyalty is what it's worth to keep the place that they have.
// - dread is how much worse the tax office feels than its bill.
//
// Between doors that look equally good, they take their lucky one, or else the next after it.
//
// The player's row is only what the town supposes when it reads the player's moves. It supposes
// nothing about how they break ties.
pub table Person | title: Str | nature: Str | patience: Int | loyalty: Int | dread: Int
    | lucky: Door? {
  you  | "You"  | ""         | 2  | 0   | 0  | none
  dot  | "Dot"  | "hasty"    | -4 | 0   | 0  | :b
  ezra | "Ezra" | "patient"  | 7  | 0   | 0  | :c
  flo  | "Flo"  | "fickle"   | 0  | -10 | 0  | :a
  gus  | "Gus"  | "stubborn" | 2  | 25  | 0  | :b
  ivy  | "Ivy"  | "tax-shy"  | 2  | 0   | 50 | :c
}

pub const head_count = 6
