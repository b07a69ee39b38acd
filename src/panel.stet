// Where the panel is, below the street and to the right of the cards. It holds the log, the list of
// people to ask, or the reasons for a step of the replay.

pub const left = 38
pub const heading_row = 15

// The rows below the heading.
pub const top = heading_row + 1
pub const row_count = 6

// Where the log and the replay both say what the street learned.
pub const lesson_column = left + 16
