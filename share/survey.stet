// The limits that both the server and the page go by.

pub const max_obstacles = 10

pub type Reais = Decimal(2)

// A cost or a budget. The upper limit is far past any school's, and keeps sums from overflowing.
pub type Amount = Reais where 0 <= it <= 1_000_000_000, "Enter an amount from zero to a billion."

pub type Reason = Text where it.char_count() <= 300, "Keep it to 300 characters."

// `ticked` has the ids of obstacles, and `other` describes one that the survey doesn't list.
pub data Answers { ticked: List<Text> = [], other: Reason = "" }
