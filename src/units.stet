// Every time and position is a whole number of milliseconds, so that totals are exact.

// A million seconds, or more than 11 days.
pub const max_position = 1_000_000_000

// A distance from the start of a program or an advertisement.
pub type Position = Int where 0 <= it <= max_position

// How long a program is.
pub type Length = Int where 1 <= it <= max_position
