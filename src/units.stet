// Every time and position is a whole number of milliseconds, so that totals are exact.

// A million seconds, or more than 11 days.
pub const max_position = 1_000_000_000

// A distance from the start of a program or an advertisement.
pub type Position = Int where 0 <= it <= max_position

// How long a program is.
pub type Length = Int where 1 <= it <= max_position

// Clock time since 1970, within the years 0 to 9999 that a timestamp can name.
pub type Instant = Int where -62_167_219_200_000 <= it < 253_402_300_800_000

// A playback speed in thousandths. Above 4x nobody can follow a program.
pub type Speed = Int where 1 <= it <= 4000

pub const normal_speed = 1000

// Rounds to the nearest millisecond. Returns none if that's out of range.
pub fn position_of(seconds: F64) -> Position? {
  Position.of(try (seconds * 1000.0).round().to_int())
}
