// The ways in which a number of milliseconds is written.

// `Seconds.units(1500)` is written as 1.500.
pub type Seconds = Decimal(3)

// Writes it as h:mm:ss.mmm, with as many digits as the hours need.
pub fn clock_time(ms: Int) -> Text {
  (hours, minutes, seconds) = (ms / 3_600_000, ms / 60_000 % 60, ms / 1000 % 60)
  "{hours}:{minutes.zero_pad(2)}:{seconds.zero_pad(2)}.{(ms % 1000).zero_pad(3)}"
}
