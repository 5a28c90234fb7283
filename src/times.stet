// Times, which are exact to a millisecond, and how a photographer writes them.

pub type Seconds = Decimal(3)

pub const hour: Seconds = 3600
pub const day: Seconds = 86_400
pub const half_day: Seconds = 43_200

// No time is earlier than this.
pub const long_ago = Seconds.units(Int.min_value())

pub type TimeOfDay = Seconds where 0 <= it < day

pub fn time_of_day(time: Seconds) -> TimeOfDay { Seconds.units(time.units.floor_mod(day.units)) }

// Reads a time such as 18:27:10 or 18:27:10.4.
pub fn parse_clock(text: Str) -> TimeOfDay? {
  [hour_text, minute_text, second_text] = text.split(':').list() else return none
  hours = try hour_text.parse_digits(10)
  minutes = try minute_text.parse_digits(10)
  seconds = try Seconds.read(second_text)
  if hours >= 24 or minutes >= 60 or not 0 <= seconds < 60 { return none }
  Seconds.units((hours * 60 + minutes) * 60_000) + seconds
}

// Writes a time of day so that `parse_clock` reads it back exactly.
pub fn exact_clock_text(time: TimeOfDay) -> Text {
  fraction = (time.units % 1000).zero_pad(3)
  "{clock_text(time)}{fraction[1..].trim_suffix("00")}"
}

// Writes a time of day to the tenth of a second that a clock would show.
pub fn clock_text(time: TimeOfDay) -> Text {
  minutes = time.units / 60_000
  "{(minutes / 60).zero_pad(2)}:{(minutes % 60).zero_pad(2)}:{seconds_field(time)}"
}

// Writes a length of time as a stopwatch would, as in 2:05.3.
pub fn stopwatch_text(length: Seconds) -> Text {
  require length >= 0

  "{length.units / 60_000}:{seconds_field(length)}"
}

// Writes it with hours if it has any, as in 1:02:05.3.
pub fn long_stopwatch_text(length: Seconds) -> Text {
  require length >= 0

  if length < hour { return stopwatch_text(length) }
  minutes = length.units / 60_000
  "{minutes / 60}:{(minutes % 60).zero_pad(2)}:{seconds_field(length)}"
}

fn seconds_field(time: Seconds) -> Text {
  tenths = time.units / 100 % 600
  "{(tenths / 10).zero_pad(2)}.{tenths % 10}"
}

// Rounds up to a tenth of a second.
pub fn rounded_up(length: Seconds) -> Seconds { Seconds.units(length.units.round_up(100)) }

// Writes a length of time such as 1.5s. It's rounded up to a tenth, so that no delay shows as 0.
pub fn seconds_text(length: Seconds) -> Text { "{plain_text(rounded_up(length))}s" }

// Writes an offset from a moment, such as +0 or -2.5.
pub fn signed_text(offset: Seconds) -> Text {
  "{if offset >= 0 { "+" } else { "" }}{plain_text(offset)}"
}

pub fn plain_text<D: Decimal>(number: D) -> Text { number.text().without_trailing_zeros() }
