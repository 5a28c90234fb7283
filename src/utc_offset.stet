// How far a site's clock is ahead of UTC, and how a photographer writes that.
import ./times { Seconds }

const most_hours = 14
const limit = Seconds.units(most_hours * 3_600_000)

pub type UtcOffset = Seconds where -limit <= it <= limit

// Reads an offset such as 2, -5:30 or +0:00:01.5.
pub fn parse(text: Str) -> UtcOffset? {
  length = try match (text.strip_prefix("-") else text.trim_prefix("+")).split(':').list() {
    [hours] => parse_length(hours, "0", "0")
    [hours, minutes] => parse_length(hours, minutes, "0")
    [hours, minutes, seconds] => parse_length(hours, minutes, seconds)
    else => none
  }

  UtcOffset.of(if text.starts_with("-") { -length } else { length })
}

fn parse_length(hour_text: Str, minute_text: Str, second_text: Str) -> Seconds? {
  (whole_text, fraction) = second_text.cut('.')
  if fraction is some(digits) and not 1 <= digits.size <= 3 { return none }

  hours = try hour_text.parse_digits(10)
  minutes = try minute_text.parse_digits(10)
  seconds = try whole_text.parse_digits(10)
  ms = try (fraction else "").pad_end(3, '0').parse_digits(10)
  if hours > most_hours or minutes >= 60 or seconds >= 60 { return none }
  Seconds.units(((hours * 60 + minutes) * 60 + seconds) * 1000 + ms)
}

// Writes an offset with no more fields than it needs, so that `parse` reads it back exactly.
pub fn text(offset: UtcOffset) -> Text {
  ms = offset.units.abs()
  var written = "{if offset < 0 { "-" } else { "+" }}{ms / 3_600_000}"
  if ms % 3_600_000 != 0 { written.add(":{(ms / 60_000 % 60).zero_pad(2)}") }
  if ms % 60_000 != 0 { written.add(":{(ms / 1000 % 60).zero_pad(2)}") }
  if ms % 1000 != 0 {
    written.add(times.plain_text(Seconds.units(ms % 1000)).trim_prefix("0"))
  }

  written
}
