// Shutter speeds, as they're marked on a camera.
import ./times { Seconds, half_day }

pub type Denominator = Int where it >= 1
pub type Span = Seconds where 0 < it <= half_day

pub type Exposure = one_over(Denominator) | seconds(Span)

// How long the shutter is open. It's rounded up, so that a camera is never thought free too soon.
pub fn Exposure.length(self) -> Span {
  claim match self {
    :one_over(denominator) => (result.units - 1) * denominator < 1000 <= result.units * denominator
    :seconds(length) => result == length
  }

  match self {
    :one_over(denominator) => Seconds.units(Int(1000).ceil_div(denominator))
    :seconds(length) => length
  }
}

pub Exposure is Shown {
  fn text(self) -> Text {
    match self {
      :one_over(denominator) => "1/{denominator}"
      :seconds(length) => length.text().without_trailing_zeros()
    }
  }
}

pub Exposure is FromText {
  misfit = "must be a shutter speed, such as 1/250 or 0.5"

  // Reads a fraction such as 1/250, or a number of seconds.
  fn read(text: Str) -> Exposure? {
    if text.strip_prefix("1/") is some(digits) {
      :one_over(try Denominator.of(try digits.parse_digits(10)))
    } else {
      :seconds(try Span.of(try Seconds.read(text)))
    }
  }
}
