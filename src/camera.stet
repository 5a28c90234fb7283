// A camera, and everything that the photographer wants it to do. Nothing here depends on a site.
import ./exposure { Exposure, Span }
import ./site { Anchor, Name }
import ./times { Seconds, half_day }

pub type Offset = Seconds where -half_day <= it <= half_day
pub type Wait = Seconds where 0 <= it <= half_day

// Megabytes, gigabytes or megabytes a second.
pub type Quantity = Decimal(3)
pub type Amount = Quantity where 0 < it <= 1_000_000

pub data Body {
  frame_mb: Amount,
  buffer_mb: Amount,
  card_gb: Amount,
  write_mb_per_second: Amount,
  // How long after the shutter closes it can open again.
  frame_gap: Wait,
} where frame_mb <= buffer_mb, "the buffer must hold at least one frame"

pub fn Body.buffer_frames(self) -> Int {
  claim result >= 1 and result * @frame_mb.units <= @buffer_mb.units
  claim (result + 1) * @frame_mb.units > @buffer_mb.units

  @buffer_mb.units / @frame_mb.units
}

// A gigabyte is 1,000 megabytes, as on a card's label.
pub fn Body.card_frames(self) -> Int {
  claim result >= 0 and result * @frame_mb.units <= @card_gb.units * 1000
  claim (result + 1) * @frame_mb.units > @card_gb.units * 1000

  @card_gb.units * 1000 / @frame_mb.units
}

// How long one frame takes to reach the card, rounded up.
pub fn Body.write_time(self) -> Seconds {
  claim result > 0 and result.units * @write_mb_per_second.units >= @frame_mb.units * 1000
  claim (result.units - 1) * @write_mb_per_second.units < @frame_mb.units * 1000

  Seconds.units((@frame_mb.units * 1000).ceil_div(@write_mb_per_second.units))
}

// A solar filter. Both changes are in one record, so it can't come off with no plan to put it back.
pub data Filter {
  // When to start taking it off, counted from the beginning of totality.
  off_at: Offset,
  // When to start putting it back, counted from the end of totality.
  on_at: Offset,
  change_time: Span,
  // How long the camera can stand the bare sun, on either side of totality.
  bare_sun_limit: Wait,
  // Who takes it off and puts it back. Blank or "me" means the photographer.
  changed_by: Text = "",
}

// What a burst has to be taken in. Beads and the diamond ring need only the filter off.
pub table Light | label: Str {
  totality      | "totality"
  filter_off    | "filter off"
  filter_on     | "filter on"
}

// Higher values are kept longer.
pub type Value = Int where 1 <= it <= 9
pub type Priority = optional(Value) | required

pub type Exposures = List<Exposure> where not it.is_empty(), "can't be empty"
pub type Repeats = Int where 1 <= it <= 9999

pub data Burst {
  name: Name,
  anchor: Anchor,
  offset: Offset,
  exposures: Exposures,
  repeats: Repeats,
  light: Light,
  priority: Priority,
  // How much later than planned it may finish.
  may_wait: Wait,
}

pub fn Burst.is_required(self) -> Bool { @priority is :required }

// Orders bursts by how much they matter, with required ones above every value.
pub fn Burst.rank(self) -> Int {
  match @priority {
    :optional(value) => value
    :required => 10
  }
}

pub fn Burst.frame_count(self) -> Int { @exposures.size * @repeats }

pub fn Burst.exposures_text(self) -> Text { @exposures.map(exposure => "{exposure}").join(" ") }

// Returns the exposure of a frame, counting from 0.
pub fn Burst.exposure(self, frame: Size) -> Exposure { @exposures[frame % @exposures.size] }

// How long the first `count` frames take if none has to wait, each with the gap that follows it.
pub spec fn Burst.time_for(self, count: Int, body: Body) -> Seconds {
  if count <= 0 { return 0 }
  @time_for(count - 1, body) + @exposures[(count - 1) % @exposures.size].length() + body.frame_gap
}

// The time from the first shutter opening to the last one closing, if no frame has to wait.
pub spec fn Burst.planned_length(self, body: Body) -> Seconds {
  @time_for(@exposures.size * @repeats, body) - body.frame_gap
}

pub fn Burst.length(self, body: Body) -> Seconds {
  claim result == @planned_length(body)

  proof repeats_add_up(self, @repeats, body)
  @exposures.sum(exposure => exposure.length() + body.frame_gap) * @repeats - body.frame_gap
}

proof fn repeats_add_up(burst: Burst, repeats: Int, body: Body) {
  require repeats >= 0
  claim burst.time_for(burst.exposures.size * repeats, body)
    == burst.exposures.sum(exposure => exposure.length() + body.frame_gap) * repeats

  if repeats > 0 {
    repeats_add_up(burst, repeats - 1, body)
    exposures_add_up(burst, repeats - 1, burst.exposures.size, body)
  }
}

proof fn exposures_add_up(burst: Burst, repeats: Int, count: Int, body: Body) {
  require repeats >= 0 and 0 <= count <= burst.exposures.size

  spec done = burst.exposures.size * repeats
  claim burst.time_for(done + count, body) - burst.time_for(done, body)
    == burst.exposures[..count].sum(exposure => exposure.length() + body.frame_gap)

  if count > 0 { exposures_add_up(burst, repeats, count - 1, body) }
}

pub data Camera { name: Name, body: Body, filter: Filter? = none, bursts: List<Burst> = [] }
