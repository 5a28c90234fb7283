// Cameras and bursts with round numbers, for the other tests.
import random
import ./camera { Amount, Body, Burst, Camera, Filter, Light, Offset, Priority, Repeats, Wait }
import ./exposure { Exposure }
import ./plan { Plan }
import ./site { Anchor, Name, Site, Totality }
import ./times { Seconds }

// It's ready as soon as its shutter closes, and its memory never holds it up.
pub const quick_body = Body {
  frame_mb: 10,
  buffer_mb: 10_000,
  card_gb: 100,
  write_mb_per_second: 1000,
  frame_gap: 0,
}

// It holds three frames in its buffer, and takes four seconds to write each.
pub const slow_body = Body { ..quick_body, buffer_mb: 30, write_mb_per_second: 2.5 }

// It's off from 12 seconds before totality until 10 seconds after.
pub const filter = Filter { off_at: -15, on_at: 10, change_time: 3, bare_sun_limit: 20 }

pub fn site_with(totality: Totality) -> Site { Site { name: "Ridge", begins: 66_430, totality } }

// Returns a burst of one-second exposures.
pub fn burst(
  name: Name,
  anchor: Anchor,
  offset: Offset,
  frames: Repeats,
  priority: Priority = :optional(5),
  may_wait: Wait = 0,
) -> Burst {
  Burst {
    name,
    anchor,
    offset,
    exposures: [:seconds(1)],
    repeats: frames,
    light: :totality,
    priority,
    may_wait,
  }
}

// Returns a required burst that's tied to C2 and needs totality.
pub fn required(
  name: Name,
  offset: Offset,
  frames: Repeats = 1,
  may_wait: Wait = 0,
  exposure: Exposure = :seconds(1),
) -> Burst {
  Burst { ..burst(name, :beginning, offset, frames, :required, may_wait), exposures: [exposure] }
}

// The figures that a new camera's form offers. A test in entries.tests holds the form to them.
pub const usual_body = Body {
  frame_mb: 30,
  buffer_mb: 600,
  card_gb: 64,
  write_mb_per_second: 60,
  frame_gap: 0.25,
}

pub const usual_filter = Filter { off_at: -15, on_at: 10, change_time: 4, bare_sun_limit: 20 }

// Totality is from 10:00:00 to 10:02:00, and the one camera has the usual figures.
pub fn usual_plan(take bursts: List<Burst> = []) -> Plan {
  camera = Camera { name: "Tele", body: usual_body, filter: usual_filter, bursts }
  Plan { sites: [Site { ..site_with(120), begins: 36_000 }], cameras: [camera] }
}

// These small numbers make generated bursts run into each other, the buffer and the filter.
pub type Few = Int where 1 <= it <= 6
pub type Near = Int where -12 <= it <= 12

pub data Wish {
  anchor: Anchor,
  offset: Near,
  frames: Few,
  light: Light,
  priority: Priority,
  patience: Few,
}

pub data Setup {
  totality: Few,
  buffer_frames: Few,
  card_frames: Few,
  write_seconds: Few,
  has_gap: Bool,
  // When it comes off and goes back on.
  filter: (Near, Near)?,
  wishes: List<Wish>,
}

pub fn Setup.site(self) -> Site { site_with(Seconds.units(@totality * 6000)) }

// Every time in its script is a whole number of seconds.
pub fn Setup.camera(self) -> Camera {
  body = Body {
    frame_mb: 60,
    buffer_mb: Amount.units(@buffer_frames * 60_000 + 59_000),
    card_gb: Amount.units(@card_frames * 4 * 60 + 59),
    write_mb_per_second: Amount.units(60_000 / @write_seconds),
    frame_gap: if @has_gap { 1 } else { 0 },
  }

  bursts = @wishes.first_items(12).map(wish => Burst {
    ..burst("Wish", wish.anchor, whole(wish.offset), wish.frames, wish.priority),
    light: wish.light,
    may_wait: whole((wish.patience - 1) * (wish.patience - 1)),
  })

  fitted = @filter.map(((off, on)) => Filter { ..filter, off_at: whole(off), on_at: whole(on) })
  Camera { name: "Tele", body, filter: fitted, bursts }
}

// Returns a camera whose bursts compete for about a minute, at times that aren't whole seconds.
pub fn crowded_camera(seed: u64, required_count: Int) -> Camera {
  var rng = random.new(seed)
  body = Body {
    frame_mb: 30,
    buffer_mb: Amount.units(30_000 + rng.below(200_000)),
    card_gb: Amount.units(600 + rng.below(3000)),
    write_mb_per_second: Amount.units(15_000 + rng.below(60_000)),
    frame_gap: Seconds.units(rng.below(3) * 150),
  }

  bursts = List.filled_by(required_count + 3, index => Burst {
    name: "Wish",
    anchor: [Anchor.beginning, :middle][rng.below(2)],
    offset: Seconds.units(rng.below(25_000) - 5000),
    exposures: List.filled_by(
      1 + rng.below(2),
      _ => Exposure.seconds(Seconds.units(1 + rng.below(2000))),
    ),
    repeats: 1 + rng.below(5),
    light: if rng.below(5) == 0 { Light.filter_off } else { :totality },
    priority: if index < required_count { :required } else { :optional(1 + rng.below(9)) },
    may_wait: Seconds.units(rng.below(2) * rng.below(25_000)),
  })

  Camera { name: "Tele", body, filter, bursts }
}

pub fn whole(seconds: Int) -> Seconds { Seconds.units(seconds * 1000) }

// Returns the moment when UTC reads this, on the day of the eclipse.
pub fn utc(clock: Str) -> Moment {
  time = times.parse_clock(clock) else panic("that's a clock time")
  Moment.from_ms(21_032 * times.day.units + time.units)
}
