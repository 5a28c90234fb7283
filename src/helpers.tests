// Cameras and bursts with round numbers, for the other tests.
import ./camera { Body, Burst, Filter, Offset, Priority, Repeats, Wait }
import ./site { Anchor, Name, Site, Totality }

// It's ready as soon as its shutter closes, and its memory never holds it up.
pub const quick_body = Body {
  frame_mb: 10,
  buffer_mb: 10_000,
  card_gb: 100,
  write_mb_per_second: 1000,
  frame_gap: 0,
}

// It holds three frames in its buffer, and takes four seconds to write each.
pub const slow_body = Body { ..quick_body, buffer_mb: 30, write_mb_per_second: 2.5 }

// It's off from 12 seconds before totality until 10 seconds after.
pub const filter = Filter { off_at: -15, on_at: 10, change_time: 3, bare_sun_limit: 20 }

pub fn site_with(totality: Totality) -> Site { Site { name: "Ridge", begins: 66_430, totality } }

// Returns a burst of one-second exposures.
pub fn burst(
  name: Name,
  anchor: Anchor,
  offset: Offset,
  frames: Repeats,
  priority: Priority = :optional(5),
  may_wait: Wait = 0,
) -> Burst {
  Burst {
    name,
    anchor,
    offset,
    exposures: [:seconds(1)],
    repeats: frames,
    light: :totality,
    priority,
    may_wait,
  }
}
