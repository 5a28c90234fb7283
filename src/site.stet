// A candidate site, and the three moments of its eclipse that everything else is timed from.
import ./times { Seconds, TimeOfDay, day, half_day }
import ./utc_offset { UtcOffset }

pub type Name = Text where not it.is_blank(), "can't be blank"
pub type Totality = Seconds where 0 < it <= half_day

// The sun disappears at second contact (C2), and returns at third contact (C3).
pub table Anchor | label: Str {
  beginning      | "C2"
  middle         | "MID"
  end            | "C3"
}

// A script's times are counted in seconds from the beginning of totality.
pub data Site { name: Name, begins: TimeOfDay, totality: Totality, utc_offset: UtcOffset? = none }

pub fn Site.without_offset(self) -> Site { Site { ..self, utc_offset: none } }

// Returns none unless `ends` is in the half day after `begins`, which may be past midnight.
pub fn Site.between(name: Name, begins: TimeOfDay, ends: TimeOfDay) -> Site? {
  length: Seconds = if ends >= begins { ends - begins } else { ends + day - begins }
  Site { name, begins, totality: try Totality.of(length) }
}

pub fn Site.time_of(self, anchor: Anchor) -> Seconds {
  claim match anchor {
    :beginning => result == 0
    :middle => 0 <= @totality - result * 2 <= 0.001
    :end => result == @totality
  }

  match anchor {
    :beginning => 0
    :middle => @totality.div(2, :down)
    :end => @totality
  }
}

// Returns what the site's clock reads at a time in the script.
pub fn Site.clock_at(self, time: Seconds) -> TimeOfDay { times.time_of_day(@begins + time) }
