// A plan to try the program with. Its sites and their times are made up.
import ./camera { Body, Burst, Camera, Exposures, Filter, Light, Offset, Priority, Repeats, Wait }
import ./exposure { Exposure }
import ./plan { Plan }
import ./site { Anchor, Name, Site }

pub fn plan() -> Plan {
  sites = [
    Site { name: "Center line", begins: 66_430, totality: 124 },
    Site { name: "Harbor wall", begins: 66_447.5, totality: 88.4 },
    Site { name: "Path's edge", begins: 66_471.2, totality: 41 },
  ]

  Plan { sites: copy sites, cameras: [telephoto(), wide_angle()] }
}

fn telephoto() -> Camera {
  corona = "1/2000 1/500 1/125 1/30 1/8 0.5 2"
  Camera {
    name: "Tele",
    body: Body {
      frame_mb: 45,
      buffer_mb: 720,
      card_gb: 64,
      write_mb_per_second: 60,
      frame_gap: 0.25,
    },
    filter: Filter { off_at: -16, on_at: 9, change_time: 4, bare_sun_limit: 20 },
    bursts: [
      burst("Last crescent", :beginning, -24, "1/500", 3, :filter_on, :optional(3), 2),
      burst("First diamond", :beginning, -8, "1/250 1/1000", 6, :filter_off, :required, 0),
      burst("Baily's beads", :beginning, -3, "1/4000", 14, :filter_off, :optional(7), 2),
      burst("Prominences", :beginning, 8, "1/1000 1/500", 3, :totality, :optional(6), 4),
      burst("Inner corona", :beginning, 16, "1/250 1/60 1/15", 6, :totality, :optional(5), 5),
      burst("Corona bracket", :middle, -7, corona, 3, :totality, :required, 3),
      burst("Earthshine", :middle, 6, "4", 3, :totality, :optional(8), 10),
      burst("Outer corona", :end, -28, "1/4 1 2", 3, :totality, :optional(4), 4),
      burst("Chromosphere", :end, -5, "1/2000", 8, :totality, :optional(6), 1),
      burst("Last diamond", :end, 1, "1/1000 1/250", 6, :filter_off, :required, 1),
    ],
  }
}

fn wide_angle() -> Camera {
  Camera {
    name: "Wide",
    body: Body {
      frame_mb: 25,
      buffer_mb: 150,
      card_gb: 8,
      write_mb_per_second: 15,
      frame_gap: 0.4,
    },
    bursts: [
      burst("Shadow arrives", :beginning, -10, "1/60 1/15", 4, :filter_off, :optional(6), 2),
      burst("Sunset all round", :beginning, 20, "1/8 0.5 2", 3, :totality, :optional(4), 5),
      burst("Planets", :middle, 0, "1 4", 2, :totality, :required, 5),
      burst("Shadow leaves", :end, 2, "1/15 1/60", 4, :filter_off, :optional(5), 2),
    ],
  }
}

fn burst(
  name: Name,
  anchor: Anchor,
  offset: Offset,
  speeds: Str,
  repeats: Repeats,
  light: Light,
  priority: Priority,
  may_wait: Wait,
) -> Burst {
  exposures: Exposures = speeds.words().map(word => Exposure.read(word) else panic("it's a speed"))
  Burst { name, anchor, offset, exposures, repeats, light, priority, may_wait }
}
