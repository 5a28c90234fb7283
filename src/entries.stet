// Fills in the form for a site, a camera, a burst, a live run or a sheet, and reads it back.
// Each is read from the top down, since `Form.is_put_right` needs the highest mistake.
import ./camera {
  Amount, Body, Burst, Camera, Exposures, Filter, Light, Offset, Priority, Quantity, Repeats, Value,
  Wait,
}
import ./exposure { Exposure, Span }
import ./form { Field, Form, Mistake, chosen, typed, yes_or_no }
import ./sheet_file { FileName }
import ./site { Anchor, Name, Site }
import ./times { Seconds, exact_clock_text, parse_clock, plain_text }
import ./utc_offset { UtcOffset }

// A new form starts with these.
const usual_body = Body {
  frame_mb: 30,
  buffer_mb: 600,
  card_gb: 64,
  write_mb_per_second: 60,
  frame_gap: 0.25,
}

const usual_filter = Filter { off_at: -15, on_at: 10, change_time: 4, bare_sun_limit: 20 }

const usual_burst = Burst {
  name: "Corona",
  anchor: :middle,
  offset: 0,
  exposures: [:one_over(125)],
  repeats: 1,
  light: :totality,
  priority: :optional(5),
  may_wait: 2,
}

// Each of these makes a form for something new if it's given none.
pub fn site_form(site: Site?) -> Form {
  Form {
    entries: [
      typed(:name, site?.name else ""),
      typed(:begins, site.map(it => exact_clock_text(it.begins)) else ""),
      typed(:ends, site.map(it => exact_clock_text(it.clock_at(it.totality))) else ""),
    ],
  }
}

pub fn read_site(form: Form) -> Site {
  name = read_name(form)
  begins = form.read(:begins, text => parse_clock(text))
  form.read(:ends, text => Site.between(name, begins, try parse_clock(text)))
}

pub fn live_form(site: Site) -> Form {
  Form { entries: [typed(:utc_offset, site.utc_offset.map(it => utc_offset.text(it)) else "")] }
}

pub fn read_utc_offset(form: Form) -> UtcOffset {
  form.read(:utc_offset, text => utc_offset.parse(text))
}

pub fn sheet_form() -> Form { Form { entries: [typed(:file_name, "script.txt")] } }

pub fn read_file_name(form: Form) -> FileName { form.read(:file_name, text => FileName.of(text)) }

pub fn camera_form(camera: Camera?) -> Form {
  body = camera?.body else usual_body
  filter = camera?.filter else usual_filter
  has_filter = camera is not some(known) or known.filter is not none
  Form {
    entries: [
      typed(:name, camera?.name else ""),
      typed(:frame_mb, plain_text(body.frame_mb)),
      typed(:buffer_mb, plain_text(body.buffer_mb)),
      typed(:card_gb, plain_text(body.card_gb)),
      typed(:write_speed, plain_text(body.write_mb_per_second)),
      typed(:frame_gap, plain_text(body.frame_gap)),
      yes_or_no(:has_filter, has_filter),
      typed(:off_at, plain_text(filter.off_at)),
      typed(:on_at, plain_text(filter.on_at)),
      typed(:change_time, plain_text(filter.change_time)),
      typed(:bare_sun_limit, plain_text(filter.bare_sun_limit)),
      typed(:changed_by, filter.changed_by),
    ],
  }
}

// The camera that's returned has no bursts.
pub fn read_camera(form: Form) -> Camera {
  name = read_name(form)
  frame_mb = read_amount(form, :frame_mb)
  buffer_mb = read_amount(form, :buffer_mb)
  if buffer_mb < frame_mb { fail Mistake { field: :buffer_mb } }

  body = Body {
    frame_mb,
    buffer_mb,
    card_gb: read_amount(form, :card_gb),
    write_mb_per_second: read_amount(form, :write_speed),
    frame_gap: read_wait(form, :frame_gap),
  }

  Camera { name, body, filter: if form.is_yes(:has_filter) { read_filter(form) } else { none } }
}

fn read_filter(form: Form) -> Filter {
  Filter {
    off_at: read_offset(form, :off_at),
    on_at: read_offset(form, :on_at),
    change_time: form.read(:change_time, text => Span.of(try Seconds.read(text))),
    bare_sun_limit: read_wait(form, :bare_sun_limit),
    changed_by: form.text(:changed_by),
  }
}

pub fn burst_form(known: Burst?, cameras: [Camera], camera: Size) -> Form {
  burst = known else usual_burst
  Form {
    entries: [
      typed(:name, known?.name else ""),
      chosen(:camera, cameras.map(it => it.name), camera),
      chosen(:anchor, Anchor.all.map(it => it.label), Int(burst.anchor)),
      typed(:offset, plain_text(burst.offset)),
      typed(:exposures, burst.exposures_text()),
      typed(:repeats, "{burst.repeats}"),
      chosen(:light, Light.all.map(it => it.label), Int(burst.light)),
      typed(:priority, if burst.priority is :optional(value) { "{value}" } else { "r" }),
      typed(:may_wait, plain_text(burst.may_wait)),
    ],
  }
}

pub fn read_burst(form: Form) -> Burst {
  Burst {
    name: read_name(form),
    anchor: Anchor.all[form.choice(:anchor)],
    offset: read_offset(form, :offset),
    exposures: form.read(:exposures, text => parse_exposures(text)),
    repeats: form.read(:repeats, text => Repeats.of(try text.to_int())),
    light: Light.all[form.choice(:light)],
    priority: form.read(:priority, text => parse_priority(text)),
    may_wait: read_wait(form, :may_wait),
  }
}

fn parse_exposures(text: Str) -> Exposures? {
  var exposures = List<Exposure>()
  for word in text.words() { exposures.push(try Exposure.read(word)) }
  Exposures.of(exposures)
}

fn parse_priority(text: Str) -> Priority? {
  if text.lower_ascii() is "r" | "req" | "required" { return :required }
  :optional(try Value.of(try text.to_int()))
}

fn read_name(form: Form) -> Name { form.read(:name, text => Name.of(text)) }

fn read_amount(form: Form, field: Field) -> Amount {
  form.read(field, text => Amount.of(try Quantity.read(text)))
}

fn read_offset(form: Form, field: Field) -> Offset {
  form.read(field, text => Offset.of(try Seconds.read(text)))
}

fn read_wait(form: Form, field: Field) -> Wait {
  form.read(field, text => Wait.of(try Seconds.read(text)))
}
