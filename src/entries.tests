import ./example
import ./helpers
import ./plan { Plan }

fn with_text(take form: Form, field: Field, text: Str) -> Form {
  for edit entry in form.entries {
    if entry.field == field { entry.input = :typed(text) }
  }

  form
}

fn tele() -> Camera { example.plan().cameras[0] }

test "a new camera's form offers the figures that the other tests take as usual" {
  expect read_camera(with_text(camera_form(none), :name, "Tele")) == helpers.usual_plan().cameras[0]
}

test "opening a site's form and saving it changes nothing" (site: Site) {
  var plan = Plan { sites: [site] }
  _ = plan.put_site(0, read_site(site_form(site)))
  expect plan.sites == [Site { ..site, name: site.name.trim() }]
}

test "opening a camera's form and saving it changes nothing" (body: Body, filter: Filter?) {
  camera = Camera { name: "Tele", body, filter }
  trimmed = filter.map(it => Filter { ..it, changed_by: it.changed_by.trim() })
  expect read_camera(camera_form(camera)) == Camera { ..camera, filter: trimmed }
}

test "opening a burst's form and saving it changes nothing" (burst: Burst) {
  expect read_burst(burst_form(burst, [tele()], 0)) == Burst { ..burst, name: burst.name.trim() }
}

test "a site needs a name, and a sun that returns after it disappears" {
  form = site_form(example.plan().sites[0])
  expect read_site(with_text(form, :name, " ")) fails Mistake { field: :name }
  expect read_site(with_text(form, :begins, "18:27")) fails Mistake { field: :begins }
  expect read_site(with_text(form, :ends, "18:27:09")) fails Mistake { field: :ends }
}

test "a camera's numbers are checked" {
  (field, text) = each(
    (Field.frame_mb, "0"),
    (Field.buffer_mb, "44.9"),
    (Field.card_gb, "1000001"),
    (Field.write_speed, "fast"),
    (Field.frame_gap, "-1"),
    (Field.on_at, ""),
    (Field.change_time, "0"),
  )

  expect read_camera(with_text(camera_form(tele()), field, text)) fails Mistake { field: wrong }
    and wrong == field
}

test "a burst's numbers are checked" {
  (field, text) = each(
    (Field.offset, "43201"),
    (Field.offset, "0.0001"),
    (Field.exposures, ""),
    (Field.exposures, "1/250 0,5"),
    (Field.repeats, "0"),
    (Field.priority, "10"),
    (Field.may_wait, "-2"),
  )

  form = burst_form(tele().bursts[0], [tele()], 0)
  expect read_burst(with_text(form, field, text)) fails Mistake { field: wrong } and wrong == field
}

test "a burst's offset may have a plus sign, as it does in the table" {
  form = burst_form(tele().bursts[0], [tele()], 0)
  expect read_burst(with_text(form, :offset, " +2.5 ")).offset == 2.5
}

// Blanks each field and those below it, and expects that field to be the mistake.
fn expect_read_from_the_top(take form: Form, read_form: fn(Form) fails Mistake) {
  for at in reverse 0..form.entries.size {
    field = form.entries[at].field
    if form.entries[at].input is :chosen(_, _) or field is :changed_by { continue }
    form = with_text(form, field, "")
    expect read_form(form) fails Mistake { field: first } and first == field
  }
}

test "of several mistakes in a form, the highest is the one that's found" {
  burst = tele().bursts[0]
  expect_read_from_the_top(site_form(example.plan().sites[0]), form => { _ = read_site(form) })
  expect_read_from_the_top(camera_form(tele()), form => { _ = read_camera(form) })
  expect_read_from_the_top(burst_form(burst, [tele()], 0), form => { _ = read_burst(form) })
}
