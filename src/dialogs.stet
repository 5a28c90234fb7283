// The forms, and the question that's asked before deleting.
import extra/term_ui as ui
import ./app { App, Purpose, Target, read_request }
import ./dashboard { tick }
import ./entries
import ./form { Entry, Form }
import ./live_run
import ./plan { Item, Plan }
import ./styles
import ./summaries
import ./times

const label_width = 20

pub table noun(target: Target) -> Str {
  :site(_)   => "site"
  :camera(_) => "camera"
  :burst(_)  => "burst"
}

table key_help(purpose: Purpose) -> Str {
  :plan_item(_) => "enter save  esc cancel  up/down move  ctrl-u clear"
  :live_run     => "enter save and start  esc cancel  ctrl-u clear"
  :sheet        => "enter write  esc cancel  ctrl-u clear"
}

pub fn show(edit app: App) {
  match copy app.mode {
    :browsing | :rehearsing(_, _) | :live(_, _) => {}
    :filling_in(purpose, form) => form_dialog(edit app, purpose, form)
    :removing(item) => removal_dialog(edit app, item)
  }
}

fn form_dialog(edit app: App, purpose: Purpose, take opened: Form) {
  var form = opened
  ui.dialog("form", title(purpose, app), width: :fixed(68), () => {
    if purpose is :live_run {
      summaries.show(app.fitted.scripts[app.site_index].total_tally())
    }

    is_submitted = entry_rows(edit form)
    if purpose is :live_run { site_clock_row(form) }
    if form.is_put_right(() => { _ = read_request(purpose, form) }) { form.complaint = none }
    advice(form)
    ui.label(key_help(purpose), style: styles.muted)

    app.mode = :filling_in(purpose, form)
    if is_submitted {
      app.accept(purpose, form, Clock.now()) catch mistake {
        app.mode = :filling_in(purpose, Form { ..form, complaint: :check(mistake.field) })
        ui.focus(mistake.field.name)
      }
    } else if ui.is_pressed(:escape) {
      app.mode = :browsing
    }
  })
}

fn title(purpose: Purpose, app: App) -> Text {
  match purpose {
    :plan_item(target) => {
      is_new = target is :site(none) | :camera(none) | :burst(none)
      "{if is_new { "New" } else { "Edit" }} {noun(target)}"
    }
    :live_run => "Go live at {app.plan().sites[app.site_index].name}"
    :sheet => "Write the script for {app.plan().sites[app.site_index].name}"
  }
}

fn site_clock_row(form: Form) {
  offset = entries.read_utc_offset(form) catch _ { return ui.label("") }
  reading = times.time_of_day(live_run.site_clock(Clock.now(), offset))
  _ = ui.every("site clock", tick)
  ui.row(gap: 1, () => {
    ui.label("  Site's clock", style: styles.muted, width: :fixed(label_width))
    ui.label(times.clock_text(reading), style: styles.heading)
  })
}

// The form's complaint, if it has one, and the hint for the field that has the focus.
fn advice(form: Form) {
  ui.separator()
  check = if form.complaint is some(:check(field)) { "Check {field.label}." } else { "" }
  ui.label(check, style: styles.alarm)
  ui.label(form.entries.first_where(entry => ui.has_focus(entry.field.name))?.hint() else "")
  if form.complaint is some(:not_written(reason)) {
    ui.text("NOT WRITTEN: {reason}", style: styles.alarm)
  }
}

// Returns true when Enter is pressed.
fn entry_rows(edit form: Form) -> Bool {
  var is_submitted = false
  for index in 0..form.entries.size {
    if not form.uses(form.entries[index].field) { continue }
    if entry_row(edit form.entries[index]) { is_submitted = true }
  }

  // A typed field takes its own Enter, and a row of choices doesn't.
  ui.is_pressed(:enter) or is_submitted
}

// Returns true when Enter is pressed in it.
fn entry_row(edit entry: Entry) -> Bool {
  var is_submitted = false
  field = entry.field
  ui.row(gap: 1, () => {
    (mark, style) = if ui.has_focus(field.name) {
      ("›", styles.heading)
    } else {
      (" ", styles.muted)
    }

    ui.label("{mark} {field.label}", style: style, width: :fixed(label_width))
    match edit entry.input {
      :typed(text) => is_submitted = ui.text_input(field.name, edit text)
      :chosen(choices, choice) => ui.tabs(field.name, choices.map(it => it[..]), edit choice)
    }
  })

  is_submitted
}

fn removal_dialog(edit app: App, item: Item) {
  ui.dialog("remove", "Delete", () => {
    ui.text(removal_question(item, app.plan()))
    if ui.is_pressed(:char('y'), help: "delete") { app.remove(item) }
    if ui.is_pressed(:char('n'), help: "keep") or ui.is_pressed(:escape) { app.mode = :browsing }
    ui.key_help()
  })
}

fn removal_question(item: Item, plan: Plan) -> Text {
  match item {
    :site(index) => "Delete {plan.sites[index].name}?"
    :camera(index) => {
      camera = plan.cameras[index]
      "Delete {camera.name}, and its {camera.bursts.size.with_noun("burst", "bursts")}?"
    }
    :burst(camera, index) => "Delete {plan.cameras[camera].bursts[index].name}, at every site?"
  }
}
